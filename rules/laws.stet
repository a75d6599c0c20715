// Rules about several calls. Each function makes the real calls, and is here only to be proved.

part of towerdelay

// The deadline that the caller states is the one that's kept, at any sample rate.
fn move_and_play(
  edit line: DelayLine,
  tap: Size,
  samples: F64,
  deadline: Duration,
  mix: [i32],
  edit out: [i32],
) -> ProofOnly<Bool> fails Problem {
  require tap < line.tap_count() and out.size == line.tap_count() * mix.size
  require line.motion(tap) is :steady | :gliding
  claim if succeeds { result }

  line.move(tap, samples, deadline)
  spec is_large = line.motion(tap) == :waiting
  spec before = line.taps[tap]
  spec band_plays_on = is_busy(state_of(before), line.scene(mix), mix.size)
  line.process(mix, edit out)
  spec is_overdue =
    mix.size > 0 and mix.size * 1_000_000 > deadline.micros() * line.settings.sample_rate
  proof_only(
    if is_large {
      if is_overdue {
        line.taps[tap].delay == before.target
      } else if band_plays_on {
        line.taps[tap].delay == before.delay
      } else {
        true
      }
    }
  )
}

// A block that's cut in two sounds the same to the bit, and leaves each tap in the same state.
fn play_whole_and_cut(
  line: DelayLine,
  mix: [i32],
  cut: Size,
  edit out: [i32],
  edit first: [i32],
  edit second: [i32],
) -> ProofOnly<Bool> {
  require cut <= mix.size and out.size == line.tap_count() * mix.size
  require first.size == line.tap_count() * cut
    and second.size == line.tap_count() * (mix.size - cut)
  claim result

  var whole = line, halves = line
  whole.process(mix, edit out)
  halves.process(mix[..cut], edit first)
  spec at_cut = halves
  halves.process(mix[cut..], edit second)

  // The first half's scene is the whole block's, without the sound that comes later.
  prove Scene { ..line.scene(mix[..cut]), mix: line.scene(mix[..cut]).mix + mix[cut..] }
    == line.scene(mix)
  prove every tap, before in line.taps {
    channel(out, tap, mix.size) == channel(first, tap, cut) + channel(second, tap, mix.size - cut)
      and state_of(whole.taps[tap]) == state_of(halves.taps[tap])
  } by {
    joined = channel(first, tap, cut) + channel(second, tap, mix.size - cut)
    later_sound_is_unread(state_of(before), line.scene(mix[..cut]), mix[cut..], cut)
    prove joined[..cut] == channel(first, tap, cut)
      and joined[cut..] == channel(second, tap, mix.size - cut)

    // Each half performs its part of the whole block's scene.
    prove state_of(before).performs(line.scene(mix), joined[..cut], state_of(at_cut.taps[tap]))

    // The second takes up where the first left off.
    prove state_of(at_cut.taps[tap])
      .performs(line.scene(mix).later(cut), joined[cut..], state_of(halves.taps[tap]))
    parts_join(
      state_of(before),
      line.scene(mix),
      joined,
      cut,
      state_of(at_cut.taps[tap]),
      state_of(halves.taps[tap]),
    )
  }

  proof_only(
    every tap in 0..line.taps.size {
      channel(out, tap, mix.size) == channel(first, tap, cut) + channel(second, tap, mix.size - cut)
        and state_of(whole.taps[tap]) == state_of(halves.taps[tap])
    }
  )
}

// A tower follows a reading in the same way on two lines, and they remember the same readings,
// whatever other towers each has and whatever delays those need.
fn follow_in_any_company(
  edit one: DelayLine,
  edit other: DelayLine,
  towers: [Tower],
  other_towers: [Tower],
  tap: Size,
  other_tap: Size,
  reading: Reading,
  deadline: Duration,
) {
  require tap < towers.size == one.tap_count()
  require other_tap < other_towers.size == other.tap_count()
  proved require one.settings == other.settings and identical(towers[tap], other_towers[other_tap])
  proved require every tower in towers { tower.is_valid() }
  proved require every tower in other_towers { tower.is_valid() }
  proved require identical(one.memory.recent(), other.memory.recent())
  proved require state_of(one.taps[tap]) == state_of(other.taps[other_tap])
  claim identical(one.memory.recent(), other.memory.recent())
  claim state_of(one.taps[tap]) == state_of(other.taps[other_tap])

  one.follow(towers, reading, deadline) catch _ {}
  other.follow(other_towers, reading, deadline) catch _ {}
}

// The two lines have the same settings, mix, taps and readings. They may have come to their quiet
// level in different ways.
spec fn are_alike(one: DelayLine, other: DelayLine) -> Bool {
  one.settings == other.settings
    and one.show == other.show
    and one.taps == other.taps
    and identical(one.memory.recent(), other.memory.recent())
}

// A level that's set before the first block is as good as the setting.
fn make_and_set_level(delays: [F64], settings: Settings, level: i32) -> ProofOnly<Bool>
    fails Problem {
  claim if succeeds { result }

  made = DelayLine(delays, Settings { ..settings, quiet_level: level })
  var set = DelayLine(delays, settings)
  set.set_quiet_level(level)
  proof_only(are_alike(made, set))
}

// Lines that are alike play the same to the bit, and stay alike.
fn play_alike(
  edit one: DelayLine,
  edit other: DelayLine,
  mix: [i32],
  edit first: [i32],
  edit second: [i32],
) {
  proved require are_alike(one, other)
  require first.size == second.size == one.tap_count() * mix.size
  claim are_alike(one, other)
  claim every tap in 0..one.taps.size {
    channel(first, tap, mix.size) == channel(second, tap, mix.size)
  }

  one.process(mix, edit first)
  other.process(mix, edit second)
}

type Call =
  | move(tap: Size, samples: F64)
  | align(celsius: F64)
  | follow(Reading)
  | forget_readings
  | set_quiet_level(i32)

// Any other call is accepted by both of them or by neither, and leaves them alike.
fn call_alike(
  edit one: DelayLine,
  edit other: DelayLine,
  call: Call,
  towers: [Tower],
  deadline: Duration,
) -> Bool {
  proved require are_alike(one, other)
  require towers.size == one.tap_count() and if call is :move(tap, _) { tap < towers.size }
  claim result and are_alike(one, other)

  is_accepted(edit one, call, towers, deadline) == is_accepted(edit other, call, towers, deadline)
}

fn is_accepted(edit line: DelayLine, call: Call, towers: [Tower], deadline: Duration) -> Bool {
  require towers.size == line.tap_count() and if call is :move(tap, _) { tap < towers.size }

  {
    match call {
      :move(tap, samples) => line.move(tap, samples, deadline)
      :align(celsius) => line.align(towers, celsius, deadline)
      :follow(reading) => line.follow(towers, reading, deadline)
      :forget_readings => line.forget_readings()
      :set_quiet_level(level) => line.set_quiet_level(level)
    }
  } catch _ {
    return false
  }

  true
}

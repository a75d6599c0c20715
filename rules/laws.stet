// Rules about several calls. Each function makes the real calls, and is here only to be proved.

part of towerdelay

// The deadline that the caller states is the one that's kept, at any sample rate.
fn move_and_play(
  edit line: DelayLine,
  tap: Size,
  samples: F64,
  deadline: Duration,
  mix: [i32],
  edit out: [i32],
) -> ProofOnly<Bool> fails Problem {
  require tap < line.tap_count() and out.size == line.tap_count() * mix.size
  require line.motion(tap) is :steady | :gliding
  claim if succeeds { result }

  line.move(tap, samples, deadline)
  spec is_large = line.motion(tap) == :waiting
  spec before = line.taps[tap]
  spec band_plays_on = is_busy(before.state(), line.scene(mix), mix.size)
  line.process(mix, edit out)
  spec is_overdue =
    mix.size > 0 and mix.size * 1_000_000 > deadline.micros() * line.settings.sample_rate
  proof_only(
    if is_large {
      if is_overdue {
        line.taps[tap].delay == before.target
      } else if band_plays_on {
        line.taps[tap].delay == before.delay
      } else {
        true
      }
    }
  )
}

// A block that's cut in two sounds the same to the bit, and leaves each tap in the same state.
fn play_whole_and_cut(
  line: DelayLine,
  mix: [i32],
  cut: Size,
  edit out: [i32],
  edit first: [i32],
  edit second: [i32],
) -> ProofOnly<Bool> {
  require cut <= mix.size and out.size == line.tap_count() * mix.size
  require first.size == line.tap_count() * cut
    and second.size == line.tap_count() * (mix.size - cut)
  claim result

  var whole = line, halves = line
  whole.process(mix, edit out)
  halves.process(mix[..cut], edit first)
  spec middle = halves
  halves.process(mix[cut..], edit second)
  prove middle.scene(mix[cut..]) == line.scene(mix).later(cut)
  prove Scene { ..line.scene(mix[..cut]), mix: line.scene(mix[..cut]).mix + mix[cut..] }
    == line.scene(mix)
  prove every tap, before in line.taps {
    channel(out, tap, mix.size) == channel(first, tap, cut) + channel(second, tap, mix.size - cut)
      and whole.taps[tap].state() == halves.taps[tap].state()
  } by {
    joined = channel(first, tap, cut) + channel(second, tap, mix.size - cut)
    later_sound_is_unread(before.state(), line.scene(mix[..cut]), mix[cut..], cut)
    prove joined[..cut] == channel(first, tap, cut)
      and joined[cut..] == channel(second, tap, mix.size - cut)
    parts_join(
      before.state(),
      line.scene(mix),
      joined,
      cut,
      middle.taps[tap].state(),
      halves.taps[tap].state(),
    )
  }

  proof_only(
    every tap in 0..line.taps.size {
      channel(out, tap, mix.size) == channel(first, tap, cut) + channel(second, tap, mix.size - cut)
        and whole.taps[tap].state() == halves.taps[tap].state()
    }
  )
}

// A real line beside plain taps. Each call is made on both, and checks that they still agree.
import towerdelay { DelayLine, Reading, Settings, Tower }
import ./helpers
import ./plain { PlainMemory, PlainReading, PlainTap, PlainTower, Rules }

// Fixed point may differ from the exact curve by a quarter of a 24-bit sample's last bit.
const tolerance = 64.0

const tick = 1.0 / F64(1 << 28)

pub type Pair {
  pub readonly line: DelayLine,
  sample_rate: Int,
  rules: Rules,
  taps: List<PlainTap>,
  memory: PlainMemory,
  mix: List<i32> = [],
}

pub fn Pair.new(delays: [F64], settings: Settings) -> Pair {
  rules = Rules {
    glide_step: (F64(settings.glide_ppm) / 1e6 / tick).floor() * tick,
    largest_glide: F64(settings.largest_glide.micros() * settings.sample_rate) / 1e6,
    crossfade: settings.crossfade.micros() * settings.sample_rate / 1_000_000,
    quiet_level: settings.quiet_level,
  }

  Pair {
    line: DelayLine(delays, settings),
    sample_rate: settings.sample_rate,
    rules,
    taps: delays.map(delay => PlainTap { delay, target: delay }),
    memory: PlainMemory {
      capacity: settings.memory,
      tolerance: F64(settings.tolerance.micros() * settings.sample_rate) / 1e6,
      longest: F64(settings.longest_delay.micros() * settings.sample_rate / 1_000_000),
      sample_rate: F64(settings.sample_rate),
    },
  }
}

pub fn Pair.move(edit self, tap: Size, samples: F64, deadline: Duration) {
  @line.move(tap, samples, deadline)
  @move_plain_tap(tap, samples, deadline)
  @expect_same_delays()
}

pub fn Pair.align(edit self, towers: [Tower], celsius: F64, deadline: Duration) {
  @line.align(towers, celsius, deadline)
  for tap, tower in towers {
    seconds = plain.travel_seconds(tower.meters, celsius) + F64(tower.offset.micros()) / 1e6
    expect (@line.target(tap) - seconds * F64(@sample_rate)).abs() <= tick

    // The two formulas may round to neighboring ticks, so the plain tap takes the one just checked.
    @move_plain_tap(tap, @line.target(tap), deadline)
  }

  @expect_same_delays()
}

pub fn Pair.follow(edit self, towers: [Tower], reading: Reading, deadline: Duration) {
  match @memory.follow(towers.map(plain_tower), @taps, plain_reading(reading)) {
    :failed_sensor => expect @line.follow(towers, reading, deadline) fails :failed_sensor
    :accepted(moves, out_of_range) => {
      if out_of_range.first() is some(first) {
        expect @line.follow(towers, reading, deadline) fails :delay_out_of_range(first)
      } else {
        @line.follow(towers, reading, deadline)
      }

      for tap, target in moves {
        if target is some(samples) { @move_plain_tap(tap, samples, deadline) }
      }
    }
  }

  @expect_same_delays()
}

pub fn Pair.forget_readings(edit self) {
  @line.forget_readings()
  @memory.readings.clear()
  @expect_same_delays()
}

// The plain taps look at the mix afresh in each frame, so they need only the new number.
pub fn Pair.set_quiet_level(edit self, level: i32) {
  if level < 0 {
    expect @line.set_quiet_level(level) fails :bad_setting(:quiet_level)
  } else {
    @line.set_quiet_level(level)
    @rules.quiet_level = level
  }

  expect @line.quiet_level() == @rules.quiet_level
  @expect_same_delays()
}

pub fn Pair.play(edit self, block: [i32]) {
  channels = helpers.play(edit @line, block)
  for frame, sample in block {
    @mix.push(sample)
    for tap, played in channels {
      expect (F64(played[frame]) - @taps[tap].play(@mix, @rules)).abs() <= tolerance
    }
  }

  @expect_same_delays()
}

fn Pair.move_plain_tap(edit self, tap: Size, samples: F64, deadline: Duration) {
  due_at = @mix.size + deadline.micros() * @sample_rate / 1_000_000
  @taps[tap].move(samples, due_at, @rules)
}

fn Pair.expect_same_delays(self) {
  for tap, plain_tap in @taps {
    expect @line.delay(tap) == plain_tap.delay and @line.target(tap) == plain_tap.target
  }
}

pub fn plain_tower(tower: Tower) -> PlainTower {
  PlainTower {
    meters: tower.meters,
    bearing: tower.bearing,
    offset: F64(tower.offset.micros()) / 1e6,
  }
}

pub fn plain_reading(reading: Reading) -> PlainReading {
  Reading { celsius, humidity, wind_speed, wind_bearing } = reading
  PlainReading { celsius, humidity, wind_speed, wind_bearing }
}

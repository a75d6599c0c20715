// Drawn shows of weather, with strays and failed sensors.
import random { Rng }
import towerdelay { DelayLine, Reading, Settings, Tower }
import ./helpers { noise, play, silence, targets }
import ./pair { Pair, plain_reading, plain_tower }
import ./plain { seconds_late }

fn any_tower(edit rng: Rng, farthest: F64) -> Tower {
  Tower {
    meters: farthest * rng.float(),
    offset: (rng.below(3000) - 500) * 1us,
    bearing: 360.0 * rng.float(),
  }
}

// A reading that's within two degrees of this, in a light wind.
fn mild_reading(edit rng: Rng, celsius: F64) -> Reading {
  Reading {
    celsius: celsius + 4.0 * rng.float() - 2.0,
    humidity: 60.0 + 20.0 * rng.float(),
    wind_speed: 4.0 * rng.float(),
    wind_bearing: 360.0 * rng.float(),
  }
}

// At least half of these are too near this temperature to be taken for a failed sensor's.
fn wild_reading(edit rng: Rng, celsius: F64) -> Reading {
  Reading {
    celsius: if rng.chance(0.5) {
      celsius + 16.0 * rng.float() - 8.0
    } else {
      150.0 * rng.float() - 90.0
    },
    humidity: 100.0 * rng.float(),
    wind_speed: 40.0 * rng.float(),
    wind_bearing: 360.0 * rng.float(),
  }
}

test "a line that follows the weather does what the plain memory and taps do" (seed: u32) {
  set_time_limit(120s)
  var rng = random.new(seed)
  settings = Settings {
    sample_rate: [8000, 22_050, 44_100, 48_000][rng.below(4)],
    longest_delay: 30ms,
    glide_ppm: 10_000,
    largest_glide: rng.below(400) * 1us,
    crossfade: 2ms,
    memory: 1 + 2 * rng.below(5),
    tolerance: [0, rng.below(50), rng.below(500)][rng.below(3)] * 1us,
  }

  // Some towers only fit in the ring in some weather.
  var towers = List.filled_by(3, _ => any_tower(edit rng, 10.0)), celsius = 25.0
  var pair = Pair(List.filled(towers.size, 100.5), settings)
  for _ in 0..80 {
    deadline = rng.below(10_000) * 1us
    match rng.below(24) {
      0 => pair.forget_readings()
      1 => celsius = 10.0 + 25.0 * rng.float()
      2 | 3 => towers[rng.below(towers.size)] = any_tower(edit rng, 10.0)
      4 => pair.move(rng.below(towers.size), F64(2 + rng.below(400)) / 2.0, deadline)
      5 => pair.align(List.filled(towers.size, Tower { meters: 5.0 }), celsius, deadline)
      6 => pair.play(silence(rng.below(300)))
      7..=10 => pair.play(noise(rng.below(100)))
      11..=14 => pair.follow(towers, wild_reading(edit rng, celsius), deadline)
      else => pair.follow(towers, mild_reading(edit rng, celsius), deadline)
    }
  }
}

test "each tower does what it would on a line of its own, whatever the others need" (seed: u32) {
  var rng = random.new(seed)
  settings = Settings {
    longest_delay: 30ms,
    largest_glide: 100us,
    crossfade: 2ms,
    memory: 1 + 2 * rng.below(3),
    tolerance: 50us,
  }

  // Some of these need too long a delay, and some too short a one, in some weather or in all.
  distances = [0.0, 0.1, 5.0, 9.5, 10.0, 10.5, 1e300, F64.infinity()]
  var towers = List.filled_by(3, _ => any_tower(edit rng, 10.0))
  var line = DelayLine(List.filled(towers.size, 100.5), settings)
  var alone = List.filled(towers.size, DelayLine([100.5], settings))
  for _ in 0..40 {
    towers[rng.below(towers.size)] = Tower {
      ..any_tower(edit rng, 0.0),
      meters: distances[rng.below(distances.size)],
    }

    reading = if rng.chance(0.25) {
      wild_reading(edit rng, 25.0)
    } else {
      mild_reading(edit rng, 25.0)
    }

    (deadline, mix) = (rng.below(5000) * 1us, noise(rng.below(100)))
    line.follow(towers, reading, deadline) catch _ {}
    played = play(edit line, mix)
    for tap, tower in towers {
      alone[tap].follow([tower], reading, deadline) catch _ {}
      expect line.target(tap) == alone[tap].target(0)
      expect play(edit alone[tap], mix) == [played[tap]]
    }
  }
}

test "the largest memory does what the plain one does, twice around" {
  set_time_limit(120s)
  var rng = random.new(1)
  towers = List.filled_by(3, _ => any_tower(edit rng, 500.0))
  var pair = Pair(List.filled(towers.size, 1.0), Settings { memory: 255, tolerance: 0s })
  for count in 0..600 {
    celsius = 30.0 - F64(count) / 50.0
    reading = if count % 4 == 3 {
      wild_reading(edit rng, celsius)
    } else {
      mild_reading(edit rng, celsius)
    }

    pair.follow(towers, reading, 30s)
  }
}

test "a minority of strays never sends a tower outside the good readings' delays" (seed: u32) {
  var rng = random.new(seed)
  memory = 3 + 2 * rng.below(6)
  towers = List.filled_by(3, _ => Tower {
    meters: 10.0 + 400.0 * rng.float(),
    bearing: 360.0 * rng.float(),
  })

  var line = DelayLine.for_towers(towers, celsius: 0.0, Settings { memory, tolerance: 0s })

  // Whether each remembered reading is good. There are as many strays as there can be.
  var remembered = List<(Reading, Bool)>()
  for _ in 0..3 * memory {
    is_good = remembered.last_items(memory - 1).count(((_, was_good)) => not was_good) == memory / 2
    reading = if is_good { mild_reading(edit rng, 25.0) } else { wild_reading(edit rng, 25.0) }
    before = targets(line)
    line.follow(towers, reading) catch :failed_sensor {
      expect not is_good and targets(line) == before
      continue
    }

    remembered.push((reading, is_good))
    if remembered.size < memory { continue }
    good = remembered.last_items(memory)
      .filter_map(((kept, was_good)) => if was_good { plain_reading(kept) } else { none })
    for tap, tower in towers {
      delays = good.map(kept => 48_000.0 * seconds_late(plain_tower(tower), kept))
      expect delays.any(delay => delay - 0.5 <= line.target(tap))
      expect delays.any(delay => line.target(tap) <= delay + 0.5)
    }
  }
}

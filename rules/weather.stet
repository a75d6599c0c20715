// The terms that the claims about weather readings are written in. Delays are in ticks.

part of towerdelay

import ../core/median { median }
import ./readings { is_sudden, median_is_among_most }

spec fn Reading.is_valid(self) -> Bool {
  -90.0 <= @celsius <= 60.0
    and 0.0 <= @humidity <= 100.0
    and 0.0 <= @wind_speed <= 40.0
    and 0.0 <= @wind_bearing <= 360.0
}

spec fn Tower.is_valid(self) -> Bool { @meters >= 0.0 and 0.0 <= @bearing <= 360.0 }

// What the line would remember if it accepted this reading, oldest first.
spec fn DelayLine.readings_if_accepted(self, reading: Reading) -> [Air] {
  if not reading.is_valid() { return @memory.recent() }
  latest = Air(reading.celsius, reading.humidity, reading.wind_speed, reading.wind_bearing)
  (@memory.recent() + [latest]).last_items(@settings.memory)
}

spec fn DelayLine.accepts(self, towers: [Tower], reading: Reading) -> Bool {
  reading.is_valid()
    and (every tower in towers { tower.is_valid() })
    and not (@memory.recent().size == @settings.memory
      and is_sudden(reading.celsius, @memory.recent()))
}

spec fn Settings.delay_in(self, tower: Tower, weather: Air) -> Int {
  speed = weather.speed_toward(Heading(tower.bearing))
  to_ticks((tower.meters / speed + tower.offset.float_seconds()) * F64(@sample_rate))
}

spec fn Settings.middle_of(self, tower: Tower, remembered: [Air]) -> Int {
  if not 1 <= remembered.size <= 255 { return 0 }
  median(remembered.map(weather => @delay_in(tower, weather)))
}

// The nearest whole number of samples, halves up.
spec fn rounded(ticks: Int) -> Int {
  (2 * ticks + ticks_per_sample).floor_div(2 * ticks_per_sample)
}

spec fn Settings.fits(self, middle: Int) -> Bool {
  1 <= rounded(middle) <= frames_of(@longest_delay, @sample_rate)
}

spec fn Settings.all_fit(self, towers: [Tower], remembered: [Air]) -> Bool {
  every tower in towers { @fits(@middle_of(tower, remembered)) }
}

spec fn Settings.is_first_misfit(self, tap: Int, towers: [Tower], remembered: [Air]) -> Bool {
  0 <= tap < towers.size
    and not @fits(@middle_of(towers[tap], remembered))
    and @all_fit(towers[..tap], remembered)
}

// `tap` is the first whose middle delay doesn't fit, or none if they all do.
spec fn Settings.names_first_misfit(self, tap: Int?, towers: [Tower], remembered: [Air]) -> Bool {
  if tap is some(first) {
    @is_first_misfit(first, towers, remembered)
  } else {
    @all_fit(towers, remembered)
  }
}

spec fn Settings.tolerance_ticks(self) -> Int {
  to_ticks(@tolerance.float_seconds() * F64(@sample_rate))
}

// A tap whose delay doesn't fit, or that's close enough, is left just as it was. Any other has had
// an ordinary move.
spec fn Settings.has_followed(
  self,
  before: Tap,
  after: Tap,
  middle: Int,
  deadline: Duration,
) -> Bool {
  is_close =
    before.target % ticks_per_sample == 0 and (before.target - middle).abs() <= @tolerance_ticks()
  if is_close or not @fits(middle) {
    after == before
  } else {
    state_of(after) == state_of(before)
      .aimed(rounded(middle) * ticks_per_sample, frames_of(deadline, @sample_rate), @pace())
  }
}

// If the memory is full, the first taps have followed it, one for each of these towers. Every other
// tap is as it was.
spec fn DelayLine.has_steered(self, before: [Tap], towers: [Tower], deadline: Duration) -> Bool {
  remembered = @memory.recent()
  @taps.size == before.size and every index, tap in @taps {
    if index < towers.size and remembered.size == @settings.memory {
      middle = @settings.middle_of(towers[index], remembered)
      @settings.has_followed(before[index], tap, middle, deadline)
    } else {
      tap == before[index]
    }
  }
}

spec fn Settings.is_in_time(self, tap: Tap, middle: Int) -> Bool {
  tap.target % ticks_per_sample == 0
    and (tap.target - middle).abs() <= max(@tolerance_ticks(), ticks_per_sample / 2)
}

// If most of the readings put this tower from `low` to `high`, the target is within half a sample
// of that, whatever the others say.
spec fn Settings.heeds_most(self, target: Int, tower: Tower, remembered: [Air]) -> Bool {
  delays = remembered.map(weather => @delay_in(tower, weather))
  every low: Int {
    every high: Int {
      if 2 * delays.count(delay => low <= delay <= high) > delays.size {
        low - ticks_per_sample / 2 <= target <= high + ticks_per_sample / 2
      }
    }
  }
}

proof fn strays_are_outvoted(settings: Settings, tower: Tower, remembered: [Air]) {
  require 1 <= remembered.size <= 255

  spec middle = settings.middle_of(tower, remembered)
  claim settings.heeds_most(rounded(middle) * ticks_per_sample, tower, remembered)

  delays = remembered.map(weather => settings.delay_in(tower, weather))
  prove every low: Int {
    every high: Int {
      if 2 * delays.count(delay => low <= delay <= high) > delays.size { low <= middle <= high }
    }
  } by {
    median_is_among_most(middle, delays, low, high)
  }
}

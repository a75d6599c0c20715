// Works out where each tap belongs, and sends it there.

part of towerdelay

// Steers every tap by the remembered readings, and returns the first that's out of range.
fn DelayLine.steer_all(edit self, towers: [Tower], deadline: Duration) -> Size? {
  require towers.size == @taps.size and @memory.recent().size > 0
  spec remembered = (old @memory).recent()
  claim identical(self, DelayLine { ..old self, taps: @taps }) and @taps.size == old @taps.size
  claim @settings.names_first_misfit(result, towers, remembered)
  claim @has_steered(old @taps, towers, deadline)

  var first_misfit: Size? = none
  for tap, tower in towers {
    // What this function claims already holds of the towers that are done.
    invariant @settings.names_first_misfit(first_misfit, towers[..tap], remembered)
    invariant @has_steered(old @taps, towers[..tap], deadline)

    @steer(tap, tower, deadline) catch _ { first_misfit = first_misfit else tap }
  }

  first_misfit
}

// Once the memory is full, this keeps a tap near its tower's middle delay. If that's out of range,
// it fails and changes nothing.
fn DelayLine.steer(edit self, tap: Size, tower: Tower, deadline: Duration) fails Problem {
  require tap < @taps.size and @memory.recent().size > 0
  spec ideal = (old @settings).middle_of(tower, (old @memory).recent())
  claim succeeds == @settings.fits(ideal)
  claim if @memory.recent().size == @settings.memory {
    @settings.has_followed((old @taps)[tap], @taps[tap], ideal, deadline)
  } else {
    @taps == old @taps
  }

  claim identical(self, DelayLine { ..old self, taps: @taps }) and @taps.size == old @taps.size
  claim every other, before in old @taps { other == tap or @taps[other] == before }

  middle = @settings.middle_delay(tower, @memory)
  target = checked_delay(tap, nearest_whole(middle), @limits)
  if @memory.is_full() and not @taps[tap].is_close_to(middle, @limits) {
    @aim(tap, target, deadline)
  }
}

// Starts moving a tap to a delay that has been checked.
fn DelayLine.aim(edit self, tap: Size, target: Delay, deadline: Duration) {
  require tap < @taps.size
  proved require target <= @limits.longest

  @taps[tap].aim(target, frames_until(deadline, @settings.sample_rate), @limits)
}

// The tower's delay if sound goes this fast. It may be out of range.
fn Tower.samples_late(self, meters_per_second: F64, sample_rate: Int) -> F64 {
  (@meters / meters_per_second + @offset.float_seconds()) * F64(sample_rate)
}

// This is in ticks, and may be out of range.
fn Settings.middle_delay(self, tower: Tower, memory: Memory) -> Int {
  require memory.recent().size > 0
  claim result == @middle_of(tower, memory.recent())

  heading = Heading(tower.bearing)
  memory.middle(
    weather => to_ticks(tower.samples_late(weather.speed_toward(heading), @sample_rate))
  )
}

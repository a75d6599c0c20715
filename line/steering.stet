// Works out where each tap belongs, and sends it there.

part of towerdelay

// The tower's delay if sound goes this fast. It may be out of range.
fn Tower.samples_late(self, meters_per_second: F64, sample_rate: Int) -> F64 {
  (@meters / meters_per_second + @offset.float_seconds()) * F64(sample_rate)
}

// This is in ticks, and may be out of range.
fn Settings.middle_delay(self, tower: Tower, memory: Memory) -> Int {
  require memory.recent().size > 0
  claim result == @middle_of(tower, memory.recent())

  heading = Heading(tower.bearing)
  memory.middle(
    weather => to_ticks(tower.samples_late(weather.speed_toward(heading), @sample_rate))
  )
}

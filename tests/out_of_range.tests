// What `follow` does when a tower's delay is out of range.
import towerdelay { DelayLine, Reading, Settings, Tower }
import ./helpers { expect_wait, hold, loud, read_out, second, targets }

// Follows a reading of dry, still air, which has to report this tap.
fn expect_report(edit line: DelayLine, towers: [Tower], celsius: F64, tap: Size) {
  expect line.follow(towers, Reading { celsius }) fails :delay_out_of_range(tap)
}

test "a moved tower follows once most of the readings put it in range" {
  var towers = [Tower { meters: 200.0 }, Tower { meters: 600.0 }]
  var line = DelayLine.for_towers(towers, celsius: 20.0)
  read_out(edit line, towers, List.filled(61, 20.0))
  expect targets(line) == [27_971.0, 83_913.0]

  towers[1].meters = 690.0
  for _ in 0..30 {
    expect_report(edit line, towers, 28.0, tap: 1)
    expect targets(line) == [27_971.0, 83_913.0]
  }

  read_out(edit line, towers, [28.0])
  expect targets(line) == [27_597.0, 95_209.0]
}

test "a near tower keeps in time while a far one needs too long a delay" {
  towers = [Tower { meters: 200.0 }, Tower { meters: 690.0 }]
  var line = DelayLine.for_towers(towers, celsius: 30.0)
  read_out(edit line, towers, List.filled(61, 30.0))
  expect targets(line) == [27_506.0, 94_894.0]

  read_out(edit line, towers, List.filled(30, 21.0))
  for celsius in List.filled(31, 21.0) + List.filled(30, 30.0) {
    expect_report(edit line, towers, celsius, tap: 1)
    expect targets(line) == [27_923.0, 94_894.0]
  }

  read_out(edit line, towers, [30.0])
  expect targets(line) == [27_506.0, 94_894.0]
}

test "a far tower keeps in time while a near one needs too short a delay" {
  towers = [Tower { meters: 3.5, offset: -10ms }, Tower { meters: 200.0 }]
  var line = DelayLine.for_towers(towers, celsius: 26.0)
  read_out(edit line, towers, List.filled(61, 26.0))
  expect targets(line) == [5.0, 27_689.0]

  read_out(edit line, towers, List.filled(30, 35.0))
  expect_report(edit line, towers, 35.0, tap: 0)
  expect targets(line) == [5.0, 27_282.0]
}

test "a reading is remembered even if a middle delay no longer fits" {
  towers = [Tower { meters: 100.0 }, Tower { meters: 208.0 }]
  var line = DelayLine.for_towers(towers, 30.0, Settings { memory: 3, longest_delay: 600ms })
  read_out(edit line, towers, [30.0, 30.0, 25.0])
  expect targets(line) == [13_753.0, 28_606.0]

  for celsius in [25.0, 30.0] {
    expect_report(edit line, towers, celsius, tap: 1)
    expect targets(line) == [13_868.0, 28_606.0]
  }

  read_out(edit line, towers, [30.0])
  expect targets(line) == [13_753.0, 28_606.0]
}

test "readings that don't fit can't jam a memory that's filling" {
  towers = [Tower { meters: 208.0 }]
  var line = DelayLine.for_towers(towers, 30.0, Settings { memory: 3, longest_delay: 600ms })
  made = line.target(0)
  for celsius in [25.0, 25.0, 30.0, 25.0] {
    expect_report(edit line, towers, celsius, tap: 0)
    expect line.target(0) == made
  }

  read_out(edit line, towers, [30.0])
  expect line.target(0) == 28_606.0
}

test "a report names the tap at fault, and moves every other" {
  tap = each(0..3)
  var towers = List.filled(3, Tower { meters: 50.0 })
  var line = DelayLine.for_towers(towers, celsius: 30.0, Settings { memory: 1 })
  expected = List.filled_by(3, other => if other == tap { line.target(tap) } else { 6993.0 })
  towers[tap].meters = each(0.0, 1e300, F64.infinity())
  expect_report(edit line, towers, 20.0, tap)
  expect targets(line) == expected
}

test "the first tap that's out of range is reported while the memory fills, and after" {
  var towers = [Tower { meters: 100.0 }, Tower { meters: 100.0 }, Tower { meters: 200.0 }]
  var line = DelayLine.for_towers(towers, celsius: 30.0, Settings { memory: 3 })
  made = targets(line)
  towers[0] = Tower { meters: 0.0, offset: -10ms }
  towers[1].meters = 1000.0
  for _ in 0..3 {
    expect targets(line) == made
    expect_report(edit line, towers, 26.0, tap: 0)
  }

  expect targets(line) == [made[0], made[1], 27_689.0]
  for tap in 0..2 {
    expect line.motion(tap) == :steady and line.delay(tap).is_near(13_752.82, 0.005)
  }

  // The other refusals come first. If they were remembered, they'd outvote the readings of 26.
  for _ in 0..3 {
    expect line.follow(towers, Reading { celsius: 0.0 }) fails :failed_sensor
    expect line.follow(towers, Reading { celsius: 20.0, humidity: 101.0 }) fails :bad_humidity
    expect line.follow([towers[0], towers[1], Tower { meters: -1.0 }], Reading {
      celsius: 20.0,
    }) fails :bad_distance(2)
  }

  expect targets(line) == [made[0], made[1], 27_689.0]
  expect_report(edit line, towers, 20.0, tap: 0)
  expect targets(line) == [made[0], made[1], 27_689.0]
}

test "a tap that's out of range keeps its wait and its deadline" {
  var towers = [Tower { meters: 200.0 }, Tower { meters: 400.0 }]
  var line = DelayLine.for_towers(towers, celsius: 30.0, Settings { memory: 1 })
  read_out(edit line, towers, [30.0])
  hold(edit line, loud, 2 * second)
  expect [line.delay(0), line.delay(1)] == [27_506.0, 55_011.0]

  read_out(edit line, towers, [26.0])
  expect targets(line) == [27_689.0, 55_378.0]
  hold(edit line, loud, 10 * second)

  towers[1].meters = 1000.0
  expect line.follow(towers, Reading { celsius: 22.0 }, deadline: 1s) fails :delay_out_of_range(1)
  expect targets(line) == [27_876.0, 55_378.0]

  // Tap 0 waits 1 s more, and tap 1 waits 20 s more.
  expect_wait(edit line, second, only_tap: 0)
  expect_wait(edit line, 19 * second - 1, only_tap: 1)
}

test "a tap that's out of range finishes its glide" {
  var line = DelayLine([480.0], Settings { memory: 1 })
  line.move(0, 481.0)
  hold(edit line, loud, 2000)
  expect_report(edit line, [Tower { meters: 1000.0 }], 30.0, tap: 0)
  expect line.motion(0) == :gliding
  hold(edit line, loud, 2001)
  expect line.motion(0) == :steady and line.delay(0) == 481.0
}

test "it's the rounded middle delay that has to fit" {
  settings = Settings { sample_rate: 1000, longest_delay: 10ms, memory: 1 }
  var line = DelayLine([5.0], settings)
  for (offset, target) in [(500us, 1.0), (10_499us, 10.0)] {
    read_out(edit line, [Tower { meters: 0.0, offset }], [30.0])
    expect line.target(0) == target
  }

  // The tap is within the tolerance of the second of these, but that doesn't excuse it.
  tower = Tower { meters: 0.0, offset: each(499us, 10_500us) }
  expect line.follow([tower], Reading { celsius: 30.0 }) fails :delay_out_of_range(0)
}

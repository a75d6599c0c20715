#!/bin/sh
# Releases a program that adds the package from outside, makes every call, and forbids every panic.
# The package's own `must not panic` isn't enough, since an importer has to prove it again.
set -eu

package=$PWD
program=$(mktemp -d)
trap 'rm -rf "$program"' EXIT
cd "$program"

stet new . tool empty
stet add "$package" festival/towerdelay
cat > src/main.stet <<'END'
must not panic

import festival/towerdelay { DelayLine, Reading, Settings, Tower }

// Nothing is known of the arguments here, but what's tested.
fn every_call(
  settings: Settings,
  delays: [F64],
  towers: [Tower],
  reading: Reading,
  tap: Size,
  samples: F64,
  deadline: Duration,
  mix: [i32],
  edit out: [i32],
) {
  var line = if delays.is_empty() {
    DelayLine.for_towers(towers, reading.celsius, settings)
  } else {
    DelayLine.new(delays, settings)
  }

  if tap < line.tap_count() { line.move(tap, samples, deadline) }
  if towers.size == line.tap_count() { line.align(towers, reading.celsius, deadline) }
  if towers.size == line.tap_count() { line.follow(towers, reading, deadline) }
  line.forget_readings()
  line.set_quiet_level(line.quiet_level() / 2)
  if line.tap_count().checked_mul(mix.size) == out.size { line.process(mix, edit out) }
  if tap < line.tap_count() {
    Console.print("{line.motion(tap).name} from {line.delay(tap)} to {line.target(tap)}")
  }
}

fn main() {
  var line = DelayLine([480.0]), out = [i32(0); 4]
  if line.tap_count() == 1 { line.process([1, 2, 3, 4], edit out) }

  (towers, reading) = ([Tower { meters: 200.0 }], Reading { celsius: 30.0 })
  every_call(Settings {}, [], towers, reading, 0, 480.0, 1s, [1, 2, 3, 4], edit out) catch problem {
    Console.print("{problem}")
  }
}
END

# A new call has to be added to the program.
for call in $(sed -n 's/^pub fn DelayLine\.\([a-z_]*\).*/\1/p' "$package/towerdelay.stet"); do
  grep -q "\.$call(" src/main.stet || { echo "the program doesn't call $call"; exit 1; }
done

stet release
out/main | grep '^steady'

#!/bin/sh
# Releases a program that adds the package from outside, and forbids every panic.
set -eu

package=$PWD
program=$(mktemp -d)
trap 'rm -rf "$program"' EXIT
cd "$program"

stet new . tool empty
stet add "$package" festival/towerdelay
cat > src/main.stet <<'END'
must not panic

import festival/towerdelay { DelayLine }

fn main() {
  var line = DelayLine([480.0]), out = [i32(0); 4]
  if line.tap_count() == 1 { line.process([1, 2, 3, 4], edit out) }
}
END
stet release
out/main

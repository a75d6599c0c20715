#!/bin/sh
# Proves and runs README.md's example in a program of its own, as someone who copied it would.
set -eu

package=$PWD
program=$(mktemp -d)
trap 'rm -rf "$program"' EXIT
cd "$program"

stet new . tool empty
stet add "$package" festival/towerdelay
awk '/^```/ { inside = ($0 == "```stet"); next } inside' "$package/README.md" > src/main.stet
stet prove
test "$(stet run)" = "gliding, waiting"

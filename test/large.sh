#!/bin/sh
# Rounds the drawings in README.md's table at their full size, through an optimized build.
#
# The claims would still hold if the trees ruled nothing out, but then this would take hours. It
# takes about 20 s, so the limit leaves room for a slow machine.
set -eu

work=$(mktemp -d)
trap 'rm -rf "$work"' EXIT

stet build bench/main.stet -o "$work/bench"
timeout 300 "$work/bench" 1000000 >"$work/timed"
cat "$work/timed"

# A hatch or a ray is one edge, and a spoke is two. The other counts are from an earlier run.
sed 's/, [0-9]* ms$//' "$work/timed" >"$work/counts"
diff - "$work/counts" <<END
strokes: 1000000 segments, 1395880 edges
hatching: 1000000 segments, 1000000 edges
ragged: 1000000 segments, 1000000 edges
fan: 1000000 segments, 1000000 edges
tangle: 3000 segments, 1125275 edges
star: 10000 segments, 20000 edges
END

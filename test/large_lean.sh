#!/bin/sh
# Asks for lean polygons on large maps. The benchmark fails if that takes over half as long again as
# not asking.
set -eu

work=$(mktemp -d)
trap 'rm -rf "$work"' EXIT

stet build bench/shapes.stet -o "$work/bench"
timeout 600 "$work/bench" lean >"$work/timed" || { cat "$work/timed"; exit 1; }
cat "$work/timed"

# A map that was timed again has the same line again.
sed 's/, [0-9]* ms against [0-9]* ms$//' "$work/timed" | uniq >"$work/counts"
diff - "$work/counts" <<END
traced lots: 20000 of 400000 vertices
lots: 1000000 of 1000000 vertices
holes: 400004 of 400004 vertices
islands: 800000 of 800000 vertices
petals: 300004 of 300004 vertices
END

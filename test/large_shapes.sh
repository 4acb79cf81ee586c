#!/bin/sh
# Rounds the maps in README.md's table at their full size, and smaller ones that are laid out to be
# hard on the sweep. The benchmark fails if one takes over three times as long as its sides alone.
set -eu

work=$(mktemp -d)
trap 'rm -rf "$work"' EXIT

stet build bench/shapes.stet -o "$work/bench"
timeout 600 "$work/bench" 25000 >"$work/timed" || { cat "$work/timed"; exit 1; }
cat "$work/timed"

# A map that was timed again has the same line again.
sed 's/, [0-9]* ms against [0-9]* ms$//' "$work/timed" | uniq >"$work/counts"
diff - "$work/counts" <<END
lots: 250000 polygons, 0 holes
holes: 1 polygons, 100000 holes
islands: 100000 polygons, 100000 holes
holes in a column: 1 polygons, 25000 holes
holes in a row: 1 polygons, 25000 holes
slots: 1 polygons, 25000 holes
petals: 1 polygons, 25000 holes
islands in a column: 25000 polygons, 25000 holes
nested islands: 25000 polygons, 25000 holes
END

#!/bin/sh
# Rounds chevrons, nested outlines and the like through an optimized build. The benchmark fails if
# one is wrong, or far slower than as many short strokes.
set -eu

work=$(mktemp -d)
trap 'rm -rf "$work"' EXIT

stet build bench/families.stet -o "$work/bench"
timeout 500 "$work/bench"

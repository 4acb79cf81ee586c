#!/bin/sh
# Runs the check speed/$1.stet through an optimized build, and gives it $2 seconds.
set -eu

work=$(mktemp -d)
trap 'rm -rf "$work"' EXIT

stet build "$(dirname "$0")/$1.stet" -o "$work/check"
timeout "$2" "$work/check"

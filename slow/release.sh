#!/bin/sh
# Makes each of README.md's examples the whole program of a new project, releases it, and checks that
# it prints what README.md shows.
#
# A release proves some of the package's claims again, and one that's proved here may not be there.
set -eu

package=$(cd "$(dirname "$0")/.." && pwd)
work=$(mktemp -d)
trap 'rm -rf "$work"' EXIT

# Prints README.md's block number $2 among those in the language $1.
block() {
  awk -v fence='```'"$1" -v wanted="$2" '
    /^```/ { is_inside = $0 == fence && ++seen == wanted; next }
    is_inside
  ' "$package/README.md"
}

# Releases the program on standard input as the project $1, and prints what that release prints.
release_and_run() (
  cd "$work"
  stet new "$1" tool empty >/dev/null
  cd "$1"
  stet add "$package" local/snapround >/dev/null
  cat >src/main.stet
  stet release >&2
  out/main
)

for number in $(seq "$(grep -c '^```stet$' "$package/README.md")"); do
  block stet "$number" | release_and_run "example$number" >"$work/printed"
  block text "$number" | diff - "$work/printed"
done

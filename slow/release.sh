#!/bin/sh
# Releases programs that import the package, each in a new project, and checks what they print. They
# are README.md's examples, and a program for each function that rounds.
#
# A release proves some of the package's claims again, and one that's proved here may not be there.
set -eu

package=$(cd "$(dirname "$0")/.." && pwd)
work=$(mktemp -d)
trap 'rm -rf "$work"' EXIT

# A user's machine has none of this one's proofs.
export STET_CACHE="$work/cache"

# Prints README.md's block number $2 among those in the language $1.
block() {
  awk -v fence='```'"$1" -v wanted="$2" '
    /^```/ { is_inside = $0 == fence && ++seen == wanted; next }
    is_inside
  ' "$package/README.md"
}

# Releases the program on standard input as the project $1, and prints what that release prints.
release_and_run() (
  cd "$work"
  stet new "$1" tool empty >/dev/null
  cd "$1"
  stet add "$package" local/snapround >/dev/null
  cat >src/main.stet
  stet release >&2
  out/main
)

for number in $(seq "$(grep -c '^```stet$' "$package/README.md")"); do
  block stet "$number" | release_and_run "example$number" >"$work/printed"
  block text "$number" | diff - "$work/printed"
done

# A release only proves the claims that its program needs, so each function gets programs of its own.
# The names come from the source, so that a new function is tried too.
for function in $(sed -n 's/^pub fn \(round[a-z_]*\)(.*/\1/p' "$package"/*.stet); do
  case $function in
    round) call="round([road], 10)" ;;
    *) call="$function([snapround.Shape(\"lot\", [[road.from, road.to]])], [road], 10).lines" ;;
  esac

  for rule in "" "must only panic explicitly"; do
    release_and_run "$function${rule:+_strict}" >"$work/printed" <<END
$rule

import local/snapround { Point, Segment }

fn main() {
  road = Segment("road", Point(1, 2), Point(41, 2))
  Console.print("{snapround.$call.edges.size}")
}
END
    echo 1 | diff - "$work/printed"
  done
done

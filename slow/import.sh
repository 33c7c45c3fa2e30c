#!/bin/sh
# Adds the package to a new project, and proves and runs README.md's examples there. An importer gets
# no saved proofs, so a proof that passes here can still fail there, and block their release.
set -eu

package=$(cd "$(dirname "$0")/.." && pwd)
folder=$(mktemp -d)
trap 'rm -rf "$folder"' EXIT
cd "$folder"

stet new compositor tool empty > /dev/null
cd compositor
stet add "$package" desktop/hairline
stet prove deps --fresh

rm -f src/main.tests

# Takes an example's number, and what it should print.
check_example() {
  awk -v wanted="$1" '/^```/ { inside = /stet/ && ++seen == wanted; next } inside' \
    "$package/README.md" > src/main.stet
  stet prove --fresh
  test "$(stet run src/main.stet)" = "$2"
}

check_example 1 "127 by 100, at 5/4
ff000000 ff3366cc"

check_example 2 "frame 0 has the caret as ff000000
frame 1 has the caret as ffffffff
frame 0 has the caret as ff000000
frame 1 has the caret as ffffffff"

#!/bin/sh
# Adds the package to a new project, and proves and runs README.md's example there. An importer gets
# no saved proofs, so a proof that passes here can still fail there, and block their release.
set -eu

package=$(cd "$(dirname "$0")/.." && pwd)
folder=$(mktemp -d)
trap 'rm -rf "$folder"' EXIT
cd "$folder"

stet new compositor tool empty > /dev/null
cd compositor
stet add "$package" desktop/hairline
stet prove deps --fresh

rm -f src/main.tests
sed -n '/^```stet/,/^```$/p' "$package/README.md" | grep -v '^```' > src/main.stet
stet prove --fresh
test "$(stet run src/main.stet)" = "127 by 100, at 5/4
ff000000 ff3366cc"

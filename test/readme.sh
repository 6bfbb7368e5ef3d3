#!/bin/sh
# Adds the package to a new program and runs the README's example there. `stet add` proves the
# guards a file at a time, so it can refuse a package whose own proofs pass.
set -eu
package=$PWD
scratch=$(mktemp -d)
trap 'rm -rf "$scratch"' EXIT

cd "$scratch"
stet new user tool empty
cd user
stet add "$package" mesh/backbone
awk '/^```/ { fences++; next } fences == 1' "$package/README.md" > src/main.stet
stet run src/main.stet > "$scratch/printed"

diff - "$scratch/printed" <<'END'
[1, 3], stranded: []
0 uses 1
[2] in, [1] out
[1, 3]
[2, 3]
[1, 3]
END

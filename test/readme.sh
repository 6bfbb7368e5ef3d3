#!/bin/sh
# Adds the package to a new program and runs the README's examples there. `stet add` proves the
# guards a file at a time, so it can refuse a package whose own proofs pass.
set -eu
package=$PWD
scratch=$(mktemp -d)
trap 'rm -rf "$scratch"' EXIT

cd "$scratch"
stet new user tool empty
cd user
stet add "$package" mesh/backbone
for fence in 1 3 5; do
  awk -v fence=$fence '/^```/ { fences++; next } fences == fence' "$package/README.md" > src/main.stet
  stet run src/main.stet >> "$scratch/printed"
done

diff - "$scratch/printed" <<'END'
[1, 3], stranded: []
0 uses 1
[2] in, [1] out
[1, 3]
[2, 3]
[1, 3]
[1, 2, 3], weak: [3]
0 falls back on 2
[5] in, weak: []
new backups: [4]
[1, 2, 3]
[2, 3], not [1, 3]
start [], stop []
[1] in, [2] out
END

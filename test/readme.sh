#!/bin/sh
# Adds the package to a new program and checks that the README's examples print there what it shows.
# `stet add` proves the guards a file at a time, so it can refuse a package whose own proofs pass.
set -eu
package=$PWD
scratch=$(mktemp -d)
trap 'rm -rf "$scratch"' EXIT

cd "$scratch"
stet new user tool empty
cd user
stet add "$package" mesh/backbone

# Prints the README's first or second block of one kind.
block() {
  awk -v kind="$1" -v wanted="$2" '
    /^```/ { inside = $0 == "```" kind && ++seen == wanted; next }
    inside' "$package/README.md"
}

for example in 1 2; do
  block stet $example > src/main.stet
  stet run src/main.stet > "$scratch/printed"
  block text $example | diff - "$scratch/printed"
done

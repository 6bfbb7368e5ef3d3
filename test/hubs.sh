#!/bin/sh
# Times an optimized build, since in a test the linear work is slow enough to hide the quadratic.
set -eu
scratch=$(mktemp -d)
trap 'rm -rf "$scratch"' EXIT

stet build bench/hubs.stet -o "$scratch/hubs"
"$scratch/hubs"

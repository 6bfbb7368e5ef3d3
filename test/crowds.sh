#!/bin/sh
# On crowded meshes, a sturdy selection, resume, repair or round has to take under three seconds.
set -eu
scratch=$(mktemp -d)
trap 'rm -rf "$scratch"' EXIT

stet build bench/crowds.stet -o "$scratch/crowds"
"$scratch/crowds"

#!/bin/sh
# On 10,000 scattered radios, a sturdy selection, repair or round may take two seconds at most.
set -eu
scratch=$(mktemp -d)
trap 'rm -rf "$scratch"' EXIT

stet build bench/main.stet -o "$scratch/bench"
"$scratch/bench" 10000 sturdy > "$scratch/times"
cat "$scratch/times"

# The first three lines are for scattered radios, and each ends with a time in milliseconds.
awk 'NR <= 3 && $NF == "ms" && $(NF - 1) <= 2000 { met++ } END { exit met != 3 }' "$scratch/times"

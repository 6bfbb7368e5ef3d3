#!/bin/sh
# Among scattered radios, resuming takes about as long as a repair. Three times as long is allowed,
# since other work on the machine may slow one and not the other.
set -eu
scratch=$(mktemp -d)
trap 'rm -rf "$scratch"' EXIT

stet build bench/main.stet -o "$scratch/bench"
for arguments in "100000" "10000 sturdy"; do
  "$scratch/bench" $arguments > "$scratch/times"
  cat "$scratch/times"

  # The first five lines are for scattered radios, and each ends with a time in milliseconds.
  awk 'NR <= 5 && /a repair:/ { repair = $(NF - 1) }
       NR <= 5 && /resuming:/ { met = $(NF - 1) <= 3 * repair }
       END { exit !met }' "$scratch/times"
done

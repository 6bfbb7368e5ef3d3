#!/bin/sh
# On 10,000 scattered radios, a sturdy selection, repair or round has to take under two seconds.
# Resuming either kind of backbone has to take under three times as long as a repair.
set -eu
scratch=$(mktemp -d)
trap 'rm -rf "$scratch"' EXIT

stet build bench/main.stet -o "$scratch/bench"
"$scratch/bench" check

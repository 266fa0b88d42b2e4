#!/bin/sh
# Does the second half of test/waits.sh with more seeds, which give each terrain every width of cell.
set -e

built=$(mktemp -d)
trap 'rm -r "$built"' EXIT

stet build bench/limits.stet -o "$built/limits"
for seed in 2 3 4 5 6; do "$built/limits" $seed; done

#!/bin/sh
# Times the calls that are likeliest to keep a caller waiting, in an optimized build.
set -e

built=$(mktemp -d)
trap 'rm -r "$built"' EXIT

stet build bench/waits.stet -o "$built/waits"
"$built/waits"

stet build bench/limits.stet -o "$built/limits"
"$built/limits"

#!/bin/sh
# Times the table against a plain search from every place, in an optimized build.
set -e

built=$(mktemp -d)
trap 'rm -r "$built"' EXIT

stet build bench/pace.stet -o "$built/pace"
"$built/pace"

#!/bin/sh
# Checks full-size tables against a plain search, in an optimized build for each vector width.
set -e

built=$(mktemp -d)
trap 'rm -r "$built"' EXIT

stet build bench/check.stet -o "$built/widest"
"$built/widest"

stet build bench/check.stet --no-avx512 -o "$built/avx2"
"$built/avx2"

#!/bin/sh
# Checks full-size plans and scalings against a plain search and times them, in optimized builds.
set -e

built=$(mktemp -d)
trap 'rm -r "$built"' EXIT

stet build bench/check.stet -o "$built/check"
"$built/check" plans

stet build bench/plans.stet -o "$built/plans"
"$built/plans"

#!/bin/sh
# The limits on time are for optimized code, which `stet test` doesn't build.
set -e
mkdir -p tmp
stet build bench/hard_targets.stet -o tmp/hard_targets
tmp/hard_targets

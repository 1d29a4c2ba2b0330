#!/bin/sh
# The limits on time are for optimized code, which `stet test` doesn't build.
set -e
mkdir -p tmp
stet build bench/small_actions.stet -o tmp/small_actions
tmp/small_actions

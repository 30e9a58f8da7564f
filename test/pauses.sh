#!/bin/sh
# Times trims past long pauses in an optimized build.
set -e
stet build bench/pauses.stet -o tmp/pauses
tmp/pauses

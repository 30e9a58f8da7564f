#!/bin/sh
# Times the eraser on long pauses in an optimized build.
set -e
stet build bench/pauses.stet -o tmp/pauses
tmp/pauses

#!/bin/sh
# Times large undos in an optimized build.
set -e
stet build bench/deadlines.stet -o tmp/deadlines
tmp/deadlines

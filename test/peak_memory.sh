#!/bin/sh
# Its limits are for an optimized build, which a .stet script doesn't get.
set -e
stet build tests/peak_memory/main.stet -o tmp/peak_memory
tmp/peak_memory

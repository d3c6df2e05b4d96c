#!/bin/sh
# Its limits are for an optimized build, which a .stet script doesn't get.
set -e
stet build bench/peak_memory.stet -o tmp/peak_memory
tmp/peak_memory

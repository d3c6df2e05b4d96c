#!/bin/sh
# Its limits are for an optimized build, which a .stet script doesn't get.
set -e
stet build tests/long_triangles/main.stet -o tmp/long_triangles
tmp/long_triangles

#!/bin/sh
# Its limits are for an optimized build, which a .stet script doesn't get.
set -e
stet build bench/long_triangles.stet -o tmp/long_triangles
tmp/long_triangles

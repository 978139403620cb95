#!/bin/sh
# Looks up 100,000 values' names and as many columns', in an optimized build. The benchmark panics
# at a wrong answer, and if either takes over half a second.
set -e
stet build bench/names.stet -o tmp/names
tmp/names

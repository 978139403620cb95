#!/bin/sh
# No claim is about time, so this compares choosing a list size with building the tree that's
# chosen, in an optimized build.
set -e
stet build bench/large_builds.stet -o tmp/large_builds
tmp/large_builds

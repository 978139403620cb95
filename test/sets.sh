#!/bin/sh
# Asks about sets and groups of a million records, in an optimized build. The benchmark panics at a
# wrong answer, and at a long question that takes far longer than a direct count.
set -e
stet build bench/sets.stet -o tmp/sets
tmp/sets

#!/bin/sh
# Runs the benchmark's whole search on a million records, in an optimized build that uses all cores.
# With --check, it compares every count, cell and total with a direct count. The digests cover all
# of those answers.
set -e
stet build bench/search.stet -o tmp/search
test "$(tmp/search --check survey)" = 'digest 3d63fe032aaa15da'
test "$(tmp/search --check basket)" = 'digest db2f6ec61568fc64'

# Another list size gives another tree, and the same answers.
test "$(tmp/search survey 1000000 200000)" = 'digest 3d63fe032aaa15da'
test "$(tmp/search basket 1000000 100)" = 'digest db2f6ec61568fc64'

#!/bin/sh
# Times the largest builds, refusals and tables against fixed limits, in an optimized build. The
# other scripts share the machine, so the limits are tripled. `tmp/waits` alone applies them exactly.
set -e
stet build bench/waits.stet -o tmp/waits
tmp/waits 3

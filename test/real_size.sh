#!/bin/sh
# Only an optimized build uses vector instructions, so this compares one with direct counts, on
# more records than the other tests have. The benchmark panics at a wrong answer.
set -e
stet build bench/main.stet -o tmp/bench
for shape in survey basket coins codes; do
  tmp/bench "$shape" 200000 20 2000
done

# The smallest tree is one list: 78 bits a record, 48 bytes a column, and 56 of padding.
report=$(tmp/bench survey 200000 0 200)
echo "$report" | grep -q 'the tree needs 1951496 bytes'
echo "$report" | grep -q 'built 1951496 bytes'

#!/bin/sh
# No claim is about time, so this compares large questions with direct counts in an optimized build.
set -e
stet build bench/large_questions.stet -o tmp/large_questions
tmp/large_questions

#!/bin/sh
# Runs the built program, $PROGRAM, on the longest lesson, with a tag for most of that life.
set -eu

animal="--calendar lean:1w --widening 1.2 --tightness 0 --tag 2026-01-01:0.001"
last=$("$PROGRAM" film $animal --frames 1 | tail -n +2 | wc -l)
"$PROGRAM" film $animal --chambers "2-$last" | tail -n +2 > script
test "$(wc -l < script)" -gt 1300
test "$(ls film/frame-*.svg | wc -l)" -eq "$(wc -l < script)"

tagged=$(awk '$2 >= "2026-01-01"' script | wc -l)
test "$(grep -l '>carrying a 0.001 g tag<' film/frame-*.svg | wc -l)" -eq "$tagged"

# The slowest refusal follows that life to its end from every date, since none gives a chamber 99.
# It gets a second of processor time.
status=0
(ulimit -t 1 && exec "$PROGRAM" film --calendar lean:1w --tag 2020-03-02:0.001 --chambers 99) 2> said || status=$?
test $status -eq 2
grep -q 'no later date would do' said

#!/bin/sh
# Checks that the built program, $PROGRAM, prints just the lists and scripts in lists/. Each run
# replaces the film of the one before.
set -eu

expect_list() {
  list="$(dirname "$0")/lists/$1.txt"
  shift
  "$PROGRAM" out "$@" > printed
  diff "$list" printed
}

expect_list usual --frames 1
expect_list rich --frames 500 --calendar rich:1w
expect_list usual --frames 3
expect_list slender --frames 2 --widening 1.2 --tightness 0
expect_list wide-lean --frames 2 --widening 6 --calendar lean:12m
expect_list lesson-usual --chambers 33
expect_list lesson-first --chambers 2-2 --calendar rich:10w,lean:6w
expect_list lesson-two-walls --chambers 21-22 --tightness 80 --widening 2
expect_list lesson-last --chambers 38 --calendar rich:23w,lean:10w

#!/bin/sh
# Checks that the built program, $PROGRAM, prints just the lists and scripts in lists/. Each run
# replaces the film of the one before.
set -eu

expect_list() {
  list="$(dirname "$0")/lists/$1.txt"
  shift
  "$PROGRAM" out "$@" > printed
  diff "$list" printed
}

expect_list usual --frames 1
expect_list rich --frames 500 --calendar rich:1w
expect_list usual --frames 3
expect_list slender --frames 2 --widening 1.2 --tightness 0
expect_list wide-lean --frames 2 --widening 6 --calendar lean:12m
expect_list lesson-usual --chambers 33
expect_list lesson-first --chambers 2-2 --calendar rich:10w,lean:6w
expect_list lesson-two-walls --chambers 21-22 --tightness 80 --widening 2
expect_list lesson-last --chambers 38 --calendar rich:23w,lean:10w
expect_list tag-usual --tag 2028-06-01:6.5 --frames 2
expect_list tag-lesson-burdened --tag 2028-06-03:6.5 --chambers 35
expect_list tag-lesson-weakened --tag 2027-11-06:2 --chambers 33
expect_list tag-lesson-outgrown --tag 2027-10-24:3.5 --chambers 33
expect_list tag-lesson-last --tag 2029-02-10:15 --chambers 38

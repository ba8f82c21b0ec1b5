#!/bin/sh
# Checks that the built program, $PROGRAM, prints just the lists in lists/. Each run replaces the
# film of the one before.
set -eu

expect_list() {
  list="$(dirname "$0")/lists/$1.txt"
  shift
  "$PROGRAM" out "$@" > printed
  diff "$list" printed
}

expect_list usual --frames 1
expect_list rich --frames 500 --calendar rich:1w
expect_list usual --frames 3
expect_list slender --frames 2 --widening 1.2 --tightness 0
expect_list wide-lean --frames 2 --widening 6 --calendar lean:12m

#!/bin/sh
# Runs the built program, $PROGRAM, in an empty folder.
set -eu

"$PROGRAM" > chambers
grep -q '^ *1  2020-03-01  rich' chambers

"$PROGRAM" --help | grep -q usage

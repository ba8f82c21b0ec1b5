#!/bin/sh
# Runs the built program, $PROGRAM, in an empty folder.
set -eu

"$PROGRAM" film > chambers
grep -q '^ *1  2020-03-01  rich' chambers
test "$(ls film/frame-*.svg | wc -l)" -eq 120

# The same options make the same pictures.
"$PROGRAM" again > /dev/null
diff -r film again

"$PROGRAM" --help | grep -q usage

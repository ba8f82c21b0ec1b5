#!/bin/sh
# Runs the built program, $PROGRAM, in an empty folder.
set -eu

"$PROGRAM" film > chambers
grep -q '^ *1  2020-03-01  rich' chambers
test "$(ls film/frame-*.svg | wc -l)" -eq 120

# The same options make the same pictures.
"$PROGRAM" again > /dev/null
diff -r film again

# A folder that ends in /. is the folder that it names.
"$PROGRAM" new/lesson/./. --chambers 29 > script
test "$(tail -n 1 script)" = "   14  2026-11-07    0%  Chamber 29 is sealed. The animal is weightless."
(cd new/lesson && "$PROGRAM" ./. --tag 2026-09-06:1 --frames 1) | grep -q '29  2026-11-07  lean  *6.824'
test "$(cd new/lesson && echo *)" = "frame-0001.svg timelapse.svg"

# This life has only 368 frames, so it doesn't need the next name.
mkdir shared
echo mine > shared/frame-0369.svg
"$PROGRAM" shared --frames 500 --calendar rich:1w > /dev/null
test "$(cat shared/frame-0369.svg)" = mine

# A link that leads out of the folder, even to a frame, stops the run and leaves the old film.
ln -sf ../film/frame-0001.svg shared/frame-0368.svg
ls -li shared > before
status=0
"$PROGRAM" shared --frames 500 --calendar rich:1w > said 2>&1 || status=$?
test $status -eq 1
test "$(cat said)" = "shell-rooms: shared/frame-0368.svg wasn't made by this tool, so move it or choose another folder"
ls -li shared | diff before -

"$PROGRAM" --help | grep -q usage

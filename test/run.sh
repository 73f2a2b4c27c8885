#!/bin/sh
# Runs the built program, $PROGRAM, on a short log with one faulty line.
set -eu

printf 'floor 8 4\nzone A 1 1 6 2\n' > plan
printf '0 reserve A\n100 hold A\n200 release A\n300 release A\n' > log

code=0
"$PROGRAM" plan log --out film --fade 4 --scale 60 > out 2> err || code=$?
test "$code" = 1
test "$(cat out)" = '7 frames of 480x320 pixels, 460.8 kB each'
test "$(cat err)" = 'log: line 4: release of a zone that nobody holds (not drawn): 300 release A'
test "$(ls film | wc -l)" -eq 7
test "$(head -n 3 film/frame_000006.ppm | tr '\n' ' ')" = 'P6 480 320 255 '
test "$(wc -c < film/frame_000006.ppm)" -eq $((15 + 480 * 320 * 3))

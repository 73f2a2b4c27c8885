#!/bin/sh
# Films the end of a day's log of 900,001 lines, which are out of order, on the widest floor there
# can be, with 16,000 zones.
set -eu

awk 'BEGIN {
  print "floor 2000 200"
  for (y = 0; y < 200; y += 5) for (x = 0; x < 2000; x += 5) print "zone Z" n++, x, y, 4, 4
}' > plan

awk 'BEGIN {
  for (visit = 0; visit < 300000; visit++) {
    zone = "Z" (visit * 7919) % 16000
    print visit * 288 + 60000, "release", zone
    print visit * 288, "reserve", zone
    print visit * 288 + 10, "hold", zone
  }
  print 86400000, "hold", "Z0"
}' > log

code=0
"$PROGRAM" plan log --out film --from 86399900 --to 86400000 > out 2> err || code=$?
test "$code" = 1
test "$(cat out)" = '2 frames of 16000x1680 pixels, 80.6 MB each'
test "$(cat err)" = "log: line 900001: hold would take the zone's queue below zero (not drawn): 86400000 hold Z0"
test "$(wc -c < film/frame_000001.ppm)" -eq $((18 + 16000 * 1680 * 3))

# Only the last cart is waiting, for 10 ms, in a zone 32 pixels across. Its band starts 2 pixels in.
code=0
"$PROGRAM" plan log --out marked --from 86399712 --to 86399812 --mark-jams --depth 1 > out 2> err || code=$?
test "$code" = 1
test "$(cat out)" = '2 frames of 16000x1680 pixels, 80.6 MB each'
zone=$((299999 * 7919 % 16000))
at=$((18 + ((40 + zone / 400 * 40 + 2) * 16000 + zone % 400 * 40 + 2) * 3))
test "$(od -An -tx1 -j "$at" -N 3 marked/frame_000000.ppm)" = ' ff 00 ff'
test "$(od -An -tx1 -j "$at" -N 3 marked/frame_000001.ppm)" != ' ff 00 ff'

# The whole day is too long. Its folder can't be made, so that a slip here can't fill the disk.
code=0
"$PROGRAM" plan log --out plan/day > out 2> err || code=$?
test "$code" = 2
test ! -s out
test "$(wc -l < err)" -eq 2
test "$(tail -n 1 err)" = "zone-film: the film would have 864,609 frames, and the limit is 10,000. \
Its first entry is line 2, at 1970-01-01T00:00:00.000Z. \
Its last entry is line 899998, at 1970-01-02T00:00:59.712Z. \
Narrow it with --from and --to, or raise --max-frames."

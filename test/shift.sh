#!/bin/sh
# Lists all 333,335 jams of an eight-hour shift of two million lines, and films and marks the worst.
set -eu

awk 'BEGIN {
  print "floor 100 12"
  for (y = 0; y < 10; y += 2) for (x = 0; x < 100; x += 2) print "zone Z" n++, x, y, 2, 2
  print "zone GATE 0 10 2 2"
}' > plan

# In each jam, two carts wait for 300 ms and one for 200 more. The worst is in the last lines.
awk 'BEGIN {
  for (jam = 0; jam < 333334; jam++) {
    zone = "Z" jam % 250
    start = jam * 86
    print start, "reserve", zone, "a" jam
    print start, "reserve", zone, "b" jam
    print start + 300, "hold", zone, "a" jam
    print start + 450, "release", zone, "a" jam
    print start + 500, "hold", zone, "b" jam
    print start + 600, "release", zone, "b" jam
  }
  for (cart = 0; cart < 4; cart++) print 14400000, "reserve GATE", "c" cart
  for (cart = 0; cart < 4; cart++) {
    print 14400000 + cart * 1000, "hold GATE", "c" cart
    print 14400900 + cart * 1000, "release GATE", "c" cart
  }
}' > log

worst="1. GATE 1970-01-01T04:00:00.000Z to 1970-01-01T04:00:03.000Z, peak 3, waited 6.000 s, \
blocked 0.900 s by c0 (line 2000009)"

"$PROGRAM" plan log --list-jams 1000000 --depth 2 > out
test "$(wc -l < out)" -eq 333336
test "$(head -n 1 out)" = "$worst"
test "$(tail -n 2 out)" = "333335. Z83 1970-01-01T07:57:46.638Z to 1970-01-01T07:57:47.138Z, peak 2, \
waited 0.800 s, blocked 0.150 s by a333333 (line 2000001)
listed 333335 of 333335"

"$PROGRAM" plan log --jam 1 --out film --scale 8 > out
test "$(cat out)" = "$worst
41 frames of 800x176 pixels, 422.4 kB each"

"$PROGRAM" plan log --from 14400000 --to 14404000 --out usual --scale 8 > out
diff -r film usual

# GATE is 16 pixels across and held, so its band starts 2 pixels in. Its jam clears in frame 30.
"$PROGRAM" plan log --jam 1 --mark-jams --out marked --scale 8 > out
test "$(cat out)" = "$worst
41 frames of 800x176 pixels, 422.4 kB each"

band_at() { od -An -tx1 -j $((15 + ((40 + 80 + 2) * 800 + 2) * 3)) -N 3 "marked/frame_0000$1.ppm"; }
test "$(band_at 00)" = ' ff 00 ff'
test "$(band_at 29)" = ' ff 00 ff'
test "$(band_at 30)" != ' ff 00 ff'

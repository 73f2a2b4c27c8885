# Notes

## Open questions about the spec
None.

## Rules that must always hold
1. A frame never shows anything that was logged after its time, and it shows all that was logged by then.
2. A later timestamp never gets an earlier frame.
3. A release frees its zone at once, and the glow is dark after exactly the chosen number of fade frames.
4. A released zone never lights up again until someone reserves it.
5. Of two zones that aren't fading or dark, the one with the longer queue never glows dimmer. Nor does
   it of two that began to fade together.
6. A release of a zone that nobody holds, or a hold that would take a queue below zero, is reported
   with its log line and changes no frame.
7. No run saves more frames than `--max-frames`, and a film that's refused for its length leaves the
   disk as it was.
8. The limit changes no byte of a film that's within it, and never cuts one short.

## Other rules
- The log and the floor plan have the formats that README.md gives.
- A zone that's released with carts waiting goes dark until its next reservation. The next cart's hold
  doesn't light it, and its count still shows the queue.
- A hold of a held zone is drawn and reported. Holders aren't counted, so the first release frees the
  zone, and the second cart's release is reported too.
- Lines may be out of order. They're played in order of time, and ties keep the log's order.
- A stamp between two milliseconds counts as the later one. So does a time in `--from` or `--to`.
- A stamp in a leap second counts as the midnight that ends it, and is played in its true order.
- Frame n's time is the start plus n / fps seconds, rounded down to a millisecond. The clock is in UTC.
- A film starts at the first entry that's drawn, and ends `--fade` frames after the last. A log with
  no such entry is refused, unless both `--from` and `--to` are given.
- A film that would end after the year 9999 is refused. If it's over `--max-frames` too, that's the
  reason given, since it points to a line.
- A `--max-frames` of 2^63 or more is refused as out of range. No film comes near that length.
- Entries before `--from` still count, and faulty lines outside the window are still reported.
- On a run-together line, the first entry's own report comes before the one about the rest.
- Every zone starts free, with no queue. So a log that begins in the middle of a visit gets a report.
- The holder isn't part of the queue. A zone that's lit with an empty queue has a low glow.
- Each of the first 25 waiting carts makes the glow brighter. After that it levels off.
- A fade starts from the glow that the queue had at the release. A second release with no
  reservation in between neither restarts nor lengthens it.
- Zone names are case-sensitive, but are drawn in capitals, with `?` for a character that the font
  lacks. A name or a count that doesn't fit in its zone is left out.
- Each waiting cart gets a box beside the count. If they don't all fit they become one bar, which is
  left out where there isn't room for three boxes.
- A cell is at least 8 pixels across, and the floor at most 16,000, so a plan has at most 2,000 cells
  each way. Without `--scale`, the floor is fitted to 1280 by 720 pixels if it can be.
- A folder that already has frames is refused. `--replace` first removes them, and nothing else.
  It's refused if the plan or the log is one of those files. A second run on the same folder
  waits for the first.
- A run that's killed or fails leaves the frames that it had saved, and perhaps one hidden temporary
  file. Frames aren't synced to the disk, so a power cut just after a run can damage them.
- If the film's size can't be printed, that's said on standard error, and the film is still written.

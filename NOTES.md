# Notes

## Open questions about the spec
None.

## Rules that must always hold
1. A frame never shows anything that was logged after its time, and it shows all that was logged by then.
2. A later timestamp never gets an earlier frame.
3. A release frees its zone at once, and the glow is dark after exactly the chosen number of fade frames.
4. A released zone never lights up again until someone reserves it.
5. Of two zones that aren't fading or dark, the one with the longer queue never glows dimmer. Nor does
   it of two that began to fade together.
6. A release of a zone that nobody holds, or a hold that would take a queue below zero, is reported
   with its log line and changes no frame.
7. No run saves more frames than `--max-frames`, and a film that's refused for its length leaves the
   disk as it was.
8. The limit changes no byte of a film that's within it, and never cuts one short.
9. The list of jams and the film never disagree. Any frame from a jam's start until just before it
   clears shows carts waiting there, never more than its peak, and a frame at some millisecond shows
   that peak.
10. Every jam is numbered exactly once.
11. A line that isn't drawn changes no jam.
12. Each frame of a jam's film is, byte for byte, the one that an ordinary film has with the same start
    and options.
13. Listing jams changes no file. A listing or a jam's film that's refused prints nothing on standard
    output, and leaves the disk as it was.
14. A zone only has a band during one of its own jams, so never without a cart waiting.
15. Marking changes no pixel but those of the bands and the key.
16. Without `--mark-jams`, no frame has a band or the key, or any other change from marking.
17. A run only ever changes the folder that it began with, and never changes another run's frames
    without `--replace`.
18. A film is never passed off as whole unless every frame was saved in one folder.
19. Wherever a log of well-formed lines is cut, no entry is drawn on a zone that its whole line didn't
    name.
20. A bare number in a zone is always its count of waiting carts.

## Other rules
- The log and the floor plan have the formats that README.md gives.
- A zone that's released with carts waiting goes dark until its next reservation. The next cart's hold
  doesn't light it, and its count still shows the queue.
- A hold of a held zone is drawn and reported. Holders aren't counted, so the first release frees the
  zone, and the second cart's release is reported too.
- Lines may be out of order. They're played in order of time, and ties keep the log's order.
- A stamp between two milliseconds counts as the later one. So does a time in `--from` or `--to`.
- A stamp in a leap second counts as the midnight that ends it, and is played in its true order.
- Frame n's time is the start plus n / fps seconds, rounded down to a millisecond. The clock is in UTC.
- A film starts at the first entry that's drawn, and ends `--fade` frames after the last. A log with
  no such entry is refused, unless both `--from` and `--to` are given. With `--jam`, the jam's start
  and its clearing, if any, take those entries' places.
- A film that would end after the year 9999 is refused. If it's over `--max-frames` too, that's the
  reason given, since it points to a line.
- A `--max-frames`, `--depth`, `--list-jams` or `--jam` of 2^63 or more is refused as out of range. No
  film or log comes near that.
- Entries before `--from` still count, and faulty lines outside the window are still reported.
- On a run-together line, the first entry's own report comes before the one about the rest.
- Every zone starts free, with no queue. So a log that begins in the middle of a visit gets a report.
- The holder isn't part of the queue. A zone that's lit with an empty queue has a low glow.
- Each of the first 25 waiting carts makes the glow brighter. After that it levels off.
- A fade starts from the glow that the queue had at the release. A second release with no
  reservation in between neither restarts nor lengthens it.
- Zone names are case-sensitive, but are drawn in capitals, with `?` for a character that the font
  lacks. It has `#`, so zones named `7` and `#7` look alike. A name or a count that doesn't fit in its
  zone is left out.
- Each waiting cart gets a box beside the count. If they don't all fit they become one bar, which is
  left out where there isn't room for three boxes.
- A cell is at least 8 pixels across, and the floor at most 16,000, so a plan has at most 2,000 cells
  each way. Without `--scale`, the floor is fitted to 1280 by 720 pixels if it can be.
- A folder that already has frames is refused. `--replace` first removes them, and nothing else.
  It's refused if the plan or the log is one of those files. A second run on the same folder
  waits for the first.
- A run begins with the folder that `--out` names when it starts. If there's none yet, it's the one that
  the run makes or finds once it has read the log.
- A run that's killed or fails leaves the frames that it had saved, and perhaps one hidden temporary
  file. Frames aren't synced to the disk, so a power cut just after a run can damage them.
- If the film's size or its jam's line can't be printed, that's said on standard error, and the film is
  still written.
- A jam that clears exactly at `--from`, or starts exactly at `--to`, is listed. An open jam never
  clears, so no `--from` leaves it out.
- A hold that's never released covers the rest of a jam. One that ends as the jam starts, or begins as
  it ends, covers none of it.
- A cart's name that isn't UTF-8 has its bad bytes replaced, as its control characters are.
- A listing ignores `--fps`, `--fade`, `--scale` and `--max-frames`, and a film with neither `--jam`
  nor `--mark-jams` ignores `--depth`, so long as each is in its range. A log with no drawn entry has no
  jams, and can be listed.
- A jam's film that's over `--max-frames` is refused with the jam's line, even if both `--from` and
  `--to` are given.
- A band begins in the first frame at or after its queue reaches `--depth`, even if the queue has
  shortened by then. A jam that reaches the depth and clears between two frames gets none.
- A band touches the outline, and is 1 pixel thick in a zone under 16 pixels across, 2 in one under 32,
  and otherwise 3. A label that meets it is drawn on top.

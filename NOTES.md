# Notes

## Rules that must always hold
1. A frame never shows anything that was logged after its time, and it shows all that was logged by then.
2. A later timestamp never gets an earlier frame.
3. A release frees its zone at once. The glow is dark after exactly the chosen number of fade frames, and
   never lights up again until someone reserves the zone.
4. Of two zones that aren't fading or dark, the one with the longer queue never glows dimmer. Nor does
   it of two that began to fade together.
5. A release of a zone that nobody holds, or a hold that would take a queue below zero, is reported
   with its log line and isn't drawn. A line that isn't drawn changes no frame and no jam.
6. Wherever a log of well-formed lines is cut, no entry is drawn on a zone that its whole line didn't
   name.
7. A bare number in a zone is always its count of waiting carts.
8. No run saves more frames than `--max-frames`. The limit never cuts a film short or changes a byte of
   it: a longer film is refused, and leaves the disk as it was.
9. Every jam is numbered exactly once.
10. The list of jams and the film never disagree. Any frame from a jam's start until just before it
    clears shows carts waiting there, never more than its peak, and a frame at some millisecond shows
    that peak.
11. Each frame of a jam's film is, byte for byte, the one that an ordinary film has with the same start
    and options.
12. Listing jams changes no file. A listing or a jam's film that's refused prints nothing on standard
    output, and leaves the disk as it was.
13. `--mark-jams` changes no pixel but those of the bands and the key. A zone only has a band during one
    of its own jams, so never without a cart waiting.
14. A run only ever changes the folder that it began with, and never changes another run's frames
    without `--replace`.
15. A film is never passed off as whole unless every frame was saved in one folder.

## Other rules
These are the ones that neither SPEC.md nor README.md gives.

**The log**
- Lines may be out of order, and those with the same stamp are played in the log's order.
- A stamp between two milliseconds counts as the later one. So does a time in `--from` or `--to`.
- A stamp in a leap second counts as the midnight that ends it, and is played in its true order.
- Every zone starts free, with no queue. So a log that begins in the middle of a visit gets a report.
- A hold of a held zone is drawn and reported. Holders aren't counted, so the first release frees the
  zone, and the second cart's release is reported too.
- On a run-together line, the first entry's own report comes before the one about the rest.
- Entries before `--from` still count, and faulty lines outside the window are still reported.

**A film's length**
- A log with no drawn entry can't be filmed, unless both `--from` and `--to` are given.
- A film that would end after the year 9999 is refused. If it's over `--max-frames` too, that's the
  reason given, since it points to a line.
- A jam's film that's over `--max-frames` is refused with the jam's line, even if both `--from` and
  `--to` are given.

**The picture**
- A zone that's lit with an empty queue has a low glow, and the glow levels off after 25 waiting carts.
- A zone that's gone dark with carts waiting still shows their count.
- A second release with no reservation in between neither restarts nor lengthens a fade.
- Zone names are case-sensitive, but are drawn in capitals, with `?` for a character that the font
  lacks. It has `#`, so zones named `7` and `#7` look alike. A name that doesn't fit is left out.
- Each waiting cart gets a box beside the count. If they don't all fit they become one bar, which is
  left out where there isn't room for three boxes.
- A cell is at least 8 pixels across, and the floor at most 16,000, so a plan has at most 2,000 cells
  each way. Without `--scale`, the floor is fitted to 1280 by 720 pixels if it can be.
- A band begins in the first frame at or after its queue reaches `--depth`, even if the queue has
  shortened by then. A jam that reaches the depth and clears between two frames gets none.
- A band touches the outline, and is 1 pixel thick in a zone under 16 pixels across, 2 in one under 32,
  and otherwise 3. A label that meets it is drawn on top.

**The folder**
- `--replace` is refused if the plan or the log is one of the frames that it would remove.
- A run begins with the folder that `--out` names when it starts. If there's none yet, it's the one that
  the run makes or finds once it has read the log. A second run on the same folder waits for the first.
- A run that's killed or fails leaves the frames that it had saved, and perhaps one hidden temporary
  file. Frames aren't synced to the disk, so a power cut just after a run can damage them.
- If the film's size or its jam's line can't be printed, that's said on standard error, and the film is
  still written.

**The list of jams**
- A log with no drawn entry has no jams, and can be listed.
- A hold that ends as a jam starts, or begins as it ends, covers none of it.
- A cart's name that isn't UTF-8 has its bad bytes replaced.

**Options**
- A `--max-frames`, `--depth`, `--list-jams` or `--jam` of 2^63 or more is refused as out of range.
- A listing ignores `--fps`, `--fade`, `--scale` and `--max-frames`, and a film with neither `--jam`
  nor `--mark-jams` ignores `--depth`, so long as each is in its range.

# Reviews

## 2027-01-07, after `--mark-jams`
I found one small bug, and no wrong frame, wrong jam, lost data or panic.

### What I tried
- 1,200 random logs against a separate model, with ties, lines out of order, stamps between
  milliseconds, time zones, faulty lines and each kind of line ending. Lists, reports, film lengths,
  outlines, fades and bands all agreed, with and without windows and `--jam`, at scales from 8 to 48.
- The options' limits, the years 0 and 9999, leap seconds, a log twice over, one cut short, UTF-16, and
  a frame or the plan given as the log.
- Pipes, links, odd folder names, `--replace` beside its inputs, two runs at once, signals, and a frame
  that can't be saved.
- Logs of two million lines (tied, shuffled, all faulty, or with no line endings), which each took at
  most 3 s. One frame of a million zones, at the largest size, took 13 s and 2.5 GB.

### Bugs
**1. A plan or log is refused if it's reached by a link that leads out of the `--out` folder.** It's
minor, since the run says so and changes nothing.

    mkdir incident
    ln -s ../example/floor.txt incident/floor.txt
    tmp/main incident/floor.txt example/jam.log --out incident --scale 8

It should write the film. The plan is readable, the user named it, and no rule keeps inputs out of that
folder. A copy in the link's place works, and so does the same link with `--out incident/film`.

It exits with 2 and writes no frame, saying `"incident/floor.txt": access is denied`, after a line that
tells the user to edit package.stet. A log in a linked folder, as in `logs/today.log --out .`, is
refused in the same way.

### For the owner to decide
The first three are gaps that README.md or NOTES.md names. Each run exits with 0 and reports nothing.
1. **A jam's own film can have almost no band, or none.** This is NOTES.md's open question. Two carts
   reserve A at 0 ms, a third at 60000, and they hold it in turn at 60100, 60200 and 60300. With
   `--jam 1 --mark-jams`, only 3 of the 614 frames have a band. If the third comes at 60001 and all three
   have held it by 60050, the jam is still listed, but no frame has one. That's the ticket's own trouble,
   of not finding the jam that was asked for. Should a band start with its jam, though it would then
   depend on later entries?
2. **An entry that's run into a comment is lost.** After `1000 reserve A c1` and `1100 hold A c1`, the
   line `# log rotated1500 release A c1` leaves A held to the end, like a stall that never happened.
   Joining two logs does this if the first ends in a comment with no line ending. Should it be reported?
3. **An abandoned reservation keeps a band on.** Three carts reserve A, and two have come and gone by
   300 ms. In a ten-minute log, A is then marked in every frame, with one cart waiting.
4. **A log that's cut off inside a zone's name can name another zone.** With Z1 and Z12 both held, a
   last line of `500 release Z12 c2` that's cut to `500 release Z1` is read as Z1's release, also with
   no report. The only sign is the missing line ending. Should such a last line be reported?

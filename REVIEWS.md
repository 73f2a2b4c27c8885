# Reviews

## 2027-01-07, after `--mark-jams`
I found one small bug, and no wrong frame, wrong jam, lost data or panic.

### What I tried
- 1,200 random logs against a separate model, with ties, lines out of order, stamps between
  milliseconds, time zones, faulty lines and each kind of line ending. Lists, reports, film lengths,
  outlines, fades and bands all agreed, with and without windows and `--jam`, at scales from 8 to 48.
- The options' limits, the years 0 and 9999, leap seconds, a log twice over, one cut short, UTF-16, and
  a frame or the plan given as the log.
- Pipes, links, odd folder names, `--replace` beside its inputs, two runs at once, signals, and a frame
  that can't be saved.
- Logs of two million lines (tied, shuffled, all faulty, or with no line endings), which each took at
  most 3 s. One frame of a million zones, at the largest size, took 13 s and 2.5 GB.

### Bugs
**1. A plan or log is refused if it's reached by a link that leads out of the `--out` folder.** It's
minor, since the run says so and changes nothing.

    mkdir incident
    ln -s ../example/floor.txt incident/floor.txt
    tmp/main incident/floor.txt example/jam.log --out incident --scale 8

It should write the film. The plan is readable, the user named it, and no rule keeps inputs out of that
folder. A copy in the link's place works, and so does the same link with `--out incident/film`.

It exits with 2 and writes no frame, saying `"incident/floor.txt": access is denied`, after a line that
tells the user to edit package.stet. A log in a linked folder, as in `logs/today.log --out .`, is
refused in the same way.

### For the owner to decide
The first three are gaps that README.md or NOTES.md names. Each run exits with 0 and reports nothing.
1. **A jam's own film can have almost no band, or none.** This is NOTES.md's open question. Two carts
   reserve A at 0 ms, a third at 60000, and they hold it in turn at 60100, 60200 and 60300. With
   `--jam 1 --mark-jams`, only 3 of the 614 frames have a band. If the third comes at 60001 and all three
   have held it by 60050, the jam is still listed, but no frame has one. That's the ticket's own trouble,
   of not finding the jam that was asked for. Should a band start with its jam, though it would then
   depend on later entries?
2. **An entry that's run into a comment is lost.** After `1000 reserve A c1` and `1100 hold A c1`, the
   line `# log rotated1500 release A c1` leaves A held to the end, like a stall that never happened.
   Joining two logs does this if the first ends in a comment with no line ending. Should it be reported?
3. **An abandoned reservation keeps a band on.** Three carts reserve A, and two have come and gone by
   300 ms. In a ten-minute log, A is then marked in every frame, with one cart waiting.
4. **A log that's cut off inside a zone's name can name another zone.** With Z1 and Z12 both held, a
   last line of `500 release Z12 c2` that's cut to `500 release Z1` is read as Z1's release, also with
   no report. The only sign is the missing line ending. Should such a last line be reported?

## 2027-01-07, a second look
I found two more bugs, both about the `--out` folder, and no wrongly drawn frame, wrong jam or panic.
The first review's bug is still there.

### What I tried
- 400 random plans, with zones of many shapes, odd scales, names that the font lacks and queues of over
  12,000. Unmarked frames matched, byte for byte, those of a build from before `--mark-jams`. Marking
  only turned pixels inside zones magenta, and hid no outline or label. No zone's pixels depended on
  another zone's entries, and no frame on a later entry. I also looked at labels and bands by eye.
- The 22 given cases, options in odd orders and forms, 17 ways to write a time, byte-order marks, file
  names that aren't UTF-8, and many ways to spell the `--out` folder.
- A folder that's moved or removed during a run, a folder with a frame's name, a log that begins with
  200 MB of zero bytes, and a read error and a full disk, both injected by strace.
- A log of 21 million lines with 7 million jams. Listing them all took 12 s and 4.3 GB.

### Bugs
**1. Two films get mixed if the folder is removed or renamed, and then used again, while a run is
unfinished.** Both runs exit with 0 and report nothing. It takes an unusual order of events, such as
suspending a long film with Ctrl-Z, starting afresh, and later resuming it:

    tmp/main example/floor.txt example/jam.log --out tmp/film & first=$!
    sleep 0.2; kill -STOP $first; sleep 0.05
    rm -r tmp/film
    tmp/main example/floor.txt example/jam.log --jam 1 --out tmp/film
    kill -CONT $first; wait $first

The folder should hold just the jam's 111 frames, and the first run should fail with 3. NOTES.md has
runs on one folder take turns, and neither run was given `--replace`.

In 6 of 10 tries, the first run overwrote about 65 of the jam's finished frames with its own, and added
52 more. The film then jumps to another time partway through. In the other 4, it failed with 3.

It can happen with nothing suspended, too. With `--scale 60` on the first run, `mv tmp/film tmp/old`
after half a second, and the second run at once with `--scale 8`, 4 of 5 tries left frames of both sizes
in tmp/film. Again both runs exited with 0, though tmp/old had only about 14 of the first's 163 frames.

**2. Two valid ways to write the `--out` folder are refused.** It's minor, since the run says so, exits
with 3 and saves no frame.

    mkdir tmp/here
    tmp/main example/floor.txt example/jam.log --scale 8 --out tmp/here/.
    tmp/main example/floor.txt example/jam.log --scale 8 --out tmp/new/../there

Each should write the film. `--out .` and `--out tmp/here/./` do, and so does the second command if
tmp/new is there already, though other missing folders are made as needed.

The first says `the film is incomplete: "(an invalid path, such as one with a name that's empty, . or ..,
or contains a slash)"`. The second says `access is denied`, after a line about package.stet.

### For the owner to decide
1. **In a small zone, a name that's a number looks like a count.** NOTES.md leaves out a label that
   doesn't fit, and where there's room for only one, it may be either. Take one-cell zones named `7` and
   `8`, at `--scale 16`, with 12 carts waiting for the first and 7 for the second. Each shows just a 7,
   in the same color and within 3 pixels of the same place. Should a name be left out wherever the count
   might not fit, or be drawn differently?

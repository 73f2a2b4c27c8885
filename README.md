# Zone Occupancy Film

This command is for engineers who run driverless carts on a warehouse floor, and who need to see what
happened in an incident. It reads the floor plan and the traffic controller's zone log, and lists the
jams, which are the times when carts queued for a zone. It then replays a jam, or any other part of the
log, as a film of numbered PPM pictures, so that you can watch the queue build and clear.

## Find a jam and film it
Run these commands from the project's top folder. The first builds the program as tmp/main, and the
second lists up to ten of the worst jams in the example's log.

    stet build
    tmp/main example/floor.txt example/jam.log --list-jams 10

It prints:

    1. CROSS 2027-01-07T08:15:03.548Z to 2027-01-07T08:15:13.491Z, peak 7, waited 40.186 s, blocked 4.531 s by cart-1 (line 26)
    listed 1 of 1

So there was one jam, at the zone CROSS. Up to seven carts queued there, and they waited 40.186 seconds
in all. For 4.531 seconds of the jam, the zone was held by cart-1, which took it on line 26 of the log.
To film that jam, give its number and a folder for the frames.

    tmp/main example/floor.txt example/jam.log --jam 1 --mark-jams --out tmp/jam

It prints the jam's line and the film's size:

    1. CROSS 2027-01-07T08:15:03.548Z to 2027-01-07T08:15:13.491Z, peak 7, waited 40.186 s, blocked 4.531 s by cart-1 (line 26)
    111 frames of 1280x720 pixels, 2.8 MB each

The frames are tmp/jam/frame_000000.ppm to tmp/jam/frame_000110.ppm. Open them in an image viewer, or
give them to a video encoder. In frame 35, the queue is at its peak. To run the command again, add
`--replace`.

## What a frame shows
A frame shows the floor, with its time in UTC above it and a legend below.

- A zone glows brighter as its queue grows, and fades after its release.
- Its outline says whether it's free (gray), reserved (dashed) or held (cyan).
- Its bottom edge counts the waiting carts.
- With `--mark-jams`, it has a magenta band from when three carts are waiting until the jam clears.
  `--depth` changes that number.

## The floor plan
The first file gives the size of the floor, and then has a line for each rack and each zone.
Sizes are in whole grid cells, from the top left corner. Racks are only scenery, and zones may not
overlap. In both files, a line ends with LF, CR LF or CR, and blank lines and lines that begin with
`#` are skipped.

    floor WIDTH HEIGHT
    rack X Y WIDTH HEIGHT
    zone NAME X Y WIDTH HEIGHT

## The log
Each line of the second file is `TIME ACTION ZONE`. The time is an RFC 3339 timestamp with no space in
it, or whole milliseconds since 1970. Anything after the zone, such as a cart's name, is never drawn.

    2027-01-07T08:15:01.811Z reserve CROSS cart-2
    2027-01-07T08:15:01.951Z hold CROSS cart-2
    2027-01-07T08:15:02.739Z release CROSS cart-2

- `reserve` adds a cart to the zone's queue, and lights the zone.
- `hold` takes a cart from the queue, and gives it the zone.
- `release` frees the zone, and starts its fade. **The zone goes dark even if carts are still
  waiting,** until the next `reserve`.

A release of a zone that nobody holds, a hold with no cart waiting and a line that can't be read are
each reported on standard error, with the line and its number, and aren't drawn. Any other entry is
called a *drawn* one below.

## Choosing what to film
Unless you choose a jam or a time, the film covers the whole log. `--help` lists all of the options.

- `--from` and `--to` set the film's start and end, and are written as times are in the log. Frames are
  large, so use them on a long log.
- `--fps` is the number of frames for each second of the log, which is 10 by default. It may be from
  0.001 to 1000, with up to three decimal places, as in 29.97. Frame n shows the floor n / fps seconds
  after the start, rounded down to a millisecond. Played at that same rate, the film runs in real time.
- `--fade` is the number of frames that a released zone takes to go dark, which is 10 by default.
- `--scale` is the number of pixels across each cell of the plan.
- `--replace` first removes an earlier film's frames from the folder, and nothing else. Without it, a
  folder that already has frames is refused.

This films four seconds at 25 frames a second, and prints `101 frames of 1280x720 pixels, 2.8 MB each`.

    tmp/main example/floor.txt example/jam.log --out tmp/film --fps 25 --fade 12 \
      --from 2027-01-07T08:15:06Z --to 2027-01-07T08:15:10Z

## Jams
### Listing them
`--list-jams N` prints the N worst jams, with times in UTC. It makes no film and changes no file, so
it's refused with `--out`, `--replace`, `--jam` or `--mark-jams`, and `--max-frames` doesn't apply.

Only drawn entries count, and a queue is judged after all of a millisecond's entries. A jam starts when
a zone's queue rises above zero, and clears when it's next zero. It counts only if its peak reaches
`--depth`, which is 3 by default. One that never clears has `open` for its end, and is measured up to
the log's last drawn entry. **An abandoned reservation keeps a jam open,** since only a `hold` takes a
cart from a queue. The zone's later jams then become part of that one, which may top the list.

- **Peak** is the longest that the queue gets.
- **Waited** is the queue summed over the jam's time, so two carts for three seconds is 6.000 s.
- **Blocked** is the most of the jam's time that one hold covers, and the earlier hold wins a tie. A
  hold runs from the entry that takes a free zone until the next release, if any. If none covers any of
  the jam's time, the line ends in `no holder`.
- That hold's cart is the first word after the zone on its line, or `?` if there's none or the line is
  run together. Control characters in names are replaced.

The whole log's jams are numbered from 1, most waited first. Ties go to the earlier start, and then to
the plan's order of zones. `--from` and `--to` leave out the jams that clear before `--from` or start
after `--to`, and change no jam's line. A `--to` before `--from` is refused. The last line counts the
jams that were printed, and those in the window.

### Filming one
`--jam N` films jam N, and prints its line before the film's size. If there's no such jam, it says how
many there are. Use the same `--depth` as for the list, since that can change the numbers.

The film starts at the jam's start, and ends `--fade` frames after the frame of its clearing, or of the
last drawn entry if it's open. `--from` or `--to` replaces that end of the film, without changing which
jam is meant. If it's over `--max-frames`, the refusal gives the jam's line in place of the entries.

### Marking them
`--mark-jams` gives each zone that's in a jam a magenta band just inside its outline, and puts a key at
the right of every frame's top bar. It changes nothing else. All the jams that `--list-jams` finds at the
same `--depth` are marked, with or without `--jam`, even one that began before `--from`.

**A band begins when the queue reaches `--depth`,** which can be later than the jam's start, since a
frame never shows what was logged after its time. It stays while the queue drains, however dark the
glow, and is gone from the first frame at or after the clearing. An open jam's stays to the film's end.

## Exit codes
The command exits with 0 if all is well, and with 1 if the film or the list was written but some log
lines were reported. It exits with 2 if the options or the files can't be used or the film is too long,
and with 3 if the film or the list couldn't be written.

## Limits
### A film's length
A film may have at most `--max-frames` frames, its fade included, which is 10,000 by default. A longer
one is refused before anything on the disk is changed, with or without `--from` and `--to`. For each
end of the film that the log decided, the message gives that entry's line number and its time in UTC,
so that a stray stamp can be found.

### Small zones
A zone that's too small for its count gets no other sign of its queue, so use `--mark-jams` to see its
jams, or a larger `--scale` to see the count. A name that's only digits is drawn with `#` before it, or
left out if that doesn't fit, so a bare number in a zone is always its count. Lists and reports keep the
plain name.

### The folder
The `--out` folder is made if it's missing, with any above it, but a folder before `..` has to exist.
A run keeps to the folder that it began with, even if that name is then given to another. If the folder
is renamed, the film is finished there. If it's removed, the run exits with 3.

**The plan and the log can't be reached by a link that leads out of the `--out` folder,** such as
`incident/floor.txt` with `--out incident`, or a log in a linked folder with `--out .`. That's refused
with exit code 2, after a line about package.stet that you can ignore. Put the film in a subfolder, as
in `--out incident/film`.

### Damaged logs
A lost line ending, as when two logs are joined, runs one entry into another. So if a line is a
readable entry, and the words after its zone include `reserve`, `hold` or `release` directly followed
by the name of one of the plan's zones, it's reported once, as entries that seem run together. Its
first entry is played as usual, with any report of its own. The rest is never drawn, since its time
can't be known.

    1100 hold CROSS cart-11500 release CROSS cart-1

This rule misses an entry that's run into a comment, and one that's cut short, has a misspelled action
or names a zone that isn't in the plan. A line that can't be read only gets its usual report, whatever
is run into it. And a harmless remark such as `will release CROSS soon` is reported too.

A log that's copied too early can end inside a zone's name, so that `500 release Z12 c2` becomes
`500 release Z1`. So an otherwise readable last line counts as one that can't be read if nothing follows
its zone's name, not even a space or a line ending, and the plan has a longer name that begins with that
one. Its one report says that it `may be cut short`. **A whole line of this kind is reported as well,**
until it gets a line ending. A cut after the zone's name passes unseen: the entry is drawn, though its
cart's name may be short in a list, and any later lines are missing.

## What's proved
`stet prove` proves these rules for any log, in runs that don't panic. What they say of a frame is proved
of the numbers that it's drawn from: each zone's queue, held state, glow level and whether it's marked.

Each heading names the files in src/ that state its rules. A file that ends in `_rules.stet` has only
proofs, and the others have theirs beside the code. The steps of the longer proofs are in src/proofs/.

**Time** (timing.stet, replay.stet and film.stet)
- A frame shows just the entries stamped at or before its time, and all of those.
- A later millisecond never gets an earlier frame. Its frame is the first whose time isn't before it.
- An ordinary film starts at `--from` or its first drawn entry, and ends at `--to` or `--fade` frames
  after its last. Without a window, no drawn entry and no fade is cut off.
- A film is refused as too long just when it has more than `--max-frames` frames, and the refusal has
  their true number. For an ordinary film, it also has the first drawn entry unless `--from` is given,
  and the last unless `--to` is.

**Zones** (frame_rules.stet, and glow.stet for which of two glows is dimmer)
- A release frees its zone from its own frame until the next hold.
- A reservation lights its zone until the next release. From the frame of that release, the glow is
  above zero for exactly `--fade` frames, and is then zero until the zone is reserved again.
- A zone that's dark in one frame is only lit in a later one if it was reserved in between.
- From a reservation until the next release, a zone's glow is set by its queue, and a longer queue's is
  never dimmer.
- A fade starts from the queue at the release, however that drains, and never brightens. Of two fades
  that start in the same millisecond, the one from the longer queue is never dimmer.
- A queue is its drawn reservations less its drawn holds, and is never below zero.

**Jams** (jams.stet for the list, and jam_rules.stet for the last two rules)
- A jam's zone has no queue just before its start, or when it clears. At each millisecond in between it
  has carts waiting, never more than the peak, and at some millisecond it has that peak.
- Waited is that queue summed over the jam's milliseconds, up to the last drawn entry if it's open.
- Each jam's peak reaches the depth, and whenever a queue is that deep, exactly one jam covers it.
- Jams are ranked by most waited, then by their starts, and then by the plan's order.
- An entry that isn't drawn changes no jam, nor which hold blocked it.
- A jam's film has the frame times and the fade of the ordinary film with the same start. It ends
  `--fade` frames after the clearing, or where that film does if the jam is open or `--to` is given.

**Bands** (band_rules.stet, and main.stet for the options)
- With `--mark-jams`, a zone is marked just when one of its jams in the whole log, at that `--depth`, has
  reached the depth and hasn't cleared. So a marked zone has a cart waiting, and a queue at the depth is
  always marked. Without it, no zone is marked.

**Lines and reports** (zone_log.stet and reports.stet, and frame_rules.stet for the last rule)
- Each line but a blank or a comment becomes one entry or is listed as unreadable, with its own
  number. An entry has the action and the zone that its line names, and a line with a valid time,
  action and zone is only refused if it may be cut short. Entries are played in order of their
  milliseconds.
- If a log ends at a zone's name, that line only becomes an entry if no other zone's name begins with it.
  Seeing whether the file has a last line ending is only tested.
- An entry counts as run together just when the words after its zone have an action directly before
  a zone's name.
- Each unreadable line, release of a zone that nobody holds, hold with no cart waiting and second hold
  gets a report with its line's number, which says truly whether it's drawn. Each run-together entry
  gets one more. Nothing else gets one.
- Striking out the entries that aren't drawn changes no frame, nor where the film starts or ends.

**Files** (main.stet and files/saving.stet)
- Before any frame is saved, there's one write to standard error for each report. That `--list-jams`
  prints the reports too is only tested.
- The nth file that's saved is the picture drawn from frame n's numbers. Saving a film either saves every
  frame or ends in an error. That the error is then printed, with exit code 3, is only tested.
- No run saves more than `--max-frames` frames. For a longer film, no folder is made, and no file is
  saved or removed.
- A film's frames are all saved in one open folder, and files are only removed from that one. That it's
  the folder that the run began with is only tested.
- `--list-jams` changes no file.
- Without `--replace`, no file is removed, and no frame is saved if an old one is found in the folder.
  Recognizing old frames by their names is only tested.

## What's only tested
`stet test --scripts` runs the tests. Those in src/end_to_end/ run the whole command on generated logs,
and compare it with a plain model (src/model.tests). They read the clock, names, counts, outlines and
glows back from the saved files (src/viewer.tests). These things are tested, and aren't proved:
- Which written times are valid, turning them into milliseconds, and the order of entries within one
  millisecond.
- Reading the options and the plan, splitting a file into lines, and passing all of those on.
- That a valid entry that's run into another always gets their line reported, and changes no frame.
- Which hold blocked a jam, for how long, and its cart's name.
- Numbering the ranked jams, which of them a window keeps, the wording of their lines, and that
  `--jam N` films the one that's listed as N.
- The wording of reports and refusals, the line that a report quotes, and the exit codes.
- That each of the first 25 carts makes the glow brighter, and the shape of a fade.
- Turning the numbers into pixels: the clock, the legend, the labels and the outlines; that only level
  zero is dark; that a higher level dims no pixel; and that no glow reaches into another zone.
- Drawing a marked zone's band and the key; that a band hides no outline, label or middle of a glow; and
  that marking changes no other pixel, and no output or exit code.
- The files' names and format, which files `--replace` removes, and that it spares the plan and the log.
- Two runs at once, a folder that's removed or renamed during a run, a full disk, and a standard output or
  error that can't be written.
- The ways to write the `--out` folder, and the refusal of an input that's reached by a link inside it.

## What's checked as it runs
Drawing outside the picture, asking for frames out of order and a number that overflows would each be a
bug, and would stop the program with exit code 101. That they never happen is only tested.

# Zone Occupancy Film

Replays a traffic controller's zone log as numbered PPM frames. A zone glows brighter as its queue
grows, and fades after its release. Its outline says whether it's free (gray), reserved (dashed) or
held (cyan), and its bottom edge counts the waiting carts.

    stet build
    tmp/main example/floor.txt example/jam.log --out tmp/film
    tmp/main example/floor.txt example/jam.log --out tmp/film --replace --fps 25 --fade 12 \
      --from 2027-01-07T08:15:06Z --to 2027-01-07T08:15:10Z

The frames are `frame_000000.ppm` and so on. Each of the example's takes 2.8 MB, so use `--from` and
`--to` on a long log. `--help` lists the options.

It exits with 0 if all is well, 1 if the film was written but some log lines were reported, 2 if the
options or the files can't be used, and 3 if the film couldn't be written.

## The floor plan
Sizes are in whole grid cells, from the top left corner. Racks are only scenery, and zones may not
overlap. In both files, blank lines and lines that begin with `#` are skipped.

    floor WIDTH HEIGHT
    rack X Y WIDTH HEIGHT
    zone NAME X Y WIDTH HEIGHT

## The log
Each line is `TIME ACTION ZONE`. The time is an RFC 3339 timestamp, or whole milliseconds since 1970.
Anything after the zone, such as a cart's name, is ignored.

    2027-01-07T08:15:01.811Z reserve CROSS cart-2
    2027-01-07T08:15:01.951Z hold CROSS cart-2
    2027-01-07T08:15:02.739Z release CROSS cart-2

- `reserve` adds a cart to the zone's queue, and lights the zone.
- `hold` takes a cart from the queue, and gives it the zone.
- `release` frees the zone, and starts its fade. **The zone goes dark even if carts are still
  waiting,** until the next `reserve`.

A release of a zone that nobody holds, a hold with no cart waiting and a line that can't be read are
each reported on standard error, with the line and its number, and aren't drawn.

## What's proved
These hold for the entries once they've been read, and for the numbers that a frame is drawn from.
- A frame's queues, held states and glow levels come from just the entries stamped at or before its
  time, and from all of those.
- A later timestamp never gets an earlier frame. Its frame is the first whose time isn't before it.
- A release frees its zone at once. From the frame of the first release since a reservation, the glow
  level is above zero for exactly `--fade` frames and then stays at zero, unless it's reserved again.
- Nothing but a reservation lights a zone or restarts its fade.
- A release of a zone that nobody holds, or a hold with no cart waiting, is always found and changes
  no zone. No queue goes below zero.

## What's only tested
- Reading the plan and the log, printing the reports, and where a film starts and ends.
- That a longer queue never glows dimmer, and that a fade never brightens.
- Turning the numbers into pixels: that only level zero is dark, and that no glow reaches into
  another zone.
- Writing the files, including two runs at once and a full disk.

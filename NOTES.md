# Notes

## Open questions about the spec
- **Should a zone go dark while carts still wait for it?** The spec says that a released zone never
  lights again until a new reservation, and also that its glow follows its queue. The two disagree
  when a zone is released with carts in its queue. The first rule wins: the zone fades, and the next
  cart's hold doesn't light it. Its outline and its count of waiting carts still show the jam.
- **What does a hold of a zone that's already held mean?** The spec doesn't list it among the entries
  that are never drawn. It's drawn (a cart leaves the queue, and the zone stays held), and it's also
  reported, since it may be the very incident. The first release then frees the zone.
- **What do the controller's log and the floor plan look like?** The spec gives no formats, so
  README.md defines them.

## Rules that must always hold
1. A frame never shows anything that was logged after its time, and it shows all that was logged by then.
2. A later timestamp never gets an earlier frame.
3. A release frees its zone at once, and the glow is dark after exactly the chosen number of fade frames.
4. A released zone never lights up again until someone reserves it.
5. A longer queue never glows dimmer than a shorter one.
6. A release of a zone that nobody holds, or a hold that would take a queue below zero, is reported
   with its log line and changes no frame.

// Proves the rules about jams that compare two logs, or two films. What the jams of one log are is
// claimed by `jams.ranked`.
import ./count { Count }
import ./film { Settings, span }
import ./jams { Jam }
import ./replay { drawn_entries, is_log }
import ./zone_log { Entry, is_in_order }

pub proof fn faulty_entries_change_no_jam(
  one: [Entry],
  other: [Entry],
  zone_count: Size,
  depth: Count,
) {
  require is_in_order(one), is_in_order(other), max(one.size, other.size) <= Size.max_items()
  require drawn_entries(one) == drawn_entries(other)

  claim if jams.ranked(one, zone_count, depth) returns first {
    if jams.ranked(other, zone_count, depth) returns second { first == second }
  }
}

// A scene depends only on the log, the timing and the fade, so these films differ only in length.
pub proof fn a_jams_film_is_the_ordinary_one_until_it_clears(
  entries: [Entry],
  given: Settings,
  jam: Jam,
) {
  require is_log(entries), drawn_entries(entries).size > 0, given.cleared is none

  claim given.for_jam(jam).fade == given.fade and given.for_jam(jam).max_frames == given.max_frames
  claim span(entries, given.for_jam(jam)) is some(film)
    and span(entries, Settings { ..given, from: given.from else jam.start }) is some(usual)
    and film.timing == usual.timing
    and film.last_frame
      == if given.to is none and jam.end is some(end) {
        usual.timing.frame_of(end) + given.fade
      } else {
        usual.last_frame
      }
}

// Proves which zones `--mark-jams` gives a band, in all of a log's frames. `Film.scene` is proved
// to mark a zone just when its `state_at` the frame's time `is_in_jam`, and floor.stet draws the
// band.
import time
import ./count { Count }
import ./jams { Jam, queue_at }
import ./replay { is_log, logged_by, state_after, state_at }
import ./timing { Millis }
import ./zone_log { Entry, is_in_order }

part proofs/band_rules

// The jam is this zone's, hasn't cleared, and has reached the depth by now.
pub spec fn is_due_a_band(jam: Jam, entries: [Entry], zone: Int, depth: Count, now: Int) -> Bool {
  jam.covers(zone, now) and any then in jam.start..=now { queue_at(entries, zone, then) >= depth }
}

pub proof fn the_marked_jams_are_the_listed_ones(
  entries: [Entry],
  zone_count: Size,
  depth: Count,
  zone: Size,
  now: Millis,
) {
  require is_in_order(entries), entries.size <= Size.max_items()

  claim if jams.ranked(entries, zone_count, depth) returns listed {
    state_at(entries, zone, now).is_in_jam(depth)
      == any jam in listed { is_due_a_band(jam, entries, zone, depth, now) }
  }

  if jams.ranked(entries, zone_count, depth) returns listed {
    if state_at(entries, zone, now).is_in_jam(depth) {
      a_band_has_a_jam(listed, entries, zone, depth, now)
    } else {
      prove every jam in listed { not is_due_a_band(jam, entries, zone, depth, now) } by {
        if is_due_a_band(jam, entries, zone, depth, now) {
          a_deep_jam_has_a_band(jam, entries, zone, depth, now)
        }
      }
    }
  }
}

// This says nothing of jams: a reviewer is never sent to a zone where nobody is waiting, and never
// misses one whose queue is at the depth.
pub proof fn a_band_agrees_with_the_count(entries: [Entry], depth: Count, zone: Size, now: Int) {
  require is_log(entries)

  claim if state_at(entries, zone, now).is_in_jam(depth) {
    queue_at(entries, zone, now) > 0
  } else {
    queue_at(entries, zone, now) < depth
  }
}

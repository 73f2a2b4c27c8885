// Finds the times when carts were waiting for a zone, and ranks them.
import ./replay
import ./timing { Millis }
import ./zone { Zone }
import ./zone_log { Entry }

pub data Jam {
  zone: Size,
  start: Millis,
  end: Millis? = none,  // when it clears, unless it's open
  peak: Int = 0,
  waited: i128 = 0,  // milliseconds, which a long queue and a stray stamp can take past an Int
  blocker: Blocker? = none,
}

// The hold that covers the most of a jam's time, and how many milliseconds that is.
pub data Blocker { hold: Entry, blocked: Int }

// The jams whose peak reaches `depth`, with the worst first.
pub fn ranked(entries: [Entry], zone_count: Size, depth: Int) -> List<Jam> {
  drawn = replay.drawn(entries, zone_count)
  log_end = drawn.last()?.time else return []

  var jams = List<Jam>()
  for _, own in drawn.group_by(entry => entry.zone) {
    jams.append(jams_of_zone(own, log_end).filter(jam => jam.peak >= depth))
  }

  jams.sort_by(jam => (-jam.waited, jam.start, jam.zone))
  jams
}

// The entries are one zone's, and are all drawn.
fn jams_of_zone(entries: [Entry], log_end: Millis) -> List<Jam> {
  var jams = List<Jam>(), current: Jam? = none, state = Zone {}, hold: Entry? = none
  for at, entry in entries {
    state = state.after(entry.action, entry.time)
    hold = if state.is_held { hold else entry } else { none }  // A second hold starts nothing.

    // No frame shows a queue partway through a millisecond's entries.
    next = entries.get(at + 1)?.time
    if next == entry.time { continue }

    if state.queue > 0 {
      jam = current else Jam { zone: entry.zone, start: entry.time }
      current = jam.extended(state.queue, hold, entry.time, next else log_end)
    } else if current.take() is some(jam) {
      jams.push(Jam { ..jam, end: entry.time })
    }
  }

  if current is some(jam) { jams.push(jam) }
  jams
}

// Adds a stretch of time in which nothing happened to the zone.
fn Jam.extended(self, queue: Int, hold: Entry?, from: Millis, to: Millis) -> Jam {
  Jam {
    ..self,
    peak: max(@peak, queue),
    waited: @waited + i128(queue) * (to - from),
    blocker: @blocker_by(to, hold),
  }
}

// The blocker once `hold` has lasted until `time`. An earlier one keeps its place on a tie.
fn Jam.blocker_by(self, time: Millis, hold: Entry?) -> Blocker? {
  entry = hold else return @blocker
  blocked = time - max(entry.time, @start)
  if blocked > (@blocker?.blocked else 0) { Blocker { hold: entry, blocked } } else { @blocker }
}

// Finds the times when carts were waiting for a zone, and ranks them.
import ./replay
import ./timing { Millis }
import ./zone { Zone }
import ./zone_log { Entry }

pub data Jam {
  zone: Size,
  start: Millis,
  end: Millis? = none,  // when it clears, unless it's open
  peak: Int = 0,
  waited: i128 = 0,  // milliseconds, which a long queue and a stray stamp can take past an Int
}

// The jams whose peak reaches `depth`, with the worst first.
pub fn ranked(entries: [Entry], zone_count: Size, depth: Int) -> List<Jam> {
  drawn = replay.drawn(entries, zone_count)
  log_end = drawn.last()?.time else return []

  var jams = List<Jam>()
  for _, own in drawn.group_by(entry => entry.zone) {
    jams.append(jams_of_zone(own, log_end).filter(jam => jam.peak >= depth))
  }

  jams.sort_by(jam => (-jam.waited, jam.start, jam.zone))
  jams
}

// The entries are one zone's, and are all drawn.
fn jams_of_zone(entries: [Entry], log_end: Millis) -> List<Jam> {
  var jams = List<Jam>(), current: Jam? = none, state = Zone {}
  for at, entry in entries {
    state = state.after(entry.action, entry.time)

    // No frame shows a queue partway through a millisecond's entries.
    next = entries.get(at + 1)?.time
    if next == entry.time { continue }

    if state.queue > 0 {
      jam = current else Jam { zone: entry.zone, start: entry.time }
      current = jam.extended(state.queue, entry.time, next else log_end)
    } else if current.take() is some(jam) {
      jams.push(Jam { ..jam, end: entry.time })
    }
  }

  if current is some(jam) { jams.push(jam) }
  jams
}

// Adds a stretch of time in which nothing happened to the zone.
fn Jam.extended(self, queue: Int, from: Millis, to: Millis) -> Jam {
  Jam { ..self, peak: max(@peak, queue), waited: @waited + i128(queue) * (to - from) }
}

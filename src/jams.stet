// Finds the times when carts were waiting for a zone, and ranks them.
import time
import ./count { Count }
import ./replay {
  drawn_entries, fits_in_memory, is_log, logged_by, state_after, state_at,
  striking_out_keeps_earlier_states,
}
import ./timing { Millis }
import ./zone { Zone }
import ./zone_log { Entry, is_in_order }

part proofs/jams

pub data Jam {
  zone: Size,
  start: Millis,
  end: Millis? = none,  // when it clears, unless it's open
  peak: Int = 0,
  waited: i128 = 0,  // milliseconds, which a long queue and a stray stamp can take past an Int
  blocker: Blocker? = none,
}

// The hold that covers the most of a jam's time, and how many milliseconds that is.
pub data Blocker { hold: Entry, blocked: Int }

// What a frame at this time shows.
pub spec fn queue_at(entries: [Entry], zone: Int, now: Int) -> Int {
  state_at(entries, zone, now).queue
}

// No frame or entry is this late.
const end_of_time = time.max_millis + 1

pub spec fn Jam.covers(self, zone: Int, now: Int) -> Bool {
  zone == @zone and @start <= now < (@end else end_of_time)
}

// The queue rises above zero at the start, stays there until `until`, and has just this peak.
pub spec fn Jam.lasts_until(self, until: Int, entries: [Entry]) -> Bool {
  queue_at(entries, @zone, @start - 1) == 0
    and (every now in @start..until { 0 < queue_at(entries, @zone, now) <= @peak })
    and (any now in @start..until { queue_at(entries, @zone, now) == @peak })
}

pub spec fn summed_queue(entries: [Entry], zone: Int, from: Int, to: Int) -> Int {
  require fits_in_memory(entries)
  decreases max(to - from, 0)

  if to <= from { return 0 }
  summed_queue(entries, zone, from, to - 1) + queue_at(entries, zone, to - 1)
}

// Its times, its peak and its wait are those that the frames show.
pub spec fn Jam.is_true_of(self, entries: [Entry], log_end: Int) -> Bool {
  @lasts_until(@end else end_of_time, entries)
    and (if @end is some(end) { queue_at(entries, @zone, end) == 0 })
    and @waited == summed_queue(entries, @zone, @start, @end else log_end)
}

pub spec fn is_ranked_before(first: Jam, second: Jam) -> Bool {
  if first.waited != second.waited { return first.waited > second.waited }
  if first.start != second.start { first.start < second.start } else { first.zone <= second.zone }
}

// The jams whose peak reaches `depth`, with the worst first.
pub fn ranked(entries: [Entry], zone_count: Size, depth: Count) -> List<Jam> {
  proved require is_in_order(entries)

  claim every jam in result {
    drawn_entries(entries).last() is some(last)
      and jam.is_true_of(entries, last.time)
      and jam.peak >= depth
  }

  // Whenever a frame shows a queue that deep, there's exactly one jam for it.
  claim every zone: Size, now: Millis {
    if queue_at(entries, zone, now) >= depth { result.count(jam => jam.covers(zone, now)) == 1 }
  }

  claim every at in 1..result.size { is_ranked_before(result[at - 1], result[at]) }

  proof drawn_is_in_order(entries)
  jams = ranked_of_drawn(replay.drawn(entries, zone_count), depth)
  proof jams_of_the_drawn_suit_the_whole_log(jams, entries)
  jams
}

fn ranked_of_drawn(drawn: [Entry], depth: Count) -> List<Jam> {
  proved require is_in_order(drawn)

  claim every jam in result {
    drawn.last() is some(last) and jam.is_true_of(drawn, last.time) and jam.peak >= depth
  }

  claim every zone: Size, now: Millis {
    if queue_at(drawn, zone, now) >= depth { result.count(jam => jam.covers(zone, now)) == 1 }
  }

  claim every at in 1..result.size { is_ranked_before(result[at - 1], result[at]) }

  prove every zone: Size, now: Millis {
    if queue_at(drawn, zone, now) > 0 {
      any entry in drawn { entry.zone == zone }
    }
  } by {
    only_own_entries_count(drawn, zone, now)
  }

  log_end = drawn.last()?.time else return []

  var jams = List<Jam>()
  by_zone = drawn.group_by(entry => entry.zone)
  for zone, own in by_zone {
    invariant every jam in jams {
      jam.is_true_of(drawn, log_end) and jam.peak >= depth and not _rest.has(jam.zone)
    }

    invariant every done: Size, now: Millis {
      if queue_at(drawn, done, now) >= depth and not _rest.has(done) {
        jams.count(jam => jam.covers(done, now)) == 1
      }
    }

    prove own == drawn.filter(entry => entry.zone == zone)
    proof own_entries_are_in_order(drawn, zone)
    found = jams_of_zone(own, log_end)
    proof deep_jams_suit_the_whole_log(found, drawn, zone, depth, log_end)
    prove every now: Millis { jams.count(jam => jam.covers(zone, now)) == 0 }
    jams.append(found.filter(jam => jam.peak >= depth))
  }

  jams.sort_by(jam => (-jam.waited, jam.start, jam.zone))
  jams
}

// The entries are one zone's, and are all drawn.
fn jams_of_zone(entries: [Entry], log_end: Millis) -> List<Jam> {
  proved require is_in_order(entries), entries.size > 0
  spec zone = entries[0].zone
  proved require every entry in entries { entry.zone == zone and entry.time <= log_end }

  claim every jam in result { jam.zone == zone and jam.is_true_of(entries, log_end) }
  claim every now: Millis {
    if queue_at(entries, zone, now) > 0 { result.count(jam => jam.covers(zone, now)) == 1 }
  }

  var jams = List<Jam>(), current: Jam? = none, state = Zone {}, hold: Entry? = none
  for at, entry in entries {
    invariant state == state_after(entries[..at], zone)
    invariant every jam in jams { jam.zone == zone and jam.is_true_of(entries, log_end) }
    invariant is_in_progress(current, entries, zone, at, log_end)
    invariant every now: Int {
      is_past = now < (current?.start else reached(entries, at))
      jams.count(jam => jam.covers(zone, now))
        == if is_past and queue_at(entries, zone, now) > 0 { 1 } else { 0 }
    }

    proof steady_until_the_next(entries, zone, at, log_end)
    state = state.after(entry.action, entry.time)
    hold = if state.is_held { hold else entry } else { none }  // A second hold starts nothing.

    // No frame shows a queue partway through a millisecond's entries.
    next = entries.get(at + 1)?.time
    if next == entry.time { continue }

    if state.queue > 0 {
      jam = current else Jam { zone: entry.zone, start: entry.time }
      current = jam.extended(state.queue, hold, entry.time, next else log_end)
    } else if current.take() is some(jam) {
      jams.push(Jam { ..jam, end: entry.time })
    }
  }

  if current is some(jam) { jams.push(jam) }
  jams
}

// Adds a stretch of time in which nothing happened to the zone.
fn Jam.extended(self, queue: Int, hold: Entry?, from: Millis, to: Millis) -> Jam {
  Jam {
    ..self,
    peak: max(@peak, queue),
    waited: @waited + i128(queue) * (to - from),
    blocker: @blocker_by(to, hold),
  }
}

// The blocker once `hold` has lasted until `time`. An earlier one keeps its place on a tie.
fn Jam.blocker_by(self, time: Millis, hold: Entry?) -> Blocker? {
  entry = hold else return @blocker
  blocked = time - max(entry.time, @start)
  if blocked > (@blocker?.blocked else 0) { Blocker { hold: entry, blocked } } else { @blocker }
}

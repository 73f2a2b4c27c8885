// The steps behind the claims of jams.stet.
part of jams

// The entries before `at` decide each frame before this time.
spec fn reached(entries: [Entry], at: Int) -> Int { entries.get(at)?.time else end_of_time }

// `current` is the jam, if any, that's still going once the entries before `at` have been measured.
spec fn is_in_progress(current: Jam?, entries: [Entry], zone: Int, at: Int, log_end: Int) -> Bool {
  jam = current else return queue_at(entries, zone, reached(entries, at) - 1) == 0
  jam.zone == zone
    and jam.end is none
    and jam.lasts_until(reached(entries, at), entries)
    and jam.waited == summed_queue(entries, zone, jam.start, entries.get(at)?.time else log_end)
}

proof fn steady_until_the_next(entries: [Entry], zone: Int, at: Int, log_end: Int) {
  require is_log(entries), 0 <= at < entries.size, entries[at].time <= log_end < end_of_time

  spec queue = state_after(entries[..at + 1], zone).queue
  spec from = entries[at].time
  spec to = entries.get(at + 1)?.time else log_end
  claim every now in from..reached(entries, at + 1) { queue_at(entries, zone, now) == queue }
  claim every start: Int {
    if start <= from {
      summed_queue(entries, zone, start, to)
        == summed_queue(entries, zone, start, from) + queue * (to - from)
    }
  }

  prove every now in from..reached(entries, at + 1) { queue_at(entries, zone, now) == queue } by {
    prove logged_by(entries, now) == at + 1
  }

  prove every start: Int {
    if start <= from {
      summed_queue(entries, zone, start, to)
        == summed_queue(entries, zone, start, from) + queue * (to - from)
    }
  } by {
    if start <= from { steady_sum(entries, zone, start, from, to, queue) }
  }
}

proof fn steady_sum(entries: [Entry], zone: Int, start: Int, from: Int, to: Int, queue: Int) {
  require fits_in_memory(entries), start <= from <= to
  require every now in from..to { queue_at(entries, zone, now) == queue }
  decreases to - from

  claim summed_queue(entries, zone, start, to)
    == summed_queue(entries, zone, start, from) + queue * (to - from)

  if from < to { steady_sum(entries, zone, start, from, to - 1, queue) }
}

proof fn only_own_entries_count(entries: [Entry], zone: Int, now: Int) {
  require fits_in_memory(entries)

  claim state_at(entries.filter(entry => entry.zone == zone), zone, now)
    == state_at(entries, zone, now)

  if entries.size > 0 {
    only_own_entries_count(entries[..entries.size - 1], zone, now)
  }
}

proof fn own_entries_are_in_order(entries: [Entry], zone: Int) {
  require is_in_order(entries)

  claim is_in_order(entries.filter(entry => entry.zone == zone))

  if entries.size > 0 { own_entries_are_in_order(entries[..entries.size - 1], zone) }
}

proof fn drawn_is_in_order(entries: [Entry]) {
  require is_log(entries)

  claim is_in_order(drawn_entries(entries)) and drawn_entries(entries).size <= entries.size

  if entries.size > 0 { drawn_is_in_order(entries[..entries.size - 1]) }
}

proof fn deep_jams_are_kept(jams: [Jam], zone: Int, now: Int, depth: Count) {
  require every jam in jams { not jam.covers(zone, now) or jam.peak >= depth }

  claim jams.filter(jam => jam.peak >= depth).count(jam => jam.covers(zone, now))
    == jams.count(jam => jam.covers(zone, now))
}

// The jams that were found in one zone's entries are that zone's jams in the whole log.
proof fn deep_jams_suit_the_whole_log(
  found: [Jam],
  entries: [Entry],
  zone: Int,
  depth: Count,
  log_end: Int,
) {
  spec own = entries.filter(entry => entry.zone == zone)

  require fits_in_memory(entries)
  require every jam in found { jam.zone == zone and jam.is_true_of(own, log_end) }
  require every now: Millis {
    if queue_at(own, zone, now) > 0 { found.count(jam => jam.covers(zone, now)) == 1 }
  }

  spec deep = found.filter(jam => jam.peak >= depth)
  claim every jam in found { jam.is_true_of(entries, log_end) }
  claim every now: Millis {
    if queue_at(entries, zone, now) >= depth { deep.count(jam => jam.covers(zone, now)) == 1 }
  }

  claim every other: Size, now: Millis {
    other == zone or deep.count(jam => jam.covers(other, now)) == 0
  }

  prove every now: Int { queue_at(own, zone, now) == queue_at(entries, zone, now) } by {
    only_own_entries_count(entries, zone, now)
  }

  prove every now: Millis {
    if queue_at(entries, zone, now) >= depth { deep.count(jam => jam.covers(zone, now)) == 1 }
  } by {
    if queue_at(entries, zone, now) >= depth { deep_jams_are_kept(found, zone, now, depth) }
  }
}

proof fn jams_of_the_drawn_suit_the_whole_log(jams: [Jam], entries: [Entry]) {
  spec drawn = drawn_entries(entries)
  spec log_end = drawn.last()?.time else end_of_time

  require is_log(entries), fits_in_memory(drawn)
  require every jam in jams { jam.is_true_of(drawn, log_end) }

  claim every zone: Int, now: Int { queue_at(drawn, zone, now) == queue_at(entries, zone, now) }
  claim every jam in jams { jam.is_true_of(entries, log_end) }

  prove every zone: Int, now: Int {
    queue_at(drawn, zone, now) == queue_at(entries, zone, now)
  } by {
    striking_out_keeps_earlier_states(entries, zone, now)
  }
}

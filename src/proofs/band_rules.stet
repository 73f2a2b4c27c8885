// The inductions behind band_rules.stet.
part of band_rules

spec fn peak_at(entries: [Entry], zone: Int, now: Int) -> Int {
  state_at(entries, zone, now).peak()
}

proof fn changed_at_a_past_entry(entries: [Entry], zone: Int, end: Int) {
  require is_log(entries), 0 <= end <= entries.size

  claim if state_after(entries[..end], zone).changed is some(changed) {
    end > 0 and changed <= entries[end - 1].time
  }

  if end > 0 { changed_at_a_past_entry(entries, zone, end - 1) }
}

// The entries from `start` to `end` are all in one millisecond, and the earlier ones are before it.
proof fn one_millisecond_keeps_the_earlier_peak(
  entries: [Entry],
  zone: Int,
  now: Int,
  start: Int,
  end: Int,
) {
  require is_log(entries), 0 <= start <= end <= entries.size
  require every at in 0..end {
    if at < start { entries[at].time < now } else { entries[at].time == now }
  }

  spec earlier = state_after(entries[..start], zone)
  spec later = state_after(entries[..end], zone)
  claim if later.changed is some(changed) and changed == now {
    later.earlier_peak == earlier.peak()
  } else {
    later.earlier_peak == earlier.earlier_peak and later.queue == earlier.queue
  }

  changed_at_a_past_entry(entries, zone, start)
  if start < end {
    one_millisecond_keeps_the_earlier_peak(entries, zone, now, start, end - 1)
  }
}

proof fn the_peak_follows_the_frames(entries: [Entry], zone: Int, now: Int) {
  require is_log(entries)

  spec queue = queue_at(entries, zone, now)
  claim peak_at(entries, zone, now)
    == if queue > 0 { max(peak_at(entries, zone, now - 1), queue) } else { 0 }

  one_millisecond_keeps_the_earlier_peak(
    entries,
    zone,
    now,
    logged_by(entries, now - 1),
    logged_by(entries, now),
  )
}

proof fn a_deep_jam_has_a_band(jam: Jam, entries: [Entry], zone: Int, depth: Count, now: Int) {
  require is_log(entries), is_due_a_band(jam, entries, zone, depth, now)
  require every then in jam.start..=now { queue_at(entries, zone, then) > 0 }
  decreases now - jam.start

  claim peak_at(entries, zone, now) >= depth

  the_peak_follows_the_frames(entries, zone, now)
  if queue_at(entries, zone, now) < depth {
    a_deep_jam_has_a_band(jam, entries, zone, depth, now - 1)
  }
}

proof fn a_band_has_a_jam(listed: [Jam], entries: [Entry], zone: Size, depth: Count, now: Millis) {
  require is_log(entries), peak_at(entries, zone, now) >= depth
  require every jam in listed {
    if jam.end is some(end) { queue_at(entries, jam.zone, end) == 0 }
  }

  require every then: Millis {
    if queue_at(entries, zone, then) >= depth { listed.count(jam => jam.covers(zone, then)) == 1 }
  }

  decreases now - time.min_millis

  claim any jam in listed { is_due_a_band(jam, entries, zone, depth, now) }

  the_peak_follows_the_frames(entries, zone, now)
  if queue_at(entries, zone, now) < depth {
    a_band_has_a_jam(listed, entries, zone, depth, now - 1)
  }
}

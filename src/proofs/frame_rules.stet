// The inductions behind frame_rules.stet. Each follows one zone along a stretch of the log.
part of frame_rules

proof fn stays_free(entries: [Entry], zone: Int, at: Int, end: Int) {
  require is_log(entries), happens(entries, at, :release, zone), at < end <= entries.size
  require every later in at + 1..end { not happens(entries, later, :hold, zone) }

  claim not state_after(entries[..end], zone).is_held

  if at + 1 < end { stays_free(entries, zone, at, end - 1) }
}

proof fn stays_lit(entries: [Entry], zone: Int, at: Int, end: Int) {
  require is_log(entries), happens(entries, at, :reserve, zone), at < end <= entries.size
  require every later in at + 1..end { not happens(entries, later, :release, zone) }

  claim state_after(entries[..end], zone).light == :lit

  if at + 1 < end { stays_lit(entries, zone, at, end - 1) }
}

proof fn stays_released(entries: [Entry], zone: Int, start: Int, end: Int) {
  require is_log(entries), 0 <= start <= end <= entries.size
  require state_after(entries[..start], zone).light != :lit
  require every later in start..end { not happens(entries, later, :reserve, zone) }

  claim state_after(entries[..end], zone).light == state_after(entries[..start], zone).light

  if start < end { stays_released(entries, zone, start, end - 1) }
}

proof fn fades_since_a_past_entry(entries: [Entry], zone: Int, end: Int) {
  require is_log(entries), 0 <= end <= entries.size

  claim if state_after(entries[..end], zone).light is :fading(since, _) {
    end > 0 and since <= entries[end - 1].time
  }

  if end > 0 { fades_since_a_past_entry(entries, zone, end - 1) }
}

proof fn queue_is_counted(entries: [Entry], zone: Int) {
  require fits_in_memory(entries)

  claim state_after(entries, zone).queue
    == tally(drawn_entries(entries), :reserve, zone) - tally(drawn_entries(entries), :hold, zone)

  if entries.size > 0 { queue_is_counted(entries[..entries.size - 1], zone) }
}

// Lemmas about a log whose undrawn entries are struck out, for the proofs about frames and jams.
part of replay

proof fn striking_out_keeps_state(entries: [Entry], zone: Int) {
  require fits_in_memory(entries)

  claim state_after(drawn_entries(entries), zone) == state_after(entries, zone)

  if entries.size > 0 { striking_out_keeps_state(entries[..entries.size - 1], zone) }
}

pub proof fn striking_out_twice_is_once(entries: [Entry]) {
  require fits_in_memory(entries)

  claim drawn_entries(drawn_entries(entries)) == drawn_entries(entries)

  if entries.last() is some(last) {
    earlier = entries[..entries.size - 1]
    striking_out_twice_is_once(earlier)
    striking_out_keeps_state(earlier, last.zone)
  }
}

pub proof fn striking_out_keeps_earlier_states(entries: [Entry], zone: Int, now: Int) {
  require is_log(entries)

  claim state_at(drawn_entries(entries), zone, now) == state_at(entries, zone, now)

  if entries.last() is some(last) {
    if last.time <= now {
      filter_all(drawn_entries(entries), entry => entry.time <= now)
    } else {
      striking_out_keeps_earlier_states(entries[..entries.size - 1], zone, now)
    }
  }
}

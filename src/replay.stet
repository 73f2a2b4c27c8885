// Plays a log's entries forward, to find each zone's state at a given time.
import ./zone { Fault, Zone }
import ./zone_log { Entry, is_in_order }

part proofs/replay

pub type Replay {
  pub readonly entries: List<Entry>,
  pub readonly zones: List<Zone>,
  pub readonly now: Int = Int.min_value(),
  played: Size = 0,
}
  claim is_in_order(@entries)
  claim @played <= @entries.size
  claim every entry in @entries[..@played] { entry.time <= @now }
  claim every index, zone in @zones { zone == state_after(@entries[..@played], index) }

// One zone's state after all of these entries.
pub spec fn state_after(entries: [Entry], zone: Int) -> Zone {
  claim if fits_in_memory(entries) { 0 <= result.queue <= entries.size }

  last = entries.last() else return Zone {}
  before = state_after(entries[..entries.size - 1], zone)
  if last.zone == zone { before.after(last.action, last.time) } else { before }
}

// One zone's state after just the entries that are stamped at or before `time`.
pub spec fn state_at(entries: [Entry], zone: Int, time: Int) -> Zone {
  state_after(entries.filter(entry => entry.time <= time), zone)
}

// How many of the entries are stamped at or before `time`.
pub spec fn logged_by(entries: [Entry], time: Int) -> Int {
  claim 0 <= result <= entries.size
  claim if is_in_order(entries) {
    entries.filter(entry => entry.time <= time) == entries[..result]
      and every at, entry in entries { (at < result) == (entry.time <= time) }
  }

  last = entries.last() else return 0
  if last.time <= time { entries.size } else { logged_by(entries[..entries.size - 1], time) }
}

// Every List does, but a proof's lists have no limit, and could overflow a queue.
pub spec fn fits_in_memory(entries: [Entry]) -> Bool { entries.size <= 1 << 56 }

// All that `zone_log.parse` can return meets this.
pub spec fn is_log(entries: [Entry]) -> Bool { is_in_order(entries) and fits_in_memory(entries) }

// All entries are drawn, but for a release of a zone that nobody holds and a hold with no cart
// waiting.
pub spec fn is_drawn(entry: Entry, earlier: [Entry]) -> Bool {
  zone = state_after(earlier, entry.zone)
  match entry.action {
    :reserve => true
    :hold => zone.queue > 0
    :release => zone.is_held
  }
}

pub spec fn drawn_entries(entries: [Entry]) -> [Entry] {
  claim every entry in result { entries.has(entry) }

  last = entries.last() else return []
  earlier = entries[..entries.size - 1]
  if is_drawn(last, earlier) { drawn_entries(earlier) + [last] } else { drawn_entries(earlier) }
}

pub fn Replay.new(take entries: List<Entry>, zone_count: Size) -> Replay {
  proved require is_in_order(entries)

  claim result.entries == old entries and result.zones.size == zone_count

  Replay { entries, zones: List.filled(zone_count, Zone {}) }
}

pub fn Replay.advance_to(edit self, time: Int) {
  require time >= @now

  claim @entries == old @entries and @zones.size == old @zones.size and @now == time
  claim every index, zone in @zones { zone == state_at(@entries, index, time) }

  @now = time
  while @played < @entries.size and @entries[@played].time <= time {
    entry = @entries[@played]
    @zones[entry.zone] = @zones[entry.zone].after(entry.action, entry.time)
    @played += 1
  }
}

// What's wrong with each entry, if anything, given those before it.
pub fn faults(entries: [Entry], zone_count: Size) -> List<Fault?> {
  claim result.size == entries.size
  claim every at, entry in entries {
    result[at] == state_after(entries[..at], entry.zone).fault(entry.action)
  }

  var zones = List.filled(zone_count, Zone {}), found = List<Fault?>()
  for at, entry in entries {
    invariant every index, zone in zones { zone == state_after(entries[..at], index) }

    found.push(zones[entry.zone].fault(entry.action))
    zones[entry.zone] = zones[entry.zone].after(entry.action, entry.time)
  }

  found
}

// The log with the entries that aren't drawn struck out.
pub fn drawn(entries: [Entry], zone_count: Size) -> List<Entry> {
  claim result == drawn_entries(entries)

  var kept = List<Entry>()
  for_each_drawn(entries, zone_count, entry => kept.push(entry))
  kept
}

// The ends of `drawn`, without its copy of what may be millions of entries.
pub fn first_and_last_drawn(entries: [Entry], zone_count: Size) -> (Entry?, Entry?) {
  claim result == (drawn_entries(entries).first(), drawn_entries(entries).last())

  var first: Entry? = none, last: Entry? = none
  for_each_drawn(entries, zone_count, entry => {
    first = first else entry
    last = entry
  })

  (first, last)
}

fn for_each_drawn(entries: [Entry], zone_count: Size, visit: fn(Entry)) {
  for at, fault in faults(entries, zone_count) {
    if fault?.is_drawn else true { visit(entries[at]) }
  }
}

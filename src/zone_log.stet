// Reads the traffic controller's log, whose lines are `TIME ACTION ZONE`.
import time
import ./plan { Plan }
import ./text_file { Line, TextFile }
import ./timing { Millis }
import ./zone { Action }

// `zone` is a position in the plan's list of zones.
pub data Entry {
  line_number: Int,
  time: Millis,
  action: Action,
  zone: Size,
  is_run_together: Bool = false,  // The rest of its line seems to hold another entry.
}

pub table Misprint | message: Str {
  not_utf8         | "the line isn't UTF-8"
  too_few_words    | "expected TIME ACTION ZONE"
  bad_time         | "the time is neither an RFC 3339 timestamp nor whole milliseconds"
  unknown_action   | "the action isn't reserve, hold or release"
  unknown_zone     | "the floor plan has no such zone"
  cut_short        | "the line may be cut short, since the log ends at a zone's name that begins a longer one"
}

pub data Unreadable { line_number: Int, misprint: Misprint }

// The entries are in order of time, and in the log's order where their stamps are equal.
pub data ZoneLog { file: TextFile, entries: List<Entry>, unreadable: List<Unreadable> }

// A stamp between two milliseconds counts as the later one, so that no frame shows it early. One in
// a leap second counts as the midnight that ends it. The other fields keep its exact order.
pub data Stamp {
  time: Millis,
  seconds: Int,  // A leap second has the same number as the second after it.
  is_leap: Bool = false,
  nanos: Int,
  finer_digits: Text = "",
}

fn Stamp.order(self) -> (Int, Bool, Int, Str) { (@seconds, not @is_leap, @nanos, @finer_digits) }

pub spec fn is_in_order(entries: [Entry]) -> Bool {
  every i in 0..entries.size {
    every j in i..entries.size { entries[i].time <= entries[j].time }
  }
}

// The claims use this, and not `text_file.is_skipped`, so that a slip in that fails their proof.
pub spec fn is_blank_or_comment(line: [u8]) -> Bool { (line.trim().first() else '#') == '#' }

pub fn parse(take file: TextFile, plan: Plan) -> ZoneLog {
  claim result.file == old file and is_in_order(result.entries)

  // Each line that says something is an entry or is listed as unreadable, under its own number.
  claim every index, line in result.file.lines {
    if not is_blank_or_comment(line)
        and parse_entry(result.file.line(index + 1), plan) returns parsed {
      result.entries.has(parsed.1)
    }
  }

  claim every index, line in result.file.lines {
    if not is_blank_or_comment(line)
        and parse_entry(result.file.line(index + 1), plan) fails misprint {
      result.unreadable.has(Unreadable { line_number: index + 1, misprint })
    }
  }

  // That leaves no room for one that's repeated or made up.
  claim result.entries.size + result.unreadable.size
    == result.file.lines.count(line => not is_blank_or_comment(line))

  var stamped = List<(Stamp, Entry)>(), unreadable = List<Unreadable>()
  for index, line in file.lines {
    invariant every at, done in file.lines[..index] {
      if not is_blank_or_comment(done) and parse_entry(file.line(at + 1), plan) returns parsed {
        stamped.has(parsed)
      }
    }

    invariant every at, done in file.lines[..index] {
      if not is_blank_or_comment(done) and parse_entry(file.line(at + 1), plan) fails misprint {
        unreadable.has(Unreadable { line_number: at + 1, misprint })
      }
    }

    if text_file.is_skipped(line) { continue }
    parsed = parse_entry(file.line(index + 1), plan) catch misprint {
      unreadable.push(Unreadable { line_number: index + 1, misprint })
      continue
    }

    stamped.push(parsed)
  }

  // Skipping a line that's out of order would let a later entry change what an earlier frame shows.
  stamped.sort_by(((stamp, entry)) => (entry.time, stamp.order()))
  ZoneLog { file, entries: stamped.map(((_, entry)) => entry), unreadable }
}

// Words after the zone, such as a cart's name, are never played.
fn parse_entry(line: Line, plan: Plan) -> (Stamp, Entry) {
  claim if succeeds {
    result.1.line_number == line.number and result.1.time == result.0.time
  }

  claim if succeeds {
    words = line.bytes.word_list()
    words.size >= 3
      and parse_stamp(words[0]) == result.0
      and words[1] == result.1.action.name.bytes
      and result.1.zone < plan.zones.size
      and words[2] == plan.zones[result.1.zone].name.bytes
  }

  // It's marked just if the words after the zone have an action directly before a zone's name.
  claim if succeeds {
    words = line.bytes.word_list()
    result.1.is_run_together == any at in 4..words.size {
      (any action: Action { action.name.bytes == words[at - 1] })
        and plan.zones.any(zone => zone.name.bytes == words[at])
    }
  }

  // If the zone's name could have gone on, it still couldn't have been another zone's.
  claim if succeeds
      and not line.has_ending
      and line.bytes.word_list() is [_, _, name]
      and line.bytes.ends_with(name) {
    every index, zone in plan.zones {
      if zone.name.bytes.starts_with(name) { index == result.1.zone }
    }
  }

  // A line is only refused if it has to be.
  claim if line.bytes.word_list() is [time_word, action_word, zone_name, ..]
      and is_utf8(time_word)
      and parse_stamp(time_word) is not none
      and (any action: Action { action.name.bytes == action_word })
      and plan.zones.any(zone => zone.name.bytes == zone_name) {
    if not line.has_ending
        and line.bytes.word_list().size == 3
        and line.bytes.ends_with(zone_name)
        and plan.zones.any(
          zone => zone.name.size > zone_name.size and zone.name.bytes.starts_with(zone_name)
        ) {
      fails Misprint.cut_short
    } else {
      succeeds
    }
  }

  words = line.bytes.words().list()
  [time_word, action_word, zone_name, ..] = words else fail Misprint.too_few_words
  stamp = parse_stamp(text_of(time_word)) else fail Misprint.bad_time
  action = Action.from_name(text_of(action_word)) else fail Misprint.unknown_action
  zone = plan.find_zone(text_of(zone_name)) else fail Misprint.unknown_zone
  ends_at_zone = not line.has_ending and words.size == 3 and line.bytes.ends_with(zone_name)
  if ends_at_zone and plan.has_longer_name(zone_name) { fail Misprint.cut_short }

  is_run_together = has_action_and_zone(words[3..], plan)
  (stamp, Entry { line_number: line.number, time: stamp.time, action, zone, is_run_together })
}

// The time isn't looked for, since a lost line ending joins it to the word before it.
fn has_action_and_zone(words: [[u8]], plan: Plan) -> Bool {
  for at in 1..words.size {
    action = words[at - 1].utf8() else continue
    zone = words[at].utf8() else continue
    if Action.from_name(action) is not none and plan.find_zone(zone) is not none { return true }
  }

  false
}

// The first word after the zone. On a run-together line, the next entry's time may be part of it.
pub fn Entry.cart(self, log_file: TextFile) -> Text? {
  if @is_run_together { return none }
  (try log_file.line(@line_number).bytes.trim().words().get(3)).utf8_lossy()
}

fn text_of(word: [u8]) -> Str { word.utf8() else fail Misprint.not_utf8 }

pub fn parse_stamp(word: Str) -> Stamp? {
  if word.to_int() is some(millis) {
    return Stamp {
      time: try Millis.of(millis),
      seconds: millis.floor_div(1000),
      nanos: millis.floor_mod(1000) * 1_000_000,
    }
  }

  // This drops a fraction's digits after the ninth, and reads 23:59:60.9 as 00:00:00.9.
  timestamp = time.Timestamp.parse(word) catch _ { return none }
  (seconds, nanos) = timestamp.to_parts()
  finer_digits = digits_after_ninth(word)
  is_leap = word.slice(17, 19) == "60"
  whole_nanos = if is_leap { 0 } else if finer_digits.is_empty() { nanos } else { nanos + 1 }
  Stamp { time: try round_up(seconds, whole_nanos), seconds, is_leap, nanos, finer_digits }
}

const digits = ascii_set("0123456789")

// They have no zeros at the end, so that their order as text is their order as fractions.
fn digits_after_ninth(timestamp: Str) -> Str {
  (_, some(rest)) = timestamp.cut('.') else return ""
  length = rest.skip(0, digits)
  if length > 9 { rest[9..length].trim_end_chars("0") } else { "" }
}

fn round_up(seconds: Int, nanos: Int) -> Millis? {
  claim if result is some(millis) {
    0 <= millis * 1_000_000 - (seconds * 1_000_000_000 + nanos) < 1_000_000
  }

  Millis.of(seconds * 1000 + nanos.ceil_div(1_000_000))
}

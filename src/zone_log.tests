import ./samples { two_zones }

fn read(text: Str) -> ZoneLog { parse(TextFile(text), two_zones()) }

fn line_order(text: Str) -> List<Int> { read(text).entries.map(entry => entry.line_number) }

test "an entry has a time, an action and a zone" {
  log = read("# Night shift\n\n250 reserve B cart-7\n 1970-01-01T01:00:01.5+01:00\thold  A\n")
  expect log.unreadable == []
  expect log.entries == [
    Entry { line_number: 3, time: 250, action: :reserve, zone: 1 },
    Entry { line_number: 4, time: 1500, action: :hold, zone: 0 },
  ]
}

test "entries are sorted by time, and ties keep the log's order" {
  expect line_order("9 hold A\n5 release A\n5 reserve A\n-1 hold B\n5 hold A") == [4, 2, 3, 5, 1]
  expect line_order("-1 hold A\n1969-12-31T23:59:59.999Z hold A\n-1 hold A") == [1, 2, 3]
  expect line_order("5 hold B\n5 hold A\n".repeat(50)) == List.filled_by(100, index => index + 1)
}

test "a fraction of a millisecond rounds up, and still decides the order" {
  text = "1970-01-01T00:00:00.0009Z hold A\n1970-01-01T00:00:00.000000001Z reserve A"
  expect read(text).entries.map(entry => entry.time) == [1, 1]
  expect line_order(text) == [2, 1]
}

test "so does a fraction of a nanosecond" {
  text = "1970-01-01T00:00:00.1000000002Z hold A\n1970-01-01T00:00:00.1000000001Z reserve A"
  expect read(text).entries.map(entry => (entry.line_number, entry.time)) == [(2, 101), (1, 101)]
}

test "a leap second comes before the new day, and keeps its own order" {
  stamps = [
    "2017-01-01T00:00:00.100Z",
    "2017-01-01T00:00:00Z",
    "2016-12-31T23:59:60.900Z",
    "2017-01-01T00:59:60.0005+01:00",
    "2016-12-31T23:59:60Z",
    "2016-12-31T23:59:59.9995Z",
    "2016-12-31T23:59:59.999Z",
  ]

  text = stamps.map(stamp => "{stamp} reserve A").join("\n")
  expect line_order(text) == [7, 6, 5, 4, 3, 2, 1]
  expect read(text).entries.map(entry => entry.time - 1_483_228_800_000) == [-1, 0, 0, 0, 0, 0, 100]
}

// The three seconds around a leap second, as two time zones write them.
table Second | utc: Str              | berlin: Str {
  before     | "2016-12-31T23:59:59" | "2017-01-01T00:59:59"
  leap       | "2016-12-31T23:59:60" | "2017-01-01T00:59:60"
  after      | "2017-01-01T00:00:00" | "2017-01-01T01:00:00"
}

const new_year = 1_483_228_800_000

// Runs of one digit make ties and near ties common, at any depth.
table Digit | text: Str {
  zero      | "0"
  one       | "1"
  nine      | "9"
}

type RunLength = Int where 1 <= it <= 10
type Runs = List<(Digit, RunLength)> where it.size <= 3

data Written { second: Second, runs: Runs, is_in_berlin: Bool }

fn Written.fraction(self) -> Text {
  @runs.map(((digit, length)) => digit.text.repeat(length)).join("")
}

fn Written.line(self) -> Text {
  fraction = if @runs.is_empty() { "" } else { ".{@fraction()}" }
  stamp = if @is_in_berlin {
    "{@second.berlin}{fraction}+01:00"
  } else {
    "{@second.utc}{fraction}Z"
  }

  "{stamp} reserve A"
}

// The exact time since the first of the three seconds began.
const ticks_per_ms = i128(10.pow(18)) * 10.pow(9)

fn Written.ticks(self) -> i128 {
  var ticks = i128(Int(@second))
  for digit in @fraction().pad_end(30, '0').bytes { ticks = ticks * 10 + i128(digit - '0') }
  ticks
}

test "stamps play in their true order, each at the first millisecond that isn't before it" (
  stamps: List<Written>,
) {
  entries = read(stamps.map(stamp => stamp.line()).join("\n")).entries
  expect entries.map(entry => entry.line_number - 1)
    == List.filled_by(stamps.size, at => at).sorted_by(at => stamps[at].ticks())

  for entry in entries {
    ticks = stamps[entry.line_number - 1].ticks()
    since_midnight = i128(entry.time - new_year)
    match stamps[entry.line_number - 1].second {
      :before => expect 0 <= (since_midnight + 1000) * ticks_per_ms - ticks < ticks_per_ms
      :leap => expect since_midnight == 0
      :after => expect 0 <= (since_midnight + 2000) * ticks_per_ms - ticks < ticks_per_ms
    }
  }
}

table BadLine  | text: Str                          | misprint: Misprint {
  no_zone      | "5 hold"                           | :too_few_words
  no_offset    | "2027-01-07T08:00:00 hold A"       | :bad_time
  no_such_day  | "2027-02-30T08:00:00Z hold A"      | :bad_time
  seconds      | "1.5 hold A"                       | :bad_time
  too_late     | "253402300800000 hold A"           | :bad_time
  rounds_over  | "9999-12-31T23:59:59.9999Z hold A" | :bad_time
  other_action | "5 cancel A"                       | :unknown_action
  other_zone   | "5 hold C"                         | :unknown_zone
}

test "an unreadable line is listed, and the rest are still read" {
  bad = each(BadLine.all)
  log = read("1 reserve A\n{bad.text}\n9 hold A")
  expect log.unreadable == [Unreadable { line_number: 2, misprint: bad.misprint }]
  expect log.entries.size == 2
}

test "only a last line with no ending can be cut short" {
  floor = plan.parse(TextFile("floor 2 1\nzone Z1 0 0 1 1\nzone Z12 1 0 1 1"))
  log = "1 reserve Z1\n2 reserve Z1"
  expect parse(TextFile(log), floor).unreadable
    == [Unreadable { line_number: 2, misprint: :cut_short }]
  expect parse(TextFile(log + "\n"), floor).unreadable == []
}

test "a damaged line is either read or listed" (position: u8, new_byte: u8) {
  var line = copy "2027-01-07T08:00:00.250Z reserve A".bytes
  line[Int(position) % line.size] = new_byte

  // It's still one line if the new byte is a line ending.
  log = parse(TextFile { lines: [line], has_last_ending: true }, two_zones())
  expect log.entries.size + log.unreadable.size == if line.trim().starts_with("#") { 0 } else { 1 }
}

test "a cart's name needn't be UTF-8" {
  log = parse(TextFile(concat(["5 release A K", [0xf6], "ln-7"])), two_zones())
  expect log.unreadable == []
  expect log.entries == [Entry { line_number: 1, time: 5, action: :release, zone: 0 }]
}

test "a time, an action and a zone do have to be UTF-8" {
  var line = copy "5 release A".bytes
  line[each(0, 2, 10)] = 0xf6
  expect parse(TextFile(line), two_zones()).unreadable
    == [Unreadable { line_number: 1, misprint: :not_utf8 }]
}

fn is_run_together(line: Str) -> Bool { read(line).entries[0].is_run_together }

test is_run_together {
  "0 reserve A reserve A"                           => true
  "5 hold A release A"                              => true
  "5 hold A cart-12027-01-07T08:00:00Z\treserve  B" => true
  "5 hold A cart-1 # may release B later"           => true
  "5 hold A cart-16 release"                        => false
  "5 hold A cart-16 release C"                      => false
  "5 hold A cart-16 release a"                      => false
  "5 hold A cart-16 Release A"                      => false
  "5 hold A prerelease A"                           => false
  "5 hold A B release"                              => false
}

test "an entry's own zone is never taken for the next one's action" {
  floor = plan.parse(TextFile("floor 2 1\nzone hold 0 0 1 1\nzone A 1 0 1 1"))
  log = parse(TextFile("1 reserve hold A\n2 hold hold hold\n3 release hold hold hold"), floor)
  expect log.entries.map(entry => entry.is_run_together) == [false, false, true]
}

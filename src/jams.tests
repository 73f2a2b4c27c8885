import time
import ./model { Burst, Pileup, Stall, coarsened, log_of, visits_of }
import ./samples { two_zones }
import ./text_file { TextFile }

fn jams_in(log: Str, depth: Count = 1) -> List<Jam> {
  ranked(zone_log.parse(TextFile(log), two_zones()).entries, 2, depth)
}

test "two carts for three seconds have waited six" {
  expect jams_in("1000 reserve B\n1000 reserve B\n4000 hold B\n4000 hold B")
    == [Jam { zone: 1, start: 1000, end: 4000, peak: 2, waited: 6000 }]
}

test "a queue is judged after all of a millisecond's entries" {
  expect jams_in("5 reserve A\n5 hold A") == []

  log = "0 reserve A\n10 hold A\n10 reserve A\n20 reserve A\n20 hold A\n30 hold A"
  expect jams_in(log).map(jam => (jam.start, jam.end, jam.peak)) == [(0, 30, 1)]
}

test "a jam only counts if its peak reaches the depth" {
  log = "0 reserve A\n10 reserve A\n20 reserve B"
  expect [1, 2, 3].map(depth => jams_in(log, depth).size) == [2, 1, 0]
}

test "an open jam is measured up to the last drawn entry, in any zone" {
  expect jams_in("0 reserve A\n70 reserve B\n900 release A") == [
    Jam { zone: 0, start: 0, peak: 1, waited: 70 },
    Jam { zone: 1, start: 70, peak: 1, waited: 0 },
  ]
}

test "a tie goes to the earlier start, and then to the plan's order" {
  log = "0 reserve B\n5 hold B\n10 reserve B\n10 reserve A\n15 hold B\n15 hold A"
  expect jams_in(log).map(jam => (jam.start, jam.zone)) == [(0, 1), (10, 0), (10, 1)]
}

test "a log with nothing to draw has no jams" { expect jams_in(each("", "5 hold A")) == [] }

test "a wait may be too long for 64 bits" {
  log = "{time.min_millis} reserve A\n".repeat(30_000) + "{time.max_millis} reserve B"
  waited = jams_in(log)[0].waited
  expect waited == i128(time.max_millis - time.min_millis) * 30_000 and waited > Int.max_value()
}

// A cart that doesn't have to wait.
fn take_at(time: Int) -> Text { "{time} reserve A\n{time} hold A\n" }

fn stay(from: Int, to: Int) -> Text { take_at(from) + "{to} release A\n" }

// When the blocker took the zone, and what it covers, of a jam from 100 to 200.
fn blocker_of(holds: Str) -> (Int, Int)? {
  jam = jams_in(holds + "100 reserve A\n200 hold A")[0]
  jam.blocker.map(found => (found.hold.time, found.blocked))
}

test "a hold only counts for the part of the jam that it covers" {
  expect blocker_of(stay(0, 110) + stay(120, 140) + stay(190, 900)) == (120, 20)
  expect blocker_of(take_at(0)) == (0, 100)
}

test "of two holds that cover as much, the earlier is the blocker" {
  expect blocker_of(stay(0, 150) + stay(150, 200)) == (0, 50)
}

test "a second hold starts nothing" {
  expect blocker_of(take_at(110) + stay(120, 190)) == (110, 80)
}

test "a hold that covers none of a jam's time isn't its blocker" {
  expect blocker_of(stay(0, 100) + stay(150, 150) + stay(200, 900)) is none
}

type Depth = Int where 1 <= it <= 4

fn as_pileup(jam: Jam) -> Pileup {
  Pileup {
    is_in_b: jam.zone == 1,
    start: jam.start,
    end: jam.end.map(end => end),
    peak: jam.peak,
    waited: Int(jam.waited),
    stall: jam.blocker.map(found => Stall {
      at: found.hold.line_number - 1,
      blocked: found.blocked,
    }),
  }
}

test "the jams match the model's" (bursts: List<Burst>, depth: Depth) {
  visits = coarsened(visits_of(bursts), each(1, 50))
  expect jams_in(log_of(visits), depth).map(as_pileup) == model.jams(visits, depth)
}

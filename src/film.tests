import ./model { Burst, Soon, Visit, coarsened, log_of, visits_of }
import ./samples { one_visit, two_zones }
import ./text_file { TextFile }

const usual = Settings { rate: 10_000, fade: 3, max_frames: 10_000 }

fn scenes(log: Str, settings: Settings = usual) -> List<Scene> {
  var film = Film.new(zone_log.parse(TextFile(log), two_zones()).entries, 2, settings)
  var all = List<Scene>()
  for frame in 0..film.frame_count { all.push(film.scene(frame)) }
  all
}

test "a film runs from the first entry until the last release is dark" {
  all = scenes(one_visit)
  expect all.map(scene => scene.time) == [1000, 1100, 1200, 1300, 1400, 1500, 1600]
  expect all.map(scene => scene.zones[0].glow) == [109, 80, 80, 67, 40, 12, 0]
  expect all.map(scene => scene.zones[0].is_held) == [false, true, true, false, false, false, false]
}

test "a fade starts from the queue at the release, however that drains" {
  jam = "0 reserve A\n".repeat(6) + "0 hold A\n100 release A\n"
  draining = "150 hold A\n160 release A\n250 hold A\n260 release A\n"
  settings = Settings { ..usual, to: 400 }
  glows = scenes(jam + each("", draining), settings).map(scene => scene.zones[0].glow)
  expect glows == [167, 140, 83, 26, 0]
}

test "a window keeps what came before it, even a fade" {
  expect scenes(one_visit, Settings { ..usual, from: 1400, to: 1599 }) == scenes(one_visit)[4..6]
}

test "a faulty entry changes no frame, even if it's the first or the last" {
  expect scenes("0 hold A\n{one_visit}1450 release A\n9000 release B") == scenes(one_visit)
}

test "a second hold is drawn, so it can be what a film ends on" {
  all = scenes("0 reserve A\n0 reserve A\n0 hold A\n500 hold A")
  expect all.map(scene => scene.zones[0].queue) == [1, 1, 1, 1, 1, 0, 0, 0, 0]
}

test "some films can't be made" {
  expect scenes(each("", "5 release A")) fails :nothing_to_draw
  expect scenes("", Settings { ..usual, from: 0 }) fails :nothing_to_draw
  expect scenes("", Settings { ..usual, to: 0 }) fails :nothing_to_draw
  expect scenes(one_visit, Settings { ..usual, to: 999 }) fails :ends_too_soon
  expect scenes(one_visit, Settings { ..usual, from: 1700 }) fails :ends_too_soon
  expect scenes("9999-12-31T23:59:59.900Z reserve A") fails :ends_too_late
}

test "a stray stamp at the very end of time is pointed to, like any other" {
  last = Entry { line_number: 4, time: time.max_millis, action: :reserve, zone: 1 }
  expect scenes("{one_visit}{last.time} reserve B") fails TooLong { last: some(found), .. }
    and found == last
}

type FewFrames = Int where 0 <= it <= 6
type Pace = Int where 2000 <= it <= 90_000

// Follows one zone from frame to frame, as the spec words it, with a countdown for the fade.
test "matches a simple model" (visits: List<Visit>, rate: Pace, fade: FewFrames) {
  all = scenes(log_of(visits), Settings { ..usual, rate, fade: u32(fade), from: 0, to: 1000 })
  expect all.size == (1001 * rate - 1) / 1_000_000 + 1

  var queue = 0, is_held = false, is_reserved = false, countdown = 0
  var previous_time = -1, previous_glow = 0
  for frame, scene in all {
    expect scene.time == frame * 1_000_000 / rate
    var has_new_reservation = false
    for visit in visits.sorted_by(each => each.time) {
      if visit.is_in_b or not (previous_time < visit.time <= scene.time) { continue }
      if visit.action == :reserve {
        queue += 1
        is_reserved = true
        has_new_reservation = true
      } else if visit.action == :hold and queue > 0 {
        queue -= 1
        is_held = true
      } else if visit.action == :release and is_held {
        if is_reserved { countdown = fade }
        is_reserved = false
        is_held = false
      }
    }

    shown = scene.zones[0]
    expect (shown.queue, shown.is_held) == (queue, is_held)
    expect (shown.glow > 0) == (is_reserved or countdown > 0)
    expect has_new_reservation or shown.glow <= previous_glow
    countdown -= 1
    previous_time = scene.time
    previous_glow = shown.glow
  }
}

test "a film's start, length and brightness match the model's" (
  bursts: List<Burst>,
  rate: Pace,
  fade: FewFrames,
  from: Soon?,
  to: Soon?,
  limit: Count,
) {
  visits = visits_of(bursts)
  settings = Settings {
    rate,
    fade: u32(fade),
    max_frames: each(usual.max_frames, limit),
    from: from.map(time => time),
    to: to.map(time => time),
  }

  expected = model.film(visits, settings)
  if model.film(visits, Settings { ..settings, max_frames: Int.max_value() }).is_empty() {
    expect scenes(log_of(visits), settings) fails :nothing_to_draw | :ends_too_soon
  } else if expected.is_empty() {
    expect scenes(log_of(visits), settings) fails TooLong { .. }
  } else {
    expect scenes(log_of(visits), settings) == expected
  }
}

test "cutting the log off changes no earlier frame" (visits: List<Visit>, rate: Pace, cut: Soon) {
  settings = Settings { ..usual, rate, from: 0, to: cut, mark_depth: each(none, 2) }
  expect scenes(log_of(visits.filter(visit => visit.time <= cut)), settings)
    == scenes(log_of(visits), settings)
}

// A # for each frame in which A is marked, at a depth of 2.
fn marks(log: Str) -> Text {
  scenes(log, Settings { ..usual, from: 0, to: 700, mark_depth: 2 })
    .map(scene => if scene.zones[0].is_marked { "#" } else { "." })
    .join("")
}

test "a jam is marked from when it reaches the depth until it clears, and then doesn't fade" {
  jam = "0 reserve A\n200 reserve A\n300 hold A\n310 release A\n"
  expect marks(jam + "500 hold A") == "..###..."
  expect marks(jam + "501 hold A") == "..####.."
  expect marks(jam) == "..######"
}

test "a peak between two frames starts a mark, and a clearing between two frames ends it" {
  jam = "0 reserve A\n110 reserve A\n120 hold A\n"
  expect marks(jam + "410 hold A\n420 reserve A") == "..###..."
  expect marks(jam + "130 hold A") == "........"
}

type Depth = Int where 1 <= it <= 5

test "the marks match the model's" (bursts: List<Burst>, rate: Pace, depth: Depth, from: Soon) {
  visits = coarsened(visits_of(bursts), each(1, 50))
  settings = Settings { ..usual, rate, from, to: 500, mark_depth: depth }
  expect scenes(log_of(visits), settings) == model.film(visits, settings)
}

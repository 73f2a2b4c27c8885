// These tests run the real main on a simulated machine.
import server/scenarios {
  CommandResult, main_host, read_file_bytes, run_command, start_command, write_file,
}
import ./canvas { Rect }
import ./film { Look }
import ./model { Burst, Soon, Visit, coarsened, visits_of }
import ./palette
import ./samples { one_visit, two_zones_text }
import ./viewer { Image }
import ./end_to_end/bays {
  a_jam, cart_visit, film_bays, left_bay, pack_jam, right_bay, run_bays, two_jams,
}
import ./end_to_end/shifts {
  Bursts, Few, FewPerSecond, ShortFade, expected_line, log_with_carts, stamp, window_options,
}

// The machine starts with two files, `plan` and `log`.
pub fn with_tool(scene: fn()) {
  scenarios.run(
    main,
    autostart: false,
    files: [("plan", two_zones_text), ("log", one_visit)],
    scene,
  )
}

// Replaces both files first.
pub fn run_on(plan: [u8], log: [u8], options: Str) -> CommandResult {
  write_file("plan", plan)
  write_file("log", log)
  run_command("plan log {options}")
}

// Makes a small, short film of `plan`. The arguments begin with the log.
pub fn render(arguments: Str) -> CommandResult {
  run_command("plan {arguments} --scale 8 --fade 3")
}

pub fn printed(lines: [Text]) -> CommandResult { CommandResult { stdout: lines.join("\n") + "\n" } }

pub fn refusal(message: Str) -> CommandResult {
  CommandResult { exit_code: 2, stderr: "zone-film: {message}\n" }
}

pub const run_together =
  "entries seem run together (only the first is read, and the rest is not drawn)"

pub const has_frames = "the folder already has frames: choose another, or add --replace"

pub fn too_long(frames: Str, limit: Str, ends: Str = "") -> CommandResult {
  advice = "Narrow it with --from and --to, or raise --max-frames."
  refusal("the film would have {frames} frames, and the limit is {limit}.{ends} {advice}")
}

pub fn frames_in(folder: Str) -> List<List<u8>> {
  var frames = List<List<u8>>()
  while read_file_bytes("{folder}/frame_{frames.size.zero_pad(6)}.ppm") is some(frame) {
    frames.push(frame)
  }

  frames
}

pub fn is_there(path: Path) -> Bool {
  main_host().run_function(() => io.exists(path) catch e { panic("{e}") })
}

pub fn expect_to_show(image: Image, zone: Rect, name: Str, look: Look) {
  expect image.color_at(zone.left + zone.width() / 2, zone.top + zone.height() / 2)
    == palette.glow(look.glow)
  expect image.color_at(zone.left, zone.top)
    == if look.is_held {
      palette.held
    } else if look.queue > 0 {
      palette.reserved
    } else {
      palette.free
    }

  labels = image.text(zone, palette.ink).bytes.filter(byte => byte.is_letter() or byte.is_digit())
  expect labels == (if look.queue > 0 { "{name}{look.queue}" } else { "{name}" }).bytes
}

test "a long film's frames each keep a name of their own" {
  expect [999, 1000, 123_456, 1_000_000].map(frame_name)
    == ["frame_000999.ppm", "frame_001000.ppm", "frame_123456.ppm", "frame_1000000.ppm"]
}

test "a window's time rounds up, as a stamp does" {
  expect time_option("--from", "1970-01-01T00:00:01.3991Z") == 1400
}

test "the worst jams are listed first, and keep their numbers in a window" with scenarios {
  with_tool(() => {
    expect run_bays(two_jams, "--list-jams 10") == printed([pack_jam, a_jam, "listed 2 of 2"])
    expect run_bays(two_jams, "--list-jams 1") == printed([pack_jam, "listed 1 of 2"])
    expect run_bays(two_jams, "--list-jams 1 --depth 1 --to 1000")
      == printed([a_jam, "listed 1 of 2"])
    expect run_bays(two_jams, "--list-jams 9 --from 6100 --to 6100")
      == printed([a_jam, "listed 1 of 1"])
  })
}

test "two waiting carts aren't a jam by default, and an empty log has none" with scenarios {
  log = each("0 reserve A\n0 reserve A\n9000 hold A", "")
  with_tool(() => expect run_bays(log, "--list-jams 10") == printed(["listed 0 of 0"]))
}

test "open jams are listed, after the faulty lines" with scenarios {
  log = """
    1000 reserve A c1
    1000 hold A c11200 reserve A c9
    4000 reserve PACK c4
    2000 reserve A c2
    2000 reserve A c3
    2500 hold A c2
    3000 hold PACK c7
    9000 release PACK c4
    """
  listed = printed([
    "1. A 1970-01-01T00:00:02.000Z to open, peak 2, waited 2.500 s, blocked 2.000 s by ? (line 2)",
    "2. PACK 1970-01-01T00:00:04.000Z to open, peak 1, waited 0.000 s, no holder",
    "listed 2 of 2",
  ])

  with_tool(() => {
    reported = film_bays(log).stderr
    expect reported.contains(run_together)
    expect run_bays(log, "--list-jams 10 --depth 1 --from 20000")
      == CommandResult { ..listed, exit_code: 1, stderr: reported }
  })
}

test "jams that tie are listed in the plan's order" with scenarios {
  log = """
    0 reserve PACK c1
    0 reserve A c2
    1000 hold PACK c1
    1000 reserve PACK c3
    1500 release PACK c1
    1500 hold PACK c3
    1500 hold A c2
    """
  both = "1970-01-01T00:00:00.000Z to 1970-01-01T00:00:01.500Z, peak 1, waited 1.500 s"
  with_tool(() => {
    expect run_bays(log, "--list-jams 10 --depth 1") == printed([
      "1. A {both}, no holder",
      "2. PACK {both}, blocked 0.500 s by c1 (line 3)",
      "listed 2 of 2",
    ])
  })
}

test "a listing ignores a film's options, and an ordinary film ignores the depth" with scenarios {
  with_tool(() => {
    expect run_bays(two_jams, "--list-jams 10 --max-frames 1 --scale 16000 --fps 0.001 --fade 0")
      == run_bays(two_jams, "--list-jams 10")
    expect film_bays(cart_visit, "--depth 1")
      == printed(["16 frames of 480x112 pixels, 161.3 kB each"])
  })
}

test "a listing is refused with a film's folder or jam, or a backward window" with scenarios {
  with_tool(() => {
    for option in ["--out film", "--replace", "--jam 1"] {
      expect run_bays(two_jams, "--list-jams 1 {option}")
        == refusal("--list-jams can't be used with --out, --replace or --jam (see --help)")
    }

    expect run_bays(two_jams, "--list-jams 1 --from 1001 --to 1000")
      == refusal("--to is before --from")
    expect run_command(each("plan log", "plan log --jam 1"))
      == refusal("--out is needed (see --help)")
    expect not is_there("film")
  })
}

test "each number about jams is a whole number of at least 1" with scenarios {
  with_tool(() => {
    for option in ["--list-jams", "--list-jams 1 --depth", "-o film --to 7000 --scale 8 --jam"] {
      for number in ["0", "-1", "1.5", "1e3", "1,000", "many", ""] {
        result = run_bays(two_jams, "{option}={number}")
        expect result.exit_code == 2 and result.stdout == "" and not is_there("film")
      }

      expect run_bays(two_jams, "{option}=1").exit_code == 0
    }
  })
}

test "a list that can't be printed is an error" with scenarios {
  with_tool(() => {
    process = start_command("plan log --list-jams 1")
    process.close_output()
    expect process.wait_for_exit(10s) == 3
  })
}

test "a jam's film runs from its start until a fade after it clears" with scenarios {
  with_tool(() => {
    expect film_bays(two_jams, "--jam 2")
      == printed([a_jam, "62 frames of 480x112 pixels, 161.3 kB each"])
    expect run_command("plan log -o usual --scale 8 --from 1000 --to 7100").exit_code == 0
    expect frames_in("film") == frames_in("usual")
  })
}

test "a window replaces an end of a jam's film, and doesn't change the jam" with scenarios {
  (window, frames) = each(("--from 6000 --to 8000", 21), ("--to 7200", 3), ("--from 15050", 6))
  with_tool(() => {
    expect film_bays(two_jams, "--jam 1 {window}")
      == printed([pack_jam, "{frames} frames of 480x112 pixels, 161.3 kB each"])
  })
}

test "a jam's film that's refused prints nothing, and leaves the disk as it was" with scenarios {
  (options, refused) = each(
    ("--jam 3", refusal("there's no jam 3: the log has 2 jams at --depth 3")),
    ("--jam 1 --depth 4", refusal("there's no jam 1: the log has 0 jams at --depth 4")),
    ("--jam 1 --max-frames 85", too_long("86", "85", " Its jam is {pack_jam}.")),
    ("--jam 2 --max-frames 1 --from 0 --to 100", too_long("2", "1", " Its jam is {a_jam}.")),
    ("--jam 1 --to 6999", refusal("the film would end before it starts")),
    ("--jam 2 --from 7200", refusal("the film would end before it starts")),
  )

  with_tool(() => {
    expect film_bays(two_jams, options) == refused and not is_there("film")

    write_file("film/frame_000000.ppm", "an earlier film")
    expect film_bays(two_jams, "{options} --replace") == refused
    expect film_bays(two_jams, "--jam 1") == refusal(has_frames)
    expect frames_in("film") == [concat(["an earlier film"])]
  })
}

test "an open jam that's too long to film is refused with its line, and no entry" with scenarios {
  line = "1. A 1970-01-01T00:00:00.000Z to open, peak 1, waited 1000.000 s, no holder"
  with_tool(() => {
    expect film_bays("0 reserve A\n1000000 reserve PACK", "--jam 1 --depth 1")
      == too_long("10,011", "10,000", " Its jam is {line}.")
  })
}

test "the list matches the model" (
  bursts: List<Burst>,
  most: Few,
  depth: Few,
  from: Soon?,
  to: Soon?,
) with scenarios {
  visits = coarsened(visits_of(bursts), each(1, 50))
  var lines = List<Text>()
  for at, jam in model.jams(visits, depth) {
    if (jam.end else 400) >= (from else 0) and jam.start <= (to else 400) {
      lines.push(expected_line(at + 1, jam))
    }
  }

  with_tool(() => {
    log = log_with_carts(visits)
    window = window_options(from.map(time => time), to.map(time => time))
    result = run_bays(log, "--list-jams {most} --depth {depth}{window}")
    if (to else 400) < (from else 0) {
      expect result == refusal("--to is before --from")
    } else {
      shown = lines.first_items(most)
      faults = model.faults(visits).count(fault => fault is not none)
      expect result.stdout == printed(shown + ["listed {shown.size} of {lines.size}"]).stdout
      expect result.stderr.lines().size == faults and result.exit_code == min(faults, 1)
    }
  })
}

test "making a comment of each line that isn't drawn changes no jam" (bursts: List<Burst>)
    with scenarios {
  visits = coarsened(visits_of(bursts), 50)
  with_tool(() => {
    written = log_with_carts(visits + [Visit { is_in_b: true, action: :release, time: 400 }])
    unreadable = "{stamp(900)} reserve C\n{stamp(900)} rese"
    faulty = run_bays(written + unreadable, "--list-jams 999 --depth 1")

    var struck = ""
    for at, line in written.lines() {
      report = faulty.stderr.lines().first_where(each => each.contains(" line {at + 1}: "))
      struck.add(if report?.contains("(not drawn)") else false { "#\n" } else { "{line}\n" })
    }

    sound = run_bays(struck, "--list-jams 999 --depth 1")
    expect sound.stdout == faulty.stdout and not sound.stderr.contains("(not drawn)")
  })
}

fn shown_queue(frame: [u8], is_in_b: Bool) -> Int {
  labels = Image.of(frame).text(if is_in_b { right_bay } else { left_bay }, palette.ink)
  digits = labels.bytes.filter(byte => byte.is_digit())
  if digits.is_empty() { 0 } else { digits.to_int() else panic("a count is a number") }
}

test "a jam's frames show carts waiting until it clears, and reach its peak" (
  bursts: Bursts,
  choice: Size,
) with scenarios {
  // This squeezes the log into 9 ms, so that there can be a frame for each.
  visits = visits_of(bursts).map(visit => Visit { ..visit, time: visit.time % 9 })
  expected = model.jams(visits, 1)
  if expected.is_empty() { return }

  number = choice % expected.size + 1
  jam = expected[number - 1]
  with_tool(() => {
    log = log_with_carts(visits)
    listed = run_bays(log, "--list-jams 99 --depth 1").stdout
    line = listed.lines()[number - 1]
    film = film_bays(log, "--jam {number} --depth 1 --fps 1000 --fade 0")
    expect line == expected_line(number, jam) and film.stdout.lines()[0] == line

    var queues = frames_in("film").map(frame => shown_queue(frame, jam.is_in_b))
    last = queues.pop() else panic("a film has a frame")
    expect queues.all(queue => queue > 0) and (last == 0) == (jam.end is not none)
    expect (queues + [last]).max() == jam.peak and queues.sum() == jam.waited
  })
}

test "a jam's film is the start of the ordinary film that begins with it" (
  bursts: Bursts,
  choice: Size,
  fps: FewPerSecond,
  fade: ShortFade,
  from: Soon?,
  to: Soon?,
) with scenarios {
  visits = visits_of(bursts)
  expected = model.jams(visits, 1)
  if expected.is_empty() { return }

  number = choice % expected.size + 1
  jam = expected[number - 1]
  start = from else jam.start
  options = "--depth 1 --scale 8 --fps {fps} --fade {fade}"
  with_tool(() => {
    log = log_with_carts(visits)
    usual = run_bays(log, "{options} -o usual{window_options(start, to.map(time => time))}")
    var frames = frames_in("usual")
    if to is none and jam.end is some(end) {
      frames.truncate(max(((end - start) * fps).ceil_div(1000) + fade + 1, 0))
    }

    window = window_options(from.map(time => time), to.map(time => time))
    result = run_bays(log, "{options} -o film --jam {number}{window}")
    expect frames_in("film") == frames
    expect result.exit_code == if frames.is_empty() { 2 } else { usual.exit_code }
  })
}

const magenta = canvas.hex(0xff00ff)
const key_corner = Rect.at(400, 0, 80, 40)

// The numbers of the film's frames that have magenta in this area.
fn banded(area: Rect) -> List<Int> {
  frames = frames_in("film")
  span(0, frames.size - 1).filter(frame => Image.of(frames[frame]).has(magenta, area))
}

fn span(first: Int, last: Int) -> List<Int> { List.filled_by(last + 1 - first, at => first + at) }

test "a jam's film has its band until it clears, and the key in every frame" with scenarios {
  with_tool(() => {
    expect film_bays(two_jams, "--mark-jams --jam 1")
      == printed([pack_jam, "86 frames of 480x112 pixels, 161.3 kB each"])
    expect banded(left_bay) == [] and banded(right_bay) == span(0, 74)
    expect banded(key_corner) == span(0, 85)
  })
}

test "every jam is marked, even one that began before the window" with scenarios {
  jam = each("", "--jam 1")
  with_tool(() => {
    heading: List<Text> = if jam == "" { [] } else { [pack_jam] }
    expect film_bays(two_jams, "--mark-jams --from 4000 --to 8000 {jam}")
      == printed(heading + ["41 frames of 480x112 pixels, 161.3 kB each"])
    expect banded(left_bay) == span(0, 20) and banded(right_bay) == span(30, 40)
  })
}

test "the depth decides which queues are marked" with scenarios {
  with_tool(() => {
    expect film_bays(two_jams, "--mark-jams --depth 1 --to 2000")
      == printed(["21 frames of 480x112 pixels, 161.3 kB each"])
    expect banded(left_bay) == [0] + span(10, 20) and banded(right_bay) == []

    expect film_bays(two_jams, "--mark-jams --depth 4 --replace")
      == printed(["161 frames of 480x112 pixels, 161.3 kB each"])
    expect banded(left_bay) == [] and banded(right_bay) == []
    expect banded(key_corner) == span(0, 160)
  })
}

test "an open jam in a one-cell zone is marked to the film's end" with scenarios {
  with_tool(() => {
    plan = "floor 2 1\nzone A 0 0 1 1\nzone B 1 0 1 1\n"
    log = "0 reserve A c1\n0 reserve A c2\n0 reserve A c3\n0 reserve B c4\n0 reserve B c5\n500 release A c1\n"
    expect run_on(plan, log, "--mark-jams --out film --scale 8") == CommandResult {
      ..printed(["11 frames of 480x88 pixels, 126.7 kB each"]),
      exit_code: 1,
      stderr: "log: line 6: release of a zone that nobody holds (not drawn): 500 release A c1\n",
    }

    expect banded(Rect.at(232, 40, 8, 8)) == span(0, 10) and banded(Rect.at(240, 40, 8, 8)) == []
  })
}

test "a band never gives away that a queue is going to reach the depth" with scenarios {
  with_tool(() => {
    expect film_bays(two_jams, "--mark-jams --jam 2").exit_code == 0
    expect banded(left_bay) == span(20, 50)  // The third cart comes 2 s into the jam.

    start = two_jams.lines()[..4].join("\n")
    expect run_bays(start, "-o cut --scale 8 --mark-jams --from 1000 --to 2999").exit_code == 0
    expect frames_in("cut") == frames_in("film")[..20]
  })
}

test "a listing can't be marked" with scenarios {
  with_tool(() => {
    expect run_bays(two_jams, "--list-jams 10 --mark-jams")
      == refusal("--list-jams can't be used with --mark-jams (see --help)")
  })
}

// The frame with these areas blacked out.
fn without(areas: [Rect], frame: [u8]) -> List<u8> {
  var image = Image.of(frame)
  for area in areas {
    for y in area.top..area.bottom {
      for at in (y * image.width + area.left) * 3..(y * image.width + area.right) * 3 {
        image.pixels[at] = 0
      }
    }
  }

  image.pixels
}

test "the saved bands match the model, and marking changes nothing else" (
  bursts: Bursts,
  depth: Few,
  fps: FewPerSecond,
  from: Soon,
) with scenarios {
  visits = coarsened(visits_of(bursts), each(1, 50))
  scenes = model.film(visits, Settings {
    rate: fps * 1000,
    fade: 2,
    max_frames: 10_000,
    from,
    to: 500,
    mark_depth: depth,
  })

  options = "--scale 8 --fps {fps} --fade 2 --depth {depth}{window_options(from, 500)}"
  with_tool(() => {
    log = log_with_carts(visits)
    expect run_bays(log, "{options} -o marked --mark-jams") == run_bays(log, "{options} -o plain")
    (marked, plain) = (frames_in("marked"), frames_in("plain"))
    expect marked.size == scenes.size and plain.size == scenes.size

    for frame, scene in scenes {
      (after, before) = (Image.of(marked[frame]), Image.of(plain[frame]))
      changing = [left_bay, right_bay, key_corner]
      expect without(changing, marked[frame]) == without(changing, plain[frame])
      expect not changing.any(area => before.has(magenta, area))
      for at, bay in [left_bay, right_bay] {
        expect after.has(magenta, bay) == scene.zones[at].is_marked
        expect_to_show(after, bay, ["A", "PACK"][at], scene.zones[at])
        for y in bay.top..bay.bottom {
          for x in bay.left..bay.right {
            expect after.color_at(x, y) == before.color_at(x, y) or after.color_at(x, y) == magenta
          }
        }
      }
    }
  })
}

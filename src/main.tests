// These tests run the real main on a simulated machine.
import file_details
import sim
import server/scenarios {
  CommandResult, check_concurrent, main_host, read_file, read_file_bytes, run_command,
  set_disk_fault, start_command, write_file,
}
import ./canvas { Rect }
import ./film { Look }
import ./model { Burst, Soon, Visit, coarsened, visits_of }
import ./palette
import ./samples { one_visit, two_zones_text }
import ./viewer { Image }
import ./end_to_end/bays {
  a_jam, cart_visit, film_bays, left_bay, pack_jam, right_bay, run_bays, two_jams,
}
import ./end_to_end/shifts {
  Bursts, Few, FewPerSecond, ShortFade, expected_line, in_utc, line_of, log_with_carts, stamp,
  window_options,
}

// The machine starts with two files, `plan` and `log`.
pub fn with_tool(scene: fn()) {
  scenarios.run(
    main,
    autostart: false,
    files: [("plan", two_zones_text), ("log", one_visit)],
    scene,
  )
}

// Replaces both files first.
pub fn run_on(plan: [u8], log: [u8], options: Str) -> CommandResult {
  write_file("plan", plan)
  write_file("log", log)
  run_command("plan log {options}")
}

// Makes a small, short film of `plan`. The arguments begin with the log.
pub fn render(arguments: Str) -> CommandResult {
  run_command("plan {arguments} --scale 8 --fade 3")
}

pub fn printed(lines: [Text]) -> CommandResult { CommandResult { stdout: lines.join("\n") + "\n" } }

pub fn refusal(message: Str) -> CommandResult {
  CommandResult { exit_code: 2, stderr: "zone-film: {message}\n" }
}

pub const run_together =
  "entries seem run together (only the first is read, and the rest is not drawn)"

pub const has_frames = "the folder already has frames: choose another, or add --replace"

pub fn too_long(frames: Str, limit: Str, ends: Str = "") -> CommandResult {
  advice = "Narrow it with --from and --to, or raise --max-frames."
  refusal("the film would have {frames} frames, and the limit is {limit}.{ends} {advice}")
}

pub fn frames_in(folder: Str) -> List<List<u8>> {
  var frames = List<List<u8>>()
  while read_file_bytes("{folder}/frame_{frames.size.zero_pad(6)}.ppm") is some(frame) {
    frames.push(frame)
  }

  frames
}

pub fn is_there(path: Path) -> Bool {
  main_host().run_function(() => io.exists(path) catch e { panic("{e}") })
}

pub fn expect_to_show(image: Image, zone: Rect, name: Str, look: Look) {
  expect image.color_at(zone.left + zone.width() / 2, zone.top + zone.height() / 2)
    == palette.glow(look.glow)
  expect image.color_at(zone.left, zone.top)
    == if look.is_held {
      palette.held
    } else if look.queue > 0 {
      palette.reserved
    } else {
      palette.free
    }

  labels = image.text(zone, palette.ink).bytes.filter(byte => byte.is_letter() or byte.is_digit())
  expect labels == (if look.queue > 0 { "{name}{look.queue}" } else { "{name}" }).bytes
}

test "a long film's frames each keep a name of their own" {
  expect [999, 1000, 123_456, 1_000_000].map(frame_name)
    == ["frame_000999.ppm", "frame_001000.ppm", "frame_123456.ppm", "frame_1000000.ppm"]
}

test "a window's time rounds up, as a stamp does" {
  expect time_option("--from", "1970-01-01T00:00:01.3991Z") == 1400
}

const reset_clock = """
  2027-01-07T08:00:00Z reserve A c1
  2027-01-07T08:00:01Z hold A c1
  0 reserve PACK c2
  2027-01-07T08:00:02Z release A c1
  """

test "a stray stamp or a wide window is refused, and doesn't fill the disk" with scenarios {
  with_tool(() => {
    set_disk_fault(:full, optional: true)  // This stops a film that does run away.
    start = " Its first entry is line 3, at 1970-01-01T00:00:00.000Z."
    end = " Its last entry is line 4, at 2027-01-07T08:00:02.000Z."
    expect film_bays(reset_clock) == too_long("17,993,088,031", "10,000", start + end)
    expect film_bays(cart_visit, "--from 0 --to 1000000") == too_long("10,001", "10,000")
  })
}

test "a refusal names only the ends that the log decided, after the faulty lines" with scenarios {
  with_tool(() => {
    log = "9000 release PACK\n{cart_visit}0 hold PACK\n"
    reported = film_bays(log).stderr
    expect reported.lines().size == 2

    start = too_long("11", "1", " Its first entry is line 2, at 1970-01-01T00:00:01.000Z.")
    expect film_bays(log, "--max-frames 1 --to 2000")
      == CommandResult { ..start, stderr: reported + start.stderr }

    end = too_long("26", "1", " Its last entry is line 4, at 1970-01-01T00:00:01.500Z.")
    expect film_bays(log, "--max-frames 1 --from 0")
      == CommandResult { ..end, stderr: reported + end.stderr }
  })
}

test "the fade counts toward the limit, and a refused film doesn't replace the last"
    with scenarios {
  with_tool(() => {
    expect film_bays(cart_visit, "--max-frames 16")
      == printed(["16 frames of 480x112 pixels, 161.3 kB each"])
    earlier = frames_in("film")

    start = " Its first entry is line 1, at 1970-01-01T00:00:01.000Z."
    end = " Its last entry is line 3, at 1970-01-01T00:00:01.500Z."
    expect film_bays(cart_visit, "--max-frames 15 --replace") == too_long("16", "15", start + end)
    expect film_bays(cart_visit) == refusal(has_frames)
    expect frames_in("film") == earlier
  })
}

test "the limit is a whole number of at least 1" with scenarios {
  with_tool(() => {
    for limit in ["0", "-1", "1.5", "1e3", "10,000", "many", ""] {
      result = render("log -o film --to 1000 --max-frames={limit}")
      expect result.exit_code == 2 and result.stdout == "" and not is_there("film")
    }

    expect render("log -o film --to 1000 --max-frames=1").exit_code == 0
  })
}

test "a window leaves a stray stamp out" with scenarios {
  with_tool(() => {
    expect film_bays(reset_clock, "--from 2027-01-07T08:00:00Z")
      == printed(["31 frames of 480x112 pixels, 161.3 kB each"])
  })
}

test "a full disk is an error" with scenarios {
  with_tool(() => {
    set_disk_fault(:full)
    result = render("log -o film")
    expect result.exit_code == 3
    expect result.stderr.starts_with("zone-film: the film is incomplete: ")
  })
}

test "a film is replaced even if nobody reads the summary" with scenarios {
  with_tool(() => {
    expect render("log -o film").exit_code == 0
    earlier = frames_in("film")

    process = start_command("plan log -o film --scale 8 --fade 3 --replace")
    process.close_output()
    expect process.wait_for_exit(10s) == 0
    expect frames_in("film") == earlier
  })
}

test "an earlier film is kept, unless it's to be replaced" with scenarios {
  with_tool(() => {
    expect render("log -o film").exit_code == 0
    earlier = frames_in("film")
    expect render("log -o film --fps 1") == refusal(has_frames)
    expect render("missing -o film --replace").exit_code == 2
    expect frames_in("film") == earlier

    others = ["notes.txt", "frame_1.ppm", "000001", "frame_000001.ppm.bak"]
    for name in others { write_file("film/{name}", "mine") }
    expect render("log -o film --to 1100 --replace").exit_code == 0
    expect frames_in("film") == earlier[..2]
    expect read_file_bytes("film/frame_000006.ppm") is none
    for name in others { expect read_file("film/{name}") == "mine" }
  })
}

test "a log with a frame's name isn't replaced" with scenarios {
  with_tool(() => {
    expect render("log -o film").exit_code == 0
    write_file("film/frame_000003.ppm", one_visit)
    earlier = frames_in("film")
    result = render("film/frame_000003.ppm -o film --replace")
    expect read_file_bytes("film/frame_000003.ppm") == copy one_visit.bytes
    expect result == refusal("--replace would remove the plan or the log, which has a frame's name")
    expect frames_in("film") == earlier
  })
}

fn make_link(target: Path, at: Path) {
  main_host().run_function(() => file_details.make_symlink(target, at) catch e { panic("{e}") })
}

test "a run never changes its plan or its log, wherever they are and however they're named"
    with scenarios {
  is_plan = each(true, false)
  name = each("input", "frame_000000.ppm", "frame_000009.ppm")
  input = each("film/{name}", "./film/../film/{name}", "other/{name}", "shortcut")
  folder = each("film", "other")
  option = each("", "--replace")
  with_tool(() => {
    text = if is_plan { two_zones_text } else { one_visit }
    write_file("film/{name}", text)
    make_link("film", "other")
    make_link(system.any_path("film/{name}"), "shortcut")
    files = if is_plan { "{input} log" } else { "plan {input}" }
    result = run_command("{files} -o {folder} --scale 8 --to 1000 {option}")
    expect read_file_bytes("film/{name}") == copy text.bytes
    expect result.exit_code == if name == "input" { 0 } else { 2 }
  })
}

test "an old frame that's a link is replaced, and what it led to is kept" with scenarios {
  with_tool(() => {
    write_file("film/notes.txt", "mine")
    make_link(each("../log", "notes.txt", "nowhere"), "film/frame_000000.ppm")
    expect render("log -o film --replace").exit_code == 0
    expect read_file("log") == one_visit and read_file("film/notes.txt") == "mine"
    expect frames_in("film").size == 7
  })
}

test "a folder is the same with a dot or a slash after its name" with scenarios {
  folder = each("film/.", "film/./.", "film/", "film/./", "./film//.")
  with_tool(() => {
    if each(false, true) { write_file("film/notes.txt", "mine") }
    expect render("log -o {folder}") == render("log -o usual")
    expect frames_in("film") == frames_in("usual")
    expect render("log -o {folder}") == render("log -o usual")
    expect render("log -o {folder} --replace --to 1100")
      == render("log -o usual --replace --to 1100")
    expect frames_in("film") == frames_in("usual")
  })
}

fn set_mode(path: Path, mode: Int) {
  main_host().run_function(() => file_details.chmod(path, mode) catch e { panic("{e}") })
}

test "a folder that may not be changed isn't blamed on the one before `..`" with scenarios {
  with_tool(() => {
    write_file("shut/notes.txt", "mine")
    set_mode("shut", 0o555)
    expect render("log -o shut/../shut/film") == CommandResult {
      exit_code: 3,
      stderr: "zone-film: the film is incomplete: \"shut/../shut/film\": access is denied\n",
    }
  })
}

test "an input that its user may not read isn't blamed on a link" with scenarios {
  input = each("film/logs/today", "film/shortcut")
  with_tool(() => {
    write_file("film/logs/today", one_visit)
    make_link("logs/today", "film/shortcut")
    set_mode(each("film/logs/today", "film/logs"), 0)
    expect render("{input} -o film") == refusal("\"{input}\": access is denied")
  })
}

test "two runs at once don't mix their frames" with scenarios {
  command = "plan log -o film --scale 8 {each("", "--replace")}"
  with_tool(() => check_concurrent("{command} --to 1100", "{command} --from 1200 --to 1200"))
}

fn rename_or_remove_film(is_renamed: Bool) {
  if is_renamed { io.rename("film", "old") } else { io.remove_tree("film") }
}

test "whenever a run's folder is taken away, it leaves the next one of that name alone"
    with scenarios {
  is_renamed = each(false, true)
  (was_there, option) = each((false, ""), (true, ""), (true, "--replace"))
  operation = each(2..=50)  // A run hasn't begun until after its first.
  with_tool(() => {
    expect render("log -o first --to 1100").exit_code == 0
    expect render("log -o second --from 1200 --to 1200").exit_code == 0
    if was_there { write_file("film/notes.txt", "mine") }
    if option == "--replace" { write_file("film/frame_000000.ppm", "an earlier film") }

    (first, pause) = sim.pause_at_file_operation(
      operation,
      1m,
      () => render("log -o film --to 1100 {option}"),
      _ => {
        // A run that has only just made its folder can't tell whether it then opens that one.
        saved = frames_in("film")
        if not was_there and saved.is_empty() { return none }

        main_host().run_function(() => rename_or_remove_film(is_renamed) catch e { panic("{e}") })
        expect render("log -o film --from 1200 --to 1200").exit_code == 0
        some(saved)
      },
    )

    if operation == 50 { expect pause is none }  // So no operation was left out.
    some(some(saved)) = pause else return

    expect frames_in("film") == frames_in("second")
    expect first.exit_code == if is_renamed or saved == frames_in("first") { 0 } else { 3 }
    if is_renamed { expect frames_in("old") == frames_in("first") }
  })
}

// Where the model's film starts and ends, if the log decides that.
fn expected_ends(visits: [Visit], from: Soon?, to: Soon?) -> Text {
  faults = model.faults(visits)
  drawn = List
    .filled_by(visits.size, at => at)
    .filter(at => faults[at] is none or faults[at] == :already_held)
    .sorted_by(at => visits[at].time)
  var ends = ""
  for (which, option, found) in [("first", from, drawn.first()), ("last", to, drawn.last())] {
    if option is none and found is some(at) {
      ends.add(" Its {which} entry is line {at + 1}, at {in_utc(visits[at].time)}.")
    }
  }

  ends
}

test "a film is made whole at its limit, and one frame over it changes nothing on the disk" (
  bursts: Bursts,
  fade: ShortFade,
  from: Soon?,
  to: Soon?,
) with scenarios {
  visits = visits_of(bursts)
  length = model.film(visits, Settings {
    rate: 10_000,
    fade: u32(fade),
    max_frames: 10_000,
    from: from.map(time => time),
    to: to.map(time => time),
  }).size

  if length < 2 { return }

  log = visits.map(line_of).join("\n")
  window = window_options(from.map(time => time), to.map(time => time))
  options = "--scale 8 --fade {fade}{window}"
  with_tool(() => {
    made = run_bays(log, "{options} -o film")
    frames = frames_in("film")
    expect frames.size == length
    expect run_bays(log, "{options} -o exact --max-frames {length}") == made
    expect frames_in("exact") == frames

    write_file("film/frame_000000.ppm", "an earlier film")
    earlier = frames_in("film")
    refused = too_long("{length}", "{length - 1}", expected_ends(visits, from, to))
    for target in ["new/film", "film", "film --replace"] {
      expect run_bays(log, "{options} -o {target} --max-frames {length - 1}")
        == CommandResult { ..refused, stderr: made.stderr + refused.stderr }
    }

    expect frames_in("film") == earlier and not is_there("new")
  })
}

test "the worst jams are listed first, and keep their numbers in a window" with scenarios {
  with_tool(() => {
    expect run_bays(two_jams, "--list-jams 10") == printed([pack_jam, a_jam, "listed 2 of 2"])
    expect run_bays(two_jams, "--list-jams 1") == printed([pack_jam, "listed 1 of 2"])
    expect run_bays(two_jams, "--list-jams 1 --depth 1 --to 1000")
      == printed([a_jam, "listed 1 of 2"])
    expect run_bays(two_jams, "--list-jams 9 --from 6100 --to 6100")
      == printed([a_jam, "listed 1 of 1"])
  })
}

test "two waiting carts aren't a jam by default, and an empty log has none" with scenarios {
  log = each("0 reserve A\n0 reserve A\n9000 hold A", "")
  with_tool(() => expect run_bays(log, "--list-jams 10") == printed(["listed 0 of 0"]))
}

test "open jams are listed, after the faulty lines" with scenarios {
  log = """
    1000 reserve A c1
    1000 hold A c11200 reserve A c9
    4000 reserve PACK c4
    2000 reserve A c2
    2000 reserve A c3
    2500 hold A c2
    3000 hold PACK c7
    9000 release PACK c4
    """
  listed = printed([
    "1. A 1970-01-01T00:00:02.000Z to open, peak 2, waited 2.500 s, blocked 2.000 s by ? (line 2)",
    "2. PACK 1970-01-01T00:00:04.000Z to open, peak 1, waited 0.000 s, no holder",
    "listed 2 of 2",
  ])

  with_tool(() => {
    reported = film_bays(log).stderr
    expect reported.contains(run_together)
    expect run_bays(log, "--list-jams 10 --depth 1 --from 20000")
      == CommandResult { ..listed, exit_code: 1, stderr: reported }
  })
}

test "jams that tie are listed in the plan's order" with scenarios {
  log = """
    0 reserve PACK c1
    0 reserve A c2
    1000 hold PACK c1
    1000 reserve PACK c3
    1500 release PACK c1
    1500 hold PACK c3
    1500 hold A c2
    """
  both = "1970-01-01T00:00:00.000Z to 1970-01-01T00:00:01.500Z, peak 1, waited 1.500 s"
  with_tool(() => {
    expect run_bays(log, "--list-jams 10 --depth 1") == printed([
      "1. A {both}, no holder",
      "2. PACK {both}, blocked 0.500 s by c1 (line 3)",
      "listed 2 of 2",
    ])
  })
}

test "a listing ignores a film's options, and an ordinary film ignores the depth" with scenarios {
  with_tool(() => {
    expect run_bays(two_jams, "--list-jams 10 --max-frames 1 --scale 16000 --fps 0.001 --fade 0")
      == run_bays(two_jams, "--list-jams 10")
    expect film_bays(cart_visit, "--depth 1")
      == printed(["16 frames of 480x112 pixels, 161.3 kB each"])
  })
}

test "a listing is refused with a film's folder or jam, or a backward window" with scenarios {
  with_tool(() => {
    for option in ["--out film", "--replace", "--jam 1"] {
      expect run_bays(two_jams, "--list-jams 1 {option}")
        == refusal("--list-jams can't be used with --out, --replace or --jam (see --help)")
    }

    expect run_bays(two_jams, "--list-jams 1 --from 1001 --to 1000")
      == refusal("--to is before --from")
    expect run_command(each("plan log", "plan log --jam 1"))
      == refusal("--out is needed (see --help)")
    expect not is_there("film")
  })
}

test "each number about jams is a whole number of at least 1" with scenarios {
  with_tool(() => {
    for option in ["--list-jams", "--list-jams 1 --depth", "-o film --to 7000 --scale 8 --jam"] {
      for number in ["0", "-1", "1.5", "1e3", "1,000", "many", ""] {
        result = run_bays(two_jams, "{option}={number}")
        expect result.exit_code == 2 and result.stdout == "" and not is_there("film")
      }

      expect run_bays(two_jams, "{option}=1").exit_code == 0
    }
  })
}

test "a list that can't be printed is an error" with scenarios {
  with_tool(() => {
    process = start_command("plan log --list-jams 1")
    process.close_output()
    expect process.wait_for_exit(10s) == 3
  })
}

test "a jam's film runs from its start until a fade after it clears" with scenarios {
  with_tool(() => {
    expect film_bays(two_jams, "--jam 2")
      == printed([a_jam, "62 frames of 480x112 pixels, 161.3 kB each"])
    expect run_command("plan log -o usual --scale 8 --from 1000 --to 7100").exit_code == 0
    expect frames_in("film") == frames_in("usual")
  })
}

test "a window replaces an end of a jam's film, and doesn't change the jam" with scenarios {
  (window, frames) = each(("--from 6000 --to 8000", 21), ("--to 7200", 3), ("--from 15050", 6))
  with_tool(() => {
    expect film_bays(two_jams, "--jam 1 {window}")
      == printed([pack_jam, "{frames} frames of 480x112 pixels, 161.3 kB each"])
  })
}

test "a jam's film that's refused prints nothing, and leaves the disk as it was" with scenarios {
  (options, refused) = each(
    ("--jam 3", refusal("there's no jam 3: the log has 2 jams at --depth 3")),
    ("--jam 1 --depth 4", refusal("there's no jam 1: the log has 0 jams at --depth 4")),
    ("--jam 1 --max-frames 85", too_long("86", "85", " Its jam is {pack_jam}.")),
    ("--jam 2 --max-frames 1 --from 0 --to 100", too_long("2", "1", " Its jam is {a_jam}.")),
    ("--jam 1 --to 6999", refusal("the film would end before it starts")),
    ("--jam 2 --from 7200", refusal("the film would end before it starts")),
  )

  with_tool(() => {
    expect film_bays(two_jams, options) == refused and not is_there("film")

    write_file("film/frame_000000.ppm", "an earlier film")
    expect film_bays(two_jams, "{options} --replace") == refused
    expect film_bays(two_jams, "--jam 1") == refusal(has_frames)
    expect frames_in("film") == [concat(["an earlier film"])]
  })
}

test "an open jam that's too long to film is refused with its line, and no entry" with scenarios {
  line = "1. A 1970-01-01T00:00:00.000Z to open, peak 1, waited 1000.000 s, no holder"
  with_tool(() => {
    expect film_bays("0 reserve A\n1000000 reserve PACK", "--jam 1 --depth 1")
      == too_long("10,011", "10,000", " Its jam is {line}.")
  })
}

test "the list matches the model" (
  bursts: List<Burst>,
  most: Few,
  depth: Few,
  from: Soon?,
  to: Soon?,
) with scenarios {
  visits = coarsened(visits_of(bursts), each(1, 50))
  var lines = List<Text>()
  for at, jam in model.jams(visits, depth) {
    if (jam.end else 400) >= (from else 0) and jam.start <= (to else 400) {
      lines.push(expected_line(at + 1, jam))
    }
  }

  with_tool(() => {
    log = log_with_carts(visits)
    window = window_options(from.map(time => time), to.map(time => time))
    result = run_bays(log, "--list-jams {most} --depth {depth}{window}")
    if (to else 400) < (from else 0) {
      expect result == refusal("--to is before --from")
    } else {
      shown = lines.first_items(most)
      faults = model.faults(visits).count(fault => fault is not none)
      expect result.stdout == printed(shown + ["listed {shown.size} of {lines.size}"]).stdout
      expect result.stderr.lines().size == faults and result.exit_code == min(faults, 1)
    }
  })
}

test "making a comment of each line that isn't drawn changes no jam" (bursts: List<Burst>)
    with scenarios {
  visits = coarsened(visits_of(bursts), 50)
  with_tool(() => {
    written = log_with_carts(visits + [Visit { is_in_b: true, action: :release, time: 400 }])
    unreadable = "{stamp(900)} reserve C\n{stamp(900)} rese"
    faulty = run_bays(written + unreadable, "--list-jams 999 --depth 1")

    var struck = ""
    for at, line in written.lines() {
      report = faulty.stderr.lines().first_where(each => each.contains(" line {at + 1}: "))
      struck.add(if report?.contains("(not drawn)") else false { "#\n" } else { "{line}\n" })
    }

    sound = run_bays(struck, "--list-jams 999 --depth 1")
    expect sound.stdout == faulty.stdout and not sound.stderr.contains("(not drawn)")
  })
}

fn shown_queue(frame: [u8], is_in_b: Bool) -> Int {
  labels = Image.of(frame).text(if is_in_b { right_bay } else { left_bay }, palette.ink)
  digits = labels.bytes.filter(byte => byte.is_digit())
  if digits.is_empty() { 0 } else { digits.to_int() else panic("a count is a number") }
}

test "a jam's frames show carts waiting until it clears, and reach its peak" (
  bursts: Bursts,
  choice: Size,
) with scenarios {
  // This squeezes the log into 9 ms, so that there can be a frame for each.
  visits = visits_of(bursts).map(visit => Visit { ..visit, time: visit.time % 9 })
  expected = model.jams(visits, 1)
  if expected.is_empty() { return }

  number = choice % expected.size + 1
  jam = expected[number - 1]
  with_tool(() => {
    log = log_with_carts(visits)
    listed = run_bays(log, "--list-jams 99 --depth 1").stdout
    line = listed.lines()[number - 1]
    film = film_bays(log, "--jam {number} --depth 1 --fps 1000 --fade 0")
    expect line == expected_line(number, jam) and film.stdout.lines()[0] == line

    var queues = frames_in("film").map(frame => shown_queue(frame, jam.is_in_b))
    last = queues.pop() else panic("a film has a frame")
    expect queues.all(queue => queue > 0) and (last == 0) == (jam.end is not none)
    expect (queues + [last]).max() == jam.peak and queues.sum() == jam.waited
  })
}

test "a jam's film is the start of the ordinary film that begins with it" (
  bursts: Bursts,
  choice: Size,
  fps: FewPerSecond,
  fade: ShortFade,
  from: Soon?,
  to: Soon?,
) with scenarios {
  visits = visits_of(bursts)
  expected = model.jams(visits, 1)
  if expected.is_empty() { return }

  number = choice % expected.size + 1
  jam = expected[number - 1]
  start = from else jam.start
  options = "--depth 1 --scale 8 --fps {fps} --fade {fade}"
  with_tool(() => {
    log = log_with_carts(visits)
    usual = run_bays(log, "{options} -o usual{window_options(start, to.map(time => time))}")
    var frames = frames_in("usual")
    if to is none and jam.end is some(end) {
      frames.truncate(max(((end - start) * fps).ceil_div(1000) + fade + 1, 0))
    }

    window = window_options(from.map(time => time), to.map(time => time))
    result = run_bays(log, "{options} -o film --jam {number}{window}")
    expect frames_in("film") == frames
    expect result.exit_code == if frames.is_empty() { 2 } else { usual.exit_code }
  })
}

const magenta = canvas.hex(0xff00ff)
const key_corner = Rect.at(400, 0, 80, 40)

// The numbers of the film's frames that have magenta in this area.
fn banded(area: Rect) -> List<Int> {
  frames = frames_in("film")
  span(0, frames.size - 1).filter(frame => Image.of(frames[frame]).has(magenta, area))
}

fn span(first: Int, last: Int) -> List<Int> { List.filled_by(last + 1 - first, at => first + at) }

test "a jam's film has its band until it clears, and the key in every frame" with scenarios {
  with_tool(() => {
    expect film_bays(two_jams, "--mark-jams --jam 1")
      == printed([pack_jam, "86 frames of 480x112 pixels, 161.3 kB each"])
    expect banded(left_bay) == [] and banded(right_bay) == span(0, 74)
    expect banded(key_corner) == span(0, 85)
  })
}

test "every jam is marked, even one that began before the window" with scenarios {
  jam = each("", "--jam 1")
  with_tool(() => {
    heading: List<Text> = if jam == "" { [] } else { [pack_jam] }
    expect film_bays(two_jams, "--mark-jams --from 4000 --to 8000 {jam}")
      == printed(heading + ["41 frames of 480x112 pixels, 161.3 kB each"])
    expect banded(left_bay) == span(0, 20) and banded(right_bay) == span(30, 40)
  })
}

test "the depth decides which queues are marked" with scenarios {
  with_tool(() => {
    expect film_bays(two_jams, "--mark-jams --depth 1 --to 2000")
      == printed(["21 frames of 480x112 pixels, 161.3 kB each"])
    expect banded(left_bay) == [0] + span(10, 20) and banded(right_bay) == []

    expect film_bays(two_jams, "--mark-jams --depth 4 --replace")
      == printed(["161 frames of 480x112 pixels, 161.3 kB each"])
    expect banded(left_bay) == [] and banded(right_bay) == []
    expect banded(key_corner) == span(0, 160)
  })
}

test "an open jam in a one-cell zone is marked to the film's end" with scenarios {
  with_tool(() => {
    plan = "floor 2 1\nzone A 0 0 1 1\nzone B 1 0 1 1\n"
    log = "0 reserve A c1\n0 reserve A c2\n0 reserve A c3\n0 reserve B c4\n0 reserve B c5\n500 release A c1\n"
    expect run_on(plan, log, "--mark-jams --out film --scale 8") == CommandResult {
      ..printed(["11 frames of 480x88 pixels, 126.7 kB each"]),
      exit_code: 1,
      stderr: "log: line 6: release of a zone that nobody holds (not drawn): 500 release A c1\n",
    }

    expect banded(Rect.at(232, 40, 8, 8)) == span(0, 10) and banded(Rect.at(240, 40, 8, 8)) == []
  })
}

test "a band never gives away that a queue is going to reach the depth" with scenarios {
  with_tool(() => {
    expect film_bays(two_jams, "--mark-jams --jam 2").exit_code == 0
    expect banded(left_bay) == span(20, 50)  // The third cart comes 2 s into the jam.

    start = two_jams.lines()[..4].join("\n")
    expect run_bays(start, "-o cut --scale 8 --mark-jams --from 1000 --to 2999").exit_code == 0
    expect frames_in("cut") == frames_in("film")[..20]
  })
}

test "a listing can't be marked" with scenarios {
  with_tool(() => {
    expect run_bays(two_jams, "--list-jams 10 --mark-jams")
      == refusal("--list-jams can't be used with --mark-jams (see --help)")
  })
}

// The frame with these areas blacked out.
fn without(areas: [Rect], frame: [u8]) -> List<u8> {
  var image = Image.of(frame)
  for area in areas {
    for y in area.top..area.bottom {
      for at in (y * image.width + area.left) * 3..(y * image.width + area.right) * 3 {
        image.pixels[at] = 0
      }
    }
  }

  image.pixels
}

test "the saved bands match the model, and marking changes nothing else" (
  bursts: Bursts,
  depth: Few,
  fps: FewPerSecond,
  from: Soon,
) with scenarios {
  visits = coarsened(visits_of(bursts), each(1, 50))
  scenes = model.film(visits, Settings {
    rate: fps * 1000,
    fade: 2,
    max_frames: 10_000,
    from,
    to: 500,
    mark_depth: depth,
  })

  options = "--scale 8 --fps {fps} --fade 2 --depth {depth}{window_options(from, 500)}"
  with_tool(() => {
    log = log_with_carts(visits)
    expect run_bays(log, "{options} -o marked --mark-jams") == run_bays(log, "{options} -o plain")
    (marked, plain) = (frames_in("marked"), frames_in("plain"))
    expect marked.size == scenes.size and plain.size == scenes.size

    for frame, scene in scenes {
      (after, before) = (Image.of(marked[frame]), Image.of(plain[frame]))
      changing = [left_bay, right_bay, key_corner]
      expect without(changing, marked[frame]) == without(changing, plain[frame])
      expect not changing.any(area => before.has(magenta, area))
      for at, bay in [left_bay, right_bay] {
        expect after.has(magenta, bay) == scene.zones[at].is_marked
        expect_to_show(after, bay, ["A", "PACK"][at], scene.zones[at])
        for y in bay.top..bay.bottom {
          for x in bay.left..bay.right {
            expect after.color_at(x, y) == before.color_at(x, y) or after.color_at(x, y) == magenta
          }
        }
      }
    }
  })
}

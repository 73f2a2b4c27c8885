// `--jam`, which films one jam of the list.
import server/scenarios { run_command, write_file }
import ../main { frames_in, has_frames, is_there, printed, refusal, too_long, with_tool }
import ../model { Soon, Visit, visits_of }
import ../palette
import ../viewer { Image }
import ./bays { a_jam, film_bays, left_bay, pack_jam, right_bay, run_bays, two_jams }
import ./shifts { Bursts, FewPerSecond, ShortFade, expected_line, log_with_carts, window_options }

test "a jam's film runs from its start until a fade after it clears" with scenarios {
  with_tool(() => {
    expect film_bays(two_jams, "--jam 2")
      == printed([a_jam, "62 frames of 480x112 pixels, 161.3 kB each"])
    expect run_command("plan log -o usual --scale 8 --from 1000 --to 7100").exit_code == 0
    expect frames_in("film") == frames_in("usual")
  })
}

test "a window replaces an end of a jam's film, and doesn't change the jam" with scenarios {
  (window, frames) = each(("--from 6000 --to 8000", 21), ("--to 7200", 3), ("--from 15050", 6))
  with_tool(() => {
    expect film_bays(two_jams, "--jam 1 {window}")
      == printed([pack_jam, "{frames} frames of 480x112 pixels, 161.3 kB each"])
  })
}

test "a jam's film that's refused prints nothing, and leaves the disk as it was" with scenarios {
  (options, refused) = each(
    ("--jam 3", refusal("there's no jam 3: the log has 2 jams at --depth 3")),
    ("--jam 1 --depth 4", refusal("there's no jam 1: the log has 0 jams at --depth 4")),
    ("--jam 1 --max-frames 85", too_long("86", "85", " Its jam is {pack_jam}.")),
    ("--jam 2 --max-frames 1 --from 0 --to 100", too_long("2", "1", " Its jam is {a_jam}.")),
    ("--jam 1 --to 6999", refusal("the film would end before it starts")),
    ("--jam 2 --from 7200", refusal("the film would end before it starts")),
  )

  with_tool(() => {
    expect film_bays(two_jams, options) == refused and not is_there("film")

    write_file("film/frame_000000.ppm", "an earlier film")
    expect film_bays(two_jams, "{options} --replace") == refused
    expect film_bays(two_jams, "--jam 1") == refusal(has_frames)
    expect frames_in("film") == [concat(["an earlier film"])]
  })
}

test "an open jam that's too long to film is refused with its line, and no entry" with scenarios {
  line = "1. A 1970-01-01T00:00:00.000Z to open, peak 1, waited 1000.000 s, no holder"
  with_tool(() => {
    expect film_bays("0 reserve A\n1000000 reserve PACK", "--jam 1 --depth 1")
      == too_long("10,011", "10,000", " Its jam is {line}.")
  })
}

fn shown_queue(frame: [u8], is_in_b: Bool) -> Int {
  labels = Image.of(frame).text(if is_in_b { right_bay } else { left_bay }, palette.ink)
  digits = labels.bytes.filter(byte => byte.is_digit())
  if digits.is_empty() { 0 } else { digits.to_int() else panic("a count is a number") }
}

test "a jam's frames show carts waiting until it clears, and reach its peak" (
  bursts: Bursts,
  choice: Size,
) with scenarios {
  // This squeezes the log into 9 ms, so that there can be a frame for each.
  visits = visits_of(bursts).map(visit => Visit { ..visit, time: visit.time % 9 })
  expected = model.jams(visits, 1)
  if expected.is_empty() { return }

  number = choice % expected.size + 1
  jam = expected[number - 1]
  with_tool(() => {
    log = log_with_carts(visits)
    listed = run_bays(log, "--list-jams 99 --depth 1").stdout
    line = listed.lines()[number - 1]
    film = film_bays(log, "--jam {number} --depth 1 --fps 1000 --fade 0")
    expect line == expected_line(number, jam) and film.stdout.lines()[0] == line

    var queues = frames_in("film").map(frame => shown_queue(frame, jam.is_in_b))
    last = queues.pop() else panic("a film has a frame")
    expect queues.all(queue => queue > 0) and (last == 0) == (jam.end is not none)
    expect (queues + [last]).max() == jam.peak and queues.sum() == jam.waited
  })
}

test "a jam's film is the start of the ordinary film that begins with it" (
  bursts: Bursts,
  choice: Size,
  fps: FewPerSecond,
  fade: ShortFade,
  from: Soon?,
  to: Soon?,
) with scenarios {
  visits = visits_of(bursts)
  expected = model.jams(visits, 1)
  if expected.is_empty() { return }

  number = choice % expected.size + 1
  jam = expected[number - 1]
  start = from else jam.start
  options = "--depth 1 --scale 8 --fps {fps} --fade {fade}"
  with_tool(() => {
    log = log_with_carts(visits)
    usual = run_bays(log, "{options} -o usual{window_options(start, to.map(time => time))}")
    var frames = frames_in("usual")
    if to is none and jam.end is some(end) {
      frames.truncate(max(((end - start) * fps).ceil_div(1000) + fade + 1, 0))
    }

    window = window_options(from.map(time => time), to.map(time => time))
    result = run_bays(log, "{options} -o film --jam {number}{window}")
    expect frames_in("film") == frames
    expect result.exit_code == if frames.is_empty() { 2 } else { usual.exit_code }
  })
}

// `--max-frames`, and the refusal of a film that's too long.
import server/scenarios { CommandResult, set_disk_fault, write_file }
import ../film { Settings }
import ../main { frames_in, has_frames, is_there, printed, refusal, render, too_long, with_tool }
import ../model { Soon, Visit, visits_of }
import ./bays { cart_visit, film_bays, run_bays }
import ./shifts { Bursts, ShortFade, in_utc, line_of, window_options }

const reset_clock = """
  2027-01-07T08:00:00Z reserve A c1
  2027-01-07T08:00:01Z hold A c1
  0 reserve PACK c2
  2027-01-07T08:00:02Z release A c1
  """

test "a stray stamp or a wide window is refused, and doesn't fill the disk" with scenarios {
  with_tool(() => {
    set_disk_fault(:full, optional: true)  // This stops a film that does run away.
    start = " Its first entry is line 3, at 1970-01-01T00:00:00.000Z."
    end = " Its last entry is line 4, at 2027-01-07T08:00:02.000Z."
    expect film_bays(reset_clock) == too_long("17,993,088,031", "10,000", start + end)
    expect film_bays(cart_visit, "--from 0 --to 1000000") == too_long("10,001", "10,000")
  })
}

test "a window leaves a stray stamp out" with scenarios {
  with_tool(() => {
    expect film_bays(reset_clock, "--from 2027-01-07T08:00:00Z")
      == printed(["31 frames of 480x112 pixels, 161.3 kB each"])
  })
}

test "a refusal names only the ends that the log decided, after the faulty lines" with scenarios {
  with_tool(() => {
    log = "9000 release PACK\n{cart_visit}0 hold PACK\n"
    reported = film_bays(log).stderr
    expect reported.lines().size == 2

    start = too_long("11", "1", " Its first entry is line 2, at 1970-01-01T00:00:01.000Z.")
    expect film_bays(log, "--max-frames 1 --to 2000")
      == CommandResult { ..start, stderr: reported + start.stderr }

    end = too_long("26", "1", " Its last entry is line 4, at 1970-01-01T00:00:01.500Z.")
    expect film_bays(log, "--max-frames 1 --from 0")
      == CommandResult { ..end, stderr: reported + end.stderr }
  })
}

test "the fade counts toward the limit, and a refused film doesn't replace the last"
    with scenarios {
  with_tool(() => {
    expect film_bays(cart_visit, "--max-frames 16")
      == printed(["16 frames of 480x112 pixels, 161.3 kB each"])
    earlier = frames_in("film")

    start = " Its first entry is line 1, at 1970-01-01T00:00:01.000Z."
    end = " Its last entry is line 3, at 1970-01-01T00:00:01.500Z."
    expect film_bays(cart_visit, "--max-frames 15 --replace") == too_long("16", "15", start + end)
    expect film_bays(cart_visit) == refusal(has_frames)
    expect frames_in("film") == earlier
  })
}

test "the limit is a whole number of at least 1" with scenarios {
  with_tool(() => {
    for limit in ["0", "-1", "1.5", "1e3", "10,000", "many", ""] {
      result = render("log -o film --to 1000 --max-frames={limit}")
      expect result.exit_code == 2 and result.stdout == "" and not is_there("film")
    }

    expect render("log -o film --to 1000 --max-frames=1").exit_code == 0
  })
}

// Where the model's film starts and ends, if the log decides that.
fn expected_ends(visits: [Visit], from: Soon?, to: Soon?) -> Text {
  faults = model.faults(visits)
  drawn = List
    .filled_by(visits.size, at => at)
    .filter(at => faults[at] is none or faults[at] == :already_held)
    .sorted_by(at => visits[at].time)
  var ends = ""
  for (which, option, found) in [("first", from, drawn.first()), ("last", to, drawn.last())] {
    if option is none and found is some(at) {
      ends.add(" Its {which} entry is line {at + 1}, at {in_utc(visits[at].time)}.")
    }
  }

  ends
}

test "a film is made whole at its limit, and one frame over it changes nothing on the disk" (
  bursts: Bursts,
  fade: ShortFade,
  from: Soon?,
  to: Soon?,
) with scenarios {
  visits = visits_of(bursts)
  length = model.film(visits, Settings {
    rate: 10_000,
    fade: u32(fade),
    max_frames: 10_000,
    from: from.map(time => time),
    to: to.map(time => time),
  }).size

  if length < 2 { return }

  log = visits.map(line_of).join("\n")
  window = window_options(from.map(time => time), to.map(time => time))
  options = "--scale 8 --fade {fade}{window}"
  with_tool(() => {
    made = run_bays(log, "{options} -o film")
    frames = frames_in("film")
    expect frames.size == length
    expect run_bays(log, "{options} -o exact --max-frames {length}") == made
    expect frames_in("exact") == frames

    write_file("film/frame_000000.ppm", "an earlier film")
    earlier = frames_in("film")
    refused = too_long("{length}", "{length - 1}", expected_ends(visits, from, to))
    for target in ["new/film", "film", "film --replace"] {
      expect run_bays(log, "{options} -o {target} --max-frames {length - 1}")
        == CommandResult { ..refused, stderr: made.stderr + refused.stderr }
    }

    expect frames_in("film") == earlier and not is_there("new")
  })
}

// `--list-jams`, which prints the worst jams.
import server/scenarios { CommandResult, run_command, start_command }
import ../main { is_there, printed, refusal, run_together, with_tool }
import ../model { Burst, Soon, Visit, coarsened, visits_of }
import ./bays { a_jam, cart_visit, film_bays, pack_jam, run_bays, two_jams }
import ./shifts { Few, expected_line, log_with_carts, stamp, window_options }

test "the worst jams are listed first, and keep their numbers in a window" with scenarios {
  with_tool(() => {
    expect run_bays(two_jams, "--list-jams 10") == printed([pack_jam, a_jam, "listed 2 of 2"])
    expect run_bays(two_jams, "--list-jams 1") == printed([pack_jam, "listed 1 of 2"])
    expect run_bays(two_jams, "--list-jams 1 --depth 1 --to 1000")
      == printed([a_jam, "listed 1 of 2"])
    expect run_bays(two_jams, "--list-jams 9 --from 6100 --to 6100")
      == printed([a_jam, "listed 1 of 1"])
  })
}

test "two waiting carts aren't a jam by default, and an empty log has none" with scenarios {
  log = each("0 reserve A\n0 reserve A\n9000 hold A", "")
  with_tool(() => expect run_bays(log, "--list-jams 10") == printed(["listed 0 of 0"]))
}

test "open jams are listed, after the faulty lines" with scenarios {
  log = """
    1000 reserve A c1
    1000 hold A c11200 reserve A c9
    4000 reserve PACK c4
    2000 reserve A c2
    2000 reserve A c3
    2500 hold A c2
    3000 hold PACK c7
    9000 release PACK c4
    """
  listed = printed([
    "1. A 1970-01-01T00:00:02.000Z to open, peak 2, waited 2.500 s, blocked 2.000 s by ? (line 2)",
    "2. PACK 1970-01-01T00:00:04.000Z to open, peak 1, waited 0.000 s, no holder",
    "listed 2 of 2",
  ])

  with_tool(() => {
    reported = film_bays(log).stderr
    expect reported.contains(run_together)
    expect run_bays(log, "--list-jams 10 --depth 1 --from 20000")
      == CommandResult { ..listed, exit_code: 1, stderr: reported }
  })
}

test "jams that tie are listed in the plan's order" with scenarios {
  log = """
    0 reserve PACK c1
    0 reserve A c2
    1000 hold PACK c1
    1000 reserve PACK c3
    1500 release PACK c1
    1500 hold PACK c3
    1500 hold A c2
    """
  both = "1970-01-01T00:00:00.000Z to 1970-01-01T00:00:01.500Z, peak 1, waited 1.500 s"
  with_tool(() => {
    expect run_bays(log, "--list-jams 10 --depth 1") == printed([
      "1. A {both}, no holder",
      "2. PACK {both}, blocked 0.500 s by c1 (line 3)",
      "listed 2 of 2",
    ])
  })
}

test "a jam that clears in a leap second ends at midnight" with scenarios {
  log = "2016-12-31T23:59:59.0001Z reserve A c1\n2016-12-31T23:59:60.5Z hold A c1\n"
  with_tool(() => {
    expect run_bays(log, "--list-jams 5 --depth 1") == printed([
      "1. A 2016-12-31T23:59:59.001Z to 2017-01-01T00:00:00.000Z, peak 1, waited 0.999 s, no holder",
      "listed 1 of 1",
    ])
  })
}

test "a listing ignores a film's options, and an ordinary film ignores the depth" with scenarios {
  with_tool(() => {
    expect run_bays(two_jams, "--list-jams 10 --max-frames 1 --scale 16000 --fps 0.001 --fade 0")
      == run_bays(two_jams, "--list-jams 10")
    expect film_bays(cart_visit, "--depth 1")
      == printed(["16 frames of 480x112 pixels, 161.3 kB each"])
  })
}

test "a listing is refused with a film's folder or jam, or a backward window" with scenarios {
  with_tool(() => {
    for option in ["--out film", "--replace", "--jam 1"] {
      expect run_bays(two_jams, "--list-jams 1 {option}")
        == refusal("--list-jams can't be used with --out, --replace or --jam (see --help)")
    }

    expect run_bays(two_jams, "--list-jams 1 --from 1001 --to 1000")
      == refusal("--to is before --from")
    expect run_command(each("plan log", "plan log --jam 1"))
      == refusal("--out is needed (see --help)")
    expect not is_there("film")
  })
}

test "a listing can't be marked" with scenarios {
  with_tool(() => {
    expect run_bays(two_jams, "--list-jams 10 --mark-jams")
      == refusal("--list-jams can't be used with --mark-jams (see --help)")
  })
}

test "each number about jams is a whole number of at least 1" with scenarios {
  with_tool(() => {
    for option in ["--list-jams", "--list-jams 1 --depth", "-o film --to 7000 --scale 8 --jam"] {
      for number in ["0", "-1", "1.5", "1e3", "1,000", "many", ""] {
        result = run_bays(two_jams, "{option}={number}")
        expect result.exit_code == 2 and result.stdout == "" and not is_there("film")
      }

      expect run_bays(two_jams, "{option}=1").exit_code == 0
    }
  })
}

test "a list that can't be printed is an error" with scenarios {
  with_tool(() => {
    process = start_command("plan log --list-jams 1")
    process.close_output()
    expect process.wait_for_exit(10s) == 3
  })
}

test "the list matches the model" (
  bursts: List<Burst>,
  most: Few,
  depth: Few,
  from: Soon?,
  to: Soon?,
) with scenarios {
  visits = coarsened(visits_of(bursts), each(1, 50))
  var lines = List<Text>()
  for at, jam in model.jams(visits, depth) {
    if (jam.end else 400) >= (from else 0) and jam.start <= (to else 400) {
      lines.push(expected_line(at + 1, jam))
    }
  }

  with_tool(() => {
    log = log_with_carts(visits)
    window = window_options(from.map(time => time), to.map(time => time))
    result = run_bays(log, "--list-jams {most} --depth {depth}{window}")
    if (to else 400) < (from else 0) {
      expect result == refusal("--to is before --from")
    } else {
      shown = lines.first_items(most)
      faults = model.faults(visits).count(fault => fault is not none)
      expect result.stdout == printed(shown + ["listed {shown.size} of {lines.size}"]).stdout
      expect result.stderr.lines().size == faults and result.exit_code == min(faults, 1)
    }
  })
}

test "making a comment of each line that isn't drawn changes no jam" (bursts: List<Burst>)
    with scenarios {
  visits = coarsened(visits_of(bursts), 50)
  with_tool(() => {
    written = log_with_carts(visits + [Visit { is_in_b: true, action: :release, time: 400 }])
    unreadable = "{stamp(900)} reserve C\n{stamp(900)} rese"
    faulty = run_bays(written + unreadable, "--list-jams 999 --depth 1")

    var struck = ""
    for at, line in written.lines() {
      report = faulty.stderr.lines().first_where(each => each.contains(" line {at + 1}: "))
      struck.add(if report?.contains("(not drawn)") else false { "#\n" } else { "{line}\n" })
    }

    sound = run_bays(struck, "--list-jams 999 --depth 1")
    expect sound.stdout == faulty.stdout and not sound.stderr.contains("(not drawn)")
  })
}

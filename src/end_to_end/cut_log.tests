// A log that was copied too early, and ends partway through a line.
import server/scenarios { CommandResult, write_file }
import ../main { frames_in, printed, render, run_on, with_tool }
import ../zone { Action }

const alike_names = "floor 8 4\nzone Z1 0 0 4 4\nzone Z12 4 0 4 4\n"
const both_held = "0 reserve Z1 c1\n0 hold Z1 c1\n0 reserve Z12 c2\n0 hold Z12 c2\n"

const cut_short: Text = "the line may be cut short, since the log ends at a zone's name "
  + "that begins a longer one (not drawn)"

test "a log that's cut inside a zone's name doesn't free another zone" with scenarios {
  with_tool(() => {
    log = both_held + "500 release Z1"
    expect run_on(alike_names, log, "--out film --scale 8") == CommandResult {
      ..printed(["11 frames of 480x112 pixels, 161.3 kB each"]),
      exit_code: 1,
      stderr: "log: line 5: {cut_short}: 500 release Z1\n",
    }
  })
}

test "a last line is drawn if its zone's name has to be whole" with scenarios {
  zone = each("Z1\n", "Z1\r", "Z1 ", "Z1\t", "Z1 Z1", "Z12")
  with_tool(() => {
    expect run_on(alike_names, both_held + "500 release {zone}", "--out film --scale 8")
      == printed(["16 frames of 480x112 pixels, 161.3 kB each"])
  })
}

test "a line that may be cut short is in no jam" with scenarios {
  with_tool(() => {
    log = both_held + "1000 reserve Z1 c3\n2000 reserve Z1 c4\n3000 release Z12 c2\n4000 reserve Z1"
    listed = printed([
      "1. Z1 1970-01-01T00:00:01.000Z to open, peak 2, waited 3.000 s, blocked 2.000 s by c1 (line 2)",
      "listed 1 of 1",
    ])

    expect run_on(alike_names, log, "--list-jams 10 --depth 2") == CommandResult {
      ..listed,
      exit_code: 1,
      stderr: "log: line 8: {cut_short}: 4000 reserve Z1\n",
    }
  })
}

test "a line that may be cut short gets no other report, and an unreadable one keeps its own"
    with scenarios {
  (line, report) = each(
    ("500 release Z1", cut_short),
    ("500 free Z1", "the action isn't reserve, hold or release (not drawn)"),
    ("500 release Z", "the floor plan has no such zone (not drawn)"),
  )

  with_tool(() => {
    expect run_on(alike_names, line, "--list-jams 1").stderr == "log: line 1: {report}: {line}\n"
  })
}

test "wherever a log is cut, its last line is drawn as it was written, or else reported"
    with scenarios {
  names: List<Text> = ["Z12", "Z1", "Z123", "Z2", "Z2é", "AZ1", "z"]
  (zone, action) = (each(names), each(Action.all))
  rest = each("\n", "\r\n", " c1\n")
  var floor = "floor 28 4\n", earlier = ""
  for at, name in names {
    floor.add("zone {name} {4 * at} 0 4 4\n")
    earlier.add("0 reserve {name}\n0 reserve {name}\n")
    if action == :release { earlier.add("0 hold {name}\n") }
  }

  entry = "5 {action.name} {zone}"
  line = entry + rest
  is_ambiguous = ["Z1", "Z12", "Z2"].has(zone)
  with_tool(() => {
    write_file("plan", floor)
    write_file("without", earlier)
    write_file("whole", earlier + line)
    for log in ["without", "whole"] {
      expect render("{log} -o {log}-film --from 5 --to 5").exit_code == 0
    }

    expect frames_in("whole-film") != frames_in("without-film")
    for length in 1..line.size {
      write_file("cut", concat([earlier, line.bytes[..length]]))
      result = render("cut -o film --from 5 --to 5 --replace")
      is_drawn = length > entry.size or length == entry.size and not is_ambiguous
      expect frames_in("film") == frames_in(if is_drawn { "whole-film" } else { "without-film" })
      reports = if is_drawn { 0 } else { 1 }
      expect result.stderr.lines().size == reports and result.exit_code == reports
    }
  })
}

// Reading the inputs: line endings, remarks, faulty lines and lines that are run together.
import server/scenarios { CommandResult, run_command, write_file }
import ../main { frames_in, is_there, printed, refusal, render, run_on, run_together, with_tool }
import ../samples { one_visit, two_zones_text }
import ./bays { cart_visit, film_bays }

test "input that can't be used writes nothing" with scenarios {
  with_tool(() => {
    write_file("empty", "")
    expect render("missing -o film") == refusal("\"missing\": no such file or folder")
    expect render("empty -o film") == refusal("the log has no entry that can be drawn")
    expect run_command("log plan -o film")
      == refusal("log: line 1: a plan begins with `floor WIDTH HEIGHT`, each from 1 to 2000")
    expect run_command("plan log -o film --scale 2000")
      == refusal("at this --scale the floor is over 16000 pixels across")
    for option in ["--fps 0", "--fps 1000.001", "--fade -1", "--scale 7"] {
      expect run_command("plan log -o film {option}").exit_code == 2
    }

    expect frames_in("film") == []
  })
}

test "a plan whose zones overlap, or a log with nothing to draw, makes no folder" with scenarios {
  with_tool(() => {
    overlapping = "floor 8 4\nzone A 0 0 5 4\nzone PACK 4 0 4 4\n"
    expect run_on(overlapping, cart_visit, "--out film --scale 8")
      == refusal("plan: line 3: this zone overlaps an earlier one")

    report =
      "log: line 1: hold would take the zone's queue below zero (not drawn): 1000 hold A c1\n"
    refused = refusal("the log has no entry that can be drawn")
    expect film_bays("1000 hold A c1\n")
      == CommandResult { ..refused, stderr: report + refused.stderr }
    expect not is_there("film")
  })
}

test "a log may be out of order, and mix the ways to write a time" with scenarios {
  log = "2027-01-07T09:00:01+01:00 release A c1\r\n2027-01-07T08:00:00Z reserve A c1\r\n"
    + "1799308800100 hold A c1\r\n"
  with_tool(() => {
    expect film_bays(log, "--fps 29.97 --fade 0")
      == printed(["31 frames of 480x112 pixels, 161.3 kB each"])
  })
}

test "faulty lines are reported, and change no byte of the film" with scenarios {
  with_tool(() => {
    write_file("faulty", "9000 release B cart-2\n\n{one_visit}1300 hold A\n1400 rele")
    result = render("faulty -o with")
    expect result.exit_code == 1
    expect result.stderr.lines() == [
      "faulty: line 1: release of a zone that nobody holds (not drawn): 9000 release B cart-2",
      "faulty: line 6: hold would take the zone's queue below zero (not drawn): 1300 hold A",
      "faulty: line 7: expected TIME ACTION ZONE (not drawn): 1400 rele",
    ]

    expect render("log -o without").exit_code == 0
    expect frames_in("with") == frames_in("without")
  })
}

test "a second hold is reported, and drawn" with scenarios {
  with_tool(() => {
    write_file("twice", "0 reserve A\n0 reserve A\n0 hold A\n0 hold A\n")
    expect render("twice -o film").stderr
      == "twice: line 4: hold of a zone that is already held (drawn): 0 hold A\n"
  })
}

test "a film that ends on a second hold has all of its fade" with scenarios {
  with_tool(() => {
    expect film_bays("0 reserve A c1\n0 reserve A c2\n100 hold A c1\n500 hold A c2\n")
      == CommandResult {
        ..printed(["16 frames of 480x112 pixels, 161.3 kB each"]),
        exit_code: 1,
        stderr: "log: line 4: hold of a zone that is already held (drawn): 500 hold A c2\n",
      }
  })
}

test "no bytes in a comment, or after a zone, change the film" (bytes: List<u8>) with scenarios {
  remark = bytes.filter(byte => byte != '\n' and byte != '\r')
  spaced = " {remark.words().map(word => word.utf8_lossy()).join(" ")} "
  seems_run_together = ["reserve", "hold", "release"].any(action => {
    spaced.contains(" {action} A ") or spaced.contains(" {action} B ")
  })

  with_tool(() => {
    write_file("log", "0 reserve A\n")
    expect render("log -o plain --to 0").exit_code == 0

    write_file("plan", concat(["#", remark, "\n{two_zones_text} # ", remark]))
    write_file("log", concat(["#", remark, "\n0 reserve A ", remark]))
    expect render("log -o remarked --to 0").exit_code == if seems_run_together { 1 } else { 0 }
    expect frames_in("remarked") == frames_in("plain")
  })
}

test "a log whose lines end in a carriage return is read to its end" with scenarios {
  with_tool(() => {
    write_file("log", one_visit.replace("\n", "\r"))
    expect render("log -o film") == printed(["7 frames of 480x128 pixels, 184.3 kB each"])
  })
}

test "a byte-order mark at the start of a file is skipped" with scenarios {
  with_tool(() => {
    write_file("plan", concat([[0xef, 0xbb, 0xbf], two_zones_text]))
    write_file("log", concat([[0xef, 0xbb, 0xbf], one_visit]))
    expect render("log -o film") == printed(["7 frames of 480x128 pixels, 184.3 kB each"])
  })
}

// The last is what CR LF becomes when it's converted again.
table Ending | text: Str {
  lf         | "\n"
  cr_lf      | "\r\n"
  cr         | "\r"
  cr_cr_lf   | "\r\r\n"
}

fn with_endings(text: Str, endings: [Ending]) -> Text {
  var ended = ""
  for at, line in text.lines() { ended.add(line + endings[at].text) }
  ended
}

test "any mix of line endings gives the same film and reports" (endings: [Ending; 5])
    with scenarios {
  log = "# Day shift\n1000 reserve A cart-1\n1000 release B\n1100 hold A\n1100 rele\n"
  with_tool(() => {
    write_file("log", log)
    expected = render("log -o usual")
    expect expected.stderr.lines().size == 2

    write_file("plan", with_endings(two_zones_text, endings))
    write_file("log", with_endings(log, endings))
    expect render("log -o mixed") == expected
    expect frames_in("mixed") == frames_in("usual")
  })
}

test "an entry that's run into the line before it is reported, and isn't drawn" with scenarios {
  with_tool(() => {
    expect film_bays("1000 reserve A cart-1\n1100 hold A cart-11500 release A cart-1\n")
      == CommandResult {
        ..printed(["12 frames of 480x112 pixels, 161.3 kB each"]),
        exit_code: 1,
        stderr: "log: line 2: {run_together}: 1100 hold A cart-11500 release A cart-1\n",
      }

    joined = frames_in("film")
    expect film_bays("1000 reserve A\n1100 hold A\n", "--replace").exit_code == 0
    expect frames_in("film") == joined
  })
}

test "a run-together line's first entry still gets its own report" with scenarios {
  with_tool(() => {
    line = "1600 release PACK c21700 reserve PACK c21800 hold PACK c2"
    expect film_bays(cart_visit + line).stderr.lines() == [
      "log: line 4: release of a zone that nobody holds (not drawn): {line}",
      "log: line 4: {run_together}: {line}",
    ]
  })
}

test "a comment, or a remark that only mentions an action, isn't reported" with scenarios {
  log = """
    1000 reserve A cart-1 on hold
    1100 hold A cart-1 will release soon A
    # 1200 hold A cart-21300 release A cart-2
    1500 release A cart-1
    """
  with_tool(() => {
    expect film_bays(log) == printed(["16 frames of 480x112 pixels, 161.3 kB each"])
  })
}

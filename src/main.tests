// These tests run the real main on a simulated machine.
import server/scenarios {
  CommandResult, check_concurrent, read_file, read_file_bytes, run_command, set_disk_fault,
  write_file,
}
import ./palette
import ./samples { two_zones_text }

const one_visit = "1000 reserve A\n1100 hold A\n1250 release A\n"

fn with_tool(scene: fn()) {
  scenarios.run(
    main,
    autostart: false,
    files: [("plan", two_zones_text), ("log", one_visit)],
    scene,
  )
}

fn render(arguments: Str) -> CommandResult { run_command("plan {arguments} --scale 8 --fade 3") }

fn frames_in(folder: Str) -> List<List<u8>> {
  var frames = List<List<u8>>()
  while read_file_bytes("{folder}/frame_{frames.size.zero_pad(6)}.ppm") is some(frame) {
    frames.push(frame)
  }

  frames
}

// The floor is centered in 480 pixels, below a bar of 40.
fn is_zone_a_dark(frame: [u8]) -> Bool {
  pixels = frame.strip_prefix("P6\n480 128\n255\n") else panic("the frame has another header")
  at = ((40 + 32) * 480 + 192 + 24) * 3
  dark = palette.glow(0)
  pixels[at..at + 3] == [dark.r, dark.g, dark.b]
}

test "a film's last frame is the first in which the released zone is dark" with scenarios {
  with_tool(() => {
    expect render("log -o film")
      == CommandResult { stdout: "7 frames of 480x128 pixels, 184.3 kB each\n" }
    expect frames_in("film").map(is_zone_a_dark) == [false, false, false, false, false, false, true]
  })
}

test "the frame rate may have a fraction" with scenarios {
  with_tool(() => expect render("log -o film --fps 4.5").stdout.starts_with("6 frames"))
}

test "a window has the same frames as that part of the whole film" with scenarios {
  with_tool(() => {
    expect render("log -o whole").exit_code == 0
    expect render("log -o part --from 1400 --to 1970-01-01T00:00:01.550Z").exit_code == 0
    expect frames_in("part") == frames_in("whole")[4..6]
    expect render("log -o none --to 999") == refusal("the film would end before it starts")
    expect render("log -o none --from noon")
      == refusal("--from: the time is neither an RFC 3339 timestamp nor whole milliseconds")
  })
}

test "a later jam changes no byte of the frames before it" with scenarios {
  with_tool(() => {
    write_file("longer", "1601 reserve A\n".repeat(40) + one_visit)
    expect render("log -o short").exit_code == 0
    expect render("longer -o long").exit_code == 0
    expect frames_in("long")[..7] == frames_in("short")
    expect not is_zone_a_dark(frames_in("long")[7])
  })
}

test "faulty lines are reported, and change no byte of the film" with scenarios {
  with_tool(() => {
    write_file("faulty", "9000 release B cart-2\n\n{one_visit}1300 hold A\n1400 rele")
    result = render("faulty -o with")
    expect result.exit_code == 1
    expect result.stderr.lines() == [
      "faulty: line 1: release of a zone that nobody holds (not drawn): 9000 release B cart-2",
      "faulty: line 6: hold would take the zone's queue below zero (not drawn): 1300 hold A",
      "faulty: line 7: expected TIME ACTION ZONE (not drawn): 1400 rele",
    ]

    expect render("log -o without").exit_code == 0
    expect frames_in("with") == frames_in("without")
  })
}

test "a second hold is reported, and drawn" with scenarios {
  with_tool(() => {
    write_file("twice", "0 reserve A\n0 reserve A\n0 hold A\n0 hold A\n")
    expect render("twice -o film").stderr
      == "twice: line 4: hold of a zone that is already held (drawn): 0 hold A\n"
  })
}

fn refusal(message: Str) -> CommandResult {
  CommandResult { exit_code: 2, stderr: "zone-film: {message}\n" }
}

test "input that can't be used writes nothing" with scenarios {
  with_tool(() => {
    write_file("empty", "")
    expect render("missing -o film") == refusal("\"missing\": no such file or folder")
    expect render("empty -o film") == refusal("the log has no entry that can be drawn")
    expect run_command("log plan -o film")
      == refusal("log: line 1: a plan begins with `floor WIDTH HEIGHT`, each from 1 to 2000")
    expect run_command("plan log -o film --scale 2000")
      == refusal("at this --scale the floor is over 16000 pixels across")
    for option in ["--fps 0", "--fps 1000.001", "--fade -1", "--scale 7"] {
      expect run_command("plan log -o film {option}").exit_code == 2
    }

    expect frames_in("film") == []
  })
}

test "a full disk is an error" with scenarios {
  with_tool(() => {
    set_disk_fault(:full)
    result = render("log -o film")
    expect result.exit_code == 3
    expect result.stderr.starts_with("zone-film: the film is incomplete: ")
  })
}

test "an earlier film is kept, unless it's to be replaced" with scenarios {
  with_tool(() => {
    expect render("log -o film").exit_code == 0
    earlier = frames_in("film")
    expect render("log -o film --fps 1")
      == refusal("the folder already has frames: choose another, or add --replace")
    expect render("missing -o film --replace").exit_code == 2
    expect frames_in("film") == earlier

    others = ["notes.txt", "frame_1.ppm", "000001", "frame_000001.ppm.bak"]
    for name in others { write_file("film/{name}", "mine") }
    expect render("log -o film --to 1100 --replace").exit_code == 0
    expect frames_in("film") == earlier[..2]
    expect read_file_bytes("film/frame_000006.ppm") is none
    for name in others { expect read_file("film/{name}") == "mine" }
  })
}

test "two runs at once don't mix their frames" with scenarios {
  command = "plan log -o film --scale 8 {each("", "--replace")}"
  with_tool(() => check_concurrent("{command} --to 1100", "{command} --from 1200 --to 1200"))
}

// An ordinary film: its length, its window, and what its frames show.
import server/scenarios { run_command, write_file }
import ../canvas { Rect }
import ../film { Settings }
import ../main { expect_to_show, frames_in, printed, refusal, render, run_on, with_tool }
import ../model { Burst, Soon, Visit, visits_of }
import ../palette
import ../samples { one_visit }
import ../viewer { Image }
import ../zone { Fault }
import ./bays { cart_visit, film_bays, left_bay, right_bay, run_bays }
import ./shifts { Bursts, FewPerSecond, ShortFade, line_of, window_options }

// The floor is centered in 480 pixels, below a bar of 40.
fn is_zone_a_dark(frame: [u8]) -> Bool {
  pixels = frame.strip_prefix("P6\n480 128\n255\n") else panic("the frame has another header")
  at = ((40 + 32) * 480 + 192 + 24) * 3
  dark = palette.glow(0)
  pixels[at..at + 3] == [dark.r, dark.g, dark.b]
}

test "a film's last frame is the first in which the released zone is dark" with scenarios {
  with_tool(() => {
    expect render("log -o film") == printed(["7 frames of 480x128 pixels, 184.3 kB each"])
    expect frames_in("film").map(is_zone_a_dark) == [false, false, false, false, false, false, true]
  })
}

test "the frame rate may have a fraction" with scenarios {
  with_tool(() => expect render("log -o film --fps 4.5").stdout.starts_with("6 frames"))
}

test "without options, a film fits a screen, at 10 frames a second and 10 to a fade"
    with scenarios {
  with_tool(() => {
    write_file("strip", "floor 100 1\nzone A 0 0 1 1")
    expect run_command("strip log -o film")
      == printed(["14 frames of 1200x92 pixels, 331.2 kB each"])
  })
}

test "a window has the same frames as that part of the whole film" with scenarios {
  with_tool(() => {
    expect render("log -o whole").exit_code == 0
    expect render("log -o part --from 1400 --to 1970-01-01T00:00:01.550Z").exit_code == 0
    expect frames_in("part") == frames_in("whole")[4..6]
    expect render("log -o none --to 999") == refusal("the film would end before it starts")
    expect render("log -o none --from noon")
      == refusal("--from: the time is neither an RFC 3339 timestamp nor whole milliseconds")
  })
}

test "a window of one moment is one frame, at the scale that fills a screen" with scenarios {
  with_tool(() => {
    expect run_bays(cart_visit, "--out film --to 1000")
      == printed(["1 frame of 1280x720 pixels, 2.8 MB each"])
  })
}

test "a later jam changes no byte of the frames before it" with scenarios {
  with_tool(() => {
    write_file("longer", "1601 reserve A\n".repeat(40) + one_visit)
    expect render("log -o short").exit_code == 0
    expect render("longer -o long").exit_code == 0
    expect frames_in("long")[..7] == frames_in("short")
    expect not is_zone_a_dark(frames_in("long")[7])
  })
}

test "a zone's number can't be taken for its queue" with scenarios {
  with_tool(() => {
    plan = "floor 8 4\nzone 7 0 0 1 1\nzone 8 2 0 1 1\nzone 30 4 0 4 4\n"
    zones = List.filled(12, 7) + List.filled(7, 8) + List.filled(2, 30)
    log = List.filled_by(21, at => "0 reserve {zones[at]} c{at + 1}\n").join("")
    expect run_on(plan, log, "--out numbers --scale 16 --to 0")
      == printed(["1 frame of 480x144 pixels, 207.4 kB each"])

    image = Image.of(frames_in("numbers")[0])
    places = [Rect.at(176, 40, 16, 16), Rect.at(208, 40, 16, 16), Rect.at(240, 40, 64, 64)]
    expect places.map(place => image.text(place, palette.ink)) == ["", "7", "#30 || 2"]
  })
}

test "lists and reports keep a numbered zone's plain name" with scenarios {
  with_tool(() => {
    plan = "floor 1 1\nzone 7 0 0 1 1\n"
    result = run_on(plan, "0 reserve 7\n0 release 7\n", "--list-jams 1 --depth 1")
    expect result.stdout.starts_with("1. 7 1970") and result.stderr.ends_with(": 0 release 7\n")
  })
}

table wording(fault: Fault) -> Str {
  :nobody_holds => "release of a zone that nobody holds (not drawn)"
  :empty_queue  => "hold would take the zone's queue below zero (not drawn)"
  :already_held => "hold of a zone that is already held (drawn)"
}

// Compares all that a reviewer gets from the real command with the model.
fn expect_the_models_film(visits: [Visit], fps: Int, fade: u32, from: Soon?, to: Soon?) {
  log = "# Day shift\n" + visits.map(line_of).join("\n")
  window = window_options(from.map(time => time), to.map(time => time))
  result = film_bays(log, "--fps {fps} --fade {fade}{window}")

  var reports = List<Text>()
  for at, found in model.faults(visits) {
    fault = found else continue
    reports.push("log: line {at + 2}: {wording(fault)}: {line_of(visits[at])}")
  }

  scenes = model.film(visits, Settings {
    rate: fps * 1000,
    fade,
    max_frames: 10_000,
    from: from.map(time => time),
    to: to.map(time => time),
  })

  expect result.stderr.lines()
      .filter(line => not line.starts_with("zone-film: "))
      .map(line => copy line)
    == reports
  expect result.exit_code == if scenes.is_empty() { 2 } else if reports.is_empty() { 0 } else { 1 }

  frames = frames_in("film")
  expect frames.size == scenes.size
  for number, scene in scenes {
    image = Image.of(frames[number])
    seconds = "{(scene.time / 1000).zero_pad(2)}.{(scene.time % 1000).zero_pad(3)}"
    expect image.text(Rect.at(0, 0, 480, 40), palette.ink) == "2027-01-07 08:15:{seconds} UTC"
    expect_to_show(image, left_bay, "A", scene.zones[0])
    expect_to_show(image, right_bay, "PACK", scene.zones[1])
  }
}

test "the saved frames show a jam build and clear" with scenarios {
  jam = [
    Burst { visit: Visit { is_in_b: false, action: :reserve, time: 0 }, copies: 4 },
    Burst { visit: Visit { is_in_b: true, action: :reserve, time: 1 }, copies: 1 },
    Burst { visit: Visit { is_in_b: false, action: :hold, time: 100 }, copies: 1 },
    Burst { visit: Visit { is_in_b: true, action: :hold, time: 101 }, copies: 2 },
    Burst { visit: Visit { is_in_b: false, action: :release, time: 200 }, copies: 2 },
    Burst { visit: Visit { is_in_b: false, action: :hold, time: 301 }, copies: 2 },
  ]

  with_tool(() => expect_the_models_film(visits_of(jam), 10, 3, none, none))
}

test "the saved frames and the reports match the model" (
  bursts: Bursts,
  fps: FewPerSecond,
  fade: ShortFade,
  from: Soon?,
  to: Soon?,
) with scenarios {
  with_tool(() => expect_the_models_film(visits_of(bursts), fps, u32(fade), from, to))
}

// Runs the real main on a simulated machine, and reads back what it did. The tests that use these
// helpers are in end_to_end/, which has a file for each subject.
import server/scenarios { CommandResult, main_host, read_file_bytes, run_command, write_file }
import ./canvas { Rect }
import ./film { Look }
import ./palette
import ./samples { one_visit, two_zones_text }
import ./viewer { Image }

// The machine starts with two files, `plan` and `log`.
pub fn with_tool(scene: fn()) {
  scenarios.run(
    main,
    autostart: false,
    files: [("plan", two_zones_text), ("log", one_visit)],
    scene,
  )
}

// Replaces both files first.
pub fn run_on(plan: [u8], log: [u8], options: Str) -> CommandResult {
  write_file("plan", plan)
  write_file("log", log)
  run_command("plan log {options}")
}

// Makes a small, short film of `plan`. The arguments begin with the log.
pub fn render(arguments: Str) -> CommandResult {
  run_command("plan {arguments} --scale 8 --fade 3")
}

pub fn printed(lines: [Text]) -> CommandResult { CommandResult { stdout: lines.join("\n") + "\n" } }

pub fn refusal(message: Str) -> CommandResult {
  CommandResult { exit_code: 2, stderr: "zone-film: {message}\n" }
}

pub const run_together =
  "entries seem run together (only the first is read, and the rest is not drawn)"

pub const has_frames = "the folder already has frames: choose another, or add --replace"

pub fn too_long(frames: Str, limit: Str, ends: Str = "") -> CommandResult {
  advice = "Narrow it with --from and --to, or raise --max-frames."
  refusal("the film would have {frames} frames, and the limit is {limit}.{ends} {advice}")
}

pub fn frames_in(folder: Str) -> List<List<u8>> {
  var frames = List<List<u8>>()
  while read_file_bytes("{folder}/frame_{frames.size.zero_pad(6)}.ppm") is some(frame) {
    frames.push(frame)
  }

  frames
}

pub fn is_there(path: Path) -> Bool {
  main_host().run_function(() => io.exists(path) catch e { panic("{e}") })
}

pub fn expect_to_show(image: Image, zone: Rect, name: Str, look: Look) {
  expect image.color_at(zone.left + zone.width() / 2, zone.top + zone.height() / 2)
    == palette.glow(look.glow)
  expect image.color_at(zone.left, zone.top)
    == if look.is_held {
      palette.held
    } else if look.queue > 0 {
      palette.reserved
    } else {
      palette.free
    }

  labels = image.text(zone, palette.ink).bytes.filter(byte => byte.is_letter() or byte.is_digit())
  expect labels == (if look.queue > 0 { "{name}{look.queue}" } else { "{name}" }).bytes
}

// The command's options, and what they ask of a film.
import cli
import ./count { Count }
import ./failure { Failure }
import ./film { Settings }
import ./floor { Scale }
import ./glow { FadeFrames }
import ./timing { Millis }
import ./zone_log { Misprint }

pub type FramesPerSecond = Decimal(3) where 0 < it <= 1000, "must be from 0.001 to 1000"

// Replays a traffic controller's zone log as numbered PPM frames.
pub data Options {
  plan: cli.File,
  log: cli.File,
  out: cli.File?,              // the folder for the frames (required for a film)
  fps: FramesPerSecond = 10,   // frames for each second of the log
  fade: FadeFrames = 10,       // frames that a released zone takes to go dark
  from: Text?,                 // the first frame's time, written as in the log
  to: Text?,                   // the time at which to stop
  max_frames: Count = 10_000,  // refuse a film that has more frames than this
  scale: Scale?,               // pixels across each cell of the plan
  replace: Bool,               // remove an earlier film's frames from the folder
  list_jams: Count?,           // print the N worst jams, and make no film
  jam: Count?,                 // film the jam that has this number in the list
  mark_jams: Bool,             // put a magenta band in each zone that's in a jam
  depth: Count = 3,            // the queue that a jam has to reach
}
  where list_jams is none or not mark_jams, "--list-jams can't be used with --mark-jams",
    list_jams is none or out is none and not replace and jam is none,
    "--list-jams can't be used with --out, --replace or --jam"

Options is cli.Cli {
  plan as "PLAN", log as "LOG", out as "-o --out FOLDER", from as "--from TIME", to as "--to TIME"
}

// The times of --from and --to.
pub fn Options.window(self) -> (Millis?, Millis?) {
  (time_option("--from", @from), time_option("--to", @to))
}

pub fn Options.film_settings(self) -> Settings {
  (from, to) = @window()
  Settings {
    rate: @fps.units,
    fade: @fade,
    max_frames: @max_frames,
    from,
    to,
    mark_depth: if @mark_jams { @depth } else { none },
  }
}

fn time_option(name: Str, value: Text?) -> Millis? {
  word = try value
  stamp =
    zone_log.parse_stamp(word) else fail Failure.bad_input("{name}: {Misprint.bad_time.message}")
  stamp.time
}

test "a window's time rounds up, as a stamp does" {
  expect time_option("--from", "1970-01-01T00:00:01.3991Z") == 1400
}

// zone-film PLAN LOG --out FOLDER [--jam N] [--mark-jams]
// zone-film PLAN LOG --list-jams N
//
// These are the command's steps, from top to bottom. The work on files is in files/, as parts of
// this module, since it's the only one that package.stet lets use them.
import cli
import io
import system
import unix { FileInfo }
import ./command_line { Options }
import ./count { Count }
import ./failure { Failure }
import ./film { Film, NoFilm, TooLong }
import ./frame_names { frame_name, is_frame_name }
import ./jams { Jam }
import ./listing
import ./messages
import ./picture { Painter }
import ./plan { Plan }
import ./reports
import ./text_file { TextFile }
import ./zone_log { Entry, ZoneLog }

part files/causes, files/destination, files/inputs, files/saving

fn main() -> u8 {
  // So the claims of `run` cover all that the program does to files.
  claim never uses files except [run]

  options = cli.read<Options>("zone-film") catch e { return cli.report(e) }
  has_reports = run(options) catch failure {
    return match failure {
      :bad_input(message) => report_error(2, message)
      :refused_input(path, error) =>
        report_error(2, messages.refused_input(path, error, options.out))
      :write_failed(message) => report_error(3, message)
    }
  }

  if has_reports { 1 } else { 0 }
}

// Returns whether any of the log's lines were reported.
fn run(options: Options) -> Bool {
  // No frame is written until there's been a line on standard error for each report.
  claim before write_film(_, _, _, _, _) {
    last reports.list(_, _) returned listed and io.print_error.calls.size == listed.size
  }

  claim if succeeds {
    last reports.list(_, _) returned listed and result == (listed.size > 0)
  }

  // Files are only changed by write_film, and it gets the options that were given.
  claim before write_film(_, _, destination, given, _) {
    given == options and options.out is some(out) and destination.path == out.path()
  }

  claim never uses files except [files.read, io.Folder.open_to_edit, write_film]

  // No run saves more frames than it may, and a film that's too long never gets near the disk.
  claim io.Folder.save.calls.size <= options.max_frames
  claim before write_film(movie, _, _, _, _) { movie.frame_count <= options.max_frames }

  // Jams are only marked when that's asked for, and at the depth that a listing would use.
  claim before write_film(movie, _, _, _, _) {
    if options.mark_jams { movie.mark_depth == options.depth } else { movie.mark_depth is none }
  }

  // So a listing changes no file.
  claim if options.list_jams is not none { write_film never called }

  if options.list_jams is some(most) { return list_jams(options, most) }

  out = options.out else fail Failure.bad_input("--out is needed (see --help)")
  make_film(options, Destination(out.path()))
}

fn list_jams(options: Options, most: Count) -> Bool {
  (from, to) = options.window()
  if from is some(first) and to is some(last) and last < first {
    fail Failure.bad_input("--to is before --from")
  }

  floor_plan = read_plan(options.plan)
  log = read_log(options.log, floor_plan)
  has_reports = print_reports(options.log, log, floor_plan)
  ranked = jams.ranked(log.entries, floor_plan.zones.size, options.depth)
  io.write_stdout(listing.text(ranked, most, from, to, floor_plan, log.file)) catch e {
    fail Failure.write_failed("the list wasn't printed: {e}")
  }

  has_reports
}

fn make_film(options: Options, take destination: Destination) -> Bool {
  var settings = options.film_settings()
  floor_plan = read_plan(options.plan)
  scale = options.scale else picture.fitting_scale(floor_plan)
  painter = Painter.new(floor_plan, scale, has_jam_key: options.mark_jams) catch _ {
    fail Failure.bad_input(
      "at this --scale the floor is over {picture.max_floor_side} pixels across"
    )
  }

  log = read_log(options.log, floor_plan)
  has_reports = print_reports(options.log, log, floor_plan)
  var jam_line: Text? = none
  if options.jam is some(number) {
    jam = find_jam(number, log.entries, floor_plan.zones.size, options.depth)
    settings = settings.for_jam(jam)
    jam_line = listing.line(number, jam, floor_plan, log.file)
  }

  var movie = Film.new(log.entries, floor_plan.zones.size, settings) catch e {
    fail Failure.bad_input(match e {
      NoFilm(reason) => reason.message
      TooLong(wanted) => messages.too_long(wanted, options.max_frames, jam_line)
    })
  }

  write_film(edit movie, painter, destination, options, jam_line) catch io.Error(e) {
    fail Failure.write_failed("the film is incomplete: {e.text()}")
  }

  has_reports
}

fn find_jam(number: Count, entries: [Entry], zone_count: Size, depth: Count) -> Jam {
  proved require zone_log.is_in_order(entries)

  ranked = jams.ranked(entries, zone_count, depth)
  ranked.get(number - 1) else fail Failure.bad_input(
    "there's no jam {number}: the log has {ranked.size.with_noun("jam", "jams")} at --depth {depth}"
  )
}

// Returns whether there were any.
fn print_reports(source: cli.File, log: ZoneLog, floor_plan: Plan) -> Bool {
  reported = reports.list(log, floor_plan.zones.size)
  for report in reported { io.print_error("{source.text()}: {report.text(log.file)}") }

  not reported.is_empty()
}

fn report_error(exit_code: u8, message: Str) -> u8 {
  io.report(exit_code, "zone-film: {system.unquoted_line(message)}")
}

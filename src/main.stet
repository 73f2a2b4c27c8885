// zone-film PLAN LOG --out FOLDER [--jam N] [--mark-jams]
// zone-film PLAN LOG --list-jams N
//
// This is the only module that reads or writes anything.
import cli
import io
import system
import unix { FileInfo }
import ./command_line { Options }
import ./count { Count }
import ./failure { Failure }
import ./film { Film, NoFilm, TooLong }
import ./frame_names { frame_name, is_frame_name }
import ./jams { Jam }
import ./listing
import ./messages
import ./picture { Painter }
import ./plan { Plan }
import ./reports
import ./text_file { TextFile }
import ./zone_log { Entry, ZoneLog }

// A call can be denied by a file's permissions or by package.stet's limits, with the same error.
type FileFailure { error: io.Error, is_refused_by_limits: Bool }

// Makes a call on files, and finds out which of the two it was if that's denied.
fn with_cause<T>(call: fn() -> T fails io.Error) -> T {
  FileInfo.forget_causes()  // An older failure could be taken for this one's cause.
  call() catch error {
    is_refused_by_limits = error.reason is :denied and FileInfo.take_cause(:denied) is none
    fail FileFailure { error, is_refused_by_limits }
  }
}

fn read_text_file(path: Path) -> TextFile {
  contents = with_cause(() => io.reader(path).read_all()) catch e {
    if e.is_refused_by_limits { fail Failure.refused_input(path, e.error) }
    fail Failure.bad_input("{e.error}")
  }

  TextFile(contents)
}

fn read_plan(source: cli.File) -> Plan {
  file = read_text_file(source.path())
  plan.parse(file) catch e {
    fail Failure.bad_input("{source.text()}: line {e.line_number}: {e.mistake.message}")
  }
}

// Returns whether there were any.
fn print_reports(source: cli.File, log: ZoneLog, floor_plan: Plan) -> Bool {
  reported = reports.list(log, floor_plan.zones.size)
  for report in reported { io.print_error("{source.text()}: {report.text(log.file)}") }

  not reported.is_empty()
}

// The frames left from a longer film would play on as if they were part of this one.
fn clear_old_frames(folder: io.Folder, options: Options) {
  claim if not options.replace { io.Folder.remove never called }

  // Without --replace, a folder is only accepted if it has no frame that could be overwritten.
  claim if succeeds and not options.replace {
    last io.Folder.list(listed, below) returned entries
      and identical(listed, folder)
      and below == ""
      and not entries.any(entry => is_frame_name(entry.name))
  }

  frames = folder.list().filter(entry => is_frame_name(entry.name))
  if frames.is_empty() { return }
  if not options.replace {
    fail Failure.bad_input("the folder already has frames: choose another, or add --replace")
  }

  for input in [options.plan.path(), options.log.path()] {
    if io.stat(input) is some(stat) and frames.any(frame => frame.stat.is_same_file(stat)) {
      fail Failure.bad_input("--replace would remove the plan or the log, which has a frame's name")
    }
  }

  for frame in frames { folder.remove(frame.name, durable: false) }
}

// A folder can be removed or renamed during a run, and its name given to another run's. So a run
// opens its folder once, as early as it can, and never goes back to the name.
type Destination { path: Path, existing: io.Folder? }

// This changes nothing on the disk. If the folder can't be used, `open_or_create` will say why.
fn Destination.new(path: Path) -> Destination {
  Destination { path, existing: io.Folder.open_to_edit(path) catch _ { none } }
}

fn Destination.open_or_create(take self) -> io.Folder {
  if take @existing is some(folder) { return folder }

  with_cause(() => io.Folder.open_or_create(@path)) catch e {
    // The limits refuse a path whose `..` can't be followed, since they can't tell where it leads.
    if (e.error.reason is :missing or e.is_refused_by_limits) and has_folder_before_dots(@path) {
      fail Failure.write_failed(
        "the film is incomplete: \"{@path}\": the folder before `..` has to exist"
      )
    }

    fail e.error
  }
}

fn has_folder_before_dots(path: Path) -> Bool {
  text = path.display()
  names = text.split('/').filter(name => name is not "" | ".")
  names.find_where(name => name != "..") is some(first) and names[first..].has("..")
}

fn write_film(
  edit film: Film,
  painter: Painter,
  take destination: Destination,
  options: Options,
  jam_line: Text?,
) {
  // A film that's missing a frame is never passed off as whole.
  claim if succeeds {
    io.Folder.save never failed and io.Folder.save.calls.size == max(old film.frame_count, 0)
  }

  // Each file in turn gets the next frame's name, and the picture of that frame's scene.
  claim before io.Folder.save(_, name, bytes, _, _) {
    last Film.scene(_, frame) returned scene
      and frame == io.Folder.save.calls.size
      and name == frame_name(frame)
      and last Painter.draw(_, drawn) returned picture
      and drawn == scene
      and bytes == picture.ppm()
  }

  // The old frames are dealt with first, and as the options ask.
  claim before io.Folder.save(into, _, _, _, _) { clear_old_frames(into, options) returned _ }
  claim if not options.replace { io.Folder.remove never called }

  // One folder is opened, and nothing is changed by way of a path.
  claim Destination.open_or_create.calls.size == 1
  claim before io.Folder.save(into, _, _, _, _) { Destination.open_or_create returned into }
  claim before io.Folder.remove(from, _, _) { Destination.open_or_create returned from }
  claim before io.Folder.open_or_create(path) { path == old destination.path }

  // List only std's calls here. A helper of ours would be let off with all that it does.
  claim never uses files except [
    files.read,
    io.Folder.open_or_create,
    io.Folder.lock,
    io.Folder.remove,
    io.Folder.save,
  ]

  folder = destination.open_or_create()
  _lock = folder.lock()  // Two runs at once would mix their frames.
  clear_old_frames(folder, options)

  // This comes first, so that there's time to stop a film that would fill the disk. The film is
  // still wanted if nobody can read it, as after `| head`.
  heading = jam_line.map(line => "{line}\n") else ""
  io.write_stdout("{heading}{messages.summary(film, painter)}\n") catch e {
    Log.line("zone-film: the summary wasn't printed: {e}")
  }

  for frame in 0..film.frame_count {
    // A frame can be made again, so it isn't worth waiting for the disk.
    ppm = painter.draw(film.scene(frame)).ppm()
    folder.save(frame_name(frame), ppm, durable: false)
  }
}

// Returns whether any of the log's lines were reported.
fn run(options: Options) -> Bool {
  // No frame is written until there's been a line on standard error for each report.
  claim before write_film(_, _, _, _, _) {
    last reports.list(_, _) returned listed and io.print_error.calls.size == listed.size
  }

  claim if succeeds {
    last reports.list(_, _) returned listed and result == (listed.size > 0)
  }

  // Files are only changed by write_film, and it gets the options that were given.
  claim before write_film(_, _, destination, given, _) {
    given == options and options.out is some(out) and destination.path == out.path()
  }

  claim never uses files except [files.read, io.Folder.open_to_edit, write_film]

  // No run saves more frames than it may, and a film that's too long never gets near the disk.
  claim io.Folder.save.calls.size <= options.max_frames
  claim before write_film(movie, _, _, _, _) { movie.frame_count <= options.max_frames }

  // Jams are only marked when that's asked for, and at the depth that a listing would use.
  claim before write_film(movie, _, _, _, _) {
    if options.mark_jams { movie.mark_depth == options.depth } else { movie.mark_depth is none }
  }

  // So a listing changes no file.
  claim if options.list_jams is not none { write_film never called }

  if options.list_jams is some(most) { return list_jams(options, most) }

  out = options.out else fail Failure.bad_input("--out is needed (see --help)")
  make_film(options, Destination(out.path()))
}

fn list_jams(options: Options, most: Count) -> Bool {
  (from, to) = options.window()
  if from is some(first) and to is some(last) and last < first {
    fail Failure.bad_input("--to is before --from")
  }

  floor_plan = read_plan(options.plan)
  log = zone_log.parse(read_text_file(options.log.path()), floor_plan)
  has_reports = print_reports(options.log, log, floor_plan)
  ranked = jams.ranked(log.entries, floor_plan.zones.size, options.depth)
  io.write_stdout(listing.text(ranked, most, from, to, floor_plan, log.file)) catch e {
    fail Failure.write_failed("the list wasn't printed: {e}")
  }

  has_reports
}

fn find_jam(number: Count, entries: [Entry], zone_count: Size, depth: Count) -> Jam {
  proved require zone_log.is_in_order(entries)

  ranked = jams.ranked(entries, zone_count, depth)
  ranked.get(number - 1) else fail Failure.bad_input(
    "there's no jam {number}: the log has {ranked.size.with_noun("jam", "jams")} at --depth {depth}"
  )
}

fn make_film(options: Options, take destination: Destination) -> Bool {
  var settings = options.film_settings()
  floor_plan = read_plan(options.plan)
  scale = options.scale else picture.fitting_scale(floor_plan)
  painter = Painter.new(floor_plan, scale, has_jam_key: options.mark_jams) catch _ {
    fail Failure.bad_input(
      "at this --scale the floor is over {picture.max_floor_side} pixels across"
    )
  }

  log = zone_log.parse(read_text_file(options.log.path()), floor_plan)
  has_reports = print_reports(options.log, log, floor_plan)
  var jam_line: Text? = none
  if options.jam is some(number) {
    jam = find_jam(number, log.entries, floor_plan.zones.size, options.depth)
    settings = settings.for_jam(jam)
    jam_line = listing.line(number, jam, floor_plan, log.file)
  }

  var movie = Film.new(log.entries, floor_plan.zones.size, settings) catch e {
    fail Failure.bad_input(match e {
      NoFilm(reason) => reason.message
      TooLong(wanted) => messages.too_long(wanted, options.max_frames, jam_line)
    })
  }

  write_film(edit movie, painter, destination, options, jam_line) catch io.Error(e) {
    fail Failure.write_failed("the film is incomplete: {e.text()}")
  }

  has_reports
}

fn report_error(exit_code: u8, message: Str) -> u8 {
  io.report(exit_code, "zone-film: {system.unquoted_line(message)}")
}

fn main() -> u8 {
  options = cli.read<Options>("zone-film") catch e { return cli.report(e) }
  has_reports = run(options) catch failure {
    return match failure {
      :bad_input(message) => report_error(2, message)
      :refused_input(path, error) =>
        report_error(2, messages.refused_input(path, error, options.out))
      :write_failed(message) => report_error(3, message)
    }
  }

  if has_reports { 1 } else { 0 }
}

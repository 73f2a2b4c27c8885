// Words what the command says about a film. listing.stet words jams, and reports.stet faulty lines.
import cli
import io
import printf
import time
import ./count { Count }
import ./film { Film, TooLong }
import ./picture { Painter }
import ./zone_log { Entry }

pub fn summary(film: Film, painter: Painter) -> Text {
  (width, height) = painter.size()
  each_size = printf.format_size(width * height * 3, :decimal)
  "{film.frame_count.with_noun("frame", "frames")} of {width}x{height} pixels, {each_size} each"
}

// Nothing can tell which stamp is wrong, so it points to those that set the film's length.
pub fn too_long(wanted: TooLong, limit: Count, jam_line: Text?) -> Text {
  frames = wanted.frame_count.with_noun("frame", "frames")
  var message = "the film would have {frames}, and the limit is {limit.with_commas()}."
  if jam_line is some(line) {
    message.add(" Its jam is {line}.")
  } else {
    if wanted.first is some(entry) { message.add(" Its first entry is {line_and_time(entry)}.") }
    if wanted.last is some(entry) { message.add(" Its last entry is {line_and_time(entry)}.") }
  }

  message + " Narrow it with --from and --to, or raise --max-frames."
}

fn line_and_time(entry: Entry) -> Text {
  "line {entry.line_number}, at {time.format_ms(Moment.from_ms(entry.time))}"
}

// The limits list both inputs, but let no link lead out of a folder that may be edited.
pub fn refused_input(path: Path, error: io.Error, out: cli.File?) -> Text {
  folder = out else return "{error}"
  "\"{path}\" can't be read, since it's reached by a link inside the --out folder. "
    + "Put the film in a subfolder, such as \"{folder.text().trim_end_chars("/")}/film\"."
}

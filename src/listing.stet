// Puts jams into words.
import printf
import time
import ./count { Count }
import ./jams { Jam }
import ./plan { Plan }
import ./text_file { TextFile }
import ./timing { Millis }
import ./zone_log

// The worst jams of those in the window, a line each, and then a line that counts them.
pub fn text(
  ranked: [Jam],
  most: Count,
  from: Millis?,
  to: Millis?,
  plan: Plan,
  log_file: TextFile,
) -> Text {
  var listed = "", in_window = 0
  for at, jam in ranked {
    if not is_in_window(jam, from, to) { continue }
    in_window += 1
    if in_window <= most { listed.add("{line(at + 1, jam, plan, log_file)}\n") }
  }

  listed + "listed {min(in_window, most)} of {in_window}\n"
}

fn is_in_window(jam: Jam, from: Millis?, to: Millis?) -> Bool {
  clears_before = jam.end is some(end) and from is some(first) and end < first
  starts_after = to is some(last) and jam.start > last
  not clears_before and not starts_after
}

// An entry doesn't keep its cart's name, so that comes from the log's text.
pub fn line(number: Count, jam: Jam, plan: Plan, log_file: TextFile) -> Text {
  zone = printf.replace_control_chars(plan.zones[jam.zone].name)
  end = jam.end.map(utc) else "open"
  cause = if jam.blocker is some(blocker) {
    cart = printf.replace_control_chars(blocker.hold.cart(log_file) else "?")
    "blocked {seconds(blocker.blocked)} by {cart} (line {blocker.hold.line_number})"
  } else {
    "no holder"
  }

  measures = "peak {jam.peak}, waited {seconds(jam.waited)}"
  "{number}. {zone} {utc(jam.start)} to {end}, {measures}, {cause}"
}

fn utc(millis: Millis) -> Text { time.format_ms(Moment.from_ms(millis)) }

fn seconds(millis: i128) -> Text { "{millis / 1000}.{Int(millis % 1000).zero_pad(3)} s" }

// Writes the model's visits as logs for the two bays, and its jams as a list would.
import ../model { Burst, Pileup, Visit }

pub type Bursts = List<Burst> where it.size <= 12
pub type FewPerSecond = Int where 3 <= it <= 12
pub type ShortFade = Int where 0 <= it <= 3
pub type Few = Int where 1 <= it <= 3

const this_morning = 1_799_309_700_000  // 2027-01-07T08:15:00Z

// Both ways of writing a time are mixed in one log.
pub fn stamp(time: Int) -> Text {
  if time % 2 == 0 {
    "{this_morning + time}"
  } else {
    "2027-01-07T09:15:00.{time.zero_pad(3)}+01:00"
  }
}

pub fn in_utc(time: Int) -> Text { "2027-01-07T08:15:00.{time.zero_pad(3)}Z" }

pub fn window_options(from: Int?, to: Int?) -> Text {
  var options = ""
  if from is some(time) { options.add(" --from {stamp(time)}") }
  if to is some(time) { options.add(" --to {stamp(time)}") }
  options
}

// The model's zone B is the right bay.
fn bay_name(is_in_b: Bool) -> Str {
  if is_in_b { "PACK" } else { "A" }
}

pub fn line_of(visit: Visit) -> Text {
  "{stamp(visit.time)} {visit.action.name} {bay_name(visit.is_in_b)}"
}

// Each line has a cart of its own, so that a list shows which one it took a name from.
pub fn log_with_carts(visits: [Visit]) -> Text {
  List.filled_by(visits.size, at => "{line_of(visits[at])} c{at}\n").join("")
}

pub fn expected_line(number: Int, jam: Pileup) -> Text {
  start = in_utc(jam.start)
  end = jam.end.map(in_utc) else "open"
  cause = jam.stall.map(stall => {
    "blocked {(F64(stall.blocked) / 1000).to_fixed(3)} s by c{stall.at} (line {stall.at + 1})"
  })

  "{number}. {bay_name(jam.is_in_b)} {start} to {end}, peak {jam.peak}, "
    + "waited {(F64(jam.waited) / 1000).to_fixed(3)} s, {cause else "no holder"}"
}

// A floor of two bays, A and PACK, and the logs that several subjects play on it.
import server/scenarios { CommandResult }
import ../canvas { Rect }
import ../main { run_on }

const two_bays = "floor 8 4\nzone A 0 0 4 4\nzone PACK 4 0 4 4\n"

// Where they are in a frame, at `--scale 8`.
pub const left_bay = Rect.at(208, 40, 32, 32)
pub const right_bay = Rect.at(240, 40, 32, 32)

pub fn run_bays(log: Str, options: Str) -> CommandResult { run_on(two_bays, log, options) }

pub fn film_bays(log: Str, options: Str = "") -> CommandResult {
  run_bays(log, "--out film --scale 8 {options}")
}

pub const cart_visit = "1000 reserve A cart-1\n1100 hold A cart-1\n1500 release A cart-1\n"

pub const two_jams = """
  0 reserve A c1
  100 hold A c1
  1000 reserve A c2
  2000 reserve A c3
  3000 reserve A c4
  5000 release A c1
  5100 hold A c2
  5500 release A c2
  5600 hold A c3
  6000 release A c3
  6100 hold A c4
  6500 release A c4
  7000 reserve PACK c1
  7000 reserve PACK c2
  7000 reserve PACK c3
  7000 reserve PACK c4
  7000 hold PACK c1
  9000 release PACK c1
  9000 hold PACK c2
  14000 release PACK c2
  14000 hold PACK c3
  14500 release PACK c3
  14500 hold PACK c4
  15000 release PACK c4
  """

pub const pack_jam: Text = "1. PACK 1970-01-01T00:00:07.000Z to 1970-01-01T00:00:14.500Z, "
  + "peak 3, waited 16.500 s, blocked 5.000 s by c2 (line 19)"

pub const a_jam: Text = "2. A 1970-01-01T00:00:01.000Z to 1970-01-01T00:00:06.100Z, "
  + "peak 3, waited 10.800 s, blocked 4.000 s by c1 (line 2)"

// Helpers that several modules' tests share.
import ./canvas { Canvas }
import ./plan { Plan }

// The zones touch, so that one's glow would show if it spilled into the other.
pub const two_zones_text = "floor 12 6\nrack 0 0 12 1\nzone A 1 2 4 3\nzone B 5 2 4 3\n"

pub const one_visit = "1000 reserve A\n1100 hold A\n1250 release A\n"

pub fn two_zones() -> Plan {
  plan.parse(lines_of(two_zones_text)) catch _ { panic("the sample plan is valid") }
}

pub fn lines_of(text: Str) -> List<List<u8>> { text.lines().map(line => copy line.bytes) }

// Each row of a canvas, with a dot for a black pixel and a # for any other.
pub fn sketch(picture: Canvas) -> List<Text> {
  List.filled_by(picture.height, y => {
    var row = ""
    for x in 0..picture.width {
      row.push(if picture.get(x, y) == canvas.hex(0) { '.' } else { '#' })
    }

    row
  })
}

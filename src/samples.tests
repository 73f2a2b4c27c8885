// Helpers that several modules' tests share.
import ./canvas { Canvas }
import ./plan { Plan }
import ./text_file { TextFile }

// The zones touch, so that one's glow would show if it spilled into the other.
pub const two_zones_text = "floor 12 6\nrack 0 0 12 1\nzone A 1 2 4 3\nzone B 5 2 4 3\n"

pub const one_visit = "1000 reserve A\n1100 hold A\n1250 release A\n"

pub fn two_zones() -> Plan {
  plan.parse(TextFile(two_zones_text)) catch _ { panic("the sample plan is valid") }
}

// Each row of a canvas, with a dot for a black pixel and a # for any other.
pub fn sketch(picture: Canvas) -> List<Text> {
  List.filled_by(picture.height, y => {
    var row = ""
    for x in 0..picture.width {
      row.push(if picture.get(x, y) == canvas.hex(0) { '.' } else { '#' })
    }

    row
  })
}

import ./samples { lines_of, two_zones }

const idle = Look { glow: 0, queue: 0, is_held: false }
const layout = Layout { bounds: Rect.at(0, 0, 12 * 20, 6 * 20), scale: 20 }

fn drawn(a: Look, b: Look = idle) -> Canvas {
  var page = Canvas.new(layout.bounds.width(), layout.bounds.height(), palette.panel)
  draw_fixtures(edit page, layout, two_zones())
  draw_zones(edit page, layout, two_zones(), [a, b])
  page
}

fn pixels(page: Canvas, zone: Int) -> List<Color> {
  rect = layout.place(two_zones().zones[zone].area)
  List.filled_by(rect.width() * rect.height(), at => {
    page.get(rect.left + at % rect.width(), rect.top + at / rect.width())
  })
}

test "the middle of a zone has its level's color" {
  level = u8(each(0, 1, 80, 255))
  expect drawn(Look { glow: level, queue: 12, is_held: true }).get(60, 70) == palette.glow(level)
}

test "a glow spills onto the floor, but never into the next zone" {
  bright = drawn(Look { glow: 255, queue: 99, is_held: true })
  expect bright.get(60, 38).r > drawn(idle).get(60, 38).r
  expect pixels(bright, 1) == pixels(drawn(idle), 1)
}

test "the outline says whether a dark zone is free, reserved or held" {
  expect drawn(idle).get(20, 40) == palette.free
  expect drawn(Look { ..idle, queue: 1 }).get(20, 40) == palette.reserved
  expect drawn(Look { ..idle, queue: 1, is_held: true }).get(20, 40) == palette.held
}

test "every queue length looks different, even in a dark zone" {
  looks = List.filled_by(30, queue => drawn(Look { ..idle, queue }).ppm())
  expect Set.of(looks).size == 30
}

test "carts that don't all fit merge into a bar" {
  rows = [3, 4].map(queue => {
    var page = Canvas.new(15, 7, palette.floor)
    draw_carts(edit page, Rect.at(0, 0, 15, 7), queue, 1)
    List.filled_by(15, x => if page.get(x, 3) == palette.ink { "#" } else { "." }).join("")
  })

  expect rows == [".##...##...##..", "..###########.."]
}

type Side = Int where 1 <= it <= 5
type SmallScale = Int where 8 <= it <= 30
type Digits = Int where 0 <= it <= 12

// The zone is the whole canvas, so drawing outside it would panic.
test "any zone keeps its labels inside, and shows the faintest glow" (
  width: Side,
  height: Side,
  scale: SmallScale,
  name_length: Digits,
  queue: u32,
  is_held: Bool,
) {
  text = "floor {width} {height}\nzone W{"8".repeat(name_length)} 0 0 {width} {height}"
  whole = Layout { bounds: Rect.at(0, 0, width * scale, height * scale), scale }
  pictures = [0, 1].map(level => {
    var page = Canvas.new(width * scale, height * scale, palette.panel)
    draw_zones(edit page, whole, plan.parse(lines_of(text)), [
      Look { glow: u8(level), queue, is_held },
    ])
    page.ppm()
  })

  expect pictures[0] != pictures[1]
}

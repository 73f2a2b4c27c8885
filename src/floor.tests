import ./samples { lines_of, two_zones }
import ./viewer { Image }

const idle = Look { glow: 0, queue: 0, is_held: false }
const layout = Layout { bounds: Rect.at(0, 0, 12 * 20, 6 * 20), scale: 20 }

fn drawn(a: Look, b: Look = idle) -> Canvas {
  var page = Canvas.new(layout.bounds.width(), layout.bounds.height(), palette.panel)
  draw_fixtures(edit page, layout, two_zones())
  draw_zones(edit page, layout, two_zones(), [a, b])
  page
}

fn pixels(page: Canvas, zone: Int) -> List<Color> {
  rect = layout.place(two_zones().zones[zone].area)
  List.filled_by(rect.width() * rect.height(), at => {
    page.get(rect.left + at % rect.width(), rect.top + at / rect.width())
  })
}

test "the middle of a zone has its level's color" {
  level = u8(each(0, 1, 80, 255))
  expect drawn(Look { glow: level, queue: 12, is_held: true }).get(60, 70) == palette.glow(level)
}

test "a glow spills onto the floor, but never into the next zone" {
  bright = drawn(Look { glow: 255, queue: 99, is_held: true })
  expect bright.get(60, 38).r > drawn(idle).get(60, 38).r
  expect pixels(bright, 1) == pixels(drawn(idle), 1)
}

test "the outline says whether a dark zone is free, reserved or held" {
  expect drawn(idle).get(20, 40) == palette.free
  expect drawn(Look { ..idle, queue: 1 }).get(20, 40) == palette.reserved
  expect drawn(Look { ..idle, queue: 1, is_held: true }).get(20, 40) == palette.held
}

test "every queue length looks different, even in a dark zone" {
  looks = List.filled_by(30, queue => drawn(Look { ..idle, queue }).ppm())
  expect Set.of(looks).size == 30
}

test "carts that don't all fit merge into a bar" {
  rows = [3, 4].map(queue => {
    var page = Canvas.new(15, 7, palette.floor)
    draw_carts(edit page, Rect.at(0, 0, 15, 7), queue, 1)
    List.filled_by(15, x => if page.get(x, 3) == palette.ink { "#" } else { "." }).join("")
  })

  expect rows == [".##...##...##..", "..###########.."]
}

// What can be read in a zone of this many pixels.
fn labels(width: Int, height: Int, name: Str, queue: Int) -> Text {
  var page = Canvas.new(width, height, palette.floor)
  draw_labels(edit page, Rect.at(0, 0, width, height), name, queue)
  Image.of(page.ppm()).text(Rect.at(0, 0, width, height), palette.ink)
}

test labels {
  120, 60, "Dock-1", 0  => "DOCK-1"
  120, 60, "Dock-1", 1  => "DOCK-1 | 1"
  120, 60, "Dock-1", 7  => "DOCK-1 ||||||| 7"
  120, 60, "Dock-1", 10 => "DOCK-1 =10"
  120, 20, "Dock-1", 25 => "DOCK-1 25"
  40, 40, "Dock-1", 2   => "|| 2"
  24, 24, "A", 100      => "A"
  120, 8, "A", 1        => ""
}

test "each zone shows its own name and count" {
  image =
    Image.of(drawn(Look { ..idle, queue: 2 }, Look { glow: 255, queue: 3, is_held: true }).ppm())
  expect two_zones().zones.map(zone => image.text(layout.place(zone.area), palette.ink))
    == ["A || 2", "B ||| 3"]
}

type Across = Int where 8 <= it <= 130
type Down = Int where 8 <= it <= 60
type Letters = Int where 1 <= it <= 8

test "a label is exact, or else it's left out" (
  width: Across,
  height: Down,
  name_length: Letters,
  carts: u8,
  is_huge: Bool,
) {
  name = "WESTGATE"[..name_length]
  queue = if is_huge { 9973 * Int(carts) } else { Int(carts) }
  text = labels(width, height, name, queue)
  letters = text.bytes.filter(byte => byte.is_letter())
  digits = text.bytes.filter(byte => byte.is_digit())
  expect not text.has('*')
  expect letters.is_empty() or letters == name.bytes
  expect digits.is_empty() or digits == "{queue}".bytes
  expect not text.has('|') or text.count("|") == queue

  // The count comes before the name, when there's only room for one of them.
  expect digits.size > 0 or queue == 0 or height < 15 or width < 6 * "{queue}".size + 14
}

type Side = Int where 1 <= it <= 5
type SmallScale = Int where 8 <= it <= 30
type Digits = Int where 0 <= it <= 12

// The zone is the whole canvas, so drawing outside it would panic.
test "any zone keeps its labels inside, and shows the faintest glow" (
  width: Side,
  height: Side,
  scale: SmallScale,
  name_length: Digits,
  queue: u32,
  is_held: Bool,
) {
  text = "floor {width} {height}\nzone W{"8".repeat(name_length)} 0 0 {width} {height}"
  whole = Layout { bounds: Rect.at(0, 0, width * scale, height * scale), scale }
  pictures = [0, 1].map(level => {
    var page = Canvas.new(width * scale, height * scale, palette.panel)
    draw_zones(edit page, whole, plan.parse(lines_of(text)), [
      Look { glow: u8(level), queue, is_held },
    ])
    page.ppm()
  })

  expect pictures[0] != pictures[1]
}

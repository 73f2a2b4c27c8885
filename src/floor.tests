import ./canvas { hex }
import ./samples { two_zones }
import ./text_file { TextFile }
import ./viewer { Image }

const idle = Look { glow: 0, queue: 0, is_held: false }
const layout = Layout { bounds: Rect.at(0, 0, 12 * 20, 6 * 20), scale: 20 }

fn drawn(a: Look, b: Look = idle) -> Canvas {
  var page = Canvas.new(layout.bounds.width(), layout.bounds.height(), palette.panel)
  draw_fixtures(edit page, layout, two_zones())
  draw_zones(edit page, layout, two_zones(), [a, b])
  page
}

fn pixels(page: Canvas, zone: Int) -> List<Color> {
  rect = layout.place(two_zones().zones[zone].area)
  List.filled_by(rect.width() * rect.height(), at => {
    page.get(rect.left + at % rect.width(), rect.top + at / rect.width())
  })
}

test "the middle of a zone has its level's color" {
  level = u8(each(0, 1, 80, 255))
  expect drawn(Look { glow: level, queue: 12, is_held: true }).get(60, 70) == palette.glow(level)
}

test "a glow spills onto the floor, but never into the next zone" {
  bright = drawn(Look { glow: 255, queue: 99, is_held: true })
  expect bright.get(60, 38).r > drawn(idle).get(60, 38).r
  expect pixels(bright, 1) == pixels(drawn(idle), 1)
}

test "the outline says whether a dark zone is free, reserved or held" {
  expect drawn(idle).get(20, 40) == palette.free
  expect drawn(Look { ..idle, queue: 1 }).get(20, 40) == palette.reserved
  expect drawn(Look { ..idle, queue: 1, is_held: true }).get(20, 40) == palette.held
}

test "only a reserved zone's outline is dashed, whatever its glow" {
  level = u8(each(0, 1, 255))
  edges = [(0, false), (1, false), (0, true), (1, true)].map(((queue, is_held)) => {
    page = drawn(Look { glow: level, queue, is_held })
    List
      .filled_by(18, x => {
        color = page.get(20 + x, 40)
        [palette.free, palette.reserved, palette.held].find(color).map(at => "frh"[at..at + 1])
          else "."
      })
      .join("")
  })

  expect edges == ["f".repeat(18), "rrrrrr......rrrrrr", "h".repeat(18), "h".repeat(18)]
}

test "a dark zone has no glow anywhere, even if it's held and carts are waiting" {
  dark = Look { glow: 0, queue: each(0, 30), is_held: each(false, true) }
  var bare = Canvas.new(layout.bounds.width(), layout.bounds.height(), palette.panel)
  draw_fixtures(edit bare, layout, two_zones())
  zones = Rect.at(20, 40, 160, 60)
  bare.fill(zones, palette.glow(0))

  page = drawn(dark, dark)
  markings = [palette.free, palette.reserved, palette.held, palette.ink, palette.panel]
  for y in 0..page.height {
    for x in 0..page.width {
      is_in_a_zone = zones.left <= x < zones.right and zones.top <= y < zones.bottom
      expect page.get(x, y) == bare.get(x, y) or is_in_a_zone and markings.has(page.get(x, y))
    }
  }
}

test "a higher level dims no pixel, in the zone or around it" {
  level = each(0..255)
  pictures = [level, level + 1].map(each => {
    var page = Canvas.new(48, 48, palette.floor)
    draw_halo(
      edit page,
      Layout { bounds: Rect.at(0, 0, 48, 48), scale: 8 },
      Rect.at(8, 8, 32, 32),
      u8(each),
    )
    draw_glow(edit page, Rect.at(8, 8, 32, 32), u8(each))
    page.ppm()
  })

  expect pictures[0] != pictures[1]
  for at, byte in pictures[0] { expect byte <= pictures[1][at] }
}

test "the light on the floor comes from the zone beside it" {
  bright = Look { ..idle, glow: 255 }
  beside = [drawn(idle), drawn(bright), drawn(idle, bright)].map(
    page => (page.get(50, 101), page.get(150, 101))
  )
  (floor, lit) = (beside[0].0, beside[1].0)
  expect lit != floor
  expect beside == [(floor, floor), (lit, floor), (floor, lit)]
}

test "every queue length looks different, even in a dark zone" {
  looks = List.filled_by(30, queue => drawn(Look { ..idle, queue }).ppm())
  expect Set.of(looks).size == 30
}

test "each zone shows its own name and count" {
  image =
    Image.of(drawn(Look { ..idle, queue: 2 }, Look { glow: 255, queue: 3, is_held: true }).ppm())
  expect two_zones().zones.map(zone => image.text(layout.place(zone.area), palette.ink))
    == ["A || 2", "B ||| 3"]
}

// A zone that's the whole canvas, so that drawing outside it would panic.
fn lone_zone(width: Int, height: Int, scale: Scale, look: Look, name: Str = "PACK") -> Canvas {
  text = "floor {width} {height}\nzone {name} 0 0 {width} {height}"
  whole = Layout { bounds: Rect.at(0, 0, width * scale, height * scale), scale }
  var page = Canvas.new(width * scale, height * scale, palette.panel)
  draw_zones(edit page, whole, plan.parse(TextFile(text)) catch _ { panic("it's valid") }, [look])
  page
}

type Side = Int where 1 <= it <= 5
type SmallScale = Int where 8 <= it <= 30
type Digits = Int where 0 <= it <= 12

test "any zone keeps its labels inside, and shows the faintest glow" (
  width: Side,
  height: Side,
  scale: SmallScale,
  name_length: Digits,
  queue: u32,
  is_held: Bool,
) {
  name = "W" + "8".repeat(name_length)
  pictures = [0, 1].map(level => {
    lone_zone(width, height, scale, Look { glow: u8(level), queue, is_held }, name).ppm()
  })

  expect pictures[0] != pictures[1]
}

// From the left edge to the middle, with o for the outline, # for the band and a dot for the glow.
fn edge_of(side: Scale, is_held: Bool) -> Text {
  page = lone_zone(1, 1, side, Look { glow: 0, queue: 1, is_held, is_marked: true })
  List
    .filled_by(min(side / 2, 7), x => {
      color = page.get(x, side / 2)
      if color == hex(0xff00ff) {
        "#"
      } else if color == palette.held or color == palette.reserved {
        "o"
      } else {
        "."
      }
    })
    .join("")
}

test edge_of {
  8, true   => "oo#."
  9, false  => ".#.."  // This row is between two dashes.
  15, true  => "oo#...."
  16, true  => "oo##..."
  16, false => "o##...."
  31, true  => "oo##..."
  32, true  => "ooo###."
  96, true  => "ooo###."
  96, false => "oo###.."
}

test "a band shows on every side, and hides no outline, label or middle of a glow" (
  queue: u16,
  level: Level,
  is_held: Bool,
) {
  (width, height) = each((1, 1), (3, 1), (1, 2))
  scale = each(8, 15, 16, 31, 32, 47, 48)
  look = Look { glow: level, queue: Int(queue) + 1, is_held }
  plain = lone_zone(width, height, scale, look)
  marked = lone_zone(width, height, scale, Look { ..look, is_marked: true })

  kept = [palette.held, palette.reserved, palette.ink, palette.panel]
  whole = Rect.at(0, 0, plain.width, plain.height)
  middle = whole.inset(max(scale / 4, 3))
  var reach = middle
  for y in 0..plain.height {
    for x in 0..plain.width {
      if marked.get(x, y) == plain.get(x, y) { continue }
      expect marked.get(x, y) == hex(0xff00ff) and not kept.has(plain.get(x, y))
      expect not (middle.left <= x < middle.right and middle.top <= y < middle.bottom)
      reach = Rect {
        left: min(reach.left, x),
        top: min(reach.top, y),
        right: max(reach.right, x + 1),
        bottom: max(reach.bottom, y + 1),
      }
    }
  }

  outline = (if scale < 32 { 1 } else { 2 }) + (if is_held { 1 } else { 0 })
  expect reach == whole.inset(outline)
}

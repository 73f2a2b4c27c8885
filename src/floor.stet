// Draws the floor, and the zones as a scene has them.
import shading { mix, smoothstep, vec2 }
import ./canvas { Canvas, Color, Rect }
import ./film { Look }
import ./font
import ./glow { Level }
import ./palette
import ./plan { Area, Plan }

// Pixels across a cell. With fewer than 8, a small zone's outline would hide its glow.
pub type Scale = Int where 8 <= it <= 16_000

// Where the floor is in the picture.
pub data Layout { bounds: Rect, scale: Scale }

pub fn Layout.place(self, area: Area) -> Rect {
  left = @bounds.left + area.x * @scale
  Rect.at(left, @bounds.top + area.y * @scale, area.width * @scale, area.height * @scale)
}

// Draws what's the same in every frame.
pub fn draw_fixtures(edit canvas: Canvas, layout: Layout, plan: Plan) {
  bounds = layout.bounds
  canvas.fill(bounds, palette.floor)
  for x in 1..plan.width {
    canvas.fill(
      Rect.at(bounds.left + x * layout.scale, bounds.top, 1, bounds.height()),
      palette.grid,
    )
  }

  for y in 1..plan.height {
    canvas.fill(
      Rect.at(bounds.left, bounds.top + y * layout.scale, bounds.width(), 1),
      palette.grid,
    )
  }

  for rack in plan.racks {
    canvas.fill(layout.place(rack), palette.rack)
    canvas.outline(layout.place(rack), 1, palette.rack_edge)
  }
}

pub fn draw_zones(edit canvas: Canvas, layout: Layout, plan: Plan, looks: [Look]) {
  // Every halo goes under every zone, so that a bright zone never lights a dark neighbor.
  for index, zone in plan.zones {
    if looks[index].glow > 0 {
      draw_halo(edit canvas, layout, layout.place(zone.area), looks[index].glow)
    }
  }

  for index, zone in plan.zones {
    rect = layout.place(zone.area)
    draw_glow(edit canvas, rect, looks[index].glow)
    draw_outline(edit canvas, rect, looks[index])
    if looks[index].is_marked { draw_band(edit canvas, rect, looks[index]) }
    draw_labels(edit canvas, rect, zone.name, looks[index].queue)
  }
}

// The light that spills onto the floor, as far as one cell from the zone.
fn draw_halo(edit canvas: Canvas, layout: Layout, zone: Rect, level: Level) {
  light = palette.glow(level)
  dark = palette.glow(0)
  reach = zone.inset(-layout.scale).within(layout.bounds)
  for y in reach.top..reach.bottom {
    for x in reach.left..reach.right {
      across = max(max(zone.left - x, x + 1 - zone.right), 0)
      down = max(max(zone.top - y, y + 1 - zone.bottom), 0)
      if across == 0 and down == 0 { continue }
      nearness = smoothstep(F32(layout.scale), 0, vec2(F32(across), F32(down)).length())
      share = 0.45 * nearness * nearness
      under = canvas.get(x, y)
      canvas.set(x, y, Color {
        r: brightened(under.r, light.r - dark.r, share),
        g: brightened(under.g, light.g - dark.g, share),
        b: brightened(under.b, light.b - dark.b, share),
      })
    }
  }
}

fn brightened(channel: u8, light: u8, share: F32) -> u8 {
  u8((F32(channel) + F32(light) * share).to_int_clamped(0, 255))
}

// The middle has the level's own color, and the rim is a little dimmer.
fn draw_glow(edit canvas: Canvas, rect: Rect, level: Level) {
  rim = rect.shorter_side() / 4
  for depth in 0..rim {
    share = mix(0.75, 1, smoothstep(0, F32(rim), F32(depth)))
    dimmed = u8((F32(level) * share).ceil().to_int_clamped(0, 255))
    canvas.outline(rect.inset(depth), 1, palette.glow(dimmed))
  }

  canvas.fill(rect.inset(rim), palette.glow(level))
}

// The outline shows who has the zone, whatever its glow is doing.
pub fn draw_outline(edit canvas: Canvas, rect: Rect, look: Look) {
  thickness = outline_thickness(rect, look)
  if look.is_held {
    canvas.outline(rect, thickness, palette.held)
  } else if look.queue > 0 {
    canvas.outline(rect, thickness, palette.reserved, dash: bold_thickness(rect) * 2)
  } else {
    canvas.outline(rect, thickness, palette.free)
  }
}

// A jam's band goes just inside the outline, so that both can be seen.
fn draw_band(edit canvas: Canvas, rect: Rect, look: Look) {
  // A bold band would cover the middle of the smallest zones.
  thickness = if rect.shorter_side() < 16 { 1 } else { bold_thickness(rect) }
  canvas.outline(rect.inset(outline_thickness(rect, look)), thickness, palette.jam)
}

fn outline_thickness(rect: Rect, look: Look) -> Int {
  bold = bold_thickness(rect)
  if look.is_held { bold } else if look.queue > 0 { bold - 1 } else { 1 }
}

// A small zone has thinner lines, to leave room for its glow.
fn bold_thickness(rect: Rect) -> Int {
  if rect.shorter_side() < 32 { 2 } else { 3 }
}

// The queue goes along the bottom, and the name at the top. A label that doesn't fit is left out,
// since part of one, such as the A1 of A12, would mislead.
fn draw_labels(edit canvas: Canvas, zone: Rect, name: Str, queue: Int) {
  var room = zone.inset(if min(zone.width(), zone.height()) < 48 { 4 } else { 7 })
  count = "{queue}"
  size = if room.height() >= 34 and room.width() >= max(48, font.width(count, 2)) { 2 } else { 1 }
  line_height = font.height * size
  if room.height() < line_height { return }

  if queue > 0 and font.width(count, size) <= room.width() {
    left = room.right - font.width(count, size)
    top = room.bottom - line_height
    draw_label(edit canvas, count, left, top, size)
    if room.height() < 2 * line_height + 2 {
      room.right = left - 4
    } else {
      draw_carts(edit canvas, Rect { ..room, top, right: left - 2 }, queue, size)
    }
  }

  // A bare number is always a count.
  title = if name.bytes.all(byte => byte.is_digit()) { "#{name}" } else { "{name}" }
  if [size, 1].first_where(each => font.width(title, each) <= room.width()) is some(fitting) {
    draw_label(edit canvas, title, room.left, room.top, fitting)
  }
}

// A dark edge keeps the text readable on the brightest glow.
pub fn draw_label(edit canvas: Canvas, text: Str, left: Int, top: Int, size: Int) {
  for (x, y) in [(-1, 0), (1, 0), (0, -1), (0, 1), (1, 1)] {
    font.draw(edit canvas, text, left + x, top + y, size, palette.panel)
  }

  font.draw(edit canvas, text, left, top, size, palette.ink)
}

// One box for each waiting cart. If they don't all fit they merge into a bar, since a reviewer
// would count the boxes that did. A short bar is left out, since it looks like a minus sign.
fn draw_carts(edit canvas: Canvas, row: Rect, queue: Int, size: Int) {
  pitch = 5 * size
  room_for = row.width() / pitch
  if queue <= room_for {
    for cart in 0..queue {
      draw_box(edit canvas, Rect.at(row.left + cart * pitch, row.top, 4 * size, row.height()))
    }
  } else if room_for >= 3 {
    draw_box(edit canvas, row.inset(size))
  }
}

fn draw_box(edit canvas: Canvas, box: Rect) {
  canvas.fill(box, palette.panel)
  canvas.fill(box.inset(1), palette.ink)
}

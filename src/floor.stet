// Draws the floor, and the zones as a scene has them.
import shading { mix, smoothstep, vec2 }
import ./canvas { Canvas, Color, Rect }
import ./film { Look }
import ./glow { Level }
import ./labels { draw_labels }
import ./palette
import ./plan { Area, Plan }

// Pixels across a cell. With fewer than 8, a small zone's outline would hide its glow.
pub type Scale = Int where 8 <= it <= 16_000

// Where the floor is in the picture.
pub data Layout { bounds: Rect, scale: Scale }

pub fn Layout.place(self, area: Area) -> Rect {
  left = @bounds.left + area.x * @scale
  Rect.at(left, @bounds.top + area.y * @scale, area.width * @scale, area.height * @scale)
}

// Draws what's the same in every frame.
pub fn draw_fixtures(edit canvas: Canvas, layout: Layout, plan: Plan) {
  bounds = layout.bounds
  canvas.fill(bounds, palette.floor)
  for x in 1..plan.width {
    canvas.fill(
      Rect.at(bounds.left + x * layout.scale, bounds.top, 1, bounds.height()),
      palette.grid,
    )
  }

  for y in 1..plan.height {
    canvas.fill(
      Rect.at(bounds.left, bounds.top + y * layout.scale, bounds.width(), 1),
      palette.grid,
    )
  }

  for rack in plan.racks {
    canvas.fill(layout.place(rack), palette.rack)
    canvas.outline(layout.place(rack), 1, palette.rack_edge)
  }
}

pub fn draw_zones(edit canvas: Canvas, layout: Layout, plan: Plan, looks: [Look]) {
  // Every halo goes under every zone, so that a bright zone never lights a dark neighbor.
  for index, zone in plan.zones {
    if looks[index].glow > 0 {
      draw_halo(edit canvas, layout, layout.place(zone.area), looks[index].glow)
    }
  }

  for index, zone in plan.zones {
    rect = layout.place(zone.area)
    draw_glow(edit canvas, rect, looks[index].glow)
    draw_outline(edit canvas, rect, looks[index])
    if looks[index].is_marked { draw_band(edit canvas, rect, looks[index]) }
    draw_labels(edit canvas, rect, zone.name, looks[index].queue)
  }
}

// The light that spills onto the floor, as far as one cell from the zone.
fn draw_halo(edit canvas: Canvas, layout: Layout, zone: Rect, level: Level) {
  light = palette.glow(level)
  dark = palette.glow(0)
  reach = zone.inset(-layout.scale).within(layout.bounds)
  for y in reach.top..reach.bottom {
    for x in reach.left..reach.right {
      across = max(max(zone.left - x, x + 1 - zone.right), 0)
      down = max(max(zone.top - y, y + 1 - zone.bottom), 0)
      if across == 0 and down == 0 { continue }
      nearness = smoothstep(F32(layout.scale), 0, vec2(F32(across), F32(down)).length())
      share = 0.45 * nearness * nearness
      under = canvas.get(x, y)
      canvas.set(x, y, Color {
        r: brightened(under.r, light.r - dark.r, share),
        g: brightened(under.g, light.g - dark.g, share),
        b: brightened(under.b, light.b - dark.b, share),
      })
    }
  }
}

fn brightened(channel: u8, light: u8, share: F32) -> u8 {
  u8((F32(channel) + F32(light) * share).to_int_clamped(0, 255))
}

// The middle has the level's own color, and the rim is a little dimmer.
fn draw_glow(edit canvas: Canvas, rect: Rect, level: Level) {
  rim = rect.shorter_side() / 4
  for depth in 0..rim {
    share = mix(0.75, 1, smoothstep(0, F32(rim), F32(depth)))
    dimmed = u8((F32(level) * share).ceil().to_int_clamped(0, 255))
    canvas.outline(rect.inset(depth), 1, palette.glow(dimmed))
  }

  canvas.fill(rect.inset(rim), palette.glow(level))
}

// The outline shows who has the zone, whatever its glow is doing.
pub fn draw_outline(edit canvas: Canvas, rect: Rect, look: Look) {
  thickness = outline_thickness(rect, look)
  if look.is_held {
    canvas.outline(rect, thickness, palette.held)
  } else if look.queue > 0 {
    canvas.outline(rect, thickness, palette.reserved, dash: bold_thickness(rect) * 2)
  } else {
    canvas.outline(rect, thickness, palette.free)
  }
}

// A jam's band goes just inside the outline, so that both can be seen.
fn draw_band(edit canvas: Canvas, rect: Rect, look: Look) {
  // A bold band would cover the middle of the smallest zones.
  thickness = if rect.shorter_side() < 16 { 1 } else { bold_thickness(rect) }
  canvas.outline(rect.inset(outline_thickness(rect, look)), thickness, palette.jam)
}

fn outline_thickness(rect: Rect, look: Look) -> Int {
  bold = bold_thickness(rect)
  if look.is_held { bold } else if look.queue > 0 { bold - 1 } else { 1 }
}

// A small zone has thinner lines, to leave room for its glow.
fn bold_thickness(rect: Rect) -> Int {
  if rect.shorter_side() < 32 { 2 } else { 3 }
}

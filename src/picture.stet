// Lays out a whole frame: the clock, the floor and a legend.
import time
import ./canvas { Canvas, Rect }
import ./film { Look, Scene }
import ./floor { Layout, Scale }
import ./font
import ./glow
import ./labels
import ./palette
import ./plan { Plan }

// A frame of this many pixels each way takes 768 MB.
pub const max_floor_side = 16_000

const bar_height = 40
const margin = 16
const min_width = 480  // The clock and the legend need this much.

// The samples in the legend and the key are squares, centered in their bar's height.
const swatch_side = 18
const swatch_gap = 6  // between a swatch and its word

pub type TooLarge {}

// It never changes, so nothing carries over from one frame to the next.
pub type Painter { plan: Plan, layout: Layout, backdrop: Canvas }

// The largest scale at which the floor fits in 1280 by 720 pixels, or else the smallest there is.
// It's even, since video encoders want even sizes.
pub fn fitting_scale(plan: Plan) -> Scale {
  max(min(1280 / plan.width, 720 / plan.height) / 2 * 2, 8)
}

pub fn Painter.new(take plan: Plan, scale: Scale, has_jam_key: Bool = false) -> Painter {
  floor_width = plan.width * scale
  floor_height = plan.height * scale
  if max(floor_width, floor_height) > max_floor_side { fail TooLarge {} }

  width = max(floor_width, min_width)
  bounds = Rect.at((width - floor_width) / 2, bar_height, floor_width, floor_height)
  layout = Layout { bounds, scale }
  var backdrop = Canvas.new(width, floor_height + 2 * bar_height, palette.panel)
  floor.draw_fixtures(edit backdrop, layout, plan)
  draw_legend(edit backdrop, bounds.bottom)
  if has_jam_key { draw_jam_key(edit backdrop) }
  Painter { plan, layout, backdrop }
}

pub fn Painter.size(self) -> (Int, Int) { (@backdrop.width, @backdrop.height) }

pub fn Painter.draw(self, scene: Scene) -> Canvas {
  var canvas = copy @backdrop
  font.draw(edit canvas, clock_text(scene), margin, bar_height / 2 - font.height, 2, palette.ink)
  floor.draw_zones(edit canvas, @layout, @plan, scene.zones)
  canvas
}

fn clock_text(scene: Scene) -> Text {
  time.format_ms(Moment.from_ms(scene.time)).replace("T", " ").replace("Z", " UTC")
}

table Sample | queue: Int | is_held: Bool {
  free       | 0          | false
  reserved   | 1          | false
  held       | 0          | true
}

fn draw_legend(edit canvas: Canvas, bar_top: Int) {
  size = caption_size(canvas)
  top = centered(bar_top, font.height * size)
  var left = margin
  for sample in Sample.all {
    swatch = swatch_at(left, bar_top)
    floor.draw_outline(edit canvas, swatch, Look {
      glow: 0,
      queue: sample.queue,
      is_held: sample.is_held,
    })

    left = draw_word(edit canvas, sample.name, swatch.right + swatch_gap, top, size) + 10 * size
  }

  left = draw_word(edit canvas, "glow by carts waiting", left + 4 * size, top, size) + 4 * size
  for queue in [0, 1, 2, 4, 8, 16] {
    swatch = swatch_at(left, bar_top, width: swatch_side * size)
    canvas.fill(swatch, palette.glow(glow.queue_level(queue)))
    count_left = left + (swatch.width() - font.width("{queue}", size)) / 2
    labels.draw_label(edit canvas, "{queue}", count_left, top, size)
    left = swatch.right
  }
}

// It's at the right of the top bar, since the legend fills the narrowest frame's bottom bar.
fn draw_jam_key(edit canvas: Canvas) {
  size = caption_size(canvas)
  left = canvas.width - margin - font.width("jam", size)
  canvas.outline(swatch_at(left - swatch_gap - swatch_side, 0), 2, palette.jam)
  _ = draw_word(edit canvas, "jam", left, centered(0, font.height * size), size)
}

fn swatch_at(left: Int, bar_top: Int, width: Int = swatch_side) -> Rect {
  Rect.at(left, centered(bar_top, swatch_side), width, swatch_side)
}

// The top of something this tall, in the middle of a bar.
fn centered(bar_top: Int, height: Int) -> Int { bar_top + (bar_height - height) / 2 }

fn caption_size(canvas: Canvas) -> Int {
  if canvas.width >= 2 * min_width { 2 } else { 1 }
}

// Returns where the word ends.
fn draw_word(edit canvas: Canvas, word: Str, left: Int, top: Int, size: Int) -> Int {
  font.draw(edit canvas, word, left, top, size, palette.caption)
  left + font.width(word, size)
}

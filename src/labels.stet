// Lays out and draws what's written in a zone: its name, its count and a box for each waiting cart.
// A label that doesn't fit is left out, since part of one, such as the A1 of A12, would mislead.
import ./canvas { Canvas, Rect }
import ./font
import ./palette

// Labels keep clear of the boldest outline's 3 pixels, with 1 more for their own dark edge. A roomy
// zone can spare another 3, which keeps them clear of a band too.
const tight_margin = 4
const roomy_margin = 7
const roomy_side = 48

// Text is only twice the size where there's room for two lines with a gap, and for four characters.
const large_text_height = 2 * 2 * font.height + 6
const large_text_width = 4 * 2 * font.advance

const label_gap = 2  // room for the dark edges of two labels
const name_gap = 4   // wider, so that a name and a count on one line don't read as one word

// Where each label may go. `size` is how many pixels across a dot of the font is.
type Places { size: Int, name: Rect, count: Rect? = none, carts: Rect? = none }

pub fn draw_labels(edit canvas: Canvas, zone: Rect, name: Str, queue: Int) {
  count = "{queue}"
  places = lay_out(zone, count, has_queue: queue > 0) else return
  if places.count is some(place) {
    draw_label(edit canvas, count, place.left, place.top, places.size)
  }

  if places.carts is some(row) { draw_carts(edit canvas, row, queue, places.size) }
  draw_name(edit canvas, places.name, name, places.size)
}

// The name goes at the top left, and the count at the bottom right, with the carts beside it. It's
// none if the zone is too low for a line of text.
fn lay_out(zone: Rect, count: Str, has_queue: Bool) -> Places? {
  room = zone.inset(if zone.shorter_side() < roomy_side { tight_margin } else { roomy_margin })
  size = text_size(room, count)
  (width, height) = (font.width(count, size), font.height * size)
  if room.height() < height { return none }
  if not has_queue or room.width() < width { return Places { size, name: room } }

  corner = Rect.at(room.right - width, room.bottom - height, width, height)
  if room.height() < 2 * height + label_gap {
    // There's only one line, so the name gets what the count leaves, and the carts are left out.
    return Places { size, name: Rect { ..room, right: corner.left - name_gap }, count: corner }
  }

  carts = Rect { ..room, top: corner.top, right: corner.left - label_gap }
  Places { size, name: room, count: corner, carts }
}

// A long count is drawn small rather than left out.
fn text_size(room: Rect, count: Str) -> Int {
  is_wide_enough = room.width() >= max(large_text_width, font.width(count, 2))
  if room.height() >= large_text_height and is_wide_enough { 2 } else { 1 }
}

// A name that's too long for this size is tried at the smallest.
fn draw_name(edit canvas: Canvas, room: Rect, name: Str, size: Int) {
  // A bare number is always a count.
  title = if name.bytes.all(byte => byte.is_digit()) { "#{name}" } else { "{name}" }
  if [size, 1].first_where(each => font.width(title, each) <= room.width()) is some(fitting) {
    draw_label(edit canvas, title, room.left, room.top, fitting)
  }
}

// One box for each waiting cart. If they don't all fit they merge into a bar, since a reviewer
// would count the boxes that did. A short bar is left out, since it looks like a minus sign.
fn draw_carts(edit canvas: Canvas, row: Rect, queue: Int, size: Int) {
  pitch = 5 * size
  room_for = row.width() / pitch
  if queue <= room_for {
    for cart in 0..queue {
      draw_box(edit canvas, Rect.at(row.left + cart * pitch, row.top, 4 * size, row.height()))
    }
  } else if room_for >= 3 {
    draw_box(edit canvas, row.inset(size))
  }
}

fn draw_box(edit canvas: Canvas, box: Rect) {
  canvas.fill(box, palette.panel)
  canvas.fill(box.inset(1), palette.ink)
}

// A dark edge keeps the text readable on the brightest glow.
pub fn draw_label(edit canvas: Canvas, text: Str, left: Int, top: Int, size: Int) {
  for (x, y) in [(-1, 0), (1, 0), (0, -1), (0, 1), (1, 1)] {
    font.draw(edit canvas, text, left + x, top + y, size, palette.panel)
  }

  font.draw(edit canvas, text, left, top, size, palette.ink)
}

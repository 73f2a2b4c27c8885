// Reads a PPM file as a reviewer would, so that tests can say what a picture tells them.
import ./canvas { Canvas, Color, Rect, hex }
import ./font

pub data Image { width: Int, height: Int, pixels: List<u8> }

pub fn Image.of(ppm: [u8]) -> Image {
  header = ppm.first_items(20).words().list()
  width = header[1].to_int() else panic("the header has a width")
  height = header[2].to_int() else panic("the header has a height")
  pixels = ppm.strip_prefix("P6\n{width} {height}\n255\n") else panic("it's a PPM file")
  if pixels.size != width * height * 3 { panic("the file has every pixel") }
  Image { width, height, pixels }
}

pub fn Image.color_at(self, x: Int, y: Int) -> Color {
  at = (y * @width + x) * 3
  Color { r: @pixels[at], g: @pixels[at + 1], b: @pixels[at + 2] }
}

pub data Word { text: Text, bounds: Rect }

// All that's written in this color, line by line. A cart's box reads as |, a bar as =, one
// that's too stubby to tell from a minus sign as -, and any other mark as *.
pub fn Image.words(self, area: Rect, color: Color) -> List<Word> {
  var words = List<Word>()
  for line in @rows(area, color) {
    marks = @columns(line, color).map(column => @trimmed(column, color))
    space = marks.map(mark => mark.height()).max() else 0  // It's as wide as a letter is tall.
    for index, mark in marks {
      if index == 0 or mark.left - marks[index - 1].right >= space {
        words.push(Word { text: "", bounds: mark })
      }

      edit word = words[words.size - 1]
      word.text.push_char(character_of(@shape(mark, color)))
      word.bounds.right = mark.right
    }
  }

  words
}

pub fn Image.text(self, area: Rect, color: Color) -> Text {
  @words(area, color).map(word => word.text).join(" ")
}

// The parts of the area that have the color, with a blank row between each and the next.
fn Image.rows(self, area: Rect, color: Color) -> List<Rect> {
  runs(area.top, area.bottom, y => @has(color, Rect { ..area, top: y, bottom: y + 1 }))
    .map(((top, bottom)) => Rect { ..area, top, bottom })
}

fn Image.columns(self, area: Rect, color: Color) -> List<Rect> {
  runs(area.left, area.right, x => @has(color, Rect { ..area, left: x, right: x + 1 }))
    .map(((left, right)) => Rect { ..area, left, right })
}

fn Image.trimmed(self, column: Rect, color: Color) -> Rect {
  parts = @rows(column, color)
  Rect { ..column, top: parts[0].top, bottom: parts[parts.size - 1].bottom }
}

pub fn Image.has(self, color: Color, area: Rect) -> Bool {
  for y in area.top..area.bottom {
    for x in area.left..area.right {
      if @color_at(x, y) == color { return true }
    }
  }

  false
}

// Which pixels have the color, row by row.
type Shape = List<List<Bool>>

fn Image.shape(self, area: Rect, color: Color) -> Shape {
  List.filled_by(area.height(), y => {
    List.filled_by(area.width(), x => @color_at(area.left + x, area.top + y) == color)
  })
}

// Where each run of marked positions starts and ends.
fn runs(from: Int, to: Int, is_marked: fn(Int) -> Bool) -> List<(Int, Int)> {
  var found = List<(Int, Int)>(), start = from
  for at in from..=to {
    if at < to and is_marked(at) { continue }
    if start < at { found.push((start, at)) }
    start = at + 1
  }

  found
}

const glyphs: Map<Shape, Char> = draw_glyphs()

fn draw_glyphs() -> Map<Shape, Char> {
  var shapes = Map<Shape, Char>()
  for size in [1, 2] {
    for character in "ABCDEFGHIJKLMNOPQRSTUVWXYZ0123456789-.:#".chars {
      var page = Canvas.new(font.width("{character}", size), font.height * size, hex(0))
      font.draw(edit page, "{character}", 0, 0, size, hex(1))
      image = Image.of(page.ppm())
      column = image.columns(Rect.at(0, 0, image.width, image.height), hex(1))[0]
      shapes[image.shape(image.trimmed(column, hex(1)), hex(1))] = character
    }
  }

  shapes
}

fn character_of(shape: Shape) -> Char {
  if glyphs.get(shape) is some(character) { return character }
  if shape.any(row => row.has(false)) { return '*' }
  if [font.height - 2, 2 * font.height - 2].has(shape.size) { return '|' }
  if shape[0].size < 3 * shape.size { '-' } else { '=' }
}

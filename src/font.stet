// A small bitmap font of capitals, digits and the punctuation of names and times.
import ./canvas { Canvas, Color, Rect }

pub const height = 7
const glyph_width = 5
pub const advance = glyph_width + 1

// The sheet has these characters in this order, in bands of `per_band`.
const characters = "ABCDEFGHIJKLMNOPQRSTUVWXYZ0123456789-_.:/+? #"
const per_band = 15

const sheet = """
  .###. ####. .###. ####. ##### ##### .###. #...# .###. ..### #...# #.... #...# #...# .###.
  #...# #...# #...# #...# #.... #.... #...# #...# ..#.. ...#. #..#. #.... ##.## #...# #...#
  #...# #...# #.... #...# #.... #.... #.... #...# ..#.. ...#. #.#.. #.... #.#.# ##..# #...#
  ##### ####. #.... #...# ####. ####. #.### ##### ..#.. ...#. ##... #.... #.#.# #.#.# #...#
  #...# #...# #.... #...# #.... #.... #...# #...# ..#.. ...#. #.#.. #.... #...# #..## #...#
  #...# #...# #...# #...# #.... #.... #...# #...# ..#.. #..#. #..#. #.... #...# #...# #...#
  #...# ####. .###. ####. ##### #.... .#### #...# .###. .##.. #...# ##### #...# #...# .###.

  ####. .###. ####. .#### ##### #...# #...# #...# #...# #...# ##### .###. ..#.. .###. ####.
  #...# #...# #...# #.... ..#.. #...# #...# #...# #...# #...# ....# #...# .##.. #...# ....#
  #...# #...# #...# #.... ..#.. #...# #...# #...# .#.#. .#.#. ...#. #..## ..#.. ....# ....#
  ####. #...# ####. .###. ..#.. #...# #...# #.#.# ..#.. ..#.. ..#.. #.#.# ..#.. ...#. .###.
  #.... #.#.# #.#.. ....# ..#.. #...# #...# #.#.# .#.#. ..#.. .#... ##..# ..#.. ..#.. ....#
  #.... #..#. #..#. ....# ..#.. #...# .#.#. #.#.# #...# ..#.. #.... #...# ..#.. .#... ....#
  #.... .##.# #...# ####. ..#.. .###. ..#.. .#.#. #...# ..#.. ##### .###. .###. ##### ####.

  ...#. ##### ..##. ##### .###. .###. ..... ..... ..... ..... ....# ..... .###. ..... .#.#.
  ..##. #.... .#... ....# #...# #...# ..... ..... ..... .##.. ....# ..#.. #...# ..... .#.#.
  .#.#. ####. #.... ...#. #...# #...# ..... ..... ..... .##.. ...#. ..#.. ....# ..... #####
  #..#. ....# ####. ..#.. .###. .#### .###. ..... ..... ..... ..#.. ##### ...#. ..... .#.#.
  ##### ....# #...# .#... #...# ....# ..... ..... ..... .##.. .#... ..#.. ..#.. ..... #####
  ...#. #...# #...# .#... #...# ...#. ..... ..... .##.. .##.. #.... ..#.. ..... ..... .#.#.
  ...#. .###. .###. .#... .###. .##.. ..... ##### .##.. ..... #.... ..... ..#.. ..... .#.#.
  """

const sheet_rows: List<Text> = sheet.lines().map(row => "{row}")

// `size` is how many pixels wide each of the font's dots is.
pub fn width(text: Str, size: Int) -> Int { max(text.char_count() * advance - 1, 0) * size }

// Lower case is drawn as capitals, and a character that the font lacks as a question mark.
pub fn draw(edit canvas: Canvas, text: Str, left: Int, top: Int, size: Int, color: Color) {
  for position, character in text.upper_ascii().char_list() {
    glyph = glyph_of(character) else glyph_of('?') else panic("the font has a question mark")
    for y in 0..height {
      row = sheet_rows[glyph / per_band * (height + 1) + y]
      for x in 0..glyph_width {
        if row[glyph % per_band * advance + x] != '#' { continue }
        dot = Rect.at(left + (position * advance + x) * size, top + y * size, size, size)
        canvas.fill(dot, color)
      }
    }
  }
}

fn glyph_of(character: Char) -> Size? { characters.bytes.find(try u8.of(Int(character))) }

import ./viewer { Image }

test "carts that don't all fit merge into a bar" {
  rows = [3, 4].map(queue => {
    var page = Canvas.new(15, 7, palette.floor)
    draw_carts(edit page, Rect.at(0, 0, 15, 7), queue, 1)
    List.filled_by(15, x => if page.get(x, 3) == palette.ink { "#" } else { "." }).join("")
  })

  expect rows == [".##...##...##..", "..###########.."]
}

// What can be read in a zone of this many pixels.
fn labels(width: Int, height: Int, name: Str, queue: Int) -> Text {
  var page = Canvas.new(width, height, palette.floor)
  draw_labels(edit page, Rect.at(0, 0, width, height), name, queue)
  Image.of(page.ppm()).text(Rect.at(0, 0, width, height), palette.ink)
}

test labels {
  120, 60, "Dock-1", 0  => "DOCK-1"
  120, 60, "Dock-1", 1  => "DOCK-1 | 1"
  120, 60, "Dock-1", 7  => "DOCK-1 ||||||| 7"
  120, 60, "Dock-1", 10 => "DOCK-1 =10"
  120, 20, "Dock-1", 25 => "DOCK-1 25"
  40, 40, "Dock-1", 2   => "|| 2"
  24, 24, "A", 2        => "A 2"
  24, 24, "A", 100      => "A"
  120, 8, "A", 1        => ""
}

type Across = Int where 8 <= it <= 130
type Down = Int where 8 <= it <= 60
type Letters = Int where 1 <= it <= 8

test "a label is exact, or else it's left out" (
  width: Across,
  height: Down,
  name_length: Letters,
  carts: u8,
  is_huge: Bool,
) {
  name = "WESTGATE"[..name_length]
  queue = if is_huge { 9973 * Int(carts) } else { Int(carts) }
  text = labels(width, height, name, queue)
  letters = text.bytes.filter(byte => byte.is_letter())
  digits = text.bytes.filter(byte => byte.is_digit())
  expect not text.has('*')
  expect letters.is_empty() or letters == name.bytes
  expect digits.is_empty() or digits == "{queue}".bytes
  expect not text.has('|') or text.count("|") == queue

  // The count comes before the name, when there's only room for one of them.
  expect digits.size > 0 or queue == 0 or height < 15 or width < 6 * "{queue}".size + 14
}

test "a bare number in a zone of any size is its count" {
  (name, shown) = each(
    ("7", "#7"),
    ("0", "#0"),
    ("007", "#007"),
    ("12", "#12"),
    ("99999999999999999999", "#99999999999999999999"),
    ("#7", "#7"),
    ("7#", "7#"),
    ("7a", "7A"),
  )

  queue = each(0, 7, 12, 1000)
  count = if queue > 0 { "{queue}" } else { "" }
  fitting = ["", count, "{shown}", shown + count]
  for height in [14, 15, 16, 24, 47, 48] {
    for width in List.filled_by(63, at => 8 + at) + [300] {
      text = labels(width, height, name, queue).bytes.filter(byte => byte is not ' ' | '|' | '=')
      expect fitting.any(label => label.bytes == text)
      if width == 300 and height > 14 { expect text == (shown + count).bytes }
    }
  }
}

test "no count looks negative, in a zone of any width" {
  width = each(8..=130)
  expect not labels(width, each(24, 60), "A", each(2, 9, 10, 100)).has('-')
}

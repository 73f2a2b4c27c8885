import ./canvas { hex }
import ./samples { sketch }

fn drawn(text: Str, size: Int = 1) -> List<Text> {
  var page = Canvas.new(width(text, size), height * size, hex(0))
  draw(edit page, text, 0, 0, size, hex(0xffffff))
  sketch(page)
}

test "text fills the width that it's measured at" {
  expect drawn("T-7") == [
    "#####.......#####",
    "..#.............#",
    "..#............#.",
    "..#....###....#..",
    "..#..........#...",
    "..#..........#...",
    "..#..........#...",
  ]

  expect drawn("T", 2)[1..3] == ["##########", "....##...."]
}

// Other tests read numbers back by this font, so they couldn't tell if two digits changed places.
test "each digit has its own shape" {
  expect drawn("0123456789") == [
    ".###....#....###..####.....#..#####...##..#####..###...###.",
    "#...#..##...#...#.....#...##..#......#........#.#...#.#...#",
    "#..##...#.......#.....#..#.#..####..#........#..#...#.#...#",
    "#.#.#...#......#...###..#..#......#.####....#....###...####",
    "##..#...#.....#.......#.#####.....#.#...#..#....#...#.....#",
    "#...#...#....#........#....#..#...#.#...#..#....#...#....#.",
    ".###...###..#####.####.....#...###...###...#.....###...##..",
  ]
}

test "a number sign has its own shape" {
  expect drawn("#") == [".#.#.", ".#.#.", "#####", ".#.#.", "#####", ".#.#.", ".#.#."]
}

test "no two characters look alike" {
  expect Set.of(characters.char_list().map(character => drawn("{character}"))).size
    == characters.size
}

test "other characters have stand-ins" { expect drawn("aé倉*") == drawn("A???") }

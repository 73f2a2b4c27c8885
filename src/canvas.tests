import ./samples { sketch }

const black = hex(0)
const white = hex(0xffffff)

test "a PPM file has a header, and then the rows from the top" {
  var canvas = Canvas.new(2, 2, hex(0x616263))
  canvas.set(1, 0, hex(0x78797a))
  expect canvas.ppm() == "P6\n2 2\n255\nabcxyzabcabc".bytes
}

test "a color comes back from linear light unchanged" {
  expect Color.of(shading.srgb(0x10a0f0)) == hex(0x10a0f0)
}

test "an outline stays inside its rectangle" {
  var solid = Canvas.new(7, 4, black), dashed = Canvas.new(7, 4, black)
  solid.outline(Rect.at(1, 0, 6, 3), 1, white)
  dashed.outline(Rect.at(1, 0, 6, 3), 1, white, dash: 2)
  expect sketch(solid) == [".######", ".#....#", ".######", "......."]
  expect sketch(dashed) == [".##..##", ".#....#", "...##..", "......."]
}

import ./samples { two_zones }
import ./text_file { TextFile }
import ./timing { Millis, Timing }
import ./viewer { Image }
import ./zone { Zone }
import ./zone_log

fn floor_of(width: Int, height: Int) -> Plan {
  plan.parse(TextFile("floor {width} {height}\nzone A 0 0 1 1"))
}

const lit = Look { glow: 200, queue: 9, is_held: true }

test "the clock gives the frame's time" {
  expect clock_text(Scene { time: 1_799_309_700_250, zones: [] }) == "2027-01-07 08:15:00.250 UTC"
  painter = Painter.new(two_zones(), 8)
  expect painter.draw(Scene { time: 0, zones: [lit, lit] }).ppm()
    != painter.draw(Scene { time: 1, zones: [lit, lit] }).ppm()
}

fn clock_at(time: Millis) -> Text {
  frame = Painter.new(floor_of(1, 1), 8).draw(Scene { time, zones: [lit] })
  Image.of(frame.ppm()).text(Rect.at(0, 0, frame.width, bar_height), palette.ink)
}

test clock_at {
  1_799_309_700_250   => "2027-01-07 08:15:00.250 UTC"
  1_798_761_599_999   => "2026-12-31 23:59:59.999 UTC"
  1_835_444_927_086   => "2028-02-29 13:48:47.086 UTC"
  0                   => "1970-01-01 00:00:00.000 UTC"
  -1                  => "1969-12-31 23:59:59.999 UTC"
  -62_167_219_200_000 => "0000-01-01 00:00:00.000 UTC"
  253_402_300_799_999 => "9999-12-31 23:59:59.999 UTC"
}

test "the clock's text names the very millisecond" (time: Millis) {
  shown = clock_text(Scene { time, zones: [] })
  expect zone_log.parse_stamp(shown.replace(" UTC", "Z"))?.time == time
}

// A legend of either size, below a zone in the top left corner that has this look.
fn frame_with_legend(look: Look) -> (Image, Rect) {
  text = "floor {each(60, 120)} 4\nzone A 0 0 8 4"
  frame = Painter.new(plan.parse(TextFile(text)), 8).draw(Scene { time: 0, zones: [look] })
  (Image.of(frame.ppm()), Rect.at(0, frame.height - bar_height, frame.width, bar_height))
}

test "each of the legend's numbers is on the glow of a zone with that queue" {
  (position, queue) = each((0, 0), (1, 1), (2, 2), (3, 4), (4, 8), (5, 16))
  level = glow.level(Zone { queue, light: :lit }, Timing { start: 0, rate: 1 }, 0, 0)
  (image, legend) = frame_with_legend(Look { glow: level, queue, is_held: false })
  numbers = image.words(legend, palette.ink)
  expect numbers.map(number => number.text) == ["0", "1", "2", "4", "8", "16"]

  number = numbers[position].bounds
  expect image.color_at(number.left, number.top - 2) == image.color_at(32, bar_height + 16)
}

test "each of the legend's outlines is that of a zone in the state that it names" {
  (position, queue, is_held) = each((0, 0, false), (1, 3, false), (2, 3, true))
  (image, legend) = frame_with_legend(Look { glow: 0, queue, is_held })
  words = image.words(legend, palette.caption)
  expect words.map(word => word.text).join(" ") == "FREE RESERVED HELD GLOW BY CARTS WAITING"

  // The swatch is the 18 pixels that end 6 before its word.
  corner = image.color_at(words[position].bounds.left - 24, legend.top + 11)
  expect corner == image.color_at(0, bar_height)
}

test "the usual scale fills a screen" {
  expect fitting_scale(floor_of(64, 30)) == 20
  expect fitting_scale(floor_of(10, 48)) == 14
  expect fitting_scale(floor_of(2000, 1)) == 8
}

test "the clock and the legend fit, however narrow the floor is" {
  width = each(1, 60, 119, 120)
  frame = Painter.new(floor_of(width, 1), 8).draw(Scene { time: 0, zones: [lit] })
  expect (frame.width, frame.height) == (max(width * 8, 480), 88)
}

test "a floor that's too large at this scale is refused" {
  expect Painter.new(floor_of(2000, 1), 8).size() == (16_000, 88)
  expect Painter.new(floor_of(1, 2000), 9) fails TooLarge {}
}

test "the key for jams is at the right of the top bar, and changes nothing else" {
  plan = floor_of(each(1, 119, 120), 1)
  scene = Scene { time: 0, zones: [lit] }
  plain = Painter.new(plan, 8).draw(scene)
  var keyed = Painter.new(plan, 8, has_jam_key: true).draw(scene)
  image = Image.of(keyed.ppm())
  corner = Rect.at(plain.width - 80, 0, 80, bar_height)
  words = image.words(corner, palette.caption)
  expect words.map(word => word.text) == ["JAM"]
  expect image.color_at(words[0].bounds.left - 24, 11) == palette.jam

  keyed.fill(corner, palette.panel)
  expect keyed.ppm() == plain.ppm()
}

import ./samples { lines_of, two_zones }

fn floor_of(width: Int, height: Int) -> Plan {
  plan.parse(lines_of("floor {width} {height}\nzone A 0 0 1 1"))
}

const lit = Look { glow: 200, queue: 9, is_held: true }

test "the clock gives the frame's time" {
  expect clock_text(Scene { time: 1_799_309_700_250, zones: [] }) == "2027-01-07 08:15:00.250 UTC"
  painter = Painter.new(two_zones(), 8)
  expect painter.draw(Scene { time: 0, zones: [lit, lit] }).ppm()
    != painter.draw(Scene { time: 1, zones: [lit, lit] }).ppm()
}

test "the usual scale fills a screen" {
  expect fitting_scale(floor_of(64, 30)) == 20
  expect fitting_scale(floor_of(10, 48)) == 14
  expect fitting_scale(floor_of(2000, 1)) == 8
}

test "the clock and the legend fit, however narrow the floor is" {
  width = each(1, 60, 119, 120)
  frame = Painter.new(floor_of(width, 1), 8).draw(Scene { time: 0, zones: [lit] })
  expect (frame.width, frame.height) == (max(width * 8, 480), 88)
}

test "a floor that's too large at this scale is refused" {
  expect Painter.new(floor_of(2000, 1), 8).size() == (16_000, 88)
  expect Painter.new(floor_of(1, 2000), 9) fails TooLarge {}
}

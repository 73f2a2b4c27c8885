const ten_a_second = Timing { start: 0, rate: 10_000 }

// Frame 3 is the first to show this release.
const released = Zone { queue: 5, light: :fading(250, 5) }

test "a fade eases out over its frames, and is then dark" {
  expect level(Zone { queue: 5, light: :lit }, ten_a_second, 4, 2) == 167
  expect [3, 4, 5, 6, 7, 8].map(frame => level(released, ten_a_second, 4, frame))
    == [149, 107, 58, 17, 0, 0]
}

test "with no fade frames, a release is dark at once" {
  expect level(released, ten_a_second, 0, 3) == 0
}

test "the longest fade is still lit in its last frame" {
  fade = u32.max_value()
  expect level(released, ten_a_second, fade, 3) == 166
  expect level(released, ten_a_second, fade, 2 + Int(fade)) == 1
  expect level(released, ten_a_second, fade, 3 + Int(fade)) == 0
}

test "each of the first 25 carts adds to the glow, and none ever dims it" {
  for queue in 0..25 { expect queue_level(queue) < queue_level(queue + 1) }
  for queue in 0..100_000 { expect queue_level(queue) <= queue_level(queue + 1) }
  expect queue_level(Int.max_value()) == 255
}

test "from any level, a fade dims at once and never brightens" {
  for from in 2..=255 {
    expect faded(u8(from), fade_steps - 1) < from
    for left in 2..fade_steps { expect faded(u8(from), left - 1) <= faded(u8(from), left) }
  }
}

const thirty = Timing { start: 5000, rate: 30_000 }

test "a frame's time is a whole millisecond" {
  expect [0, 1, 2, 3, -1].map(frame => thirty.time_of(frame)) == [5000, 5033, 5066, 5100, 4966]
}

test "an entry between two frames belongs to the later one" {
  expect thirty.frame_of(5000) == 0
  expect thirty.frame_of(5001) == 1
  expect thirty.frame_of(5033) == 1
  expect thirty.frame_of(5034) == 2
  expect thirty.frame_of(4966) == -1
  expect thirty.last_frame_by(5065) == 1
  expect thirty.last_frame_by(5066) == 2
}

test "29.97 frames a second doesn't drift" {
  expect Timing { start: 0, rate: 29_970 }.time_of(2_589_408) == 24 * 60 * 60 * 1000
}

test "the longest film at the highest rate doesn't overflow" {
  timing = Timing { start: time.min_millis, rate: 1_000_000 }
  expect timing.time_of(timing.frame_of(time.max_millis)) == time.max_millis
}

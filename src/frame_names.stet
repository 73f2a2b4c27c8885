// The names of a film's files.

pub fn frame_name(frame: Int) -> Text { "frame_{frame.zero_pad(6)}.ppm" }

pub fn is_frame_name(name: Str) -> Bool {
  name.trim_prefix("frame_").trim_suffix(".ppm").parse_digits(10) is some(frame)
    and name == frame_name(frame)
}

test "a long film's frames each keep a name of their own" {
  expect [999, 1000, 123_456, 1_000_000].map(frame_name)
    == ["frame_000999.ppm", "frame_001000.ppm", "frame_123456.ppm", "frame_1000000.ppm"]
}

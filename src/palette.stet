// The colors of a frame.
import shading { sqrt, srgb }
import ./canvas { Color, hex }
import ./glow { Level }

pub const panel = hex(0x05070a)
pub const floor = hex(0x0f141b)
pub const grid = hex(0x161d27)
pub const rack = hex(0x1f2937)
pub const rack_edge = hex(0x303d4f)
pub const ink = hex(0xe8edf4)
pub const caption = hex(0x93a1b5)
pub const free = hex(0x4d5b6e)
pub const reserved = hex(0xd9dfe8)
pub const held = hex(0x35d6f0)
pub const jam = hex(0xff00ff)

// A glow heats up through these colors, like an ember.
const stops: List<(Int, u32)> = [(0, 0x12161c), (80, 0x84281e), (170, 0xee7a22), (255, 0xffe9a0)]

const glows: List<Color> = List.filled_by(256, level => between_stops(level))

pub fn glow(level: Level) -> Color { glows[level] }

// Square roots of light are mixed, so that equal steps look about equal.
fn between_stops(level: Int) -> Color {
  next = 1 + stops[1..].count(stop => stop.0 < level)
  (low, from) = stops[next - 1]
  (high, to) = stops[next]
  root = srgb(from).map(sqrt).mix(srgb(to).map(sqrt), F32(level - low) / F32(high - low))
  Color.of(root * root)
}

test "each level is brighter than the one below it" {
  for level in 0..255 {
    dimmer = glow(u8(level))
    brighter = glow(u8(level + 1))
    expect dimmer != brighter
    expect dimmer.r <= brighter.r and dimmer.g <= brighter.g and dimmer.b <= brighter.b
  }
}

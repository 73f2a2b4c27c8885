// A grid of pixels, which can be saved as a PPM file.
import shading { Rgb }

// A pixel's sRGB bytes.
pub data Color { r: u8, g: u8, b: u8 }

pub fn hex(code: u32) -> Color {
  Color { r: u8.wrap(code >> 16), g: u8.wrap(code >> 8), b: u8.wrap(code) }
}

pub fn Color.of(light: Rgb) -> Color {
  packed = light.opaque().to_packed()
  Color { r: u8.wrap(packed), g: u8.wrap(packed >> 8), b: u8.wrap(packed >> 16) }
}

// `right` and `bottom` are just outside it.
pub data Rect { left: Int, top: Int, right: Int, bottom: Int }

pub fn Rect.at(left: Int, top: Int, width: Int, height: Int) -> Rect {
  Rect { left, top, right: left + width, bottom: top + height }
}

pub fn Rect.width(self) -> Int { @right - @left }
pub fn Rect.height(self) -> Int { @bottom - @top }
pub fn Rect.shorter_side(self) -> Int { min(@width(), @height()) }

// A negative margin makes it larger.
pub fn Rect.inset(self, margin: Int) -> Rect {
  Rect {
    left: @left + margin,
    top: @top + margin,
    right: @right - margin,
    bottom: @bottom - margin,
  }
}

pub fn Rect.within(self, other: Rect) -> Rect {
  Rect {
    left: max(@left, other.left),
    top: max(@top, other.top),
    right: min(@right, other.right),
    bottom: min(@bottom, other.bottom),
  }
}

// Drawing outside the canvas is a bug, and panics.
pub type Canvas { pub readonly width: Size, pub readonly height: Size, bytes: List<u8> }

pub fn Canvas.new(width: Size, height: Size, color: Color) -> Canvas {
  var canvas = Canvas { width, height, bytes: List.filled(width * height * 3, u8(0)) }
  canvas.fill(Rect.at(0, 0, width, height), color)
  canvas
}

pub fn Canvas.get(self, x: Int, y: Int) -> Color {
  at = @offset(x, y)
  Color { r: @bytes[at], g: @bytes[at + 1], b: @bytes[at + 2] }
}

pub fn Canvas.set(edit self, x: Int, y: Int, color: Color) {
  at = @offset(x, y)
  @bytes[at] = color.r
  @bytes[at + 1] = color.g
  @bytes[at + 2] = color.b
}

fn Canvas.offset(self, x: Int, y: Int) -> Int {
  require 0 <= x < @width, 0 <= y < @height

  (y * @width + x) * 3
}

pub fn Canvas.fill(edit self, rect: Rect, color: Color) {
  for y in rect.top..rect.bottom {
    for x in rect.left..rect.right { @set(x, y, color) }
  }
}

// Draws a border just inside the rectangle. `dash` is the length of its dashes, if it has any.
pub fn Canvas.outline(edit self, rect: Rect, thickness: Int, color: Color, dash: Int? = none) {
  sides = [
    Rect { ..rect, bottom: rect.top + thickness },
    Rect { ..rect, top: rect.bottom - thickness },
    Rect { ..rect, right: rect.left + thickness },
    Rect { ..rect, left: rect.right - thickness },
  ]

  for side in sides {
    for y in side.top..side.bottom {
      for x in side.left..side.right {
        is_gap =
          dash is some(length) and ((x - rect.left) / length + (y - rect.top) / length) % 2 == 1
        if not is_gap { @set(x, y, color) }
      }
    }
  }
}

pub fn Canvas.ppm(self) -> List<u8> { concat(["P6\n{@width} {@height}\n255\n", @bytes]) }

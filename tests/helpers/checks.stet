// What the tests read from frames and from always-on faces.
import dials { AlwaysOn, Color, Frame }

// The list of what was simplified, on one line.
pub fn listed(always_on: AlwaysOn) -> Text { always_on.simplified.map(each => "{each}").join(", ") }

// The most that the red, green or blue differs between two pixels.
pub fn levels_apart(a: u32, b: u32) -> Int {
  var most = 0
  for shift in [0, 8, 16] {
    most = max(most, (Int((a >> shift) & 0xff) - Int((b >> shift) & 0xff)).abs())
  }

  most
}

// The most levels that any pixel differs by between two frames.
pub fn worst_difference(a: Frame, b: Frame) -> Int {
  require a.width == b.width, a.height == b.height

  var worst = 0
  for at, pixel in a.pixels { worst = max(worst, levels_apart(pixel, b.pixels[at])) }
  worst
}

// Says whether a pixel is within one level of a color.
pub fn has_color(frame: Frame, column: Int, row: Int, rgb: u32) -> Bool {
  Color { red, green, blue } = frame.color_at(column, row)
  levels_apart((u32(red) << 16) | (u32(green) << 8) | u32(blue), rgb) <= 1
}

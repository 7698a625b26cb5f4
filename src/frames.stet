// A finished picture.
import ./design { Color, Side }

// The pixels go row by row from the top left, each as 0x00RRGGBB.
pub data Frame { width: Side, height: Side, pixels: List<u32> } where pixels.size == width * height

pub fn Frame.black(width: Side, height: Side) -> Frame {
  Frame { width, height, pixels: List.filled(width * height, u32(0)) }
}

pub fn Frame.color_at(self, x: Int, y: Int) -> Color {
  require 0 <= x < @width, 0 <= y < @height
  claim never panics

  [_, red, green, blue] = @pixels[y * @width + x].be_bytes()
  Color { red, green, blue }
}

// Counts the pixels that aren't pure black.
pub fn Frame.lit_pixels(self) -> Int {
  claim never panics
  claim result == @pixels.count(pixel => pixel != 0)

  count_lit(@pixels)
}

simd fn count_lit(pixels: [u32]) -> Int {
  require pixels.size <= u32.max_value()
  claim result == pixels.count(pixel => pixel != 0)

  // A 32-bit count keeps twice as many lanes busy as an Int would.
  var lit: u32 = 0
  for pixel in pixels { lit += u32(pixel != 0) }

  lit
}

// Returns three bytes for each pixel: its red, green and blue.
pub fn Frame.rgb_bytes(self) -> List<u8> {
  claim never panics

  var bytes = List<u8>()
  bytes.reserve(3 * @pixels.size)
  for pixel in @pixels { bytes.extend(pixel.be_bytes()[1..]) }
  bytes
}

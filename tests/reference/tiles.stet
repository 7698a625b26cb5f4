// Turns distances into coverage, outlines and glows, for one small square of pixels at a time.
import /src/design { Color, Shape }
import ./formulas { grid_side, grid_size, larger, limited }
import /src/frames { Frame }

// A shape's colors and widths, in the form that the vector loops use.
pub type Paint<T: Float + Ordered> {
  fill: Ink<T>,
  outline: Ink<T>,
  glow: Ink<T>,
  rim: T,  // The outline's width.
  glow_radius: T,

  // The most of a pixel that the shape can cover, with its outline and without it.
  whole_limit: T,
  core_limit: T,
}

// A part that a shape doesn't have gets an opacity of 0.
data Ink<T: Float + Ordered> { red: T, green: T, blue: T, opacity: T }

fn Ink.new(color: Color?, opacity: F64) -> Ink<T> {
  Color { red, green, blue } = (color else Color.hex(0x000000))
  shown = if color is none { 0.0 } else { opacity }
  Ink { red: T(red), green: T(green), blue: T(blue), opacity: T(shown) }
}

pub fn Paint.new(shape: Shape) -> Paint<T> {
  rim = shape.outline?.width else 0.0
  thickness = shape.form.thickness()
  Paint {
    fill: Ink<T>(shape.fill, 1.0),
    outline: Ink<T>(shape.outline?.color, 1.0),
    glow: Ink<T>(shape.glow?.color, shape.glow?.strength else 0.0),
    rim: T(rim),
    glow_radius: T(shape.glow?.radius else 0.0),
    whole_limit: T(min(thickness, 1.0)),
    core_limit: T((thickness - 2.0 * rim).clamp(0.0, 1.0)),
  }
}

// Levels from 0 to 255. They're rounded only once, when the tile is stored.
pub type Tile<T: Float + Ordered> {
  red: [T; grid_size],
  green: [T; grid_size],
  blue: [T; grid_size],
}

pub inline fn Tile.black() -> Tile<T> {
  Tile { red: [T(0.0); grid_size], green: [T(0.0); grid_size], blue: [T(0.0); grid_size] }
}

// Paints a shape over the tile, given each pixel's distance from the shape's edge.
pub inline fn Tile.paint(edit self, paint: Paint<T>, distances: [T; grid_size]) {
  if paint.glow.opacity > 0.0 { @paint_glow(paint, distances) }

  Paint { fill, outline, rim, whole_limit, core_limit, .. } = paint
  if rim == 0.0 {
    for at in 0..grid_size {
      @blend(at, fill, fill.opacity * limited(0.5 - distances[at], T(0.0), whole_limit))
    }

    return
  }

  for at in 0..grid_size {
    core = limited(0.5 - rim - distances[at], T(0.0), core_limit)
    outlined = limited(0.5 - distances[at], T(0.0), whole_limit) - core
    filled = core * fill.opacity
    behind = 1.0 - outlined - filled
    @red[at] = @red[at] * behind + fill.red * filled + outline.red * outlined
    @green[at] = @green[at] * behind + fill.green * filled + outline.green * outlined
    @blue[at] = @blue[at] * behind + fill.blue * filled + outline.blue * outlined
  }
}

inline fn Tile.paint_glow(edit self, paint: Paint<T>, distances: [T; grid_size]) {
  Paint { glow, glow_radius, .. } = paint
  steepness = 1.0 / (glow_radius + 0.5)

  // A hollow shape's glow also fades inward, from the inside of its outline.
  depth = if paint.fill.opacity == 0.0 { paint.rim } else { T.infinity() }
  for at in 0..grid_size {
    gap = larger(distances[at], -depth - distances[at])
    fade = limited((glow_radius - gap) * steepness, T(0.0), T(1.0))
    @blend(at, glow, glow.opacity * fade * fade)
  }
}

inline fn Tile.blend(edit self, at: Int, color: Ink<T>, share: T) {
  require 0 <= at < grid_size

  @red[at] += (color.red - @red[at]) * share
  @green[at] += (color.green - @green[at]) * share
  @blue[at] += (color.blue - @blue[at]) * share
}

// Writes the tile with its top left pixel at (left, top), apart from what's off the screen.
pub inline fn Tile.store(self, left: Int, top: Int, edit frame: Frame) {
  require 0 <= left < frame.width, 0 <= top < frame.height

  var packed = [u32(0); grid_size]
  for at in 0..grid_size {
    packed[at] = (level(@red[at]) << 16) | (level(@green[at]) << 8) | level(@blue[at])
  }

  width = min(grid_side, frame.width - left)
  for row in 0..min(grid_side, frame.height - top) {
    (from, to) = (row * grid_side, (top + row) * frame.width + left)
    frame.pixels[to..to + width].copy_from(packed[from..from + width])
  }
}

inline fn level<T: Float + Ordered>(amount: T) -> u32 {
  u32((F32(amount) + 0.5).to_int_clamped(0, 255))
}

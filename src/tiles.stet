// Turns distances into coverage, outlines and glows, for one small square of pixels at a time.
import masks
import ./design { Color, Shape }
import ./formulas { larger, limited }
import ./grids { Cell, grid_size }

// A shape's colors and widths, in the form that the vector loops use.
pub type Paint<T: Float + Ordered> {
  fill: Ink<T>,
  outline: Ink<T>,
  glow: Ink<T>,
  rim: T,  // The outline's width.
  glow_radius: T,
  glow_steepness: T,

  // The most of a pixel that the shape can cover, with its outline and without it.
  whole_limit: T,
  core_limit: T,
}

// A part that a shape doesn't have gets an opacity of 0.
data Ink<T: Float + Ordered> { red: T, green: T, blue: T, opacity: T }

fn Ink.new(color: Color?, opacity: F64) -> Ink<T> {
  Color { red, green, blue } = (color else Color.hex(0x000000))
  shown = if color is none { 0.0 } else { opacity }
  Ink { red: T(red), green: T(green), blue: T(blue), opacity: T(shown) }
}

pub fn Paint.new(shape: Shape) -> Paint<T> {
  rim = shape.outline?.width else 0.0
  thickness = shape.form.thickness()
  glow_radius = T(shape.glow?.radius else 0.0)
  Paint {
    fill: Ink<T>(shape.fill, 1.0),
    outline: Ink<T>(shape.outline?.color, 1.0),
    glow: Ink<T>(shape.glow?.color, shape.glow?.strength else 0.0),
    rim: T(rim),
    glow_radius,
    glow_steepness: 1.0 / (glow_radius + 0.5),
    whole_limit: T(min(thickness, 1.0)),
    core_limit: T((thickness - 2.0 * rim).clamp(0.0, 1.0)),
  }
}

// Levels from 0 to 255. They're rounded only once, when the tile is finished.
pub type Tile<T: Float + Ordered> {
  red: [T; grid_size],
  green: [T; grid_size],
  blue: [T; grid_size],
}

// A finished tile, row by row, with each pixel as 0x00RRGGBB.
pub type Pixels = [u32; grid_size]

pub inline fn Tile.solid(color: Color) -> Tile<T> {
  Color { red, green, blue } = color
  Tile { red: [T(red); grid_size], green: [T(green); grid_size], blue: [T(blue); grid_size] }
}

// A tile that's only ever copied a lane at a time can stay in registers.
pub inline fn Tile.set(edit self, other: Tile<T>) {
  claim identical(self, other)

  for at in 0..grid_size { @red[at] = other.red[at] }
  for at in 0..grid_size { @green[at] = other.green[at] }
  for at in 0..grid_size { @blue[at] = other.blue[at] }
}

pub inline fn Tile.black() -> Tile<T> {
  Tile { red: [T(0.0); grid_size], green: [T(0.0); grid_size], blue: [T(0.0); grid_size] }
}

pub inline fn Tile.narrowed(self) -> Tile<F32> {
  var tile = Tile<F32>.black()
  for at in 0..grid_size {
    (tile.red[at], tile.green[at], tile.blue[at]) = (F32(@red[at]), F32(@green[at]), F32(@blue[at]))
  }

  tile
}

// Paints a shape over the tile, given each pixel's distance from the shape's edge.
pub inline fn Tile.paint(edit self, paint: Paint<T>, distances: [T; grid_size]) {
  if paint.glow.opacity > 0.0 { @paint_glow(paint, distances) }

  Paint { fill, outline, rim, whole_limit, core_limit, .. } = paint
  if rim == 0.0 {
    if fill.opacity == 0.0 { return }
    for at in 0..grid_size {
      @blend(at, fill, limited(0.5 - distances[at], T(0.0), whole_limit))
    }
  } else if fill.opacity == 0.0 {
    for at in 0..grid_size {
      core = limited(0.5 - rim - distances[at], T(0.0), core_limit)
      outlined = limited(0.5 - distances[at], T(0.0), whole_limit) - core
      behind = 1.0 - outlined
      @red[at] = @red[at] * behind + outline.red * outlined
      @green[at] = @green[at] * behind + outline.green * outlined
      @blue[at] = @blue[at] * behind + outline.blue * outlined
    }
  } else {
    for at in 0..grid_size {
      core = limited(0.5 - rim - distances[at], T(0.0), core_limit)
      outlined = limited(0.5 - distances[at], T(0.0), whole_limit) - core
      behind = 1.0 - outlined - core
      @red[at] = @red[at] * behind + fill.red * core + outline.red * outlined
      @green[at] = @green[at] * behind + fill.green * core + outline.green * outlined
      @blue[at] = @blue[at] * behind + fill.blue * core + outline.blue * outlined
    }
  }
}

// The same as a value, for proofs to name.
pub fn Tile.painted(self, paint: Paint<T>, distances: [T; grid_size]) -> Tile<T> {
  var tile = self
  tile.paint(paint, distances)
  tile
}

inline fn Tile.paint_glow(edit self, paint: Paint<T>, distances: [T; grid_size]) {
  Paint { glow, glow_radius, glow_steepness, .. } = paint

  // A hollow shape's glow also fades inward, from the inside of its outline.
  var gaps = [T(0.0); grid_size]
  for at in 0..grid_size { gaps[at] = distances[at] }
  if paint.fill.opacity == 0.0 {
    for at in 0..grid_size { gaps[at] = larger(gaps[at], -paint.rim - gaps[at]) }
  }

  for at in 0..grid_size {
    fade = limited((glow_radius - gaps[at]) * glow_steepness, T(0.0), T(1.0))
    @blend(at, glow, glow.opacity * fade * fade)
  }
}

inline fn Tile.blend(edit self, at: Int, color: Ink<T>, share: T) {
  require 0 <= at < grid_size

  @red[at] += (color.red - @red[at]) * share
  @green[at] += (color.green - @green[at]) * share
  @blue[at] += (color.blue - @blue[at]) * share
}

pub inline fn Tile.pixels(self) -> Pixels {
  claim every at in 0..grid_size { (result[at] != 0) == (@packed(at) >= 1.0) }

  var pixels = [u32(0); grid_size]
  for at in 0..grid_size { pixels[at] = u32(@packed(at).to_int_clamped(0, 0xffffff)) }
  pixels
}

// Which of those pixels wouldn't be black.
pub inline fn Tile.lit(self) -> u64 {
  claim every at in 0..grid_size { has_bit(result, at) == (@pixels()[at] != 0) }

  masks.bitmask_x64(at => @packed(at) >= 1.0)
}

// A pixel's 24 bits just fit in a float, so only one conversion is needed.
inline fn Tile.packed(self, at: Cell) -> F32 {
  level(@red[at]).mul_add(256.0, level(@green[at])).mul_add(256.0, level(@blue[at]))
}

// Each level is a blend of others from 0 to 255, so this is in that range too.
inline fn level<T: Float + Ordered>(amount: T) -> F32 { (F32(amount) + 0.5).floor() }

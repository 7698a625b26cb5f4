// What a designer writes: a face and its shapes. Lengths are in pixels, and angles are in degrees,
// clockwise from twelve o'clock.

// These two limits are far beyond any watch. They keep a frame within 64 MB, and keep infinities
// and NaNs out of the formulas.
pub type Side = Int where 1 <= it <= 4096
pub type Length = F64 where 0.0 <= it <= 8192.0

pub type Offset = F64 where -8192.0 <= it <= 8192.0
pub type Angle = F64 where it.is_finite()
pub type Sweep = F64 where 0.0 <= it <= 360.0
pub type Fraction = F64 where 0.0 <= it <= 1.0

// The higher it is, the longer a shape keeps its looks on the always-on display.
pub type Importance = Int where 1 <= it <= 100

// The shapes are painted in order, over black.
pub data Face { width: Side, height: Side, shapes: List<Shape> }

pub data Shape {
  name: Text,
  importance: Importance,
  form: Form,
  fill: Color? = none,  // Without one, the shape is hollow.
  outline: Outline? = none,
  glow: Glow? = none,
  center: Point = Point { x: 0.0, y: 0.0 },
}

// Says whether the shape is an hour, 24-hour or minute hand.
pub fn Shape.tells_time(self) -> Bool {
  @form is :hand(hand) and hand.unit is :hour | :hour24 | :minute
}

// Says whether the shape has a fill, or an outline or a glow that isn't switched off.
pub fn Shape.has_paint(self) -> Bool { @fill is not none or @has_outline() or @has_glow() }

internal fn Shape.without_switched_off_paint(take self) -> Shape {
  var shape = take self
  if not shape.has_outline() { shape.outline = none }
  if not shape.has_glow() { shape.glow = none }
  shape
}

// An outline of width 0 and a glow of strength 0 are switched off.
fn Shape.has_outline(self) -> Bool { (@outline?.width else 0.0) > 0.0 }
fn Shape.has_glow(self) -> Bool { (@glow?.strength else 0.0) > 0.0 }

// How far something is to the right of the middle of the screen, and below it.
pub data Point { x: Offset, y: Offset }

pub type Form = hand(Hand) | ring(Ring) | arc(Arc) | ticks(Ticks)

// The width of the widest disc that fits inside the form.
pub fn Form.thickness(self) -> F64 {
  match self {
    :hand(hand) => max(hand.width, hand.tip_width)
    :ring(ring) => if ring.is_disc() { ring.diameter() } else { ring.width }
    :arc(arc) => arc.width
    :ticks(ticks) => min(ticks.width, ticks.outer - ticks.inner)
  }
}

// A hand runs from `tail` behind its shape's center to `length` in front of it, and has a round
// cap beyond each end. It tapers from `width` at the tail to `tip_width`.
pub data Hand { unit: Unit, length: Length, width: Length, tip_width: Length, tail: Length = 0.0 }

// An `hour24` hand goes round once a day. It points up at midnight, and down at noon.
pub type Unit = hour | minute | second | hour24

// The radius is to the middle of the band. A radius of 0 makes a disc that's `width` across.
pub data Ring { radius: Length, width: Length }

pub fn Ring.is_disc(self) -> Bool { @radius <= @width / 2.0 }
pub fn Ring.diameter(self) -> F64 { 2.0 * @radius + @width }

// Part of a ring, with a round cap beyond each end.
pub data Arc { radius: Length, width: Length, start: Angle, sweep: Sweep }

// Evenly spaced marks, the first at twelve o'clock, that run from the radius `inner` to `outer`.
pub data Ticks {
  count: u16,
  inner: Length,
  outer: Length,
  width: Length,
  roundness: Fraction = 0.0,  // 0 gives square corners, and 1 gives pills or dots.
  omit_every: u16 = 0,  // 5 leaves out the minute marks where hour marks go, and 0 leaves out none.
} where inner <= outer

pub data Color { red: u8, green: u8, blue: u8 }

// Makes a color from a number such as 0xff8800.
pub fn Color.hex(rgb: u32) -> Color {
  require rgb <= 0xffffff

  Color { red: u8(rgb >> 16), green: u8.wrap(rgb >> 8), blue: u8.wrap(rgb) }
}

// An outline lies just inside the shape's edge, so it doesn't make the shape any larger.
pub data Outline { color: Color, width: Length }

// A glow lies under its shape, and fades to nothing at `radius` from it. Around a hollow shape it
// spreads both ways.
pub data Glow { color: Color, radius: Length, strength: Fraction = 1.0 }

pub type Hour = Int where 0 <= it < 24
pub type Sixtieth = Int where 0 <= it < 60
pub type Millisecond = Int where 0 <= it < 1000

pub data Time { hour: Hour, minute: Sixtieth, second: Sixtieth = 0, millisecond: Millisecond = 0 }

// Plain colors, times and shapes for tests to build on. A shape is white unless it's given a fill.
import dials { Color, Face, Form, Hand, Ring, Shape, Time, Unit }

pub const white = Color.hex(0xffffff)
pub const black = Color.hex(0x000000)

pub const noon = at(12)
pub const three_o_clock = at(3)

pub fn at(hour: Int, minute: Int = 0) -> Time { Time { hour, minute } }

// A face of a real watch's size.
pub fn watch(take shapes: List<Shape>) -> Face { Face { width: 454, height: 454, shapes } }

pub fn solid(form: Form) -> Shape { Shape { name: "shape", importance: 1, form, fill: white } }

// It's named after its unit.
pub fn hand(
  unit: Unit,
  importance: Int,
  length: F64,
  width: F64,
  tip_width: F64,
  fill: Color? = white,
  tail: F64 = 0.0,
) -> Shape {
  form: Form = :hand(Hand { unit, length, width, tip_width, tail })
  Shape { name: unit.name, importance, form, fill }
}

pub fn ring(name: Str, importance: Int, radius: F64, width: F64, fill: Color? = white) -> Shape {
  Shape { name, importance, form: :ring(Ring { radius, width }), fill }
}

pub fn disc(name: Str, importance: Int, diameter: F64, fill: Color = white) -> Shape {
  ring(name, importance, 0.0, diameter, fill)
}

// A red 24-hour hand, of the least importance.
pub fn pointer(unit: Unit = :hour24, length: F64 = 140.0) -> Shape {
  Shape { ..hand(unit, 1, length, 6.0, 6.0, Color.hex(0xff0000)), name: "pointer" }
}

// A screen that's small enough to write out.
pub fn all_white() -> Face {
  Face { width: 5, height: 4, shapes: [disc("disc", 1, 100.0)] }
}

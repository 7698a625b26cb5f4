// Faces for tests. Their numbers lean toward ties, zeros, and edges that run through pixels.
import dials { Arc, Color, Face, Form, Glow, Hand, Outline, Point, Ring, Shape, Ticks, Time, Unit }
import random { Rng }

pub fn face(edit rng: Rng, max_side: Int, max_shapes: Int) -> Face {
  (width, height) = (1 + rng.below(max_side), 1 + rng.below(max_side))
  radius = F64(max(width, height)) / 2.0
  var shapes = List<Shape>()
  for at in 0..rng.below(max_shapes + 1) {
    shapes.push(shape(edit rng, "shape {at}", form(edit rng, radius), radius))
  }

  Face { width, height, shapes }
}

// A face whose hands are short enough to leave some room for drift, unless they're off center.
pub fn roomy_watch(edit rng: Rng, max_side: Int, max_shapes: Int) -> Face {
  var watch = face(edit rng, max_side, max_shapes)
  watch.shapes.retain(each => not each.tells_time())
  radius = F64(min(watch.width, watch.height)) / 3.0
  for unit in watch_units(edit rng) {
    made = shape(edit rng, unit.name, hand_form(edit rng, unit, radius), radius)
    watch.shapes.insert(rng.below(watch.shapes.size + 1), made)
  }

  watch
}

// Half of all watches have a 24-hour hand, with an hour hand or in its place.
pub fn watch_units(edit rng: Rng) -> List<Unit> {
  match rng.below(4) {
    0 => [:hour24, :minute]
    1 => [:hour, :hour24, :minute]
    else => [:hour, :minute]
  }
}

// Turns each hour hand into a 24-hour hand of the same name and looks.
pub fn with_24_hour_hands(take watch: Face) -> Face {
  var slower = watch
  for edit each_shape in slower.shapes {
    if edit each_shape.form is :hand(turning) and turning.unit is :hour { turning.unit = :hour24 }
  }

  slower
}

// Turns each hand end for end, so that it has the same outline and points the other way.
pub fn with_hands_reversed(take watch: Face) -> Face {
  var reversed = watch
  for edit each_shape in reversed.shapes {
    if edit each_shape.form is :hand(turning) {
      (turning.length, turning.tail) = (turning.tail, turning.length)
      (turning.width, turning.tip_width) = (turning.tip_width, turning.width)
    }
  }

  reversed
}

pub fn time(edit rng: Rng) -> Time {
  if rng.chance(0.3) {
    return Time { hour: 3 * rng.below(8), minute: 15 * rng.below(4) }
  }

  Time {
    hour: rng.below(24),
    minute: rng.below(60),
    second: rng.below(60),
    millisecond: rng.below(1000),
  }
}

pub fn shape(edit rng: Rng, name: Str, form: Form, radius: F64) -> Shape {
  var made = Shape { name, importance: 1 + rng.below(if rng.chance(0.8) { 6 } else { 100 }), form }
  if rng.chance(0.75) { made.fill = color(edit rng) }
  if rng.chance(0.4) {
    made.outline = Outline { color: color(edit rng), width: length(edit rng, 4.0) }
  }

  if rng.chance(0.4) {
    made.glow = Glow {
      color: color(edit rng),
      radius: length(edit rng, radius / 2.0),
      strength: length(edit rng, 1.0),
    }
  }

  if rng.chance(0.3) {
    made.center = Point {
      x: length(edit rng, 2.0 * radius) - radius,
      y: length(edit rng, 2.0 * radius) - radius,
    }
  }

  made
}

pub fn hand_form(edit rng: Rng, unit: Unit, radius: F64) -> Form {
  (width, tip_width) = (length(edit rng, radius / 2.0), length(edit rng, radius / 3.0))
  :hand(Hand {
    unit,
    length: length(edit rng, radius),
    width,
    tip_width,
    tail: length(edit rng, radius / 3.0),
  })
}

fn form(edit rng: Rng, radius: F64) -> Form {
  (size, width) = (length(edit rng, radius), length(edit rng, radius / 2.0))
  match rng.below(4) {
    0 => hand_form(edit rng, Unit.all[rng.below(Unit.all.size)], radius)
    1 => :ring(Ring { radius: size, width })
    2 => :arc(Arc {
      radius: size,
      width,
      start: length(edit rng, 1440.0) - 720.0,
      sweep: length(edit rng, 360.0),
    })
    else => :ticks(Ticks {
      count: u16(rng.below(14)),
      inner: size * length(edit rng, 1.0),
      outer: size,
      width,
      roundness: length(edit rng, 1.0),
      omit_every: u16(rng.below(5)),
    })
  }
}

fn length(edit rng: Rng, most: F64) -> F64 {
  match rng.below(10) {
    0 => 0.0
    1 => most
    2 => most * rng.float().powi(8)
    3 | 4 => (2.0 * most * rng.float()).floor() / 2.0
    else => most * rng.float()
  }
}

pub fn color(edit rng: Rng) -> Color {
  match rng.below(6) {
    0 => Color.hex(0x000000)
    1 => Color.hex(0xffffff)
    else => Color.hex(u32(rng.below(0x1000000)))
  }
}

// A designer's catalog of 24 faces, 390 to 466 pixels a side, with 10 to 25 shapes each.
import dials { Arc, Color, Face, Form, Glow, Hand, Outline, Point, Ring, Shape, Ticks, Unit }
import random { Rng }

pub fn faces() -> List<Face> {
  var rng = random.new(2027)
  List.filled_by(24, at => {
    side = [390, 396, 416, 432, 450, 454, 460, 466][at % 8]
    face(edit rng, side, Theme(edit rng, is_pale: at % 3 == 1), small_dials: (at + at / 8) % 4)
  })
}

data Theme { dial: Color, trim: Color, ink: Color, accent: Color, glow: Color }

fn Theme.new(edit rng: Rng, is_pale: Bool) -> Theme {
  accent = color_between(edit rng, 60, 255)
  if is_pale {
    (dial, trim) = (color_between(edit rng, 225, 250), color_between(edit rng, 130, 200))
    return Theme { dial, trim, ink: color_between(edit rng, 10, 70), accent, glow: Color.hex(0) }
  }

  (dial, trim) = (color_between(edit rng, 4, 40), color_between(edit rng, 40, 120))
  Theme { dial, trim, ink: color_between(edit rng, 200, 255), accent, glow: accent }
}

fn face(edit rng: Rng, side: Int, theme: Theme, small_dials: Int) -> Face {
  radius = F64(side) / 2.0
  Theme { dial, trim, ink, accent, .. } = theme
  bezel = between(edit rng, 6.0, 16.0)
  rim = radius - bezel - 4.0
  fine = Ticks {
    count: [u16(120), 180, 240][rng.below(3)],
    inner: rim - 5.0,
    outer: rim,
    width: 1.0,
  }

  minutes = Ticks { count: 60, inner: rim - 18.0, outer: rim - 8.0, width: 2.5, omit_every: 5 }
  hours = Ticks {
    count: 12,
    inner: rim - between(edit rng, 28.0, 46.0),
    outer: rim - 8.0,
    width: between(edit rng, 6.0, 16.0),
    roundness: rng.float(),
  }

  var shapes: List<Shape> = [
    solid("dial", 1, ring(0.0, 2.0 * radius - 4.0), dial),
    solid("bezel", 2 + rng.below(3), ring(radius - bezel / 2.0 - 1.0, bezel), trim),
    solid("track", 3 + rng.below(3), ring(rim - 6.5, 1.5), trim),
    solid("fine marks", 2 + rng.below(3), :ticks(fine), ink),
    solid("minute marks", 5 + rng.below(3), :ticks(minutes), ink),
    adorned(edit rng, solid("hour marks", 8 + rng.below(5), :ticks(hours), ink), theme),
  ]

  for at in 0..small_dials { shapes.append(small_dial(edit rng, at, radius, theme)) }

  width = between(edit rng, 10.0, 22.0)
  hour = hand(edit rng, :hour, 0.52 * radius, width)
  minute = hand(edit rng, :minute, 0.8 * radius, 0.75 * width)
  second = hand(edit rng, :second, 0.88 * radius, between(edit rng, 2.0, 5.0))
  shapes.push(adorned(edit rng, solid("hour hand", 20, hour, ink), theme))
  shapes.push(adorned(edit rng, solid("minute hand", 18, minute, ink), theme))
  shapes.push(solid("second hand", 2, second, accent))
  shapes.push(solid("hub", 14, ring(0.0, between(edit rng, 8.0, 16.0)), accent))
  Face { width: side, height: side, shapes }
}

fn small_dial(edit rng: Rng, position: Int, face_radius: F64, theme: Theme) -> List<Shape> {
  (right, down) = [(0.0, 0.42), (-0.42, 0.0), (0.42, 0.0)][position]
  radius = face_radius * between(edit rng, 0.15, 0.2)
  count = [u16(12), 30, 60][rng.below(3)]
  marks = Ticks { count, inner: radius - 7.0, outer: radius - 2.0, width: 1.2 }
  sweep = between(edit rng, 60.0, 270.0)
  gauge = Arc { radius: radius - 13.0, width: 5.0, start: 225.0, sweep }
  importance = 3 + rng.below(6)
  var shapes: List<Shape> = [
    solid("small dial", importance, ring(0.0, 2.0 * radius), theme.trim),
    solid("small marks", importance + 1, :ticks(marks), theme.ink),
    adorned(edit rng, solid("gauge", importance + 2, :arc(gauge), theme.accent), theme),
    solid("small rim", importance + 1, ring(radius, 2.0), theme.ink),
  ]

  if position == 0 {
    shapes.push(solid("small hand", 2, hand(edit rng, :second, radius - 6.0, 3.0), theme.ink))
  }

  center = Point { x: right * face_radius, y: down * face_radius }
  shapes.map(shape => Shape { ..shape, center })
}

// Gives some shapes an outline, and some a glow.
fn adorned(edit rng: Rng, take shape: Shape, theme: Theme) -> Shape {
  var made = shape
  if rng.chance(0.5) {
    made.outline = Outline { color: theme.trim, width: between(edit rng, 1.0, 2.5) }
  }

  if rng.chance(0.5) {
    radius = between(edit rng, 5.0, 16.0)
    made.glow = Glow { color: theme.glow, radius, strength: between(edit rng, 0.3, 0.7) }
  }

  made
}

fn hand(edit rng: Rng, unit: Unit, length: F64, width: F64) -> Form {
  tip_width = width * between(edit rng, 0.4, 1.0)
  :hand(Hand { unit, length, width, tip_width, tail: length * between(edit rng, 0.0, 0.22) })
}

fn solid(name: Str, importance: Int, form: Form, fill: Color) -> Shape {
  Shape { name, importance, form, fill }
}

fn ring(radius: F64, width: F64) -> Form { :ring(Ring { radius, width }) }

fn between(edit rng: Rng, low: F64, high: F64) -> F64 { low + (high - low) * rng.float() }

fn color_between(edit rng: Rng, low: Int, high: Int) -> Color {
  levels = List.filled_by(3, _ => u8(low + rng.below(high - low + 1)))
  Color { red: levels[0], green: levels[1], blue: levels[2] }
}

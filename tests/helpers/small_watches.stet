// Random watches that are small enough to read pixel by pixel, at each budget.
import dials { Color, Face, Form, Glow, Hand, Outline, Ring, Shape, Ticks, Unit }
import random { Rng }

pub const small_side = 49

// None of these is the color of the dial or the marks, even when they're dimmed.
pub const hand_colors: List<u32> = [0x000000, 0x14286e, 0x0000ff, 0x606060, 0xff0000, 0xffffff]
const dial_colors: List<u32> = [0xc8c878, 0x006400]

pub fn pick(edit rng: Rng, colors: [u32]) -> Color { Color.hex(colors[rng.below(colors.size)]) }

fn random_hand(edit rng: Rng, unit: Unit, length: F64) -> Shape {
  (width, tip_width) = (1.0 + 6.0 * rng.float(), 1.0 + 5.0 * rng.float().powi(2))
  form: Form = :hand(Hand { unit, length, width, tip_width })
  var shape = Shape { name: unit.name, importance: 1 + rng.below(6), form }
  if rng.chance(0.6) {
    shape.outline = Outline { color: pick(edit rng, hand_colors), width: 0.5 + 3.0 * rng.float() }
  }

  if shape.outline is none or rng.chance(0.7) { shape.fill = pick(edit rng, hand_colors) }
  shape
}

pub fn small_watch(edit rng: Rng) -> Face {
  disc: Form = :ring(Ring { radius: 0.0, width: 48.0 })
  marks: Form = :ticks(Ticks { count: 12, inner: 20.0, outer: 23.0, width: 2.0 })
  shapes: List<Shape> = [
    Shape {
      name: "dial",
      importance: 1 + rng.below(6),
      form: disc,
      fill: pick(edit rng, dial_colors),
    },
    Shape { name: "marks", importance: 1 + rng.below(6), form: marks, fill: Color.hex(0x00ffc8) },
    random_hand(edit rng, :hour, 13.0),
    random_hand(edit rng, :minute, 18.0),
  ]

  Face { width: small_side, height: small_side, shapes }
}

// The hands may have the dial's own color, and the dial may well outlast their looks.
pub fn watch_of_like_colors(edit rng: Rng) -> Face {
  var face = small_watch(edit rng)
  dial_color = pick(edit rng, [0xffffff, 0xa0a0a0, 0xa4a8a0, 0x606060, 0xff0000])
  face.shapes[0] = Shape {
    name: "dial",
    importance: 1 + rng.below(20),
    form: :ring(Ring { radius: 0.0, width: 42.0 }),
    fill: dial_color,
    glow: Glow { color: dial_color, radius: 4.0 },
  }

  for edit shape in face.shapes[2..] {
    if rng.chance(0.3) { shape.fill = dial_color }
    if rng.chance(0.2) {
      shape.glow = Glow { color: pick(edit rng, hand_colors), radius: 2.0 }
    }
  }

  face
}

// The dial lies on one or two larger discs, which may have the color of a hand or of its gray edge.
// The track around them lets a face light fewer pixels while they're all still whole.
pub fn layered_watch(edit rng: Rng) -> Face {
  hands = [random_hand(edit rng, :hour, 13.0), random_hand(edit rng, :minute, 18.0)]
  var colors: List<Color> = [Color.hex(0xa0a0a0), pick(edit rng, dial_colors)]
  for shape in hands {
    colors.append([shape.fill, shape.outline?.color].filter_map(color => color))
  }

  track: Form = :ring(Ring { radius: 27.0, width: 5.0 })
  var shapes: List<Shape> = [
    Shape { name: "track", importance: 1 + rng.below(8), form: track, fill: Color.hex(0x3070c0) },
  ]

  for layer in rng.below(2)..3 {
    form: Form = :ring(Ring { radius: 0.0, width: 48.0 - 2.0 * F64(layer) })
    fill = colors[rng.below(colors.size)]
    shapes.push(Shape { name: "disc {layer}", importance: 1 + rng.below(12), form, fill })
  }

  Face { width: 60, height: 60, shapes: shapes + hands }
}

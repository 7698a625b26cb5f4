import ../tests/helpers/samples { black, hand, ring, white }
import ./design { Glow, Unit }

const glow = Glow { color: Color.hex(0x00c800), radius: 5.0 }

fn band(width: F64) -> Shape { ring("ring", 3, 20.0, width) }

fn tapered(unit: Unit) -> Shape {
  Shape { ..hand(unit, 3, 20.0, 8.0, 4.0, tail: 3.0), name: "hand" }
}

fn alone(shape: Shape) -> Face { Face { width: 50, height: 50, shapes: [shape] } }

fn changes(shape: Shape, pressure: Pressure) -> List<Change> {
  simplifications(alone(shape), pressure).map(each => each.change)
}

fn looks(shape: Shape, pressure: Pressure) -> Shape {
  simplified(alone(shape), pressure, 100).shapes[0]
}

test "a shape takes a step each time that the pressure grows by its importance" {
  shape = Shape { ..band(8.0), glow }
  expect changes(shape, each(0..3)) == [] and looks(shape, 2) == shape
  expect changes(shape, each(3, 5)) == [:glow_removed] and looks(shape, 3) == band(8.0)
  expect changes(shape, each(6, 8)) == [:glow_removed, :hollowed]
  expect looks(shape, 6)
    == Shape { ..band(8.0), fill: none, outline: Outline { color: white, width: 1.5 } }
  expect changes(shape, each(9, 11)) == [:glow_removed, :thinned] and looks(shape, 9) == band(1.0)
  expect changes(shape, 12) == [:dropped] and simplified(alone(shape), 12, 100).shapes == []
}

test "hour, 24-hour and minute hands stop at thin, and a second hand always goes" {
  expect changes(tapered(each(:hour, :hour24, :minute)), max_pressure) == [:thinned]
  expect changes(tapered(:second), 0) == [:dropped]
  expect changes(Shape { ..band(8.0), importance: 100 }, max_pressure) == [:dropped]
}

test "a step that would save nothing isn't taken" {
  expect changes(band(4.0), 6) == [] and changes(band(4.1), 6) == [:hollowed]
  expect changes(band(0.5), 9) == [] and looks(band(0.5), 9) == band(0.5)
  expect changes(looks(band(8.0), 6), 6) == []
}

test "a thinned disc keeps its edge" {
  disc = Shape { ..band(1.0), form: :ring(Ring { radius: 0.0, width: 41.0 }) }
  expect looks(disc, 9) == band(1.0)
}

test "a disc that's all edge isn't listed as thinned" {
  expect changes(Shape { ..band(1.0), form: :ring(Ring { radius: 0.5, width: 1.0 }) }, 9) == []
}

test "a black outline doesn't become the shape's only color" {
  shape = Shape { ..tapered(:hour), outline: Outline { color: black, width: 1.0 } }
  expect looks(shape, 6).outline?.color == white and looks(shape, 9).fill == white
}

test "hands and ticks pass over a dark color, and rings and arcs take the highest level" {
  (blue, slate) = (Color.hex(0x0000ff), Color.hex(0x606060))
  (fill, color) = each((blue, slate), (slate, blue))
  (form, kept) = each(
    (tapered(:hour).form, slate),
    (Form.ticks(Ticks { count: 4, inner: 10.0, outer: 20.0, width: 8.0 }), slate),
    (band(8.0).form, blue),
    (Form.arc(Arc { radius: 20.0, width: 8.0, start: 0.0, sweep: 90.0 }), blue),
  )

  shape = Shape { name: "shape", importance: 3, form, fill, outline: Outline { color, width: 2.0 } }
  expect changes(shape, 6) == [:hollowed] and looks(shape, 6).outline?.color == kept
  expect changes(shape, 9) == [:thinned] and looks(shape, 9).fill == kept
}

test "of two colors that aren't dark, a hand takes the highest level, and its outline in a tie" {
  red = Outline { color: Color.hex(0xf00000), width: 2.0 }
  (fill, kept) = each((white, white), (Color.hex(0xf0f0f0), red.color), (gray, red.color))
  shape = Shape { ..tapered(:hour), fill, outline: red }
  expect looks(shape, 6).outline?.color == kept and looks(shape, 9).fill == kept
}

test "a shape that's only a glow leaves a line" {
  shape = Shape { ..band(8.0), fill: none, glow }
  expect looks(shape, 3).outline == Outline { color: glow.color, width: 1.0 }
}

test "a glowing shape that's thinner than a pixel is widened, a hand first" {
  line = Shape { ..band(each(0.0, 0.9)), glow }
  expect changes(line, 2) == [] and changes(line, each(3, 11)) == [:glow_removed, :widened]
  expect looks(line, 3) == band(1.0)

  form: Form = :hand(Hand { unit: :hour, length: 20.0, width: 0.5, tip_width: 0.0 })
  expect changes(Shape { ..tapered(:hour), form, glow }, 0) == []
  expect changes(Shape { ..tapered(:hour), form, glow }, 1) == [:widened]
  expect changes(Shape { ..tapered(:hour), form }, max_pressure) == []
}

test "a dark hand gets a gray edge under any pressure, and a dark ring doesn't" {
  dark = each(
    Shape { ..tapered(:minute), fill: Color.hex(0x3f3f3f) },
    Shape { ..tapered(:minute), outline: Outline { color: black, width: 3.9 } },
  )

  expect changes(dark, 0) == [] and changes(dark, 1) == [:brightened]
  expect looks(dark, 1).outline == Outline { color: gray, width: 1.5 }
  expect changes(Shape { ..band(8.0), fill: black }, 1) == []
}

test "dimming scales every color, and turns none black" {
  shape = Shape { ..band(8.0), glow, outline: Outline { color: Color.hex(0x010064), width: 1.0 } }
  dim = simplified(alone(shape), 0, 40).shapes[0]
  expect dim.fill == Color.hex(0x666666) and dim.glow?.color == Color.hex(0x005000)
  expect dim.outline?.color == Color.hex(0x010028)
}

test "a simplification names its shape" {
  face = Face { width: 50, height: 50, shapes: [tapered(:hour), band(8.0)] }
  expect simplifications(face, 12).map(each => "{each.index} {each}")
    == ["0 hand: thinned", "1 ring: dropped"]
}

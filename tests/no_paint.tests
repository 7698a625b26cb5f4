// Shapes that have no fill, and whose outline and glow are missing or switched off.
import dials { AlwaysOn, Color, Face, Form, Hand, ImpossibleBudget, Outline, Shape, Ticks, Time }
import ./readme { example }

fn listed(always_on: AlwaysOn) -> Text { always_on.simplified.map(each => "{each}").join(", ") }

fn example_with(shape: Shape) -> Face { Face { ..example(), shapes: example().shapes + [shape] } }

fn ghost(importance: Int) -> Shape {
  form: Form = :ticks(Ticks { count: 60, inner: 140.0, outer: 160.0, width: 4.0 })
  outline = Outline { color: Color.hex(0xffffff), width: 0.0 }
  Shape { name: "ghost", importance, form, outline }
}

fn unpainted_hand(length: F64) -> Shape {
  form: Form = :hand(Hand { unit: :hour24, length, width: 6.0, tip_width: 6.0 })
  Shape { name: "day", importance: 1, form }
}

test "ticks that are switched off don't appear, or push out the real ones" {
  (budget, peak) = each((30_000, 20_266), (10_000, 8_434), (5_000, 4_750))
  (found, expected) = (AlwaysOn(example_with(ghost(8)), budget), AlwaysOn(example(), budget))
  expect found.simplified == expected.simplified and found.peak_lit_pixels == peak
  for time in [Time { hour: 3, minute: 0 }, Time { hour: 22, minute: 9 }] {
    expect found.frame(time) == expected.frame(time)
  }
}

test "they're still listed as dropped when their turn comes" {
  expect listed(AlwaysOn(example_with(ghost(2)), 5_000))
    == "bezel: dropped, marks: hollowed out, ghost: dropped"
}

test "black is paint, so black ticks are brightened" {
  always_on = AlwaysOn(example_with(Shape { ..ghost(8), fill: Color.hex(0x000000) }), 30_000)
  expect listed(always_on) == "bezel: glow removed, ghost: brightened"
  expect always_on.peak_lit_pixels == 26_286
}

test "a hand with no paint is kept as it is, and needs none of the budget" {
  face = example_with(unpainted_hand(140.0))
  always_on = AlwaysOn(face, 536)
  expect listed(always_on)
    == "bezel: dropped, marks: dropped, hour hand: thinned, minute hand: thinned"
  expect always_on.peak_lit_pixels == 536 and always_on.face.shapes.last() == unpainted_hand(140.0)
  expect AlwaysOn(face, 535) fails ImpossibleBudget { budget: 535, needed: 536 }
}

test "it still limits the drift" {
  expect AlwaysOn(example_with(unpainted_hand(222.5)), 5_000, drift: 8).drift == 4
}

import ./design { Color, Hand, Shape, Unit }

fn hand(unit: Unit, length: F64) -> Shape {
  form: design.Form = :hand(Hand { unit, length, width: 2.0, tip_width: 1.5 })
  Shape { name: unit.name, importance: 1, form, fill: Color.hex(0xffffff) }
}

// The claims draw every minute's frame, which takes more steps than a test gives them by default.
test "the claims about every minute hold, whether a budget is met or refused" {
  set_max_claim_steps(200_000_000)
  face = Face { width: 12, height: 12, shapes: [hand(:hour, 3.0), hand(:minute, 5.0)] }
  expect AlwaysOn(face, 144).peak_lit_pixels > 20
  expect AlwaysOn(face, 3) fails ImpossibleBudget { .. }
}

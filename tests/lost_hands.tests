// README.md's example at its real size, with shapes that a simplified hand could be lost against.
import dials { AlwaysOn, Color, Face, Form, Glow, Hand, ImpossibleBudget, Outline, Point, Shape }
import ./helpers/checks { has_color, listed }
import ./helpers/readme { example, example_with, hands_hollowed, hands_thinned, stripped }
import ./helpers/samples { at, black, disc, white }

// The hour hand is a marker at the rim of the cover, since only its round end sticks out.
fn with_cover(hour_importance: Int, across: F64 = 204.0) -> Face {
  var face = example()
  face.shapes[2].form = :hand(Hand { unit: :hour, length: 100.0, width: 30.0, tip_width: 30.0 })
  face.shapes[2].importance = hour_importance
  face.shapes.insert(3, disc("cover", 20, across, black))
  face
}

test "a cover gives way once the round end that stuck out from it is thinned" {
  (importance, budget) = each((9, 800), (2, 7_017))
  always_on = AlwaysOn(with_cover(importance), budget)
  expect listed(always_on)
    == "{stripped}, hour hand: thinned, cover: hollowed out, minute hand: thinned"
  expect always_on.peak_lit_pixels == 536
  expect has_color(always_on.frame(at(3)), 280, 226, 0x404040)
  expect has_color(always_on.frame(at(9)), 280, 226, 0x000000)
}

test "a budget with no room for both hands isn't met by hiding one under a cover" {
  expect AlwaysOn(with_cover(9), 400) fails ImpossibleBudget { budget: 400, needed: 536 }
}

test "a cover is kept while the round end that sticks out from it is only hollowed out" {
  always_on = AlwaysOn(with_cover(9), 1_000)
  expect listed(always_on) == "{stripped}, {hands_hollowed}" and always_on.peak_lit_pixels == 967
}

test "a cover is kept if the thinned hand still sticks out, or if it hid all of it by design" {
  expect listed(AlwaysOn(with_cover(9, each(180.0, 232.0)), 700)) == "{stripped}, {hands_thinned}"
}

fn edged(name: Str, hand: Hand) -> Shape {
  outline = Outline { color: black, width: 2.0 }
  Shape { name, importance: 1, form: :hand(hand), fill: white, outline }
}

test "a small dial gives way to a 24-hour hand that's drawn as a tail" {
  day = edged("day", Hand { unit: :hour24, length: 0.0, tail: 40.0, width: 8.0, tip_width: 8.0 })
  shapes = [disc("dial", 20, 90.0, white), day, disc("hub", 20, 10.0, black)]
  face = example_with(beneath_hands: shapes.map(shape => Shape {
    ..shape,
    center: Point { x: 0.0, y: -100.0 },
  }))

  always_on = AlwaysOn(face, each(20_000, 30_000))
  expect listed(always_on)
    == "{stripped}, dial: hollowed out, day: thinned, hub: hollowed out, {hands_thinned}"
  expect always_on.peak_lit_pixels == 1_298
  expect has_color(always_on.frame(at(6)), 200, 126, 0x404040)
  expect has_color(always_on.frame(at(18)), 200, 126, 0x000000)
}

test "a disc that hides only a counterweight is kept, whichever end of the hand that is" {
  hand = each(
    Hand { unit: :minute, length: 160.0, tail: 30.0, width: 12.0, tip_width: 6.0 },
    Hand { unit: :minute, length: 30.0, tail: 160.0, width: 6.0, tip_width: 12.0 },
  )

  var face = example()
  face.shapes.truncate(2)
  face.shapes.append([disc("disc", 20, 70.0, white), edged("hand", hand)])
  always_on = AlwaysOn(face, 10_000)
  expect listed(always_on) == "bezel: glow removed, bezel: thinned, hand: thinned"
  expect always_on.peak_lit_pixels == 9_524
}

fn with_hand_under_hub(glow: Glow?) -> Face {
  form: Form = :hand(Hand { unit: :hour24, length: 32.0, width: 6.0, tip_width: 3.0 })
  day = Shape { name: "day", importance: 5, form, fill: Color.hex(0xff0000), glow }
  shapes = [day, disc("hub", 10, 20.0, Color.hex(0x808080))]
  example_with(beneath_hands: shapes.map(shape => Shape {
    ..shape,
    center: Point { x: 0.0, y: -96.0 },
  }))
}

test "nothing gives way for a black shadow on a black screen" {
  shadow = Glow { color: black, radius: 8.0, strength: 0.5 }
  always_on = AlwaysOn(with_hand_under_hub(shadow), 10_000)
  expect listed(always_on) == "bezel: glow removed, bezel: thinned, day: glow removed"
  expect always_on.peak_lit_pixels == 8_887

  unshadowed = AlwaysOn(with_hand_under_hub(none), 10_000)
  for hour in [0, 7, 13, 18] {
    expect always_on.frame(at(hour)) == unshadowed.frame(at(hour))
  }
}

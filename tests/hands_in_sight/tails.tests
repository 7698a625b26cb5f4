// A hand is read by its longer end, even if that's its tail.
import dials { AlwaysOn, Point, Shape }
import random
import ../../src/hiding
import ../helpers/checks { has_color, listed }
import ../helpers/random_faces
import ../helpers/readme { example, example_with, hands_thinned, stripped }
import ../helpers/samples { at, black, disc, hand, white }
import ../helpers/sight { edged_in_black, expect_hands_to_stay_in_sight }
import ../helpers/small_watches { layered_watch, watch_of_like_colors }

test "a small dial gives way to a 24-hour hand that's drawn as a tail" {
  day = Shape { ..edged_in_black(hand(:hour24, 1, 0.0, 8.0, 8.0, tail: 40.0)), name: "day" }
  shapes = [disc("dial", 20, 90.0, white), day, disc("hub", 20, 10.0, black)]
  face = example_with(beneath_hands: shapes.map(shape => Shape {
    ..shape,
    center: Point { x: 0.0, y: -100.0 },
  }))

  always_on = AlwaysOn(face, each(20_000, 30_000))
  expect listed(always_on)
    == "{stripped}, dial: hollowed out, day: thinned, hub: hollowed out, {hands_thinned}"
  expect always_on.peak_lit_pixels == 1_298
  expect has_color(always_on.frame(at(6)), 200, 126, 0x404040)
  expect has_color(always_on.frame(at(18)), 200, 126, 0x000000)
}

test "a disc that hides only a counterweight is kept, whichever end of the hand that is" {
  weighted = each(
    hand(:minute, 1, 160.0, 12.0, 6.0, tail: 30.0),
    hand(:minute, 1, 30.0, 6.0, 12.0, tail: 160.0),
  )

  var face = example()
  face.shapes.truncate(2)
  face.shapes.append([disc("disc", 20, 70.0, white), edged_in_black(weighted)])
  always_on = AlwaysOn(face, 10_000)
  expect listed(always_on) == "bezel: glow removed, bezel: thinned, minute: thinned"
  expect always_on.peak_lit_pixels == 9_524
}

test "a hand that's drawn as a tail stays in sight, with a short front or none" (seed: u64) {
  set_time_limit(120s)
  var rng = random.new(seed)
  var face = if rng.chance(0.5) { watch_of_like_colors(edit rng) } else { layered_watch(edit rng) }
  for edit shape in face.shapes {
    if edit shape.form is :hand(turning) { turning.tail = F64(rng.below(4)) }
  }

  if rng.chance(0.5) { face = random_faces.with_24_hour_hands(face) }
  expect_hands_to_stay_in_sight(edit rng, random_faces.with_hands_reversed(face))
}

test "turning a hand end for end doesn't change which pressures hide it" (seed: u64) {
  var rng = random.new(seed)
  var face = random_faces.roomy_watch(edit rng, 40, 6)

  // A hand with two equal ends is read by its front, whichever that is.
  face.shapes.retain(shape => not (shape.form is :hand(hand) and hand.tail == hand.length))
  reversed = random_faces.with_hands_reversed(face)
  for pressure in [1, rng.below(26), rng.below(26), rng.below(26)] {
    expect hiding.hides_a_hand(reversed, pressure, 50) == hiding.hides_a_hand(face, pressure, 50)
  }
}

// A line gives way before a thinned hand is lost along it, but not for just a tip on a fine mark.
import dials { AlwaysOn, Color, Face, Form, Hand, Point, Shape, Ticks }
import random { Rng }
import ../helpers/checks { has_color, listed }
import ../helpers/random_faces
import ../helpers/readme { example, example_with, hands_hollowed, hands_thinned, stripped }
import ../helpers/samples { at, ring, white }
import ../helpers/sight { edged_in_black, expect_hands_to_stay_in_sight }
import ../helpers/small_watches { small_side, small_watch }

fn with_crosshair(side: Int) -> Face {
  form: Form = :ticks(Ticks { count: 4, inner: 0.0, outer: 165.0, width: 2.0 })
  crosshair = Shape { name: "crosshair", importance: 10, form, fill: white }
  Face { ..example_with(beneath_hands: [crosshair]), width: side, height: side }
}

test "a crosshair gives way once the hands are thinned onto it" {
  always_on = AlwaysOn(with_crosshair(454), 2_000)
  expect listed(always_on) == "{stripped}, crosshair: thinned, {hands_thinned}"

  (three, nine) = (always_on.frame(at(3)), always_on.frame(at(9)))
  var changed = 0
  for index, pixel in three.pixels {
    if (Int(pixel & 0xff) - Int(nine.pixels[index] & 0xff)).abs() >= 24 { changed += 1 }
  }

  expect changed >= 300
}

test "a crosshair is kept beneath hands that are only hollowed out" {
  always_on = AlwaysOn(with_crosshair(454), 3_000)
  expect listed(always_on) == "{stripped}, {hands_hollowed}" and always_on.peak_lit_pixels == 2_720
}

test "a crosshair is dropped where even a thinned one would fill the hands' pixels" {
  always_on = AlwaysOn(with_crosshair(455), 2_000)
  expect listed(always_on) == "{stripped}, crosshair: dropped, {hands_thinned}"
  expect always_on.peak_lit_pixels == 541
  expect has_color(always_on.frame(at(3)), 280, 227, 0x808080)
  expect has_color(always_on.frame(at(9)), 280, 227, 0x000000)

  protected = AlwaysOn(with_crosshair(455), 1_500, drift: 4, resting: true)
  expect listed(protected) == listed(always_on) and protected.peak_lit_pixels == 419
}

test "a crosshair gives way to a thinned 24-hour hand" {
  var face = with_crosshair(455)
  form: Form = :hand(Hand { unit: :hour24, length: 140.0, width: 6.0, tip_width: 6.0 })
  face.shapes[2].importance = 4
  face.shapes[3] = Shape { name: "day", importance: 1, form, fill: white }
  always_on = AlwaysOn(face, 6_000)
  expect listed(always_on) == "{stripped}, crosshair: dropped, day: thinned"
  expect always_on.peak_lit_pixels == 1_969
}

test "fine marks that lie beneath just a thinned hand's tip are kept" {
  form: Form = :ticks(Ticks { count: 60, inner: 148.0, outer: 164.0, width: 2.0 })
  var face =
    example_with(beneath_hands: [Shape { name: "minutes", importance: 20, form, fill: white }])
  face.shapes[4].importance = 1
  expect listed(AlwaysOn(face, 10_000))
    == "bezel: dropped, marks: hollowed out, minute hand: thinned"
}

// Lines of any width lie between the dial and the hands, in a color that a hand may be left in.
// They may be off center, so that a hand lies along the very edge of one.
fn ruled_watch(edit rng: Rng) -> Face {
  var face = small_watch(edit rng)
  hour = face.shapes[2]
  colors = [hour.fill, hour.outline?.color, Color.hex(0xa0a0a0)].filter_map(color => color)
  (count, width) = (u16(4 + 8 * rng.below(2)), 0.25 + 4.0 * rng.float().powi(2))
  offset = if rng.chance(0.3) { width * (rng.float() - 0.5) } else { 0.0 }
  face.shapes.insert(2, Shape {
    name: "lines",
    importance: 1 + rng.below(20),
    form: :ticks(Ticks { count, inner: 0.0, outer: 23.0, width }),
    fill: colors[rng.below(colors.size)],
    center: Point { x: offset, y: offset },
  })

  face
}

test "a hand that lies along a line still shows, however thin the line is" (seed: u64) {
  set_time_limit(120s)
  var rng = random.new(seed)
  var face = ruled_watch(edit rng)
  if rng.chance(0.3) { face = random_faces.with_24_hour_hands(face) }

  // On a screen with an even side, a hairline falls between two pixels.
  (face.width, face.height) = (small_side + rng.below(2), small_side + rng.below(2))
  expect_hands_to_stay_in_sight(edit rng, face, gaps_allowed: 3, on_the_hour: true)
}

test "a fine ring gives way only if it's at just the radius of a thinned hand's tip" {
  (length, list, peak) = each<(F64, Text, Int)>(
    (160.0, "{stripped}, line: thinned, {hands_thinned}", 2_448),
    (156.0, "bezel: dropped, marks: hollowed out, minute hand: thinned", 7_357),
    (164.0, "bezel: dropped, marks: hollowed out, minute hand: thinned", 7_373),
  )

  var face = example(length)
  face.shapes[3] = edged_in_black(Shape { ..face.shapes[3], importance: 1 })
  face.shapes.insert(2, ring("line", 20, 153.3, 3.0))
  always_on = AlwaysOn(face, 10_000)
  expect listed(always_on) == list and always_on.peak_lit_pixels == peak
}

// A hand whose round end is all that stands out still shows somewhere.
import dials { AlwaysOn, Arc, Face, Form, Glow, Hand, ImpossibleBudget, Point, Ring, Shape, Time }
import random { Rng }
import ../helpers/checks { has_color, listed }
import ../helpers/readme { example, hands_hollowed, hands_thinned, stripped }
import ../helpers/samples { at, black, disc, hand, white }
import ../helpers/sight { edged_in_black, shown_by }
import ../helpers/small_watches { hand_colors, pick, small_side }

// The hour hand is a marker at the rim of the cover, since only its round end sticks out.
fn with_cover(hour_importance: Int, across: F64 = 204.0) -> Face {
  var face = example()
  face.shapes[2].form = :hand(Hand { unit: :hour, length: 100.0, width: 30.0, tip_width: 30.0 })
  face.shapes[2].importance = hour_importance
  face.shapes.insert(3, disc("cover", 20, across, black))
  face
}

test "a cover gives way once the round end that stuck out from it is thinned" {
  (importance, budget) = each((9, 800), (2, 7_017))
  always_on = AlwaysOn(with_cover(importance), budget)
  expect listed(always_on)
    == "{stripped}, hour hand: thinned, cover: hollowed out, minute hand: thinned"
  expect always_on.peak_lit_pixels == 536
  expect has_color(always_on.frame(at(3)), 280, 226, 0x404040)
  expect has_color(always_on.frame(at(9)), 280, 226, 0x000000)
}

test "a budget with no room for both hands isn't met by hiding one under a cover" {
  expect AlwaysOn(with_cover(9), 400) fails ImpossibleBudget { budget: 400, needed: 536 }
}

test "a cover is kept while the round end that sticks out from it is only hollowed out" {
  always_on = AlwaysOn(with_cover(9), 1_000)
  expect listed(always_on) == "{stripped}, {hands_hollowed}" and always_on.peak_lit_pixels == 967
}

test "a cover is kept if the thinned hand still sticks out, or if it hid all of it by design" {
  expect listed(AlwaysOn(with_cover(9, each(180.0, 232.0)), 700)) == "{stripped}, {hands_thinned}"
}

// The minute hand ends near the rim of a disc, which is over it, or is beneath it and has its
// color. So all that shows may be its round end, or the glow around that.
fn watch_with_marker(edit rng: Rng) -> Face {
  (color, width) = (pick(edit rng, [0xffffff, 0xff0000, 0x2ee6ff]), 2.0 + 10.0 * rng.float())
  tip_width = if rng.chance(0.5) { width } else { 12.0 * rng.float() }
  form: Form = :hand(Hand { unit: :minute, length: 12.0, width, tip_width })
  var marker = Shape { name: "marker", importance: 1 + rng.below(6), form, fill: color }
  if rng.chance(0.3) { marker.glow = Glow { color, radius: 6.0 * rng.float() } }

  is_over = rng.chance(0.7)
  disc = Shape {
    name: "disc",
    importance: 1 + rng.below(20),
    form: :ring(Ring { radius: 0.0, width: 20.0 + (tip_width + 8.0) * rng.float() }),
    fill: if is_over and rng.chance(0.7) { pick(edit rng, hand_colors) } else { color },
    center: Point { x: if rng.chance(0.3) { 4.0 * rng.float() } else { 0.0 }, y: 0.0 },
  }

  shapes: List<Shape> = if is_over { [marker, disc] } else { [disc, marker] }
  Face { width: small_side + rng.below(2), height: small_side + rng.below(2), shapes }
}

test "a hand whose end is all that stands out still shows at each budget" (seed: u64) {
  set_time_limit(120s)
  var rng = random.new(seed)
  face = watch_with_marker(edit rng)
  (brightness, time) = (20 + rng.below(81), Time { hour: 0, minute: rng.below(60) })
  degrees = 6.0 * F64(time.minute)
  var always_on = AlwaysOn(face, face.width * face.height, brightness)
  stood_out = shown_by("marker", always_on, time, degrees, 128 * brightness / 100).size >= 4
  loop {
    always_on = AlwaysOn(face, always_on.peak_lit_pixels - 1, brightness) catch _ { break }
    expect if stood_out {
      shown_by("marker", always_on, time, degrees, 24 * brightness / 100).size >= 2
    }
  }
}

test "a thinned hand has to stick out from a cover by more than 3 pixels" {
  (across, list, peak) = each<(F64, Text, Int)>(
    (190.0, "{stripped}, {hands_thinned}", 338),
    (198.0, "{stripped}, hour hand: thinned, cover: hollowed out, minute hand: thinned", 535),
  )

  always_on = AlwaysOn(with_cover(9, across), 700)
  expect listed(always_on) == list and always_on.peak_lit_pixels == peak
}

test "an arc gives way to the end of a hand that's mostly under a cover" {
  form: Form = :arc(Arc { radius: 140.0, width: 40.0, start: 280.0, sweep: 160.0 })
  var face = example()
  face.shapes.truncate(2)
  face.shapes.append([
    Shape { name: "arc", importance: 20, form, fill: white },
    edged_in_black(hand(:minute, 2, 155.0, 12.0, 12.0)),
    disc("cover", 20, 240.0, black),
  ])

  always_on = AlwaysOn(face, 18_000)
  expect listed(always_on) == "{stripped}, arc: hollowed out, minute: thinned, cover: hollowed out"
  expect always_on.peak_lit_pixels == 2_533
}

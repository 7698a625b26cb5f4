// Reads the time from whole always-on faces.
import dials { AlwaysOn, Face, Form, Glow, Hand, Point, Ring, Shape, Time }
import random { Rng }
import ./helpers/random_faces
import ./helpers/sight { expect_hands_to_stay_in_sight, shown_by, spans_outer_half }
import ./helpers/small_watches {
  hand_colors, layered_watch, pick, small_side, small_watch, watch_of_like_colors,
}

// Says that a hand shows all along its outer half, and nowhere that it doesn't point.
fn points(shown: [(F64, F64)], length: Int) -> Bool {
  shown.all(((along, aside)) => -4.5 < along < F64(length) + 4.0 and aside < 4.5)
    and spans_outer_half(shown, length)
}

test "both hands show against the rest of the face, at each budget down to the least" (seed: u64) {
  set_time_limit(120s)
  var rng = random.new(seed)
  face = small_watch(edit rng)
  brightness = 10 + rng.below(91)

  // The hands are at least a quarter of a turn apart, so that neither hides the other.
  hour = rng.below(24)
  time = Time { hour, minute: (5 * hour + 20 + rng.below(26)) % 60 }
  var budget = small_side * small_side
  loop {
    always_on = AlwaysOn(face, budget, brightness) catch _ { break }
    hour_angle = 30.0 * F64(hour) + 0.5 * F64(time.minute)
    expect points(shown_by("hour", always_on, time, hour_angle), 13)
    expect points(shown_by("minute", always_on, time, 6.0 * F64(time.minute)), 18)
    budget = always_on.peak_lit_pixels - 1
  }

  expect budget < 100
}

test "a hand that's drawn as a tail stays in sight, with a short front or none" (seed: u64) {
  set_time_limit(120s)
  var rng = random.new(seed)
  var face = if rng.chance(0.5) { watch_of_like_colors(edit rng) } else { layered_watch(edit rng) }
  for edit shape in face.shapes {
    if edit shape.form is :hand(turning) { turning.tail = F64(rng.below(4)) }
  }

  if rng.chance(0.5) { face = random_faces.with_24_hour_hands(face) }
  expect_hands_to_stay_in_sight(edit rng, random_faces.with_hands_reversed(face))
}

// The minute hand ends near the rim of a disc, which is over it, or is beneath it and has its
// color. So all that shows may be its round end, or the glow around that.
fn watch_with_marker(edit rng: Rng) -> Face {
  (color, width) = (pick(edit rng, [0xffffff, 0xff0000, 0x2ee6ff]), 2.0 + 10.0 * rng.float())
  tip_width = if rng.chance(0.5) { width } else { 12.0 * rng.float() }
  form: Form = :hand(Hand { unit: :minute, length: 12.0, width, tip_width })
  var marker = Shape { name: "marker", importance: 1 + rng.below(6), form, fill: color }
  if rng.chance(0.3) { marker.glow = Glow { color, radius: 6.0 * rng.float() } }

  is_over = rng.chance(0.7)
  disc = Shape {
    name: "disc",
    importance: 1 + rng.below(20),
    form: :ring(Ring { radius: 0.0, width: 20.0 + (tip_width + 8.0) * rng.float() }),
    fill: if is_over and rng.chance(0.7) { pick(edit rng, hand_colors) } else { color },
    center: Point { x: if rng.chance(0.3) { 4.0 * rng.float() } else { 0.0 }, y: 0.0 },
  }

  shapes: List<Shape> = if is_over { [marker, disc] } else { [disc, marker] }
  Face { width: small_side + rng.below(2), height: small_side + rng.below(2), shapes }
}

test "a hand whose end is all that stands out still shows at each budget" (seed: u64) {
  set_time_limit(120s)
  var rng = random.new(seed)
  face = watch_with_marker(edit rng)
  (brightness, time) = (20 + rng.below(81), Time { hour: 0, minute: rng.below(60) })
  degrees = 6.0 * F64(time.minute)
  var always_on = AlwaysOn(face, face.width * face.height, brightness)
  stood_out = shown_by("marker", always_on, time, degrees, 128 * brightness / 100).size >= 4
  loop {
    always_on = AlwaysOn(face, always_on.peak_lit_pixels - 1, brightness) catch _ { break }
    expect if stood_out {
      shown_by("marker", always_on, time, degrees, 24 * brightness / 100).size >= 2
    }
  }
}

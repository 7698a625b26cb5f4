// Each budget is met all day, with the hands kept, or else refused with one that would work.
import dials { AlwaysOn, Color, Dial, Face, ImpossibleBudget, Point, Shape, Time, Unit }
import random { Rng }
import ./helpers/checks { has_color, listed, worst_difference }
import ./helpers/random_faces
import ./helpers/readme { example, example_with }
import ./helpers/samples { at, black, disc, hand, noon, pointer, ring, watch, white }

fn hour_hand(fill: Color = white) -> Shape { hand(:hour, 9, 6.0, 7.0, 5.0, fill) }
fn minute_hand(fill: Color = white) -> Shape { hand(:minute, 9, 10.0, 7.0, 5.0, fill) }

fn small_face(shapes: [Shape]) -> Face { Face { width: 24, height: 24, shapes: copy shapes } }

fn sample() -> Face {
  small_face([
    ring("bezel", 1, 9.0, 5.0),
    hour_hand(),
    minute_hand(),
    hand(:second, 9, 11.0, 7.0, 5.0),
  ])
}

fn needed(face: Face, brightness: Int = 50) -> Int {
  _ = AlwaysOn(face, -1, brightness) catch refusal { return refusal.needed }
  panic("a negative budget was met")
}

// This counts for itself, over all 24 hours.
fn most_lit(always_on: AlwaysOn) -> Int {
  var most = 0
  for minute in 0..24 * 60 {
    frame = always_on.frame(Time { hour: minute / 60, minute: minute % 60, second: minute % 59 })
    most = max(most, frame.pixels.count(pixel => pixel > 0))
  }

  most
}

fn random_watch(edit rng: Rng, units: [Unit]) -> Face {
  var face = random_faces.face(edit rng, 16, 4)
  for unit in units {
    shape =
      random_faces.shape(edit rng, unit.name, random_faces.hand_form(edit rng, unit, 12.0), 8.0)
    face.shapes.insert(rng.below(face.shapes.size + 1), shape)
  }

  face
}

test "a generous budget only dims the face and drops the second hand" {
  always_on = AlwaysOn(sample(), Int.max_value())
  expect listed(always_on) == "second: dropped"
  expect always_on.frame(noon).color_at(12, 9) == Color.hex(0x808080)
}

test "each pixel less than a version needs brings on the next, down to the bare hands" {
  set_time_limit(120s)
  var budget = 24 * 24
  for expected in [
    "second: dropped",
    "bezel: hollowed out, second: dropped",
    "bezel: thinned, second: dropped",
    "bezel: dropped, second: dropped",
    "bezel: dropped, hour: hollowed out, minute: hollowed out, second: dropped",
    "bezel: dropped, hour: thinned, minute: thinned, second: dropped",
  ] {
    always_on = AlwaysOn(sample(), budget)
    expect listed(always_on) == expected
    expect listed(AlwaysOn(sample(), always_on.peak_lit_pixels)) == listed(always_on)
    budget = always_on.peak_lit_pixels - 1
  }

  expect AlwaysOn(sample(), budget) fails ImpossibleBudget { budget, needed: budget + 1 }
}

test "an impossible budget says what would work" {
  expect AlwaysOn(sample(), each(Int.min_value(), 0, 5)) fails ImpossibleBudget { .. }
  refusal = ImpossibleBudget { budget: 5, needed: 40 }
  expect "{refusal}" == "a budget of 5 lit pixels is impossible, since the bare hands need 40"
}

test "a face with no hands can meet a budget of 0" {
  expect listed(AlwaysOn(small_face([ring("bezel", 100, 9.0, 5.0)]), 0)) == "bezel: dropped"
  expect AlwaysOn(small_face([]), 0).frame(noon).lit_pixels() == 0
}

test "a face whose design hides its hands under a black disc can meet a budget of 0" {
  cover = disc("cover", 100, 40.0, black)
  bezel = ring("bezel", each(1, 49), 9.0, 5.0)
  always_on = AlwaysOn(small_face([hour_hand(), minute_hand(), cover, bezel]), 0)
  expect always_on.face.shapes.map(shape => shape.name) == ["hour", "minute", "cover"]
}

test "the least important hands still outlast the most important ring" {
  hands = [Shape { ..hour_hand(), importance: 1 }, Shape { ..minute_hand(), importance: 1 }]
  face = small_face([ring("bezel", 100, 9.0, 5.0), hands[0], hands[1]])
  expect AlwaysOn(face, needed(face)).face.shapes.map(shape => shape.name) == ["hour", "minute"]
}

test "black hands on a white dial can still be read, however dim and tight" {
  face = small_face([disc("dial", 1, 24.0), hour_hand(black), minute_hand(black)])
  brightness = each(1, 40)
  always_on = AlwaysOn(face, each(needed(face, brightness), 300), brightness)
  frame = always_on.frame(Time { hour: 21, minute: 0 })
  shapes = always_on.face.shapes.filter(shape => shape.name == "dial")
  dial = Dial(small_face(shapes)).frame(noon)
  expect any y in 9..12 {
    frame.color_at(7, y) != black and dial.color_at(7, y) == black
  }

  expect any x in 9..12 {
    frame.color_at(x, 5) != black and dial.color_at(x, 5) == black
  }

  expect frame.color_at(17, 11) == black and frame.color_at(11, 17) == black
}

test "any face meets any budget that has room for its hands, all day" (seed: u64) {
  set_time_limit(120s)
  var rng = random.new(seed)
  units = random_faces.watch_units(edit rng)
  face = random_watch(edit rng, units)
  brightness = 1 + rng.below(100)
  budget = needed(face, brightness) + rng.below(1 + rng.below(face.width * face.height))
  always_on = AlwaysOn(face, budget, brightness)
  expect most_lit(always_on) == always_on.peak_lit_pixels and always_on.peak_lit_pixels <= budget

  time = random_faces.time(edit rng)
  plain = dials.plain_frame(always_on.face, Time { hour: time.hour, minute: time.minute })
  expect worst_difference(always_on.frame(time), plain) <= 1
  for unit in units {
    expect always_on.face.shapes.any(shape => shape.name == unit.name)
  }
}

test "a 24-hour hand is thinned, but outlasts shapes that are more important" {
  always_on = AlwaysOn(example_with(on_top: [pointer()]), 5500)
  expect listed(always_on) == "bezel: dropped, marks: hollowed out, pointer: thinned"
  expect has_color(always_on.frame(at(6)), 353, 226, 0x400000)
  expect listed(AlwaysOn(example_with(on_top: [pointer()]), 900))
    == "bezel: dropped, marks: dropped, hour hand: thinned, minute hand: thinned, pointer: thinned"
}

fn namesake(importance: Int, x: F64, rgb: u32) -> Shape {
  shape = hand(:hour24, importance, 60.0, 6.0, 6.0, Color.hex(rgb))
  Shape { ..shape, name: "hand", center: Point { x, y: 0.0 } }
}

test "two 24-hour hands of one name are both kept, and the lesser is thinned first" {
  face = watch([namesake(1, -100.0, 0xff0000), namesake(9, 100.0, 0x00ff00)])
  roomy = AlwaysOn(face, 800)
  expect roomy.simplified == [dials.Simplification { index: 0, name: "hand", change: :thinned }]
  expect roomy.peak_lit_pixels == 587

  frame = roomy.frame(at(18))
  expect has_color(frame, 90, 226, 0x400000) and has_color(frame, 290, 226, 0x008000)

  tight = AlwaysOn(face, 400)
  expect listed(tight) == "hand: thinned, hand: thinned" and tight.peak_lit_pixels == 262
  expect AlwaysOn(face, 261) fails ImpossibleBudget { budget: 261, needed: 262 }
}

test "an always-on face meets its own peak unchanged, and gives way at one pixel less" {
  first = AlwaysOn(example(), 5_000)
  again = AlwaysOn(first.face, 4_750, brightness: 100)
  expect listed(again) == "" and again.peak_lit_pixels == 4_750
  expect again.frame(at(10, 9)) == first.frame(at(10, 9))

  tighter = AlwaysOn(first.face, 4_749, brightness: 100)
  expect listed(tighter) == "marks: thinned" and tighter.peak_lit_pixels == 3_710
}

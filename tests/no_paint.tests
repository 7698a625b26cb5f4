// Shapes that have no fill, and whose outline and glow are missing or switched off.
import dials {
  AlwaysOn, Color, Dial, Face, Form, Glow, Hand, ImpossibleBudget, Outline, Shape, Ticks, Time,
}
import random { Rng }
import ./helpers/checks { listed }
import ./helpers/random_faces
import ./helpers/readme { example, example_with }
import ./helpers/twins { expect_same_at_each_budget }

fn ghost(importance: Int) -> Shape {
  form: Form = :ticks(Ticks { count: 60, inner: 140.0, outer: 160.0, width: 4.0 })
  outline = Outline { color: Color.hex(0xffffff), width: 0.0 }
  Shape { name: "ghost", importance, form, outline }
}

fn unpainted_hand(length: F64) -> Shape {
  form: Form = :hand(Hand { unit: :hour24, length, width: 6.0, tip_width: 6.0 })
  Shape { name: "day", importance: 1, form }
}

test "ticks that are switched off don't appear, or push out the real ones" {
  (budget, peak) = each((30_000, 20_266), (10_000, 8_434), (5_000, 4_750))
  (found, expected) =
    (AlwaysOn(example_with(on_top: [ghost(8)]), budget), AlwaysOn(example(), budget))
  expect found.simplified == expected.simplified and found.peak_lit_pixels == peak
  for time in [Time { hour: 3, minute: 0 }, Time { hour: 22, minute: 9 }] {
    expect found.frame(time) == expected.frame(time)
  }
}

test "ticks with no paint are still listed as dropped when their turn comes" {
  expect listed(AlwaysOn(example_with(on_top: [ghost(2)]), 5_000))
    == "bezel: dropped, marks: hollowed out, ghost: dropped"
}

test "black is paint, so black ticks are brightened" {
  always_on =
    AlwaysOn(example_with(on_top: [Shape { ..ghost(8), fill: Color.hex(0x000000) }]), 30_000)
  expect listed(always_on) == "bezel: glow removed, ghost: brightened"
  expect always_on.peak_lit_pixels == 26_286
}

test "a hand with no paint is kept as it is, and needs none of the budget" {
  face = example_with(on_top: [unpainted_hand(140.0)])
  always_on = AlwaysOn(face, 536)
  expect listed(always_on)
    == "bezel: dropped, marks: dropped, hour hand: thinned, minute hand: thinned"
  expect always_on.peak_lit_pixels == 536 and always_on.face.shapes.last() == unpainted_hand(140.0)
  expect AlwaysOn(face, 535) fails ImpossibleBudget { budget: 535, needed: 536 }
}

test "a hand with no paint still limits the drift" {
  expect AlwaysOn(example_with(on_top: [unpainted_hand(222.5)]), 5_000, drift: 8).drift == 4
}

// Puts shapes of any form among a face's own, with no paint. Some are far larger than the screen.
fn haunted(edit rng: Rng, take face: Face) -> Face {
  var crowded = face
  for _ in 0..3 {
    for shape in random_faces.face(edit rng, [30, 4096][rng.below(2)], 2).shapes {
      color = random_faces.color(edit rng)
      crowded.shapes.insert(rng.below(crowded.shapes.size + 1), Shape {
        ..shape,
        name: "ghost",
        fill: none,
        outline: if rng.chance(0.5) { Outline { color, width: 0.0 } } else { none },
        glow: if rng.chance(0.5) { Glow { color, radius: 9.0, strength: 0.0 } } else { none },
      })
    }
  }

  crowded
}

test "shapes with no paint change no pixel of an awake face" (seed: u64) {
  var rng = random.new(seed)
  (face, time) = (random_faces.face(edit rng, 150, 8), random_faces.time(edit rng))
  expect Dial(haunted(edit rng, face)).frame(time) == Dial(face).frame(time)
}

test "shapes with no paint change no always-on pixel, at each budget down to the least" (
  seed: u64,
) {
  set_time_limit(120s)
  var rng = random.new(seed)
  face = random_faces.roomy_watch(edit rng, 20, 3)
  ghostly = haunted(edit rng, face)
  for (expected, found) in expect_same_at_each_budget(edit rng, face, ghostly) {
    expect found.simplified.map(each => "{each}").filter(line => line != "ghost: dropped")
      == expected.simplified.map(each => "{each}")
  }
}

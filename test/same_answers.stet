// Checks that the built package gives exactly the untuned code's answers, at a real watch's size.
import dials { Color, Face, Glow, Ring, Shape }
import random
import ../bench/catalog
import ../bench/large_hands
import ../demo/faces
import ../tests/helpers/comparing { derives_the_same, draws_the_same }
import ../tests/helpers/random_faces

data Differs { what: Text }

fn main() {
  var rng = random.new(8)
  for at, face in catalog.faces() + faces.all().map(((_, face)) => face) {
    times = List.filled_by(40, _ => random_faces.time(edit rng))
    if not draws_the_same(face, times) { fail Differs { what: "the pixels of face {at}" } }

    for budget in [25_000, 12_000, 4_000, 300] {
      if not derives_the_same(face, budget) { fail Differs { what: "face {at} for {budget}" } }
    }
  }

  // The glow is under more tiles than a Dial keeps. The larger one also needs 64-bit floats.
  for radius in [400.0, 3000.0] {
    face = under_long_hands(Glow { color: Color.hex(0x2ee6ff), radius })
    times = List.filled_by(40, _ => random_faces.time(edit rng))
    if not draws_the_same(face, times) or not derives_the_same(face, 700 * 700) {
      fail Differs { what: "the face with a glow of {radius}" }
    }
  }

  for at in 0..1500 {
    face = random_faces.face(edit rng, [40, 200, 700][at % 3], 25)
    times = List.filled_by(4, _ => random_faces.time(edit rng))
    if not draws_the_same(face, times) { fail Differs { what: "the pixels of random face {at}" } }
  }

  for at in 0..150 {
    face = random_faces.face(edit rng, 160, 14)
    budget = rng.below(1 + rng.below(1 + face.width * face.height))
    if not derives_the_same(face, budget, 1 + rng.below(100)) {
      fail Differs { what: "random face {at} for {budget}" }
    }
  }

  moments = List.filled_by(40, _ => random_faces.time(edit rng))
  if not draws_the_same(large_hands.face(), moments) {
    fail Differs { what: "the pixels of the face with large hands" }
  }
}

fn under_long_hands(glow: Glow) -> Face {
  form: dials.Form = :ring(Ring { radius: 40.0, width: 3.0 })
  var shapes: List<Shape> = [Shape { name: "halo", importance: 1, form, glow }]
  for unit in [dials.Unit.hour, :minute] {
    hand = dials.Hand { unit, length: 380.0, width: 9.0, tip_width: 3.0 }
    shapes.push(Shape { name: unit.name, importance: 9, form: :hand(hand), fill: Color.hex(0) })
  }

  Face { width: 700, height: 700, shapes }
}

// Checks that the built package gives exactly the untuned code's answers, at a real watch's size.
import random
import ../bench/catalog
import ../demo/faces
import ../tests/comparing { derives_the_same, draws_the_same }
import ../tests/random_faces

data Differs { what: Text }

fn main() {
  var rng = random.new(8)
  for at, face in catalog.faces() + faces.all().map(((_, face)) => face) {
    times = List.filled_by(40, _ => random_faces.time(edit rng))
    if not draws_the_same(face, times) { fail Differs { what: "the pixels of face {at}" } }

    for budget in [25_000, 12_000, 4_000, 300] {
      if not derives_the_same(face, budget) { fail Differs { what: "face {at} for {budget}" } }
    }
  }

  for at in 0..1500 {
    face = random_faces.face(edit rng, [40, 200, 700][at % 3], 25)
    times = List.filled_by(4, _ => random_faces.time(edit rng))
    if not draws_the_same(face, times) { fail Differs { what: "the pixels of random face {at}" } }
  }

  for at in 0..150 {
    face = random_faces.face(edit rng, 160, 14)
    budget = rng.below(1 + rng.below(1 + face.width * face.height))
    if not derives_the_same(face, budget, 1 + rng.below(100)) {
      fail Differs { what: "random face {at} for {budget}" }
    }
  }
}

// Checks drift and resting in the built package, on faces that span many blocks.
import random
import ../demo/faces
import ../tests/comparing { derives_the_same }
import ../tests/random_faces

data Differs { what: Text }

fn main() {
  for (name, face) in faces.all() {
    if not derives_the_same(face, 12_000, drift: 5, resting: true) { fail Differs { what: name } }
  }

  var rng = random.new(20)
  for at in 0..100 {
    face = random_faces.roomy_watch(edit rng, 160, 10)
    budget = rng.below(1 + rng.below(1 + face.width * face.height))
    if not derives_the_same(face, budget, 1 + rng.below(100), rng.below(17), rng.chance(0.5)) {
      fail Differs { what: "random face {at} for {budget}" }
    }
  }
}

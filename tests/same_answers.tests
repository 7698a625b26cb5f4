// The tuned code gives exactly the answers of the untuned code in reference/.
import dials { Color, Ring, Shape }
import random
import ./helpers/comparing { derives_the_same, draws_the_same }
import ./helpers/random_faces

test "any face has exactly the untuned renderer's pixels" (seed: u64) {
  var rng = random.new(seed)
  face = random_faces.face(edit rng, 150, 8)
  expect draws_the_same(face, List.filled_by(2, _ => random_faces.time(edit rng)))
}

test "a face that's painted in 64-bit floats has exactly the untuned renderer's pixels" (
  seed: u64,
) {
  var rng = random.new(seed)
  var face = random_faces.face(edit rng, 80, 6)
  vast = Ring { radius: 0.0, width: 8000.0 }
  face.shapes.insert(0, Shape {
    name: "vast",
    importance: 1,
    form: :ring(vast),
    fill: Color.hex(9),
  })

  expect draws_the_same(face, [random_faces.time(edit rng)])
}

test "any budget has the same outcome as in the plain search" (seed: u64) {
  set_time_limit(120s)
  var rng = random.new(seed)
  face = random_faces.face(edit rng, 20, 6)
  budget = rng.below(1 + rng.below(1 + face.width * face.height))
  expect derives_the_same(face, budget, 1 + rng.below(100))
}

test "any budget has the same outcome as in the plain search, with drift or resting" (
  seed: u64,
  drift: dials.Drift,
  resting: Bool,
) {
  set_time_limit(120s)
  var rng = random.new(seed)
  face = random_faces.roomy_watch(edit rng, 16, 4)
  budget = rng.below(1 + rng.below(1 + face.width * face.height))
  expect derives_the_same(face, budget, 1 + rng.below(100), drift, resting)
}

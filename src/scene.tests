import random
import ../tests/random_faces
import ./simplify

test "a scene in a series is the same as one that's made afresh" (seed: u64) {
  var rng = random.new(seed)
  face = random_faces.face(edit rng, 150, 10)
  var series = Series(face)
  for pressure in 0..25 {
    plainer = simplify.simplified(face, pressure, 50)
    expect series.next(plainer) == Scene(plainer)
  }
}

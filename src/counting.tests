import random
import ../tests/random_faces
import ../tests/reference/dial { Dial }

// These faces keep their second hands and their full colors, which an always-on face wouldn't.
test "the counts are those of the untuned renderer's frames" (seed: u64) {
  set_time_limit(120s)
  var rng = random.new(seed)
  face = random_faces.face(edit rng, 20, 8)
  dial = Dial(face)
  lit = List.filled_by(minutes_per_turn, minute => dial.frame(time_of(minute)).lit_pixels())
  baked = painting.baked(Scene(face))
  most = peak(baked, Int.max_value())
  expect most.lit == lit.max() and most.lit == lit[most.minute]
  expect peak(baked, most.lit) == most

  minute = rng.below(minutes_per_turn)
  expect exceeds(Scene(face), minute, lit[minute] - 1)
  expect not exceeds(Scene(face), minute, lit[minute])

  over = peak(baked, lit[minute] - 1)
  expect over.lit >= lit[minute] and over.lit == lit[over.minute]
}

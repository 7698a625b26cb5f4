import random
import ../tests/helpers/random_faces
import ../tests/reference/burn_in
import ../tests/reference/dial { Dial }
import ./day { minutes_per_day }

// These faces keep their second hands and their full colors, which an always-on face wouldn't.
test "the counts are those of the untuned renderer's frames" (seed: u64) {
  set_time_limit(120s)
  expect_real_counts(seed, Protection {})
}

test "the counts are those of the untuned renderer's frames when those drift and rest" (
  seed: u64,
  protection: Protection,
) {
  set_time_limit(120s)
  expect_real_counts(seed, protection)
}

fn expect_real_counts(seed: u64, protection: Protection) {
  var rng = random.new(seed)
  face = random_faces.face(edit rng, 20, 8)
  dial = Dial(face)
  lit = List.filled_by(minutes_per_day, minute => {
    burn_in.protected(dial.frame(time_of(minute)), minute, protection.drift, protection.resting)
      .lit_pixels()
  })

  baked = painting.baked(Scene(face))
  most = peak(baked, protection, Int.max_value())
  expect most.lit == lit.max() and most.lit == lit[most.minute]
  expect peak(baked, protection, most.lit) == most

  minute = rng.below(minutes_per_day)
  expect exceeds(Scene(face), protection, minute, lit[minute] - 1)
  expect not exceeds(Scene(face), protection, minute, lit[minute])

  over = peak(baked, protection, lit[minute] - 1)
  expect over.lit >= lit[minute] and over.lit == lit[over.minute]
}

// Checks drift, resting and the wear report in the built package, on faces that span many blocks.
import dials { AlwaysOn, Dial, Face, Time }
import random
import ../demo/faces
import ../tests/helpers/comparing { derives_the_same }
import ../tests/helpers/random_faces
import ../tests/reference/burn_in

data Differs { what: Text }

fn main() {
  for (name, face) in faces.all() {
    if not derives_the_same(face, 12_000, drift: 5, resting: true) { fail Differs { what: name } }
  }

  var rng = random.new(20)
  for at in 0..100 {
    face = random_faces.roomy_watch(edit rng, 160, 10)
    budget = rng.below(1 + rng.below(1 + face.width * face.height))
    if not derives_the_same(face, budget, 1 + rng.below(100), rng.below(17), rng.chance(0.5)) {
      fail Differs { what: "random face {at} for {budget}" }
    }
  }

  for at in 0..40 {
    face = random_faces.roomy_watch(edit rng, 100, 3)
    always_on = AlwaysOn(face, Int.max_value(), drift: rng.below(17), resting: rng.chance(0.2))
    if always_on.wear() != burn_in.wear(always_on) {
      fail Differs { what: "the wear of random face {at}" }
    }
  }

  check_largest_screen(faces.station())
  check_largest_screen(random_faces.with_24_hour_hands(faces.station()))
}

// The dial fills the screen, so the peak is three quarters of it, in a minute with no drift.
fn check_largest_screen(station: Face) {
  var face = Face { ..station, width: 4096, height: 4096 }
  face.shapes[0].form = :ring(dials.Ring { radius: 0.0, width: 8192.0 })
  peak = 3 * 2048 * 2048
  always_on = AlwaysOn(face, peak, drift: 16, resting: true)
  if always_on.peak_lit_pixels != peak { fail Differs { what: "the largest screen's peak" } }

  dial = Dial(always_on.face)
  for minute in 0..9 {
    time = Time { hour: 15, minute }
    if always_on.frame(time) != burn_in.protected(dial.frame(time), 15 * 60 + minute, 16, true) {
      fail Differs { what: "the largest screen at 15:0{minute}" }
    }
  }
}

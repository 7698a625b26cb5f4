// The hands point at the time, awake and always on.
import dials { AlwaysOn, Time }
import random
import ./helpers/sight { shown_by, spans_outer_half }
import ./helpers/small_watches { small_side, small_watch }

// Says that a hand shows all along its outer half, and nowhere that it doesn't point.
fn points(shown: [(F64, F64)], length: Int) -> Bool {
  shown.all(((along, aside)) => -4.5 < along < F64(length) + 4.0 and aside < 4.5)
    and spans_outer_half(shown, length)
}

test "both hands show against the rest of the face, at each budget down to the least" (seed: u64) {
  set_time_limit(120s)
  var rng = random.new(seed)
  face = small_watch(edit rng)
  brightness = 10 + rng.below(91)

  // The hands are at least a quarter of a turn apart, so that neither hides the other.
  hour = rng.below(24)
  time = Time { hour, minute: (5 * hour + 20 + rng.below(26)) % 60 }
  var budget = small_side * small_side
  loop {
    always_on = AlwaysOn(face, budget, brightness) catch _ { break }
    hour_angle = 30.0 * F64(hour) + 0.5 * F64(time.minute)
    expect points(shown_by("hour", always_on, time, hour_angle), 13)
    expect points(shown_by("minute", always_on, time, 6.0 * F64(time.minute)), 18)
    budget = always_on.peak_lit_pixels - 1
  }

  expect budget < 100
}

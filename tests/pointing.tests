// The hands point at the time, awake and always on.
import dials { AlwaysOn, Dial, Time }
import random
import ./helpers/checks { has_color, listed, worst_difference }
import ./helpers/readme { example_with }
import ./helpers/samples { at, pointer, watch }
import ./helpers/sight { shown_by, spans_outer_half }
import ./helpers/small_watches { small_side, small_watch }

// Says that a hand shows all along its outer half, and nowhere that it doesn't point.
fn points(shown: [(F64, F64)], length: Int) -> Bool {
  shown.all(((along, aside)) => -4.5 < along < F64(length) + 4.0 and aside < 4.5)
    and spans_outer_half(shown, length)
}

test "both hands show against the rest of the face, at each budget down to the least" (seed: u64) {
  set_time_limit(120s)
  var rng = random.new(seed)
  face = small_watch(edit rng)
  brightness = 10 + rng.below(91)

  // The hands are at least a quarter of a turn apart, so that neither hides the other.
  hour = rng.below(24)
  time = Time { hour, minute: (5 * hour + 20 + rng.below(26)) % 60 }
  var budget = small_side * small_side
  loop {
    always_on = AlwaysOn(face, budget, brightness) catch _ { break }
    hour_angle = 30.0 * F64(hour) + 0.5 * F64(time.minute)
    expect points(shown_by("hour", always_on, time, hour_angle), 13)
    expect points(shown_by("minute", always_on, time, 6.0 * F64(time.minute)), 18)
    budget = always_on.peak_lit_pixels - 1
  }

  expect budget < 100
}

test "a 24-hour hand points up at midnight, right at 6:00, down at noon and left at 18:00" {
  face = example_with(on_top: [pointer()])
  (hour, pixels) = each<(Int, List<(Int, Int, u32)>)>(
    (0, [(226, 100, 0xff0000)]),
    (6, [(226, 100, 0xffffff), (353, 226, 0xff0000)]),
    (12, [(226, 353, 0xff0000)]),
    (18, [(100, 226, 0xff0000), (353, 226, 0), (226, 353, 0)]),
  )

  (fast, plain) = (Dial(face).frame(at(hour)), dials.plain_frame(face, at(hour)))
  expect worst_difference(fast, plain) <= 1
  for (column, row, rgb) in pixels {
    expect has_color(fast, column, row, rgb) and has_color(plain, column, row, rgb)
  }
}

test "a 24-hour hand sweeps at half of an hour hand's speed" {
  (time, half) = each(
    (
      Time { hour: 7, minute: 1, millisecond: 500 },
      Time { hour: 3, minute: 30, second: 30, millisecond: 250 },
    ),
    (at(21, 45), Time { hour: 10, minute: 52, second: 30 }),
  )

  expected = Dial(watch([pointer(:hour)])).frame(half)
  expect worst_difference(Dial(watch([pointer()])).frame(time), expected) <= 1
  expect worst_difference(dials.plain_frame(watch([pointer()]), time), expected) <= 1
}

test "with room to spare, a 24-hour hand is only dimmed, and still tells morning from evening" {
  always_on = AlwaysOn(example_with(on_top: [pointer()]), 60_000)
  expect listed(always_on) == ""
  (morning, evening) = (always_on.frame(at(6)), always_on.frame(at(18)))
  expect has_color(morning, 353, 226, 0x800000) and has_color(morning, 100, 226, 0)
  expect has_color(evening, 353, 226, 0) and has_color(evening, 100, 226, 0x800000)
}

import ../tests/helpers/samples { hand }

fn real_peak(face: Face) -> Int? {
  dial = Dial(face)
  List.filled_by(minutes_per_day, minute => lit_in_frame(dial, Protection {}, minute)).max()
}

test "the peak and what's needed are the most that a real frame lights" {
  face = Face {
    width: 12,
    height: 12,
    shapes: [hand(:hour, 1, 3.0, 2.0, 1.5), hand(:minute, 1, 5.0, 2.0, 1.5)],
  }

  always_on = AlwaysOn(face, 144)
  expect always_on.peak_lit_pixels > 20 and always_on.peak_lit_pixels == real_peak(always_on.face)

  needed = real_peak(simplify.simplified(face, max_pressure, default_brightness)) else 0
  expect AlwaysOn(face, 3) fails ImpossibleBudget { budget: 3, needed }
}

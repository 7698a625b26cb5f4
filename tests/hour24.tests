// The hand that goes round once a day.
import dials {
  AlwaysOn, Color, Dial, Face, Form, Hand, ImpossibleBudget, Point, Shape, Time, Unit, Wear,
}
import ./helpers/checks { has_color, listed, worst_difference }
import ./helpers/readme { example_with }
import ./helpers/samples { at, watch }
import ./reference/burn_in

const red = Color.hex(0xff0000)

fn pointer(unit: Unit = :hour24, length: F64 = 140.0) -> Shape {
  form: Form = :hand(Hand { unit, length, width: 6.0, tip_width: 6.0 })
  Shape { name: "pointer", importance: 1, form, fill: red }
}

test "a 24-hour hand points up at midnight, right at 6:00, down at noon and left at 18:00" {
  face = example_with(on_top: [pointer()])
  (hour, pixels) = each<(Int, List<(Int, Int, u32)>)>(
    (0, [(226, 100, 0xff0000)]),
    (6, [(226, 100, 0xffffff), (353, 226, 0xff0000)]),
    (12, [(226, 353, 0xff0000)]),
    (18, [(100, 226, 0xff0000), (353, 226, 0), (226, 353, 0)]),
  )

  (fast, plain) = (Dial(face).frame(at(hour)), dials.plain_frame(face, at(hour)))
  expect worst_difference(fast, plain) <= 1
  for (column, row, rgb) in pixels {
    expect has_color(fast, column, row, rgb) and has_color(plain, column, row, rgb)
  }
}

test "a 24-hour hand sweeps at half of an hour hand's speed" {
  (time, half) = each(
    (
      Time { hour: 7, minute: 1, millisecond: 500 },
      Time { hour: 3, minute: 30, second: 30, millisecond: 250 },
    ),
    (at(21, 45), Time { hour: 10, minute: 52, second: 30 }),
  )

  expected = Dial(watch([pointer(:hour)])).frame(half)
  expect worst_difference(Dial(watch([pointer()])).frame(time), expected) <= 1
  expect worst_difference(dials.plain_frame(watch([pointer()]), time), expected) <= 1
}

test "with room to spare, a 24-hour hand is only dimmed, and still tells morning from evening" {
  always_on = AlwaysOn(example_with(on_top: [pointer()]), 60_000)
  expect listed(always_on) == ""
  (morning, evening) = (always_on.frame(at(6)), always_on.frame(at(18)))
  expect has_color(morning, 353, 226, 0x800000) and has_color(morning, 100, 226, 0)
  expect has_color(evening, 353, 226, 0) and has_color(evening, 100, 226, 0x800000)
}

test "a 24-hour hand is thinned, but outlasts shapes that are more important" {
  always_on = AlwaysOn(example_with(on_top: [pointer()]), 5500)
  expect listed(always_on) == "bezel: dropped, marks: hollowed out, pointer: thinned"
  expect has_color(always_on.frame(at(6)), 353, 226, 0x400000)
  expect listed(AlwaysOn(example_with(on_top: [pointer()]), 900))
    == "bezel: dropped, marks: dropped, hour hand: thinned, minute hand: thinned, pointer: thinned"
}

test "a dark 24-hour hand is brightened" {
  dark = Shape { ..pointer(), fill: Color.hex(0x0000ff), importance: 9 }
  always_on = AlwaysOn(example_with(on_top: [dark]), 6000)
  expect listed(always_on) == "bezel: dropped, marks: hollowed out, pointer: brightened"
  expect has_color(always_on.frame(at(6)), 353, 226, 0x000080)
}

test "a 24-hour hand's room limits the drift" {
  expect AlwaysOn(example_with(on_top: [pointer(length: 222.5)]), 60_000, drift: 8).drift == 4

  off_screen = Shape { ..pointer(length: 5.0), center: Point { x: 300.0, y: 0.0 } }
  expect AlwaysOn(example_with(on_top: [off_screen]), 60_000, drift: 8).drift == 0
}

// The screen is one pixel, which is 10 from the hand's pivot.
fn peephole(x: F64, y: F64) -> Face {
  form: Form = :hand(Hand { unit: :hour24, length: 20.0, width: 3.0, tip_width: 3.0 })
  Face { width: 1, height: 1, shapes: [Shape { ..pointer(), form, center: Point { x, y } }] }
}

fn lit_at(always_on: AlwaysOn, times: [Time]) -> List<Int> {
  times.map(time => always_on.frame(time).lit_pixels())
}

test "the budget and the wear report count what a 24-hour hand lights only in the evening" {
  face = peephole(10.0, 0.0)
  expect AlwaysOn(face, 0) fails ImpossibleBudget { budget: 0, needed: 1 }

  always_on = AlwaysOn(face, 1)
  expect lit_at(always_on, [at(6), at(17, 13), at(17, 14), at(18, 46), at(18, 47)])
    == [0, 0, 1, 1, 0]
  expect always_on.peak_lit_pixels == 1
  expect always_on.wear() == Wear { longest_run: 93, never_dark: 0 }
}

test "a 24-hour hand's runs go on through midnight, and through noon" {
  (y, before, after) = each((10.0, 23, 0), (-10.0, 11, 12))
  always_on = AlwaysOn(peephole(0.0, y), 1)
  expect lit_at(always_on, [at(before, 13), at(before, 14), at(after, 46), at(after, 47)])
    == [0, 1, 1, 0]
  expect always_on.wear() == Wear { longest_run: 93, never_dark: 0 }
}

// The hand is so broad that it's over the pixel whenever it points to the right at all.
test "a pixel that's lit all morning may still go dark" {
  var face = peephole(-10.0, 0.0)
  face.shapes[0].form = :hand(Hand { unit: :hour24, length: 100.0, width: 18.0, tip_width: 100.0 })
  always_on = AlwaysOn(face, 1)
  expect lit_at(always_on, [at(0), at(6), at(12), at(18)]) == [1, 1, 1, 0]

  wear = always_on.wear()
  expect wear == burn_in.wear(always_on) and wear.longest_run > 720 and wear.never_dark == 0
}

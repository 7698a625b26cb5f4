// The hand that goes round once a day.
import dials { Color, Dial, Face, Form, Frame, Hand, Shape, Time, Unit }
import ./random_faces { worst_difference }
import ./readme { example }

const red = Color.hex(0xff0000)

fn pointer(unit: Unit = :hour24, length: F64 = 140.0) -> Shape {
  form: Form = :hand(Hand { unit, length, width: 6.0, tip_width: 6.0 })
  Shape { name: "pointer", importance: 1, form, fill: red }
}

fn example_with(shape: Shape) -> Face { Face { ..example(), shapes: example().shapes + [shape] } }

fn alone(shape: Shape) -> Face { Face { width: 454, height: 454, shapes: [shape] } }

fn at(hour: Int, minute: Int = 0) -> Time { Time { hour, minute } }

fn has_color(frame: Frame, column: Int, row: Int, rgb: u32) -> Bool {
  (found, wanted) = (frame.color_at(column, row), Color.hex(rgb))
  [(found.red, wanted.red), (found.green, wanted.green), (found.blue, wanted.blue)].all(
    ((a, b)) => (Int(a) - Int(b)).abs() <= 1
  )
}

test "it points up at midnight, right at 6:00, down at noon and left at 18:00" {
  face = example_with(pointer())
  (hour, pixels) = each<(Int, List<(Int, Int, u32)>)>(
    (0, [(226, 100, 0xff0000)]),
    (6, [(226, 100, 0xffffff), (353, 226, 0xff0000)]),
    (12, [(226, 353, 0xff0000)]),
    (18, [(100, 226, 0xff0000), (353, 226, 0), (226, 353, 0)]),
  )

  (fast, plain) = (Dial(face).frame(at(hour)), dials.plain_frame(face, at(hour)))
  expect worst_difference(fast, plain) <= 1
  for (column, row, rgb) in pixels {
    expect has_color(fast, column, row, rgb) and has_color(plain, column, row, rgb)
  }
}

test "it sweeps at half of an hour hand's speed" {
  (time, half) = each(
    (
      Time { hour: 7, minute: 1, millisecond: 500 },
      Time { hour: 3, minute: 30, second: 30, millisecond: 250 },
    ),
    (at(21, 45), Time { hour: 10, minute: 52, second: 30 }),
  )

  expected = Dial(alone(pointer(:hour))).frame(half)
  expect worst_difference(Dial(alone(pointer())).frame(time), expected) <= 1
  expect worst_difference(dials.plain_frame(alone(pointer()), time), expected) <= 1
}

// Every other test trusts the plain renderer, so these hold it to answers worked out by hand.
import math { pi }
import ../tests/helpers/samples { noon, solid, white }
import ./design { Glow, Outline, Point }

// The screen's sides are odd, so the pixel at (20, 20) is exactly in the middle.
fn draw(shapes: [Shape], time: Time = noon) -> Frame {
  frame(Face { width: 41, height: 41, shapes: copy shapes }, time)
}

fn is_white_at(picture: Frame, right: Int, down: Int) -> Bool {
  picture.color_at(20 + right, 20 + down) == white
}

fn middle_row(picture: Frame, from: Int, to: Int) -> List<u32> {
  copy picture.pixels[20 * 41 + 20 + from..20 * 41 + 20 + to]
}

fn has_area(form: Form, area: F64) -> Bool {
  covered = F64(draw([solid(form)]).pixels.sum(pixel => Int(pixel & 0xff))) / 255.0
  (covered - area).abs() < 0.02 * area
}

test "a shape's coverage adds up to its area" {
  expect has_area(:ring(Ring { radius: 15.0, width: 3.0 }), 2.0 * pi * 15.0 * 3.0)
  expect has_area(:ticks(Ticks { count: 4, inner: 4.5, outer: 18.5, width: 0.25 }), 4.0 * 3.5)
  expect has_area(:ring(Ring { radius: 0.0, width: 20.0 }), pi * 100.0)
  expect has_area(:arc(Arc { radius: 15.0, width: 4.0, start: 300.0, sweep: 120.0 }), 44.0 * pi)
  expect has_area(:ticks(Ticks { count: 7, inner: 10.0, outer: 18.0, width: 3.0 }), 7.0 * 24.0)

  dots = Ticks { count: 6, inner: 10.0, outer: 18.0, width: 8.0, roundness: 1.0, omit_every: 3 }
  expect has_area(:ticks(dots), 4.0 * 16.0 * pi)

  // The caps make half of each circle, and the sides a trapezoid, to within the slight taper.
  hand = Hand { unit: :hour, length: 15.0, tail: 10.0, width: 6.0, tip_width: 4.0 }
  expect has_area(:hand(hand), 25.0 * 5.0 + 6.5 * pi)
}

test "each hand points at its own part of the time" {
  for (unit, time, right, down) in [
    (Unit.hour, Time { hour: 15, minute: 0 }, 15, 0),
    (Unit.hour, Time { hour: 7, minute: 30 }, -11, 11),
    (Unit.minute, Time { hour: 1, minute: 30 }, 0, 15),
    (Unit.minute, Time { hour: 1, minute: 7, second: 30 }, 11, -11),
    (Unit.second, Time { hour: 1, minute: 2, second: 45 }, -15, 0),
    (Unit.second, Time { hour: 1, minute: 2, second: 22, millisecond: 500 }, 11, 11),
    (Unit.hour24, Time { hour: 3, minute: 0 }, 11, -11),
    (Unit.hour24, Time { hour: 15, minute: 0 }, -11, 11),
    (Unit.hour24, Time { hour: 23, minute: 59, second: 59 }, 0, -15),
  ] {
    picture = draw([solid(:hand(Hand { unit, length: 17.0, width: 1.2, tip_width: 1.2 }))], time)
    expect is_white_at(picture, right, down) and not is_white_at(picture, -right, -down)
  }
}

test "an arc runs clockwise from its start" {
  picture = draw([solid(:arc(Arc { radius: 15.0, width: 3.0, start: -270.0, sweep: 90.0 }))])
  expect is_white_at(picture, 15, 0)
    and is_white_at(picture, 11, 11)
    and is_white_at(picture, 0, 15)
  expect not is_white_at(picture, 11, -11) and not is_white_at(picture, -11, 11)
}

test "an outline is inside the edge, and a hollow shape shows what's under it" {
  disc = solid(:ring(Ring { radius: 0.0, width: 20.0 }))
  outlined = Shape { ..disc, outline: Outline { color: Color.hex(0x0000c8), width: 2.0 } }
  expect middle_row(draw([outlined]), 7, 12) == [0xffffff, 0x8080e4, 0x0000c8, 0x000064, 0]

  backdrop = Shape { ..solid(:ring(Ring { radius: 0.0, width: 99.0 })), fill: Color.hex(0x640000) }
  picture = draw([backdrop, Shape { ..outlined, fill: none }])
  expect middle_row(picture, 7, 12) == [0x640000, 0x320064, 0x0000c8, 0x320064, 0x640000]
}

test "a glow fades to nothing at its radius, from wherever its shape is centered" {
  glow = Glow { color: Color.hex(0x0000a0), radius: 3.5, strength: 0.5 }
  disc = solid(:ring(Ring { radius: 0.0, width: 5.0 }))
  picture = draw([Shape { ..disc, glow, center: Point { x: 10.0, y: 0.0 } }])
  expect middle_row(picture, 12, 17) == [0xffffff, 45, 20, 5, 0]
}

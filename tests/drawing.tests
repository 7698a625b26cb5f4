// Each pixel is within one level of the plain renderer's.
import dials { Arc, Color, Dial, Face, Form, Hand, Ring, Shape, Time }
import random
import ./helpers/checks { has_color, worst_difference }
import ./helpers/random_faces
import ./helpers/samples { noon, solid }

fn difference_from_plain(face: Face, time: Time) -> Int {
  worst_difference(Dial(face).frame(time), dials.plain_frame(face, time))
}

test "any face is within one level of the plain renderer's" (seed: u64) {
  var rng = random.new(seed)
  expect difference_from_plain(random_faces.face(edit rng, 80, 6), random_faces.time(edit rng)) <= 1
}

test "a face of many blocks is within one level of the plain renderer's" (seed: u64) {
  var rng = random.new(seed)
  face = Face { ..random_faces.face(edit rng, 200, 3), height: 140 }
  expect difference_from_plain(face, random_faces.time(edit rng)) <= 1
}

test "overlapping hollow ticks hide each other's edges, even deep inside" {
  form: Form = :ticks(dials.Ticks { count: 3, inner: 0.0, outer: 60.0, width: 60.0 })
  outline = dials.Outline { color: Color.hex(0xffffff), width: 1.0 }
  shapes: List<Shape> = [Shape { name: "ticks", importance: 1, form, outline }]
  expect difference_from_plain(Face { width: 90, height: 90, shapes }, noon) <= 1
}

test "arcs that are nearly empty or nearly whole match the plain renderer's, along their axis" {
  sweep = each(0.0, 1.0e-300, 1.0e-6, 180.0, 359.999999, 360.0)
  start = each(0.0, 90.0, -180.0, 1.0e300)
  shapes: List<Shape> = [solid(:arc(Arc { radius: 7.0, width: 3.0, start, sweep }))]
  expect difference_from_plain(Face { width: 21, height: 21, shapes }, noon) <= 1
}

test "stubby hands match the plain renderer's, whether or not one cap swallows the other" {
  length = each(0.0, 1.0e-300, 3.999, 4.0, 4.000000000000001, 4.001)
  (width, tip_width) = each((10.0, 2.0), (2.0, 10.0), (3.0, 3.0), (1.0e-300, 0.0))
  shapes: List<Shape> = [solid(:hand(Hand { unit: :hour, length, width, tip_width }))]
  expect difference_from_plain(Face { width: 21, height: 21, shapes }, noon) <= 1
}

test "a ring whose hole has just closed has no dark spot in the middle" {
  shapes: List<Shape> = [solid(:ring(Ring { radius: 2.0, width: 4.0 }))]
  frame = Dial(Face { width: 9, height: 9, shapes }).frame(noon)
  expect frame.color_at(4, 4) == Color.hex(0xffffff)
}

// Each copy gets the same rounding error along the same edge, so the errors add up.
test "a deep pile of huge shapes is within one level of the plain renderer's" {
  center = dials.Point { x: 5000.3, y: 6000.7 }
  form = each(
    Form.ring(Ring { radius: 7810.1, width: 3.3 }),
    Form.arc(Arc { radius: 7810.1, width: 3.3, start: 300.0, sweep: 40.0 }),
    Form.hand(Hand { unit: :minute, length: 7810.1, width: 30.0, tip_width: 9.0 }),
  )

  shapes = List.filled(each(1, 3, 100), Shape { ..solid(form), center })
  time = Time { hour: 0, minute: 53, second: 22 }
  face = Face { width: 48, height: 48, shapes }
  expect Dial(face).frame(time).lit_pixels() > 100
  expect difference_from_plain(face, time) <= 1
}

test "ticks that meet end to end leave a seam, and one that's off center doesn't" {
  (count, outer, y, middle) =
    each<(u16, F64, F64, u32)>((2, 100.0, 0.0, 0x808080), (1, 200.0, 100.0, 0xffffff))

  form: Form = :ticks(dials.Ticks { count, inner: 0.0, outer, width: 20.0 })
  bar = Shape { ..solid(form), center: dials.Point { x: 0.0, y } }
  frame = Dial(Face { width: 455, height: 455, shapes: [bar] }).frame(noon)
  expect has_color(frame, 227, 226, 0xffffff) and has_color(frame, 227, 228, 0xffffff)
  expect has_color(frame, 227, 227, middle)
}

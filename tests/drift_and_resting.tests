// Drift only moves pixels, as far as the hands have room for, and resting only turns them black.
import dials { AlwaysOn, Color, Face, Frame, Hand, ImpossibleBudget, Point, Shape, Time }
import random
import ./helpers/checks { has_color, listed }
import ./helpers/random_faces
import ./helpers/readme { example, example_with }
import ./helpers/samples { all_white, at, black, hand, pointer, watch }
import ./reference/burn_in

const gray = Color.hex(0x808080)

// The first and last columns that are lit, and the first and last rows.
fn span(frame: Frame) -> ((Int, Int), (Int, Int)) {
  var columns = (frame.width, -1), rows = (frame.height, -1)
  for position, pixel in frame.pixels {
    if pixel == 0 { continue }

    (x, y) = (position % frame.width, position / frame.width)
    columns = (min(columns.0, x), max(columns.1, x))
    rows = (min(rows.0, y), max(rows.1, y))
  }

  (columns, rows)
}

fn rows(frame: Frame) -> Text {
  marks = frame.pixels.map(pixel => match pixel {
    0 => "."
    0x808080 => "#"
    else => "?"
  })

  marks.chunks(frame.width).map(row => row.join("")).join(" ")
}

test "a face has no protection unless it's asked for" {
  always_on = AlwaysOn(example(), 5000)
  expect listed(always_on) == "bezel: dropped, marks: hollowed out"
  expect always_on.peak_lit_pixels == 4750 and always_on.drift == 0 and not always_on.resting
}

test "drift moves the frames, and leaves the face as it was" {
  (fixed, drifting) = (AlwaysOn(example(), 5000), AlwaysOn(example(), 5000, drift: 4))
  expect drifting.drift == 4 and drifting.peak_lit_pixels == 4750
  expect drifting.simplified == fixed.simplified and drifting.face == fixed.face
  expect drifting.frame(at(3, 0)) == fixed.frame(at(3, 0))
  expect span(drifting.frame(at(3, 0))) == ((32, 421), (32, 421))
  expect span(drifting.frame(at(3, 1))) == ((36, 425), (32, 421))
  expect span(drifting.frame(at(10, 9))) == ((28, 417), (28, 417))
  expect span(drifting.frame(Time { hour: 22, minute: 9, second: 45 })) == ((28, 417), (28, 417))
}

test "the pixels of a block rest in turn" {
  always_on = AlwaysOn(example(), 5000, resting: true)
  expect listed(always_on) == "bezel: dropped, marks: hollowed out"
  expect always_on.peak_lit_pixels == 3577

  block = [(226, 226), (227, 226), (227, 227), (226, 227)]
  for minute in 0..4 {
    frame = always_on.frame(at(3, minute))
    for turn, (x, y) in block {
      expect frame.color_at(x, y) == if turn == minute { black } else { gray }
    }
  }
}

test "resting leaves room for a richer face" {
  plain = AlwaysOn(example(), 6500)
  expect listed(plain) == "bezel: dropped, marks: hollowed out" and plain.peak_lit_pixels == 4750

  resting = AlwaysOn(example(), 6500, resting: true)
  expect listed(resting) == "bezel: glow removed, bezel: thinned"
  expect resting.peak_lit_pixels == 6340
}

test "the budget that's needed counts protected frames" {
  expect AlwaysOn(example(), 500) fails ImpossibleBudget { budget: 500, needed: 536 }

  always_on = AlwaysOn(example(), 500, drift: 4, resting: true)
  expect listed(always_on)
    == "bezel: dropped, marks: dropped, hour hand: thinned, minute hand: thinned"
  expect always_on.peak_lit_pixels == 420
  expect AlwaysOn(example(), 419, drift: 4, resting: true) fails ImpossibleBudget {
    budget: 419,
    needed: 420,
  }
}

fn drift_used(face: Face) -> Int { AlwaysOn(face, 5000, drift: 8).drift }

fn with_hands_at(x: F64, y: F64) -> Face {
  var face = example()
  for edit shape in face.shapes[2..] { shape.center = Point { x, y } }
  face
}

test "the drift is no more than the hands have room for" {
  expect drift_used(example(222.5)) == 4
  expect drift_used(with_hands_at(0.0, -65.0)) == 2
  expect drift_used(Face { ..example(), height: 300 }) == 0
}

test "each edge limits the drift, whether the room is whole, a fraction or less than none" {
  expect drift_used(with_hands_at(0.0, 64.0)) == 3
  expect drift_used(with_hands_at(each(-60.25, 60.25), 0.0)) == 6
  expect drift_used(with_hands_at(66.5, 0.0)) == 0
  expect drift_used(with_hands_at(1000.0, 0.0)) == 0
  expect drift_used(Face { ..example(), width: 331 }) == 5
}

test "the hour hand may be the one with the least room, and a second hand doesn't count" {
  (unit, used) = each((dials.Unit.hour, 1), (dials.Unit.second, 8))
  var face = example()
  face.shapes[2].form = :hand(Hand { unit, length: 226.0, width: 2.0, tip_width: 2.0 })
  expect drift_used(face) == used
}

test "a 24-hour hand's room limits the drift" {
  expect AlwaysOn(example_with(on_top: [pointer(length: 222.5)]), 60_000, drift: 8).drift == 4

  off_screen = Shape { ..pointer(length: 5.0), center: Point { x: 300.0, y: 0.0 } }
  expect AlwaysOn(example_with(on_top: [off_screen]), 60_000, drift: 8).drift == 0
}

test "a tail doesn't limit the drift, and may run off the screen" {
  face = watch([hand(:hour24, 9, 0.0, 6.0, 6.0, tail: 222.0), example().shapes[3]])
  always_on = AlwaysOn(face, 50_000, drift: 16)
  expect always_on.drift == 16 and listed(always_on) == "" and always_on.peak_lit_pixels == 3_217
  expect has_color(always_on.frame(at(6, 5)), 0, 222, 0x808080)
}

test "a drift is from 0 to 16" {
  expect dials.Drift.of(0) == 0 and dials.Drift.of(16) == 16
  expect dials.Drift.of(-1) is none and dials.Drift.of(17) is none
}

test "the picture drifts first, and blocks that the edge cuts short rest too" {
  always_on = AlwaysOn(all_white(), 16, drift: 1, resting: true)
  expect listed(always_on) == "" and always_on.drift == 1 and always_on.peak_lit_pixels == 16
  expect rows(always_on.frame(at(0, 0))) == ".#.#. ##### .#.#. #####"
  expect rows(always_on.frame(at(0, 1))) == "..#.# .#### ..#.# .####"
  expect rows(always_on.frame(at(0, 2))) == "..... ..#.# .#### ..#.#"
  expect rows(always_on.frame(at(0, 3))) == "..... .#.#. ##### .#.#."
  expect rows(always_on.frame(at(23, 59))) == ".#### .#.#. .#### ....."
}

test "a picture can drift right off the screen" {
  always_on = AlwaysOn(all_white(), 20, drift: 16)
  expect always_on.peak_lit_pixels == 20
  for minute in 0..60 {
    expect always_on.frame(at(0, minute)).lit_pixels() == if minute % 9 == 0 { 20 } else { 0 }
  }
}

test "any protected frame is the plain one, drifted and rested, at any time of day" (
  seed: u64,
  drift: dials.Drift,
  resting: Bool,
) {
  set_time_limit(120s)
  var rng = random.new(seed)
  face = random_faces.roomy_watch(edit rng, 24, 3)
  always_on = AlwaysOn(face, Int.max_value(), drift: drift, resting: resting)
  expect always_on.drift == burn_in.drift_used(face, drift)

  dial = dials.Dial(always_on.face)
  for _ in 0..20 {
    time = random_faces.time(edit rng)
    picture = dial.frame(at(time.hour, time.minute))
    expect always_on.frame(time)
      == burn_in.protected(picture, 60 * time.hour + time.minute, always_on.drift, resting)
  }
}

// The minute hand has a room of 3, so drift takes its tip to the very edge of the screen.
test "a thinned hand can still be seen at its tip, all through the hour" {
  var face = Face { ..example(17.0), width: 41, height: 41 }
  face.shapes = [face.shapes[3]]
  always_on = AlwaysOn(face, 60, drift: 16, resting: each(false, true))
  expect listed(always_on) == "minute hand: thinned" and always_on.drift == 3

  // Each direction meets each of its drifts in three hours.
  for minute in 0..3 * 60 {
    frame = always_on.frame(at(minute / 60, minute % 60))
    angle = F64(6 * minute).to_radians()
    x = 20.0 + 17.0 * angle.sin() + F64(3 * burn_in.steps_right[minute % 9])
    y = 20.0 - 17.0 * angle.cos() + F64(3 * burn_in.steps_down[minute % 9])
    expect any position in 0..frame.pixels.size {
      (frame.pixels[position] & 0xff) >= 0x30
        and (F64(position % 41) - x).hypot(F64(position / 41) - y) <= 1.5
    }
  }
}

// Checks the built package on faces of a real watch's size, and on the largest screen.
import dials { AlwaysOn, Dial, Face, Frame, Time }
import random
import ../demo/faces
import ../tests/helpers/checks { worst_difference }
import ../tests/helpers/random_faces

data Broken { rule: Text }

fn main() {
  time = Time { hour: 22, minute: 9, second: 36, millisecond: 250 }
  for (name, face) in faces.all() {
    check_pixels(name, Dial(face).frame(time), face, time)
    for budget in [30_000, 4_000, 800] { check_always_on(name, face, budget) }
  }

  var rng = random.new(1)
  for at in 0..40 {
    (face, moment) = (random_faces.face(edit rng, 500, 8), random_faces.time(edit rng))
    check_pixels("random face {at}", Dial(face).frame(moment), face, moment)
  }

  var largest = Face { width: 4096, height: 4096, shapes: [] }
  for unit in dials.Unit.all {
    form = random_faces.hand_form(edit rng, unit, 2048.0)
    largest.shapes.push(random_faces.shape(edit rng, unit.name, form, 2048.0))
  }

  frame = Dial(largest).frame(time)
  if frame.lit_pixels() < 100_000 { fail Broken { rule: "the largest face is nearly empty" } }
  check_pixels("the largest face", frame, largest, time)
}

fn check_pixels(name: Str, frame: Frame, face: Face, time: Time) {
  difference = worst_difference(frame, dials.plain_frame(face, time))
  if difference > 1 { fail Broken { rule: "{name} is {difference} levels off" } }
}

fn check_always_on(name: Str, face: Face, budget: Int) {
  always_on = AlwaysOn(face, budget)
  for minute in 0..24 * 60 {
    frame = always_on.frame(Time { hour: minute / 60, minute: minute % 60 })
    lit = frame.pixels.count(pixel => pixel > 0)
    if not (0 < lit <= budget) {
      fail Broken { rule: "{name} lights {lit} pixels, of {budget}" }
    }
  }

  time = Time { hour: 16, minute: 41 }
  check_pixels("{name} at {budget}", always_on.frame(time), always_on.face, time)
}

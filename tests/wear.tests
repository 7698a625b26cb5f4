// The wear report is true of the frames that are shown.
import dials { AlwaysOn, Face, Form, Hand, ImpossibleBudget, Point, Shape, Time, Wear }
import random
import ./helpers/random_faces
import ./helpers/readme { example }
import ./helpers/samples { all_white, at, pointer, white }
import ./reference/burn_in

fn wear(longest_run: Int, never_dark: Int) -> Wear { Wear { longest_run, never_dark } }

test "the wear report says whether drift alone is enough" {
  expect AlwaysOn(all_white(), 20).wear() == wear(1440, 20)
  expect AlwaysOn(all_white(), 20, drift: 1).wear() == wear(1440, 6)
  expect AlwaysOn(all_white(), 20, drift: 3).wear() == wear(4, 0)
  expect AlwaysOn(all_white(), 20, drift: 16).wear() == wear(1, 0)
  expect AlwaysOn(all_white(), 20, resting: true).wear() == wear(3, 0)
  expect AlwaysOn(Face { ..all_white(), shapes: [] }, 20, drift: each(0, 1)).wear() == wear(0, 0)
}

// The screen is one pixel, 10 above the hand's pivot. The hand is over it from 11:37 to 0:23.
test "a run goes on through midnight" {
  form: Form = :hand(Hand { unit: :hour, length: 20.0, width: 3.0, tip_width: 3.0 })
  hand = Shape { name: "hand", importance: 1, form, fill: white, center: Point { x: 0.0, y: 10.0 } }
  always_on = AlwaysOn(Face { width: 1, height: 1, shapes: [hand] }, 1)
  lit = [at(23, 36), at(23, 37), at(0, 23), at(0, 24)].map(
    time => always_on.frame(time).lit_pixels()
  )
  expect lit == [0, 1, 1, 0]
  expect always_on.wear() == wear(47, 0)
}

test "any face's report is what two days of its frames show" (seed: u64, resting: Bool) {
  set_time_limit(120s)
  var rng = random.new(seed)
  var face = random_faces.roomy_watch(edit rng, 9, 2)

  // Without drift, a still shape or a pivot that's on the screen would never go dark.
  if rng.chance(0.4) {
    face.shapes.retain(shape => shape.tells_time())
    for edit shape in face.shapes {
      shape.center = Point { x: 0.0, y: F64(face.height) / 2.0 + 1.0 }
    }
  }

  always_on = AlwaysOn(face, Int.max_value(), drift: rng.below(5), resting: resting)
  report = always_on.wear()
  expect report == burn_in.wear(always_on)
  expect not resting or report.longest_run <= 3
}

test "all of the example's pixels go dark with a drift of 12 or with resting, but not with 4" {
  set_time_limit(120s)
  expect AlwaysOn(example(), 5000).wear() == wear(1440, 1864)
  expect AlwaysOn(example(), 5000, drift: 4).wear() == wear(1440, 24)
  expect AlwaysOn(example(), 5000, drift: 12).wear() == wear(13, 0)
  expect AlwaysOn(example(), 5000, resting: true).wear() == wear(3, 0)
}

// The screen is one pixel, which is 10 from the hand's pivot.
fn peephole(x: F64, y: F64) -> Face {
  form: Form = :hand(Hand { unit: :hour24, length: 20.0, width: 3.0, tip_width: 3.0 })
  Face { width: 1, height: 1, shapes: [Shape { ..pointer(), form, center: Point { x, y } }] }
}

fn lit_counts(always_on: AlwaysOn, times: [Time]) -> List<Int> {
  times.map(time => always_on.frame(time).lit_pixels())
}

test "the budget and the wear report count what a 24-hour hand lights only in the evening" {
  face = peephole(10.0, 0.0)
  expect AlwaysOn(face, 0) fails ImpossibleBudget { budget: 0, needed: 1 }

  always_on = AlwaysOn(face, 1)
  expect lit_counts(always_on, [at(6), at(17, 13), at(17, 14), at(18, 46), at(18, 47)])
    == [0, 0, 1, 1, 0]
  expect always_on.peak_lit_pixels == 1
  expect always_on.wear() == Wear { longest_run: 93, never_dark: 0 }
}

test "a 24-hour hand's runs go on through midnight, and through noon" {
  (y, before, after) = each((10.0, 23, 0), (-10.0, 11, 12))
  always_on = AlwaysOn(peephole(0.0, y), 1)
  expect lit_counts(always_on, [at(before, 13), at(before, 14), at(after, 46), at(after, 47)])
    == [0, 1, 1, 0]
  expect always_on.wear() == Wear { longest_run: 93, never_dark: 0 }
}

// The hand is so broad that it's over the pixel whenever it points to the right at all.
test "a pixel that's lit all morning may still go dark" {
  var face = peephole(-10.0, 0.0)
  face.shapes[0].form = :hand(Hand { unit: :hour24, length: 100.0, width: 18.0, tip_width: 100.0 })
  always_on = AlwaysOn(face, 1)
  expect lit_counts(always_on, [at(0), at(6), at(12), at(18)]) == [1, 1, 1, 0]

  wear = always_on.wear()
  expect wear == burn_in.wear(always_on) and wear.longest_run > 720 and wear.never_dark == 0
}

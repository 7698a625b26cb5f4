// An outline of width 0 and a glow of strength 0 count for nothing.
import dials { AlwaysOn, Color, Face, Glow, Outline, Shape, Unit }
import random { Rng }
import ./helpers/checks { listed }
import ./helpers/random_faces
import ./helpers/readme { example_with, hands_hollowed, stripped }
import ./helpers/samples { hand, ring, three_o_clock, watch, white }
import ./helpers/twins { expect_same_at_each_budget }

const red = Color.hex(0xff0000)

fn dress_hands(fill: Color, outline: Outline? = none) -> List<Shape> {
  [
    Shape { ..hand(:hour, 9, 115.0, 14.0, 8.0, fill), outline },
    Shape { ..hand(:minute, 9, 180.0, 10.0, 6.0, fill), outline },
  ]
}

test "hollowed hands don't take the color of an outline that has no width" {
  always_on =
    AlwaysOn(watch(dress_hands(Color.hex(0x40c0ff), Outline { color: red, width: 0.0 })), 2_000)
  expect listed(always_on) == "hour: hollowed out, minute: hollowed out"
  expect always_on.frame(three_o_clock).color_at(223, 137) == Color.hex(0x206080)
}

test "a ring that's only a glow of no strength leaves no line, and uses none of the budget" {
  glow = Glow { color: red, radius: 10.0, strength: 0.0 }
  halo = Shape { ..ring("halo", 2, 150.0, 10.0, fill: none), glow }
  bezel = Shape { ..ring("bezel", 2, 210.0, 4.0), glow: Glow { color: white, radius: 12.0 } }
  always_on = AlwaysOn(watch([halo, bezel] + dress_hands(white)), 12_000)
  expect listed(always_on) == "bezel: glow removed"

  without_halo = AlwaysOn(watch([bezel] + dress_hands(white)), 12_000)
  expect always_on.frame(three_o_clock) == without_halo.frame(three_o_clock)
}

// Returns a face with no paint that's switched off, and the same face with plenty.
fn twins(edit rng: Rng) -> (Face, Face) {
  var plain = random_faces.face(edit rng, 24, 4)
  for unit in [Unit.hour, :minute] {
    form = random_faces.hand_form(edit rng, unit, 12.0)
    plain.shapes.push(random_faces.shape(edit rng, unit.name, form, 8.0))
  }

  var painted = plain
  for at in 0..plain.shapes.size {
    if (plain.shapes[at].outline?.width else 0.0) == 0.0 {
      plain.shapes[at].outline = none
      painted.shapes[at].outline = Outline { color: random_faces.color(edit rng), width: 0.0 }
    }

    // The largest glow would have the face painted in 64-bit floats.
    if (plain.shapes[at].glow?.strength else 0.0) == 0.0 {
      radius = [0.0, 5.0, 8192.0][rng.below(3)]
      plain.shapes[at].glow = none
      painted.shapes[at].glow = Glow { color: random_faces.color(edit rng), radius, strength: 0.0 }
    }
  }

  (plain, painted)
}

test "paint that's switched off changes nothing, at each budget down to the least" (seed: u64) {
  set_time_limit(120s)
  var rng = random.new(seed)
  (plain, painted) = twins(edit rng)
  for (expected, found) in expect_same_at_each_budget(edit rng, plain, painted) {
    expect found.simplified == expected.simplified
  }
}

test "a glow of radius 0 is switched off only if its strength is 0" {
  (strength, list, peak) = each<(F64, Text, Int)>(
    (1.0, "{stripped}, {hands_hollowed}, halo: glow removed", 4_978),
    (0.0, "bezel: dropped, marks: hollowed out", 4_750),
  )

  glow = Glow { color: white, radius: 0.0, strength }
  halo = Shape { ..ring("halo", 8, 140.0, 4.0, fill: none), glow }
  always_on = AlwaysOn(example_with(on_top: [halo]), 5_000)
  expect listed(always_on) == list and always_on.peak_lit_pixels == peak
}

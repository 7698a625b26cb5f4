// Losing paint that couldn't be seen, such as a black shadow on black, hides nothing.
import dials { AlwaysOn, Color, Face, Form, Glow, Hand, Outline, Point, Ring, Shape, Ticks }
import random { Rng }
import ../src/hiding
import ./helpers/checks { listed }
import ./helpers/random_faces
import ./helpers/readme { example_with }
import ./helpers/samples { at, black, disc }
import ./helpers/twins { expect_same_at_each_budget }

// A hub or spokes, in any paint. They may glow over the hand.
fn cover(edit rng: Rng) -> Shape {
  form: Form = if rng.chance(0.5) {
    :ring(Ring { radius: 0.0, width: 24.0 * rng.float() })
  } else {
    :ticks(Ticks { count: 4, inner: 0.0, outer: 14.0, width: 8.0 * rng.float() })
  }

  Shape { ..random_faces.shape(edit rng, "cover", form, 4.0), importance: 1 + rng.below(20) }
}

test "a black shadow on a black screen changes no frame, at each budget down to the least" (
  seed: u64,
) {
  set_time_limit(120s)
  var rng = random.new(seed)
  (width, tip_width) = (1.0 + 5.0 * rng.float(), 1.0 + 5.0 * rng.float())
  form: Form = :hand(Hand { unit: :minute, length: 12.0, width, tip_width })
  fill = random_faces.color(edit rng)
  hand = Shape { name: "hand", importance: 1 + rng.below(6), form, fill }
  track = Shape { ..hand, name: "track", form: :ring(Ring { radius: 16.0, width: 5.0 }) }
  plain = Face { width: 32, height: 32, shapes: [hand, cover(edit rng), track] }
  var shadowed = copy plain
  shadowed.shapes[0].glow = Glow { color: black, radius: 12.0 * rng.float(), strength: rng.float() }
  _ = expect_same_at_each_budget(edit rng, plain, shadowed)
}

// The hub covers up to half of a slim, red hand, and the rest is plain to see under any pressure.
// All that sticks out beside the hub has the dial's own color, or is a shadow too faint to count.
test "no pressure is passed over for paint that didn't show beside a hub" (seed: u64) {
  var rng = random.new(seed)
  dial = Color.hex([u32(0x000000), 0x08203a, 0xf4f1e8][rng.below(3)])
  rim = if rng.chance(0.5) { 0.0 } else { 8.0 * rng.float() }
  width = 1.0 + 3.0 * rng.float() + 2.0 * rim
  form: Form = :hand(Hand { unit: :minute, length: 30.0, width, tip_width: width })
  radius = 16.0 * rng.float()
  hand = Shape {
    name: "hand",
    importance: 1,
    form,
    fill: Color.hex(0xff0000),
    outline: Outline { color: dial, width: rim },
    glow: if rng.chance(0.5) {
      Glow { color: dial, radius, strength: rng.float() }
    } else {
      Glow { color: black, radius, strength: 0.15 * rng.float() }
    },
  }

  hub = disc("hub", 50, 16.0 + 14.0 * rng.float(), random_faces.color(edit rng))
  face = Face { width: 101, height: 101, shapes: [disc("dial", 50, 160.0, dial), hand, hub] }
  expect not hiding.hides_a_hand(face, 1 + rng.below(3), 20 + rng.below(81))
}

fn with_hand_under_hub(glow: Glow?) -> Face {
  form: Form = :hand(Hand { unit: :hour24, length: 32.0, width: 6.0, tip_width: 3.0 })
  day = Shape { name: "day", importance: 5, form, fill: Color.hex(0xff0000), glow }
  shapes = [day, disc("hub", 10, 20.0, Color.hex(0x808080))]
  example_with(beneath_hands: shapes.map(shape => Shape {
    ..shape,
    center: Point { x: 0.0, y: -96.0 },
  }))
}

test "nothing gives way for a black shadow on a black screen" {
  shadow = Glow { color: black, radius: 8.0, strength: 0.5 }
  always_on = AlwaysOn(with_hand_under_hub(shadow), 10_000)
  expect listed(always_on) == "bezel: glow removed, bezel: thinned, day: glow removed"
  expect always_on.peak_lit_pixels == 8_887

  unshadowed = AlwaysOn(with_hand_under_hub(none), 10_000)
  for hour in [0, 7, 13, 18] {
    expect always_on.frame(at(hour)) == unshadowed.frame(at(hour))
  }
}

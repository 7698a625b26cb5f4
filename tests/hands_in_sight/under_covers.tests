// A shape that's painted over a hand gives way before the hand is thinned out of sight under it.
import dials { AlwaysOn, Color, Face, Form, Shape, Ticks }
import random { Rng }
import ../helpers/samples { watch, white }
import ../helpers/sight {
  expect_hands_to_stay_in_sight, minute_length, seen_length, unpainted_hands,
}
import ../helpers/small_watches { hand_colors, pick, small_watch }

test "hands aren't thinned out of sight under bars that are painted over them" {
  cross: Form = :ticks(Ticks { count: 4, inner: 0.0, outer: 200.0, width: 4.0 })
  bars = Shape { name: "bars", importance: 20, form: cross, fill: Color.hex(0x3070c0) }
  face = watch(unpainted_hands(12.0, 8.0).map(hand => Shape { ..hand, fill: white }) + [bars])
  expect seen_length(AlwaysOn(face, 4_000)) == minute_length
}

// Spokes are painted over the hands, which may well show on both sides of them.
fn barred_watch(edit rng: Rng) -> Face {
  var face = small_watch(edit rng)
  spokes = Ticks { count: 12, inner: 0.0, outer: 23.0, width: 1.0 + 2.0 * rng.float() }
  face.shapes.push(Shape {
    name: "spokes",
    importance: 1 + rng.below(12),
    form: :ticks(spokes),
    fill: pick(edit rng, hand_colors),
  })

  face
}

// A hand isn't hidden until a third of it is lost, and a few pixels may be where the spokes meet.
fn expect_hands_to_show_past_spokes(seed: u64) {
  var rng = random.new(seed)
  face = barred_watch(edit rng)
  expect_hands_to_stay_in_sight(edit rng, face, gaps_allowed: 3)
}

test "a hand stays in sight when spokes are painted over it" (seed: u64) {
  set_time_limit(120s)
  expect_hands_to_show_past_spokes(seed)
}

test "a hand stays in sight under spokes that are just about as wide as it is" {
  expect_hands_to_show_past_spokes(each(u64.max_value(), 5787561437809562117, 3411252908061662350))
}

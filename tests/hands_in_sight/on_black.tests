// A hand that shows only by a glow or a dark edge can still be seen once its dial is gone.
import dials { AlwaysOn, Color, Face, Shape }
import random
import ../../src/hiding
import ../helpers/checks { listed }
import ../helpers/random_faces
import ../helpers/samples { disc, watch, white }
import ../helpers/sight { edged_in_black, glowing, minute_length, seen_length, unpainted_hands }

fn pale_dial() -> Shape { disc("dial", 1, 420.0, Color.hex(0xf2efe6)) }

test "a hand whose dark outline closes over its tip gets the gray edge" {
  tapered = each(unpainted_hands(5.0, 1.0, tail: 45.0), unpainted_hands(6.0, 2.0, tail: 20.0))
  always_on = AlwaysOn(watch([pale_dial()] + tapered.map(edged_in_black)), 2_500)
  expect seen_length(always_on) == minute_length
  expect listed(always_on) == "dial: dropped, hour: brightened, minute: brightened"
}

test "a hand whose dark outline closes over its tail end gets the gray edge" {
  always_on = AlwaysOn(watch([pale_dial()] + unpainted_hands(1.0, 5.0).map(edged_in_black)), 2_500)
  expect seen_length(always_on) == minute_length
}

test "a hand whose pale fill reaches its tip keeps its dark outline" {
  always_on = AlwaysOn(watch([pale_dial()] + unpainted_hands(8.0, 5.0).map(edged_in_black)), 2_500)
  expect seen_length(always_on) == minute_length
  expect listed(always_on) == "dial: dropped"
}

test "a hand that's a glow along a line can still be seen without the glow" {
  (width, fill): (F64, Color?) = each((0.0, none), (0.0, white), (0.05, none))
  face = watch(unpainted_hands(width, width).map(hand => Shape { ..glowing(hand, 0x2ee6ff), fill }))
  expect seen_length(AlwaysOn(face, 3_000)) == minute_length
}

test "a budget with no room for hands that are a glow along a line is refused" {
  face = watch(unpainted_hands(0.0, 0.0).map(hand => glowing(hand, 0x2ee6ff)))
  expect AlwaysOn(face, 0) fails dials.ImpossibleBudget { .. }
}

test "a hand that's a dark glow along a line can be seen once the dial is gone" {
  face = watch([pale_dial()] + unpainted_hands(0.0, 0.0).map(hand => glowing(hand, 0x000080)))
  expect seen_length(AlwaysOn(face, 12_000)) == minute_length
}

test "no pressure is passed over for hands that are on black" (seed: u64) {
  var rng = random.new(seed)
  for _ in 0..20 {
    form = random_faces.hand_form(edit rng, :minute, [3.0, 20.0][rng.below(2)])
    shape = random_faces.shape(edit rng, "hand", form, 20.0)
    face = Face { width: 41, height: 41, shapes: [shape] }
    expect not hiding.hides_a_hand(face, rng.below(4 * shape.importance), 1 + rng.below(100))
  }
}

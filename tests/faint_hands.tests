// Hands at their real size that are easy to read awake, but show only by a glow or a dark edge.
import dials { AlwaysOn, Color, Form, Shape, Ticks }
import ./helpers/checks { listed }
import ./helpers/samples { black, disc, watch, white }
import ./helpers/sight { edged_in_black, glowing, minute_length, seen_length, unpainted_hands }

fn pale_dial() -> Shape { disc("dial", 1, 420.0, Color.hex(0xf2efe6)) }

test "a hand whose dark outline closes over its tip gets the gray edge" {
  tapered = each(unpainted_hands(5.0, 1.0, tail: 45.0), unpainted_hands(6.0, 2.0, tail: 20.0))
  always_on = AlwaysOn(watch([pale_dial()] + tapered.map(edged_in_black)), 2_500)
  expect seen_length(always_on) == minute_length
  expect listed(always_on) == "dial: dropped, hour: brightened, minute: brightened"
}

test "a hand whose dark outline closes over its tail end gets the gray edge" {
  always_on = AlwaysOn(watch([pale_dial()] + unpainted_hands(1.0, 5.0).map(edged_in_black)), 2_500)
  expect seen_length(always_on) == minute_length
}

test "a hand whose pale fill reaches its tip keeps its dark outline" {
  always_on = AlwaysOn(watch([pale_dial()] + unpainted_hands(8.0, 5.0).map(edged_in_black)), 2_500)
  expect seen_length(always_on) == minute_length
  expect listed(always_on) == "dial: dropped"
}

test "a hand that's a glow along a line can still be seen without the glow" {
  (width, fill): (F64, Color?) = each((0.0, none), (0.0, white), (0.05, none))
  face = watch(unpainted_hands(width, width).map(hand => Shape { ..glowing(hand, 0x2ee6ff), fill }))
  expect seen_length(AlwaysOn(face, 3_000)) == minute_length
}

test "a budget with no room for hands that are a glow along a line is refused" {
  face = watch(unpainted_hands(0.0, 0.0).map(hand => glowing(hand, 0x2ee6ff)))
  expect AlwaysOn(face, 0) fails dials.ImpossibleBudget { .. }
}

test "a hand that's a dark glow along a line can be seen once the dial is gone" {
  face = watch([pale_dial()] + unpainted_hands(0.0, 0.0).map(hand => glowing(hand, 0x000080)))
  expect seen_length(AlwaysOn(face, 12_000)) == minute_length
}

// Losing its glow is enough to bring this dial within the budget.
fn lasting_dial(rgb: u32) -> Shape { glowing(disc("dial", 20, 420.0, Color.hex(rgb)), 0x2ee6ff) }

test "white hands aren't stripped of their black edge while they're on a white dial" {
  face = watch([lasting_dial(0xffffff)] + unpainted_hands(12.0, 8.0).map(edged_in_black))
  expect seen_length(AlwaysOn(face, 145_000)) == minute_length
}

test "black hands aren't turned gray while they're on a gray dial" {
  (width, importance) = each((3.0, 90), (12.0, 9))
  painted = unpainted_hands(width, width).map(hand => Shape { ..hand, importance, fill: black })
  face = watch([lasting_dial(each(0xa0a0a0, 0xb0b0b8))] + painted)
  expect seen_length(AlwaysOn(face, 145_000)) == minute_length
}

test "hands aren't thinned out of sight under bars that are painted over them" {
  cross: Form = :ticks(Ticks { count: 4, inner: 0.0, outer: 200.0, width: 4.0 })
  bars = Shape { name: "bars", importance: 20, form: cross, fill: Color.hex(0x3070c0) }
  face = watch(unpainted_hands(12.0, 8.0).map(hand => Shape { ..hand, fill: white }) + [bars])
  expect seen_length(AlwaysOn(face, 4_000)) == minute_length
}

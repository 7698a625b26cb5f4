// Hands at their real size that are easy to read awake, but show only by a glow or a dark edge.
import dials { AlwaysOn, Color, Form, Shape, Ticks }
import ./helpers/samples { watch, white }
import ./helpers/sight { minute_length, seen_length, unpainted_hands }

test "hands aren't thinned out of sight under bars that are painted over them" {
  cross: Form = :ticks(Ticks { count: 4, inner: 0.0, outer: 200.0, width: 4.0 })
  bars = Shape { name: "bars", importance: 20, form: cross, fill: Color.hex(0x3070c0) }
  face = watch(unpainted_hands(12.0, 8.0).map(hand => Shape { ..hand, fill: white }) + [bars])
  expect seen_length(AlwaysOn(face, 4_000)) == minute_length
}

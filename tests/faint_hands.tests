// Hands at their real size that are easy to read awake, but show only by a glow or a dark edge.
import dials { AlwaysOn, Color, Dial, Form, Glow, Hand, Outline, Shape, Ticks }
import ./helpers/checks { listed }
import ./helpers/samples { black, disc, three_o_clock, watch, white }

const minute_length = 180

fn pale_dial() -> Shape { disc("dial", 1, 420.0, Color.hex(0xf2efe6)) }

// The hands have no paint yet.
fn hands(width: F64, tip_width: F64, tail: F64 = 0.0) -> List<Shape> {
  hour = Hand { unit: :hour, length: 115.0, width, tip_width, tail }
  minute = Hand { ..hour, unit: :minute, length: F64(minute_length) }
  [hour, minute].map(hand => Shape { name: hand.unit.name, importance: 9, form: :hand(hand) })
}

fn edged_in_black(hand: Shape) -> Shape {
  Shape { ..hand, fill: white, outline: Outline { color: black, width: 2.0 } }
}

// How many of the rows from its pivot to its tip the minute hand can be seen in.
fn seen_length(always_on: AlwaysOn) -> Int {
  shapes = always_on.face.shapes.filter(shape => not shape.tells_time())
  (frame, rest) = (always_on.frame(three_o_clock), Dial(watch(shapes)).frame(three_o_clock))
  var seen = 0
  for row in 227 - minute_length..227 {
    var most = 0
    for column in 217..237 {
      (shown, behind) = (frame.color_at(column, row), rest.color_at(column, row))
      most = max(most, (Int(shown.green) - Int(behind.green)).abs())
    }

    if most >= 24 { seen += 1 }
  }

  seen
}

test "a hand whose dark outline closes over its tip gets the gray edge" {
  tapered = each(hands(5.0, 1.0, tail: 45.0), hands(6.0, 2.0, tail: 20.0))
  always_on = AlwaysOn(watch([pale_dial()] + tapered.map(edged_in_black)), 2_500)
  expect seen_length(always_on) == minute_length
  expect listed(always_on) == "dial: dropped, hour: brightened, minute: brightened"
}

test "a hand whose dark outline closes over its tail end gets the gray edge" {
  always_on = AlwaysOn(watch([pale_dial()] + hands(1.0, 5.0).map(edged_in_black)), 2_500)
  expect seen_length(always_on) == minute_length
}

test "a hand whose pale fill reaches its tip keeps its dark outline" {
  always_on = AlwaysOn(watch([pale_dial()] + hands(8.0, 5.0).map(edged_in_black)), 2_500)
  expect seen_length(always_on) == minute_length
  expect listed(always_on) == "dial: dropped"
}

fn glowing(hand: Shape, rgb: u32) -> Shape {
  Shape { ..hand, glow: Glow { color: Color.hex(rgb), radius: 8.0 } }
}

test "a hand that's a glow along a line can still be seen without the glow" {
  (width, fill): (F64, Color?) = each((0.0, none), (0.0, white), (0.05, none))
  face = watch(hands(width, width).map(hand => Shape { ..glowing(hand, 0x2ee6ff), fill }))
  expect seen_length(AlwaysOn(face, 3_000)) == minute_length
}

test "a budget with no room for hands that are a glow along a line is refused" {
  face = watch(hands(0.0, 0.0).map(hand => glowing(hand, 0x2ee6ff)))
  expect AlwaysOn(face, 0) fails dials.ImpossibleBudget { .. }
}

test "a hand that's a dark glow along a line can be seen once the dial is gone" {
  face = watch([pale_dial()] + hands(0.0, 0.0).map(hand => glowing(hand, 0x000080)))
  expect seen_length(AlwaysOn(face, 12_000)) == minute_length
}

// Losing its glow is enough to bring this dial within the budget.
fn lasting_dial(rgb: u32) -> Shape { glowing(disc("dial", 20, 420.0, Color.hex(rgb)), 0x2ee6ff) }

test "white hands aren't stripped of their black edge while they're on a white dial" {
  face = watch([lasting_dial(0xffffff)] + hands(12.0, 8.0).map(edged_in_black))
  expect seen_length(AlwaysOn(face, 145_000)) == minute_length
}

test "black hands aren't turned gray while they're on a gray dial" {
  (width, importance) = each((3.0, 90), (12.0, 9))
  painted = hands(width, width).map(hand => Shape { ..hand, importance, fill: black })
  face = watch([lasting_dial(each(0xa0a0a0, 0xb0b0b8))] + painted)
  expect seen_length(AlwaysOn(face, 145_000)) == minute_length
}

test "hands aren't thinned out of sight under bars that are painted over them" {
  cross: Form = :ticks(Ticks { count: 4, inner: 0.0, outer: 200.0, width: 4.0 })
  bars = Shape { name: "bars", importance: 20, form: cross, fill: Color.hex(0x3070c0) }
  face = watch(hands(12.0, 8.0).map(hand => Shape { ..hand, fill: white }) + [bars])
  expect seen_length(AlwaysOn(face, 4_000)) == minute_length
}

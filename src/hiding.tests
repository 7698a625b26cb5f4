import ../tests/helpers/samples { black, disc, hand, white }
import ./design { Color, Form, Glow, Hand, Outline, Ring, Shape, Ticks }

// The hand is hollowed out by then, and nothing else has changed.
const hollowing = 2

// A disc that outlasts the hand's looks.
fn plate(rgb: u32, diameter: F64 = 100.0) -> Shape { disc("disc", 50, diameter, Color.hex(rgb)) }

fn slim_hand(fill: Color, outline: Outline? = none) -> Shape {
  Shape { ..hand(:minute, 1, 48.0, 8.0, 8.0, fill), outline }
}

fn edged_hand() -> Shape { slim_hand(white, Outline { color: black, width: 2.0 }) }

fn is_hidden(take shapes: List<Shape>, pressure: Pressure = hollowing) -> Bool {
  hides_a_hand(Face { width: 101, height: 101, shapes }, pressure, each(50, 100))
}

test "a gray edge is lost on a dial that's less than 48 levels from it" {
  expect is_hidden([plate(each(0x727272, 0xa0a0a0, 0xcecece)), slim_hand(black)])
  expect not is_hidden([plate(each(0x707070, 0xd0d0d0, 0xffffff, 0xa0a000)), slim_hand(black)])
}

test "a hand isn't lost while its fill or its outline still stands out" {
  expect not is_hidden([plate(0xa0a0a0), slim_hand(black)], 1)
  expect not is_hidden([plate(0xffffff), edged_hand()], 1)
}

test "a hand is lost without the shadow or the fine outline that showed it" {
  shadowed = Shape { ..slim_hand(white), glow: Glow { color: black, radius: 4.0 } }
  expect is_hidden([plate(0xffffff), shadowed], 1)
  expect is_hidden([plate(0xffffff), slim_hand(white, Outline { color: black, width: 0.3 })])
}

test "a hand that was designed in the dial's own color is left to the designer" {
  expect not is_hidden([plate(0xffffff, 106.0), slim_hand(white)], each(0..5))
}

test "a hand in the dial's own color is lost with the round end that stuck out past the dial" {
  shapes = [plate(0xffffff, 100.0), slim_hand(white)]
  expect is_hidden(shapes, 3) and not is_hidden(shapes, each(0..=hollowing))
}

// This is hollowed out along with the hand.
fn lesser(shape: Shape) -> Shape { Shape { ..shape, importance: 1 } }

test "a hand is lost on the disc that a dial uncovers, whether or not it has changed itself" {
  plain_hand = Shape { ..slim_hand(white), importance: each(1, 50) }
  expect is_hidden([plate(each(0xd2d2d2, 0xffffff)), lesser(plate(0x102040)), plain_hand])
  expect not is_hidden([plate(0xcdcdcd), lesser(plate(0x102040)), plain_hand])
}

test "a hand that was designed faint is lost only if it gets fainter" {
  expect is_hidden([plate(0xf0f0f0), lesser(plate(0xe0e0e0)), slim_hand(white)])
  expect not is_hidden([plate(each(0xe0e0e0, 0xf0f0f0)), lesser(plate(0xf0f0f0)), slim_hand(white)])
}

test "a hand is lost when it's thinned onto a bar that it used to be wider than" {
  bars: Form = :ticks(Ticks { count: 4, inner: 25.0, outer: 50.0, width: 6.0 })
  shapes = [Shape { ..plate(0xffffff), form: bars }, slim_hand(white)]
  expect is_hidden(shapes, 3) and not is_hidden(shapes, each(1, hollowing))
}

test "a third of a hand has to be lost, at any time of day" {
  expect not is_hidden([plate(0xffffff, 26.0), edged_hand()])
  expect is_hidden([plate(0xffffff, 34.0), edged_hand()])

  center = Point { x: each(-30.0, 30.0), y: each(-20.0, 20.0) }
  expect is_hidden([Shape { ..plate(0xffffff, 24.0), center }, edged_hand()])
}

test "a tip may be lost on a few marks, but not all the way round" {
  marks: Form = :ticks(Ticks { count: 12, inner: 42.0, outer: 50.0, width: 12.0 })
  band: Form = :ring(Ring { radius: 46.0, width: 8.0 })
  expect not is_hidden([Shape { ..plate(0xffffff), form: marks }, edged_hand()])
  expect is_hidden([Shape { ..plate(0xffffff), form: band }, edged_hand()])
}

test "a line hides a thinned hand that lies along it, unless the hand still brightens its pixels" {
  (width, is_lost) = each((0.5, false), (0.75, false), (0.9, true), (1.0, true), (2.0, true))
  cross: Form = :ticks(Ticks { count: 4, inner: 0.0, outer: 50.0, width })
  shapes = [Shape { ..plate(0xffffff), form: cross }, edged_hand()]
  expect is_hidden(shapes, each(3, 4)) == is_lost and not is_hidden(shapes, each(0..=hollowing))
}

test "a disc that's been painted over hides no hand" {
  expect not is_hidden([plate(0xffffff), plate(0x000000, 96.0), edged_hand()], each(0..5))
}

test "a hand is lost when it's thinned under a bar, unless the bar is finer than a pixel" {
  (width, is_lost) = each((0.5, false), (1.0, true), (6.0, true))
  form: Form = :ticks(Ticks { count: 4, inner: 25.0, outer: 50.0, width })
  shapes = [slim_hand(white), Shape { ..plate(0x000000), form }]
  expect is_hidden(shapes, 3) == is_lost and not is_hidden(shapes, each(1, hollowing))
}

test "a hand shows through a hollow shape that's painted over it" {
  form: Form = :ticks(Ticks { count: 4, inner: 25.0, outer: 50.0, width: 6.0 })
  outline = Outline { color: black, width: 1.0 }
  expect not is_hidden(
    [slim_hand(white), Shape { ..plate(0x000000), form, fill: none, outline }],
    3,
  )
}

test "a hand is read by its tail only if that's the longer end" {
  (tail, is_lost) = each((47.0, false), (48.0, false), (48.5, true))
  form: Form = :hand(Hand { unit: :minute, length: 48.0, tail, width: 12.0, tip_width: 1.0 })

  // As designed, the broad tail shows on both sides of these, and the front is under them.
  bars: Form = :ticks(Ticks { count: 4, inner: 25.0, outer: 50.0, width: 7.0 })
  shapes = [Shape { ..slim_hand(white), form }, Shape { ..plate(0x000000), form: bars }]
  expect is_hidden(shapes, 3) == is_lost
}

test "a round end that's lost hides nothing while the rest of the hand shows" {
  band: Form = :ring(Ring { radius: 47.5, width: 2.0 })
  expect not is_hidden([slim_hand(white), Shape { ..plate(0x000000), form: band }], each(0..5))
}

test "a round end that was off the screen was nothing to lose" {
  form: Form = :hand(Hand { unit: :minute, length: 80.0, width: 8.0, tip_width: 8.0 })
  expect not is_hidden([Shape { ..slim_hand(white), form }, plate(0x000000, 162.0)], each(0..5))
}

test "a glow that stood out around a hub is lost, and one that couldn't be seen isn't" {
  (color, is_lost) = each((white, true), (black, false))
  glowing = Shape { ..slim_hand(white), glow: Glow { color, radius: 40.0 } }
  expect is_hidden([glowing, plate(0x808080, 36.0)], 1) == is_lost
}

test "a black shadow doesn't make a round end of a hairline's last pixels" {
  form: Form = :hand(Hand { unit: :minute, length: 48.0, width: 1.0, tip_width: 1.0 })
  shadowed = Shape { ..slim_hand(white), form, glow: Glow { color: black, radius: 4.0 } }
  expect not is_hidden([shadowed, plate(0x000000, 94.0)], 1)
}

test "a shadow that changes no pixel was nothing to lose" {
  shadowed = Shape { ..slim_hand(white), glow: Glow { color: black, radius: 4.0, strength: 0.002 } }
  expect not is_hidden([plate(0xffffff, 120.0), shadowed], 1)
}

test "a hand that was under a disc all along is left to the designer" {
  expect not is_hidden([edged_hand(), plate(each(0x000000, 0xffffff), 120.0)], each(0..5))
}

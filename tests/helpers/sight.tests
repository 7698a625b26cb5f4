// Reads hands from real frames, without asking the package what's hidden. What a hand shows is the
// difference between a frame and the same frame without it, so a dial's pixels can't stand in.
import dials { AlwaysOn, Color, Dial, Face, Glow, Hand, Outline, Shape, Time }
import random { Rng }
import ./checks { levels_apart }
import ./samples { black, three_o_clock, watch, white }

// The pixels that a hand changes by `levels`, as how far each is along `degrees` and aside.
pub fn shown_by(
  name: Str,
  always_on: AlwaysOn,
  time: Time,
  degrees: F64,
  levels: Int = 1,
) -> List<(F64, F64)> {
  shapes = always_on.face.shapes.filter(shape => shape.name != name)
  (frame, without) = (always_on.frame(time), Dial(Face { ..always_on.face, shapes }).frame(time))
  pivot =
    always_on.face.shapes.first_where(shape => shape.name == name)?.center else panic("it's kept")
  (sine, cosine) = (degrees.to_radians().sin(), degrees.to_radians().cos())
  var shown = List<(F64, F64)>()
  for at, pixel in frame.pixels {
    if levels_apart(pixel, without.pixels[at]) < levels { continue }

    x = F64(at % frame.width) - F64(frame.width - 1) / 2.0 - pivot.x
    y = F64(at / frame.width) - F64(frame.height - 1) / 2.0 - pivot.y
    shown.push((x * sine - y * cosine, (x * cosine + y * sine).abs()))
  }

  shown
}

pub fn spans_outer_half(shown: [(F64, F64)], length: Int, gaps_allowed: Int = 0) -> Bool {
  var gaps = 0
  for step in length / 2..=length {
    if not shown.any(((along, _)) => (along - F64(step)).abs() <= 1.0) { gaps += 1 }
  }

  gaps <= gaps_allowed
}

// Goes through each always-on version of a face, from the one with no pressure to the bare hands.
pub fn expect_hands_to_stay_in_sight(
  edit rng: Rng,
  face: Face,
  gaps_allowed: Int = 0,
  on_the_hour: Bool = false,
) {
  brightness = 20 + rng.below(81)

  // The hand that gives the hour points to the left.
  is_24_hour = face.shapes.any(shape => shape.form is :hand(hand) and hand.unit is :hour24)
  (hour, degrees_a_minute) = if is_24_hour { (18, 0.25) } else { (9, 0.5) }
  time = Time { hour, minute: if on_the_hour { 0 } else { 5 + rng.below(21) } }

  // Hands that are drawn as tails are read on the other side of their pivots.
  are_tails = face.shapes.any(shape => shape.form is :hand(hand) and hand.tail > hand.length)
  turn = if are_tails { 180.0 } else { 0.0 }
  hands = [
    ("hour", turn + 270.0 + degrees_a_minute * F64(time.minute), 13),
    ("minute", turn + 6.0 * F64(time.minute), 18),
  ]

  var always_on = AlwaysOn(face, face.width * face.height, brightness)
  plain_to_see = hands.filter(
    ((name, degrees, length)) => spans_outer_half(
      shown_by(name, always_on, time, degrees, 24 * brightness / 100),
      length,
    )
  )

  loop {
    always_on = AlwaysOn(face, always_on.peak_lit_pixels - 1, brightness) catch _ { break }
    for (name, degrees, length) in plain_to_see {
      shown = shown_by(name, always_on, time, degrees, 12 * brightness / 100)
      expect spans_outer_half(shown, length, gaps_allowed)
    }
  }

  expect always_on.peak_lit_pixels < 100
}

pub const minute_length = 180

// An hour and a minute hand of a real watch's size, for `seen_length` to measure.
pub fn unpainted_hands(width: F64, tip_width: F64, tail: F64 = 0.0) -> List<Shape> {
  hour = Hand { unit: :hour, length: 115.0, width, tip_width, tail }
  minute = Hand { ..hour, unit: :minute, length: F64(minute_length) }
  [hour, minute].map(hand => Shape { name: hand.unit.name, importance: 9, form: :hand(hand) })
}

pub fn edged_in_black(hand: Shape) -> Shape {
  Shape { ..hand, fill: white, outline: Outline { color: black, width: 2.0 } }
}

pub fn glowing(hand: Shape, rgb: u32) -> Shape {
  Shape { ..hand, glow: Glow { color: Color.hex(rgb), radius: 8.0 } }
}

// How many of the rows from its pivot to its tip the minute hand can be seen in.
pub fn seen_length(always_on: AlwaysOn) -> Int {
  shapes = always_on.face.shapes.filter(shape => not shape.tells_time())
  (frame, rest) = (always_on.frame(three_o_clock), Dial(watch(shapes)).frame(three_o_clock))
  var seen = 0
  for row in 227 - minute_length..227 {
    var most = 0
    for column in 217..237 {
      (shown, behind) = (frame.color_at(column, row), rest.color_at(column, row))
      most = max(most, (Int(shown.green) - Int(behind.green)).abs())
    }

    if most >= 24 { seen += 1 }
  }

  seen
}

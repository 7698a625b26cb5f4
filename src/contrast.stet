// Finds hands that have been simplified out of sight. A hand's new color is chosen to show on
// black, so it may be the very color of a dial that's still there. A dial that gives way may
// uncover a disc of the hand's color, and a thinned hand may fit under a shape that's above it.
import ./design { Color, Face, Hand, Point, Shape, Time }
import ./dial { Dial }
import ./formulas { Formula, Heading, Place }
import ./frames { Frame }
import ./scene { too_many_grounds }
import ./simplify { Brightness, Pressure }

// Two grays that are 48 levels apart, before dimming, can just be told apart.
const min_contrast = 23_040.0

const black = Color.hex(0x000000)

// A hand is looked at in this many directions, and at this many spots along its length.
const directions = 60
const spots = 12

// Says whether a pressure makes a hand that tells the time too faint to see against the rest of the
// face. It doesn't count where the hand was designed that faint, or would be that faint on black.
pub fn hides_a_hand(face: Face, pressure: Pressure, brightness: Brightness) -> Bool {
  claim never panics except [too_many_grounds]
  claim terminates

  if pressure == 0 { return false }

  var hands = List<Repainted>()
  for at, shape in face.shapes {
    above = face.shapes[at + 1..]
    before = look(shape, above, 0, brightness) else continue
    after = look(shape, above, pressure, brightness) else continue
    hands.push(Repainted { before, after })
  }

  if hands.is_empty() { return false }

  limit = min_contrast * F64(brightness * brightness) / (100.0 * 100.0)
  var rest = Rest { after: without_hands(face, pressure, brightness) }
  hands.retain(hand => hand.is_hidden(rest, limit))
  if hands.is_empty() { return false }

  rest.before = without_hands(face, 0, brightness)
  hands.any(hand => hand.is_hidden(rest, limit))
}

// The rest of the face, with no pressure and under one. Few hands are faint, so the first is drawn
// only once one is found. Until then, each is taken to have stood out.
data Rest { before: Frame? = none, after: Frame }

fn without_hands(face: Face, pressure: Pressure, brightness: Brightness) -> Frame {
  others = Face { ..face, shapes: face.shapes.filter(shape => not shape.tells_time()) }
  Dial(simplify.simplified(others, pressure, brightness)).frame(Time { hour: 0, minute: 0 })
}

// A hand, with no pressure or under one. It's dimmed either way.
data Look { shape: Shape, hand: Hand, above: List<Lid> }

// The two may be the same, since a hand can be hidden by a change to what's around it.
data Repainted { before: Look, after: Look }

// Returns none unless the shape is a hand that tells the time.
fn look(shape: Shape, above: [Shape], pressure: Pressure, brightness: Brightness) -> Look? {
  kept = try simplify.simplified_shape(shape, pressure, brightness)
  :hand(hand) = kept.form else return none
  Look { shape: kept, hand, above: above.filter_map(other => lid(other, pressure, brightness)) }
}

// A still shape that's painted over a hand. Its paint goes this far in from its edge.
data Lid { formula: Formula, places: List<Place>, depth: F64 }

// Returns none for a shape that turns, is dropped, or is too thin to fill a pixel.
fn lid(shape: Shape, pressure: Pressure, brightness: Brightness) -> Lid? {
  if shape.form is :hand(_) { return none }

  kept = try simplify.simplified_shape(shape, pressure, brightness)
  depth = if kept.fill is none { kept.outline?.width else 0.0 } else { F64.infinity() }
  if min(kept.form.thickness(), 2.0 * depth) < 1.0 { return none }

  (formula, places) = formulas.pieces(kept)
  Lid { formula, places, depth }
}

// How far a point is from the nearest paint of any lid. It's negative under the paint.
fn gap(lids: [Lid], point: (F64, F64)) -> F64 {
  var least = F64.infinity()
  for lid in lids {
    for place in lid.places {
      distance = lid.formula.distance(place, point.0, point.1)
      least = min(least, max(distance, -lid.depth - distance))
    }
  }

  least
}

// Says that a third of the hand is lost at some time, or its tip is most of the time. A tip that
// only passes over an hour mark can still be read.
fn Repainted.is_hidden(self, rest: Rest, limit: F64) -> Bool {
  Point { x, y } = @after.shape.center
  var lost_tips = 0
  for direction in 0..directions {
    pivot = Place { x, y, heading: Heading(360.0 * F64(direction) / F64(directions)) }
    var lost = 0
    for spot in 0..spots {
      along = @after.hand.length * (F64(spot) + 0.5) / F64(spots)
      if not @is_lost(pivot, along, rest, limit) { continue }

      lost += 1
      if spot == spots - 1 { lost_tips += 1 }
    }

    if lost >= spots / 3 { return true }
  }

  lost_tips > directions / 2
}

// Says that a spot on the hand is faint, and that the pressure has made it so.
fn Repainted.is_lost(self, pivot: Place, along: F64, rest: Rest, limit: F64) -> Bool {
  left = @after.contrast_on(rest.after, pivot, along)
  if left >= limit or left >= @after.contrast(along, black) { return false }

  designed = rest.before else return true
  left < @before.contrast_on(designed, pivot, along)
}

// How far a spot on the hand stands out from what lies beside it, on its better side.
fn Look.contrast_on(self, rest: Frame, pivot: Place, along: F64) -> F64 {
  beside = @width_at(along) / 2.0 + 1.5
  (right, left) = (point_at(pivot, along, beside), point_at(pivot, along, -beside))
  boldest = max(
    @contrast(along, color_near(rest, right.0, right.1)),
    @contrast(along, color_near(rest, left.0, left.1)),
  )

  boldest * @uncovered_share(pivot, along).powi(2)
}

// How much of a pixel shows of a spot on the hand, past the shapes that are painted over it.
fn Look.uncovered_share(self, pivot: Place, along: F64) -> F64 {
  edge = @width_at(along) / 2.0 + (@shape.glow?.radius else 0.0)
  var sticks_out = -F64.infinity()
  for aside in [0.0, edge, -edge] {
    sticks_out = max(sticks_out, gap(@above, point_at(pivot, along, aside)))
    if sticks_out >= 1.0 { return 1.0 }
  }

  // A hand's soft edge shows until it's half a pixel under, but a hairline may fill just one pixel.
  fringe = if edge > 0.5 { 0.5 } else { 0.0 }
  (max(sticks_out + fringe, 0.0) / (1.0 + fringe)).powi(2)
}

fn point_at(pivot: Place, along: F64, aside: F64) -> (F64, F64) {
  (x, y) = pivot.ahead(along)
  (x + aside * pivot.heading.cosine, y + aside * pivot.heading.sine)
}

fn Look.width_at(self, along: F64) -> F64 {
  Hand { length, tail, width, tip_width, .. } = @hand
  if length == 0.0 { return max(width, tip_width) }
  width + (tip_width - width) * (tail + along) / (tail + length)
}

// How far the hand's boldest part stands out from a color. Less than a pixel of it counts for less.
fn Look.contrast(self, along: F64, behind: Color) -> F64 {
  Shape { form, fill, outline, glow, .. } = @shape

  // Even a taper's point is drawn half a pixel wide.
  width = min(max(@width_at(along), 0.5 + @width_at(along) / 2.0), form.thickness())
  rim = outline?.width else 0.0
  filled = difference(fill, width - 2.0 * rim, behind)
  outlined = difference(outline?.color, min(rim, width), behind)
  together = min(difference(fill, width, behind), difference(outline?.color, width, behind))
  body = max(together, max(filled, outlined))

  // A glow shows best half a pixel out, where the hand no longer covers it.
  halo = glow else return body
  fade = max(halo.radius - 0.5, 0.0) / (halo.radius + 0.5)
  max(body, difference(halo.color, halo.strength * fade * fade, behind))
}

// How different a color looks from what's behind it, when it covers a share of a pixel.
fn difference(color: Color?, share: F64, behind: Color) -> F64 {
  Color { red, green, blue } = color else return 0.0
  apart = Color {
    red: levels_apart(red, behind.red),
    green: levels_apart(green, behind.green),
    blue: levels_apart(blue, behind.blue),
  }

  F64(simplify.luminance(apart)) * share.clamp(0.0, 1.0).powi(2)
}

fn levels_apart(a: u8, b: u8) -> u8 { max(a, b) - min(a, b) }

// The pixel that's nearest to a point, which is measured from the middle of the screen.
fn color_near(frame: Frame, x: F64, y: F64) -> Color {
  frame.color_at(
    (x + F64(frame.width) / 2.0).to_int_clamped(0, frame.width - 1),
    (y + F64(frame.height) / 2.0).to_int_clamped(0, frame.height - 1),
  )
}

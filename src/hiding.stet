// Finds hands that have been simplified out of sight. A hand's new color is chosen to show on
// black, so it may be the very color of a dial that's still there. A dial that gives way may
// uncover a disc of the hand's color, and a thinned hand may fit under a shape that's above it, or
// on a line that's beneath it.
import ./contrast { Stripe, color_near, one_level, weakened }
import ./covers { Covers, clearance }
import ./design { Color, Face, Hand, Point, Shape, Time }
import ./dial { Dial }
import ./formulas { Heading, Place }
import ./frames { Frame }
import ./scene { too_many_grounds }
import ./simplify { Brightness, Pressure }

const black = Color.hex(0x000000)

// A hand is looked at in this many directions, and at this many spots along its length.
const directions = 60
const spots = 12

// A glow is looked at in this many places, from the hand's edge outward.
const glow_steps = 12

// A glow shows best this far past the hand's edge, where the hand is no longer painted over it.
const glow_start = 0.5

// What's beside a hand is read this far past its edge, from a pixel that the hand doesn't touch.
const beside_hand = 1.5

// A hairline that's read by its end has to show for this many pixels.
const min_stub = 3.0

// Says whether a pressure makes a hand that tells the time too faint to see against the rest of the
// face. It doesn't count where the hand was designed that faint, or would be that faint on black.
pub fn hides_a_hand(face: Face, pressure: Pressure, brightness: Brightness) -> Bool {
  claim never panics except [too_many_grounds]
  claim terminates

  if pressure == 0 { return false }

  limit = contrast.limit_at(brightness)
  var hands = List<Repainted>()
  for at, shape in face.shapes {
    above = face.shapes[at + 1..]
    if look(shape, above, 0, brightness) is some(before)
        and look(shape, above, pressure, brightness) is some(after) {
      hands.push(Repainted { before, after })
    }

    // Hands that follow one another lie on the same picture, so they're judged together.
    if hands.is_empty() or (above.first() is some(next) and next.form is :hand(_)) { continue }

    beneath = Face { ..face, shapes: face.shapes[..at].filter(other => not other.tells_time()) }
    var rest = Rest { after: picture_of(beneath, pressure, brightness) }
    hands.retain(hand => hand.is_hidden(rest, limit))
    if hands.is_empty() { continue }

    rest.before = picture_of(beneath, 0, brightness)
    hands.retain(hand => hand.is_hidden(rest, limit))
    if not hands.is_empty() { return true }
  }

  false
}

// The still shapes beneath a hand, with no pressure and under one. Few hands are faint, so the
// first is drawn only once one is found. Until then, each is taken to have stood out.
data Rest { before: Frame? = none, after: Frame }

fn picture_of(face: Face, pressure: Pressure, brightness: Brightness) -> Frame {
  Dial(simplify.simplified(face, pressure, brightness)).frame(Time { hour: 0, minute: 0 })
}

// A hand, with no pressure or under one. It's dimmed either way.
data Look { shape: Shape, hand: Hand, covers: Covers }

// The two may be the same, since a hand can be hidden by a change to what's around it.
data Repainted { before: Look, after: Look }

// Returns none unless the shape is a hand that tells the time.
fn look(shape: Shape, above: [Shape], pressure: Pressure, brightness: Brightness) -> Look? {
  kept = try simplify.simplified_shape(shape, pressure, brightness)
  :hand(hand) = kept.form else return none
  Look { shape: kept, hand: longer_end_first(hand), covers: Covers(above, pressure, brightness) }
}

// A hand is read by its longer end. It's judged in every direction, so it can just be turned round.
fn longer_end_first(hand: Hand) -> Hand {
  Hand { unit, length, tail, width, tip_width } = hand
  if tail <= length { return hand }
  Hand { unit, length: tail, tail: length, width: tip_width, tip_width: width }
}

// A place on a hand's middle line. The paint is looked at along rays that run out from it.
data Spot { pivot: Place, along: F64, kind: SpotKind = :shaft }

// A tip that lies along a fine mark still points to it, so only what's beside a tip counts.
type SpotKind = shaft | tip | round_end

// A spot's rays are turned this far from the way that the hand points.
const to_each_side = [Heading(90.0), Heading(-90.0)]
const all_round = [Heading(0.0), Heading(45.0), Heading(-45.0), Heading(90.0), Heading(-90.0)]

fn Spot.ray(self, turn: Heading) -> Place {
  (x, y) = @pivot.ahead(@along)
  Heading { sine, cosine } = @pivot.heading
  heading = Heading {
    sine: sine * turn.cosine + cosine * turn.sine,
    cosine: cosine * turn.cosine - sine * turn.sine,
  }

  Place { x, y, heading }
}

// Says that a third of the hand is lost at some time, or its round end is when nothing else shows,
// or its tip is most of the time. A tip that only passes over an hour mark can still be read.
fn Repainted.is_hidden(self, rest: Rest, limit: F64) -> Bool {
  Point { x, y } = @after.shape.center
  var lost_tips = 0
  for direction in 0..directions {
    pivot = Place { x, y, heading: Heading(360.0 * F64(direction) / F64(directions)) }
    var lost = 0
    for at in 0..spots {
      spot = @after.spot(pivot, at)
      if not @is_lost(spot, rest, limit) { continue }

      lost += 1
      if at == spots - 1 and @is_lost(Spot { ..spot, kind: :tip }, rest, limit) { lost_tips += 1 }
    }

    if lost >= spots / 3 or @has_lost_round_end(pivot, rest, limit) { return true }
  }

  lost_tips > directions / 2
}

fn Look.spot(self, pivot: Place, at: Int) -> Spot {
  Spot { pivot, along: @hand.length * (F64(at) + 0.5) / F64(spots) }
}

// The round end, and a spot that's a little way back from it.
fn Look.ends(self, pivot: Place) -> [Spot; 2] {
  [
    Spot { pivot, along: max(@hand.length - min_stub, 0.0) },
    Spot { pivot, along: @hand.length, kind: :round_end },
  ]
}

// Says that a spot on the hand is faint, and that the pressure has made it so.
fn Repainted.is_lost(self, spot: Spot, rest: Rest, limit: F64) -> Bool {
  left = @after.faint_contrast(rest.after, spot, limit) else return false
  designed = rest.before else return true
  max(left, one_level * limit) < @before.contrast_on(designed, spot, limit)
}

// Says that all of the hand is faint, though its round end stood out on the screen.
fn Repainted.has_lost_round_end(self, pivot: Place, rest: Rest, limit: F64) -> Bool {
  for end in @after.ends(pivot) {
    if @after.faint_contrast(rest.after, end, limit) is none { return false }
  }

  for at in 0..spots {
    if @after.faint_contrast(rest.after, @after.spot(pivot, at), limit) is none { return false }
  }

  (x, y) = pivot.ahead(@before.hand.length)
  if 2.0 * x.abs() > F64(rest.after.width) or 2.0 * y.abs() > F64(rest.after.height) {
    return false
  }

  designed = rest.before else return true
  @before.ends(pivot).any(end => @before.contrast_on(designed, end, limit) >= limit)
}

// Returns a spot's contrast if that's under the limit, and less than it would have on black.
fn Look.faint_contrast(self, beneath: Frame, spot: Spot, limit: F64) -> F64? {
  left = @contrast_on(beneath, spot, limit)
  is_faint = left < limit
    and (@stripes(spot.along).any(stripe => left < stripe.against(black))
      or (@shape.glow is some(glow) and left < contrast.of_glow(glow, glow_start, black)))
  if is_faint { left } else { none }
}

// How far a spot stands out on its best side. It stops looking once it has reached the limit.
fn Look.contrast_on(self, beneath: Frame, spot: Spot, limit: F64) -> F64 {
  // A spot is looked at in many places, and there may be thousands of ticks above it.
  reach = @width_at(spot.along) / 2.0 + (@shape.glow?.radius else 0.0) + (glow_start + clearance)
  near = @covers.near(spot.pivot.ahead(spot.along), reach)
  var boldest = 0.0
  for turn in if spot.kind is :round_end { all_round[..] } else { to_each_side[..] } {
    ray = spot.ray(turn)
    boldest = max(boldest, @body_contrast_on(beneath, near, spot, ray, limit))
    if boldest < limit {
      boldest = max(boldest, @glow_contrast_on(beneath, near, spot, ray, limit))
    }

    if boldest >= limit { break }
  }

  boldest
}

// Each stripe is looked at in three places across it.
fn Look.body_contrast_on(
  self,
  beneath: Frame,
  near: Covers,
  spot: Spot,
  ray: Place,
  limit: F64,
) -> F64 {
  // A hairline has no round end to speak of, apart from its glow.
  if spot.kind is :round_end and @hand.tip_width <= 1.0 { return 0.0 }

  beside = color_near(beneath, ray.ahead(@width_at(spot.along) / 2.0 + beside_hand))
  var boldest = 0.0
  for stripe in @stripes(spot.along) {
    for out in [stripe.to, (stripe.from + stripe.to) / 2.0, stripe.from] {
      bare = if spot.kind is :tip {
        stripe.against(beside)
      } else {
        stripe.on_pixels(beneath, ray, out, beside)
      }

      if bare <= boldest { continue }

      boldest = max(boldest, weakened(bare, near.uncovered_share(ray.ahead(out), stripe.to)))
      if boldest >= limit { return boldest }
    }
  }

  boldest
}

fn Look.glow_contrast_on(
  self,
  beneath: Frame,
  near: Covers,
  spot: Spot,
  ray: Place,
  limit: F64,
) -> F64 {
  glow = @shape.glow else return 0.0
  edge = @width_at(spot.along) / 2.0
  var boldest = 0.0
  for step in 0..glow_steps {
    past = glow_start + glow.radius * F64(step) / F64(glow_steps)
    point = ray.ahead(edge + past)
    bare = contrast.of_glow(glow, past, color_near(beneath, point))
    if bare <= boldest { continue }

    boldest = max(boldest, weakened(bare, near.uncovered_share(point, edge + glow.radius)))
  }

  // The faint rim of a glow is no sign of a hand that's under a hub.
  if boldest < limit and near.lie_over((ray.x, ray.y)) { 0.0 } else { boldest }
}

fn Look.width_at(self, along: F64) -> F64 {
  Hand { length, tail, width, tip_width, .. } = @hand
  if length == 0.0 { return max(width, tip_width) }
  width + (tip_width - width) * (tail + along) / (tail + length)
}

fn Look.stripes(self, along: F64) -> [Stripe; 2] {
  contrast.stripes(@shape, @width_at(along) / 2.0)
}

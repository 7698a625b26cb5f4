// Measures how far one spot of a hand stands out, from what's beneath it and past its covers.
import ./contrast { Stripe, color_near, weakened }
import ./covers { Covers, clearance }
import ./design { Color, Face, Hand, Shape, Time }
import ./dial { Dial }
import ./formulas { Heading, Place }
import ./frames { Frame }
import ./simplify { Brightness, Pressure }

// A glow is looked at in this many places, from the hand's edge outward.
const glow_steps = 12

// A glow shows best this far past the hand's edge, where the hand is no longer painted over it.
const glow_start = 0.5

// What's beside a hand is read this far past its edge, from a pixel that the hand doesn't touch.
const beside_hand = 1.5

// A spot's rays are turned this far from the way that the hand points.
const to_each_side = [Heading(90.0), Heading(-90.0)]
const all_round = [Heading(0.0), Heading(45.0), Heading(-45.0), Heading(90.0), Heading(-90.0)]

const black = Color.hex(0x000000)

// A place on a hand's middle line. The paint is looked at along rays that run out from it.
pub data Spot { pivot: Place, along: F64, part: Part = :shaft }

pub type Part = shaft | tip | round_end

fn Spot.ray(self, turn: Heading) -> Place {
  (x, y) = @pivot.ahead(@along)
  Heading { sine, cosine } = @pivot.heading
  heading = Heading {
    sine: sine * turn.cosine + cosine * turn.sine,
    cosine: cosine * turn.cosine - sine * turn.sine,
  }

  Place { x, y, heading }
}

// A hand as it's painted under one pressure, with the end that it's read by in front.
pub data PaintedHand { shape: Shape, form: Hand }

// Returns none unless the shape is a hand that tells the time.
pub fn PaintedHand.of(shape: Shape, pressure: Pressure, brightness: Brightness) -> PaintedHand? {
  kept = try simplify.simplified_shape(shape, pressure, brightness)
  :hand(hand) = kept.form else return none
  PaintedHand { shape: kept, form: longer_end_first(hand) }
}

// A hand is read by its longer end. It's judged in every direction, so it can just be turned round.
fn longer_end_first(hand: Hand) -> Hand {
  Hand { unit, length, tail, width, tip_width } = hand
  if tail <= length { return hand }
  Hand { unit, length: tail, tail: length, width: tip_width, tip_width: width }
}

// How far the hand's edge is from a spot.
fn PaintedHand.edge_at(self, spot: Spot) -> F64 {
  Hand { length, tail, width, tip_width, .. } = @form
  if length == 0.0 { return max(width, tip_width) / 2.0 }
  (width + (tip_width - width) * (tail + spot.along) / (tail + length)) / 2.0
}

// The contrast that a spot would have on black, with nothing over it.
pub fn PaintedHand.contrast_on_black(self, spot: Spot) -> F64 {
  [fill, outline] = contrast.stripes(@shape, @edge_at(spot))
  glow = @shape.glow.map(glow => contrast.of_glow(glow, glow_start, black)) else 0.0
  max(max(fill.against(black), outline.against(black)), glow)
}

// The still shapes around a hand, under one pressure, and the contrast that stands out among them.
pub type Surroundings { beneath: Frame, covers: Covers, pub readonly limit: F64 }

// `at` is the hand's position in the face. The other hands are left out.
pub fn Surroundings.new(
  face: Face,
  at: Size,
  pressure: Pressure,
  brightness: Brightness,
) -> Surroundings {
  require at <= face.shapes.size

  still = Face { ..face, shapes: face.shapes[..at].filter(shape => not shape.tells_time()) }
  dial = Dial(simplify.simplified(still, pressure, brightness))
  Surroundings {
    beneath: dial.frame(Time { hour: 0, minute: 0 }),
    covers: Covers(face.shapes[at..], pressure, brightness),
    limit: contrast.limit_at(brightness),
  }
}

pub fn Surroundings.is_on_screen(self, spot: Spot) -> Bool {
  (x, y) = spot.pivot.ahead(spot.along)
  2.0 * x.abs() <= F64(@beneath.width) and 2.0 * y.abs() <= F64(@beneath.height)
}

// How far a spot stands out on its best side. It stops looking once it has reached the limit.
pub fn Surroundings.contrast_at(self, hand: PaintedHand, spot: Spot) -> F64 {
  // A spot is looked at in many places, and there may be thousands of ticks above it.
  edge = hand.edge_at(spot)
  reach = edge + (hand.shape.glow?.radius else 0.0) + (glow_start + clearance)
  covers = @covers.near(spot.pivot.ahead(spot.along), reach)
  probe = Probe { hand: hand.shape, spot, edge, beneath: @beneath, covers, limit: @limit }

  match spot.part {
    :shaft => probe.boldest(to_each_side, ray => probe.body_on_pixels(ray))
    // A tip that lies along a fine mark still points to it, so only what's beside a tip counts.
    :tip => probe.boldest(to_each_side, ray => probe.body_against_beside(ray))
    // A hairline has no round end to speak of, apart from its glow.
    :round_end if hand.form.tip_width <= 1.0 => probe.boldest(all_round, _ => 0.0)
    :round_end => probe.boldest(all_round, ray => probe.body_on_pixels(ray))
  }
}

// All that it takes to look at one spot. The hand's edge is `edge` from it.
type Probe {
  hand: read Shape,
  spot: Spot,
  edge: F64,
  beneath: read Frame,
  covers: Covers,
  limit: F64,
}

// The most contrast that the glow or the body, which is the fill and the outline, has on any ray.
fn Probe.boldest(self, turns: [Heading], body_contrast: fn(Place) -> F64) -> F64 {
  var boldest = 0.0
  for turn in turns {
    ray = @spot.ray(turn)
    boldest = max(boldest, body_contrast(ray))
    if boldest < @limit { boldest = max(boldest, @glow_contrast(ray)) }
    if boldest >= @limit { break }
  }

  boldest
}

fn Probe.body_on_pixels(self, ray: Place) -> F64 {
  beside = @color_beside(ray)
  @boldest_stripe(ray, (stripe, out) => stripe.on_pixels(@beneath, ray, out, beside))
}

fn Probe.body_against_beside(self, ray: Place) -> F64 {
  beside = @color_beside(ray)
  @boldest_stripe(ray, (stripe, _) => stripe.against(beside))
}

fn Probe.color_beside(self, ray: Place) -> Color {
  color_near(@beneath, ray.ahead(@edge + beside_hand))
}

// Looks at each stripe in three places across it. `bare_contrast` takes no account of covers.
fn Probe.boldest_stripe(self, ray: Place, bare_contrast: fn(Stripe, F64) -> F64) -> F64 {
  var boldest = 0.0
  for stripe in contrast.stripes(@hand, @edge) {
    for out in [stripe.to, (stripe.from + stripe.to) / 2.0, stripe.from] {
      bare = bare_contrast(stripe, out)
      if bare <= boldest { continue }

      boldest = max(boldest, weakened(bare, @covers.uncovered_share(ray.ahead(out), stripe.to)))
      if boldest >= @limit { return boldest }
    }
  }

  boldest
}

fn Probe.glow_contrast(self, ray: Place) -> F64 {
  glow = @hand.glow else return 0.0
  var boldest = 0.0
  for step in 0..glow_steps {
    past = glow_start + glow.radius * F64(step) / F64(glow_steps)
    point = ray.ahead(@edge + past)
    bare = contrast.of_glow(glow, past, color_near(@beneath, point))
    if bare <= boldest { continue }

    boldest = max(boldest, weakened(bare, @covers.uncovered_share(point, @edge + glow.radius)))
  }

  // The faint rim of a glow is no sign of a hand that's under a hub.
  if boldest < @limit and @covers.lie_over((ray.x, ray.y)) { 0.0 } else { boldest }
}

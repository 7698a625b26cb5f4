// Estimates how far a hand's paint stands out from a picture, without painting it there. A contrast
// is the luminance of the difference between two colors, so it goes as the square of their levels.
import ./design { Color, Glow, Shape }
import ./formulas { Place }
import ./frames { Frame }
import ./simplify { Brightness }

// Two grays that are 48 levels apart, before dimming, can just be told apart.
const min_contrast = 23_040.0

// Two that are one level apart have this share of that contrast, and can't be told apart at all.
pub const one_level = 1.0 / (48.0 * 48.0)

// The least contrast that stands out, once a face is dimmed.
pub fn limit_at(brightness: Brightness) -> F64 {
  min_contrast * F64(brightness * brightness) / (100.0 * 100.0)
}

// What's left of a contrast when the paint makes up just a share of its pixel. The levels are that
// much nearer to what's behind them, so the share is squared.
pub fn weakened(whole: F64, share: F64) -> F64 { whole * share.powi(2) }

// A hand's fill or its outline, which lies `from` and `to` so far out from its middle line. It's
// drawn `width` wide, and together with the `other` color it's `whole_width` wide.
pub data Stripe { color: Color?, from: F64, to: F64, width: F64, other: Color?, whole_width: F64 }

// The fill and the outline of a hand, where its edge is this far from its middle line.
pub fn stripes(hand: Shape, edge: F64) -> [Stripe; 2] {
  (fill, outline, rim) = (hand.fill, hand.outline?.color, hand.outline?.width else 0.0)
  core = max(edge - rim, 0.0)

  // Even a taper's point is drawn half a pixel wide.
  whole_width = min(max(2.0 * edge, 0.5 + edge), hand.form.thickness())
  (filled, outlined) = (whole_width - 2.0 * rim, min(rim, whole_width))
  [
    Stripe { color: fill, from: 0.0, to: core, width: filled, other: outline, whole_width },
    Stripe { color: outline, from: core, to: edge, width: outlined, other: fill, whole_width },
  ]
}

// How far the stripe stands out from a color. Less than a pixel of it counts for less.
pub fn Stripe.against(self, behind: Color) -> F64 {
  together = min(difference(@color, @whole_width, behind), difference(@other, @whole_width, behind))
  max(together, difference(@color, @width, behind))
}

// How far the stripe stands out from the pixels on either side of a point that's `out` along a ray,
// when this color is beside the hand.
pub fn Stripe.on_pixels(self, beneath: Frame, ray: Place, out: F64, beside: Color) -> F64 {
  (inner, outer) = (ray.ahead(max(out - 0.5, @from)), ray.ahead(out + 0.5))
  (inside, plain) = (@against(color_near(beneath, inner)), @against(beside))
  if inside >= plain { return inside }

  // A hairline may cover just half of two pixels. That isn't held against it on a plain dial, but
  // it is on a line, the more so the more of its contrast that line takes.
  share = @share_of_pixel(beneath, ray, inner)
  max(
    weakened(inside, share + (1.0 - share) * inside / plain),
    weakened(@against(color_near(beneath, outer)), @share_of_pixel(beneath, ray, outer)),
  )
}

// How much of the pixel that's nearest to a point lies inside the stripe's outer edge.
fn Stripe.share_of_pixel(self, frame: Frame, ray: Place, point: (F64, F64)) -> F64 {
  (out, _) = ray.local(pixel_middle(point.0, frame.width), pixel_middle(point.1, frame.height))
  (max(@to, 0.5) + 0.5 - out.abs()).clamp(0.0, 1.0)
}

fn pixel_middle(offset: F64, side: Int) -> F64 {
  (offset + F64(side) / 2.0).floor() + 0.5 - F64(side) / 2.0
}

// How far a glow stands out from a color, this far past its hand's edge.
pub fn of_glow(glow: Glow, past: F64, behind: Color) -> F64 {
  fade = max(glow.radius - past, 0.0) / (glow.radius + 0.5)
  difference(glow.color, glow.strength * fade * fade, behind)
}

// How different a color looks from what's behind it, when it fills a share of a pixel.
fn difference(color: Color?, share: F64, behind: Color) -> F64 {
  Color { red, green, blue } = color else return 0.0
  apart = Color {
    red: levels_apart(red, behind.red),
    green: levels_apart(green, behind.green),
    blue: levels_apart(blue, behind.blue),
  }

  weakened(F64(simplify.luminance(apart)), share.clamp(0.0, 1.0))
}

fn levels_apart(a: u8, b: u8) -> u8 { max(a, b) - min(a, b) }

// The pixel that's nearest to a point, which is measured from the middle of the screen.
pub fn color_near(frame: Frame, point: (F64, F64)) -> Color {
  frame.color_at(
    (point.0 + F64(frame.width) / 2.0).to_int_clamped(0, frame.width - 1),
    (point.1 + F64(frame.height) / 2.0).to_int_clamped(0, frame.height - 1),
  )
}

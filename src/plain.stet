// The plain renderer, which says what every pixel should be. It measures from each pixel to each
// shape in 64-bit floats, and is thousands of times slower than a Dial. It shares only types with
// the fast code, so that one slip can't change both.

import ./design { Arc, Color, Face, Form, Hand, Ring, Shape, Ticks, Time, Unit }
import ./frames { Frame }

pub fn frame(face: Face, time: Time) -> Frame {
  claim never panics

  var pixels = List<u32>()
  for row in 0..face.height {
    invariant pixels.size == row * face.width

    for column in 0..face.width {
      x = F64(column) + 0.5 - F64(face.width) / 2.0
      y = F64(row) + 0.5 - F64(face.height) / 2.0
      var light = Light { red: 0.0, green: 0.0, blue: 0.0 }
      for shape in face.shapes {
        outside = distance(shape.form, time, x - shape.center.x, y - shape.center.y)
        light = painted(light, shape, outside)
      }

      pixels.push(level(light.red) * 0x10000 + level(light.green) * 0x100 + level(light.blue))
    }
  }

  Frame { width: face.width, height: face.height, pixels }
}

data Light { red: F64, green: F64, blue: F64 }

fn level(amount: F64) -> u32 { u32(amount.round().to_int_clamped(0, 255)) }

// Paints a shape over a pixel that's `outside` beyond its edge. Inside, that's negative.
fn painted(under: Light, shape: Shape, outside: F64) -> Light {
  rim = shape.outline?.width else 0.0
  var light = under
  if shape.glow is some(glow) {
    gap = if shape.fill is none { max(outside, -outside - rim) } else { outside }
    fade = ((glow.radius - gap) / (glow.radius + 0.5)).clamp(0.0, 1.0)
    light = replace_share(light, light, glow.color, glow.strength * fade * fade)
  }

  whole = coverage(outside, thickness(shape.form))
  core = coverage(outside + rim, thickness(shape.form) - 2.0 * rim)
  behind = light
  if shape.fill is some(fill) { light = replace_share(light, behind, fill, core) }
  if shape.outline is some(outline) {
    light = replace_share(light, behind, outline.color, whole - core)
  }

  light
}

// How much of a pixel a shape covers. One that's thinner than a pixel never covers all of it.
fn coverage(outside: F64, thickness: F64) -> F64 {
  (0.5 - outside).clamp(0.0, thickness.clamp(0.0, 1.0))
}

// Gives `color` a share of the pixel that was showing `behind`.
fn replace_share(light: Light, behind: Light, color: Color, share: F64) -> Light {
  Light {
    red: light.red + (F64(color.red) - behind.red) * share,
    green: light.green + (F64(color.green) - behind.green) * share,
    blue: light.blue + (F64(color.blue) - behind.blue) * share,
  }
}

fn thickness(form: Form) -> F64 {
  match form {
    :hand(hand) => max(hand.width, hand.tip_width)
    :ring(ring) => if is_disc(ring) { 2.0 * ring.radius + ring.width } else { ring.width }
    :arc(arc) => arc.width
    :ticks(ticks) => min(ticks.width, ticks.outer - ticks.inner)
  }
}

fn is_disc(ring: Ring) -> Bool { ring.radius <= ring.width / 2.0 }

fn distance(form: Form, time: Time, x: F64, y: F64) -> F64 {
  match form {
    :hand(hand) => hand_distance(hand, hand_angle(hand.unit, time), x, y)
    :ring(ring) if is_disc(ring) => x.hypot(y) - ring.radius - ring.width / 2.0
    :ring(ring) => (x.hypot(y) - ring.radius).abs() - ring.width / 2.0
    :arc(arc) => arc_distance(arc, x, y)
    :ticks(ticks) => ticks_distance(ticks, x, y)
  }
}

fn hand_angle(unit: Unit, time: Time) -> F64 {
  seconds = F64(time.second) + F64(time.millisecond) / 1000.0
  minutes = F64(time.minute) + seconds / 60.0
  match unit {
    :hour => (F64(time.hour % 12) + minutes / 60.0) * 30.0
    :minute => minutes * 6.0
    :second => seconds * 6.0
    :hour24 => (F64(time.hour) + minutes / 60.0) * 15.0
  }
}

// Returns how far a point is along the line that points at `angle`, and how far it is to one side.
fn along_and_aside(angle: F64, x: F64, y: F64) -> (F64, F64) {
  (sine, cosine) = (angle.to_radians().sin(), angle.to_radians().cos())
  (x * sine - y * cosine, (x * cosine + y * sine).abs())
}

// A hand is its two caps, and the straight sides that touch both.
fn hand_distance(hand: Hand, angle: F64, x: F64, y: F64) -> F64 {
  (from_pivot, aside) = along_and_aside(angle, x, y)
  along = from_pivot + hand.tail
  span = hand.tail + hand.length
  to_tail_cap = along.hypot(aside) - hand.width / 2.0
  to_tip_cap = (along - span).hypot(aside) - hand.tip_width / 2.0
  narrowing = (hand.width - hand.tip_width) / 2.0
  if narrowing.abs() >= span { return min(to_tail_cap, to_tip_cap) }  // One cap holds the other.

  lean = (narrowing / span).asin()
  along_side = along * lean.cos() - aside * lean.sin()
  if along_side < 0.0 { return to_tail_cap }
  if along_side > span * lean.cos() { return to_tip_cap }
  aside * lean.cos() + along * lean.sin() - hand.width / 2.0
}

fn arc_distance(arc: Arc, x: F64, y: F64) -> F64 {
  start = arc.start.floor_mod(360.0)
  if (x.atan2(-y).to_degrees() - start).floor_mod(360.0) <= arc.sweep {
    return (x.hypot(y) - arc.radius).abs() - arc.width / 2.0
  }

  var nearest = F64.infinity()
  for end in [start, start + arc.sweep] {
    (along, aside) = along_and_aside(end, x, y)
    nearest = min(nearest, (along - arc.radius).hypot(aside))
  }

  nearest - arc.width / 2.0
}

fn ticks_distance(ticks: Ticks, x: F64, y: F64) -> F64 {
  corner = ticks.roundness * thickness(:ticks(ticks)) / 2.0
  var nearest = F64.infinity()
  for tick in 0..Int(ticks.count) {
    if ticks.omit_every > 0 and tick % ticks.omit_every == 0 { continue }

    // Measure to a box that's smaller by `corner` all round, and then grow it back.
    (along, aside) = along_and_aside(360.0 * F64(tick) / F64(ticks.count), x, y)
    past_end = max(ticks.inner - along, along - ticks.outer) + corner
    past_side = aside - ticks.width / 2.0 + corner
    is_past_corner = past_end > 0.0 and past_side > 0.0
    to_box = if is_past_corner { past_end.hypot(past_side) } else { max(past_end, past_side) }
    nearest = min(nearest, to_box - corner)
  }

  nearest
}

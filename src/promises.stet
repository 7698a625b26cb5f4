// What's promised of an always-on face, for the claims to use. The numbers here are README.md's,
// and none of it calls the code that it judges, so that one slip can't change both.
import ./design { Color, Face, Form, Shape, Ticks }
import ./frames { Frame }

// The shape that a designer would have written, who left out the paint that's switched off.
pub spec fn as_seen(shape: Shape) -> Shape {
  Shape {
    ..shape,
    outline: if is_outlined(shape) { shape.outline } else { none },
    glow: if glows(shape) { shape.glow } else { none },
  }
}

pub spec fn is_painted(shape: Shape) -> Bool {
  shape.fill is not none or is_outlined(shape) or glows(shape)
}

spec fn is_outlined(shape: Shape) -> Bool { (shape.outline?.width else 0.0) > 0.0 }
spec fn glows(shape: Shape) -> Bool { (shape.glow?.strength else 0.0) > 0.0 }

// Says that each of a face's hands but its second hands is still there, on the same screen.
pub spec fn keeps_hands(face: Face, plainer: Face) -> Bool {
  plainer.width == face.width and plainer.height == face.height and every shape in face.shapes {
    if shape.form is :hand(hand) and hand.unit is not :second {
      any kept in plainer.shapes { is_same_hand(shape, kept) }
    }
  }
}

// Says that a hand turns about the same point as it did, and is as long. Each end is still a pixel
// wide, or as wide as it was.
spec fn is_same_hand(shape: Shape, kept: Shape) -> Bool {
  shape.form is :hand(before)
    and kept.form is :hand(after)
    and before.unit == after.unit
    and identical(shape.center, kept.center)
    and identical(before.length, after.length)
    and identical(before.tail, after.tail)
    and after.width >= min(before.width, 1.0)
    and after.tip_width >= min(before.tip_width, 1.0)
}

// Says that each hand and tick of a dimmed face is one of the designer's that hasn't lost its
// width, and that more than a sliver of it isn't dark, if it has any paint.
pub spec fn is_legible(face: Face, dim: Face, brightness: Int) -> Bool {
  every kept in dim.shapes {
    if kept.form is :hand(_) | :ticks(_) {
      is_fill_bright = kept.fill is some(fill) and stands_out(fill, brightness)
      is_outline_bright = kept.outline is some(outline) and stands_out(outline.color, brightness)
      (not is_painted(kept) or has_bright_part(kept, is_fill_bright, is_outline_bright))
        and any shape in face.shapes { keeps_its_size(shape, kept) }
    }
  }
}

// Says that a shape is where it was, and that a hand or a tick is a pixel thick, or as thick as it
// was. Only ticks that glow and are shorter than a pixel may change their length.
pub spec fn keeps_its_size(shape: Shape, kept: Shape) -> Bool {
  kept.name == shape.name and identical(kept.center, shape.center) and match shape.form {
    :hand(_) => is_same_hand(shape, kept)
    :ticks(before) => kept.form is :ticks(after)
      and if glows(shape) and before.outer - before.inner < 1.0 {
        after.count == before.count
          and after.omit_every == before.omit_every
          and after.inner <= before.inner <= after.outer
          and after.outer - after.inner <= 1.0
      } else {
        identical(after, Ticks { ..before, width: after.width })
      }
      and after.width >= min(before.width, 1.0)
    :ring(_) => kept.form is :ring(_)
    :arc(_) => kept.form is :arc(_)
  }
}

// Says that the bright one of a shape's fill and outline is a pixel of its thickness, or half of
// it. A hand tapers, so that has to hold at its narrow end too.
pub spec fn has_bright_part(shape: Shape, is_fill_bright: Bool, is_outline_bright: Bool) -> Bool {
  edges = 2.0 * (shape.outline?.width else 0.0)
  is_bright_across(thickness(shape.form), edges, is_fill_bright, is_outline_bright)
    and if shape.form is :hand(hand) {
      is_bright_across(min(hand.width, hand.tip_width), edges, is_fill_bright, is_outline_bright)
    }
}

spec fn is_bright_across(
  whole: F64,
  edges: F64,
  is_fill_bright: Bool,
  is_outline_bright: Bool,
) -> Bool {
  enough = min(1.0, whole / 2.0)
  (is_outline_bright and edges >= enough) or (is_fill_bright and whole - edges >= enough)
}

// Says that a face is what README.md's table makes of the designer's, at one pressure.
pub spec fn follows_table(face: Face, plainer: Face, pressure: Int) -> Bool {
  left = face.shapes.filter(shape => is_kept(shape, pressure))
  plainer.shapes.size == left.size
    and every at, shape in left { has_taken_its_steps(shape, plainer.shapes[at], pressure) }
}

pub spec fn is_kept(shape: Shape, pressure: Int) -> Bool {
  if shape.form is :hand(hand) { hand.unit is not :second } else { pressure < 4 * shape.importance }
}

// Says that a shape has taken each step that the pressure has reached, and none that it hasn't. No
// step takes all of a shape's paint, or gives any to a shape that had none.
pub spec fn has_taken_its_steps(shape: Shape, kept: Shape, pressure: Int) -> Bool {
  importance = shape.importance
  is_hollow = kept.fill is none and (kept.outline?.width else 0.0) <= 1.5
  is_unfilled = shape.fill is not none and kept.fill is none
  is_too_thin = must_do_without_glow(shape, pressure) and thickness(shape.form) < 1.0
  keeps_form = if is_too_thin { is_hairline(kept.form) } else { identical(kept.form, shape.form) }
  keeps_glow = glows(shape) and pressure < importance
  kept.name == shape.name
    and kept.importance == importance
    and is_painted(kept) == is_painted(shape)
    and identical(kept.glow?.radius, if keeps_glow { shape.glow?.radius } else { none })
    and (if must_do_without_glow(shape, pressure) { has_a_body(kept) })
    and if pressure < 2 * importance {
      keeps_form and not is_unfilled
    } else if pressure < 3 * importance {
      keeps_form and if thickness(shape.form) > 4.0 { is_hollow } else { not is_unfilled }
    } else {
      if is_painted(shape) { is_hairline(kept.form) } else { keeps_form }
    }
}

pub spec fn is_hairline(form: Form) -> Bool {
  thickness(form) <= if is_disc(form) { 2.0 } else { 1.0 }
}

// Says that a shape has a glow that can't be relied on to show it. Either the glow is gone, or the
// shape is a hand or a tick, whose glow may be dark.
spec fn must_do_without_glow(shape: Shape, pressure: Int) -> Bool {
  glows(shape) and pressure >= if shape.form is :hand(_) | :ticks(_) { 1 } else { shape.importance }
}

// Says that a shape is at least a pixel thick, and that its fill or its outline paints some of it.
spec fn has_a_body(shape: Shape) -> Bool {
  thickness(shape.form) >= 1.0 and (shape.fill is not none or is_outlined(shape))
}

// Says that no shape has been dropped while one that's no more important is left, apart from hands.
pub spec fn drops_lesser_shapes_first(face: Face, plainer: Face) -> Bool {
  every shape in face.shapes {
    every other in plainer.shapes {
      if shape.form is not :hand(_)
          and other.form is not :hand(_)
          and other.importance <= shape.importance {
        any kept in plainer.shapes { keeps_its_size(shape, kept) }
      }
    }
  }
}

spec fn thickness(form: Form) -> F64 {
  match form {
    :hand(hand) => max(hand.width, hand.tip_width)
    :ring(ring) => if is_disc(form) { 2.0 * ring.radius + ring.width } else { ring.width }
    :arc(arc) => arc.width
    :ticks(ticks) => min(ticks.width, ticks.outer - ticks.inner)
  }
}

spec fn is_disc(form: Form) -> Bool { form is :ring(ring) and ring.radius <= ring.width / 2.0 }

// Says that a dimmed color reaches the limit for dark colors, scaled down to the brightness.
pub spec fn stands_out(dim: Color, brightness: Int) -> Bool {
  (red, green, blue) = (Int(dim.red), Int(dim.green), Int(dim.blue))
  100 * 100 * (3 * red * red + 6 * green * green + blue * blue) >= 92_160 * brightness * brightness
}

// Says that a drift is the least of what was asked for and each hand's room, or else 0.
pub spec fn is_drift_used(face: Face, asked: Int, used: Int) -> Bool {
  0 <= used <= asked
    and (used == 0 or face.shapes.all(shape => has_room(face, shape, used)))
    and (used == asked or face.shapes.any(shape => not has_room(face, shape, used + 1)))
}

// Says that a shape is no hand, is a second hand, or has a tip that stays this far inside each
// edge.
pub spec fn has_room(face: Face, shape: Shape, drift: Int) -> Bool {
  :hand(hand) = shape.form else return true
  across = F64(face.width) / 2.0 - shape.center.x.abs()
  down = F64(face.height) / 2.0 - shape.center.y.abs()
  hand.unit is :second or min(across, down) - hand.length >= F64(drift)
}

// Says that a frame is a picture that has drifted and then rested, for a minute of the day.
pub spec fn is_protected(
  shown: Frame,
  picture: Frame,
  minute: Int,
  drift: Int,
  resting: Bool,
) -> Bool {
  Frame { width, height, .. } = picture
  (right, down) = (drift * steps_right(minute), drift * steps_down(minute))
  shown.width == width and shown.height == height and every y in 0..height {
    every x in 0..width {
      is_left_behind = not (0 <= x - right < width and 0 <= y - down < height)
      shown.pixels.get(y * width + x)
        == if is_left_behind or (resting and rests(x, y, minute)) {
          0
        } else {
          picture.pixels.get((y - down) * width + x - right)
        }
    }
  }
}

pub spec fn steps_right(minute: Int) -> Int {
  match minute % 9 {
    1 | 2 | 8 => 1
    4 | 5 | 6 => -1
    else => 0
  }
}

pub spec fn steps_down(minute: Int) -> Int {
  match minute % 9 {
    2 | 3 | 4 => 1
    6 | 7 | 8 => -1
    else => 0
  }
}

pub spec fn rests(x: Int, y: Int, minute: Int) -> Bool {
  (is_left, is_top) = (x % 2 == 0, y % 2 == 0)
  match minute % 4 {
    0 => is_top and is_left
    1 => is_top and not is_left
    2 => not is_top and not is_left
    else => not is_top and is_left
  }
}

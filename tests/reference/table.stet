// What a pressure does to a face, written from README.md and NOTES.md. It shares only types with
// src/simplify.stet, so that one slip can't change both.
import dials { Change, Color, Face, Form, Outline, Ring, Shape, Simplification, Ticks }

// Four times the highest importance.
pub const last_pressure = 400

pub data Simplified { face: Face, list: List<Simplification> }

pub fn simplified(face: Face, pressure: Int, brightness: Int) -> Simplified {
  var shapes = List<Shape>(), list = List<Simplification>()
  for index, designed in face.shapes {
    var changes: List<Change> = [:dropped]
    if not is_dropped(designed, pressure) {
      var shape = as_seen(designed)
      changes = take_steps(edit shape, pressure)
      dim(edit shape, brightness)
      shapes.push(shape)
    }

    for change in changes {
      list.push(Simplification { index, name: designed.name, change })
    }
  }

  Simplified { face: Face { ..face, shapes }, list }
}

// An outline of width 0 and a glow of strength 0 count for nothing.
pub fn as_seen(designed: Shape) -> Shape {
  var shape = designed
  if shape.outline is some(outline) and outline.width <= 0.0 { shape.outline = none }
  if shape.glow is some(glow) and glow.strength <= 0.0 { shape.glow = none }
  shape
}

pub fn has_paint(designed: Shape) -> Bool {
  Shape { fill, outline, glow, .. } = as_seen(designed)
  fill is not none or outline is not none or glow is not none
}

fn is_dropped(shape: Shape, pressure: Int) -> Bool {
  if shape.form is :hand(hand) { hand.unit is :second } else { pressure >= 4 * shape.importance }
}

fn take_steps(edit shape: Shape, pressure: Int) -> List<Change> {
  if not has_paint(shape) { return [] }

  var changes = List<Change>()
  widens_at = if shape.form is :hand(_) | :ticks(_) { 1 } else { shape.importance }
  is_widened = pressure >= widens_at and shape.glow is not none and thickness(shape.form) < 1.0
  if pressure >= shape.importance and shape.glow is some(glow) {
    if shape.fill is none and rim(shape) == 0.0 {
      shape.outline = Outline { color: glow.color, width: 1.0 }
    }

    shape.glow = none
    changes.push(:glow_removed)
  }

  if is_widened {
    widen(edit shape.form)
    changes.push(:widened)
  }

  if pressure > 0 and needs_gray_edge(shape, pressure) {
    shape.outline = Outline { color: Color.hex(0xa0a0a0), width: 1.5 }
    changes.push(:brightened)
  }

  color = only_color(shape) else return changes
  if pressure >= 3 * shape.importance {
    form = line(shape.form) else return changes
    shape = Shape { ..shape, form, fill: color, outline: none }
    changes.push(:thinned)
  } else if pressure >= 2 * shape.importance and thickness(shape.form) > 4.0 {
    if shape.fill is none and rim(shape) <= 1.5 { return changes }
    shape = Shape { ..shape, fill: none, outline: Outline { color, width: 1.5 } }
    changes.push(:hollowed)
  }

  changes
}

fn widen(edit form: Form) {
  match edit form {
    :hand(hand) => (hand.width, hand.tip_width) = (1.0, 1.0)
    :ring(ring) => ring.width = 1.0
    :arc(arc) => arc.width = 1.0
    :ticks(ticks) => {
      if ticks.width < 1.0 { ticks.width = 1.0 }
      if ticks.outer - ticks.inner < 1.0 {
        ticks = Ticks { ..ticks, inner: ticks.inner.floor(), outer: ticks.inner.floor() + 1.0 }
      }
    }
  }
}

fn needs_gray_edge(shape: Shape, pressure: Int) -> Bool {
  if shape.form is :ring(_) | :arc(_) { return false }

  across = thickness(shape.form)
  is_repainted = (pressure >= 3 * shape.importance and across > 1.0)
    or (pressure >= 2 * shape.importance and across > 4.0)
  is_sliver(shape, across)
    or (not is_repainted
      and shape.form is :hand(hand)
      and [hand.width, hand.tip_width].any(end => is_sliver(shape, end)))
}

fn is_sliver(shape: Shape, across: F64) -> Bool {
  parts = [(shape.fill, across - 2.0 * rim(shape)), (shape.outline?.color, 2.0 * rim(shape))]
  parts.all(((paint, width)) => {
    color = paint else return true
    is_dark(color) or (width < 1.0 and width < across / 2.0)
  })
}

pub fn is_dark(color: Color) -> Bool {
  3 * Int(color.red).pow(2) + 6 * Int(color.green).pow(2) + Int(color.blue).pow(2) < 92_160
}

// The outline goes first, so that it wins a tie.
fn only_color(shape: Shape) -> Color? {
  var colors = [shape.outline?.color, shape.fill].filter_map(color => color)
  if shape.form is :hand(_) | :ticks(_) and not colors.all(is_dark) {
    colors.retain(color => not is_dark(color))
  }

  highest = try colors.flat_map(levels).max()
  try colors.first_where(color => levels(color).has(highest))
}

fn levels(color: Color) -> List<u8> { [color.red, color.green, color.blue] }

// Returns none for a form that's a hairline already.
fn line(form: Form) -> Form? {
  across = thickness(form)
  if form is :ring(ring) and is_disc(ring) {
    if across <= 2.0 { return none }
    return :ring(Ring { radius: across / 2.0 - 0.5, width: 1.0 })
  }

  if across <= 1.0 { return none }
  var thin = form
  match edit thin {
    :hand(hand) => (hand.width, hand.tip_width) = (1.0, 1.0)
    :ring(ring) => ring.width = 1.0
    :arc(arc) => arc.width = 1.0
    :ticks(ticks) => ticks.width = 1.0
  }

  thin
}

fn thickness(form: Form) -> F64 {
  match form {
    :hand(hand) => max(hand.width, hand.tip_width)
    :ring(ring) => ring.width + if is_disc(ring) { 2.0 * ring.radius } else { 0.0 }
    :arc(arc) => arc.width
    :ticks(ticks) => min(ticks.width, ticks.outer - ticks.inner)
  }
}

fn is_disc(ring: Ring) -> Bool { 2.0 * ring.radius <= ring.width }

fn rim(shape: Shape) -> F64 { shape.outline?.width else 0.0 }

fn dim(edit shape: Shape, brightness: Int) {
  if edit shape.fill is some(fill) { fill = dimmed(fill, brightness) }
  if edit shape.outline is some(outline) { outline.color = dimmed(outline.color, brightness) }
  if edit shape.glow is some(glow) { glow.color = dimmed(glow.color, brightness) }
}

fn dimmed(color: Color, brightness: Int) -> Color {
  dim = levels(color).map(level => u8((Int(level) * brightness + 99) / 100))
  Color { red: dim[0], green: dim[1], blue: dim[2] }
}

// Holds the list of simplifications, and the choice of what to simplify, to plain models.
import dials { AlwaysOn, Color, Dial, Face, Shape, Time }
import random { Rng }
import ../src/contrast
import ../src/simplify
import ./helpers/random_faces
import ./reference/table { is_dark, last_pressure }

fn is_second_hand(shape: Shape) -> Bool { shape.form is :hand(hand) and hand.unit is :second }

test "each pressure gives the face and the list that README.md's table does" (seed: u64) {
  var rng = random.new(seed)
  face = random_faces.face(edit rng, [12, 60][rng.below(2)], 12)
  brightness = 1 + rng.below(100)
  for pressure in List.filled_by(26, at => at) + [rng.below(last_pressure), last_pressure] {
    expected = table.simplified(face, pressure, brightness)
    expect simplify.simplified(face, pressure, brightness) == expected.face
    expect simplify.simplifications(face, pressure) == expected.list
  }
}

test "the search passes over no pressure that changes a face" (seed: u64) {
  var rng = random.new(seed)
  face = random_faces.face(edit rng, 60, 4)
  for pressure in 1..=last_pressure {
    expect simplify.is_turning_point(face, pressure)
      or table.simplified(face, pressure, 50) == table.simplified(face, pressure - 1, 50)
  }
}

test "the list has every change to a shape, and no others" (seed: u64) {
  var rng = random.new(seed)
  face = random_faces.face(edit rng, 60, 8)
  pressure = rng.below(26)
  plainer = simplify.simplified(face, pressure, 100)
  listed = simplify.simplifications(face, pressure)
  for index, before in face.shapes.map(table.as_seen) {
    expect listed.all(each => (each.index == index) == (each.name == before.name))
    changes = listed.filter(each => each.index == index).map(each => each.change)
    after = plainer.shapes.first_where(shape => shape.name == before.name) else {
      expect changes == [:dropped]
      continue
    }

    expect not changes.has(:dropped)
    expect changes.is_empty() == (after == before)
    expect changes.has(:glow_removed) == (after.glow != before.glow)
    is_reshaped = after.form != before.form
    is_thicker = after.form.thickness() > before.form.thickness()
    expect changes.has(:widened) == is_thicker
    expect changes.has(:thinned) == (is_reshaped and not is_thicker)
    expect if changes.has(:hollowed) { after.fill is none and after.outline is not none }
    expect if before.fill is not none and after.fill is none { changes.has(:hollowed) }
  }
}

fn colors_of(shape: Shape) -> List<Color> {
  [shape.fill, shape.outline?.color, shape.glow?.color].filter_map(color => color)
}

test "a shape is listed as brightened just when it was given a gray edge" (seed: u64) {
  gray_edge = dials.Outline { color: Color.hex(0xa0a0a0), width: 1.5 }
  var rng = random.new(seed)
  for designed in random_faces.face(edit rng, 60, 30).shapes {
    face = Face { width: 60, height: 60, shapes: [designed] }
    before = table.as_seen(designed)
    pressure = rng.below(4 * before.importance + 1)
    after = simplify.simplified(face, pressure, 100).shapes.first() else continue
    changes = simplify.simplifications(face, pressure).map(each => each.change)
    is_brightened = changes.has(:brightened)
    if changes.has(:hollowed) or changes.has(:thinned) {
      // Only one color is left. It's the gray, unless the fill is brighter still.
      [color] = colors_of(after) else panic("more than one color is left")
      expect if is_brightened {
        color == gray_edge.color or (color == before.fill and not is_dark(color))
      } else {
        colors_of(before).has(color)
      }
    } else {
      is_only_glow = before.fill is none and before.outline is none
      is_glow_line = is_only_glow and after.glow != before.glow
      expect after.fill == before.fill
      expect is_brightened == (after.outline == gray_edge and before.outline != gray_edge)
      expect is_brightened or is_glow_line or after.outline == before.outline
    }
  }
}

// A shape at the middle of the screen. If it came with no paint, it's filled with black.
fn painted_shape(edit rng: Rng, form: dials.Form) -> Shape {
  shape = random_faces.shape(edit rng, "shape", form, 0.0)
  if table.has_paint(shape) { shape } else { Shape { ..shape, fill: Color.hex(0x000000) } }
}

// Whatever a designer paints them with, hands that are a pixel wide stay in sight.
test "a hand shows at its tip under any pressure, however dim" (seed: u64) {
  var rng = random.new(seed)
  width = 1.0 + 8.0 * rng.float().powi(3)
  form: dials.Form = :hand(dials.Hand { unit: :minute, length: 12.0, width, tip_width: width })
  shape = painted_shape(edit rng, form)
  face = Face { width: 41, height: 41, shapes: [shape] }
  plainer = simplify.simplified(face, 1 + rng.below(40), 1 + rng.below(100))
  minute = rng.below(60)
  frame = Dial(plainer).frame(Time { hour: 0, minute })
  angle = F64(6 * minute).to_radians()
  expect any at in 0..frame.pixels.size {
    frame.pixels[at] != 0
      and (F64(at % 41 - 20) - 12.0 * angle.sin()).hypot(F64(at / 41 - 20) + 12.0 * angle.cos())
        < width + 2.0
  }
}

fn black_or_white(color: Color) -> Color {
  Color.hex(if is_dark(color) { 0 } else { 0xffffff })
}

// The same face, with its dark colors made black and the others white.
fn in_black_and_white(take face: Face) -> Face {
  var stark = face
  for edit shape in stark.shapes {
    if edit shape.fill is some(fill) { fill = black_or_white(fill) }
    if edit shape.outline is some(outline) { outline.color = black_or_white(outline.color) }
    if edit shape.glow is some(glow) { glow.color = black_or_white(glow.color) }
  }

  stark
}

test "dark colors are listed just as black is, and the others just as white is" (seed: u64) {
  var rng = random.new(seed)
  face = random_faces.face(edit rng, 60, 40)
  pressure = rng.below(26)
  expect simplify.simplifications(face, pressure)
    == simplify.simplifications(in_black_and_white(face), pressure)
}

// A sliver won't do. It has to be a pixel's width, or half the width of a thinner shape.
test "under any pressure, a hand or a tick is drawn in a color that isn't dark" (seed: u64) {
  var rng = random.new(seed)
  for _ in 0..20 {
    width = 1.0 + 8.0 * rng.float().powi(2)
    form: dials.Form = if rng.chance(0.5) {
      :hand(dials.Hand { unit: :minute, length: 18.0, width, tip_width: width })
    } else {
      :ticks(dials.Ticks { count: 1, inner: 0.0, outer: 18.0, width })
    }

    shape = painted_shape(edit rng, form)
    pressure = 1 + rng.below(4 * shape.importance - 1)  // Any more would drop a tick.
    plainer = simplify.simplified(Face { width: 41, height: 41, shapes: [shape] }, pressure, 100)
    var stark = in_black_and_white(plainer)
    stark.shapes[0].glow = none

    // Row 11 crosses the shape halfway along. Up to four of its pixels are rounded.
    frame = Dial(stark).frame(Time { hour: 0, minute: 0 })
    var light = 0.0
    for column in 0..41 { light += F64(frame.color_at(column, 11).green) }
    expect light >= 255.0 * min(1.0, width / 2.0) - 2.0
  }
}

test "a tapered hand is drawn in a color that isn't dark, all the way to its tip" (seed: u64) {
  var rng = random.new(seed)
  for _ in 0..20 {
    (width, tip_width) = (1.0 + 8.0 * rng.float(), 1.0 + 8.0 * rng.float().powi(2))
    form: dials.Form = :hand(dials.Hand { unit: :minute, length: 18.0, width, tip_width })
    shape = painted_shape(edit rng, form)
    face = Face { width: 41, height: 41, shapes: [shape] }
    var stark =
      in_black_and_white(simplify.simplified(face, 1 + rng.below(4 * shape.importance), 100))
    stark.shapes[0].glow = none

    // Row 2 crosses the tip.
    frame = Dial(stark).frame(Time { hour: 0, minute: 0 })
    var light = 0.0
    for column in 0..41 { light += F64(frame.color_at(column, 2).green) }

    // A hole that tapers to less than a pixel is drawn wider than it is, at a fine outline's cost.
    is_fine = stark.shapes[0].outline is some(outline) and outline.width < 0.5
    taken = if is_fine { 1.0 / 6.0 } else { 0.0 }
    expect light >= 255.0 * (min(1.0, tip_width / 2.0) - taken) - 2.0
  }
}

test "a white shape that loses its glow can still be seen, however thin it was" (seed: u64) {
  white = Color.hex(0xffffff)
  var rng = random.new(seed)
  for _ in 0..20 {
    size = [0.0, 0.01, rng.float(), 10.0][rng.below(4)]
    width = [0.0, 0.01, rng.float(), 6.0][rng.below(4)]
    forms: List<dials.Form> = [
      :hand(dials.Hand { unit: :hour, length: size, width, tip_width: width * rng.float() }),
      :ring(dials.Ring { radius: size, width }),
      :arc(dials.Arc { radius: size, width, start: 0.0, sweep: 90.0 }),
      :ticks(dials.Ticks { count: 4, inner: size * F64(rng.below(2)), outer: size, width }),
    ]

    glow = dials.Glow { color: white, radius: 4.0 }
    var shape = Shape { name: "shape", importance: 1, form: forms[rng.below(4)], glow }
    if rng.chance(0.3) { shape.fill = white }
    if rng.chance(0.3) {
      shape.outline = dials.Outline { color: white, width: F64(rng.below(2)) }
    }

    // A dot that's a pixel across and falls between four pixels gives each a quarter or so.
    face = Face { width: 41, height: 41, shapes: [shape] }
    frame =
      Dial(simplify.simplified(face, 1 + rng.below(3), 100)).frame(Time { hour: 0, minute: 0 })
    expect frame.pixels.any(pixel => (pixel & 0xff) >= 64)
  }
}

test "a 24-hour hand is simplified, and judged to be hidden, just as an hour hand is" (seed: u64) {
  var rng = random.new(seed)
  face = random_faces.roomy_watch(edit rng, 40, 6)
  slower = random_faces.with_24_hour_hands(face)
  for pressure in [0, 1, rng.below(26), rng.below(26), last_pressure] {
    expect simplify.simplified(slower, pressure, 50)
      == random_faces.with_24_hour_hands(simplify.simplified(face, pressure, 50))
    expect simplify.simplifications(slower, pressure) == simplify.simplifications(face, pressure)
    expect contrast.hides_a_hand(slower, pressure, 50) == contrast.hides_a_hand(face, pressure, 50)
  }
}

fn fits_all_day(face: Face, budget: Int) -> Bool {
  dial = Dial(face)
  for minute in 0..24 * 60 {
    if dial.frame(Time { hour: minute / 60, minute: minute % 60 }).lit_pixels() > budget {
      return false
    }
  }

  true
}

test "the face is the first that fits and hides no hand, of those under every pressure" (
  seed: u64,
) {
  set_time_limit(120s)
  var rng = random.new(seed)
  face = random_faces.face(edit rng, 14, 5)
  budget = rng.below(1 + rng.below(1 + face.width * face.height))
  var previous: Face? = none
  for pressure in 0..=last_pressure {
    table.Simplified { face: plainer, list } = table.simplified(face, pressure, 50)
    if previous != plainer
        and fits_all_day(plainer, budget)
        and not contrast.hides_a_hand(face, pressure, 50) {
      always_on = AlwaysOn(face, budget)
      expect always_on.face == plainer
      expect always_on.simplified == list
      expect not plainer.shapes.any(is_second_hand)
      return
    }

    previous = plainer
  }

  expect AlwaysOn(face, budget) fails dials.ImpossibleBudget { .. }
}

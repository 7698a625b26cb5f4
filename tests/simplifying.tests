// Holds the list of simplifications, and the choice of what to simplify, to plain models.
import dials { AlwaysOn, Color, Dial, Face, Shape, Time }
import random
import ../src/hiding
import ../src/simplify
import ./helpers/random_faces
import ./reference/table { is_dark, last_pressure }

fn is_second_hand(shape: Shape) -> Bool { shape.form is :hand(hand) and hand.unit is :second }

test "each pressure gives the face and the list that README.md's table does" (seed: u64) {
  var rng = random.new(seed)
  face = random_faces.face(edit rng, [12, 60][rng.below(2)], 12)
  brightness = 1 + rng.below(100)
  for pressure in List.filled_by(26, at => at) + [rng.below(last_pressure), last_pressure] {
    expected = table.simplified(face, pressure, brightness)
    expect simplify.simplified(face, pressure, brightness) == expected.face
    expect simplify.simplifications(face, pressure) == expected.list
  }
}

test "the search passes over no pressure that changes a face" (seed: u64) {
  var rng = random.new(seed)
  face = random_faces.face(edit rng, 60, 4)
  for pressure in 1..=last_pressure {
    expect simplify.is_turning_point(face, pressure)
      or table.simplified(face, pressure, 50) == table.simplified(face, pressure - 1, 50)
  }
}

test "the list has every change to a shape, and no others" (seed: u64) {
  var rng = random.new(seed)
  face = random_faces.face(edit rng, 60, 8)
  pressure = rng.below(26)
  plainer = simplify.simplified(face, pressure, 100)
  listed = simplify.simplifications(face, pressure)
  for index, before in face.shapes.map(table.as_seen) {
    expect listed.all(each => (each.index == index) == (each.name == before.name))
    changes = listed.filter(each => each.index == index).map(each => each.change)
    after = plainer.shapes.first_where(shape => shape.name == before.name) else {
      expect changes == [:dropped]
      continue
    }

    expect not changes.has(:dropped)
    expect changes.is_empty() == (after == before)
    expect changes.has(:glow_removed) == (after.glow != before.glow)
    is_reshaped = after.form != before.form
    is_thicker = after.form.thickness() > before.form.thickness()
    expect changes.has(:widened) == is_thicker
    expect changes.has(:thinned) == (is_reshaped and not is_thicker)
    expect if changes.has(:hollowed) { after.fill is none and after.outline is not none }
    expect if before.fill is not none and after.fill is none { changes.has(:hollowed) }
  }
}

fn colors_of(shape: Shape) -> List<Color> {
  [shape.fill, shape.outline?.color, shape.glow?.color].filter_map(color => color)
}

test "a shape is listed as brightened just when it was given a gray edge" (seed: u64) {
  gray_edge = dials.Outline { color: Color.hex(0xa0a0a0), width: 1.5 }
  var rng = random.new(seed)
  for designed in random_faces.face(edit rng, 60, 30).shapes {
    face = Face { width: 60, height: 60, shapes: [designed] }
    before = table.as_seen(designed)
    pressure = rng.below(4 * before.importance + 1)
    after = simplify.simplified(face, pressure, 100).shapes.first() else continue
    changes = simplify.simplifications(face, pressure).map(each => each.change)
    is_brightened = changes.has(:brightened)
    if changes.has(:hollowed) or changes.has(:thinned) {
      // Only one color is left. It's the gray, unless the fill is brighter still.
      [color] = colors_of(after) else panic("more than one color is left")
      expect if is_brightened {
        color == gray_edge.color or (color == before.fill and not is_dark(color))
      } else {
        colors_of(before).has(color)
      }
    } else {
      is_only_glow = before.fill is none and before.outline is none
      is_glow_line = is_only_glow and after.glow != before.glow
      expect after.fill == before.fill
      expect is_brightened == (after.outline == gray_edge and before.outline != gray_edge)
      expect is_brightened or is_glow_line or after.outline == before.outline
    }
  }
}

test "a white shape that loses its glow can still be seen, however thin it was" (seed: u64) {
  white = Color.hex(0xffffff)
  var rng = random.new(seed)
  for _ in 0..20 {
    size = [0.0, 0.01, rng.float(), 10.0][rng.below(4)]
    width = [0.0, 0.01, rng.float(), 6.0][rng.below(4)]
    forms: List<dials.Form> = [
      :hand(dials.Hand { unit: :hour, length: size, width, tip_width: width * rng.float() }),
      :ring(dials.Ring { radius: size, width }),
      :arc(dials.Arc { radius: size, width, start: 0.0, sweep: 90.0 }),
      :ticks(dials.Ticks { count: 4, inner: size * F64(rng.below(2)), outer: size, width }),
    ]

    glow = dials.Glow { color: white, radius: 4.0 }
    var shape = Shape { name: "shape", importance: 1, form: forms[rng.below(4)], glow }
    if rng.chance(0.3) { shape.fill = white }
    if rng.chance(0.3) {
      shape.outline = dials.Outline { color: white, width: F64(rng.below(2)) }
    }

    // A dot that's a pixel across and falls between four pixels gives each a quarter or so.
    face = Face { width: 41, height: 41, shapes: [shape] }
    frame =
      Dial(simplify.simplified(face, 1 + rng.below(3), 100)).frame(Time { hour: 0, minute: 0 })
    expect frame.pixels.any(pixel => (pixel & 0xff) >= 64)
  }
}

test "a 24-hour hand is simplified, and judged to be hidden, just as an hour hand is" (seed: u64) {
  var rng = random.new(seed)
  face = random_faces.roomy_watch(edit rng, 40, 6)
  slower = random_faces.with_24_hour_hands(face)
  for pressure in [0, 1, rng.below(26), rng.below(26), last_pressure] {
    expect simplify.simplified(slower, pressure, 50)
      == random_faces.with_24_hour_hands(simplify.simplified(face, pressure, 50))
    expect simplify.simplifications(slower, pressure) == simplify.simplifications(face, pressure)
    expect hiding.hides_a_hand(slower, pressure, 50) == hiding.hides_a_hand(face, pressure, 50)
  }
}

fn fits_all_day(face: Face, budget: Int) -> Bool {
  dial = Dial(face)
  for minute in 0..24 * 60 {
    if dial.frame(Time { hour: minute / 60, minute: minute % 60 }).lit_pixels() > budget {
      return false
    }
  }

  true
}

test "the face is the first that fits and hides no hand, of those under every pressure" (
  seed: u64,
) {
  set_time_limit(120s)
  var rng = random.new(seed)
  face = random_faces.face(edit rng, 14, 5)
  budget = rng.below(1 + rng.below(1 + face.width * face.height))
  var previous: Face? = none
  for pressure in 0..=last_pressure {
    table.Simplified { face: plainer, list } = table.simplified(face, pressure, 50)
    if previous != plainer
        and fits_all_day(plainer, budget)
        and not hiding.hides_a_hand(face, pressure, 50) {
      always_on = AlwaysOn(face, budget)
      expect always_on.face == plainer
      expect always_on.simplified == list
      expect not plainer.shapes.any(is_second_hand)
      return
    }

    previous = plainer
  }

  expect AlwaysOn(face, budget) fails dials.ImpossibleBudget { .. }
}

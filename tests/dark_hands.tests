// Under any pressure, no hand or tick is left in dark colors alone.
import dials { AlwaysOn, Color, Dial, Face, Form, Outline, Ring, Shape, Ticks, Time }
import random { Rng }
import ../src/simplify
import ./helpers/checks { has_color, listed }
import ./helpers/random_faces
import ./helpers/readme { example_with }
import ./helpers/samples { at, disc, hand, pointer, three_o_clock, watch }
import ./reference/table { is_dark }

const blued: u32 = 0x14286e

// At 3:00 the minute hand points straight up, and these two columns of this row cross it.
const row = 137
const edge = 223
const middle = 226

fn dress_watch(fill: u32, outline: Outline? = none) -> Face {
  watch([
    disc("dial", 1, 450.0, Color.hex(0xf2efe6)),
    Shape { ..hand(:hour, 9, 115.0, 14.0, 8.0, Color.hex(fill)), outline },
    Shape { ..hand(:minute, 9, 180.0, 10.0, 6.0, Color.hex(fill)), outline },
  ])
}

test "blued hands get a gray edge once the dial is hollowed out" {
  always_on = AlwaysOn(dress_watch(blued), 30_000)
  expect listed(always_on) == "dial: hollowed out, hour: brightened, minute: brightened"
  frame = always_on.frame(three_o_clock)
  expect has_color(frame, edge, row, 0x505050) and has_color(frame, middle, row, 0x0a1437)
}

test "dark hands are hollowed out to their gray edge" {
  always_on = AlwaysOn(dress_watch(each(blued, 0x000080, 0x404040, 0x5f5f5f)), 3_000)
  expect listed(always_on)
    == "dial: dropped, hour: brightened, hour: hollowed out, minute: brightened, minute: hollowed out"
  frame = always_on.frame(three_o_clock)
  expect has_color(frame, edge, row, 0x505050) and has_color(frame, middle, row, 0x000000)
}

test "pure blue hands are thinned to a gray line" {
  always_on = AlwaysOn(dress_watch(0x0000ff), 1_000)
  expect listed(always_on)
    == "dial: dropped, hour: brightened, hour: thinned, minute: brightened, minute: thinned"
  expect always_on.frame(three_o_clock).pixels.all(pixel => pixel == (pixel & 0xff) * 0x010101)
  expect has_color(always_on.frame(three_o_clock), middle, row, 0x282828)
}

test "hands with a color that isn't dark are hollowed out to it, and aren't brightened" {
  (face, color) = each(
    (dress_watch(0x606060), u32(0x303030)),
    (dress_watch(0xff0000), u32(0x800000)),
    (dress_watch(0xe0e0e0, Outline { color: Color.hex(0x0000ff), width: 2.0 }), u32(0x707070)),
    (dress_watch(0xfff4fb, Outline { color: Color.hex(0xff3d9a), width: 3.0 }), u32(0x801f4d)),
  )

  always_on = AlwaysOn(face, 3_000)
  expect listed(always_on) == "dial: dropped, hour: hollowed out, minute: hollowed out"
  expect has_color(always_on.frame(three_o_clock), edge, row, color)
}

test "blued hands are only dimmed if the face fits with no pressure" {
  always_on = AlwaysOn(dress_watch(blued), 206_116)
  expect always_on.simplified == []
    and has_color(always_on.frame(three_o_clock), edge, row, 0x0a1437)
}

test "blued ticks are brightened, and a blued ring isn't" {
  track: Form = :ring(Ring { radius: 212.0, width: 2.0 })
  marks: Form = :ticks(Ticks { count: 12, inner: 165.0, outer: 205.0, width: 8.0 })
  var face = dress_watch(blued)
  face.shapes.insert(1, Shape { name: "track", importance: 6, form: track, fill: Color.hex(blued) })
  face.shapes.insert(2, Shape { name: "marks", importance: 6, form: marks, fill: Color.hex(blued) })
  expect listed(AlwaysOn(face, 30_000))
    == "dial: hollowed out, marks: brightened, hour: brightened, minute: brightened"
}

test "a dark 24-hour hand is brightened" {
  dark = Shape { ..pointer(), fill: Color.hex(0x0000ff), importance: 9 }
  always_on = AlwaysOn(example_with(on_top: [dark]), 6000)
  expect listed(always_on) == "bezel: dropped, marks: hollowed out, pointer: brightened"
  expect has_color(always_on.frame(at(6)), 353, 226, 0x000080)
}

// A shape at the middle of the screen. If it came with no paint, it's filled with black.
fn painted_shape(edit rng: Rng, form: dials.Form) -> Shape {
  shape = random_faces.shape(edit rng, "shape", form, 0.0)
  if table.has_paint(shape) { shape } else { Shape { ..shape, fill: Color.hex(0x000000) } }
}

// Whatever a designer paints them with, hands that are a pixel wide stay in sight.
test "a hand shows at its tip under any pressure, however dim" (seed: u64) {
  var rng = random.new(seed)
  width = 1.0 + 8.0 * rng.float().powi(3)
  form: dials.Form = :hand(dials.Hand { unit: :minute, length: 12.0, width, tip_width: width })
  shape = painted_shape(edit rng, form)
  face = Face { width: 41, height: 41, shapes: [shape] }
  plainer = simplify.simplified(face, 1 + rng.below(40), 1 + rng.below(100))
  minute = rng.below(60)
  frame = Dial(plainer).frame(Time { hour: 0, minute })
  angle = F64(6 * minute).to_radians()
  expect any at in 0..frame.pixels.size {
    frame.pixels[at] != 0
      and (F64(at % 41 - 20) - 12.0 * angle.sin()).hypot(F64(at / 41 - 20) + 12.0 * angle.cos())
        < width + 2.0
  }
}

fn black_or_white(color: Color) -> Color {
  Color.hex(if is_dark(color) { 0 } else { 0xffffff })
}

// The same face, with its dark colors made black and the others white.
fn in_black_and_white(take face: Face) -> Face {
  var stark = face
  for edit shape in stark.shapes {
    if edit shape.fill is some(fill) { fill = black_or_white(fill) }
    if edit shape.outline is some(outline) { outline.color = black_or_white(outline.color) }
    if edit shape.glow is some(glow) { glow.color = black_or_white(glow.color) }
  }

  stark
}

test "dark colors are listed just as black is, and the others just as white is" (seed: u64) {
  var rng = random.new(seed)
  face = random_faces.face(edit rng, 60, 40)
  pressure = rng.below(26)
  expect simplify.simplifications(face, pressure)
    == simplify.simplifications(in_black_and_white(face), pressure)
}

// A sliver won't do. It has to be a pixel's width, or half the width of a thinner shape.
test "under any pressure, a hand or a tick is drawn in a color that isn't dark" (seed: u64) {
  var rng = random.new(seed)
  for _ in 0..20 {
    width = 1.0 + 8.0 * rng.float().powi(2)
    form: dials.Form = if rng.chance(0.5) {
      :hand(dials.Hand { unit: :minute, length: 18.0, width, tip_width: width })
    } else {
      :ticks(dials.Ticks { count: 1, inner: 0.0, outer: 18.0, width })
    }

    shape = painted_shape(edit rng, form)
    pressure = 1 + rng.below(4 * shape.importance - 1)  // Any more would drop a tick.
    plainer = simplify.simplified(Face { width: 41, height: 41, shapes: [shape] }, pressure, 100)
    var stark = in_black_and_white(plainer)
    stark.shapes[0].glow = none

    // Row 11 crosses the shape halfway along. Up to four of its pixels are rounded.
    frame = Dial(stark).frame(Time { hour: 0, minute: 0 })
    var light = 0.0
    for column in 0..41 { light += F64(frame.color_at(column, 11).green) }
    expect light >= 255.0 * min(1.0, width / 2.0) - 2.0
  }
}

test "a tapered hand is drawn in a color that isn't dark, all the way to its tip" (seed: u64) {
  var rng = random.new(seed)
  for _ in 0..20 {
    (width, tip_width) = (1.0 + 8.0 * rng.float(), 1.0 + 8.0 * rng.float().powi(2))
    form: dials.Form = :hand(dials.Hand { unit: :minute, length: 18.0, width, tip_width })
    shape = painted_shape(edit rng, form)
    face = Face { width: 41, height: 41, shapes: [shape] }
    var stark =
      in_black_and_white(simplify.simplified(face, 1 + rng.below(4 * shape.importance), 100))
    stark.shapes[0].glow = none

    // Row 2 crosses the tip.
    frame = Dial(stark).frame(Time { hour: 0, minute: 0 })
    var light = 0.0
    for column in 0..41 { light += F64(frame.color_at(column, 2).green) }

    // A hole that tapers to less than a pixel is drawn wider than it is, at a fine outline's cost.
    is_fine = stark.shapes[0].outline is some(outline) and outline.width < 0.5
    taken = if is_fine { 1.0 / 6.0 } else { 0.0 }
    expect light >= 255.0 * (min(1.0, tip_width / 2.0) - taken) - 2.0
  }
}

// A dress watch at its real size, whose hands are painted in dark colors and in light ones.
import dials { AlwaysOn, Color, Face, Form, Outline, Ring, Shape, Ticks }
import ./helpers/checks { has_color, listed }
import ./helpers/readme { example_with }
import ./helpers/samples { at, disc, hand, pointer, three_o_clock, watch }

const blued: u32 = 0x14286e

// At 3:00 the minute hand points straight up, and these two columns of this row cross it.
const row = 137
const edge = 223
const middle = 226

fn dress_watch(fill: u32, outline: Outline? = none) -> Face {
  watch([
    disc("dial", 1, 450.0, Color.hex(0xf2efe6)),
    Shape { ..hand(:hour, 9, 115.0, 14.0, 8.0, Color.hex(fill)), outline },
    Shape { ..hand(:minute, 9, 180.0, 10.0, 6.0, Color.hex(fill)), outline },
  ])
}

test "blued hands get a gray edge once the dial is hollowed out" {
  always_on = AlwaysOn(dress_watch(blued), 30_000)
  expect listed(always_on) == "dial: hollowed out, hour: brightened, minute: brightened"
  frame = always_on.frame(three_o_clock)
  expect has_color(frame, edge, row, 0x505050) and has_color(frame, middle, row, 0x0a1437)
}

test "dark hands are hollowed out to their gray edge" {
  always_on = AlwaysOn(dress_watch(each(blued, 0x000080, 0x404040, 0x5f5f5f)), 3_000)
  expect listed(always_on)
    == "dial: dropped, hour: brightened, hour: hollowed out, minute: brightened, minute: hollowed out"
  frame = always_on.frame(three_o_clock)
  expect has_color(frame, edge, row, 0x505050) and has_color(frame, middle, row, 0x000000)
}

test "pure blue hands are thinned to a gray line" {
  always_on = AlwaysOn(dress_watch(0x0000ff), 1_000)
  expect listed(always_on)
    == "dial: dropped, hour: brightened, hour: thinned, minute: brightened, minute: thinned"
  expect always_on.frame(three_o_clock).pixels.all(pixel => pixel == (pixel & 0xff) * 0x010101)
  expect has_color(always_on.frame(three_o_clock), middle, row, 0x282828)
}

test "hands with a color that isn't dark are hollowed out to it, and aren't brightened" {
  (face, color) = each(
    (dress_watch(0x606060), u32(0x303030)),
    (dress_watch(0xff0000), u32(0x800000)),
    (dress_watch(0xe0e0e0, Outline { color: Color.hex(0x0000ff), width: 2.0 }), u32(0x707070)),
    (dress_watch(0xfff4fb, Outline { color: Color.hex(0xff3d9a), width: 3.0 }), u32(0x801f4d)),
  )

  always_on = AlwaysOn(face, 3_000)
  expect listed(always_on) == "dial: dropped, hour: hollowed out, minute: hollowed out"
  expect has_color(always_on.frame(three_o_clock), edge, row, color)
}

test "blued hands are only dimmed if the face fits with no pressure" {
  always_on = AlwaysOn(dress_watch(blued), 206_116)
  expect always_on.simplified == []
    and has_color(always_on.frame(three_o_clock), edge, row, 0x0a1437)
}

test "blued ticks are brightened, and a blued ring isn't" {
  track: Form = :ring(Ring { radius: 212.0, width: 2.0 })
  marks: Form = :ticks(Ticks { count: 12, inner: 165.0, outer: 205.0, width: 8.0 })
  var face = dress_watch(blued)
  face.shapes.insert(1, Shape { name: "track", importance: 6, form: track, fill: Color.hex(blued) })
  face.shapes.insert(2, Shape { name: "marks", importance: 6, form: marks, fill: Color.hex(blued) })
  expect listed(AlwaysOn(face, 30_000))
    == "dial: hollowed out, marks: brightened, hour: brightened, minute: brightened"
}

test "a dark 24-hour hand is brightened" {
  dark = Shape { ..pointer(), fill: Color.hex(0x0000ff), importance: 9 }
  always_on = AlwaysOn(example_with(on_top: [dark]), 6000)
  expect listed(always_on) == "bezel: dropped, marks: hollowed out, pointer: brightened"
  expect has_color(always_on.frame(at(6)), 353, 226, 0x000080)
}

// An outline of width 0 and a glow of strength 0 count for nothing.
import dials { AlwaysOn, Color, Face, Form, Glow, Hand, Outline, Ring, Shape, Time }

const white = Color.hex(0xffffff)
const red = Color.hex(0xff0000)
const three_o_clock = Time { hour: 3, minute: 0 }

fn hands(fill: Color, outline: Outline? = none) -> List<Shape> {
  hour = Hand { unit: :hour, length: 115.0, width: 14.0, tip_width: 8.0 }
  minute = Hand { unit: :minute, length: 180.0, width: 10.0, tip_width: 6.0 }
  [hour, minute].map(hand => Shape {
    name: hand.unit.name,
    importance: 9,
    form: :hand(hand),
    fill,
    outline,
  })
}

fn ring(name: Str, radius: F64, width: F64, glow: Glow) -> Shape {
  Shape { name, importance: 2, form: :ring(Ring { radius, width }), glow }
}

fn watch(take shapes: List<Shape>) -> Face { Face { width: 454, height: 454, shapes } }

fn listed(always_on: AlwaysOn) -> Text { always_on.simplified.map(each => "{each}").join(", ") }

test "hollowed hands don't take the color of an outline that has no width" {
  always_on = AlwaysOn(watch(hands(Color.hex(0x40c0ff), Outline { color: red, width: 0.0 })), 2_000)
  expect listed(always_on) == "hour: hollowed out, minute: hollowed out"
  expect always_on.frame(three_o_clock).color_at(223, 137) == Color.hex(0x206080)
}

test "a ring that's only a glow of no strength leaves no line, and uses none of the budget" {
  halo = ring("halo", 150.0, 10.0, Glow { color: red, radius: 10.0, strength: 0.0 })
  bezel = Shape { ..ring("bezel", 210.0, 4.0, Glow { color: white, radius: 12.0 }), fill: white }
  always_on = AlwaysOn(watch([halo, bezel] + hands(white)), 12_000)
  expect listed(always_on) == "bezel: glow removed"

  without_halo = AlwaysOn(watch([bezel] + hands(white)), 12_000)
  expect always_on.frame(three_o_clock) == without_halo.frame(three_o_clock)
}

// The face in README.md's first example.
import dials { Color, Face, Glow, Hand, Ring, Shape, Ticks }

// Parts of the lists that tight budgets give it.
pub const stripped = "bezel: dropped, marks: dropped"
pub const hands_thinned = "hour hand: thinned, minute hand: thinned"
pub const hands_hollowed = "hour hand: hollowed out, minute hand: hollowed out"

pub fn example(minute_length: F64 = 160.0) -> Face {
  (white, blue) = (Color.hex(0xffffff), Color.hex(0x2ee6ff))
  glow = Glow { color: blue, radius: 12.0 }
  bezel = Ring { radius: 210.0, width: 10.0 }
  marks = Ticks { count: 12, inner: 170.0, outer: 195.0, width: 8.0 }
  hour = Hand { unit: :hour, length: 100.0, width: 16.0, tip_width: 10.0 }
  minute = Hand { unit: :minute, length: minute_length, width: 12.0, tip_width: 6.0 }
  shapes: List<Shape> = [
    Shape { name: "bezel", importance: 2, form: :ring(bezel), fill: blue, glow },
    Shape { name: "marks", importance: 4, form: :ticks(marks), fill: white },
    Shape { name: "hour hand", importance: 9, form: :hand(hour), fill: white },
    Shape { name: "minute hand", importance: 9, form: :hand(minute), fill: white },
  ]

  Face { width: 454, height: 454, shapes }
}

// The example with more shapes, between its marks and its hands, or over everything.
pub fn example_with(beneath_hands: [Shape] = [], on_top: [Shape] = []) -> Face {
  face = example()
  Face { ..face, shapes: face.shapes[..2] + beneath_hands + face.shapes[2..] + on_top }
}

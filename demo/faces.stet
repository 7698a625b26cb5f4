// Three faces for a round screen that's 454 pixels across.
import dials { Arc, Color, Face, Glow, Hand, Outline, Point, Ring, Shape, Ticks, Unit }

const side = 454

pub fn all() -> List<(Text, Face)> {
  [("diver", diver()), ("neon", neon()), ("station", station())]
}

// A dark dial with luminous marks.
pub fn diver() -> Face {
  steel = Color.hex(0xdfe7ee)
  lume = Color.hex(0x7dffcf)
  orange = Color.hex(0xff7a29)
  glow = Glow { color: lume, radius: 14.0, strength: 0.45 }
  outline = Outline { color: steel, width: 2.5 }
  dots = Ticks { count: 12, inner: 164.0, outer: 186.0, width: 22.0, roundness: 1.0, omit_every: 3 }
  bars = Ticks { count: 4, inner: 140.0, outer: 186.0, width: 18.0, roundness: 0.3 }
  track = Ticks { count: 60, inner: 196.0, outer: 206.0, width: 2.0 }
  hour = Hand { unit: :hour, length: 104.0, width: 24.0, tip_width: 14.0 }
  minute = Hand { unit: :minute, length: 168.0, width: 18.0, tip_width: 9.0 }
  second = Hand { unit: :second, length: 200.0, tail: 44.0, width: 5.0, tip_width: 2.0 }
  tide = Arc { radius: 219.0, width: 7.0, start: 0.0, sweep: 90.0 }
  shapes: List<Shape> = [
    Shape { name: "dial", importance: 1, form: disc(430.0), fill: Color.hex(0x08203a) },
    Shape { name: "bezel", importance: 3, form: ring(219.0, 13.0), fill: Color.hex(0x1d4c7a) },
    Shape { name: "dive time", importance: 6, form: :arc(tide), fill: orange },
    Shape { name: "minute marks", importance: 5, form: :ticks(track), fill: steel },
    Shape { name: "hour dots", importance: 7, form: :ticks(dots), fill: lume, outline, glow },
    Shape { name: "hour bars", importance: 8, form: :ticks(bars), fill: lume, outline, glow },
    Shape { name: "hour hand", importance: 10, form: :hand(hour), fill: lume, outline, glow },
    Shape { name: "minute hand", importance: 10, form: :hand(minute), fill: lume, outline, glow },
    Shape { name: "second hand", importance: 2, form: :hand(second), fill: orange },
    Shape { name: "hub", importance: 9, form: disc(14.0), fill: orange },
  ]

  Face { width: side, height: side, shapes }
}

// Glowing tubes, with the seconds and a 24-hour hand on small dials of their own.
pub fn neon() -> Face {
  (pink, cyan, gold) = (Color.hex(0xff3d9a), Color.hex(0x2ee6ff), Color.hex(0xffc83d))
  (above, below) = (Point { x: 0.0, y: -96.0 }, Point { x: 0.0, y: 96.0 })
  green = Color.hex(0x5dff8a)
  steps = Arc { radius: 205.0, width: 12.0, start: 8.0, sweep: 150.0 }
  battery = Arc { radius: 205.0, width: 12.0, start: 225.0, sweep: 127.0 }
  marks = Ticks { count: 12, inner: 162.0, outer: 182.0, width: 6.0, roundness: 1.0 }
  hour = Hand { unit: :hour, length: 96.0, width: 20.0, tip_width: 20.0 }
  minute = Hand { unit: :minute, length: 150.0, width: 12.0, tip_width: 12.0 }
  second = Hand { unit: :second, length: 32.0, tail: 8.0, width: 3.0, tip_width: 3.0 }
  day_marks = Ticks { count: 24, inner: 38.0, outer: 44.0, width: 2.0 }
  hour24 = Hand { unit: :hour24, length: 32.0, width: 7.0, tip_width: 2.0 }
  shapes: List<Shape> = [
    tube("steps", 4, :arc(steps), pink),
    tube("battery", 4, :arc(battery), cyan),
    tube("hour marks", 6, :ticks(marks), Color.hex(0xa98bff)),
    Shape { ..tube("small dial", 1, ring(42.0, 2.5), gold), center: below },
    Shape { ..tube("second hand", 1, :hand(second), gold), center: below },
    Shape {
      name: "24-hour marks",
      importance: 5,
      form: :ticks(day_marks),
      fill: green,
      center: above,
    },
    Shape { ..tube("24-hour hand", 5, :hand(hour24), green), center: above },
    tube("hour hand", 9, :hand(hour), pink),
    tube("minute hand", 9, :hand(minute), cyan),
  ]

  Face { width: side, height: side, shapes }
}

fn tube(name: Str, importance: dials.Importance, form: dials.Form, color: Color) -> Shape {
  outline = Outline { color, width: 3.0 }
  glow = Glow { color, radius: 20.0, strength: 0.6 }
  Shape { name, importance, form, fill: Color.hex(0xfff4fb), outline, glow }
}

// Dark hands on a pale dial, which is the hard case for an always-on display.
pub fn station() -> Face {
  (ink, red) = (Color.hex(0x14161a), Color.hex(0xd8231c))
  shadow = Glow { color: Color.hex(0x000000), radius: 12.0, strength: 0.3 }
  minutes = Ticks { count: 60, inner: 194.0, outer: 208.0, width: 5.0, omit_every: 5 }
  hours = Ticks { count: 12, inner: 160.0, outer: 208.0, width: 14.0 }
  hour = Hand { unit: :hour, length: 120.0, tail: 36.0, width: 24.0, tip_width: 18.0 }
  minute = Hand { unit: :minute, length: 186.0, tail: 40.0, width: 19.0, tip_width: 12.0 }
  second = Hand { unit: :second, length: 170.0, tail: 60.0, width: 5.0, tip_width: 5.0 }
  shapes: List<Shape> = [
    Shape { name: "dial", importance: 2, form: disc(448.0), fill: Color.hex(0xf4f1e8) },
    Shape { name: "minute marks", importance: 3, form: :ticks(minutes), fill: ink },
    Shape { name: "hour marks", importance: 7, form: :ticks(hours), fill: ink },
    Shape { name: "hour hand", importance: 10, form: :hand(hour), fill: ink, glow: shadow },
    Shape { name: "minute hand", importance: 10, form: :hand(minute), fill: ink, glow: shadow },
    Shape { name: "second hand", importance: 1, form: :hand(second), fill: red, glow: shadow },
    Shape { name: "hub", importance: 6, form: disc(18.0), fill: red },
  ]

  Face { width: side, height: side, shapes }
}

fn ring(radius: dials.Length, width: dials.Length) -> dials.Form { :ring(Ring { radius, width }) }
fn disc(diameter: dials.Length) -> dials.Form { ring(0.0, diameter) }

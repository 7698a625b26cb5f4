// Times a minute of frames for a large face with broad, shadowed hands, which is painted in 64-bit
// floats. The time can differ from one run to the next, so compare builds with `stet profile`.
import dials { Color, Dial, Face, Form, Glow, Hand, Ring, Shape, Time, Unit }

const frames = 60 * 60

fn main() {
  dial = Dial(face())
  start = Clock.monotonic()
  var checksum: u64 = 0
  for at in 0..frames {
    time = Time { hour: 10, minute: 0, second: at / 60, millisecond: at % 60 * 1000 / 60 }
    frame = dial.frame(time)
    checksum = checksum *% 31 +% u64(frame.pixels[at * 10_007 % frame.pixels.size])
  }

  micros = (Clock.monotonic() - start).float_seconds() * 1.0e6 / F64(frames)
  Console.print("checksum {checksum}")
  Log.line("{micros.round()} us a frame")
}

pub fn face() -> Face {
  disc: Form = :ring(Ring { radius: 0.0, width: 900.0 })
  shadow = Glow { color: Color.hex(0x000000), radius: 20.0, strength: 0.6 }
  shapes: List<Shape> = [
    Shape { name: "dial", importance: 1, form: disc, fill: Color.hex(0x101820) },
    Shape { ..hand(:hour, 230.0, 40.0, 24.0, 0xffffff), glow: shadow },
    Shape { ..hand(:minute, 370.0, 30.0, 18.0, 0xffffff), glow: shadow },
    hand(:second, 400.0, 8.0, 3.0, 0xff5040),
  ]

  Face { width: 908, height: 908, shapes }
}

fn hand(unit: Unit, length: F64, width: F64, tip_width: F64, rgb: u32) -> Shape {
  form: Form = :hand(Hand { unit, length, width, tip_width })
  Shape { name: unit.name, importance: 9, form, fill: Color.hex(rgb) }
}

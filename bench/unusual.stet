// Times faces that are nothing like the catalog's, so that tuning for it can't slow them unnoticed.
import dials { AlwaysOn, Color, Dial, Face, Form, Glow, Hand, Ring, Shape, Ticks, Time, Unit }

fn main() {
  report("8 pixels a side", watch(8), 20_000)
  report("48 pixels a side", watch(48), 5_000)
  report("4096 pixels a side", watch(4096), 4)

  for side in [454, 4096] {
    var pilot = watch(side)
    pilot.shapes.push(hand(:hour24, 0.3 * F64(side), 0.01 * F64(side)))
    report("{side} pixels a side, with a 24-hour hand", pilot, 4)
  }

  var glowing = watch(454)
  glow = Glow { color: Color.hex(0x2ee6ff), radius: 300.0, strength: 0.8 }
  for edit shape in glowing.shapes { shape.glow = glow }
  report("glows over the whole screen", glowing, 100)

  var ticked = watch(454)
  ticked.shapes.insert(1, solid(:ticks(Ticks {
    count: 65_535,
    inner: 9.0,
    outer: 60.0,
    width: 0.1,
  })))

  report("65,535 ticks", ticked, 4)

  var crowded = watch(454)
  for at in 0..300 {
    crowded.shapes.push(hand(Unit.all[at % 3], 50.0 + F64(at) / 2.0, 2.0))
  }

  report("300 hands", crowded, 20)
}

fn report(name: Str, face: Face, repeats: Int) {
  dial = Dial(face)
  making = mean_time(repeats, at => Dial(face).frame(time(at)).lit_pixels())
  drawing = mean_time(repeats, at => Int(dial.frame(time(at)).pixels[0]))
  budget = face.width * face.height / 10
  deriving = mean_time(1 + repeats / 500, _ => AlwaysOn(face, budget).peak_lit_pixels catch _ { 0 })
  Console.print("{name}: first frame {making}, frame {drawing}, always-on {deriving}")

  protecting = mean_time(1 + repeats / 500, _ => {
    AlwaysOn(face, budget, drift: 16, resting: true).peak_lit_pixels catch _ { 0 }
  })

  protected = AlwaysOn(face, Int.max_value(), drift: 16, resting: true)
  showing = mean_time(repeats, at => Int(protected.frame(time(at)).pixels[0]))
  wear = mean_time(1, _ => protected.wear().longest_run)
  Console.print("  protected: always-on {protecting}, frame {showing}, wear {wear}")
}

// The answers are added up and printed, so that the work can't be left out.
fn mean_time(repeats: Int, work: fn(Int) -> Int) -> Text {
  start = Clock.monotonic()
  var sum = 0
  for at in 0..repeats { sum += work(at) }
  micros = (Clock.monotonic() - start).float_seconds() * 1.0e6 / F64(repeats)
  "{micros.to_fixed(2)} us ({sum})"
}

fn time(at: Int) -> Time {
  Time { hour: at * 5 % 24, minute: at * 7 % 60, second: at * 11 % 60 }
}

fn watch(side: Int) -> Face {
  radius = F64(side) / 2.0
  marks = Ticks { count: 12, inner: 0.7 * radius, outer: 0.9 * radius, width: 0.04 * radius }
  shapes: List<Shape> = [
    Shape { ..solid(:ring(Ring { radius: 0.0, width: 2.0 * radius })), fill: Color.hex(0x08203a) },
    solid(:ticks(marks)),
    hand(:hour, 0.5 * radius, 0.08 * radius),
    hand(:minute, 0.8 * radius, 0.06 * radius),
    hand(:second, 0.9 * radius, 0.02 * radius),
  ]

  Face { width: side, height: side, shapes }
}

fn hand(unit: Unit, length: F64, width: F64) -> Shape {
  Shape { ..solid(:hand(Hand { unit, length, width, tip_width: width / 2.0 })), importance: 9 }
}

fn solid(form: Form) -> Shape {
  Shape { name: "shape", importance: 1, form, fill: Color.hex(0xffffff) }
}

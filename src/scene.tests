import random { Rng }
import ../tests/helpers/checks { worst_difference }
import ../tests/helpers/random_faces
import ../tests/helpers/samples { white }
import ./design { Arc, Form, Glow, Hand, Outline, Point, Ring, Ticks, Time }
import ./dial { Dial }
import ./plain
import ./simplify
import ./formulas

test "a scene in a series is the same as one that's made afresh" (seed: u64) {
  var rng = random.new(seed)
  face = random_faces.face(edit rng, 150, 10)
  var series = Series(face)
  for pressure in 0..25 {
    plainer = simplify.simplified(face, pressure, 50)
    expect series.next(plainer) == Scene(plainer)
  }
}

// A shape that's about `size` from its own center to an edge which crosses the middle of the
// screen.
fn distant_edge(edit rng: Rng, size: F64, time: Time) -> Shape {
  var degrees = 360.0 * rng.float(), away = size
  width = 0.5 + 6.0 * rng.float()
  form: Form = match rng.below(5) {
    0 => :ring(Ring { radius: size, width })
    1 => :ring(Ring { radius: size / 2.0, width: size })
    2 => :arc(Arc { radius: size, width, start: degrees - 300.0 * rng.float(), sweep: 300.0 })
    3 => {
      (degrees, away) = (360.0 / 7.0 * F64(rng.below(7)), 2.0 * size)
      :ticks(Ticks { count: 7, inner: 0.0, outer: away, width, roundness: rng.float() })
    }
    else => {
      (degrees, away) = (6.0 * F64(time.minute) + 0.1 * F64(time.second), size / 2.0)
      :hand(Hand { unit: :minute, length: away, width: 0.0, tip_width: width })
    }
  }

  // A glow with no radius is the steepest there is, and each of these colors undoes the last.
  (under, over) = if rng.chance(0.5) { (black, white) } else { (white, black) }
  var shape = Shape { name: "edge", importance: 1, form }
  shape.center = Point {
    x: rng.float() - away * degrees.to_radians().sin(),
    y: rng.float() + away * degrees.to_radians().cos(),
  }

  if rng.chance(0.8) {
    shape.glow = Glow { color: white, radius: rng.float().powi(8) }
  }

  if rng.chance(0.5) { shape.fill = over }
  if rng.chance(0.5) {
    shape.outline = Outline { color: under, width: 1.5 * rng.float() }
  }

  if not shape.has_paint() { shape.fill = over }
  shape
}

test "a block that's only just painted in 32-bit floats is within one level" (seed: u64) {
  var rng = random.new(seed)
  time = Time { hour: 0, minute: rng.below(60), second: rng.below(60) }
  copies = [1, 1, 2, 3, 10][rng.below(5)]
  size = max_total_extent / F64(copies) - 25.0
  shapes = List.filled(copies, distant_edge(edit rng, size, time))
  face = Face { width: 48, height: 48, shapes }
  plan = Scene(face).plans[0]
  expect not plan.is_precise() and plan.total_extent > 0.95 * max_total_extent
  expect worst_difference(Dial(face).frame(time), plain.frame(face, time)) <= 1
}

// Pixels are rounded, so the last test misses an error that's grown to just under a level. This
// one checks the sum in the limit's comment, with the errors that the formulas really have.
test "32-bit distances at the limit are off by too little to move a pixel one level" (seed: u64) {
  most_error = 4.0 * max_total_extent / F64(1 << 24)
  expect 6.0 * 255.0 * most_error < 1.0

  var rng = random.new(seed)
  time = Time { hour: 0, minute: rng.below(60), second: rng.below(60) }
  shapes: List<Shape> = [distant_edge(edit rng, max_total_extent - 25.0, time)]
  layer = Scene(Face { width: 8, height: 8, shapes }).layers[0]
  for piece in layer.places {
    var place = copy piece
    if layer.unit is some(unit) { place.heading = formulas.hand_heading(unit, time) }
    for at, narrow in layer.formula.measure(place, -3.5, -3.5, 1.0) {
      exact = layer.formula.distance(place, F64(at % 8) - 3.5, F64(at / 8) - 3.5)
      expect exact.abs() > 8.0 or (F64(narrow) - exact).abs() <= most_error
    }
  }
}

// Measures how much of a hand's paint shows past its covers. A cover is a still shape that's
// painted over the hand, and is at least a pixel thick.
import ./design { Shape }
import ./formulas { Formula, Place }
import ./simplify { Brightness, Pressure }

// A cover takes nothing from paint that's this many pixels from it.
pub const clearance = 1.0

pub type Covers { all: List<Cover> }

// Its paint goes `depth` in from its edge.
data Cover { formula: Formula, places: List<Place>, depth: F64 }

// Finds the covers among some shapes, as those look under a pressure.
pub fn Covers.new(above: [Shape], pressure: Pressure, brightness: Brightness) -> Covers {
  Covers { all: above.filter_map(shape => as_cover(shape, pressure, brightness)) }
}

// Returns none for a shape that turns, is dropped, or is too thin to fill a pixel.
fn as_cover(shape: Shape, pressure: Pressure, brightness: Brightness) -> Cover? {
  if shape.form is :hand(_) { return none }

  kept = try simplify.simplified_shape(shape, pressure, brightness)
  depth = if kept.fill is none { kept.outline?.width else 0.0 } else { F64.infinity() }
  if min(kept.form.thickness(), 2.0 * depth) < 1.0 { return none }

  (formula, places) = formulas.pieces(kept)
  Cover { formula, places, depth }
}

// Keeps just the pieces that come within reach of a point.
pub fn Covers.near(self, point: (F64, F64), reach: F64) -> Covers {
  var near = List<Cover>()
  for Cover { formula, places, depth } in @all {
    kept = places.filter(place => formula.distance(place, point.0, point.1) < reach)
    if not kept.is_empty() { near.push(Cover { formula, places: kept, depth }) }
  }

  Covers { all: near }
}

pub fn Covers.lie_over(self, point: (F64, F64)) -> Bool { @gap(point) < 0.0 }

// How much of a pixel shows past the covers, at a point of some paint that ends `edge` from a
// hand's middle line.
pub fn Covers.uncovered_share(self, point: (F64, F64), edge: F64) -> F64 {
  // A soft edge shows until it's half a pixel under, but a hairline may fill just one pixel.
  fringe = if edge > 0.5 { 0.5 } else { 0.0 }
  open = ((@gap(point) + fringe) / (clearance + fringe)).clamp(0.0, 1.0)

  // Paint that barely sticks out fills just part of its pixel, and the cover's own soft edge then
  // leaves just part of that. Both parts are taken to be `open`.
  open.powi(2)
}

// How far a point is from the nearest paint of any cover. It's negative under the paint.
fn Covers.gap(self, point: (F64, F64)) -> F64 {
  var least = F64.infinity()
  for cover in @all {
    for place in cover.places {
      distance = cover.formula.distance(place, point.0, point.1)
      least = min(least, max(distance, -cover.depth - distance))
    }
  }

  least
}

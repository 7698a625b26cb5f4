// The distance from a point to the edge of a shape. It's negative inside the shape.
//
// Reordering or fusing the arithmetic here or in tiles.stet can move a pixel by a level, and so
// change what a face lights. The tests require exactly the pixels of tests/reference.
import ./design { Arc, Form, Hand, Point, Ring, Shape, Ticks, Time, Unit }
import ./grids { Block, Cell, Grid, grid_side, grid_size }

const columns: Grid<F32> = grid_of<F32>(at => at % grid_side)
const rows: Grid<F32> = grid_of<F32>(at => at / grid_side)
const lefts: Grid<F64> = grid_of<F64>(at => at % grid_side * grid_side)
const tops: Grid<F64> = grid_of<F64>(at => at / grid_side * grid_side)

fn grid_of<T: Float>(value_at: fn(Int) -> Int) -> Grid<T> {
  var grid = [T(0.0); grid_size]
  for at in 0..grid_size { grid[at] = T(value_at(at)) }
  grid
}

// A piece is a formula at a place, which moves it to (x, y) and turns it.
pub data Place { x: F64, y: F64, heading: Heading }

// Each formula is its own mirror image about its heading. So it's given how far a point is along
// the heading, and how far it is aside, which is never negative.
pub type Formula = taper(Taper) | band(Band) | bow(Bow) | bar(Bar)

// A bound on how far the formula's edge is from the piece's own (x, y).
pub fn Formula.extent(self) -> F64 {
  match self {
    :taper(taper) => taper.start.abs() + 2.0 * taper.span + taper.radius
    :band(band) => band.radius + band.half_width
    :bow(bow) => bow.radius + bow.half_width
    :bar(bar) => bar.half_length + bar.half_width + bar.corner
  }
}

pub data Heading { sine: F64, cosine: F64 }

pub fn Heading.new(degrees: F64) -> Heading {
  Heading { sine: degrees.to_radians().sin(), cosine: degrees.to_radians().cos() }
}

pub fn hand_heading(unit: Unit, time: Time) -> Heading {
  elapsed = ((time.hour * 60 + time.minute) * 60 + time.second) * 1000 + time.millisecond
  period = match unit {
    :hour => 12h.ms()
    :minute => 1h.ms()
    :second => 1m.ms()
    :hour24 => 24h.ms()
  }

  Heading(360.0 * F64(elapsed % period) / F64(period))
}

// The trail of a disc that moves `span` from `start`, while its radius falls at the rate `slope`.
// `slant` is how far the nearest disc falls back, for each pixel that a point is aside.
pub data Taper { start: F64, span: F64, radius: F64, slope: F64 = 0.0, slant: F64 = 0.0 }

inline fn Taper.distance<T: Float + Ordered>(self, along: T, aside: T) -> T {
  from_start = along - T(@start)
  nearest = limited(from_start - aside * T(@slant), T(0.0), T(@span))
  norm(from_start - nearest, aside) - (T(@radius) - nearest * T(@slope))
}

// A whole ring.
pub data Band { radius: F64, half_width: F64 }

inline fn Band.distance<T: Float + Ordered>(self, along: T, aside: T) -> T {
  (norm(along, aside) - T(@radius)).abs() - T(@half_width)
}

// The part of a ring from its heading to `end`, on both sides.
pub data Bow { radius: F64, half_width: F64, end: Heading }

inline fn Bow.distance<T: Float + Ordered>(self, along: T, aside: T) -> T {
  // Past the end, the curve shrinks to the point where it ends. That takes just one square root.
  is_past_end = aside * T(@end.cosine) >= along * T(@end.sine)
  ahead = if is_past_end { along - T(@radius * @end.cosine) } else { along }
  across = if is_past_end { aside - T(@radius * @end.sine) } else { aside }
  radius = if is_past_end { T(0.0) } else { T(@radius) }
  (norm(ahead, across) - radius).abs() - T(@half_width)
}

// A rectangle that's been grown by `corner` all round.
pub data Bar { half_length: F64, half_width: F64, corner: F64 }

inline fn Bar.distance<T: Float + Ordered>(self, along: T, aside: T) -> T {
  past_end = along.abs() - T(@half_length)
  past_side = aside - T(@half_width)
  outside = norm(larger(past_end, T(0.0)), larger(past_side, T(0.0)))
  outside + smaller(larger(past_end, past_side), T(0.0)) - T(@corner)
}

pub inline fn Formula.distance(self, place: Place, x: F64, y: F64) -> F64 {
  (along, aside) = place.local(x, y)
  match self {
    :taper(taper) => taper.distance(along, aside.abs())
    :band(band) => band.distance(along, aside.abs())
    :bow(bow) => bow.distance(along, aside.abs())
    :bar(bar) => bar.distance(along, aside.abs())
  }
}

// The piece's distance from each point of a grid. The grid's top left point is (x, y), and its
// points are `step` apart.
pub inline fn Formula.measure(self, place: Place, x: F64, y: F64, step: F32) -> Grid<F32> {
  @measure_grid(place, place.offsets(step), x, y, 0)
}

// The piece's distance from each pixel of one of a block's tiles.
pub spec fn Formula.on_tile<T: Float + Ordered>(
  self,
  place: Place,
  block: Block,
  cell: Cell,
) -> Grid<T> {
  @measure_grid(place, place.offsets(T(1.0)), block.x, block.y, cell)
}

// How far along and aside each point of a grid is from its first.
pub data Offsets<T: Float + Ordered> { alongs: Grid<T>, asides: Grid<T> }

pub inline fn Place.offsets<T: Float + Ordered>(self, step: T) -> Offsets<T> {
  (sine, cosine) = (T(@heading.sine) * step, T(@heading.cosine) * step)
  var alongs = [T(0.0); grid_size], asides = [T(0.0); grid_size]
  for at in 0..grid_size {
    alongs[at] = T(columns[at]) * sine - T(rows[at]) * cosine
    asides[at] = T(columns[at]) * cosine + T(rows[at]) * sine
  }

  Offsets { alongs, asides }
}

// Measures one of 8 by 8 grids that lie side by side in a square, whose top left point is (x, y).
pub inline fn Formula.measure_grid<T: Float + Ordered>(
  self,
  place: Place,
  offsets: Offsets<T>,
  x: F64,
  y: F64,
  grid: Cell,
) -> Grid<T> {
  (along, aside) = place.local(x + lefts[grid], y + tops[grid])
  match self {
    :taper(taper) => offsets.measure(T(along), T(aside), (a, b) => taper.distance(a, b))
    :band(band) => offsets.measure(T(along), T(aside), (a, b) => band.distance(a, b))
    :bow(bow) => offsets.measure(T(along), T(aside), (a, b) => bow.distance(a, b))
    :bar(bar) => offsets.measure(T(along), T(aside), (a, b) => bar.distance(a, b))
  }
}

inline fn Offsets.measure(self, along: T, aside: T, distance: fn(T, T) -> T) -> Grid<T> {
  var distances = [T(0.0); grid_size]
  for at in 0..grid_size {
    distances[at] = distance(along + @alongs[at], (aside + @asides[at]).abs())
  }

  distances
}

// Returns the point that's this far along the heading.
pub inline fn Place.ahead(self, along: F64) -> (F64, F64) {
  (@x + along * @heading.sine, @y - along * @heading.cosine)
}

// Returns how far a point is along the piece's heading, and how far it is to the right of it.
pub inline fn Place.local(self, x: F64, y: F64) -> (F64, F64) {
  (right, down) = (x - @x, y - @y)
  (right * @heading.sine - down * @heading.cosine, right * @heading.cosine + down * @heading.sine)
}

// `min`, `max` and `clamp` take care over NaNs, which can't arise here. These are one instruction.
pub inline fn smaller<T: Float + Ordered>(a: T, b: T) -> T {
  if a < b { a } else { b }
}

// The smaller of two distances, at each point.
pub inline fn nearer<T: Float + Ordered>(a: Grid<T>, b: Grid<T>) -> Grid<T> {
  var least = [T(0.0); grid_size]
  for at in 0..grid_size { least[at] = smaller(a[at], b[at]) }
  least
}

pub inline fn larger<T: Float + Ordered>(a: T, b: T) -> T {
  if a > b { a } else { b }
}

pub inline fn limited<T: Float + Ordered>(value: T, low: T, high: T) -> T {
  smaller(larger(value, low), high)
}

inline fn norm<T: Float + Ordered>(a: T, b: T) -> T { (a * a + b * b).sqrt() }

// Breaks a shape into pieces, which all have one formula. A hand points at twelve, until it's given
// a heading.
pub fn pieces(shape: Shape) -> (Formula, List<Place>) {
  claim never panics
  claim result.1.size <= u16.max_value()
  claim if shape.form is :hand(_) { result.0 is :taper(_) and result.1.size == 1 }

  match shape.form {
    :hand(hand) => (:taper(hand_taper(hand)), [turned(shape.center, 0.0)])
    :ring(ring) => (ring_formula(ring), [turned(shape.center, 0.0)])
    :arc(arc) => (arc_formula(arc), [turned(shape.center, middle_angle(arc))])
    :ticks(ticks) => tick_pieces(ticks, shape.center)
  }
}

fn turned(center: Point, degrees: F64) -> Place {
  Place { x: center.x, y: center.y, heading: Heading(degrees) }
}

fn hand_taper(hand: Hand) -> Taper {
  span = hand.tail + hand.length
  narrowing = (hand.width - hand.tip_width) / 2.0

  // On a stubby hand, one cap may hold the other.
  if narrowing >= span { return disc(-hand.tail, hand.width) }
  if -narrowing >= span { return disc(hand.length, hand.tip_width) }

  slope = narrowing / span
  slant = slope / (1.0 - slope * slope).sqrt()
  Taper { start: -hand.tail, span, radius: hand.width / 2.0, slope, slant }
}

fn disc(along: F64, diameter: F64) -> Taper {
  Taper { start: along, span: 0.0, radius: diameter / 2.0 }
}

fn ring_formula(ring: Ring) -> Formula {
  if ring.is_disc() { return :taper(disc(0.0, ring.diameter())) }
  :band(Band { radius: ring.radius, half_width: ring.width / 2.0 })
}

fn arc_formula(arc: Arc) -> Formula {
  :bow(Bow { radius: arc.radius, half_width: arc.width / 2.0, end: Heading(arc.sweep / 2.0) })
}

fn middle_angle(arc: Arc) -> F64 { arc.start.floor_mod(360.0) + arc.sweep / 2.0 }

fn tick_pieces(ticks: Ticks, center: Point) -> (Formula, List<Place>) {
  corner = ticks.roundness * Form.ticks(ticks).thickness() / 2.0
  half_length = (ticks.outer - ticks.inner) / 2.0
  bar = Bar { half_length: half_length - corner, half_width: ticks.width / 2.0 - corner, corner }
  middle = ticks.inner + half_length

  var places = List<Place>()
  for tick in 0..Int(ticks.count) {
    if ticks.omit_every > 0 and tick % ticks.omit_every == 0 { continue }

    heading = Heading(360.0 * F64(tick) / F64(ticks.count))
    (x, y) = (center.x + middle * heading.sine, center.y - middle * heading.cosine)
    places.push(Place { x, y, heading })
  }

  (:bar(bar), places)
}

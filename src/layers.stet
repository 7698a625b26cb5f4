// A shape that's been made ready to draw on a screen. A piece's distance from the middle of a
// block or a tile says whether it can show there, so most tiles paint few pieces or none.
import masks
import ./design { Hand, Shape, Unit }
import ./formulas { Band, Formula, Place, Taper, larger, smaller }
import ./grids { Block, Grid, Screen, block_side, grid_side, spread }

pub data Layer {
  formula: Formula,
  places: List<Place>,  // Ticks have a piece at each of these, and other shapes have just one.
  unit: Unit?,          // What it turns with, if it's a hand.

  // The shape changes only the pixels whose distance from it is between these two.
  nearest: F64,
  farthest: F64,

  // Pixels that are nearer than this become exactly the fill's color, if they were a whole one.
  solid_below: F64,

  // Where the pieces reach, in their order. A hand has every tile that it can turn to.
  reaches: List<Reach> = [],
}

// The tiles of a block that a piece reaches, and those of them that it fills with a solid color.
pub data Reach { block: u16, piece: u16, tiles: u64, solid: u64 }

// Says that a hand is one taper, and that each reach names one of the pieces and a real block.
pub spec fn Layer.is_valid(self, screen: Screen) -> Bool {
  (@unit is none or @is_one_taper()) and every reach in @reaches {
    reach.block < screen.block_count() and reach.piece < @places.size
  }
}

pub spec fn Layer.is_one_taper(self) -> Bool { @formula is :taper(_) and @places.size == 1 }

pub fn Layer.new(shape: Shape, screen: Screen) -> Layer {
  claim never panics
  claim result.is_valid(screen)

  (formula, places) = formulas.pieces(shape)
  unit: Unit? = if shape.form is :hand(hand) { hand.unit } else { none }
  farthest = max(0.5, shape.glow?.radius else 0.0)
  rim = shape.outline?.width else 0.0

  // Deep inside a hollow piece there's nothing to paint, unless it hides another piece's edge.
  is_empty_inside = shape.fill is none and places.size == 1
  nearest = if is_empty_inside { -(rim + farthest) } else { -F64.infinity() }

  // A glow under the fill can leave a rounding error in it.
  is_solid = shape.fill is not none and shape.glow is none and places.size == 1
  solid_below = if is_solid { -(rim + 0.5) } else { -F64.infinity() }
  var layer = Layer { formula, places, unit, nearest, farthest, solid_below }
  layer.reaches = if shape.form is :hand(hand) {
    Layer { ..layer, formula: swept_disc(hand), nearest: -F64.infinity() }.find_reaches(screen)
  } else {
    layer.find_reaches(screen)
  }

  layer
}

// All that a hand passes over, with a little to spare, so that rounding can't put it outside.
fn swept_disc(hand: Hand) -> Formula {
  radius = max(hand.length + hand.tip_width / 2.0, hand.tail + hand.width / 2.0)
  :band(Band { radius: 0.0, half_width: radius + 0.25 })
}

simd fn Layer.find_reaches(self, screen: Screen) -> List<Reach> {
  proved require @places.size <= u16.max_value()
  claim never panics
  claim every reach in result {
    reach.block < screen.block_count() and reach.piece < @places.size
  }

  var found = List<Reach>()
  margin = @formula.extent() + @farthest + spread(grid_side)
  solid_below = F32(@solid_below - spread(grid_side))
  for piece, place in @places {
    screen.each_block((place.x, place.x), (place.y, place.y), margin, block => {
      if not @may_reach(block, place) { return }

      distances = @tile_distances(block, place)
      tiles = block.on_screen & @within_reach(distances)
      if tiles == 0 { return }

      solid = tiles & masks.bitmask_x64(tile => distances[tile] < solid_below)
      found.push(Reach { block: u16(block.number), piece: u16(piece), tiles, solid })
    })
  }

  found
}

pub inline fn Layer.taper(self) -> Taper {
  :taper(taper) = @formula else panic("only a hand is asked for its taper")
  taper
}

// Visits each block that a hand might reach when it's at `place`, with the tiles that it does.
pub inline fn Layer.each_reach(self, screen: Screen, place: Place, visit: fn(Block, u64)) {
  Taper { start, span, radius, slope, .. } = @taper()
  margin = larger(radius, radius - span * slope) + @farthest + 1.0
  (tail, tip) = (place.ahead(start), place.ahead(start + span))
  xs = (smaller(tail.0, tip.0), larger(tail.0, tip.0))
  ys = (smaller(tail.1, tip.1), larger(tail.1, tip.1))
  screen.each_block(xs, ys, margin, block => {
    if @may_reach(block, place) {
      visit(block, block.on_screen & @within_reach(@tile_distances(block, place)))
    }
  })
}

inline fn Layer.may_reach(self, block: Block, place: Place) -> Bool {
  to_middle = F64(block_side - 1) / 2.0
  distance = @formula.distance(place, block.x + to_middle, block.y + to_middle)
  distance <= @farthest + spread(block_side)
}

inline fn Layer.within_reach(self, distances: Grid<F32>) -> u64 {
  (low, high) = (F32(@nearest - spread(grid_side)), F32(@farthest + spread(grid_side)))
  masks.bitmask_x64(tile => (low <= distances[tile]) & (distances[tile] <= high))
}

// The piece's distance from the middle of each tile.
inline fn Layer.tile_distances(self, block: Block, place: Place) -> Grid<F32> {
  to_middle = F64(grid_side - 1) / 2.0
  @formula.measure(place, block.x + to_middle, block.y + to_middle, F32(grid_side))
}

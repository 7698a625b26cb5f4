// Paints a block's tiles one coat at a time. Each coat is measured in one loop and painted in
// another, since the processor can't overlap the tiles of a loop that's long enough to do both.
import masks
import ./formulas { Formula, Place, smaller }
import ./grids { Block, Cell, Grid, each_cell, grid_size, has, rank }
import ./layers { Layer }
import ./picture
import ./poses { Pose }
import ./scene { Cover, Palette, Plan, Scene }
import ./tiles { Tile }

// Takes the tiles as they're finished.
pub trait Canvas {
  put(edit self, block: Block, cell: Cell, tile: Tile<F32>)

  // This is called each time that a hand has been measured on a tile, for other work to overlap.
  meanwhile(edit self)
}

// Room to work in, which is kept from one block of a scene to the next.
pub type Brush { scratch: Scratch<F32>, precise_scratch: Scratch<F64> }

data Scratch<T: Float + Ordered> {
  distances: List<Grid<T>> = [],   // A coat's distances, on each of its tiles.
  unfinished: List<Tile<T>> = [],  // The tiles that are waiting for another coat.
  above: List<u64> = [],           // For each coat, the tiles that a later one is painted on.
}

pub fn Brush.new() -> Brush {
  Brush { scratch: Scratch<F32> {}, precise_scratch: Scratch<F64> {} }
}

// Paints some of a block's tiles. Returns those that no coat reached, which the canvas isn't given.
pub inline fn Brush.paint<C: Canvas>(
  edit self,
  scene: Scene,
  plan: Plan,
  pose: Pose,
  tiles: u64,
  edit canvas: C,
) -> u64 {
  if plan.is_precise() {
    @precise_scratch.paint(scene.layers, scene.precise_palette, plan, pose, tiles, edit canvas)
  } else {
    @scratch.paint(scene.layers, scene.palette, plan, pose, tiles, edit canvas)
  }
}

simd fn Scratch.paint<T: Float + Ordered, C: Canvas>(
  edit self,
  layers: [Layer],
  palette: Palette<T>,
  plan: Plan,
  pose: Pose,
  tiles: u64,
  edit canvas: C,
) -> u64 {
  repainted = @look_ahead(plan, pose, tiles)
  @unfinished.grow_to(repainted.count_ones(), palette.grounds[0])
  var begun: u64 = 0
  for at, coat in plan.coats {
    wet = pose.wets(coat, plan.block) & tiles
    if wet == 0 { continue }

    layer = layers[coat.layer]
    @distances.grow_to(wet.count_ones(), [T(0.0); grid_size])
    edit distances = @distances[..]
    match coat.pieces {
      :hand(hand) =>
        measure_hand(layer, pose.places[hand], plan.block, wet, edit distances, edit canvas)
      :still(from, to) =>
        measure_still(layer, plan.covers[from..to], plan.block, wet, edit distances)
    }

    edit unfinished = @unfinished[..]
    (paint, above) = (palette.paints[coat.layer], @above[at])
    each_cell(wet, cell => {
      var tile = Tile<T>.black()
      if has(begun, cell) {
        tile.set(unfinished[rank(repainted, cell)])
      } else {
        tile.set(palette.grounds[plan.grounds[cell]])
      }

      tile.paint(paint, distances[rank(wet, cell)])
      if has(above, cell) {
        unfinished[rank(repainted, cell)].set(tile)
      } else {
        canvas.put(plan.block, cell, tile.narrowed())
      }
    })

    begun |= wet
  }

  tiles & ~begun
}

// Fills in `above`, and returns the tiles that will get more than one coat.
inline fn Scratch.look_ahead(edit self, plan: Plan, pose: Pose, tiles: u64) -> u64 {
  @above.grow_to(plan.coats.size, 0)
  var above: u64 = 0, repainted: u64 = 0
  for at, coat in reverse plan.coats {
    wet = pose.wets(coat, plan.block) & tiles
    @above[at] = above
    repainted |= wet & above
    above |= wet
  }

  repainted
}

// Sets a grid of `distances` for each of the wet tiles, in order.
inline fn measure_hand<T: Float + Ordered, C: Canvas>(
  layer: Layer,
  place: Place,
  block: Block,
  wet: u64,
  edit distances: [Grid<T>],
  edit canvas: C,
) {
  formula = Formula.taper(layer.taper())  // Naming the case leaves out the other formulas' code.
  formula.measure_each(place, T(1.0), wet, block.x, block.y, (cell, measured) => {
    edit kept = distances[rank(wet, cell)]
    for at in 0..grid_size { kept[at] = measured[at] }
    canvas.meanwhile()
  })
}

// A shape's pieces are measured together, so that it's painted once where they overlap.
simd fn measure_still<T: Float + Ordered>(
  layer: Layer,
  covers: [Cover],
  block: Block,
  wet: u64,
  edit distances: [Grid<T>],
) {
  proved require wet.count_ones() <= distances.size
  proved require every cover in covers { cover.piece < layer.places.size }
  claim never panics
  claim every cell in 0..grid_size {
    if has_bit(wet, cell) {
      identical(
        distances.get(count_ones(wet, cell)),
        picture.nearest<T>(layer, covers, block, cell, covers.size),
      )
    }
  }

  proof grids.ranks_are_distinct(wet)
  for slot in 0..wet.count_ones() {
    invariant every done in 0..slot { identical(distances[done], picture.far<T>()) }

    for at in 0..grid_size { distances[slot][at] = T.infinity() }
  }

  for done, cover in covers {
    invariant every cell in 0..grid_size {
      if has_bit(wet, cell) {
        identical(
          distances.get(count_ones(wet, cell)),
          picture.nearest<T>(layer, covers, block, cell, done),
        )
      }
    }

    (place, tiles) = (layer.places[cover.piece], cover.tiles & wet)
    if tiles != 0 {
      measure_piece(layer.formula, place, block, tiles, wet, edit distances)
    }
  }
}

// Lowers the distances on some of the wet tiles to those from a piece.
inline fn measure_piece<T: Float + Ordered>(
  formula: Formula,
  place: Place,
  block: Block,
  tiles: u64,
  wet: u64,
  edit distances: [Grid<T>],
) {
  proved require wet.count_ones() <= distances.size and tiles & ~wet == 0
  claim never panics
  claim are_lowered(distances, old distances, formula, place, block, tiles, wet, grid_size)

  proof grids.ranks_are_distinct(wet)
  formula.measure_each(place, T(1.0), tiles, block.x, block.y, (cell, measured) => {
    invariant are_lowered(distances, old distances, formula, place, block, tiles, wet, cell)

    prove has_bit(wet, cell)
    prove identical(measured, formula.on_tile<T>(place, block, cell))
    edit least = distances[rank(wet, cell)]
    spec was = least
    for at in 0..grid_size { least[at] = smaller(least[at], measured[at]) }
    prove identical(least, formulas.nearer(was, measured))
  })
}

spec fn are_lowered<T: Float + Ordered>(
  after: [Grid<T>],
  before: [Grid<T>],
  formula: Formula,
  place: Place,
  block: Block,
  tiles: u64,
  wet: u64,
  end: Int,
) -> Bool {
  after.size == before.size and wet.count_ones() <= after.size and every cell in 0..grid_size {
    slot = count_ones(wet, cell)
    if has_bit(wet, cell) and slot < after.size {
      identical(
        after[slot],
        if cell < end and has_bit(tiles, cell) {
          formulas.nearer(before[slot], formula.on_tile<T>(place, block, cell))
        } else {
          before[slot]
        },
      )
    }
  }
}

// This is all the tiles of a screen 512 pixels a side. A larger one repaints any that don't fit.
const max_baked_tiles = 4096

// Paints what lies under the hands into the ground, so that each frame needn't paint it again.
// It's kept unrounded, so the pixels come out the same.
pub fn bake(edit scene: Scene) {
  var narrow = 0, precise = 0, end = 0
  while end < scene.plans.size and narrow + precise < max_baked_tiles {
    var tiles: u64 = 0
    scene.plans[end].each_under_hands((_, under) => { tiles |= under })
    if scene.plans[end].is_precise() {
      precise += tiles.count_ones()
    } else {
      narrow += tiles.count_ones()
    }

    end += 1
  }

  scene.palette.grounds.reserve_exact(narrow)
  scene.precise_palette.grounds.reserve_exact(precise)
  var brush = Brush()
  for edit plan in scene.plans[..end] {
    if plan.is_precise() {
      brush.precise_scratch.bake(scene.layers, edit scene.precise_palette, edit plan)
    } else {
      brush.scratch.bake(scene.layers, edit scene.palette, edit plan)
    }
  }
}

simd fn Scratch.bake(edit self, layers: [Layer], edit palette: Palette<T>, edit plan: Plan) {
  var baked: u64 = 0, under_hands = List<(Int, u64)>()
  plan.each_under_hands((at, tiles) => under_hands.push((at, tiles)))
  for (position, wet) in under_hands {
    edit coat = plan.coats[position]
    :still(from, to) = coat.pieces else continue
    @distances.grow_to(wet.count_ones(), [T(0.0); grid_size])
    layer = layers[coat.layer]
    measure_still(layer, plan.covers[from..to], plan.block, wet, edit @distances)
    each_cell(wet, cell => {
      // A tile that the shape just misses needs no ground of its own.
      distances = @distances[rank(wet, cell)]
      if masks.bitmask_x64(at => distances[at] < T(layer.farthest)) == 0 { return }

      if not has(baked, cell) {
        baked |= u64(1) << cell
        plan.grounds[cell] = palette.add_ground(palette.grounds[plan.grounds[cell]])
      }

      edit ground = palette.grounds[plan.grounds[cell]]
      ground.paint(palette.paints[coat.layer], distances)
    })

    coat.tiles &= ~wet
  }

  plan.coats.retain(coat => coat.tiles != 0)
}

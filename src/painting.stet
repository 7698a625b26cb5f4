// Paints a block's tiles one coat at a time. Each coat is measured in one loop and painted in
// another, since the processor can't overlap the tiles of a loop that's long enough to do both.
part proofs/painting

import masks
import ./formulas { Formula, Place, smaller }
import ./grids { Block, Cell, Cells, Grid, grid_size, has, rank }
import ./layers { Layer }
import ./picture { is_dry }
import ./poses { Pose }
import ./scene { Coat, Palette, Patch, Plan, Scene, black_ground, too_many_grounds }
import ./tiles { Paint, Tile }

// Takes the tiles as they're finished.
pub trait Canvas {
  // Says that the canvas is what it was before, with the tiles that are done put in it.
  spec shows(self, progress: Progress<Self>) -> Bool

  put(edit self, block: Block, cell: Cell, tile: Tile<F32>, progress: ProofOnly<Progress<Self>>)
    proved require @shows(progress) and progress.is_waiting_for(block, cell, tile)
    claim never panics
    claim @shows(progress.with_tiles(u64(1) << cell))

  // This is called each time that a hand has been measured on a tile, for other work to overlap.
  meanwhile(edit self, progress: ProofOnly<Progress<Self>>)
    proved require @shows(progress)
    claim never panics
    claim @shows(progress)
}

// How far a canvas has got with a block. Only proofs keep this.
pub spec data Progress<C> { before: C, block: Block, tiles: List<Tile<F32>>, done: u64 = 0 }

pub spec fn start_of<C>(canvas: C, scene: Scene, plan: Plan, pose: Pose) -> Progress<C> {
  Progress { before: canvas, block: plan.block, tiles: picture.tiles_of(scene, plan, pose) }
}

pub spec fn Progress.is_waiting_for(self, block: Block, cell: Cell, tile: Tile<F32>) -> Bool {
  identical(@block, block)
    and has_bit(block.on_screen, cell)
    and not has_bit(@done, cell)
    and identical(@tiles.get(cell), tile)
}

pub spec fn Progress.with_tiles(self, cells: u64) -> Progress<C> {
  Progress { ..self, done: @done | cells }
}

// Room to work in, which is kept from one block of a scene to the next.
pub type Brush { scratch: Scratch<F32>, precise_scratch: Scratch<F64> }

data Scratch<T: Float + Ordered> {
  distances: List<Grid<T>> = [],   // A coat's distances, on each of its tiles.
  unfinished: List<Tile<T>> = [],  // The tiles that are waiting for another coat.
  above: List<u64> = [],           // For each coat, the tiles that a later one is painted on.
}

pub fn Brush.new() -> Brush {
  Brush { scratch: Scratch<F32> {}, precise_scratch: Scratch<F64> {} }
}

// Paints some of a block's tiles. Returns those that no coat reached, which the canvas isn't given.
pub inline fn Brush.paint<C: Canvas>(
  edit self,
  scene: Scene,
  plan: Plan,
  pose: Pose,
  tiles: u64,
  edit canvas: C,
) -> u64 {
  spec start = start_of(old canvas, scene, plan, pose)

  proved require scene.is_valid() and scene.can_paint(plan) and pose.fits(scene)
  proved require tiles & ~plan.block.on_screen == 0 and canvas.shows(start)
  claim never panics
  claim are_bare(result, plan, pose, tiles)
  claim canvas.shows(start.with_tiles(tiles & ~result))

  if plan.is_precise() {
    @precise_scratch.paint(scene.layers, scene.precise_palette, plan, pose, tiles, edit canvas)
  } else {
    @scratch.paint(scene.layers, scene.palette, plan, pose, tiles, edit canvas)
  }
}

// Says that `bare` has just those of the tiles that no coat is painted on.
pub spec fn are_bare(bare: u64, plan: Plan, pose: Pose, tiles: u64) -> Bool {
  every cell in 0..grid_size {
    has_bit(bare, cell) == (has_bit(tiles, cell) and is_dry(plan, pose, cell, 0, plan.coats.size))
  }
}

simd fn Scratch.paint<T: Float + Ordered, C: Canvas>(
  edit self,
  layers: [Layer],
  palette: Palette<T>,
  plan: Plan,
  pose: Pose,
  tiles: u64,
  edit canvas: C,
) -> u64 {
  spec start = Progress {
    before: old canvas,
    block: plan.block,
    tiles: picture.tiles_in(layers, palette, plan, pose),
  }

  proved require palette.is_valid(layers) and pose.has_block(plan.block)
  proved require plan.is_valid(layers, pose.places.size, palette.grounds.size)
  proved require tiles & ~plan.block.on_screen == 0 and canvas.shows(start)
  claim never panics
  claim are_bare(result, plan, pose, tiles)
  claim canvas.shows(start.with_tiles(tiles & ~result))

  repainted = look_ahead(plan, pose, tiles, edit @above)
  @unfinished.grow_to(repainted.count_ones(), palette.grounds[0])
  var begun: u64 = 0
  spec var done: u64 = 0
  for at, coat in plan.coats {
    invariant canvas.shows(start.with_tiles(done))
    invariant repainted.count_ones() <= @unfinished.size
    invariant has_reached(at, plan, pose, tiles, begun, done, repainted)
    invariant are_kept(@unfinished, at, layers, palette, plan, pose, begun & ~done, repainted)

    wet = pose.tiles_for(coat, plan.block) & tiles
    stage = Stage { wet, begun, above: @above[at], repainted }
    proof takes_a_step(at, plan, pose, tiles, done, stage)
    if wet == 0 { continue }

    spec progress = start.with_tiles(done)
    @distances.grow_to(wet.count_ones(), [T(0.0); grid_size])
    measure(layers, plan, pose, coat, wet, edit @distances, edit canvas, proof_only(progress))
    spec unfinished = @unfinished
    proof coat_is_painted(
      at, layers, palette, plan, pose, tiles, done, stage, @distances, unfinished,
    )
    paint = palette.paints[coat.layer]
    stage.paint(
      palette,
      plan,
      paint,
      @distances,
      edit @unfinished,
      edit canvas,
      proof_only(progress),
    )
    proof stage_keeps_tiles(
      at, layers, palette, plan, pose, tiles, done, stage, @distances, unfinished, @unfinished,
    )
    begun |= wet
    spec done |= wet & ~stage.above
  }

  prove tiles & ~(tiles & ~begun) == done
  tiles & ~begun
}

// Sets the tiles that are `above` each coat, and returns those that will get more than one.
inline fn look_ahead(plan: Plan, pose: Pose, tiles: u64, edit above: List<u64>) -> u64 {
  proved require pose.has_block(plan.block)
  proved require every coat in plan.coats {
    if coat.pieces is :hand(hand) { hand < pose.places.size }
  }

  claim never panics
  claim above.size >= plan.coats.size
  claim every at in 0..plan.coats.size { is_above(above[at], at, plan, pose, tiles, result) }

  above.grow_to(plan.coats.size, 0)
  var later: u64 = 0, repainted: u64 = 0
  for at, coat in reverse plan.coats {
    invariant are_wet_from(later, at, plan, pose, tiles)
    invariant every done in at..plan.coats.size {
      is_above(above[done], done, plan, pose, tiles, repainted)
    }

    wet = pose.tiles_for(coat, plan.block) & tiles
    above[at] = later
    repainted |= wet & later
    later |= wet
  }

  repainted
}

// The tiles that get a coat, those that have had an earlier one, those that will get a later one,
// and all that get more than one. Each of the last has a place in `unfinished`, in order.
data Stage { wet: u64, begun: u64, above: u64, repainted: u64 }

inline fn Stage.paint<T: Float + Ordered, C: Canvas>(
  self,
  palette: Palette<T>,
  plan: Plan,
  paint: Paint<T>,
  distances: [Grid<T>],
  edit unfinished: [Tile<T>],
  edit canvas: C,
  progress: ProofOnly<Progress<C>>,
) {
  proved require @wet.count_ones() <= distances.size and @repainted.count_ones() <= unfinished.size
  proved require @wet & (@begun | @above) & ~@repainted == 0
  proved require every cell in 0..grid_size { plan.grounds[cell] < palette.grounds.size }
  proved require canvas.shows(progress)
  proved require every cell in 0..grid_size {
    if has_bit(@wet, cell) and not has_bit(@above, cell) {
      progress.is_waiting_for(
        plan.block,
        cell,
        @painted(palette, plan, paint, distances, unfinished, cell).narrowed(),
      )
    }
  }

  claim never panics
  claim canvas.shows(progress.with_tiles(@wet & ~@above))
  claim @keeps(unfinished, old unfinished, palette, plan, paint, distances, @wet)

  proof grids.ranks_are_distinct(@wet)
  proof grids.ranks_are_distinct(@repainted)

  // A tile of 64-bit floats doesn't fit in registers, so one made in the loop is cleared each time.
  var tile = Tile<T>.black()
  spec var seen: u64 = 0
  for cell in Cells(@wet) {
    invariant _rest.has_seen(seen, @wet) and canvas.shows(progress.with_tiles(seen & ~@above))
    invariant @keeps(unfinished, old unfinished, palette, plan, paint, distances, seen)

    prove has_bit(@wet, cell) and count_ones(@wet, cell) < distances.size
    prove if has_bit(@begun, cell) or has_bit(@above, cell) {
      has_bit(@repainted, cell) and count_ones(@repainted, cell) < unfinished.size
    }

    spec so_far = progress.with_tiles(seen & ~@above)
    if has(@begun, cell) {
      tile.set(unfinished[rank(@repainted, cell)])
    } else {
      tile.set(palette.grounds[plan.grounds[cell]])
    }

    tile.paint(paint, distances[rank(@wet, cell)])
    prove identical(tile, @painted(palette, plan, paint, distances, old unfinished, cell))
    if has(@above, cell) {
      unfinished[rank(@repainted, cell)].set(tile)
    } else {
      canvas.put(plan.block, cell, tile.narrowed(), proof_only(so_far))
    }

    proof one_more_is_seen(progress, seen, @above, cell)
    spec seen |= u64(1) << cell
  }
}

// Sets a grid of `distances` for each of the wet tiles, in order.
inline fn measure<T: Float + Ordered, C: Canvas>(
  layers: [Layer],
  plan: Plan,
  pose: Pose,
  coat: Coat,
  wet: u64,
  edit distances: [Grid<T>],
  edit canvas: C,
  progress: ProofOnly<Progress<C>>,
) {
  proved require coat.is_valid(layers, pose.places.size, plan.patches)
  proved require wet.count_ones() <= distances.size and canvas.shows(progress)
  claim never panics
  claim canvas.shows(progress)
  claim are_measured(distances, layers, plan, pose, coat, wet, wet)

  layer = layers[coat.layer]
  match coat.pieces {
    :hand(hand) => {
      proof grids.ranks_are_distinct(wet)
      formula = Formula.taper(layer.taper())  // Naming the case leaves out the others' code.
      (place, block) = (pose.places[hand], plan.block)
      offsets = place.offsets(T(1.0))
      spec var seen: u64 = 0
      for cell in Cells(wet) {
        invariant _rest.has_seen(seen, wet) and canvas.shows(progress)
        invariant are_measured(distances, layers, plan, pose, coat, wet, seen)

        measured = formula.measure_grid(place, offsets, block.x, block.y, cell)
        prove identical(measured, picture.distances<T>(layers, plan, pose, coat, cell))
        edit kept = distances[rank(wet, cell)]
        for at in 0..grid_size { kept[at] = measured[at] }
        prove identical(kept, measured)
        canvas.meanwhile(progress)
        spec seen |= u64(1) << cell
      }
    }
    :still(from, to) =>
      measure_still(layer, plan.patches[from..to], plan.block, wet, edit distances)
  }
}

// A shape's pieces are measured together, so that it's painted once where they overlap.
simd fn measure_still<T: Float + Ordered>(
  layer: Layer,
  patches: [Patch],
  block: Block,
  wet: u64,
  edit distances: [Grid<T>],
) {
  proved require wet.count_ones() <= distances.size
  proved require every patch in patches { patch.piece < layer.places.size }
  claim never panics
  claim every cell in 0..grid_size {
    if has_bit(wet, cell) {
      identical(
        distances.get(count_ones(wet, cell)),
        picture.nearest<T>(layer, patches, block, cell, patches.size),
      )
    }
  }

  proof grids.ranks_are_distinct(wet)
  for slot in 0..wet.count_ones() {
    invariant every done in 0..slot { identical(distances[done], picture.far<T>()) }

    for at in 0..grid_size { distances[slot][at] = T.infinity() }
  }

  for done, patch in patches {
    invariant every cell in 0..grid_size {
      if has_bit(wet, cell) {
        identical(
          distances.get(count_ones(wet, cell)),
          picture.nearest<T>(layer, patches, block, cell, done),
        )
      }
    }

    (place, tiles) = (layer.places[patch.piece], patch.tiles & wet)
    if tiles != 0 {
      measure_piece(layer.formula, place, block, tiles, wet, edit distances)
    }
  }
}

// Lowers the distances on some of the wet tiles to those from a piece.
inline fn measure_piece<T: Float + Ordered>(
  formula: Formula,
  place: Place,
  block: Block,
  tiles: u64,
  wet: u64,
  edit distances: [Grid<T>],
) {
  proved require wet.count_ones() <= distances.size and tiles & ~wet == 0
  claim never panics
  claim are_lowered(distances, old distances, formula, place, block, tiles, wet)

  proof grids.ranks_are_distinct(wet)
  offsets = place.offsets(T(1.0))
  spec var seen: u64 = 0
  for cell in Cells(tiles) {
    invariant _rest.has_seen(seen, tiles)
    invariant are_lowered(distances, old distances, formula, place, block, seen, wet)

    prove has_bit(wet, cell)
    measured = formula.measure_grid(place, offsets, block.x, block.y, cell)
    edit least = distances[rank(wet, cell)]
    spec was = least
    for at in 0..grid_size { least[at] = smaller(least[at], measured[at]) }
    prove identical(least, formulas.nearer(was, measured))
    spec seen |= u64(1) << cell
  }
}

// This is all the tiles of a screen 512 pixels a side. A larger one repaints any that don't fit.
const max_baked_tiles = 4096

// Paints what lies under the hands into the ground, so that each frame needn't paint it again.
// It's kept unrounded, so the pixels come out the same.
pub fn baked(take unbaked: Scene) -> Scene {
  proved require unbaked.is_valid()
  claim never panics except [too_many_grounds]
  claim result.is_valid() and result.screen == unbaked.screen

  var scene = unbaked
  var narrow = 0, precise = 0, end = 0
  while end < scene.plans.size and narrow + precise < max_baked_tiles {
    var tiles: u64 = 0
    scene.plans[end].each_under_hands((_, under) => { tiles |= under })
    if scene.plans[end].is_precise() {
      precise += tiles.count_ones()
    } else {
      narrow += tiles.count_ones()
    }

    end += 1
  }

  scene.palette.grounds.reserve_exact(narrow)
  scene.precise_palette.grounds.reserve_exact(precise)
  var brush = Brush()
  hands: ProofOnly<Int> = proof_only(scene.hands.size)
  for number in 0..end {
    invariant scene.is_valid() and end <= scene.plans.size

    edit plan = scene.plans[number]
    if plan.is_precise() {
      brush.precise_scratch.bake(scene.layers, hands, edit scene.precise_palette, edit plan)
    } else {
      brush.scratch.bake(scene.layers, hands, edit scene.palette, edit plan)
    }
  }

  scene
}

simd fn Scratch.bake(
  edit self,
  layers: [Layer],
  hands: ProofOnly<Int>,
  edit palette: Palette<T>,
  edit plan: Plan,
) {
  proved require palette.is_valid(layers) and plan.is_valid(layers, hands, palette.grounds.size)
  claim never panics except [too_many_grounds]
  claim palette.is_valid(layers) and plan.is_valid(layers, hands, palette.grounds.size)
  claim palette.grounds.size >= old palette.grounds.size
  claim identical(plan.block, old plan.block)
    and identical(plan.total_extent, old plan.total_extent)

  var baked: u64 = 0, under_hands = List<(Int, u64)>()
  plan.each_under_hands((at, tiles) => under_hands.push((at, tiles)))
  for (position, wet) in under_hands {
    invariant every under in under_hands { 0 <= under.0 < plan.coats.size }

    coat = plan.coats[position]
    :still(from, to) = coat.pieces else continue
    @distances.grow_to(wet.count_ones(), [T(0.0); grid_size])
    layer = layers[coat.layer]
    measure_still(layer, plan.patches[from..to], plan.block, wet, edit @distances)
    for cell in Cells(wet) {
      invariant _rest.left & ~wet == 0
      invariant is_baking(layers, hands, palette, plan, baked)
        and palette.grounds.size >= old palette.grounds.size

      // A tile that the shape just misses needs no ground of its own.
      distances = @distances[rank(wet, cell)]
      if masks.bitmask_x64(at => distances[at] < T(layer.farthest)) == 0 { continue }

      if not has(baked, cell) {
        baked |= u64(1) << cell
        plan.grounds[cell] = palette.add_ground(palette.grounds[plan.grounds[cell]])
      }

      edit ground = palette.grounds[plan.grounds[cell]]
      ground.paint(palette.paints[coat.layer], distances)
    }

    plan.coats[position].tiles &= ~wet
  }

  plan.coats.retain(coat => coat.tiles != 0)
}

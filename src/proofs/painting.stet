part of painting

// Says that `cells` has those of the tiles that get a coat from `at` on.
spec fn are_wet_from(cells: u64, at: Int, plan: Plan, pose: Pose, tiles: u64) -> Bool {
  every cell in 0..grid_size {
    has_bit(cells, cell)
      == (has_bit(tiles, cell) and not is_dry(plan, pose, cell, at, plan.coats.size))
  }
}

spec fn is_above(above: u64, at: Int, plan: Plan, pose: Pose, tiles: u64, repainted: u64) -> Bool {
  are_wet_from(above, at + 1, plan, pose, tiles)
    and plan.coats.get(at) is some(coat)
    and pose.wet(coat, plan.block.number) & above & ~repainted == 0
}

// Says which tiles have been begun, and which are done, when the coats before `at` are painted.
spec fn has_reached(
  at: Int,
  plan: Plan,
  pose: Pose,
  tiles: u64,
  begun: u64,
  done: u64,
  repainted: u64,
) -> Bool {
  every cell in 0..grid_size {
    has_bit(begun, cell) == (has_bit(tiles, cell) and not is_dry(plan, pose, cell, 0, at))
      and has_bit(done, cell)
        == (has_bit(begun, cell) and is_dry(plan, pose, cell, at, plan.coats.size))
      and (if has_bit(begun, cell) and not has_bit(done, cell) { has_bit(repainted, cell) })
  }
}

// Says that each tile that's waiting has had the coats before `at`.
spec fn are_kept<T: Float + Ordered>(
  unfinished: [Tile<T>],
  at: Int,
  layers: [Layer],
  palette: Palette<T>,
  plan: Plan,
  pose: Pose,
  waiting: u64,
  repainted: u64,
) -> Bool {
  every cell in 0..grid_size {
    if has_bit(waiting, cell) {
      identical(
        unfinished.get(count_ones(repainted, cell)),
        picture.coated(layers, palette, plan, pose, cell, at),
      )
    }
  }
}

// Says that the wet tiles that are `seen` have their distances from a coat.
spec fn are_measured<T: Float + Ordered>(
  distances: [Grid<T>],
  layers: [Layer],
  plan: Plan,
  pose: Pose,
  coat: Coat,
  wet: u64,
  seen: u64,
) -> Bool {
  wet.count_ones() <= distances.size and every cell in 0..grid_size {
    if has_bit(seen, cell) {
      identical(
        distances.get(count_ones(wet, cell)),
        picture.distances<T>(layers, plan, pose, coat, cell),
      )
    }
  }
}

// What a stage makes of one of its wet tiles.
spec fn Stage.painted<T: Float + Ordered>(
  self,
  palette: Palette<T>,
  plan: Plan,
  paint: Paint<T>,
  distances: [Grid<T>],
  unfinished: [Tile<T>],
  cell: Cell,
) -> Tile<T> {
  ground = picture.ground(palette, plan, cell)
  under = if has_bit(@begun, cell) {
    unfinished.get(count_ones(@repainted, cell)) else ground
  } else {
    ground
  }

  under.painted(paint, distances.get(count_ones(@wet, cell)) else picture.far<T>())
}

// Says that the tiles that are `seen` and need another coat have been kept with this one on.
spec fn Stage.keeps<T: Float + Ordered>(
  self,
  after: [Tile<T>],
  before: [Tile<T>],
  palette: Palette<T>,
  plan: Plan,
  paint: Paint<T>,
  distances: [Grid<T>],
  seen: u64,
) -> Bool {
  after.size == before.size and every cell in 0..grid_size {
    slot = count_ones(@repainted, cell)
    if has_bit(@repainted, cell) and slot < after.size {
      identical(
        after[slot],
        if has_bit(seen, cell) and has_bit(@above, cell) {
          @painted(palette, plan, paint, distances, before, cell)
        } else {
          before[slot]
        },
      )
    }
  }
}

// Says that a stage is the one for the coat at `at`.
spec fn Stage.is_at(self, at: Int, plan: Plan, pose: Pose, tiles: u64, done: u64) -> Bool {
  plan.coats.get(at) is some(coat)
    and @wet == pose.wet(coat, plan.block.number) & tiles
    and is_above(@above, at, plan, pose, tiles, @repainted)
    and has_reached(at, plan, pose, tiles, @begun, done, @repainted)
}

proof fn takes_a_step(at: Int, plan: Plan, pose: Pose, tiles: u64, done: u64, stage: Stage) {
  require stage.is_at(at, plan, pose, tiles, done)
  claim has_reached(
    at + 1,
    plan,
    pose,
    tiles,
    stage.begun | stage.wet,
    done | (stage.wet & ~stage.above),
    stage.repainted,
  )
  claim stage.wet & (stage.begun | stage.above) & ~stage.repainted == 0
  claim stage.wet & done == 0
}

// A stage gives each wet tile the picture's next coat, and one with nothing above it is finished.
proof fn coat_is_painted<T: Float + Ordered>(
  at: Int,
  layers: [Layer],
  palette: Palette<T>,
  plan: Plan,
  pose: Pose,
  tiles: u64,
  done: u64,
  stage: Stage,
  distances: [Grid<T>],
  unfinished: [Tile<T>],
) {
  require 0 <= at < plan.coats.size, plan.coats[at].layer < palette.paints.size
  require stage.is_at(at, plan, pose, tiles, done)
  require are_kept(
    unfinished,
    at,
    layers,
    palette,
    plan,
    pose,
    stage.begun & ~done,
    stage.repainted,
  )
  require are_measured(distances, layers, plan, pose, plan.coats[at], stage.wet, stage.wet)
  claim every cell in 0..grid_size {
    tile = stage.painted(
      palette,
      plan,
      palette.paints[plan.coats[at].layer],
      distances,
      unfinished,
      cell,
    )
    if has_bit(stage.wet, cell) {
      identical(tile, picture.coated(layers, palette, plan, pose, cell, at + 1))
        and (has_bit(stage.above, cell)
          or identical(tile, picture.coated(layers, palette, plan, pose, cell, plan.coats.size)))
    }
  } by {
    picture.dry_coats_change_nothing(layers, palette, plan, pose, cell, 0, at)
    picture.dry_coats_change_nothing(layers, palette, plan, pose, cell, at + 1, plan.coats.size)
  }
}

// Says that the distances on `tiles` have been lowered to a piece's, and the others left alone.
spec fn are_lowered<T: Float + Ordered>(
  after: [Grid<T>],
  before: [Grid<T>],
  formula: Formula,
  place: Place,
  block: Block,
  tiles: u64,
  wet: u64,
) -> Bool {
  after.size == before.size and wet.count_ones() <= after.size and every cell in 0..grid_size {
    slot = count_ones(wet, cell)
    if has_bit(wet, cell) and slot < after.size {
      identical(
        after[slot],
        if has_bit(tiles, cell) {
          formulas.nearer(before[slot], formula.on_tile<T>(place, block, cell))
        } else {
          before[slot]
        },
      )
    }
  }
}

proof fn stage_keeps_tiles<T: Float + Ordered>(
  at: Int,
  layers: [Layer],
  palette: Palette<T>,
  plan: Plan,
  pose: Pose,
  tiles: u64,
  done: u64,
  stage: Stage,
  distances: [Grid<T>],
  before: [Tile<T>],
  after: [Tile<T>],
) {
  require 0 <= at < plan.coats.size, plan.coats[at].layer < palette.paints.size
  require stage.is_at(at, plan, pose, tiles, done), stage.repainted.count_ones() <= after.size
  require are_kept(before, at, layers, palette, plan, pose, stage.begun & ~done, stage.repainted)
  require are_measured(distances, layers, plan, pose, plan.coats[at], stage.wet, stage.wet)
  require stage.keeps(
    after,
    before,
    palette,
    plan,
    palette.paints[plan.coats[at].layer],
    distances,
    stage.wet,
  )
  claim are_kept(
    after,
    at + 1,
    layers,
    palette,
    plan,
    pose,
    (stage.begun | stage.wet) & ~(done | (stage.wet & ~stage.above)),
    stage.repainted,
  )

  takes_a_step(at, plan, pose, tiles, done, stage)
  coat_is_painted(at, layers, palette, plan, pose, tiles, done, stage, distances, before)
  grids.ranks_are_distinct(stage.repainted)
}

// Baking never paints on the black ground, since a tile that's baked has one of its own.
spec fn is_baking<T: Float + Ordered>(
  layers: [Layer],
  hands: Int,
  palette: Palette<T>,
  plan: Plan,
  baked: u64,
) -> Bool {
  palette.is_valid(layers)
    and plan.is_valid(layers, hands, palette.grounds.size)
    and every cell in 0..grid_size {
      if has_bit(baked, cell) { plan.grounds[cell] != black_ground }
    }
}

proof fn one_more_is_seen<C>(progress: Progress<C>, seen: u64, above: u64, cell: Cell) {
  spec before = progress.with_tiles(seen & ~above)
  spec after = progress.with_tiles((seen | (u64(1) << cell)) & ~above)

  claim identical(
    after,
    if has_bit(above, cell) { before } else { before.with_tiles(u64(1) << cell) },
  )

  prove (seen | (u64(1) << cell)) & ~above
    == if has_bit(above, cell) { seen & ~above } else { (seen & ~above) | (u64(1) << cell) } by bits
}

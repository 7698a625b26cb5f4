part of counting

// After a cycle, every hand is back where it was.
pub proof fn poses_come_round(scene: Scene, minute: Minute) {
  require scene.is_valid()
  claim identical(
    Pose.at(scene, time_of(minute)),
    Pose.at(scene, time_of(in_first_cycle(scene, minute))),
  )
}

// Which pixels a tile lights if it's done, or else which it lit before.
spec fn mask_so_far(progress: Progress<Tally>, cell: Cell) -> u64 {
  if has_bit(progress.done, cell) and progress.tiles.get(cell) is some(tile) {
    tile.lit()
  } else {
    progress.before.mask(progress.block.number, cell)
  }
}

// How many more pixels a tile shows than it did before.
spec fn gain(progress: Progress<Tally>, cell: Int) -> Int {
  if not (0 <= cell < grid_size) { return 0 }

  Progress { before, block, .. } = progress
  picture.count_shown(mask_so_far(progress, cell), before.view, before.screen, block, cell)
    - picture.count_shown(before.mask(block.number, cell), before.view, before.screen, block, cell)
}

spec fn Tally.mask(self, number: Int, cell: Cell) -> u64 {
  if @tiles.get(number) is some(masks) { masks[cell] } else { 0 }
}

spec fn total_gain(progress: Progress<Tally>) -> Int {
  range_list(0, grid_size).sum(cell => gain(progress, cell))
}

spec fn Tally.is_for(self, scene: Scene) -> Bool {
  @screen == scene.screen and @tiles.size == scene.plans.size
}

// Says that the first blocks of a picture have been counted, and no others.
spec fn Tally.has_counted(self, scene: Scene, pose: Pose, blocks: Int) -> Bool {
  @is_for(scene)
    and @total == picture.lit_in_blocks(scene, pose, @view, blocks)
    and every number in 0..@tiles.size {
      every cell in 0..grid_size {
        @mask(number, cell)
          == if number < blocks { picture.mask_at(scene, pose, number, cell) } else { 0 }
      }
    }
}

// Says that the first blocks have been counted again, with more hands.
spec fn Tally.has_recounted(self, scene: Scene, fewer: Pose, pose: Pose, blocks: Int) -> Bool {
  rest = picture.lit(scene, fewer, @view) - picture.lit_in_blocks(scene, fewer, @view, blocks)
  @is_for(scene)
    and @total == picture.lit_in_blocks(scene, pose, @view, blocks) + rest
    and every number in 0..@tiles.size {
      every cell in 0..grid_size {
        @mask(number, cell) == picture.mask_at(
          scene,
          if number < blocks and not @is_trial { pose } else { fewer },
          number,
          cell,
        )
      }
    }
}

proof fn nothing_is_gained(progress: Progress<Tally>) {
  spec tally = progress.before

  require progress.done == 0, tally.total.abs() <= 1 << 40
  require tally.screen.has_block(progress.block), progress.block.number < tally.tiles.size

  claim tally.shows(progress)
}

proof fn gain_is_limited(progress: Progress<Tally>) {
  claim total_gain(progress).abs() <= 256 * grid_size
}

proof fn gain_is_added(progress: Progress<Tally>, cell: Cell) {
  spec next = progress.with_tiles(u64(1) << cell)

  require not has_bit(progress.done, cell)

  claim total_gain(next) == total_gain(progress) + gain(next, cell)
  claim has_bit(next.done, cell) and gain(progress, cell) == 0
  claim every other in 0..grid_size { other == cell or gain(next, other) == gain(progress, other) }

  sum_differs_at(
    range_list(0, grid_size),
    cell,
    each => gain(next, each),
    each => gain(progress, each),
  )
}

// A tile that lights the same pixels as it did needn't be put.
proof fn unchanged_tile_is_shown(tally: Tally, progress: Progress<Tally>, cell: Cell) {
  require tally.shows(progress), not has_bit(progress.done, cell)
  require progress.tiles.get(cell) is some(tile)
    and tile.lit() == progress.before.mask(progress.block.number, cell)
  claim tally.shows(progress.with_tiles(u64(1) << cell))

  gain_is_added(progress, cell)
}

proof fn block_is_counted(
  tally: Tally,
  progress: Progress<Tally>,
  scene: Scene,
  plan: Plan,
  pose: Pose,
) {
  spec number = plan.block.number

  require scene.is_valid(), scene.has_plan(plan), identical(progress.block, plan.block)
  require identical(progress.tiles, picture.tiles_of(scene, plan, pose))
  require every cell in 0..grid_size {
    has_bit(progress.done, cell) == has_bit(plan.block.on_screen, cell)
  }

  require progress.before.has_counted(scene, pose, number),
    not progress.before.is_trial,
    tally.shows(progress)

  claim tally.has_counted(scene, pose, number + 1) and not tally.is_trial
  claim tally.view == progress.before.view

  prove every cell in 0..grid_size {
    gain(progress, cell) == picture.lit_in_tile(scene, pose, tally.view, number, cell)
  }

  prove total_gain(progress) == picture.lit_in_block(scene, pose, tally.view, number)
}

proof fn block_is_recounted(
  tally: Tally,
  progress: Progress<Tally>,
  scene: Scene,
  plan: Plan,
  fewer: Pose,
  pose: Pose,
) {
  spec number = plan.block.number

  require scene.is_valid(), scene.has_plan(plan), identical(progress.block, plan.block)
  require identical(progress.tiles, picture.tiles_of(scene, plan, pose))
  require progress.done & ~plan.block.on_screen == 0
  require picture.differ_only_in(progress.done, scene, plan, pose, fewer)
  require progress.before.has_recounted(scene, fewer, pose, number), tally.shows(progress)

  claim tally.has_recounted(scene, fewer, pose, number + 1)
    and tally.is_trial == progress.before.is_trial
    and tally.view == progress.before.view

  prove every cell in 0..grid_size {
    mask_so_far(progress, cell) == picture.mask_at(scene, pose, number, cell)
  }

  prove every cell in 0..grid_size {
    gain(progress, cell)
      == picture.lit_in_tile(scene, pose, tally.view, number, cell)
        - picture.lit_in_tile(scene, fewer, tally.view, number, cell)
  }

  prove total_gain(progress)
    == picture.lit_in_block(scene, pose, tally.view, number)
      - picture.lit_in_block(scene, fewer, tally.view, number)
}

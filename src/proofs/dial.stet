part of dial

// Says that a backdrop is the first rows of a scene's picture, without its hands.
spec fn has_rows(still: Backdrop, scene: Scene, rows: Int) -> Bool {
  width = scene.screen.width
  still.size() == (width * rows).round_up(backdrop.group_pixels) and every y in 0..rows {
    every x in 0..width {
      still.pixel(y * width + x) == picture.color(scene, Pose.without_hands(), x, y)
    }
  }
}

// What a pixel will be when the rest of the still picture has been unpacked.
spec fn Drawing.color(self, x: Int, y: Int) -> u32 {
  @pixels.get(y * @width + x) else @still.pixel(y * @width + x)
}

spec fn Drawing.is_valid(self) -> Bool {
  @pixels.size % backdrop.group_pixels == 0
    and @pixels.size <= @still.size()
    and @still.size() == (@width * @height).round_up(backdrop.group_pixels)
}

// What a pixel is, once the tiles that are done have been put over it.
spec fn overlaid<C>(under: u32, progress: Progress<C>, x: Int, y: Int) -> u32 {
  (across, down) = (x - progress.block.left, y - progress.block.top)
  if not (0 <= across < block_side and 0 <= down < block_side) { return under }

  cell = grids.cell_at(across / grid_side, down / grid_side)
  if not has_bit(progress.done, cell) { return under }

  tile = progress.tiles.get(cell) else return under
  tile.pixels()[grids.cell_at(across, down)]
}

spec fn Drawing.looks_like(self, other: Drawing) -> Bool {
  @width == other.width
    and @height == other.height
    and identical(@still, other.still)
    and every y in 0..@height {
      every x in 0..@width { @color(x, y) == other.color(x, y) }
    }
}

// Says that the first blocks have their hands, and that the others are still without them.
spec fn Drawing.has_blocks(self, scene: Scene, pose: Pose, count: Int) -> Bool {
  @is_valid()
    and @width == scene.screen.width
    and @height == scene.screen.height
    and every y in 0..@height {
      every x in 0..@width {
        shown = if scene.screen.number_at(x, y) < count { pose } else { Pose.without_hands() }
        @color(x, y) == picture.color(scene, shown, x, y)
      }
    }
}

spec fn Band.color(self, x: Int, y: Int) -> u32 { @pixels.get(y * @width + x) else 0 }

// Says that a band has the first blocks of a row.
spec fn Band.has_blocks(self, scene: Scene, row: Int, count: Int) -> Bool {
  @width == scene.screen.width
    and @height == min(block_side, scene.screen.height - row * block_side)
    and @height * @width <= @pixels.size
    and every y in 0..@height {
      every x in 0..@width {
        if x / block_side < count {
          @color(x, y) == picture.color(scene, Pose.without_hands(), x, row * block_side + y)
        }
      }
    }
}

// Says that part of a tile has been written at (left, top), and that nothing else has changed.
spec fn is_stored(
  after: [u32],
  before: [u32],
  tile: Pixels,
  left: Int,
  top: Int,
  width: Side,
  across: Int,
  down: Int,
) -> Bool {
  after.size == before.size and every y in 0..4096 {
    every x in 0..width {
      if left <= x < left + across and top <= y < top + down {
        after.get(y * width + x) == tile[grids.cell_at(x - left, y - top)]
      } else {
        after.get(y * width + x) == before.get(y * width + x)
      }
    }
  }
}

// One more tile that's done changes just that tile's pixels.
proof fn one_more_is_overlaid<C>(
  under: u32,
  progress: Progress<C>,
  cell: Cell,
  tile: Tile<F32>,
  x: Int,
  y: Int,
) {
  spec left = progress.block.left_of(cell)
  spec top = progress.block.top_of(cell)

  require identical(progress.tiles.get(cell), tile)

  claim overlaid(under, progress.with_tiles(u64(1) << cell), x, y)
    == if left <= x < left + grid_side and top <= y < top + grid_side {
      tile.pixels()[grids.cell_at(x - left, y - top)]
    } else {
      overlaid(under, progress, x, y)
    }
}

proof fn tile_is_drawn(
  after: Drawing,
  before: Drawing,
  progress: Progress<Drawing>,
  cell: Cell,
  tile: Tile<F32>,
) {
  spec left = progress.block.left_of(cell)
  spec top = progress.block.top_of(cell)

  require before.shows(progress), identical(progress.tiles.get(cell), tile)
  require after.width == before.width,
    after.height == before.height,
    identical(after.still, before.still)
  require is_stored(
    after.pixels,
    before.pixels,
    tile.pixels(),
    left,
    top,
    after.width,
    min(grid_side, after.width - left),
    min(grid_side, after.height - top),
  )

  claim after.shows(progress.with_tiles(u64(1) << cell))

  prove every y in 0..after.height {
    every x in 0..after.width {
      after.color(x, y)
        == overlaid(progress.before.color(x, y), progress.with_tiles(u64(1) << cell), x, y)
    }
  } by {
    one_more_is_overlaid(progress.before.color(x, y), progress, cell, tile, x, y)
  }
}

proof fn tile_is_in_band(
  after: Band,
  before: Band,
  progress: Progress<Band>,
  cell: Cell,
  tile: Tile<F32>,
) {
  spec left = progress.block.left_of(cell)
  spec top = progress.block.top_of(cell) - progress.block.top

  require before.shows(progress), identical(progress.tiles.get(cell), tile)
  require after.width == before.width, after.height == before.height
  require is_stored(
    after.pixels,
    before.pixels,
    tile.pixels(),
    left,
    top,
    after.width,
    min(grid_side, after.width - left),
    min(grid_side, after.height - top),
  )

  claim after.shows(progress.with_tiles(u64(1) << cell))

  prove every y in 0..after.height {
    every x in 0..after.width {
      after.color(x, y) == overlaid(
        progress.before.color(x, y),
        progress.with_tiles(u64(1) << cell),
        x,
        progress.block.top + y,
      )
    }
  } by {
    one_more_is_overlaid(
      progress.before.color(x, y),
      progress,
      cell,
      tile,
      x,
      progress.block.top + y,
    )
  }
}

// Where a block's tiles are the picture's, so are its pixels.
proof fn overlaid_is_color<C>(
  under: u32,
  progress: Progress<C>,
  scene: Scene,
  plan: Plan,
  pose: Pose,
  x: Int,
  y: Int,
) {
  require scene.is_valid(), scene.has_plan(plan), identical(progress.block, plan.block)
  require identical(progress.tiles, picture.tiles_of(scene, plan, pose))
  require 0 <= x < scene.screen.width, 0 <= y < scene.screen.height
  claim overlaid(under, progress, x, y)
    == if scene.screen.number_at(x, y) == plan.block.number
        and has_bit(progress.done, grids.tile_at(x, y)) {
          picture.color(scene, pose, x, y)
        } else {
          under
        }

  grids.pixel_is_in_one_block(scene.screen, plan.block, x, y)
}

proof fn block_is_drawn(
  drawing: Drawing,
  progress: Progress<Drawing>,
  scene: Scene,
  plan: Plan,
  pose: Pose,
) {
  require scene.is_valid(), scene.has_plan(plan), identical(progress.block, plan.block)
  require identical(progress.tiles, picture.tiles_of(scene, plan, pose))
  require progress.before.has_blocks(scene, pose, plan.block.number), drawing.shows(progress)
  require picture.differ_only_in(progress.done, scene, plan, pose, Pose.without_hands())
  claim drawing.has_blocks(scene, pose, plan.block.number + 1)

  prove every y in 0..drawing.height {
    every x in 0..drawing.width {
      shown = if scene.screen.number_at(x, y) <= plan.block.number {
        pose
      } else {
        Pose.without_hands()
      }

      drawing.color(x, y) == picture.color(scene, shown, x, y)
    }
  } by {
    overlaid_is_color(progress.before.color(x, y), progress, scene, plan, pose, x, y)
    grids.pixel_is_in_one_block(scene.screen, plan.block, x, y)
  }
}

proof fn drawing_is_finished(drawing: Drawing, scene: Scene, pose: Pose) {
  require drawing.has_blocks(scene, pose, scene.screen.block_count())
  require drawing.pixels.size == drawing.still.size()
  claim every y in 0..drawing.height {
    every x in 0..drawing.width {
      y * drawing.width + x < drawing.width * drawing.height
        and drawing.pixels.get(y * drawing.width + x) == picture.color(scene, pose, x, y)
    }
  } by {
    grids.pixel_has_a_block(scene.screen, x, y)
  }
}

proof fn block_is_in_band(
  band: Band,
  progress: Progress<Band>,
  scene: Scene,
  plan: Plan,
  column: Int,
  row: Int,
) {
  require scene.is_valid(), scene.has_plan(plan), identical(progress.block, plan.block)
  require plan.block.left == column * block_side, plan.block.top == row * block_side
  require progress.done == plan.block.on_screen, progress.tiles.size == grid_size
  require every cell in 0..grid_size {
    if has_bit(plan.block.on_screen, cell) {
      identical(progress.tiles[cell], picture.tiles_of(scene, plan, Pose.without_hands())[cell])
    }
  }

  require progress.before.has_blocks(scene, row, column), band.shows(progress)
  claim band.has_blocks(scene, row, column + 1)

  prove every y in 0..band.height {
    every x in 0..band.width {
      if x / block_side <= column {
        band.color(x, y) == picture.color(scene, Pose.without_hands(), x, row * block_side + y)
      }
    }
  } by {
    grids.pixel_is_in_one_block(scene.screen, plan.block, x, row * block_side + y)
  }
}

proof fn row_is_packed(after: Backdrop, before: Backdrop, band: Band, scene: Scene, row: Int) {
  spec width = scene.screen.width
  spec top = row * block_side

  require 0 <= row < scene.screen.blocks_down(), has_rows(before, scene, top)
  require band.has_blocks(scene, row, scene.screen.blocks_across())
  require after.size() == before.size() + (band.height * width).round_up(backdrop.group_pixels)
  require after.extends(before, band.pixels[..band.height * width])

  claim has_rows(after, scene, top + band.height)
}

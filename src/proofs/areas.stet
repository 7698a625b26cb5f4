part of picture

// A frame goes by rows of pixels, and `lit` by blocks and tiles. They both add up to the lit area.
pub proof fn frame_is_counted(frame: Frame, scene: Scene, pose: Pose) {
  require scene.is_valid(), is_frame(frame, scene, pose)
  claim frame.pixels.count(pixel => pixel != 0) == lit(scene, pose)

  screen = scene.screen
  (right, bottom) = (screen.blocks_across() * block_side, screen.blocks_down() * block_side)
  rows_add_up(frame, scene, pose, right, screen.height)
  rows_off_screen_are_unlit(scene, pose, right, bottom)
  prove every row in 0..screen.blocks_down() {
    every column in 0..screen.blocks_across() {
      lit_in_block(scene, pose, row * screen.blocks_across() + column)
        == square(scene, pose, column * block_side, row * block_side, block_side)
    }
  } by {
    tiles_add_up(scene, pose, column, row)
  }

  squares_add_up(
    scene,
    pose,
    0,
    0,
    block_side,
    screen.blocks_across(),
    screen.blocks_down(),
    range_list(0, scene.plans.size).map(number => lit_in_block(scene, pose, number)),
  )
  blocks_add_up(scene, pose, scene.plans.size)
}

spec fn is_lit(scene: Scene, pose: Pose, x: Int, y: Int) -> Bool {
  opaque

  x < scene.screen.width and y < scene.screen.height and color(scene, pose, x, y) != 0
}

spec fn line(scene: Scene, pose: Pose, left: Int, right: Int, y: Int) -> Int {
  decreases max(right - left, 0)

  if right <= left {
    0
  } else {
    line(scene, pose, left, right - 1, y) + Int(is_lit(scene, pose, right - 1, y))
  }
}

spec fn area(scene: Scene, pose: Pose, left: Int, right: Int, top: Int, bottom: Int) -> Int {
  decreases max(bottom - top, 0)

  if bottom <= top {
    0
  } else {
    area(scene, pose, left, right, top, bottom - 1) + line(scene, pose, left, right, bottom - 1)
  }
}

spec fn square(scene: Scene, pose: Pose, left: Int, top: Int, side: Int) -> Int {
  area(scene, pose, left, left + side, top, top + side)
}

proof fn line_splits(scene: Scene, pose: Pose, left: Int, middle: Int, right: Int, y: Int) {
  require left <= middle <= right
  decreases right - middle
  claim line(scene, pose, left, right, y)
    == line(scene, pose, left, middle, y) + line(scene, pose, middle, right, y)

  if middle < right { line_splits(scene, pose, left, middle, right - 1, y) }
}

proof fn area_splits_across(
  scene: Scene,
  pose: Pose,
  left: Int,
  middle: Int,
  right: Int,
  top: Int,
  bottom: Int,
) {
  require left <= middle <= right, top <= bottom
  decreases bottom - top
  claim area(scene, pose, left, right, top, bottom)
    == area(scene, pose, left, middle, top, bottom) + area(scene, pose, middle, right, top, bottom)

  if top < bottom {
    area_splits_across(scene, pose, left, middle, right, top, bottom - 1)
    line_splits(scene, pose, left, middle, right, bottom - 1)
  }
}

proof fn area_splits_down(
  scene: Scene,
  pose: Pose,
  left: Int,
  right: Int,
  top: Int,
  middle: Int,
  bottom: Int,
) {
  require top <= middle <= bottom
  decreases bottom - middle
  claim area(scene, pose, left, right, top, bottom)
    == area(scene, pose, left, right, top, middle) + area(scene, pose, left, right, middle, bottom)

  if middle < bottom {
    area_splits_down(scene, pose, left, right, top, middle, bottom - 1)
  }
}

// Squares that are numbered row by row add up to the rectangle that they fill.
proof fn squares_add_up(
  scene: Scene,
  pose: Pose,
  left: Int,
  top: Int,
  side: Int,
  across: Int,
  down: Int,
  counts: [Int],
) {
  require side > 0, across >= 0, down >= 0, down * across <= counts.size
  require every row in 0..down {
    every column in 0..across {
      counts[row * across + column]
        == square(scene, pose, left + column * side, top + row * side, side)
    }
  }

  decreases down
  claim counts[..down * across].sum()
    == area(scene, pose, left, left + across * side, top, top + down * side)

  if down > 0 {
    row = down - 1
    squares_add_up(scene, pose, left, top, side, across, row, counts)
    row_of_squares_adds_up(scene, pose, left, top + row * side, side, row * across, across, counts)
    area_splits_down(
      scene,
      pose,
      left,
      left + across * side,
      top,
      top + row * side,
      top + down * side,
    )
  }
}

proof fn row_of_squares_adds_up(
  scene: Scene,
  pose: Pose,
  left: Int,
  top: Int,
  side: Int,
  first: Int,
  count: Int,
  counts: [Int],
) {
  require side > 0, first >= 0, count >= 0, first + count <= counts.size
  require every column in 0..count {
    counts[first + column] == square(scene, pose, left + column * side, top, side)
  }

  decreases count
  claim counts[..first + count].sum()
    == counts[..first].sum() + area(scene, pose, left, left + count * side, top, top + side)

  if count > 0 {
    row_of_squares_adds_up(scene, pose, left, top, side, first, count - 1, counts)
    area_splits_across(
      scene,
      pose,
      left,
      left + (count - 1) * side,
      left + count * side,
      top,
      top + side,
    )
  } else {
    area_splits_across(scene, pose, left, left, left, top, top + side)
  }
}

proof fn pixels_add_up(scene: Scene, pose: Pose, plan: Plan, cell: Cell) {
  spec (left, top) = (plan.block.left_of(cell), plan.block.top_of(cell))

  require scene.is_valid(), scene.has_plan(plan)

  claim lit_at(scene, pose, plan.block.number, cell) == square(scene, pose, left, top, grid_side)

  (screen, block, tile) = (scene.screen, plan.block, tiles_of(scene, plan, pose)[cell])
  prove every row in 0..grid_side {
    every column in 0..grid_side {
      Int(is_lit_in_tile(screen, block, cell, tile, row * grid_side + column))
        == square(scene, pose, left + column, top + row, 1)
    }
  } by {
    pixel_is_in_tile(scene, pose, plan, cell, column, row)
  }

  squares_add_up(
    scene,
    pose,
    left,
    top,
    1,
    grid_side,
    grid_side,
    range_list(0, grid_size).map(at => Int(is_lit_in_tile(screen, block, cell, tile, at))),
  )
}

proof fn pixel_is_in_tile(scene: Scene, pose: Pose, plan: Plan, cell: Cell, column: Int, row: Int) {
  spec (x, y) = (plan.block.left_of(cell) + column, plan.block.top_of(cell) + row)
  spec tile = tiles_of(scene, plan, pose)[cell]

  require scene.is_valid(), scene.has_plan(plan), 0 <= column < grid_side, 0 <= row < grid_side

  claim Int(is_lit_in_tile(scene.screen, plan.block, cell, tile, row * grid_side + column))
    == square(scene, pose, x, y, 1)

  prove square(scene, pose, x, y, 1) == Int(is_lit(scene, pose, x, y))
}

proof fn tiles_add_up(scene: Scene, pose: Pose, column: Int, row: Int) {
  spec number = row * scene.screen.blocks_across() + column
  spec (left, top) = (column * block_side, row * block_side)

  require scene.is_valid(),
    0 <= column < scene.screen.blocks_across(),
    0 <= row < scene.screen.blocks_down()

  claim lit_in_block(scene, pose, number) == square(scene, pose, left, top, block_side)

  plan = scene.plans[number]
  grids.block_is_placed(scene.screen, plan.block, column, row)
  prove every down in 0..grid_side {
    every across in 0..grid_side {
      lit_at(scene, pose, number, down * grid_side + across)
        == square(scene, pose, left + across * grid_side, top + down * grid_side, grid_side)
    }
  } by {
    pixels_add_up(scene, pose, plan, down * grid_side + across)
  }

  squares_add_up(
    scene,
    pose,
    left,
    top,
    grid_side,
    grid_side,
    grid_side,
    range_list(0, grid_size).map(cell => lit_at(scene, pose, number, cell)),
  )
}

proof fn blocks_add_up(scene: Scene, pose: Pose, count: Int) {
  require count >= 0
  claim lit_in_blocks(scene, pose, count)
    == range_list(0, count).sum(number => lit_in_block(scene, pose, number))

  if count > 0 { blocks_add_up(scene, pose, count - 1) }
}

proof fn rows_add_up(frame: Frame, scene: Scene, pose: Pose, right: Int, rows: Int) {
  require is_frame(frame, scene, pose), right >= frame.width, 0 <= rows <= frame.height
  decreases rows
  claim frame.pixels[..rows * frame.width].count(pixel => pixel != 0)
    == area(scene, pose, 0, right, 0, rows)

  if rows > 0 {
    rows_add_up(frame, scene, pose, right, rows - 1)
    row_adds_up(frame, scene, pose, right, rows - 1)
  }
}

proof fn row_adds_up(frame: Frame, scene: Scene, pose: Pose, right: Int, y: Int) {
  spec start = y * frame.width

  require is_frame(frame, scene, pose), right >= 0, 0 <= y < frame.height
  decreases right

  claim frame.pixels[..start + min(right, frame.width)].count(pixel => pixel != 0)
    == frame.pixels[..start].count(pixel => pixel != 0) + line(scene, pose, 0, right, y)

  if right > 0 {
    x = right - 1
    row_adds_up(frame, scene, pose, x, y)
  }
}

proof fn rows_off_screen_are_unlit(scene: Scene, pose: Pose, right: Int, bottom: Int) {
  require bottom >= scene.screen.height
  decreases bottom
  claim area(scene, pose, 0, right, 0, bottom)
    == area(scene, pose, 0, right, 0, scene.screen.height)

  if bottom > scene.screen.height { rows_off_screen_are_unlit(scene, pose, right, bottom - 1) }
}

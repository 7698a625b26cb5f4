part of picture

// A frame goes by rows of pixels, and `lit` by blocks and tiles. They both add up to the lit area.
pub proof fn frame_is_counted(frame: Frame, scene: Scene, pose: Pose, view: View) {
  require scene.is_valid(), is_shown_frame(frame, scene, pose, view)
  claim frame.pixels.count(pixel => pixel != 0) == lit(scene, pose, view)

  screen = scene.screen
  (right, bottom) = (screen.blocks_across() * block_side, screen.blocks_down() * block_side)
  rows_add_up(frame, scene, pose, view, screen.height)
  margins_are_unlit(
    scene,
    pose,
    view,
    -view.right,
    screen.width - view.right,
    -view.down,
    screen.height - view.down,
  )
  margins_are_unlit(scene, pose, view, 0, right, 0, bottom)
  prove every row in 0..screen.blocks_down() {
    every column in 0..screen.blocks_across() {
      lit_in_block(scene, pose, view, row * screen.blocks_across() + column)
        == square(scene, pose, view, column * block_side, row * block_side, block_side)
    }
  } by {
    tiles_add_up(scene, pose, view, column, row)
  }

  squares_add_up(
    scene,
    pose,
    view,
    0,
    0,
    block_side,
    screen.blocks_across(),
    screen.blocks_down(),
    range_list(0, scene.plans.size).map(number => lit_in_block(scene, pose, view, number)),
  )
  blocks_add_up(scene, pose, view, scene.plans.size)
}

spec fn is_lit(scene: Scene, pose: Pose, view: View, x: Int, y: Int) -> Bool {
  opaque

  view.shows(scene.screen, x, y) and color(scene, pose, x, y) != 0
}

spec fn line(scene: Scene, pose: Pose, view: View, left: Int, right: Int, y: Int) -> Int {
  decreases max(right - left, 0)

  if right <= left {
    0
  } else {
    line(scene, pose, view, left, right - 1, y) + Int(is_lit(scene, pose, view, right - 1, y))
  }
}

spec fn area(
  scene: Scene,
  pose: Pose,
  view: View,
  left: Int,
  right: Int,
  top: Int,
  bottom: Int,
) -> Int {
  decreases max(bottom - top, 0)

  if bottom <= top {
    0
  } else {
    area(scene, pose, view, left, right, top, bottom - 1)
      + line(scene, pose, view, left, right, bottom - 1)
  }
}

spec fn square(scene: Scene, pose: Pose, view: View, left: Int, top: Int, side: Int) -> Int {
  area(scene, pose, view, left, left + side, top, top + side)
}

proof fn line_splits(
  scene: Scene,
  pose: Pose,
  view: View,
  left: Int,
  middle: Int,
  right: Int,
  y: Int,
) {
  require left <= middle <= right
  decreases right - middle
  claim line(scene, pose, view, left, right, y)
    == line(scene, pose, view, left, middle, y) + line(scene, pose, view, middle, right, y)

  if middle < right { line_splits(scene, pose, view, left, middle, right - 1, y) }
}

proof fn area_splits_across(
  scene: Scene,
  pose: Pose,
  view: View,
  left: Int,
  middle: Int,
  right: Int,
  top: Int,
  bottom: Int,
) {
  require left <= middle <= right, top <= bottom
  decreases bottom - top
  claim area(scene, pose, view, left, right, top, bottom)
    == area(scene, pose, view, left, middle, top, bottom)
      + area(scene, pose, view, middle, right, top, bottom)

  if top < bottom {
    area_splits_across(scene, pose, view, left, middle, right, top, bottom - 1)
    line_splits(scene, pose, view, left, middle, right, bottom - 1)
  }
}

proof fn area_splits_down(
  scene: Scene,
  pose: Pose,
  view: View,
  left: Int,
  right: Int,
  top: Int,
  middle: Int,
  bottom: Int,
) {
  require top <= middle <= bottom
  decreases bottom - middle
  claim area(scene, pose, view, left, right, top, bottom)
    == area(scene, pose, view, left, right, top, middle)
      + area(scene, pose, view, left, right, middle, bottom)

  if middle < bottom {
    area_splits_down(scene, pose, view, left, right, top, middle, bottom - 1)
  }
}

// Squares that are numbered row by row add up to the rectangle that they fill.
proof fn squares_add_up(
  scene: Scene,
  pose: Pose,
  view: View,
  left: Int,
  top: Int,
  side: Int,
  across: Int,
  down: Int,
  counts: [Int],
) {
  require side > 0, across >= 0, down >= 0, down * across <= counts.size
  require every row in 0..down {
    every column in 0..across {
      counts[row * across + column]
        == square(scene, pose, view, left + column * side, top + row * side, side)
    }
  }

  decreases down
  claim counts[..down * across].sum()
    == area(scene, pose, view, left, left + across * side, top, top + down * side)

  if down > 0 {
    row = down - 1
    squares_add_up(scene, pose, view, left, top, side, across, row, counts)
    row_of_squares_adds_up(
      scene,
      pose,
      view,
      left,
      top + row * side,
      side,
      row * across,
      across,
      counts,
    )
    area_splits_down(
      scene,
      pose,
      view,
      left,
      left + across * side,
      top,
      top + row * side,
      top + down * side,
    )
  }
}

proof fn row_of_squares_adds_up(
  scene: Scene,
  pose: Pose,
  view: View,
  left: Int,
  top: Int,
  side: Int,
  first: Int,
  count: Int,
  counts: [Int],
) {
  require side > 0, first >= 0, count >= 0, first + count <= counts.size
  require every column in 0..count {
    counts[first + column] == square(scene, pose, view, left + column * side, top, side)
  }

  decreases count
  claim counts[..first + count].sum()
    == counts[..first].sum() + area(scene, pose, view, left, left + count * side, top, top + side)

  if count > 0 {
    row_of_squares_adds_up(scene, pose, view, left, top, side, first, count - 1, counts)
    area_splits_across(
      scene,
      pose,
      view,
      left,
      left + (count - 1) * side,
      left + count * side,
      top,
      top + side,
    )
  } else {
    area_splits_across(scene, pose, view, left, left, left, top, top + side)
  }
}

proof fn pixels_add_up(scene: Scene, pose: Pose, view: View, plan: Plan, cell: Cell) {
  spec (left, top) = (plan.block.left_of(cell), plan.block.top_of(cell))

  require scene.is_valid(), scene.has_plan(plan)

  claim lit_in_tile(scene, pose, view, plan.block.number, cell)
    == square(scene, pose, view, left, top, grid_side)

  (screen, block, mask) = (scene.screen, plan.block, mask_at(scene, pose, plan.block.number, cell))
  prove every row in 0..grid_side {
    every column in 0..grid_side {
      Int(is_shown(mask, view, screen, block, cell, row * grid_side + column))
        == square(scene, pose, view, left + column, top + row, 1)
    }
  } by {
    pixel_is_in_tile(scene, pose, view, plan, cell, column, row)
  }

  squares_add_up(
    scene,
    pose,
    view,
    left,
    top,
    1,
    grid_side,
    grid_side,
    range_list(0, grid_size).map(at => Int(is_shown(mask, view, screen, block, cell, at))),
  )
}

proof fn pixel_is_in_tile(
  scene: Scene,
  pose: Pose,
  view: View,
  plan: Plan,
  cell: Cell,
  column: Int,
  row: Int,
) {
  spec (x, y) = (plan.block.left_of(cell) + column, plan.block.top_of(cell) + row)
  spec mask = mask_at(scene, pose, plan.block.number, cell)

  require scene.is_valid(), scene.has_plan(plan), 0 <= column < grid_side, 0 <= row < grid_side

  claim Int(is_shown(mask, view, scene.screen, plan.block, cell, row * grid_side + column))
    == square(scene, pose, view, x, y, 1)

  prove square(scene, pose, view, x, y, 1) == Int(is_lit(scene, pose, view, x, y))
}

proof fn tiles_add_up(scene: Scene, pose: Pose, view: View, column: Int, row: Int) {
  spec number = row * scene.screen.blocks_across() + column
  spec (left, top) = (column * block_side, row * block_side)

  require scene.is_valid(),
    0 <= column < scene.screen.blocks_across(),
    0 <= row < scene.screen.blocks_down()

  claim lit_in_block(scene, pose, view, number) == square(scene, pose, view, left, top, block_side)

  plan = scene.plans[number]
  prove every down in 0..grid_side {
    every across in 0..grid_side {
      lit_in_tile(scene, pose, view, number, down * grid_side + across)
        == square(scene, pose, view, left + across * grid_side, top + down * grid_side, grid_side)
    }
  } by {
    pixels_add_up(scene, pose, view, plan, down * grid_side + across)
  }

  squares_add_up(
    scene,
    pose,
    view,
    left,
    top,
    grid_side,
    grid_side,
    grid_side,
    range_list(0, grid_size).map(cell => lit_in_tile(scene, pose, view, number, cell)),
  )
}

proof fn blocks_add_up(scene: Scene, pose: Pose, view: View, count: Int) {
  require count >= 0
  claim lit_in_blocks(scene, pose, view, count)
    == range_list(0, count).sum(number => lit_in_block(scene, pose, view, number))

  if count > 0 { blocks_add_up(scene, pose, view, count - 1) }
}

// A frame's rows are those of a rectangle of the picture, which has moved the other way.
proof fn rows_add_up(frame: Frame, scene: Scene, pose: Pose, view: View, rows: Int) {
  require is_shown_frame(frame, scene, pose, view), 0 <= rows <= frame.height
  decreases rows
  claim frame.pixels[..rows * frame.width].count(pixel => pixel != 0)
    == area(scene, pose, view, -view.right, frame.width - view.right, -view.down, rows - view.down)

  if rows > 0 {
    rows_add_up(frame, scene, pose, view, rows - 1)
    row_adds_up(frame, scene, pose, view, frame.width, rows - 1)
  }
}

proof fn row_adds_up(frame: Frame, scene: Scene, pose: Pose, view: View, right: Int, y: Int) {
  spec start = y * frame.width

  require is_shown_frame(frame, scene, pose, view), 0 <= right <= frame.width, 0 <= y < frame.height
  decreases right

  claim frame.pixels[..start + right].count(pixel => pixel != 0)
    == frame.pixels[..start].count(pixel => pixel != 0)
      + line(scene, pose, view, -view.right, right - view.right, y - view.down)

  if right > 0 {
    x = right - 1
    row_adds_up(frame, scene, pose, view, x, y)
    prove (frame.pixels[start + x] != 0) == is_lit(scene, pose, view, x - view.right, y - view.down)
  }
}

// Each rectangle that holds all the pixels that are shown has the same lit area.
proof fn margins_are_unlit(
  scene: Scene,
  pose: Pose,
  view: View,
  left: Int,
  right: Int,
  top: Int,
  bottom: Int,
) {
  spec (width, height) = (scene.screen.width, scene.screen.height)

  require -16 <= left <= max(-view.right, 0), left <= right, right >= width - max(view.right, 0)
  require -16 <= top <= max(-view.down, 0), top <= bottom, bottom >= height - max(view.down, 0)
  require right <= 8192, bottom <= 8192

  claim area(scene, pose, view, left, right, top, bottom)
    == area(scene, pose, view, -16, 8192, -16, 8192)

  // A rectangle that's larger than any screen is this one and four margins, none of which is lit.
  area_splits_down(scene, pose, view, -16, 8192, -16, top, 8192)
  area_splits_down(scene, pose, view, -16, 8192, top, bottom, 8192)
  area_splits_across(scene, pose, view, -16, left, 8192, top, bottom)
  area_splits_across(scene, pose, view, left, right, 8192, top, bottom)
  area_is_unlit(scene, pose, view, -16, 8192, -16, top)
  area_is_unlit(scene, pose, view, -16, 8192, bottom, 8192)
  area_is_unlit(scene, pose, view, -16, left, top, bottom)
  area_is_unlit(scene, pose, view, right, 8192, top, bottom)
}

proof fn area_is_unlit(
  scene: Scene,
  pose: Pose,
  view: View,
  left: Int,
  right: Int,
  top: Int,
  bottom: Int,
) {
  require every y in top..bottom {
    every x in left..right { not view.shows(scene.screen, x, y) }
  }

  decreases max(bottom - top, 0)
  claim area(scene, pose, view, left, right, top, bottom) == 0

  if top < bottom {
    area_is_unlit(scene, pose, view, left, right, top, bottom - 1)
  }
}

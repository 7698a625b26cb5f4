part of picture

pub proof fn dry_coats_change_nothing<T: Float + Ordered>(
  layers: [Layer],
  palette: Palette<T>,
  plan: Plan,
  pose: Pose,
  cell: Cell,
  from: Int,
  to: Int,
) {
  require 0 <= from <= to <= plan.coats.size
  claim if is_dry(plan, pose, cell, from, to) {
    identical(
      coated(layers, palette, plan, pose, cell, to),
      coated(layers, palette, plan, pose, cell, from),
    )
  }

  if from < to {
    dry_coats_change_nothing(layers, palette, plan, pose, cell, from, to - 1)
  }
}

pub proof fn bare_tile_is_ground(scene: Scene, plan: Plan, pose: Pose, cell: Cell) {
  require scene.is_valid(), scene.can_paint(plan), is_dry(plan, pose, cell, 0, plan.coats.size)
  claim identical(tiles_of(scene, plan, pose).get(cell), scene.ground(plan, cell))

  dry_coats_change_nothing(scene.layers, scene.palette, plan, pose, cell, 0, plan.coats.size)
  dry_coats_change_nothing(
    scene.layers,
    scene.precise_palette,
    plan,
    pose,
    cell,
    0,
    plan.coats.size,
  )
}

// When hands are added to a picture, only the tiles that they paint have to be done again.
pub proof fn other_tiles_are_the_same(
  scene: Scene,
  plan: Plan,
  pose: Pose,
  fewer: Pose,
  done: u64,
) {
  require pose.adds_to(fewer, plan.block.number)
  require every cell in 0..grid_size {
    if has_bit(plan.block.on_screen, cell) and not has_bit(done, cell) {
      is_passed_by(plan, pose, fewer, cell)
    }
  }

  claim differ_only_in(done, scene, plan, pose, fewer)

  prove every cell in 0..grid_size {
    if has_bit(plan.block.on_screen, cell) and not has_bit(done, cell) {
      identical(tiles_of(scene, plan, pose)[cell], tiles_of(scene, plan, fewer)[cell])
    }
  } by {
    coats_are_the_same(scene.layers, scene.palette, plan, pose, fewer, cell, plan.coats.size)
    coats_are_the_same(
      scene.layers, scene.precise_palette, plan, pose, fewer, cell, plan.coats.size,
    )
  }
}

proof fn coats_are_the_same<T: Float + Ordered>(
  layers: [Layer],
  palette: Palette<T>,
  plan: Plan,
  pose: Pose,
  fewer: Pose,
  cell: Cell,
  coats: Int,
) {
  require 0 <= coats <= plan.coats.size
  require pose.adds_to(fewer, plan.block.number), is_passed_by(plan, pose, fewer, cell)
  claim identical(
    coated(layers, palette, plan, pose, cell, coats),
    coated(layers, palette, plan, fewer, cell, coats),
  )

  if coats > 0 {
    coats_are_the_same(layers, palette, plan, pose, fewer, cell, coats - 1)
    coat = plan.coats[coats - 1]
    prove has_bit(pose.wet(coat, plan.block.number), cell)
      == has_bit(fewer.wet(coat, plan.block.number), cell)
  }
}

pub proof fn mask_is_counted(
  pixels: u64,
  mask: u64,
  view: View,
  screen: Screen,
  block: Block,
  cell: Cell,
) {
  require every at in 0..grid_size {
    has_bit(pixels, at) == is_shown(mask, view, screen, block, cell, at)
  }

  claim pixels.count_ones() == count_shown(mask, view, screen, block, cell)

  grids.ones_are_counted(pixels, grid_size)
  count_same(
    range_list(0, grid_size),
    at => has_bit(pixels, at),
    at => is_shown(mask, view, screen, block, cell, at),
  )
}

pub proof fn black_ground_is_unlit(scene: Scene, plan: Plan, cell: Cell) {
  require scene.is_valid(), plan.grounds[cell] == black_ground
  claim scene.ground(plan, cell).lit() == 0

  prove identical(scene.ground(plan, cell), Tile<F32>.black())
  prove every at in 0..grid_size { Tile<F32>.black().pixels()[at] == 0 }
}

pub proof fn frame_is_unique(a: Frame, b: Frame, scene: Scene, pose: Pose) {
  require is_frame(a, scene, pose), is_frame(b, scene, pose)
  claim identical(a, b)

  prove every at in 0..a.pixels.size { a.pixels.get(at) == b.pixels.get(at) } by {
    (x, y) = (at % a.width, at / a.width)

    // Each frame has the picture's color there.
    prove a.pixels.get(y * a.width + x) == color(scene, pose, x, y)
      and b.pixels.get(y * a.width + x) == color(scene, pose, x, y)
  }
}

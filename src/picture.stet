// Says what a scene's picture is, a tile at a time. Drawing and counting each take their own short
// cuts, and each is proved to give this picture. So what's counted is what's drawn.
part proofs/picture, proofs/areas

import ./formulas
import ./frames { Frame }
import ./grids { Block, Cell, Grid, Screen, block_side, grid_side, grid_size }
import ./layers { Layer }
import ./poses { Pose }
import ./protection { View }
import ./scene { Coat, Palette, Patch, Plan, Scene, black_ground }
import ./tiles { Tile }

// Says that a frame is the picture.
pub spec fn is_frame(frame: Frame, scene: Scene, pose: Pose) -> Bool {
  Screen { width, height } = scene.screen
  frame.width == width and frame.height == height and every y in 0..height {
    every x in 0..width { frame.pixels.get(y * width + x) == color(scene, pose, x, y) }
  }
}

// Says that a frame is what a view shows of the picture.
pub spec fn is_shown_frame(frame: Frame, scene: Scene, pose: Pose, view: View) -> Bool {
  Screen { width, height } = scene.screen
  frame.width == width and frame.height == height and every y in 0..height {
    every x in 0..width {
      frame.pixels.get(y * width + x)
        == shown_color(scene, pose, view, x - view.right, y - view.down)
    }
  }
}

spec fn shown_color(scene: Scene, pose: Pose, view: View, x: Int, y: Int) -> u32 {
  if view.shows(scene.screen, x, y) { color(scene, pose, x, y) } else { 0 }
}

pub spec fn color(scene: Scene, pose: Pose, x: Int, y: Int) -> u32 {
  plan = scene.plans.get(scene.screen.number_at(x, y)) else return 0
  tiles_of(scene, plan, pose)[grids.tile_at(x, y)].pixels()[grids.cell_at(x, y)]
}

// A block's finished tiles.
pub spec fn tiles_of(scene: Scene, plan: Plan, pose: Pose) -> [Tile<F32>] {
  claim result.size == grid_size

  if plan.is_precise() {
    tiles_in(scene.layers, scene.precise_palette, plan, pose)
  } else {
    tiles_in(scene.layers, scene.palette, plan, pose)
  }
}

pub spec fn tiles_in<T: Float + Ordered>(
  layers: [Layer],
  palette: Palette<T>,
  plan: Plan,
  pose: Pose,
) -> [Tile<F32>] {
  opaque

  claim result.size == grid_size
  claim every cell in 0..grid_size {
    identical(result[cell], coated(layers, palette, plan, pose, cell, plan.coats.size).narrowed())
  }

  range_list(0, grid_size)
    .map(cell => coated(layers, palette, plan, pose, cell, plan.coats.size).narrowed())
}

// A tile when the first `coats` of its block's coats have been painted.
pub spec fn coated<T: Float + Ordered>(
  layers: [Layer],
  palette: Palette<T>,
  plan: Plan,
  pose: Pose,
  cell: Cell,
  coats: Int,
) -> Tile<T> {
  decreases max(coats, 0)

  coat = plan.coats.get(coats - 1) else return ground(palette, plan, cell)
  under = coated(layers, palette, plan, pose, cell, coats - 1)
  if not has_bit(pose.wet(coat, plan.block.number), cell) { return under }

  paint = palette.paints.get(coat.layer) else return under
  under.painted(paint, distances<T>(layers, plan, pose, coat, cell))
}

pub spec fn ground<T: Float + Ordered>(palette: Palette<T>, plan: Plan, cell: Cell) -> Tile<T> {
  palette.grounds.get(plan.grounds[cell]) else Tile<T>.black()
}

// How far each pixel of a tile is from a coat's pieces.
pub spec fn distances<T: Float + Ordered>(
  layers: [Layer],
  plan: Plan,
  pose: Pose,
  coat: Coat,
  cell: Cell,
) -> Grid<T> {
  layer = layers.get(coat.layer) else return far<T>()
  match coat.pieces {
    :hand(hand) if pose.places.get(hand) is some(place) =>
      layer.formula.on_tile<T>(place, plan.block, cell)
    :still(from, to) if from <= to <= plan.patches.size =>
      nearest<T>(layer, plan.patches[from..to], plan.block, cell, to - from)
    else => far<T>()
  }
}

// The distances from the nearest of the first `count` patches.
pub spec fn nearest<T: Float + Ordered>(
  layer: Layer,
  patches: [Patch],
  block: Block,
  cell: Cell,
  count: Int,
) -> Grid<T> {
  decreases max(count, 0)

  patch = patches.get(count - 1) else return far<T>()
  least = nearest<T>(layer, patches, block, cell, count - 1)
  place = layer.places.get(patch.piece) else return least
  if not has_bit(patch.tiles, cell) { return least }

  formulas.nearer(least, layer.formula.on_tile<T>(place, block, cell))
}

pub spec fn far<T: Float + Ordered>() -> Grid<T> { [T.infinity(); grid_size] }

// Says that none of the coats from `from` to `to` is painted on a tile.
pub spec fn is_dry(plan: Plan, pose: Pose, cell: Int, from: Int, to: Int) -> Bool {
  every at, coat in plan.coats {
    if from <= at < to { not has_bit(pose.wet(coat, plan.block.number), cell) }
  }
}

// How many of the picture's pixels are lit, of those that a view shows.
pub spec fn lit(scene: Scene, pose: Pose, view: View) -> Int {
  lit_in_blocks(scene, pose, view, scene.plans.size)
}

pub spec fn lit_in_blocks(scene: Scene, pose: Pose, view: View, count: Int) -> Int {
  decreases max(count, 0)
  claim 0 <= result <= max(count, 0) * grid_size * grid_size

  if count <= 0 {
    0
  } else {
    lit_in_blocks(scene, pose, view, count - 1) + lit_in_block(scene, pose, view, count - 1)
  }
}

pub spec fn lit_in_block(scene: Scene, pose: Pose, view: View, number: Int) -> Int {
  claim 0 <= result <= grid_size * grid_size

  range_list(0, grid_size).sum(cell => lit_in_tile(scene, pose, view, number, cell))
}

pub spec fn lit_in_tile(scene: Scene, pose: Pose, view: View, number: Int, cell: Int) -> Int {
  claim 0 <= result <= grid_size

  plan = scene.plans.get(number) else return 0
  if not (0 <= cell < grid_size) { return 0 }
  count_shown(mask_at(scene, pose, number, cell), view, scene.screen, plan.block, cell)
}

// Which of a tile's pixels aren't black. A tile that's wholly off the screen has none.
pub spec fn mask_at(scene: Scene, pose: Pose, number: Int, cell: Cell) -> u64 {
  plan = scene.plans.get(number) else return 0
  if has_bit(plan.block.on_screen, cell) { tiles_of(scene, plan, pose)[cell].lit() } else { 0 }
}

// How many of a tile's pixels are in a mask, and are shown.
pub spec fn count_shown(mask: u64, view: View, screen: Screen, block: Block, cell: Cell) -> Int {
  opaque

  claim 0 <= result <= grid_size
  claim if mask == 0 { result == 0 }

  range_list(0, grid_size).count(at => is_shown(mask, view, screen, block, cell, at))
}

pub spec fn is_shown(
  mask: u64,
  view: View,
  screen: Screen,
  block: Block,
  cell: Cell,
  at: Int,
) -> Bool {
  0 <= at < grid_size
    and has_bit(mask, at)
    and view.shows(
      screen,
      block.left_of(cell) + at % grid_side,
      block.top_of(cell) + at / grid_side,
    )
}

// Says that two poses give the same tiles, on a block's part of the screen, apart from `cells`.
pub spec fn differ_only_in(cells: u64, scene: Scene, plan: Plan, a: Pose, b: Pose) -> Bool {
  every cell in 0..grid_size {
    if has_bit(plan.block.on_screen, cell) and not has_bit(cells, cell) {
      identical(tiles_of(scene, plan, a)[cell], tiles_of(scene, plan, b)[cell])
    }
  }
}

// Says that the hands which `pose` has beyond `fewer` don't paint a tile.
pub spec fn is_passed_by(plan: Plan, pose: Pose, fewer: Pose, cell: Cell) -> Bool {
  pose.adds_nothing(fewer, plan.block.number, cell) or is_dry(plan, pose, cell, 0, plan.coats.size)
}

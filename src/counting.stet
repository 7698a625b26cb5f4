// Counts the pixels that a scene's frames would light, without drawing the frames.
import ./design { Time }
import ./grids { Block, Cell, Grid, Screen, corner, each_cell, grid_side, grid_size }
import ./painting { Brush, Canvas, Progress }
import ./picture
import ./poses { Pose }
import ./scene { Plan, Scene, black_ground }
import ./tiles { Tile }

// The hands come round twice a day, so there are this many different always-on frames.
pub const minutes_per_turn = 12 * 60
pub type Minute = Int where 0 <= it < minutes_per_turn

pub fn time_of(minute: Minute) -> Time { Time { hour: minute / 60, minute: minute % 60 } }

pub data Peak { minute: Minute, lit: Int }

// Finds the minute that lights the most pixels, or else some minute that lights more than `limit`.
// The minute hand comes back to the same place each hour, so it's painted only once there.
pub fn peak(take unbaked: Scene, limit: Int) -> Peak {
  scene = painting.baked(unbaked)
  var still = Tally(scene), brush = Brush()
  no_hands = Pose(scene)
  for plan in scene.plans { still.count_block(scene, plan, no_hands, edit brush) }

  var most = Peak { minute: 0, lit: -1 }
  for past_hour in 0..60 {
    fast_hands = Pose.of_fast_hands(scene, time_of(past_hour))
    var tally = copy still
    for plan in scene.plans {
      tiles = fast_hands.reached(plan.block)
      if tiles != 0 { _ = brush.paint(scene, plan, fast_hands, tiles, edit tally) }
    }

    for minute in past_hour..minutes_per_turn by 60 {
      lit = tally.with_hour_hands(scene, fast_hands, minute, edit brush)
      if lit > limit { return Peak { minute, lit } }
      if lit > most.lit { most = Peak { minute, lit } }
    }
  }

  most
}

// Says whether one minute's frame lights more than `limit` pixels, and stops as soon as it knows.
pub fn exceeds(scene: Scene, minute: Minute, limit: Int) -> Bool {
  var tally = Tally(scene), brush = Brush()
  pose = Pose.at(scene, time_of(minute))
  for plan in scene.plans {
    tally.count_block(scene, plan, pose, edit brush)
    if tally.total > limit { return true }
  }

  false
}

// How many pixels each tile of a picture lights. In a trial, only the total is changed.
type Tally { screen: Screen, tiles: List<Grid<u8>>, total: Int = 0, is_trial: Bool = false }

fn Tally.new(scene: Scene) -> Tally {
  Tally { screen: scene.screen, tiles: List.filled(scene.plans.size, [u8(0); grid_size]) }
}

// How many of a tile's pixels are lit and on the screen.
inline fn count_tile(screen: Screen, block: Block, cell: Cell, tile: Tile<F32>) -> Int {
  proved require block.left_of(cell) < screen.width and block.top_of(cell) < screen.height
  claim never panics
  claim result == picture.lit_in_tile(screen, block, cell, tile)

  var pixels = tile.lit()
  (across, down) = (screen.width - block.left_of(cell), screen.height - block.top_of(cell))
  if across < grid_side or down < grid_side { pixels &= corner(across, down) }
  proof grids.ones_are_counted(pixels, grid_size)
  pixels.count_ones()
}

// How many more pixels a tile lights than it did before, if it's done.
spec fn gain(progress: Progress<Tally>, cell: Int) -> Int {
  if not has_bit(progress.done, cell) { return 0 }

  Progress { before, block, tiles, .. } = progress
  tile = tiles.get(cell) else return 0
  picture.lit_in_tile(before.screen, block, cell, tile) - before.counted(block.number, cell)
}

spec fn Tally.counted(self, number: Int, cell: Cell) -> Int {
  if @tiles.get(number) is some(counts) { counts[cell] } else { 0 }
}

Tally is Canvas {
  spec fn shows(self, progress: Progress<Tally>) -> Bool {
    opaque

    Progress { before, block, .. } = progress
    @screen == before.screen
      and @is_trial == before.is_trial
      and @tiles.size == before.tiles.size
      and @screen.has_block(block)
      and block.number < @tiles.size
      and before.total.abs() <= 1 << 40
      and @total == before.total + range_list(0, grid_size).sum(cell => gain(progress, cell))
      and every number in 0..@tiles.size {
        every cell in 0..grid_size {
          is_kept = number == block.number and not @is_trial
          @counted(number, cell)
            == before.counted(number, cell) + if is_kept { gain(progress, cell) } else { 0 }
        }
      }
  }

  inline fn put(
    edit self,
    block: Block,
    cell: Cell,
    tile: Tile<F32>,
    _progress: ProofOnly<Progress<Tally>>,
  ) {
    lit = count_tile(@screen, block, cell, tile)
    edit counted = @tiles[block.number][cell]
    @total += lit - Int(counted)
    if not @is_trial { counted = u8(lit) }
  }

  inline fn meanwhile(edit self, _progress: ProofOnly<Progress<Tally>>) {}
}

// Counts a block that hasn't been counted yet.
simd fn Tally.count_block(edit self, scene: Scene, plan: Plan, pose: Pose, edit brush: Brush) {
  spec start = Progress {
    before: old self,
    block: plan.block,
    tiles: picture.tiles_of(scene, plan, pose),
  }

  proved require scene.is_valid() and scene.can_paint(plan) and pose.fits(scene) and @shows(start)
  proved require every cell in 0..grid_size { @counted(plan.block.number, cell) == 0 }
  claim never panics
  claim @shows(start.with_tiles(plan.block.on_screen))

  bare = brush.paint(scene, plan, pose, plan.block.on_screen, edit self)
  spec painted = start.with_tiles(plan.block.on_screen & ~bare)
  var now: ProofOnly<Progress<Tally>> = proof_only(painted)
  each_cell(bare, cell => {
    invariant @shows(now) and now.has_added(painted, bare, cell)

    proof picture.bare_tile_is_ground(scene, plan, pose, cell)
    if plan.grounds[cell] != black_ground { @put(plan.block, cell, scene.ground(plan, cell), now) }

    now = painting.past(now, cell)
  })

  proof grids.same_cells_are_equal(now.done, plan.block.on_screen)
}

// Returns what the picture, which has the other hands in it, would light with the hour hands too.
simd fn Tally.with_hour_hands(
  edit self,
  scene: Scene,
  others: Pose,
  minute: Minute,
  edit brush: Brush,
) -> Int {
  pose = others.turned(scene, :hour, time_of(minute))
  before = @total
  @is_trial = true
  for plan in scene.plans {
    tiles = pose.reached_beyond(others, plan.block)
    if tiles != 0 { _ = brush.paint(scene, plan, pose, tiles, edit self) }
  }

  @is_trial = false
  replace(edit @total, before)
}

// Counts the pixels that a scene's frames would light, without drawing the frames.
part proofs/counting

import ./design { Time }
import ./grids { Block, Cell, Cells, Grid, Screen, corner, grid_side, grid_size }
import ./painting { Brush, Canvas, Progress }
import ./picture
import ./poses { Pose }
import ./scene { Plan, Scene, black_ground }
import ./tiles { Tile }

// The hands come round twice a day, so there are this many different always-on frames.
pub const minutes_per_turn = 12 * 60
pub type Minute = Int where 0 <= it < minutes_per_turn

pub fn time_of(minute: Minute) -> Time { Time { hour: minute / 60, minute: minute % 60 } }

pub data Peak { minute: Minute, lit: Int }

// Finds the minute that lights the most pixels, or else some minute that lights more than `limit`.
// The minute hand comes back to the same place each hour, so it's painted only once there.
pub fn peak(scene: Scene, limit: Int) -> Peak {
  proved require scene.is_valid()
  claim never panics
  claim result.lit == picture.lit(scene, Pose.at(scene, time_of(result.minute)))
  claim result.lit > limit or every minute in 0..minutes_per_turn {
    picture.lit(scene, Pose.at(scene, time_of(minute))) <= result.lit
  }

  var still = Tally(scene), brush = Brush()
  no_hands = Pose(scene)
  for plan in scene.plans { still.count_block(scene, plan, no_hands, edit brush) }

  var most = Peak { minute: 0, lit: -1 }
  for past_hour in 0..60 {
    fast_hands = Pose.of_fast_hands(scene, time_of(past_hour))
    var tally = copy still
    tally.add_hands(scene, no_hands, fast_hands, edit brush)
    for hour in 0..12 {
      invariant (past_hour == 0 and hour == 0 and most.lit < 0)
        or most.lit == picture.lit(scene, Pose.at(scene, time_of(most.minute)))
      invariant every minute in 0..minutes_per_turn {
        if minute % 60 < past_hour or (minute % 60 == past_hour and minute / 60 < hour) {
          picture.lit(scene, Pose.at(scene, time_of(minute))) <= most.lit
        }
      }

      minute = hour * 60 + past_hour
      pose = (copy fast_hands).turned(scene, :hour, time_of(minute))

      // These are the very hands that the minute's frame would have.
      prove identical(pose, Pose.at(scene, time_of(minute)))
      lit = tally.try_hands(scene, fast_hands, pose, edit brush)
      if lit > limit { return Peak { minute, lit } }
      if lit > most.lit { most = Peak { minute, lit } }
    }
  }

  most
}

// Says whether one minute's frame lights more than `limit` pixels, and stops as soon as it knows.
pub fn exceeds(scene: Scene, minute: Minute, limit: Int) -> Bool {
  proved require scene.is_valid()
  claim never panics

  var tally = Tally(scene), brush = Brush()
  pose = Pose.at(scene, time_of(minute))
  for plan in scene.plans {
    tally.count_block(scene, plan, pose, edit brush)
    if tally.total > limit { return true }
  }

  false
}

// How many pixels each tile of a picture lights. In a trial, only the total is changed.
type Tally { screen: Screen, tiles: List<Grid<u8>>, total: Int = 0, is_trial: Bool = false }

fn Tally.new(scene: Scene) -> Tally {
  Tally { screen: scene.screen, tiles: List.filled(scene.plans.size, [u8(0); grid_size]) }
}

// How many of a tile's pixels are lit and on the screen.
inline fn count_tile(screen: Screen, block: Block, cell: Cell, tile: Tile<F32>) -> Int {
  proved require block.left_of(cell) < screen.width and block.top_of(cell) < screen.height
  claim never panics
  claim result == picture.lit_in_tile(screen, block, cell, tile)

  var pixels = tile.lit()
  (across, down) = (screen.width - block.left_of(cell), screen.height - block.top_of(cell))
  if across < grid_side or down < grid_side { pixels &= corner(across, down) }
  proof picture.mask_is_counted(pixels, screen, block, cell, tile)
  pixels.count_ones()
}

Tally is Canvas {
  spec fn shows(self, progress: Progress<Tally>) -> Bool {
    opaque

    Progress { before, block, .. } = progress
    @screen == before.screen
      and @is_trial == before.is_trial
      and @tiles.size == before.tiles.size
      and @screen.has_block(block)
      and block.number < @tiles.size
      and before.total.abs() <= 1 << 40
      and @total == before.total + total_gain(progress)
      and every number in 0..@tiles.size {
        every cell in 0..grid_size {
          is_kept = number == block.number and not @is_trial
          @counted(number, cell)
            == before.counted(number, cell) + if is_kept { gain(progress, cell) } else { 0 }
        }
      }
  }

  inline fn put(
    edit self,
    block: Block,
    cell: Cell,
    tile: Tile<F32>,
    _progress: ProofOnly<Progress<Tally>>,
  ) {
    claim never panics
    claim @shows(_progress.with_tiles(u64(1) << cell))

    proof gain_is_added(_progress, cell)
    proof gain_is_limited(_progress)
    prove @total.abs() <= 1 << 41
    lit = count_tile(@screen, block, cell, tile)
    prove lit - Int(@tiles[block.number][cell]) == gain(_progress.with_tiles(u64(1) << cell), cell)
    edit counted = @tiles[block.number][cell]
    @total += lit - Int(counted)
    if not @is_trial { counted = u8(lit) }
  }

  inline fn meanwhile(edit self, _progress: ProofOnly<Progress<Tally>>) {}
}

// Counts the first block that hasn't been counted yet.
simd fn Tally.count_block(edit self, scene: Scene, plan: Plan, pose: Pose, edit brush: Brush) {
  proved require scene.is_valid() and scene.has_plan(plan) and pose.fits(scene)
  proved require @has_counted(scene, pose, plan.block.number) and not @is_trial
  claim never panics
  claim @has_counted(scene, pose, plan.block.number + 1) and not @is_trial

  spec start = painting.start_of(self, scene, plan, pose)
  proof nothing_is_gained(start)
  bare = brush.paint(scene, plan, pose, plan.block.on_screen, edit self)
  spec var done = plan.block.on_screen & ~bare
  for cell in Cells(bare) {
    invariant _rest.has_seen(done, plan.block.on_screen) and _rest.left & ~bare == 0
    invariant @shows(start.with_tiles(done))

    proof picture.bare_tile_is_ground(scene, plan, pose, cell)
    if plan.grounds[cell] != black_ground {
      @put(plan.block, cell, scene.ground(plan, cell), proof_only(start.with_tiles(done)))
    } else {
      proof picture.black_ground_is_unlit(scene, plan, cell)
      proof unchanged_tile_is_shown(self, start.with_tiles(done), cell)
    }

    prove identical(
      start.with_tiles(done).with_tiles(u64(1) << cell),
      start.with_tiles(done | (u64(1) << cell)),
    )
    spec done |= u64(1) << cell
  }

  proof block_is_counted(self, start.with_tiles(done), scene, plan, pose)
}

// Returns what the picture would light with more hands in it, and leaves the counts as they were.
fn Tally.try_hands(edit self, scene: Scene, fewer: Pose, pose: Pose, edit brush: Brush) -> Int {
  proved require scene.is_valid() and pose.has_more_than(fewer, scene)
  proved require @has_counted(scene, fewer, scene.plans.size)
  claim never panics
  claim result == picture.lit(scene, pose)
  claim @has_counted(scene, fewer, scene.plans.size)

  before = @total
  @is_trial = true
  @add_hands(scene, fewer, pose, edit brush)
  @is_trial = false
  replace(edit @total, before)
}

// Counts again the tiles of the hands that `pose` has, and `fewer` doesn't.
simd fn Tally.add_hands(edit self, scene: Scene, fewer: Pose, pose: Pose, edit brush: Brush) {
  proved require scene.is_valid() and pose.has_more_than(fewer, scene)
  proved require @has_counted(scene, fewer, scene.plans.size)
  claim never panics
  claim @is_trial == old @is_trial and @has_recounted(scene, fewer, pose, scene.plans.size)

  for number, plan in scene.plans {
    invariant @is_trial == old @is_trial and @has_recounted(scene, fewer, pose, number)

    spec start = painting.start_of(self, scene, plan, pose)
    proof nothing_is_gained(start)
    tiles = pose.reached_beyond(fewer, plan.block) & plan.block.on_screen
    _bare = if tiles != 0 { brush.paint(scene, plan, pose, tiles, edit self) } else { 0 }
    spec done = tiles & ~_bare
    proof picture.other_tiles_are_the_same(scene, plan, pose, fewer, done)
    proof block_is_recounted(self, start.with_tiles(done), scene, plan, fewer, pose)
  }
}

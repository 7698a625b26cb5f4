// Counts the pixels that a scene's frames would light, without drawing the frames.
part proofs/counting

import ./day { Minute, cycle_length, in_first_cycle, time_of }
import ./grids { Block, Cell, Cells, Grid, Screen, grid_size }
import ./painting { Brush, Canvas, Progress }
import ./picture
import ./poses { Pose }
import ./protection { Protection, View }
import ./scene { Plan, Scene, black_ground }
import ./tiles { Tile }

// How many pixels a minute's frame lights, once it has drifted and rested.
pub spec fn lit_in_minute(scene: Scene, protection: Protection, minute: Minute) -> Int {
  opaque

  picture.lit(scene, Pose.at(scene, time_of(minute)), protection.view(minute))
}

pub data Peak { minute: Minute, lit: Int }

// Finds the minute that lights the most pixels, or else some minute that lights more than `limit`.
// The minute hand comes back to the same place each hour, so it's painted only once there.
pub fn peak(scene: Scene, protection: Protection, limit: Int) -> Peak {
  proved require scene.is_valid()
  claim never panics
  claim result.minute < cycle_length(scene)
  claim result.lit == lit_in_minute(scene, protection, result.minute)
  claim result.lit > limit or every minute in 0..cycle_length(scene) {
    lit_in_minute(scene, protection, minute) <= result.lit
  }

  var still = Tally(scene, View {}), brush = Brush()
  no_hands = Pose(scene)
  for plan in scene.plans { still.count_block(scene, plan, no_hands, edit brush) }

  cycle = cycle_length(scene)
  var most = Peak { minute: 0, lit: -1 }, tally = copy still
  for past_hour in 0..60 {
    invariant tally.has_counted(scene, no_hands, scene.plans.size) and not tally.is_trial

    fast_hands = Pose.of_fast_hands(scene, time_of(past_hour))
    tally.add_hands(scene, no_hands, fast_hands, edit brush)
    for step in 0..24 {
      invariant (past_hour == 0 and step == 0 and most.lit < 0)
        or most.lit == lit_in_minute(scene, protection, most.minute)
      invariant every minute in 0..cycle {
        if minute % 60 < past_hour or (minute % 60 == past_hour and step_of(minute / 60) < step) {
          lit_in_minute(scene, protection, minute) <= most.lit
        }
      }

      minute = hour_of(step) * 60 + past_hour
      if minute >= cycle { continue }

      tally.look_through(protection.view(minute), scene, proof_only(fast_hands))
      pose = (copy fast_hands).with_slow_hands(scene, time_of(minute))

      // These are the very hands that the minute's frame would have.
      prove identical(pose, Pose.at(scene, time_of(minute)))
      lit = tally.try_hands(scene, fast_hands, pose, edit brush)
      if lit > limit { return Peak { minute, lit } }
      if lit > most.lit { most = Peak { minute, lit } }
    }

    tally.go_back_to(still, scene, no_hands, fast_hands)
  }

  most
}

// Views come round every three hours, so in this order each is counted once for several frames.
fn hour_of(step: Int) -> Int { step % 8 * 3 + step / 8 }
spec fn step_of(hour: Int) -> Int { hour % 3 * 8 + hour / 3 }

// Says whether one minute's frame lights more than `limit` pixels, and stops as soon as it knows.
pub fn exceeds(scene: Scene, protection: Protection, minute: Minute, limit: Int) -> Bool {
  proved require scene.is_valid()
  claim never panics

  var tally = Tally(scene, protection.view(minute)), brush = Brush()
  pose = Pose.at(scene, time_of(minute))
  for plan in scene.plans {
    tally.count_block(scene, plan, pose, edit brush)
    if tally.total > limit { return true }
  }

  false
}

// Which pixels each tile of a picture lights, and how many of them all a view shows. In a trial,
// only the total is changed.
type Tally {
  screen: Screen,
  view: View,
  tiles: List<Grid<u64>>,
  total: Int = 0,
  is_trial: Bool = false,
}

fn Tally.new(scene: Scene, view: View) -> Tally {
  Tally { screen: scene.screen, view, tiles: List.filled(scene.plans.size, [u64(0); grid_size]) }
}

Tally is Canvas {
  spec fn shows(self, progress: Progress<Tally>) -> Bool {
    opaque

    Progress { before, block, .. } = progress
    @screen == before.screen
      and @view == before.view
      and @is_trial == before.is_trial
      and @tiles.size == before.tiles.size
      and @screen.has_block(block)
      and block.number < @tiles.size
      and before.total.abs() <= 1 << 40
      and @total == before.total + total_gain(progress)
      and every number in 0..@tiles.size {
        every cell in 0..grid_size {
          is_kept = number == block.number and not @is_trial
          @mask(number, cell)
            == if is_kept { mask_so_far(progress, cell) } else { before.mask(number, cell) }
        }
      }
  }

  inline fn put(
    edit self,
    block: Block,
    cell: Cell,
    tile: Tile<F32>,
    _progress: ProofOnly<Progress<Tally>>,
  ) {
    claim never panics
    claim @shows(_progress.with_tiles(u64(1) << cell))

    proof gain_is_added(_progress, cell)
    proof gain_is_limited(_progress)
    (lit, shown) = (tile.lit(), @view.shown_in(@screen, block, cell))
    edit was_lit = @tiles[block.number][cell]
    proof picture.mask_is_counted(lit & shown, lit, @view, @screen, block, cell)
    proof picture.mask_is_counted(was_lit & shown, was_lit, @view, @screen, block, cell)
    gained = (lit & shown).count_ones() - (was_lit & shown).count_ones()
    prove gained == gain(_progress.with_tiles(u64(1) << cell), cell)
    @total += gained
    if not @is_trial { was_lit = lit }
  }

  inline fn meanwhile(edit self, _progress: ProofOnly<Progress<Tally>>) {}
}

// Counts the first block that hasn't been counted yet.
simd fn Tally.count_block(edit self, scene: Scene, plan: Plan, pose: Pose, edit brush: Brush) {
  proved require scene.is_valid() and scene.has_plan(plan) and pose.fits(scene)
  proved require @has_counted(scene, pose, plan.block.number) and not @is_trial
  claim never panics
  claim @has_counted(scene, pose, plan.block.number + 1) and not @is_trial and @view == old @view

  spec start = painting.start_of(self, scene, plan, pose)
  proof nothing_is_gained(start)
  bare = brush.paint(scene, plan, pose, plan.block.on_screen, edit self)
  spec var done = plan.block.on_screen & ~bare
  for cell in Cells(bare) {
    invariant _rest.has_seen(done, plan.block.on_screen) and _rest.left & ~bare == 0

    proof picture.bare_tile_is_ground(scene, plan, pose, cell)
    if plan.grounds[cell] != black_ground {
      @put(plan.block, cell, scene.ground(plan, cell), proof_only(start.with_tiles(done)))
    } else {
      proof picture.black_ground_is_unlit(scene, plan, cell)
      proof unchanged_tile_is_shown(self, start.with_tiles(done), cell)
    }

    prove identical(
      start.with_tiles(done).with_tiles(u64(1) << cell),
      start.with_tiles(done | (u64(1) << cell)),
    )
    spec done |= u64(1) << cell
  }

  proof block_is_counted(self, start.with_tiles(done), scene, plan, pose)
}

// Takes out the hands that `pose` has, and `fewer` doesn't. Only the blocks that they reach are
// copied, since a large screen's tally is megabytes.
fn Tally.go_back_to(edit self, earlier: Tally, scene: Scene, fewer: Pose, pose: Pose) {
  proved require scene.is_valid() and pose.has_more_than(fewer, scene)
  proved require @has_counted(scene, pose, scene.plans.size)
  proved require earlier.has_counted(scene, fewer, scene.plans.size)
  claim never panics
  claim @has_counted(scene, fewer, scene.plans.size) and @is_trial == old @is_trial

  for number, plan in scene.plans {
    invariant @is_for(scene) and every other in 0..@tiles.size {
      every cell in 0..grid_size {
        @mask(other, cell)
          == picture.mask_at(scene, if other < number { fewer } else { pose }, other, cell)
      }
    }

    if pose.reached_beyond(fewer, plan.block) != 0 {
      @tiles[number] = earlier.tiles[number]
    } else {
      proof picture.other_tiles_are_the_same(scene, plan, pose, fewer, 0)
    }
  }

  (@view, @total) = (earlier.view, earlier.total)
}

// Changes the view, and adds up the total again. Nothing has to be painted for that.
simd fn Tally.look_through(edit self, view: View, scene: Scene, _pose: ProofOnly<Pose>) {
  proved require scene.is_valid() and @has_counted(scene, _pose, scene.plans.size)
  claim never panics
  claim @has_counted(scene, _pose, scene.plans.size) and @view == view
  claim @is_trial == old @is_trial

  if view == @view { return }

  var total = 0
  for number, plan in scene.plans {
    invariant total == picture.lit_in_blocks(scene, _pose, view, number)

    total += count_shown(@tiles[number], view, @screen, plan.block)
  }

  (@view, @total) = (view, total)
}

inline fn count_shown(masks: Grid<u64>, view: View, screen: Screen, block: Block) -> Int {
  proved require screen.has_block(block)
  claim never panics
  claim result == range_list(0, grid_size)
    .sum(cell => picture.count_shown(masks[cell], view, screen, block, cell))

  var total = 0
  for cell in 0..grid_size {
    if masks[cell] == 0 { continue }

    shown = masks[cell] & view.shown_in(screen, block, cell)
    proof picture.mask_is_counted(shown, masks[cell], view, screen, block, cell)
    total += shown.count_ones()
  }

  total
}

// Returns what the picture would light with more hands in it, and leaves the counts as they were.
fn Tally.try_hands(edit self, scene: Scene, fewer: Pose, pose: Pose, edit brush: Brush) -> Int {
  proved require scene.is_valid() and pose.has_more_than(fewer, scene)
  proved require @has_counted(scene, fewer, scene.plans.size)
  claim never panics
  claim result == picture.lit(scene, pose, @view) and @view == old @view
  claim @has_counted(scene, fewer, scene.plans.size)

  before = @total
  @is_trial = true
  @add_hands(scene, fewer, pose, edit brush)
  @is_trial = false
  replace(edit @total, before)
}

// Counts again the tiles of the hands that `pose` has, and `fewer` doesn't.
simd fn Tally.add_hands(edit self, scene: Scene, fewer: Pose, pose: Pose, edit brush: Brush) {
  proved require scene.is_valid() and pose.has_more_than(fewer, scene)
  proved require @has_counted(scene, fewer, scene.plans.size)
  claim never panics
  claim @view == old @view
  claim @is_trial == old @is_trial and @has_recounted(scene, fewer, pose, scene.plans.size)

  for number, plan in scene.plans {
    invariant @is_trial == old @is_trial and @has_recounted(scene, fewer, pose, number)

    spec start = painting.start_of(self, scene, plan, pose)
    proof nothing_is_gained(start)
    tiles = pose.reached_beyond(fewer, plan.block) & plan.block.on_screen
    _bare = if tiles != 0 { brush.paint(scene, plan, pose, tiles, edit self) } else { 0 }
    spec done = tiles & ~_bare
    proof picture.other_tiles_are_the_same(scene, plan, pose, fewer, done)
    proof block_is_recounted(self, start.with_tiles(done), scene, plan, fewer, pose)
  }
}

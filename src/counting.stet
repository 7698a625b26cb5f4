// Counts the pixels that a scene's frames would light, without drawing the frames.
import ./design { Time }
import ./grids { Block, Cell, Grid, Screen, corner, each_cell, grid_side, grid_size }
import ./painting { Brush, Canvas }
import ./poses { Pose }
import ./scene { Plan, Scene, black_ground }
import ./tiles { Tile }

// The hands come round twice a day, so there are this many different always-on frames.
pub const minutes_per_turn = 12 * 60
pub type Minute = Int where 0 <= it < minutes_per_turn

pub fn time_of(minute: Minute) -> Time { Time { hour: minute / 60, minute: minute % 60 } }

pub data Peak { minute: Minute, lit: Int }

// Finds the minute that lights the most pixels, or else some minute that lights more than `limit`.
// The minute hand comes back to the same place each hour, so it's painted only once there.
pub fn peak(take unbaked: Scene, limit: Int) -> Peak {
  var scene = unbaked
  painting.bake(edit scene)
  var still = Tally(scene), brush = Brush()
  no_hands = Pose(scene)
  for plan in scene.plans { still.count_block(scene, plan, no_hands, edit brush) }

  var most = Peak { minute: 0, lit: -1 }
  for past_hour in 0..60 {
    fast_hands = Pose.of_fast_hands(scene, time_of(past_hour))
    var tally = copy still
    for plan in scene.plans {
      tiles = fast_hands.reached(plan.block)
      if tiles != 0 { _ = brush.paint(scene, plan, fast_hands, tiles, edit tally) }
    }

    for minute in past_hour..minutes_per_turn by 60 {
      lit = tally.with_hour_hands(scene, fast_hands, minute, edit brush)
      if lit > limit { return Peak { minute, lit } }
      if lit > most.lit { most = Peak { minute, lit } }
    }
  }

  most
}

// Says whether one minute's frame lights more than `limit` pixels, and stops as soon as it knows.
pub fn exceeds(scene: Scene, minute: Minute, limit: Int) -> Bool {
  var tally = Tally(scene), brush = Brush()
  pose = Pose.at(scene, time_of(minute))
  for plan in scene.plans {
    tally.count_block(scene, plan, pose, edit brush)
    if tally.total > limit { return true }
  }

  false
}

// How many pixels each tile of a picture lights. In a trial, only the total is changed.
type Tally { screen: Screen, tiles: List<Grid<u8>>, total: Int = 0, is_trial: Bool = false }

fn Tally.new(scene: Scene) -> Tally {
  Tally { screen: scene.screen, tiles: List.filled(scene.plans.size, [u8(0); grid_size]) }
}

Tally is Canvas {
  inline fn put(edit self, block: Block, cell: Cell, tile: Tile<F32>) {
    var pixels = tile.lit()
    (across, down) = (@screen.width - block.left_of(cell), @screen.height - block.top_of(cell))
    if across < grid_side or down < grid_side { pixels &= corner(across, down) }

    lit = pixels.count_ones()
    edit counted = @tiles[block.number][cell]
    @total += lit - Int(counted)
    if not @is_trial { counted = u8(lit) }
  }

  inline fn meanwhile(edit self) {}
}

// Counts a block that hasn't been counted yet.
simd fn Tally.count_block(edit self, scene: Scene, plan: Plan, pose: Pose, edit brush: Brush) {
  bare = brush.paint(scene, plan, pose, plan.block.on_screen, edit self)
  each_cell(bare, cell => {
    if plan.grounds[cell] != black_ground { @put(plan.block, cell, scene.ground(plan, cell)) }
  })
}

// Returns what the picture, which has the other hands in it, would light with the hour hands too.
simd fn Tally.with_hour_hands(
  edit self,
  scene: Scene,
  others: Pose,
  minute: Minute,
  edit brush: Brush,
) -> Int {
  pose = others.turned(scene, :hour, time_of(minute))
  before = @total
  @is_trial = true
  for plan in scene.plans {
    tiles = pose.reached_beyond(others, plan.block)
    if tiles != 0 { _ = brush.paint(scene, plan, pose, tiles, edit self) }
  }

  @is_trial = false
  replace(edit @total, before)
}

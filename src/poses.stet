// Where a scene's hands are, and which tiles they reach.
import ./design { Time, Unit }
import ./formulas { Place }
import ./grids { Block, grid_size }
import ./scene { Coat, Scene }

// The hands are in the order of `Scene.hands`. Each is out of sight until it's turned.
pub type Pose {
  pub readonly places: List<Place>,
  tiles: List<u64>,  // For each block in turn, the tiles that each hand reaches.
}

// Says that a pose has room for each of a scene's hands, in each of its blocks.
pub spec fn Pose.fits(self, scene: Scene) -> Bool {
  @places.size == scene.hands.size and @tiles.size == scene.plans.size * scene.hands.size
}

pub spec fn Pose.has_block(self, block: Block) -> Bool {
  (block.number + 1) * @places.size <= @tiles.size
}

// The tiles that a hand reaches in the block with this number.
pub spec fn Pose.reach(self, hand: Int, number: Int) -> u64 {
  if 0 <= hand < @places.size { @tiles.get(number * @places.size + hand) else 0 } else { 0 }
}

pub spec fn Pose.without_hands() -> Pose { Pose { places: [], tiles: [] } }

// Says that each hand which `fewer` has in a block is in the same place here.
pub spec fn Pose.adds_to(self, fewer: Pose, number: Int) -> Bool {
  every hand in 0..fewer.places.size {
    if fewer.reach(hand, number) != 0 {
      @reach(hand, number) == fewer.reach(hand, number)
        and identical(@places.get(hand), fewer.places.get(hand))
    }
  }
}

pub spec fn Pose.has_more_than(self, fewer: Pose, scene: Scene) -> Bool {
  @fits(scene)
    and fewer.fits(scene)
    and every number in 0..scene.plans.size { @adds_to(fewer, number) }
}

spec fn turns_with(scene: Scene, hand: Int, unit: Unit) -> Bool {
  scene.hands.get(hand) is some(at) and scene.layers.get(at) is some(layer) and layer.unit == unit
}

pub spec fn Pose.is_empty(self, scene: Scene) -> Bool {
  every hand in 0..@places.size {
    every number in 0..scene.plans.size { @reach(hand, number) == 0 }
  }
}

// Says that no hand of a unit is in sight.
pub spec fn Pose.hides(self, scene: Scene, unit: Unit) -> Bool {
  every hand in 0..scene.hands.size {
    every number in 0..scene.plans.size {
      if turns_with(scene, hand, unit) { @reach(hand, number) == 0 }
    }
  }
}

pub fn Pose.new(scene: Scene) -> Pose {
  proved require scene.is_valid()
  claim never panics
  claim result.fits(scene)
  claim result.is_empty(scene)

  places = scene.hands.map(hand => scene.layers[hand].places[0])
  Pose { places, tiles: List.filled(scene.plans.size * places.size, u64(0)) }
}

// Counting takes these same two steps, which is how its poses are known to be a frame's.
pub fn Pose.at(scene: Scene, time: Time) -> Pose {
  proved require scene.is_valid()
  claim never panics
  claim result.fits(scene)

  Pose.of_fast_hands(scene, Time { ..time, hour: 0 }).with_slow_hands(scene, time)
}

// The minute and second hands, which come back to the same place each hour.
pub fn Pose.of_fast_hands(scene: Scene, time: Time) -> Pose {
  proved require scene.is_valid()
  claim never panics
  claim result.fits(scene) and result.hides(scene, :hour) and result.hides(scene, :hour24)

  Pose(scene).turned(scene, :minute, time).turned(scene, :second, time)
}

// Brings the hour and 24-hour hands into sight. Only the latter can tell morning from evening.
pub inline fn Pose.with_slow_hands(take self, scene: Scene, time: Time) -> Pose {
  proved require scene.is_valid() and @fits(scene)
  claim never panics
  claim result.fits(scene)

  @turned(scene, :hour, Time { ..time, hour: time.hour % 12 }).turned(scene, :hour24, time)
}

// Brings the hands of one unit into sight, pointing at the time.
pub simd fn Pose.turned(take self, scene: Scene, unit: Unit, time: Time) -> Pose {
  proved require scene.is_valid() and @fits(scene)
  claim never panics
  claim result.fits(scene) and result.only_turns(self, scene, unit)
  claim if not scene.has_hand(unit) { identical(result, self) }

  spec before = self
  var pose = take self
  count = pose.places.size
  for hand, at in scene.hands {
    invariant pose.fits(scene) and pose.only_turns(before, scene, unit)

    layer = scene.layers[at]
    if layer.unit != unit { continue }

    pose.places[hand].heading = formulas.hand_heading(unit, time)
    layer.each_reach(scene.screen, pose.places[hand], (block, tiles) => {
      invariant pose.fits(scene) and pose.only_turns(before, scene, unit)

      pose.tiles[block.number * count + hand] = tiles
    })
  }

  pose
}

// Says that the hands of the other units are as they were.
pub spec fn Pose.only_turns(self, before: Pose, scene: Scene, unit: Unit) -> Bool {
  every hand in 0..scene.hands.size {
    if not turns_with(scene, hand, unit) {
      identical(@places.get(hand), before.places.get(hand))
        and every number in 0..scene.plans.size {
          @reach(hand, number) == before.reach(hand, number)
        }
    }
  }
}

inline fn Pose.tiles_of(self, hand: Size, block: Block) -> u64 {
  proved require hand < @places.size and @has_block(block)
  claim never panics
  claim result == @reach(hand, block.number)

  @tiles[block.number * @places.size + hand]
}

// The tiles of its block that a coat is painted on.
pub spec fn Pose.wet(self, coat: Coat, number: Int) -> u64 {
  if coat.pieces is :hand(hand) { coat.tiles & @reach(hand, number) } else { coat.tiles }
}

pub inline fn Pose.tiles_for(self, coat: Coat, block: Block) -> u64 {
  proved require @has_block(block), if coat.pieces is :hand(hand) { hand < @places.size }
  claim never panics
  claim result == @wet(coat, block.number)

  if coat.pieces is :hand(hand) { coat.tiles & @tiles_of(hand, block) } else { coat.tiles }
}

// Says that no hand reaches a tile here unless it does in `fewer`.
pub spec fn Pose.adds_nothing(self, fewer: Pose, number: Int, cell: Int) -> Bool {
  every hand in 0..@places.size {
    if has_bit(@reach(hand, number), cell) { has_bit(fewer.reach(hand, number), cell) }
  }
}

// The tiles of a block that any hand reaches.
pub inline fn Pose.reached(self, block: Block) -> u64 {
  proved require @has_block(block)
  claim never panics
  claim every cell in 0..grid_size {
    has_bit(result, cell) or @adds_nothing(Pose.without_hands(), block.number, cell)
  }

  var reached: u64 = 0
  for hand in 0..@places.size { reached |= @tiles_of(hand, block) }

  reached
}

// The tiles of a block that some hand reaches here, and doesn't in `fewer`.
pub inline fn Pose.reached_beyond(self, fewer: Pose, block: Block) -> u64 {
  proved require @has_block(block) and fewer.has_block(block) and fewer.places.size == @places.size
  claim never panics
  claim every cell in 0..grid_size {
    has_bit(result, cell) or @adds_nothing(fewer, block.number, cell)
  }

  var reached: u64 = 0
  for hand in 0..@places.size {
    reached |= @tiles_of(hand, block) & ~fewer.tiles_of(hand, block)
  }

  reached
}

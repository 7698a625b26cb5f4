// Where a scene's hands are, and which tiles they reach.
import ./design { Time, Unit }
import ./formulas { Place }
import ./grids { Block }
import ./scene { Coat, Scene }

// The hands are in the order of `Scene.hands`. Each is out of sight until it's turned.
pub type Pose {
  pub readonly places: List<Place>,
  tiles: List<u64>,  // For each block in turn, the tiles that each hand reaches.
}

pub fn Pose.new(scene: Scene) -> Pose {
  places = scene.hands.map(hand => scene.layers[hand].places[0])
  Pose { places, tiles: List.filled(scene.plans.size * places.size, u64(0)) }
}

pub fn Pose.at(scene: Scene, time: Time) -> Pose {
  var pose = Pose(scene)
  for unit in Unit.all { pose.turn(scene, unit, time) }
  pose
}

// Brings the hands of one unit into sight, pointing at the time.
pub simd fn Pose.turn(edit self, scene: Scene, unit: Unit, time: Time) {
  count = @places.size
  for hand, at in scene.hands {
    layer = scene.layers[at]
    if layer.unit != unit { continue }

    @places[hand].heading = formulas.hand_heading(unit, time)
    layer.each_reach(scene.screen, @places[hand], (block, tiles) => {
      @tiles[block.number * count + hand] = tiles
    })
  }
}

pub inline fn Pose.tiles_of(self, hand: Size, block: Block) -> u64 {
  @tiles[block.number * @places.size + hand]
}

// The tiles of its block that a coat is painted on.
pub inline fn Pose.wets(self, coat: Coat, block: Block) -> u64 {
  if coat.pieces is :hand(hand) { coat.tiles & @tiles_of(hand, block) } else { coat.tiles }
}

// The tiles of a block that any hand reaches.
pub inline fn Pose.reached(self, block: Block) -> u64 {
  var reached: u64 = 0
  for hand in 0..@places.size { reached |= @tiles_of(hand, block) }
  reached
}

pub inline fn Pose.reached_by(self, scene: Scene, unit: Unit, block: Block) -> u64 {
  var reached: u64 = 0
  for hand, at in scene.hands {
    if scene.layers[at].unit == unit { reached |= @tiles_of(hand, block) }
  }

  reached
}

// Works out what there is to paint in each block.
import ./design { Color, Face, Shape, Unit }
import ./grids { Block, Cell, Cells, Grid, Screen, grid_side, grid_size }
import ./layers { Layer, Reach }
import ./tiles { Paint, Tile }

// A 32-bit distance is off by up to about four parts in 2^24 of the largest length in its formula.
// A shape's color changes by at most 6 * 255 levels for each pixel of distance, and the errors of
// shapes add up. So they stay under one level while those lengths total no more than this. Past
// it, which an ordinary watch face isn't, a block is painted in 64-bit floats.
const max_total_extent = 2500.0

pub data Scene {
  screen: Screen,
  layers: List<Layer>,
  hands: List<Int>,   // The layers that turn.
  plans: List<Plan>,  // There's one for each block.
  palette: Palette<F32>,
  precise_palette: Palette<F64>,
}

// Says that there's a plan for each block, and that every index in the scene is in range.
pub spec fn Scene.is_valid(self) -> Bool {
  @plans.size == @screen.block_count()
    and (every hand in @hands { @layers.get(hand) is some(layer) and layer.is_one_taper() })
    and @palette.is_valid(@layers)
    and @precise_palette.is_valid(@layers)
    and every number, plan in @plans { plan.block.number == number and @can_paint(plan) }
}

pub fn Scene.has_hand(self, unit: Unit) -> Bool { @layers.any(layer => layer.unit == unit) }

pub spec fn Scene.has_plan(self, plan: Plan) -> Bool {
  identical(@plans.get(plan.block.number), plan)
}

pub spec fn Scene.can_paint(self, plan: Plan) -> Bool {
  grounds = if plan.is_precise() { @precise_palette.grounds.size } else { @palette.grounds.size }
  @screen.has_block(plan.block) and plan.is_valid(@layers, @hands.size, grounds)
}

const black = Color.hex(0x000000)
pub const black_ground: u32 = 0

// Each layer's paint, and the tiles that they're painted over.
pub data Palette<T: Float + Ordered> { paints: List<Paint<T>>, grounds: List<Tile<T>> }

pub spec fn Palette.is_valid(self, layers: [Layer]) -> Bool {
  @paints.size == layers.size
    and @grounds.size > 0
    and identical(@grounds[black_ground], Tile<T>.black())
}

fn Palette.new(face: Face) -> Palette<T> {
  paints = face.shapes.map(shape => Paint<T>(shape))
  Palette { paints, grounds: [Tile<T>.black()] }
}

// Returns the new ground's position.
pub inline fn Palette.add_ground(edit self, take ground: Tile<T>) -> u32 {
  position = u32.of(@grounds.size) else too_many_grounds()
  @grounds.push(ground)
  position
}

// They would fill three terabytes first.
pub fn too_many_grounds() -> never { panic("a palette has more grounds than a u32 can number") }

// Each tile of a block starts as its ground, and the coats are painted over that in order.
pub data Plan {
  block: Block,
  grounds: Grid<u32> = [black_ground; grid_size],
  coats: List<Coat> = [],
  patches: List<Patch> = [],
  coated: u64 = 0,  // The tiles that some coat reaches.
  total_extent: F64 = 0.0,
}

pub spec fn Plan.is_valid(self, layers: [Layer], hands: Int, grounds: Int) -> Bool {
  (every cell in 0..grid_size { @grounds[cell] < grounds })
    and every coat in @coats { coat.is_valid(layers, hands, @patches) }
}

pub fn Plan.is_precise(self) -> Bool { @total_extent > max_total_extent }

// A layer's part in a block.
pub data Coat { layer: Size, pieces: Pieces, tiles: u64 = 0 }

pub spec fn Coat.is_valid(self, layers: [Layer], hands: Int, patches: [Patch]) -> Bool {
  layer = layers.get(@layer) else return false
  match @pieces {
    :hand(hand) => hand < hands and layer.is_one_taper()
    :still(from, to) => from <= to <= patches.size
      and every at in from..to { patches[at].piece < layer.places.size }
  }
}

// A hand's position in `Scene.hands`, or a range of `Plan.patches`.
pub type Pieces = hand(Size) | still(Size, Size)

// The tiles of a block that a piece is painted on.
pub data Patch { piece: Size, tiles: u64 }

pub fn Scene.new(face: Face) -> Scene {
  claim never panics except [too_many_grounds]
  claim result.is_valid() and result.screen == screen_of(face)

  Scene.of(face, face.shapes.map(shape => Layer(shape, screen_of(face))))
}

fn screen_of(face: Face) -> Screen { Screen { width: face.width, height: face.height } }

// Makes the scenes for a series of faces on one screen, each of which is much like the last.
pub type Series { pub readonly screen: Screen, shapes: List<Shape> = [], layers: List<Layer> = [] }
  claim @layers.size == @shapes.size
  claim every layer in @layers { layer.is_valid(@screen) }

pub fn Series.new(face: Face) -> Series { Series { screen: screen_of(face) } }

// Only the shapes that have changed are made ready again. They keep their order, so each is
// looked for after the last that was found.
pub fn Series.next(edit self, face: Face) -> Scene {
  require screen_of(face) == @screen
  claim never panics except [too_many_grounds]
  claim result.is_valid() and @screen == old @screen

  var layers = List<Layer>(), from = 0
  for shape in face.shapes {
    if @shapes[from..].find(shape) is some(at) {
      layers.push(@layers[from + at])
      from += at + 1
    } else {
      layers.push(Layer(shape, @screen))
    }
  }

  (@shapes, @layers) = (face.shapes, layers)
  Scene.of(face, @layers)
}

fn Scene.of(face: Face, take layers: List<Layer>) -> Scene {
  proved require layers.size == face.shapes.size
  proved require every layer in layers { layer.is_valid(screen_of(face)) }
  claim never panics except [too_many_grounds]
  claim result.is_valid() and result.screen == screen_of(face)

  screen = screen_of(face)
  var plans = screen.blocks().map(block => Plan { block }), hands = List<Int>()
  var palette = Palette<F32>(face), precise_palette = Palette<F64>(face)
  for at, layer in layers {
    invariant precise_palette.grounds.size == palette.grounds.size

    // A shape with no paint adds no error, and a change of floats would move others' pixels.
    size = layer.formula.extent() + layer.farthest + 2.0 * F64(grid_side)
    extent = if face.shapes[at].has_paint() { size } else { 0.0 }
    if layer.unit is not none {
      for edit plan in plans { plan.total_extent += extent }

      for reach in layer.reaches {
        invariant are_drafts(plans, screen, layers, hands.size + 1, palette.grounds.size)

        plans[reach.block].add_hand(at, hands.size, reach.tiles)
      }

      hands.push(at)
      continue
    }

    var ground = black_ground
    fill = face.shapes[at].fill else black
    if fill != black and layer.reaches.any(reach => reach.solid != 0) {
      ground = palette.add_ground(Tile<F32>.solid(fill))
      _ = precise_palette.add_ground(Tile<F64>.solid(fill))
    }

    for reach in layer.reaches {
      invariant are_drafts(plans, screen, layers, hands.size, palette.grounds.size)

      edit plan = plans[reach.block]
      plan.total_extent += extent
      plan.add_piece(at, reach, ground)
    }
  }

  Scene { screen, layers, hands, plans, palette, precise_palette }
}

// Says that plans are valid so far, and can be added to.
spec fn are_drafts(
  plans: [Plan],
  screen: Screen,
  layers: [Layer],
  hands: Int,
  grounds: Int,
) -> Bool {
  plans.size == screen.block_count() and every number, plan in plans {
    plan.block.number == number
      and screen.has_block(plan.block)
      and plan.is_draft(layers, hands, grounds)
  }
}

// The last coat can take another piece, since its patches are the last ones.
spec fn Plan.is_draft(self, layers: [Layer], hands: Int, grounds: Int) -> Bool {
  @is_valid(layers, hands, grounds)
    and if @coats.last() is some(coat) and coat.pieces is :still(_, to) { to == @patches.size }
}

pub inline fn Scene.ground(self, plan: Plan, cell: Cell) -> Tile<F32> {
  at = plan.grounds[cell]
  if plan.is_precise() { @precise_palette.grounds[at].narrowed() } else { @palette.grounds[at] }
}

fn Plan.add_hand(edit self, layer: Size, hand: Size, tiles: u64) {
  @coats.push(Coat { layer, pieces: :hand(hand), tiles })
  @coated |= tiles
}

// Where a solid piece has nothing but ground under it, it becomes the ground.
fn Plan.add_piece(edit self, layer: Size, reach: Reach, ground: u32) {
  replaced = reach.solid & ~@coated
  for cell in Cells(replaced) { @grounds[cell] = ground }
  tiles = reach.tiles & ~replaced
  if tiles == 0 { return }

  @coated |= tiles
  @patches.push(Patch { piece: reach.piece, tiles })
  if edit @coats.last() is some(coat) and coat.layer == layer and coat.pieces is :still(from, _) {
    coat.pieces = :still(from, @patches.size)
    coat.tiles |= tiles
  } else {
    @coats.push(Coat { layer, pieces: :still(@patches.size - 1, @patches.size), tiles })
  }
}

// Visits each still coat's position, with those of its tiles where a hand can pass over it, and
// none can pass under it.
pub fn Plan.each_under_hands(self, visit: fn(Int, u64)) {
  var open: u64 = 0
  for coat in @coats {
    if coat.pieces is :hand(_) { open |= coat.tiles }
  }

  for at, coat in @coats {
    if coat.pieces is :hand(_) { open &= ~coat.tiles } else { visit(at, coat.tiles & open) }
  }
}

// The fast renderer. What doesn't move is painted just once, and each frame repaints only the
// tiles that a hand reaches.
import ./backdrop { Backdrop, Packer }
import ./design { Face, Side, Time }
import ./frames { Frame }
import ./grids { Block, Cell, Screen, block_side, each_cell, grid_side, grid_size }
import ./painting { Brush, Canvas, Progress }
import ./picture
import ./poses { Pose }
import ./scene { Plan, Scene }
import ./tiles { Pixels, Tile }

// A face that's been made ready to draw. `still` is its picture without the hands.
pub type Dial { scene: Scene, still: Backdrop }

pub fn Dial.new(face: Face) -> Dial {
  var scene = Scene(face)
  painting.bake(edit scene)
  Dial { still: paint_still(scene), scene }
}

pub simd fn Dial.frame(self, time: Time) -> Frame {
  Screen { width, height } = @scene.screen
  var drawing = Drawing { width, height, still: @still, pixels: [] }, brush = Brush()
  drawing.pixels.reserve_exact(@still.size())
  pose = Pose.at(@scene, time)
  for plan in @scene.plans {
    reached = pose.reached(plan.block)
    if reached != 0 { _ = brush.paint(@scene, plan, pose, reached, edit drawing) }
  }

  @still.unpack(@still.size(), edit drawing.pixels)
  drawing.pixels.truncate(width * height)
  Frame { width, height, pixels: take drawing.pixels }
}

// A frame that's being drawn. Unpacking waits for memory and painting waits for arithmetic, so the
// still picture is unpacked a little at a time, between the tiles.
type Drawing { width: Side, height: Side, still: read Backdrop, pixels: List<u32> }

const pixels_between_tiles = 5 * backdrop.group_pixels

// What a pixel will be when the rest of the still picture has been unpacked.
spec fn Drawing.color(self, x: Int, y: Int) -> u32 {
  @pixels.get(y * @width + x) else @still.pixel(y * @width + x)
}

spec fn Drawing.is_valid(self) -> Bool {
  @pixels.size % backdrop.group_pixels == 0
    and @pixels.size <= @still.size()
    and @still.size() == (@width * @height).round_up(backdrop.group_pixels)
}

// What a pixel is, once the tiles that are done have been put over it.
spec fn overlaid<C>(under: u32, progress: Progress<C>, x: Int, y: Int) -> u32 {
  (across, down) = (x - progress.block.left, y - progress.block.top)
  if not (0 <= across < block_side and 0 <= down < block_side) { return under }

  cell = grids.cell_at(across / grid_side, down / grid_side)
  if not has_bit(progress.done, cell) { return under }

  tile = progress.tiles.get(cell) else return under
  tile.pixels()[grids.cell_at(across, down)]
}

Drawing is Canvas {
  spec fn shows(self, progress: Progress<Drawing>) -> Bool {
    opaque

    @is_valid()
      and @width == progress.before.width
      and @height == progress.before.height
      and identical(@still, progress.before.still)
      and Screen { width: @width, height: @height }.has_block(progress.block)
      and every y in 0..@height {
        every x in 0..@width {
          @color(x, y) == overlaid(progress.before.color(x, y), progress, x, y)
        }
      }
  }

  inline fn put(
    edit self,
    block: Block,
    cell: Cell,
    tile: Tile<F32>,
    _progress: ProofOnly<Progress<Drawing>>,
  ) {
    (pixels, top) = (tile.pixels(), block.top_of(cell))
    wanted = max((top + grid_side) * @width, @pixels.size + pixels_between_tiles)
    @still.unpack(min(wanted, @still.size()), edit @pixels)
    store(pixels, block.left_of(cell), top, @width, @height, edit @pixels)
  }

  inline fn meanwhile(edit self, _progress: ProofOnly<Progress<Drawing>>) {
    @still.unpack(min(@pixels.size + pixels_between_tiles, @still.size()), edit @pixels)
  }
}

// The pixels of one row of blocks.
type Band { width: Side, height: Side, pixels: List<u32> }

spec fn Band.color(self, x: Int, y: Int) -> u32 { @pixels.get(y * @width + x) else 0 }

Band is Canvas {
  spec fn shows(self, progress: Progress<Band>) -> Bool {
    opaque

    Block { top, on_screen, .. } = progress.block
    @width == progress.before.width
      and @height == progress.before.height
      and @pixels.size == progress.before.pixels.size
      and @height * @width <= @pixels.size
      and (every cell in 0..grid_size {
        if has_bit(on_screen, cell) {
          progress.block.left_of(cell) < @width and progress.block.top_of(cell) - top < @height
        }
      })
      and every y in 0..@height {
        every x in 0..@width {
          @color(x, y) == overlaid(progress.before.color(x, y), progress, x, top + y)
        }
      }
  }

  inline fn put(
    edit self,
    block: Block,
    cell: Cell,
    tile: Tile<F32>,
    _progress: ProofOnly<Progress<Band>>,
  ) {
    top = block.top_of(cell) - block.top
    store(tile.pixels(), block.left_of(cell), top, @width, @height, edit @pixels)
  }

  inline fn meanwhile(edit self, _progress: ProofOnly<Progress<Band>>) {}
}

simd fn paint_still(scene: Scene) -> Backdrop {
  Screen { width, height } = scene.screen
  var band = Band { width, height, pixels: List.filled(width * min(height, block_side), u32(0)) }
  var packer = Packer(width * height), brush = Brush()
  no_hands = Pose(scene)
  for row in scene.plans.chunks(scene.screen.blocks_across()) {
    band.height = min(block_side, height - row[0].block.top)
    for plan in row { band.paint_block(scene, plan, no_hands, edit brush) }
    packer.add(band.pixels[..band.height * width])
  }

  packer.finish()
}

inline fn Band.paint_block(edit self, scene: Scene, plan: Plan, pose: Pose, edit brush: Brush) {
  spec start = Progress {
    before: old self,
    block: plan.block,
    tiles: picture.tiles_of(scene, plan, pose),
  }

  proved require scene.is_valid() and scene.can_paint(plan) and pose.fits(scene) and @shows(start)
  claim never panics
  claim @shows(start.with_tiles(plan.block.on_screen))

  bare = brush.paint(scene, plan, pose, plan.block.on_screen, edit self)
  spec painted = start.with_tiles(plan.block.on_screen & ~bare)
  var now: ProofOnly<Progress<Band>> = proof_only(painted)
  each_cell(bare, cell => {
    invariant @shows(now) and now.has_added(painted, bare, cell)

    proof picture.bare_tile_is_ground(scene, plan, pose, cell)
    @put(plan.block, cell, scene.ground(plan, cell), now)
    now = painting.past(now, cell)
  })

  proof grids.same_cells_are_equal(now.done, plan.block.on_screen)
}

// Writes a tile with its top left pixel at (left, top), apart from what's outside the picture.
inline fn store(tile: Pixels, left: Int, top: Int, width: Side, height: Side, edit picture: [u32]) {
  require 0 <= left < width, 0 <= top < height

  edit rest = picture[top * width + left..]
  if left + grid_side <= width and top + grid_side <= height {
    store_rows(tile, grid_side, grid_side, width, edit rest)  // With constant sizes, it's unrolled.
  } else {
    store_rows(tile, min(grid_side, width - left), min(grid_side, height - top), width, edit rest)
  }
}

inline fn store_rows(tile: Pixels, across: Int, down: Int, width: Side, edit picture: [u32]) {
  edit part = picture[..(down - 1) * width + across]
  for row in 0..down {
    (from, to) = (row * grid_side, row * width)
    part[to..to + across].copy_from(tile[from..from + across])
  }
}

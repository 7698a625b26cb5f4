// The fast renderer. What doesn't move is painted just once, and each frame repaints only the
// tiles that a hand reaches.
part proofs/dial

import ./backdrop { Backdrop, Packer }
import ./design { Face, Side, Time }
import ./frames { Frame }
import ./grids { Block, Cell, Cells, Position, Screen, block_side, grid_side, grid_size }
import ./painting { Brush, Canvas, Progress }
import ./picture
import ./poses { Pose }
import ./protection { View }
import ./scene { Plan, Scene, too_many_grounds }
import ./tiles { Pixels, Tile }

// A face that's been made ready to draw. `still` is its picture without the hands.
pub type Dial { internal readonly scene: Scene, still: Backdrop }
  claim @scene.is_valid()
  claim has_rows(@still, @scene, @scene.screen.height)

pub fn Dial.new(face: Face) -> Dial {
  claim never panics except [too_many_grounds]
  claim terminates
  claim result.scene.screen.width == face.width and result.scene.screen.height == face.height

  scene = painting.baked(Scene(face))
  Dial { still: paint_still(scene), scene }
}

pub simd fn Dial.frame(self, time: Time) -> Frame {
  claim never panics
  claim terminates
  claim Pose.at(@scene, time) returns _
  claim picture.is_frame(result, @scene, Pose.at(@scene, time))
  claim result.lit_pixels() == picture.lit(@scene, Pose.at(@scene, time), View {}) by {
    picture.frame_is_counted(result, @scene, Pose.at(@scene, time), View {})
  }

  Screen { width, height } = @scene.screen
  var drawing = Drawing { width, height, still: @still, pixels: [] }, brush = Brush()
  drawing.pixels.reserve_exact(@still.size())
  pose = Pose.at(@scene, time)
  for number, plan in @scene.plans {
    invariant drawing.has_blocks(@scene, pose, number)

    drawing.paint_block(@scene, plan, pose, edit brush)
  }

  drawing.unpack(@still.size())
  proof drawing_is_finished(drawing, @scene, pose)
  drawing.pixels.truncate(width * height)
  Frame { width, height, pixels: take drawing.pixels }
}

// A frame that's being drawn. Unpacking waits for memory and painting waits for arithmetic, so the
// still picture is unpacked a little at a time, between the tiles.
type Drawing { width: Side, height: Side, still: read Backdrop, pixels: List<u32> }

const pixels_between_tiles = 5 * backdrop.group_pixels

inline fn Drawing.paint_block(edit self, scene: Scene, plan: Plan, pose: Pose, edit brush: Brush) {
  proved require scene.is_valid() and pose.fits(scene) and scene.has_plan(plan)
  proved require @has_blocks(scene, pose, plan.block.number)
  claim never panics
  claim @has_blocks(scene, pose, plan.block.number + 1)

  spec start = painting.start_of(self, scene, plan, pose)
  reached = pose.reached(plan.block) & plan.block.on_screen
  bare = if reached != 0 { brush.paint(scene, plan, pose, reached, edit self) } else { 0 }
  spec done = reached & ~bare
  proof picture.other_tiles_are_the_same(scene, plan, pose, Pose.without_hands(), done)
  proof block_is_drawn(self, start.with_tiles(done), scene, plan, pose)
}

// Unpacks the still picture until there are `size` pixels, or it has all been unpacked.
inline fn Drawing.unpack(edit self, size: Int) {
  proved require @is_valid() and size >= @pixels.size
  claim never panics
  claim @is_valid() and @pixels.size >= min(size, @still.size()) and @looks_like(old self)

  @still.unpack(min(size, @still.size()), edit @pixels)
}

Drawing is Canvas {
  spec fn shows(self, progress: Progress<Drawing>) -> Bool {
    opaque

    @is_valid()
      and @width == progress.before.width
      and @height == progress.before.height
      and identical(@still, progress.before.still)
      and Screen { width: @width, height: @height }.has_block(progress.block)
      and every y in 0..@height {
        every x in 0..@width {
          @color(x, y) == overlaid(progress.before.color(x, y), progress, x, y)
        }
      }
  }

  inline fn put(
    edit self,
    block: Block,
    cell: Cell,
    tile: Tile<F32>,
    _progress: ProofOnly<Progress<Drawing>>,
  ) {
    claim never panics

    prove block.left_of(cell) < @width and block.top_of(cell) < @height
    (pixels, top) = (tile.pixels(), block.top_of(cell))
    @unpack(max((top + grid_side) * @width, @pixels.size + pixels_between_tiles))
    spec before = self
    prove before.shows(_progress)
    store(pixels, block.left_of(cell), top, @width, @height, edit @pixels)
    proof tile_is_drawn(self, before, _progress, cell, tile)
  }

  inline fn meanwhile(edit self, _progress: ProofOnly<Progress<Drawing>>) {
    claim never panics

    @unpack(@pixels.size + pixels_between_tiles)
  }
}

// The pixels of one row of blocks.
type Band { width: Side, height: Side, pixels: List<u32> }

Band is Canvas {
  spec fn shows(self, progress: Progress<Band>) -> Bool {
    opaque

    Block { top, on_screen, .. } = progress.block
    @width == progress.before.width
      and @height == progress.before.height
      and @pixels.size == progress.before.pixels.size
      and @height * @width <= @pixels.size
      and (every cell in 0..grid_size {
        if has_bit(on_screen, cell) {
          progress.block.left_of(cell) < @width and progress.block.top_of(cell) - top < @height
        }
      })
      and every y in 0..@height {
        every x in 0..@width {
          @color(x, y) == overlaid(progress.before.color(x, y), progress, x, top + y)
        }
      }
  }

  inline fn put(
    edit self,
    block: Block,
    cell: Cell,
    tile: Tile<F32>,
    _progress: ProofOnly<Progress<Band>>,
  ) {
    claim never panics
    claim @shows(_progress.with_tiles(u64(1) << cell))

    top = block.top_of(cell) - block.top
    store(tile.pixels(), block.left_of(cell), top, @width, @height, edit @pixels)
    proof tile_is_in_band(self, old self, _progress, cell, tile)
  }

  inline fn meanwhile(edit self, _progress: ProofOnly<Progress<Band>>) {}
}

simd fn paint_still(scene: Scene) -> Backdrop {
  proved require scene.is_valid()
  claim never panics
  claim has_rows(result, scene, scene.screen.height)

  Screen { width, height } = scene.screen
  var band = Band { width, height, pixels: List.filled(width * min(height, block_side), u32(0)) }
  var packer = Packer(width * height), brush = Brush()
  no_hands = Pose(scene)
  for row in 0..scene.screen.blocks_down() {
    invariant has_rows(packer.packed, scene, min(row * block_side, height))

    band.paint_row(scene, row, no_hands, edit brush)
    spec before = packer.packed
    packer.add(band.pixels[..band.height * width])
    proof row_is_packed(packer.packed, before, band, scene, row)
  }

  packer.finish()
}

inline fn Band.paint_row(edit self, scene: Scene, row: Int, no_hands: Pose, edit brush: Brush) {
  proved require scene.is_valid() and no_hands.fits(scene) and no_hands.is_empty(scene)
  proved require 0 <= row < scene.screen.blocks_down() and @width == scene.screen.width
  proved require @pixels.size == @width * min(scene.screen.height, block_side)
  claim never panics
  claim @pixels.size == old @pixels.size and @has_blocks(scene, row, scene.screen.blocks_across())

  @height = min(block_side, scene.screen.height - row * block_side)
  across = scene.screen.blocks_across()
  for column in 0..across {
    invariant @pixels.size == old @pixels.size and @has_blocks(scene, row, column)

    plan = scene.plans[row * across + column]
    proof grids.block_is_placed(scene.screen, plan.block, column, row)
    spec start = painting.start_of(self, scene, plan, no_hands)
    @paint_block(scene, plan, no_hands, edit brush)
    proof picture.other_tiles_are_the_same(scene, plan, no_hands, Pose.without_hands(), 0)
    proof block_is_in_band(self, start.with_tiles(plan.block.on_screen), scene, plan, column, row)
  }
}

inline fn Band.paint_block(edit self, scene: Scene, plan: Plan, pose: Pose, edit brush: Brush) {
  spec start = painting.start_of(old self, scene, plan, pose)

  proved require scene.is_valid() and scene.can_paint(plan) and pose.fits(scene) and @shows(start)
  claim never panics
  claim @shows(start.with_tiles(plan.block.on_screen))

  bare = brush.paint(scene, plan, pose, plan.block.on_screen, edit self)
  spec var done = plan.block.on_screen & ~bare
  for cell in Cells(bare) {
    invariant _rest.has_seen(done, plan.block.on_screen) and _rest.left & ~bare == 0
    invariant @shows(start.with_tiles(done))

    proof picture.bare_tile_is_ground(scene, plan, pose, cell)
    @put(plan.block, cell, scene.ground(plan, cell), proof_only(start.with_tiles(done)))
    spec done |= u64(1) << cell
  }
}

// Writes a tile with its top left pixel at (left, top), apart from what's outside the picture.
inline fn store(tile: Pixels, left: Int, top: Int, width: Side, height: Side, edit picture: [u32]) {
  require 0 <= left < width, 0 <= top < height
  proved require min(top + grid_side, height) * width <= picture.size
  claim never panics
  claim is_stored(
    picture,
    old picture,
    tile,
    left,
    top,
    width,
    min(grid_side, width - left),
    min(grid_side, height - top),
  )

  if left + grid_side <= width and top + grid_side <= height {
    // With constant sizes, it's unrolled.
    store_rows(tile, left, top, width, grid_side, grid_side, edit picture)
  } else {
    (across, down) = (min(grid_side, width - left), min(grid_side, height - top))
    store_rows(tile, left, top, width, across, down, edit picture)
  }
}

inline fn store_rows(
  tile: Pixels,
  left: Position,
  top: Position,
  width: Side,
  across: Int,
  down: Int,
  edit picture: [u32],
) {
  proved require 0 < across <= grid_side and left + across <= width
  proved require 0 < down <= grid_side and (top + down) * width <= picture.size
  claim never panics
  claim is_stored(picture, old picture, tile, left, top, width, across, down)

  start = top * width + left
  for row in 0..down {
    (from, to) = (row * grid_side, start + row * width)
    picture[to..to + across].copy_from(tile[from..from + across])
  }
}

// The fast renderer. What doesn't move is painted just once, and each frame repaints only the
// tiles that a hand reaches.
import ./backdrop { Backdrop, Packer }
import ./design { Face, Side, Time }
import ./frames { Frame }
import ./grids { Block, Cell, Screen, block_side, each_cell, grid_side }
import ./painting { Brush, Canvas }
import ./poses { Pose }
import ./scene { Scene }
import ./tiles { Pixels, Tile }

// A face that's been made ready to draw. `still` is its picture without the hands.
pub type Dial { scene: Scene, still: Backdrop }

pub fn Dial.new(face: Face) -> Dial {
  var scene = Scene(face)
  painting.bake(edit scene)
  Dial { still: paint_still(scene), scene }
}

pub simd fn Dial.frame(self, time: Time) -> Frame {
  Screen { width, height } = @scene.screen
  var drawing = Drawing { width, height, still: @still, pixels: [] }, brush = Brush()
  drawing.pixels.reserve_exact(@still.size())
  pose = Pose.at(@scene, time)
  for plan in @scene.plans {
    reached = pose.reached(plan.block)
    if reached != 0 { _ = brush.paint(@scene, plan, pose, reached, edit drawing) }
  }

  @still.unpack(@still.size(), edit drawing.pixels)
  drawing.pixels.truncate(width * height)
  Frame { width, height, pixels: take drawing.pixels }
}

// A frame that's being drawn. Unpacking waits for memory and painting waits for arithmetic, so the
// still picture is unpacked a little at a time, between the tiles.
type Drawing { width: Side, height: Side, still: read Backdrop, pixels: List<u32> }

const pixels_between_tiles = 5 * backdrop.group_pixels

Drawing is Canvas {
  inline fn put(edit self, block: Block, cell: Cell, tile: Tile<F32>) {
    (pixels, top) = (tile.pixels(), block.top_of(cell))
    wanted = max((top + grid_side) * @width, @pixels.size + pixels_between_tiles)
    @still.unpack(min(wanted, @still.size()), edit @pixels)
    store(pixels, block.left_of(cell), top, @width, @height, edit @pixels)
  }

  inline fn meanwhile(edit self) {
    @still.unpack(min(@pixels.size + pixels_between_tiles, @still.size()), edit @pixels)
  }
}

// The pixels of one row of blocks.
type Band { width: Side, height: Side, pixels: List<u32> }

Band is Canvas {
  inline fn put(edit self, block: Block, cell: Cell, tile: Tile<F32>) {
    top = block.top_of(cell) - block.top
    store(tile.pixels(), block.left_of(cell), top, @width, @height, edit @pixels)
  }

  inline fn meanwhile(edit self) {}
}

simd fn paint_still(scene: Scene) -> Backdrop {
  Screen { width, height } = scene.screen
  var band = Band { width, height, pixels: List.filled(width * min(height, block_side), u32(0)) }
  var packer = Packer(width * height), brush = Brush()
  no_hands = Pose(scene)
  for row in scene.plans.chunks(scene.screen.blocks_across()) {
    band.height = min(block_side, height - row[0].block.top)
    for plan in row {
      bare = brush.paint(scene, plan, no_hands, plan.block.on_screen, edit band)
      each_cell(bare, cell => band.put(plan.block, cell, scene.ground(plan, cell)))
    }

    packer.add(band.pixels[..band.height * width])
  }

  packer.finish()
}

// Writes a tile with its top left pixel at (left, top), apart from what's outside the picture.
inline fn store(tile: Pixels, left: Int, top: Int, width: Side, height: Side, edit picture: [u32]) {
  require 0 <= left < width, 0 <= top < height

  edit rest = picture[top * width + left..]
  if left + grid_side <= width and top + grid_side <= height {
    store_rows(tile, grid_side, grid_side, width, edit rest)  // With constant sizes, it's unrolled.
  } else {
    store_rows(tile, min(grid_side, width - left), min(grid_side, height - top), width, edit rest)
  }
}

inline fn store_rows(tile: Pixels, across: Int, down: Int, width: Side, edit picture: [u32]) {
  edit part = picture[..(down - 1) * width + across]
  for row in 0..down {
    (from, to) = (row * grid_side, row * width)
    part[to..to + across].copy_from(tile[from..from + across])
  }
}

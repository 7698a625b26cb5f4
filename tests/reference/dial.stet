// The renderer as it was before it was tuned. The tuned one has to give the very same pixels, so
// this folder shares none of its code.
//
// It cuts the screen into blocks of 8 by 8 tiles, and each tile into 8 by 8
// pixels. A piece's distance from the middle of a block or a tile says whether it can show there,
// so most tiles paint few pieces or none. What doesn't move is painted just once, and each frame
// repaints only the tiles that a hand reaches.
import masks
import /src/design { Face, Side, Time, Unit }
import ./formulas { Heading, Piece, grid_side, grid_size }
import /src/frames { Frame }
import ./table
import ./tiles { Paint, Tile }

const block_side = grid_side * grid_side

// A 32-bit distance is off by up to about four parts in 2^24 of the largest length in its formula.
// A shape's color changes by at most 6 * 255 levels for each pixel of distance, and the errors of
// shapes add up. So they stay under one level while those lengths total no more than this. Past
// it, which an ordinary watch face isn't, a block is painted in 64-bit floats.
const max_total_extent = 2500.0

// A face that's been made ready to draw. `still` is its picture without the hands.
pub type Dial { scene: Scene, still: Frame }

type Scene {
  marks: List<Mark>,
  blocks: List<Block>,

  // Each shape's paint, in both sizes of float.
  paints: List<Paint<F32>>,
  precise_paints: List<Paint<F64>>,
}

// One piece of the shape that's painted with `paints[layer]`.
data Mark {
  piece: Piece,
  layer: Int,
  unit: Unit?,  // What it turns with, if it's a hand.

  // The mark changes only the pixels whose distance from it is between these two.
  nearest: F64,
  farthest: F64,
}

// A set of tiles is a u64, with a bit for each tile of a block, row by row.
data Block {
  left: Int,
  top: Int,
  x: F64,  // Where the middle of its top left pixel is, from the middle of the screen.
  y: F64,
  on_screen: u64,
  covers: List<Cover> = [],  // These are in painting order.
  total_extent: F64 = 0.0,
}

// The tiles of a block that a mark reaches. Every block lists each hand, with no tiles.
data Cover { mark: Int, tiles: u64 }

// A cover, with its piece turned to where it is in this frame.
data Stroke { piece: Piece, layer: Int, tiles: u64 }

pub fn Dial.new(face: Face) -> Dial {
  marks = face_marks(face)
  var blocks = List<Block>()
  for top in 0..face.height by block_side {
    for left in 0..face.width by block_side {
      blocks.push(Block(left, top, face.width, face.height, marks))
    }
  }

  paints = face.shapes.map(shape => Paint<F32>(shape))
  precise_paints = face.shapes.map(shape => Paint<F64>(shape))
  scene = Scene { marks, blocks, paints, precise_paints }
  var still = Frame.black(face.width, face.height)
  scene.paint_still(edit still)
  Dial { scene, still }
}

pub fn Dial.frame(self, time: Time) -> Frame {
  var frame = copy @still
  @scene.paint_hands(time, edit frame)
  frame
}

fn face_marks(face: Face) -> List<Mark> {
  var marks = List<Mark>()
  for layer, shape in face.shapes {
    if not table.has_paint(shape) { continue }

    pieces = formulas.pieces(shape)
    unit: Unit? = if shape.form is :hand(hand) { hand.unit } else { none }
    farthest = max(0.5, shape.glow?.radius else 0.0)

    // Deep inside a hollow piece there's nothing to paint, unless it hides another piece's edge.
    is_empty_inside = shape.fill is none and pieces.size == 1
    depth = if is_empty_inside {
      (shape.outline?.width else 0.0) + farthest
    } else {
      F64.infinity()
    }

    for piece in pieces {
      marks.push(Mark { piece, layer, unit, nearest: -depth, farthest })
    }
  }

  marks
}

fn Block.new(left: Int, top: Int, width: Side, height: Side, marks: [Mark]) -> Block {
  on_screen = masks.bitmask_x64(tile => {
    left + tile % grid_side * grid_side < width and top + tile / grid_side * grid_side < height
  })

  (x, y) = (F64(left) + 0.5 - F64(width) / 2.0, F64(top) + 0.5 - F64(height) / 2.0)
  var block = Block { left, top, x, y, on_screen }
  for at, mark in marks {
    tiles = if mark.unit is none { block.tiles_reached(mark, mark.piece) } else { 0 }
    if tiles == 0 and mark.unit is none { continue }

    block.covers.push(Cover { mark: at, tiles })
    block.total_extent += mark.piece.formula.extent() + mark.farthest + 2.0 * F64(grid_side)
  }

  block
}

// A distance changes no faster than its point moves. So across a square of pixels it stays this
// close to the distance at the middle, with a little to spare for rounding.
fn spread(side: Int) -> F64 { F64(side - 1) * 0.7072 + 0.05 }

simd fn Block.tiles_reached(self, mark: Mark, piece: Piece) -> u64 {
  to_middle = F64(block_side - 1) / 2.0
  from_block = piece.distance(@x + to_middle, @y + to_middle)
  if from_block > mark.farthest + spread(block_side) { return 0 }

  to_first_tile = F64(grid_side - 1) / 2.0
  var distances = [F32.infinity(); grid_size]
  piece.measure(@x + to_first_tile, @y + to_first_tile, F32(grid_side), edit distances)
  (low, high) = (F32(mark.nearest - spread(grid_side)), F32(mark.farthest + spread(grid_side)))
  @on_screen & masks.bitmask_x64(tile => (low <= distances[tile]) & (distances[tile] <= high))
}

fn Scene.paint_still(self, edit frame: Frame) {
  var strokes = List<Stroke>()
  for block in @blocks {
    var reached: u64 = 0
    strokes.clear()
    for Cover { mark, tiles } in block.covers {
      strokes.push(Stroke { piece: @marks[mark].piece, layer: @marks[mark].layer, tiles })
      reached |= tiles
    }

    @paint_block(block, reached, strokes, edit frame)
  }
}

fn Scene.paint_hands(self, time: Time, edit frame: Frame) {
  headings = Unit.all.map(unit => formulas.hand_heading(unit, time))
  var strokes = List<Stroke>()
  for block in @blocks {
    var reached: u64 = 0
    strokes.clear()
    for cover in block.covers {
      mark = @marks[cover.mark]
      var stroke = Stroke { piece: mark.piece, layer: mark.layer, tiles: cover.tiles }
      if mark.unit is some(unit) {
        stroke.piece.heading = headings[Int(unit)]
        stroke.tiles = block.tiles_reached(mark, stroke.piece)
        reached |= stroke.tiles
      }

      if stroke.tiles != 0 { strokes.push(stroke) }
    }

    if reached != 0 { @paint_block(block, reached, strokes, edit frame) }
  }
}

fn Scene.paint_block(self, block: Block, tiles: u64, strokes: [Stroke], edit frame: Frame) {
  if block.total_extent <= max_total_extent {
    block.paint(tiles, strokes, @paints, edit frame)
  } else {
    block.paint(tiles, strokes, @precise_paints, edit frame)
  }
}

// Paints each of `tiles` afresh, with all the strokes that reach it.
simd fn Block.paint<T: Float + Ordered>(
  self,
  tiles: u64,
  strokes: [Stroke],
  paints: [Paint<T>],
  edit frame: Frame,
) {
  var remaining = tiles
  while remaining != 0 {
    position = masks.first_set_bit(remaining)
    remaining = masks.clear_first_set_bit(remaining)
    (right, down) = (position % grid_side * grid_side, position / grid_side * grid_side)
    bit = u64(1) << position

    var tile = Tile<T>.black(), at = 0
    while at < strokes.size {
      if (strokes[at].tiles & bit) == 0 {
        at += 1
        continue
      }

      // A shape's pieces are measured together, so that it's painted once where they overlap.
      layer = strokes[at].layer
      var distances = [T.infinity(); grid_size]
      while at < strokes.size and strokes[at].layer == layer {
        if (strokes[at].tiles & bit) != 0 {
          strokes[at].piece.measure(@x + F64(right), @y + F64(down), T(1.0), edit distances)
        }

        at += 1
      }

      tile.paint(paints[layer], distances)
    }

    tile.store(@left + right, @top + down, edit frame)
  }
}

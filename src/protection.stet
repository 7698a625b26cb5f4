// Protects a screen from burn-in, by moving its picture each minute and resting some of its pixels.
import ./design { Face }
import ./frames { Frame }
import ./grids { Block, Cell, Screen, corner, grid_side, grid_size }
import ./promises

pub type Drift = Int where 0 <= it <= 16
pub type Shift = Int where -16 <= it <= 16

pub data Protection { drift: Drift = 0, resting: Bool = false }

// The drift is cut down until it can't push the tip of a hand that tells the time off the screen.
pub fn Protection.of(face: Face, drift: Drift, resting: Bool) -> Protection {
  claim never panics
  claim promises.is_drift_used(face, drift, result.drift) and result.resting == resting

  var least = drift
  for at, shape in face.shapes {
    invariant 0 <= least <= drift
    invariant least == 0 or face.shapes[..at].all(done => promises.has_room(face, done, least))

    if shape.tells_time() and shape.form is :hand(hand) {
      across = F64(face.width) / 2.0 - shape.center.x.abs()
      down = F64(face.height) / 2.0 - shape.center.y.abs()
      least = (min(across, down) - hand.length).to_int_clamped(0, least)
    }
  }

  Protection { drift: least, resting }
}

// How one minute's picture is shown. It's moved, and then a corner of each 2 by 2 block is black.
pub data View { right: Shift = 0, down: Shift = 0, resting: Corner? = none }

pub type Parity = Int where 0 <= it <= 1
pub data Corner { column: Parity, row: Parity }

// Both patterns come round within twelve hours, so the afternoon's views are the morning's.
pub fn Protection.view(self, minute: Size) -> View {
  claim result.right == @drift * promises.steps_right(minute)
  claim result.down == @drift * promises.steps_down(minute)

  (right, down) = direction(minute % 9)
  View {
    right: right * @drift,
    down: down * @drift,
    resting: if @resting { resting_corner(minute % 4) } else { none },
  }
}

table direction(step: Int) -> (Int, Int) {
  0    => (0, 0)
  1    => (1, 0)
  2    => (1, 1)
  3    => (0, 1)
  4    => (-1, 1)
  5    => (-1, 0)
  6    => (-1, -1)
  7    => (0, -1)
  else => (1, -1)
}

table resting_corner(step: Int) -> Corner {
  0    => Corner { column: 0, row: 0 }
  1    => Corner { column: 1, row: 0 }
  2    => Corner { column: 1, row: 1 }
  else => Corner { column: 0, row: 1 }
}

// Says that a pixel of the picture is shown: it's still on the screen, and isn't resting there.
pub spec fn View.shows(self, screen: Screen, x: Int, y: Int) -> Bool {
  (column, row) = (x + @right, y + @down)
  0 <= x < screen.width
    and 0 <= y < screen.height
    and 0 <= column < screen.width
    and 0 <= row < screen.height
    and not (@resting is some(resting) and column % 2 == resting.column and row % 2 == resting.row)
}

// Which of a tile's pixels are shown.
pub inline fn View.shown_in(self, screen: Screen, block: Block, cell: Cell) -> u64 {
  proved require screen.has_block(block)
  claim never panics
  claim every at in 0..grid_size {
    has_bit(result, at)
      == @shows(screen, block.left_of(cell) + at % grid_side, block.top_of(cell) + at / grid_side)
  }

  (left, top) = (block.left_of(cell), block.top_of(cell))
  (from_x, to_x) = (max(-@right, 0) - left, screen.width - max(@right, 0) - left)
  (from_y, to_y) = (max(-@down, 0) - top, screen.height - max(@down, 0) - top)
  @not_resting() & rectangle(from_x, to_x, from_y, to_y)
}

// The cells of a grid that are in a range of columns and a range of rows.
inline fn rectangle(from_x: Int, to_x: Int, from_y: Int, to_y: Int) -> u64 {
  claim never panics
  claim every at in 0..grid_size {
    has_bit(result, at) == (from_x <= at % grid_side < to_x and from_y <= at / grid_side < to_y)
  }

  if from_x <= 0 and from_y <= 0 and to_x >= grid_side and to_y >= grid_side {
    return u64.max_value()
  }

  if to_x <= 0 or to_y <= 0 { return 0 }

  var cells = corner(to_x, to_y)
  if from_x > 0 { cells &= ~corner(from_x, grid_side) }
  if from_y > 0 { cells &= ~corner(grid_side, from_y) }
  cells
}

// The pixels of a tile that won't be resting once they've moved. It's the same for every tile.
inline fn View.not_resting(self) -> u64 {
  resting = @resting else return u64.max_value()
  ~every_other((resting.column - @right).floor_mod(2), (resting.row - @down).floor_mod(2))
}

// The cells of a grid that are in every other column and every other row, from these on.
inline fn every_other(column: Parity, row: Parity) -> u64 {
  claim every at in 0..grid_size {
    has_bit(result, at) == (at % grid_side % 2 == column and at / grid_side % 2 == row)
  }

  u64(0x0055_0055_0055_0055) <<% (row * grid_side + column)
}

// Turns a picture into the frame that's shown. It's done in place, since two frames don't fit in a
// core's cache together.
pub fn View.apply(self, edit frame: Frame) {
  spec screen = Screen { width: old frame.width, height: old frame.height }

  claim never panics
  claim frame.width == screen.width and frame.height == screen.height
  claim if self == (View {}) { identical(frame, old frame) }
  claim every y in 0..screen.height {
    every x in 0..screen.width {
      frame.pixels.get(y * screen.width + x)
        == if @shows(screen, x - @right, y - @down) {
          (old frame).pixels.get((y - @down) * screen.width + x - @right)
        } else {
          0
        }
    }
  }

  if self == (View {}) { return }

  slide(edit frame.pixels, @down * frame.width + @right)
  @black_out(Screen { width: frame.width, height: frame.height }, edit frame.pixels)
}

// Moves every pixel along by an offset. Some run on into another row, and some are left behind.
fn slide(edit pixels: [u32], offset: Int) {
  proved require offset.abs() <= 1 << 20
  claim never panics
  claim every at in 0..pixels.size {
    if 0 <= at - offset < pixels.size { pixels[at] == (old pixels)[at - offset] }
  }

  if offset != 0 and offset.abs() < pixels.size {
    pixels.copy_items(max(-offset, 0), max(offset, 0), pixels.size - offset.abs())
  }
}

// Clears the strips that the picture has left, and the pixels that are resting.
fn View.black_out(self, screen: Screen, edit pixels: [u32]) {
  proved require pixels.size == screen.width * screen.height
  claim never panics
  claim @is_blacked_out(pixels, old pixels, screen, screen.height)

  for y in 0..screen.height {
    @black_out_row(screen, y, edit pixels[y * screen.width..(y + 1) * screen.width])
  }
}

// Says that the first rows have only the pixels that are shown, and the others are as they were.
spec fn View.is_blacked_out(self, pixels: [u32], before: [u32], screen: Screen, rows: Int) -> Bool {
  pixels.size == before.size and every y in 0..screen.height {
    every x in 0..screen.width {
      is_kept = y >= rows or @shows(screen, x - @right, y - @down)
      pixels.get(y * screen.width + x) == if is_kept { before.get(y * screen.width + x) } else { 0 }
    }
  }
}

inline fn View.black_out_row(self, screen: Screen, y: Int, edit row: [u32]) {
  proved require 0 <= y < screen.height and row.size == screen.width
  claim never panics
  claim every x in 0..row.size {
    row[x] == if @shows(screen, x - @right, y - @down) { (old row)[x] } else { 0 }
  }

  if not (0 <= y - @down < screen.height) {
    row.fill(0)
    return
  }

  for x in 0..min(@right, row.size) { row[x] = 0 }
  for x in max(row.size + @right, 0)..row.size { row[x] = 0 }
  if @resting is some(resting) and y % 2 == resting.row {
    for pair in 0..(row.size + 1 - resting.column) / 2 { row[2 * pair + resting.column] = 0 }
  }
}

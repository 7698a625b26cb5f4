// Protects a screen from burn-in, by moving its picture each minute and resting some of its pixels.
import ./design { Face }
import ./frames { Frame }
import ./grids { Block, Cell, Screen, corner, grid_side, grid_size }

pub type Drift = Int where 0 <= it <= 16
pub type Shift = Int where -16 <= it <= 16

pub data Protection { drift: Drift = 0, resting: Bool = false }

// The drift is cut down until it can't push the tip of an hour or a minute hand off the screen.
pub fn Protection.of(face: Face, drift: Drift, resting: Bool) -> Protection {
  claim never panics

  var least = drift
  for shape in face.shapes {
    if shape.tells_time() and shape.form is :hand(hand) {
      across = F64(face.width) / 2.0 - shape.center.x.abs()
      down = F64(face.height) / 2.0 - shape.center.y.abs()
      least = (min(across, down) - hand.length).to_int_clamped(0, least)
    }
  }

  Protection { drift: least, resting }
}

// How one minute's picture is shown. It's moved, and then a corner of each 2 by 2 block is black.
pub data View { right: Shift = 0, down: Shift = 0, resting: Corner? = none }

pub type Parity = Int where 0 <= it <= 1
pub data Corner { column: Parity, row: Parity }

// Both patterns come round within twelve hours, so the afternoon's frames are the morning's.
pub fn Protection.view(self, minute: Size) -> View {
  (right, down) = direction(minute % 9)
  View {
    right: right * @drift,
    down: down * @drift,
    resting: if @resting { resting_corner(minute % 4) } else { none },
  }
}

table direction(step: Int) -> (Int, Int) {
  0    => (0, 0)
  1    => (1, 0)
  2    => (1, 1)
  3    => (0, 1)
  4    => (-1, 1)
  5    => (-1, 0)
  6    => (-1, -1)
  7    => (0, -1)
  else => (1, -1)
}

table resting_corner(step: Int) -> Corner {
  0    => Corner { column: 0, row: 0 }
  1    => Corner { column: 1, row: 0 }
  2    => Corner { column: 1, row: 1 }
  else => Corner { column: 0, row: 1 }
}

// Says that a pixel of the picture is shown: it's still on the screen, and isn't resting there.
pub spec fn View.shows(self, screen: Screen, x: Int, y: Int) -> Bool {
  (column, row) = (x + @right, y + @down)
  0 <= x < screen.width
    and 0 <= y < screen.height
    and 0 <= column < screen.width
    and 0 <= row < screen.height
    and not (@resting is some(resting) and column % 2 == resting.column and row % 2 == resting.row)
}

// Which of a tile's pixels are shown.
pub inline fn View.shown_in(self, screen: Screen, block: Block, cell: Cell) -> u64 {
  claim never panics
  claim every at in 0..grid_size {
    has_bit(result, at)
      == @shows(screen, block.left_of(cell) + at % grid_side, block.top_of(cell) + at / grid_side)
  }

  (left, top) = (block.left_of(cell), block.top_of(cell))
  (from_x, to_x) = (max(-@right, 0) - left, screen.width - max(@right, 0) - left)
  (from_y, to_y) = (max(-@down, 0) - top, screen.height - max(@down, 0) - top)
  if from_x <= 0 and from_y <= 0 and to_x >= grid_side and to_y >= grid_side { return @awake() }
  if to_x <= 0 or to_y <= 0 { return 0 }

  var shown = @awake() & corner(to_x, to_y)
  if from_x > 0 { shown &= ~corner(from_x, grid_side) }
  if from_y > 0 { shown &= ~corner(grid_side, from_y) }
  shown
}

// The pixels of a tile that won't be resting once they've moved. It's the same for every tile.
inline fn View.awake(self) -> u64 {
  resting = @resting else return u64.max_value()
  (column, row) = ((resting.column - @right).floor_mod(2), (resting.row - @down).floor_mod(2))
  top_left_corners: u64 = 0x0055_0055_0055_0055
  ~(top_left_corners <<% (row * grid_side + column))
}

// Turns a picture into the frame that's shown. It's done in place, since two frames don't fit in a
// core's cache together.
pub fn View.apply(self, edit frame: Frame) {
  claim never panics

  if self == (View {}) { return }

  (width, height) = (frame.width, frame.height)
  slide(edit frame.pixels, @down * width + @right)
  @black_out(width, height, edit frame.pixels)
}

// Moves every pixel along by an offset. Some run on into another row, and some are left behind.
fn slide(edit pixels: [u32], offset: Int) {
  if offset != 0 and offset.abs() < pixels.size {
    pixels.copy_items(max(-offset, 0), max(offset, 0), pixels.size - offset.abs())
  }
}

// Clears the strips that the picture has left, and the pixels that are resting.
fn View.black_out(self, width: Int, height: Int, edit pixels: [u32]) {
  for y in 0..height {
    edit row = pixels[y * width..(y + 1) * width]
    if not (0 <= y - @down < height) {
      row.fill(0)
      continue
    }

    for x in 0..min(@right, width) { row[x] = 0 }
    for x in max(width + @right, 0)..width { row[x] = 0 }
    if @resting is some(resting) and y % 2 == resting.row {
      for x in resting.column..width by 2 { row[x] = 0 }
    }
  }
}

// The screen is cut into blocks of 8 by 8 tiles, and each tile into 8 by 8 pixels. The vector
// loops work on one such grid at a time.
part proofs/grids

import masks
import ./design { Side }

pub const grid_side = 8
pub const grid_size = grid_side * grid_side
pub const block_side = grid_side * grid_side

// A grid's cells go row by row. A set of them is a u64, with a bit for each.
pub type Cell = masks.Lane64
pub type Grid<T> = [T; grid_size]

// Goes through a set's cells in order.
pub type Cells { pub readonly left: u64 }

pub inline fn Cells.new(cells: u64) -> Cells { Cells { left: cells } }

pub Cells is Iterator {
  inline fn next(edit self) -> Cell? {
    claim result is none or @left < old @left
    claim match result {
      some(cell) => has_bit(old @left, cell) and @left == old @left & ~(u64(1) << cell)
      none => old @left == 0 and @left == 0
    }

    if @left == 0 { return none }
    cell = masks.first_set_bit(@left)
    @left = masks.clear_first_set_bit(@left)
    cell
  }
}

// Says that a loop over `cells` has been through those that are `seen`, and no others.
pub spec fn Cells.has_seen(self, seen: u64, cells: u64) -> Bool {
  @left & ~cells == 0 and seen == cells & ~@left
}

// The cell in a column and a row, which wrap around.
pub spec fn cell_at(column: Int, row: Int) -> Cell {
  row.floor_mod(grid_side) * grid_side + column.floor_mod(grid_side)
}

// Which of its block's tiles a pixel is in.
pub spec fn tile_at(x: Int, y: Int) -> Cell { cell_at(x / grid_side, y / grid_side) }

pub inline fn has(cells: u64, cell: Cell) -> Bool {
  claim result == has_bit(cells, cell)

  ((cells >> cell) & 1) != 0
}

// How many of the cells come before this one.
pub inline fn rank(cells: u64, cell: Cell) -> Int {
  claim result == count_ones(cells, cell)

  earlier = cells & ((u64(1) << cell) - 1)
  proof ones_of_low_bits(cells, earlier, cell, grid_size)
  earlier.count_ones()
}

// The cells that are in the first `across` columns and the first `down` rows.
pub inline fn corner(across: Int, down: Int) -> u64 {
  require across > 0, down > 0
  claim every cell in 0..grid_size {
    has_bit(result, cell) == (cell % grid_side < across and cell / grid_side < down)
  }

  first_column = u64(0x0101_0101_0101_0101) >> (grid_side * (grid_side - min(down, grid_side)))
  first_column *% ((u64(1) << min(across, grid_side)) - 1)
}

// A distance changes no faster than its point moves. So across a square of pixels it stays this
// close to the distance at the middle, with a little to spare for rounding.
pub inline fn spread(side: Int) -> F64 { F64(side - 1) * 0.7072 + 0.05 }

pub data Screen { width: Side, height: Side }

pub type Position = Int where 0 <= it < 4096

pub data Block {
  number: Size,  // Blocks are numbered row by row.
  left: Position,
  top: Position,
  x: F64,  // Where the middle of its top left pixel is, from the middle of the screen.
  y: F64,
  on_screen: u64,
}

pub inline fn Block.left_of(self, tile: Cell) -> Int { @left + tile % grid_side * grid_side }
pub inline fn Block.top_of(self, tile: Cell) -> Int { @top + tile / grid_side * grid_side }

pub fn Screen.blocks_across(self) -> Int { @width.ceil_div(block_side) }
pub fn Screen.blocks_down(self) -> Int { @height.ceil_div(block_side) }
pub fn Screen.block_count(self) -> Int { @blocks_across() * @blocks_down() }

// The number of the block that a pixel is in.
pub spec fn Screen.number_at(self, x: Int, y: Int) -> Int {
  y / block_side * @blocks_across() + x / block_side
}

// Says that a block is where its number puts it, and knows which of its tiles are on the screen.
pub spec fn Screen.has_block(self, block: Block) -> Bool {
  block.left % block_side == 0
    and block.left < @width
    and block.top % block_side == 0
    and block.top < @height
    and block.number == block.top / block_side * @blocks_across() + block.left / block_side
    and block.number < @block_count()
    and every cell in 0..grid_size {
      has_bit(block.on_screen, cell)
        == (block.left_of(cell) < @width and block.top_of(cell) < @height)
    }
}

pub fn Screen.blocks(self) -> List<Block> {
  claim never panics
  claim result.size == @block_count()
  claim every number, block in result { block.number == number and @has_block(block) }

  var blocks = List<Block>()
  for row in 0..@blocks_down() {
    for column in 0..@blocks_across() { blocks.push(@block(column, row)) }
  }

  blocks
}

// Visits the blocks that come within `margin` of a rectangle, across and down. Its least and
// greatest x and y are measured from the middle of the screen.
pub inline fn Screen.each_block(
  self,
  xs: (F64, F64),
  ys: (F64, F64),
  margin: F64,
  visit: fn(Block),
) {
  (first_column, end_column) = blocks_between(xs.0 - margin, xs.1 + margin, @width)
  (first_row, end_row) = blocks_between(ys.0 - margin, ys.1 + margin, @height)
  for row in first_row..end_row {
    for column in first_column..end_column { visit(@block(column, row)) }
  }
}

inline fn blocks_between(low: F64, high: F64, side: Side) -> (Int, Int) {
  (middle, count) = (F64(side) / 2.0, side.ceil_div(block_side))
  first = ((middle + low) / F64(block_side)).to_int_clamped(0, count)
  (first, ((middle + high) / F64(block_side) + 1.0).to_int_clamped(0, count))
}

inline fn Screen.block(self, column: Int, row: Int) -> Block {
  proved require 0 <= column < @blocks_across(), 0 <= row < @blocks_down()
  claim never panics
  claim @has_block(result) and result.number == row * @blocks_across() + column

  (left, top) = (column * block_side, row * block_side)
  Block {
    number: row * @blocks_across() + column,
    left,
    top,
    x: F64(left) + 0.5 - F64(@width) / 2.0,
    y: F64(top) + 0.5 - F64(@height) / 2.0,
    on_screen: corner((@width - left).ceil_div(grid_side), (@height - top).ceil_div(grid_side)),
  }
}

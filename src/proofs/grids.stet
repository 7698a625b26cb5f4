part of grids

// Clearing the bits from `end` up leaves the ones that are below it.
proof fn ones_of_low_bits(cells: u64, low: u64, end: Int, size: Int) {
  require 0 <= end < grid_size, 0 <= size <= grid_size
  require low == cells & ((u64(1) << end) - 1)
  claim count_ones(low, size) == count_ones(cells, min(end, size))

  if size > 0 { ones_of_low_bits(cells, low, end, size - 1) }
}

// Each cell of a set has its own rank, which is less than the set's size.
pub proof fn ranks_are_distinct(cells: u64) {
  claim every a in 0..grid_size {
    if has_bit(cells, a) { count_ones(cells, a) < cells.count_ones() }
  }

  claim every b in 0..grid_size {
    every a in 0..b {
      if has_bit(cells, a) { count_ones(cells, a) < count_ones(cells, b) }
    }
  }

  prove every b in 0..=grid_size {
    every a in 0..b {
      if has_bit(cells, a) { count_ones(cells, a) < count_ones(cells, b) }
    }
  }
}

pub proof fn ones_are_counted(cells: u64, end: Int) {
  require 0 <= end <= grid_size
  claim count_ones(cells, end) == range_list(0, end).count(cell => has_bit(cells, cell))

  if end > 0 { ones_are_counted(cells, end - 1) }
}

pub proof fn block_is_placed(screen: Screen, block: Block, column: Int, row: Int) {
  require screen.has_block(block), 0 <= column < screen.blocks_across(), 0 <= row
  claim (block.number == row * screen.blocks_across() + column)
    == (block.left == column * block_side and block.top == row * block_side)
}

pub proof fn pixel_has_a_block(screen: Screen, x: Int, y: Int) {
  require 0 <= x < screen.width, 0 <= y < screen.height
  claim 0 <= screen.number_at(x, y) < screen.block_count()
}

pub proof fn pixel_is_in_one_block(screen: Screen, block: Block, x: Int, y: Int) {
  spec (across, down) = (x - block.left, y - block.top)

  require screen.has_block(block), 0 <= x < screen.width, 0 <= y < screen.height

  claim (screen.number_at(x, y) == block.number)
    == (0 <= across < block_side and 0 <= down < block_side)
  claim if screen.number_at(x, y) == block.number {
    tile_at(x, y) == cell_at(across / grid_side, down / grid_side)
      and cell_at(x, y) == cell_at(across, down)
      and has_bit(block.on_screen, tile_at(x, y))
  }
}

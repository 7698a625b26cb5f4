part of grids

// Clearing the bits from `end` up leaves the ones that are below it.
proof fn ones_of_low_bits(cells: u64, low: u64, end: Int, size: Int) {
  require 0 <= end < grid_size, 0 <= size <= grid_size
  require low == cells & ((u64(1) << end) - 1)
  claim count_ones(low, size) == count_ones(cells, min(end, size))

  if size > 0 {
    ones_of_low_bits(cells, low, end, size - 1)
    prove has_bit(low, size - 1) == (size <= end and has_bit(cells, size - 1)) by bits
  }
}

// Each cell of a set has its own rank, which is less than the set's size.
pub proof fn ranks_are_distinct(cells: u64) {
  claim every a in 0..grid_size {
    if has_bit(cells, a) { count_ones(cells, a) < cells.count_ones() }
  }

  claim every b in 0..grid_size {
    every a in 0..b {
      if has_bit(cells, a) { count_ones(cells, a) < count_ones(cells, b) }
    }
  }

  prove every b in 0..=grid_size {
    every a in 0..b {
      if has_bit(cells, a) { count_ones(cells, a) < count_ones(cells, b) }
    }
  } by {
    rank_grows(cells, b)
  }
}

proof fn rank_grows(cells: u64, end: Int) {
  require 0 <= end <= grid_size
  claim every a in 0..end {
    if has_bit(cells, a) { count_ones(cells, a) < count_ones(cells, end) }
  }

  if end > 0 { rank_grows(cells, end - 1) }
}

pub proof fn same_cells_are_equal(a: u64, b: u64) {
  require every cell in 0..grid_size { has_bit(a, cell) == has_bit(b, cell) }
  claim a == b by bits
}

pub proof fn ones_are_counted(cells: u64, end: Int) {
  require 0 <= end <= grid_size
  claim count_ones(cells, end) == range_list(0, end).count(cell => has_bit(cells, cell))

  if end > 0 { ones_are_counted(cells, end - 1) }
}

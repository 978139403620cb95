// Counts and tallies the records of one list.
import ./categories { Category }
import ./layout { Column }
import ./record_list { RecordList, count_ones }
import ./tile { Block, lanes }

// Asks that the column at `position` has this category, which is one that the tree stores.
pub data Filter { position: Size, category: Category }

// A column of a table, whose neighboring categories are `stride` cells apart.
pub data Axis { position: Size, stride: Size }

// Making one cell's mask takes about as long as decoding this many records.
const records_per_mask = 6

pub simd fn count_matches(list: RecordList, columns: [Column], filters: [Filter]) -> Int {
  var total = 0
  for block in 0..list.block_count() { total += count_ones(matches(list, block, columns, filters)) }
  total
}

inline fn matches(list: RecordList, block: Int, columns: [Column], filters: [Filter]) -> Block {
  var mask = list.everyone(block)
  for filter in filters {
    mask = list.narrow(mask, block, columns[filter.position].field, filter.category)
  }

  mask
}

// Adds `weight` to the cell of each record that passes the filters. There's at least one axis.
pub simd fn tally(
  list: RecordList,
  columns: [Column],
  filters: [Filter],
  axes: [Axis],
  weight: Int,
  edit cells: [Int],
) {
  has_few_cells = cells.size * records_per_mask <= min(list.size, 64 * lanes)
  for block in 0..list.block_count() {
    mask = matches(list, block, columns, filters)
    tallying = BlockTally { list, block, columns, weight }
    if has_few_cells {
      tallying.by_cell(mask, axes, edit cells)
    } else {
      tallying.by_record(mask, axes, edit cells)
    }
  }
}

type BlockTally { list: RecordList, block: Int, columns: [Column], weight: Int }

// Splits the mask by each axis in turn, and counts the bits that are left for each cell.
simd fn BlockTally.by_cell(self, mask: Block, axes: [Axis], edit cells: [Int]) {
  claim terminates

  column = @columns[axes[0].position]
  for category in 0..column.category_count {
    part = @list.narrow(mask, @block, column.field, category)
    at = category * axes[0].stride
    if axes.size == 1 {
      cells[at] += @weight * count_ones(part)
    } else {
      // allow(deep-input): each axis at least doubles the cells, and there are few of those.
      @by_cell(part, axes[1..], edit cells[at..])
    }
  }
}

inline fn BlockTally.by_record(self, mask: Block, axes: [Axis], edit cells: [Int]) {
  for lane in 0..lanes {
    var left = mask[lane]
    if left == 0 { continue }

    indexes = @cell_indexes(lane, axes)
    for _ in 0..left.count_ones() {
      cells[indexes[left.trailing_zeros()]] += @weight
      left &= left - 1
    }
  }
}

// The cells of 64 records. Bits past the list's end give numbers that mean nothing, and may wrap.
inline fn BlockTally.cell_indexes(self, lane: Int, axes: [Axis]) -> [u32; 64] {
  var indexes = [u32(0); 64]
  for axis in axes {
    field = @columns[axis.position].field
    for bit in 0..field.width {
      step = u32(axis.stride << bit)
      word = @list.load_word(field.first_plane + bit, @block, lane)
      (low, high) = (u32.wrap(word), u32(word >> 32))
      for k in 0..32 {
        indexes[k] +%= if (low & (u32(1) << k)) != 0 { step } else { 0 }
      }

      for k in 0..32 {
        indexes[32 + k] +%= if (high & (u32(1) << k)) != 0 { step } else { 0 }
      }
    }
  }

  indexes
}

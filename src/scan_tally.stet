// Fills in a table from the records of one list.
part of scan

// Counting a cell's mask takes about as long as decoding this many records.
const records_per_mask = 2

// The running counts for more cells wouldn't stay in the cache.
const max_masks = 512

// Adds `weight` to the cell of each record that passes the filters. There's at least one axis, and
// the first changes fastest.
pub fn tally(
  list: RecordList,
  columns: [Column],
  filters: [Filter],
  axes: [Axis],
  weight: Int,
  edit cells: [Int],
) {
  require cells.size <= 1 << 32
  spec is_sound = can_tally(list, columns, axes, (old cells).size)

  claim if is_sound {
    is_tallied(cells, old cells, list, columns, filters, axes, weight, list.size)
  }

  if cells.size > min(list.size / records_per_mask, max_masks) {
    tally_by_record(list, columns, filters, axes, weight, edit cells)
  } else if is_long(list) {
    tally_by_cell<long>(list, columns, filters, axes, weight, edit cells)
  } else {
    tally_by_cell<short>(list, columns, filters, axes, weight, edit cells)
  }
}

// Splits each stripe's mask by one axis after another, and counts the bits that are left for each
// cell. The lanes' counts are only added together at the end.
simd fn tally_by_cell<n>(
  list: RecordList,
  columns: [Column],
  filters: [Filter],
  axes: [Axis],
  weight: Int,
  edit cells: [Int],
) {
  proved require n == short or list.size > 64
  spec is_sound = can_tally(list, columns, axes, (old cells).size)

  claim if is_sound {
    is_tallied(cells, old cells, list, columns, filters, axes, weight, list.size)
  }

  for filter in filters { prefetch_start(list, columns[filter.position].field) }
  for axis in axes { prefetch_start(list, columns[axis.position].field) }

  last = axes[axes.size - 1]
  var masks = List.filled(last.stride, [u64(0); n]), sums = List.filled(cells.size, blank_block)
  spec var counted = 0
  for first in 0..list.word_count() by n {
    invariant counted == first and first % n == 0
    invariant if is_sound {
      every cell, sum in sums {
        sum.sum() == cell_matches(list, columns, filters, axes, cell, 64 * first)
      }
    }

    stripe = Stripe<n>.new(list, first)
    masks[0] = matches(stripe, columns, filters)
    for done in 0..axes.size - 1 {
      invariant if is_sound { are_split(masks, stripe, columns, filters, axes[..done]) }

      proof if is_sound { earlier_axes(axes, columns, done + 1) }
      split_masks(stripe, columns, filters, axes[..done + 1], edit masks)
    }

    add_cells(stripe, first, columns, filters, axes, masks, edit sums)
    spec counted += n
  }

  proof if is_sound {
    prove every cell, sum in sums {
      sum.sum() == matches_before(list, columns, filters + cell_filters(axes, cell), list.size)
    } by {
      none_is_past_the_end(list, columns, filters + cell_filters(axes, cell), 64 * counted)
    }
  }

  for at, sum in sums { cells[at] += weight * total(sum) }
}

// Turns the masks for the earlier axes into a run of as many for each of the last one's categories.
inline fn split_masks<n>(
  stripe: Stripe<n>,
  columns: [Column],
  _filters: [Filter],
  axes: [Axis],
  edit masks: [[u64; n]],
) {
  spec earlier = axes.first_items(max(axes.size - 1, 0))
  spec is_sound = can_split(stripe, columns, axes)
    and cell_count(axes, columns) <= (old masks).size
    and are_split(old masks, stripe, columns, _filters, earlier)

  claim if is_sound { are_split(masks, stripe, columns, _filters, axes) }

  Axis { position, stride } = axes[axes.size - 1]
  Column { field, category_count, .. } = columns[position]
  spec var next = Int(category_count)
  stripe.each_number(field, category_count, (category, bits) => {
    invariant next == min(category + 1, category_count)
    invariant if is_sound {
      (every cell in next * stride..category_count * stride {
        is_split(masks, stripe, columns, _filters, axes, cell)
      }) and (next == 0 or masks[..stride] == (old masks)[..stride])
    }

    for at in 0..stride {
      invariant if is_sound {
        every cell in category * stride..category * stride + at {
          is_split(masks, stripe, columns, _filters, axes, cell)
        }
      }

      mask = both(masks[at], bits)
      proof if is_sound {
        one_more_axis(stripe, columns, _filters, axes, category, at, masks[at], bits, mask)
      }

      masks[category * stride + at] = mask
    }

    spec next = category
  })
}

// The same, but the new masks are only counted.
inline fn add_cells<n>(
  stripe: Stripe<n>,
  _first: Size,
  columns: [Column],
  _filters: [Filter],
  axes: [Axis],
  masks: [[u64; n]],
  edit sums: [Block],
) {
  spec earlier = axes.first_items(max(axes.size - 1, 0))
  spec is_sound = can_split(stripe, columns, axes)
    and stripe.is_from(_first)
    and cell_count(axes, columns) == (old sums).size
    and masks.size == cell_count(earlier, columns)
    and are_split(masks, stripe, columns, _filters, earlier)
    and every cell, sum in old sums {
      sum.sum() == cell_matches(stripe.list, columns, _filters, axes, cell, 64 * _first)
    }

  claim if is_sound {
    every cell, sum in sums {
      sum.sum() == cell_matches(stripe.list, columns, _filters, axes, cell, 64 * (_first + n))
    }
  }

  Column { field, category_count, .. } = columns[axes[axes.size - 1].position]
  spec var next = Int(category_count)
  stripe.each_number(field, category_count, (category, bits) => {
    invariant next == min(category + 1, category_count)
    invariant if is_sound {
      every cell, sum in sums {
        sum.sum() == cell_matches(
          stripe.list,
          columns,
          _filters,
          axes,
          cell,
          64 * if cell >= next * masks.size { _first + n } else { _first },
        )
      }
    }

    spec before = sums
    edit row = sums.chunk(category, masks.size)
    for at in 0..masks.size {
      invariant if is_sound {
        every i, sum in row {
          sum.sum() == cell_matches(
            stripe.list,
            columns,
            _filters,
            axes,
            category * masks.size + i,
            64 * if i < at { _first + n } else { _first },
          )
        }
      }

      mask = both(masks[at], bits)
      proof if is_sound {
        one_more_axis(stripe, columns, _filters, axes, category, at, masks[at], bits, mask)
        one_more_stripe(
          stripe,
          _first,
          columns,
          _filters + cell_filters(axes, category * masks.size + at),
          mask,
        )
      }

      add_ones(edit row[at], mask)
    }

    spec next = category
  })
}

inline fn both<n>(a: [u64; n], b: [u64; n]) -> [u64; n] {
  claim every k in 0..n { result[k] == a[k] & b[k] }

  var bits = a
  for k in 0..n { bits[k] &= b[k] }
  bits
}

simd fn tally_by_record(
  list: RecordList,
  columns: [Column],
  filters: [Filter],
  axes: [Axis],
  weight: Int,
  edit cells: [Int],
) {
  proved require cells.size <= 1 << 32
  spec is_sound = can_tally(list, columns, axes, (old cells).size)

  claim if is_sound {
    is_tallied(cells, old cells, list, columns, filters, axes, weight, list.size)
  }

  for block in 0..list.block_count() {
    invariant if is_sound {
      is_tallied(cells, old cells, list, columns, filters, axes, weight, 512 * block)
    }

    mask = matches(Stripe<short>.new(list, block * lanes), columns, filters)
    for lane in 0..lanes {
      invariant if is_sound {
        is_tallied(cells, old cells, list, columns, filters, axes, weight, 512 * block + 64 * lane)
      }

      WordTally { list, block, lane, columns, weight }.by_record(
        mask[lane],
        filters,
        axes,
        edit cells,
      )
    }
  }

  proof if is_sound {
    prove every cell in 0..cells.size {
      cell_matches(list, columns, filters, axes, cell, 512 * list.block_count())
        == cell_matches(list, columns, filters, axes, cell, list.size)
    }
  }
}

// The 64 records in one lane of a block.
type WordTally { list: RecordList, block: Size, lane: Size, columns: [Column], weight: Int }

spec fn WordTally.first(self) -> Int { 512 * @block + 64 * @lane }

inline fn WordTally.by_record(
  self,
  mask: u64,
  _filters: [Filter],
  axes: [Axis],
  edit cells: [Int],
) {
  spec is_sound = can_tally(@list, @columns, axes, (old cells).size)
    and (old cells).size <= 1 << 32
    and @first() >= 0
    and every j in 0..64 {
      has_bit(mask, j) == is_match(@list, @columns, _filters, @first() + j)
    }

  claim if is_sound { @has_tallied(cells, old cells, _filters, axes, 64) }

  var left = mask
  spec var done = 0
  if left != 0 {
    indexes = @cell_indexes(axes)
    for taken in 0..mask.count_ones() {
      invariant 0 <= done <= 64 and left.count_ones() == mask.count_ones() - taken
      invariant every j in 0..64 { has_bit(left, j) == (j >= done and has_bit(mask, j)) }
      invariant if is_sound { @has_tallied(cells, old cells, _filters, axes, done) }

      lowest = left.trailing_zeros()
      proof lowest_one_is_cleared(left)
      proof if is_sound {
        record_is_in_its_cell(@list, @columns, _filters, axes, @first() + lowest)
        none_match_between(@list, @columns, _filters, axes, @first() + done, @first() + lowest)
      }

      cells[indexes[lowest]] += @weight
      left &= left - 1
      spec done = lowest + 1
    }
  }

  proof if is_sound {
    none_match_between(@list, @columns, _filters, axes, @first() + done, @first() + 64)
  }
}

// The cells of 64 records. Bits past the list's end give numbers that mean nothing, and may wrap.
inline fn WordTally.cell_indexes(self, axes: [Axis]) -> [u32; 64] {
  claim every j in 0..64 {
    result[j] == cell_of(@list, @columns, axes, @first() + j) % (1 << 32)
  }

  var indexes = [u32(0); 64]
  for done, axis in axes {
    field = @columns[axis.position].field
    for bit in 0..field.width {
      invariant every j in 0..64 {
        record = @first() + j
        indexes[j]
          == (
            cell_of(@list, @columns, axes[..done], record)
              + axis.stride * @list.number(record, field.first_plane, bit)
          ) % (1 << 32)
      }

      word = @list.load_word(field.first_plane + bit, @block, @lane)
      add_under_ones(edit indexes, word, u32(axis.stride << bit))
    }
  }

  indexes
}

inline fn add_under_ones(edit indexes: [u32; 64], word: u64, step: u32) {
  claim every j in 0..64 {
    indexes[j] == ((old indexes)[j] + if has_bit(word, j) { step } else { 0 }) % (1 << 32)
  }

  (low, high) = (u32.wrap(word), u32(word >> 32))
  for k in 0..32 {
    indexes[k] +%= if (low & (u32(1) << k)) != 0 { step } else { 0 }
  }

  for k in 0..32 {
    indexes[32 + k] +%= if (high & (u32(1) << k)) != 0 { step } else { 0 }
  }
}

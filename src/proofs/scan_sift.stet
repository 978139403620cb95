// Why sifting a list adds each of its records to its own cell.
part of scan

// The list's records as rows. Their categories mean nothing in the columns that it doesn't cover.
pub spec fn rows_in(list: RecordList, columns: [Column], end: Int) -> [[Int]] {
  range_list(0, end).map(record => row_in(list, columns, record))
}

// Whether each sieve's runs fit in its column's field.
pub spec fn can_sift(columns: [Column], sieves: [Sieve]) -> Bool {
  every sieve in sieves {
    columns.get(sieve.position) is some(column) and column.field.can_hold(end_of(sieve.runs))
  }
}

pub proof fn list_is_sifted_as_its_rows(
  list: RecordList,
  columns: [Column],
  column_count: Int,
  rows: [[Int]],
  sieves: [Sieve],
) {
  require 0 <= column_count <= columns.size, is_list_of(list, columns[..column_count], rows)
  require are_for(sieves, columns), every sieve in sieves { sieve.position < column_count }
  claim can_sift(columns, sieves)
  claim every cell: Int {
    list_sifted(list, columns, sieves, cell, list.size) == sifted(rows, sieves, cell)
  } by {
    covered = columns[..column_count]
    prove every record in 0..list.size {
      lands(row_in(list, columns, record), sieves, cell)
        == lands(row_in(list, covered, record), sieves, cell)
    }

    prove every row in rows {
      lands(row.first_items(column_count), sieves, cell) == lands(row, sieves, cell)
    }

    prove list_sifted(list, columns, sieves, cell, list.size)
      == sifted(rows_in(list, covered, list.size), sieves, cell)
  }
}

// The records before number `end` that land in a cell.
pub spec fn list_sifted(
  list: RecordList,
  columns: [Column],
  sieves: [Sieve],
  cell: Int,
  end: Int,
) -> Int {
  range_list(0, end)
    .count(record => record < list.size and lands(row_in(list, columns, record), sieves, cell))
}

spec fn Sifter.row(self, record: Int) -> [Int] { row_in(@list, @columns, record) }

spec fn Sifter.has_sifted(
  self,
  sheet: Sheet,
  before: Sheet,
  sieves: [Sieve],
  target: Target,
  end: Int,
) -> Bool {
  every cell: Size {
    sheet.at(cell)
      == before.at(cell)
        + target.weight * list_sifted(@list, @columns, sieves, cell - target.base, end)
  }
}

spec fn Sifter.passes_masks(self, record: Int, sieves: [Sieve]) -> Bool {
  every sieve in sieves {
    if @is_mask(sieve) { sieve.offset_of(@row(record)) is not none }
  }
}

// How far the sieves that aren't masks move a record, if they keep it.
spec fn Sifter.split_offset(self, record: Int, sieves: [Sieve]) -> Int? {
  sieve = sieves.last() else return 0
  earlier = try @split_offset(record, sieves[..sieves.size - 1])
  if @is_mask(sieve) { earlier } else { earlier + (try sieve.offset_of(@row(record))) }
}

proof fn masks_and_splits_make_the_sieves(sifter: Sifter, record: Int, sieves: [Sieve], cell: Int) {
  claim lands(sifter.row(record), sieves, cell)
    == (sifter.passes_masks(record, sieves) and sifter.split_offset(record, sieves) == cell)
  decreases sieves.size

  if sieves.last() is some(sieve) {
    offset = sieve.offset_of(sifter.row(record)) else 0
    masks_and_splits_make_the_sieves(sifter, record, sieves[..sieves.size - 1], cell - offset)
  }
}

proof fn masks_dont_split(sifter: Sifter, record: Int, sieves: [Sieve], count: Int) {
  require 0 <= count <= sieves.size, every at in count..sieves.size { sifter.is_mask(sieves[at]) }
  claim sifter.split_offset(record, sieves) == sifter.split_offset(record, sieves[..count])

  if count < sieves.size {
    masks_dont_split(sifter, record, sieves[..sieves.size - 1], count)
  }
}

spec fn is_marked(masks: [u64], bit: Int) -> Bool {
  bit >= 0 and has_bit(masks.get(bit / 64) else 0, bit % 64)
}

// The records that are split into a cell, among the masks' bits before `end`. The masks are for the
// list's words from `first` on.
spec fn Sifter.split_count(
  self,
  masks: [u64],
  first: Int,
  sieves: [Sieve],
  cell: Int,
  end: Int,
) -> Int {
  range_list(0, end)
    .count(bit => is_marked(masks, bit) and @split_offset(64 * first + bit, sieves) == cell)
}

spec fn Sifter.has_split(
  self,
  sheet: Sheet,
  before: Sheet,
  masks: [u64],
  first: Int,
  sieves: [Sieve],
  target: Target,
  end: Int,
) -> Bool {
  every cell: Size {
    sheet.at(cell)
      == before.at(cell)
        + target.weight * @split_count(masks, first, sieves, cell - target.base, end)
  }
}

// The same as `split_count`, for those whose category for the last sieve is before `end`.
spec fn Sifter.split_before(
  self,
  masks: [u64],
  first: Int,
  sieves: [Sieve],
  cell: Int,
  end: Int,
) -> Int {
  position = sieves.last()?.position else 0
  range_list(0, 64 * masks.size).count(bit => {
    is_marked(masks, bit)
      and category_in(@row(64 * first + bit), position) < end
      and @split_offset(64 * first + bit, sieves) == cell
  })
}

proof fn ones_are_marks(masks: [u64]) {
  claim masks.sum(mask => mask.count_ones())
    == range_list(0, 64 * masks.size).count(bit => is_marked(masks, bit))

  if masks.last() is some(mask) {
    start = 64 * (masks.size - 1)
    ones_are_marks(masks[..masks.size - 1])
    ones_are_bits(mask)
    prove every end in 0..65 {
      range_list(0, start + end).count(bit => is_marked(masks, bit))
        == range_list(0, start).count(bit => is_marked(masks, bit))
          + range_list(0, end).count(j => has_bit(mask, j))
    }
  }
}

// With only masks for sieves, every marked record is in the first cell.
proof fn masks_only_count(sifter: Sifter, masks: [u64], first: Int, sieves: [Sieve]) {
  spec ones = masks.sum(mask => mask.count_ones())

  require ones == 0 or every sieve in sieves { sifter.is_mask(sieve) }

  claim every cell: Int {
    sifter.split_count(masks, first, sieves, cell, 64 * masks.size)
      == if cell == 0 { ones } else { 0 }
  }

  ones_are_marks(masks)
  if ones > 0 {
    prove every bit in 0..64 * masks.size {
      sifter.split_offset(64 * first + bit, sieves) == 0
    } by {
      masks_dont_split(sifter, 64 * first + bit, sieves, 0)
    }
  }
}

proof fn later_masks_change_nothing(
  sifter: Sifter,
  masks: [u64],
  first: Int,
  sieves: [Sieve],
  count: Int,
) {
  require 0 <= count <= sieves.size, every at in count..sieves.size { sifter.is_mask(sieves[at]) }
  claim every cell: Int {
    sifter.split_count(masks, first, sieves, cell, 64 * masks.size)
      == sifter.split_count(masks, first, sieves[..count], cell, 64 * masks.size)
  }

  prove every bit in 0..64 * masks.size {
    sifter.split_offset(64 * first + bit, sieves)
      == sifter.split_offset(64 * first + bit, sieves[..count])
  } by {
    masks_dont_split(sifter, 64 * first + bit, sieves, count)
  }
}

// `own` has those of the masks' records that are in one of the last sieve's runs.
proof fn one_more_run(
  sifter: Sifter,
  masks: [u64],
  own: [u64],
  first: Int,
  sieves: [Sieve],
  run: Run,
) {
  require sieves.size > 0, own.size == masks.size

  spec sieve = sieves[sieves.size - 1]

  require not sifter.is_mask(sieve), sieve.runs.has(run)
  require run.offset is none or every bit in 0..64 * masks.size {
    is_marked(own, bit)
      == (is_marked(masks, bit)
        and run.has(category_in(sifter.row(64 * first + bit), sieve.position)))
  }

  claim every cell: Int {
    sifter.split_before(masks, first, sieves, cell, run.end)
      == sifter.split_before(masks, first, sieves, cell, run.first)
        + if run.offset is some(offset) {
          sifter.split_count(own, first, sieves[..sieves.size - 1], cell - offset, 64 * own.size)
        } else {
          0
        }
  }

  runs_give_their_offsets(sieve.runs)
}

proof fn runs_have_every_record(sifter: Sifter, masks: [u64], first: Int, sieves: [Sieve]) {
  require sieves.size > 0, not sifter.is_mask(sieves[sieves.size - 1])

  spec runs = sieves[sieves.size - 1].runs

  claim every cell: Int {
    sifter.split_before(masks, first, sieves, cell, 0) == 0
      and sifter.split_before(masks, first, sieves, cell, end_of(runs))
        == sifter.split_count(masks, first, sieves, cell, 64 * masks.size)
  }

  runs_give_their_offsets(runs)
}

// The masks are for the words from `at` on, and leave out those before `first`.
proof fn one_more_stripe_is_sifted(
  sifter: Sifter,
  masks: [u64],
  at: Int,
  first: Int,
  sieves: [Sieve],
) {
  require 0 <= at <= first, at == first or sifter.list.size <= 64 * (at + masks.size)
  require every bit in 0..64 * masks.size {
    record = 64 * at + bit
    is_marked(masks, bit)
      == (64 * first <= record < sifter.list.size and sifter.passes_masks(record, sieves))
  }

  claim every cell: Int {
    list_sifted(sifter.list, sifter.columns, sieves, cell, 64 * (first + masks.size))
      == list_sifted(sifter.list, sifter.columns, sieves, cell, 64 * first)
        + sifter.split_count(masks, at, sieves, cell, 64 * masks.size)
  } by {
    prove every end in 0..64 * masks.size + 1 {
      list_sifted(sifter.list, sifter.columns, sieves, cell, max(64 * at + end, 64 * first))
        == list_sifted(sifter.list, sifter.columns, sieves, cell, 64 * first)
          + sifter.split_count(masks, at, sieves, cell, end)
    } by {
      masks_and_splits_make_the_sieves(sifter, 64 * at + end - 1, sieves, cell)
    }
  }
}

spec fn Sifter.can_read<n>(self, stripe: Stripe<n>, sieves: [Sieve]) -> Bool {
  identical(stripe.list, @list) and stripe.is_aligned() and can_sift(@columns, sieves)
}

proof fn none_is_marked_between(
  sifter: Sifter,
  masks: [u64],
  first: Int,
  sieves: [Sieve],
  start: Int,
  end: Int,
) {
  require 0 <= start <= end, every bit in start..end { not is_marked(masks, bit) }
  claim every cell: Int {
    sifter.split_count(masks, first, sieves, cell, end)
      == sifter.split_count(masks, first, sieves, cell, start)
  }
}

proof fn none_is_sifted_past_the_end(
  list: RecordList,
  columns: [Column],
  sieves: [Sieve],
  end: Int,
) {
  require end >= list.size
  claim every cell: Int {
    list_sifted(list, columns, sieves, cell, end)
      == list_sifted(list, columns, sieves, cell, list.size)
  }
}

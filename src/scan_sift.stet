// Passes the records of one list through a question's sieves.
//
// A run is tested for a whole stripe at once, by comparing its planes with the run's ends. Where a
// sieve has more runs than that's worth, each record's run is looked up instead.
part of scan

// Looking up a record takes about as long as testing this many runs.
const runs_per_record = 2

// Adds each record that the sieves keep to its cell.
pub inline fn sift(
  list: RecordList,
  columns: [Column],
  sieves: [Sieve],
  target: Target,
  edit sheet: Sheet,
) {
  claim sheet.first_cells.size == (old sheet).first_cells.size
  claim if can_sift(columns, sieves) {
    every cell: Size {
      sheet.at(cell)
        == (old sheet).at(cell)
          + target.weight * list_sifted(list, columns, sieves, cell - target.base, list.size)
    }
  }

  sifter = Sifter { list, columns, max_runs: runs_per_record * min(list.size, block_size) + 1 }
  if list.size <= 64 {
    sifter.sift_stripes<one_word>(sieves, target, edit sheet)
  } else {
    sifter.sift_blocks(sieves, target, edit sheet)
  }
}

type Sifter { list: RecordList, columns: [Column], max_runs: Int }

// Whether a sieve only leaves records out, and has few enough runs to do that by masks. Those are
// applied first, so that it's done once and not for each cell.
inline fn Sifter.is_mask(self, sieve: Sieve) -> Bool {
  sieve.max_offset == 0 and sieve.runs.size <= @max_runs
}

simd fn Sifter.sift_blocks(self, sieves: [Sieve], target: Target, edit sheet: Sheet) {
  claim sheet.first_cells.size == (old sheet).first_cells.size
  claim if can_sift(@columns, sieves) { @has_sifted(sheet, old sheet, sieves, target, @list.size) }

  if is_long(@list) {
    @sift_stripes<long>(sieves, target, edit sheet)
  } else {
    @sift_stripes<short>(sieves, target, edit sheet)
  }
}

inline fn Sifter.sift_stripes<n>(self, sieves: [Sieve], target: Target, edit sheet: Sheet) {
  proved require n == short or n == one_word or @list.size > 64
  claim sheet.first_cells.size == (old sheet).first_cells.size
  claim if can_sift(@columns, sieves) { @has_sifted(sheet, old sheet, sieves, target, @list.size) }

  spec var counted = 0
  for first in 0..@list.word_count() by n {
    invariant counted == first
      and first % n == 0
      and sheet.first_cells.size == (old sheet).first_cells.size
    invariant if can_sift(@columns, sieves) {
      @has_sifted(sheet, old sheet, sieves, target, 64 * first)
    }

    stripe = Stripe<n>.new(@list, first)
    var mask = stripe.records, are_all_masks = true
    for done, sieve in sieves {
      invariant if are_all_masks {
        every earlier in sieves[..done] { @is_mask(earlier) }
      }

      invariant if can_sift(@columns, sieves) {
        every bit in 0..64 * n {
          is_marked(mask, bit)
            == (is_marked(stripe.records, bit)
              and @passes_masks(64 * stripe.at + bit, sieves[..done]))
        }
      }

      if @is_mask(sieve) { mask = @kept_by(stripe, mask, sieve) } else { are_all_masks = false }
    }

    proof if can_sift(@columns, sieves) {
      one_more_stripe_is_sifted(self, mask, stripe.at, first, sieves)
    }

    if are_all_masks {
      proof masks_only_count(self, mask, stripe.at, sieves)
      sheet.add(target, ones_in(mask))
    } else {
      @split(stripe, mask, sieves, target, edit sheet)
    }

    spec counted += n
  }

  proof none_is_sifted_past_the_end(@list, @columns, sieves, 64 * counted)
}

// Those of `mask`'s records that the sieve keeps.
inline fn Sifter.kept_by<n>(self, stripe: Stripe<n>, mask: [u64; n], sieve: Sieve) -> [u64; n] {
  spec is_sound = @can_read(stripe, [sieve])

  claim if is_sound {
    every bit in 0..64 * n {
      is_marked(result, bit)
        == (is_marked(mask, bit) and sieve.offset_of(@row(64 * stripe.at + bit)) is not none)
    }
  }

  proof runs_give_their_offsets(sieve.runs)
  var kept = [u64(0); n]
  for done, run in sieve.runs {
    invariant if is_sound {
      every bit in 0..64 * n {
        row = @row(64 * stripe.at + bit)
        is_marked(kept, bit)
          == (is_marked(mask, bit)
            and category_in(row, sieve.position) < end_of(sieve.runs[..done])
            and sieve.offset_of(row) is not none)
      }
    }

    if run.offset is none { continue }
    kept = either(kept, @in_run(stripe, mask, sieve, run))
  }

  kept
}

// Those of `mask`'s records that are in one of the sieve's runs.
inline fn Sifter.in_run<n>(
  self,
  stripe: Stripe<n>,
  mask: [u64; n],
  sieve: Sieve,
  run: Run,
) -> [u64; n] {
  claim if @can_read(stripe, [sieve]) and run.first < run.end <= end_of(sieve.runs) {
    every bit in 0..64 * n {
      is_marked(result, bit)
        == (is_marked(mask, bit)
          and run.has(category_in(@row(64 * stripe.at + bit), sieve.position)))
    }
  }

  stripe.between(mask, @columns[sieve.position].field, run.first, run.end - 1)
}

inline fn either<n>(a: [u64; n], b: [u64; n]) -> [u64; n] {
  claim every bit in 0..64 * n {
    is_marked(result, bit) == (is_marked(a, bit) or is_marked(b, bit))
  }

  var bits = a
  for k in 0..n {
    invariant every i in 0..n {
      bits[i] == if i < k { a[i] | b[i] } else { a[i] }
    }

    bits[k] |= b[k]
  }

  bits
}

// Adds `mask`'s records to their cells, by the sieves that aren't masks.
simd fn Sifter.split<n>(
  self,
  stripe: Stripe<n>,
  mask: [u64; n],
  sieves: [Sieve],
  target: Target,
  edit sheet: Sheet,
) {
  spec is_sound = @can_read(stripe, sieves)

  claim sheet.first_cells.size == (old sheet).first_cells.size
  claim if is_sound {
    @has_split(sheet, old sheet, mask, stripe.at, sieves, target, 64 * n)
  }

  claim terminates
  decreases sieves.size

  count = ones_in(mask)
  proof if count == 0 or every sieve in sieves { @is_mask(sieve) } {
    masks_only_count(self, mask, stripe.at, sieves)
  }

  if count == 0 { return }

  at = sieves.find_last_where(sieve => not @is_mask(sieve)) else return sheet.add(target, count)
  proof later_masks_change_nothing(self, mask, stripe.at, sieves, at + 1)
  sieve = sieves[at]
  if sieve.max_offset == 0 or sieve.runs.size > count / runs_per_record {
    return @sift_records(mask, stripe.at, sieves[..at + 1], target, edit sheet)
  }

  proof runs_give_their_offsets(sieve.runs)
  proof runs_have_every_record(self, mask, stripe.at, sieves[..at + 1])
  for done, run in sieve.runs {
    invariant if is_sound {
      every cell: Size {
        sheet.at(cell)
          == (old sheet).at(cell)
            + target.weight * @split_before(
              mask,
              stripe.at,
              sieves[..at + 1],
              cell - target.base,
              end_of(sieve.runs[..done]),
            )
      }
    }

    offset = run.offset else {
      proof one_more_run(self, mask, mask, stripe.at, sieves[..at + 1], run)
      continue
    }

    own = @in_run(stripe, mask, sieve, run)
    proof if is_sound {
      one_more_run(self, mask, own, stripe.at, sieves[..at + 1], run)
    }

    // allow(deep-input): each sieve with an offset at least doubles the cells, so there are at most
    // 32.
    @split(stripe, own, sieves[..at], target.moved(offset), edit sheet)
  }
}

// The same, a record at a time. The masks are for the list's words from `first` on.
fn Sifter.sift_records(
  self,
  masks: [u64],
  first: Size,
  sieves: [Sieve],
  target: Target,
  edit sheet: Sheet,
) {
  claim sheet.first_cells.size == (old sheet).first_cells.size
  claim @has_split(sheet, old sheet, masks, first, sieves, target, 64 * masks.size)

  for k, mask in masks {
    var left = mask
    spec var done = 0
    while left != 0 {
      invariant 0 <= done <= 64
        and every j in 0..64 { has_bit(left, j) == (j >= done and has_bit(mask, j)) }
      invariant @has_split(sheet, old sheet, masks, first, sieves, target, 64 * k + done)
      decreases 64 - done

      lowest = left.trailing_zeros()
      proof lowest_one_is_cleared(left)
      proof none_is_marked_between(self, masks, first, sieves, 64 * k + done, 64 * k + lowest)
      if @offset_of(64 * (first + k) + lowest, sieves) is some(offset) {
        sheet.add(target.moved(offset), 1)
      }

      left &= left - 1
      spec done = lowest + 1
    }

    proof none_is_marked_between(self, masks, first, sieves, 64 * k + done, 64 * k + 64)
  }
}

inline fn Sifter.offset_of(self, record: Size, sieves: [Sieve]) -> Size? {
  claim result == @split_offset(record, sieves)

  var offset: Size = 0
  for left, sieve in reverse sieves {
    invariant if @split_offset(record, sieves[..left]) is some(earlier) {
      @split_offset(record, sieves) == earlier + offset
    } else {
      @split_offset(record, sieves) is none
    }

    if @is_mask(sieve) { continue }
    offset += try sieve.offset_for(@list.load_number(record, @columns[sieve.position].field))
  }

  offset
}

inline fn ones_in<n>(mask: [u64; n]) -> Int {
  claim result == mask.sum(word => word.count_ones())

  var count = 0
  for k in 0..n { count += mask[k].count_ones() }
  count
}

// Passes the records of one list through a question's sieves.
//
// A run is tested for a whole stripe at once, by comparing its planes with the run's ends. Where a
// sieve has more runs than that's worth, each record's run is looked up instead.
part of scan

// Looking up a record takes about as long as testing this many runs.
const runs_per_record = 2

// Adds each record that the sieves keep to its cell.
pub inline fn sift(
  list: RecordList,
  columns: [Column],
  sieves: [Sieve],
  target: Target,
  edit sheet: Sheet,
) {
  sifter = Sifter { list, columns, max_runs: runs_per_record * min(list.size, block_size) + 1 }
  if list.size <= 64 {
    sifter.sift_stripes<one_word>(sieves, target, edit sheet)
  } else {
    sifter.sift_blocks(sieves, target, edit sheet)
  }
}

type Sifter { list: RecordList, columns: [Column], max_runs: Int }

// Whether a sieve only leaves records out, and has few enough runs to do that by masks. Those are
// applied first, so that it's done once and not for each cell.
inline fn Sifter.is_mask(self, sieve: Sieve) -> Bool {
  sieve.max_offset == 0 and sieve.runs.size <= @max_runs
}

simd fn Sifter.sift_blocks(self, sieves: [Sieve], target: Target, edit sheet: Sheet) {
  if is_long(@list) {
    @sift_stripes<long>(sieves, target, edit sheet)
  } else {
    @sift_stripes<short>(sieves, target, edit sheet)
  }
}

inline fn Sifter.sift_stripes<n>(self, sieves: [Sieve], target: Target, edit sheet: Sheet) {
  for first in 0..@list.word_count() by n {
    stripe = Stripe<n>.new(@list, first)
    var mask = stripe.records, are_all_masks = true
    for sieve in sieves {
      if @is_mask(sieve) { mask = @kept_by(stripe, mask, sieve) } else { are_all_masks = false }
    }

    if are_all_masks {
      sheet.add(target, ones_in(mask))
    } else {
      @split(stripe, mask, sieves, target, edit sheet)
    }
  }
}

// Those of `mask`'s records that the sieve keeps.
inline fn Sifter.kept_by<n>(self, stripe: Stripe<n>, mask: [u64; n], sieve: Sieve) -> [u64; n] {
  field = @columns[sieve.position].field
  var kept = [u64(0); n]
  for run in sieve.runs {
    if run.offset is none { continue }

    bits = stripe.between(mask, field, run.first, run.end - 1)
    for k in 0..n { kept[k] |= bits[k] }
  }

  kept
}

// Adds `mask`'s records to their cells, by the sieves that aren't masks.
simd fn Sifter.split<n>(
  self,
  stripe: Stripe<n>,
  mask: [u64; n],
  sieves: [Sieve],
  target: Target,
  edit sheet: Sheet,
) {
  claim terminates
  decreases sieves.size

  count = ones_in(mask)
  if count == 0 { return }

  at = sieves.find_last_where(sieve => not @is_mask(sieve)) else return sheet.add(target, count)
  sieve = sieves[at]
  if sieve.max_offset == 0 or sieve.runs.size > count / runs_per_record {
    return @sift_records(mask, stripe.at, sieves[..at + 1], target, edit sheet)
  }

  field = @columns[sieve.position].field
  for run in sieve.runs {
    offset = run.offset else continue
    own = stripe.between(mask, field, run.first, run.end - 1)

    // allow(deep-input): each sieve with an offset at least doubles the cells, so there are at most
    // 32.
    @split(stripe, own, sieves[..at], target.moved(offset), edit sheet)
  }
}

// The same, a record at a time. The masks are for the list's words from `first` on.
fn Sifter.sift_records(
  self,
  masks: [u64],
  first: Size,
  sieves: [Sieve],
  target: Target,
  edit sheet: Sheet,
) {
  for k, mask in masks {
    var left = mask
    while left != 0 {
      if @offset_of(64 * (first + k) + left.trailing_zeros(), sieves) is some(offset) {
        sheet.add(target.moved(offset), 1)
      }

      left &= left - 1
    }
  }
}

inline fn Sifter.offset_of(self, record: Size, sieves: [Sieve]) -> Size? {
  var offset: Size = 0
  for sieve in sieves {
    if @is_mask(sieve) { continue }
    offset += try sieve.offset_for(@list.load_number(record, @columns[sieve.position].field))
  }

  offset
}

inline fn ones_in<n>(mask: [u64; n]) -> Int {
  var count = 0
  for k in 0..n { count += mask[k].count_ones() }
  count
}

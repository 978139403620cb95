// Reads a list's planes several words at a time.
//
// Finding a plane takes more instructions than testing a block of it, so a long list is read four
// blocks at a time. A short one is read by single blocks, which never go past its padding.
part proofs/stripe

import ./categories { Category }
import ./record_list { Field, RecordList, padding }
import ./tile { lanes }

pub const long = 4 * lanes
pub const short = lanes

// For a list of up to 64 records, where vectors would only cost time.
pub const one_word = 1

// The planes are too short for a processor to notice that they're read in order, so it's told to
// fetch this many words ahead.
pub const words_ahead = 2 * long

// `n` words of every plane, from word `at` on. `records` has a 1 for each record among them that no
// earlier stripe had.
pub data Stripe<n> { list: RecordList, at: Size, records: [u64; n] }

pub inline fn is_long(list: RecordList) -> Bool { list.word_count() + padding >= long }

// Starts to fetch the words of a field that no stripe fetches ahead.
pub inline fn prefetch_start(list: RecordList, field: Field) {
  for plane in field.first_plane..field.end() {
    for block in 0..min(list.block_count(), words_ahead / lanes) { list.prefetch(plane, block) }
  }
}

// The stripe for the words from `first` on. The last one may begin earlier, to stay in the list.
pub inline fn Stripe.new(list: RecordList, first: Size) -> Stripe<n> {
  claim identical(result.list, list) and result.at == min(first, list.word_count() + padding - n)
  claim result.is_from(first)

  var records = [u64.max_value(); n]
  whole_words = list.size >> 6
  if first + n <= whole_words { return Stripe { list, at: first, records } }

  at = min(first, list.word_count() + padding - n)
  partial = (u64(1) << (list.size & 63)) - 1
  for k in 0..n {
    own = if k < whole_words - at {
      u64.max_value()
    } else if k == whole_words - at {
      partial
    } else {
      0
    }

    records[k] = if k < first - at { 0 } else { own }
  }

  Stripe { list, at, records }
}

// Whether it has the records in its words from `first` on, and the list has no others before the
// next stripe.
pub spec fn Stripe.is_from(self, first: Int) -> Bool {
  (@at == first or @at < first and @list.size <= 64 * (@at + n)) and every k in 0..n {
    every j in 0..64 {
      has_bit(@records[k], j) == (@at + k >= first and 64 * (@at + k) + j < @list.size)
    }
  }
}

// A short stripe is a whole block, and a long one needs planes that start on a word.
pub spec fn Stripe.is_aligned(self) -> Bool {
  if n == short { @at % lanes == 0 } else { n == one_word or @list.size > 64 }
}

pub inline fn Stripe.load(self, plane: Int) -> [u64; n] {
  claim if @is_aligned() {
    every k in 0..n { result[k] == @list.plane_word(plane, @at + k) }
  }

  if n == one_word { return [@list.load_word(plane, 0, @at); n] }

  var bits = [u64(0); n]
  if n == short {
    block = @list.load(plane, @at / lanes)
    for k in 0..n { bits[k] = block[k % lanes] }
    return bits
  }

  start = plane * @list.word_count() + @at
  if @at + words_ahead < @list.word_count() {
    for k in 0..n / lanes { @list.words.prefetch(start + words_ahead + k * lanes) }
  }

  source = @list.words[start..start + n]
  for k in 0..n { bits[k] = source[k] }
  bits
}

// Those of `mask`'s records whose field holds `number`.
pub inline fn Stripe.narrow(self, mask: [u64; n], field: Field, number: Int) -> [u64; n] {
  claim if @is_aligned() {
    @is_narrowed(result, mask, field.first_plane, field.width, number)
  }

  var kept = mask
  for bit in 0..field.width {
    invariant if @is_aligned() { @is_narrowed(kept, mask, field.first_plane, bit, number) }

    flip = u64((number >> bit) & 1) -% 1
    bits = @load(field.first_plane + bit)
    spec before = kept
    for k in 0..n {
      invariant every i in 0..n {
        kept[i] == if i < k { before[i] & (bits[i] ^ flip) } else { before[i] }
      }

      kept[k] &= bits[k] ^ flip
    }
  }

  kept
}

pub spec fn Stripe.is_narrowed(
  self,
  kept: [u64; n],
  mask: [u64; n],
  first: Int,
  width: Int,
  number: Int,
) -> Bool {
  every k in 0..n {
    every j in 0..64 {
      has_bit(kept[k], j)
        == (has_bit(mask[k], j) and @list.has_bits(64 * (@at + k) + j, first, width, number))
    }
  }
}

// Those of `mask`'s records whose field holds a number from `first` to `last`.
pub inline fn Stripe.between(
  self,
  mask: [u64; n],
  field: Field,
  first: Int,
  last: Int,
) -> [u64; n] {
  spec is_sound = @is_aligned() and 0 <= first <= last and field.can_hold(last + 1)

  claim if is_sound {
    every k in 0..n {
      every j in 0..64 {
        has_bit(result[k], j)
          == (has_bit(mask[k], j)
            and first <= @number(k, j, field.first_plane, field.width) <= last)
      }
    }
  }

  if first == last {
    proof if is_sound { equal_bits_are_equal_numbers(self, field, first) }
    return @narrow(mask, field, first)
  }

  // These are for the bits so far. A higher bit overrules them, unless it's the same as the end's.
  var at_least = [u64.max_value(); n], at_most = [u64.max_value(); n]
  for bit in 0..field.width {
    invariant if is_sound {
      @are_compared(at_least, at_most, field.first_plane, bit, first, last)
    }

    (first_zero, last_one) = (u64((first >> bit) & 1) -% 1, u64(0) -% u64((last >> bit) & 1))
    bits = @load(field.first_plane + bit)
    spec least_before = at_least
    spec most_before = at_most
    for k in 0..n {
      at_least[k] = majority(at_least[k], bits[k], first_zero)
      at_most[k] = majority(at_most[k], ~bits[k], last_one)
    }

    proof if is_sound {
      prove @are_compared(at_least, at_most, field.first_plane, bit + 1, first, last) by {
        one_more_bit(first, bit)
        one_more_bit(last, bit)
        prove every k in 0..n {
          every j in 0..64 {
            has_bit(at_least[k], j)
                == (@number(k, j, field.first_plane, bit + 1) >= first % (1 << (bit + 1)))
              and has_bit(at_most[k], j)
                == (@number(k, j, field.first_plane, bit + 1) <= last % (1 << (bit + 1)))
          }
        } by {
          majority_of_bits(least_before[k], most_before[k], bits[k], first_zero, last_one, j)
          prove @number(k, j, field.first_plane, bit + 1)
            == @number(k, j, field.first_plane, bit)
              + if has_bit(bits[k], j) { 1 << bit } else { 0 }
        }
      }
    }
  }

  var kept = mask
  for k in 0..n {
    invariant every i in 0..n {
      kept[i] == if i < k { mask[i] & at_least[i] & at_most[i] } else { mask[i] }
    }

    kept[k] &= at_least[k] & at_most[k]
  }

  kept
}

// The number that the record for bit j of word k has in `width` planes, from `first` on.
pub spec fn Stripe.number(self, k: Int, j: Int, first: Int, width: Int) -> Int {
  @list.number(64 * (@at + k) + j, first, width)
}

inline fn majority(a: u64, b: u64, c: u64) -> u64 { (a & b) | (c & (a | b)) }

// Passes `use` each number below `count`, from last to first, with the bits of the records whose
// field holds it. The three lowest planes are only loaded once.
pub inline fn Stripe.each_number(self, field: Field, count: Int, use: fn(Int, [u64; n])) {
  var ones = [u64(0); n], twos = [u64(0); n], fours = [u64(0); n]
  if field.width > 0 { ones = @load(field.first_plane) }
  if field.width > 1 { twos = @load(field.first_plane + 1) }
  if field.width > 2 { fours = @load(field.first_plane + 2) }

  upper = Field { first_plane: field.first_plane + 3, width: max(field.width - 3, 0) }
  for eights in reverse 0..(count + 7) >> 3 {
    mask = @narrow([u64.max_value(); n], upper, eights)
    for low in reverse 0..8 {
      if 8 * eights + low >= count { continue }

      bits = with_low_bits(mask, ones, twos, fours, low)
      proof if @is_aligned() and field.can_hold(count) {
        digits_make_a_number(self, field, count, eights, low, mask, ones, twos, fours, bits)
      }

      use(8 * eights + low, bits)
    }
  }
}

inline fn with_low_bits<n>(
  mask: [u64; n],
  ones: [u64; n],
  twos: [u64; n],
  fours: [u64; n],
  low: Int,
) -> [u64; n] {
  claim every k in 0..n {
    result[k]
      == mask[k]
        & matching(ones[k], low, 1)
        & matching(twos[k], low, 2)
        & matching(fours[k], low, 4)
  }

  var bits = copy mask
  for k in 0..n {
    bits[k] &= matching(ones[k], low, 1) & matching(twos[k], low, 2) & matching(fours[k], low, 4)
  }

  bits
}

inline fn matching(bits: u64, number: Int, place: Int) -> u64 {
  if (number & place) != 0 { bits } else { ~bits }
}

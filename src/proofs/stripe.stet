// Why a number's three low bits and its others can be tested apart, and a range by comparing bits.
part of stripe

proof fn digits_make_a_number<n>(
  stripe: Stripe<n>,
  field: Field,
  count: Int,
  eights: Int,
  low: Int,
  mask: [u64; n],
  ones: [u64; n],
  twos: [u64; n],
  fours: [u64; n],
  bits: [u64; n],
) {
  spec list = stripe.list
  spec first = field.first_plane

  require field.can_hold(count), 0 <= eights, 0 <= low < 8, 8 * eights + low < count
  require stripe.is_narrowed(mask, [u64.max_value(); n], first + 3, max(field.width - 3, 0), eights)
  require every k in 0..n {
    ones[k] == (if field.width > 0 { list.plane_word(first, stripe.at + k) } else { 0 })
      and twos[k] == (if field.width > 1 { list.plane_word(first + 1, stripe.at + k) } else { 0 })
      and fours[k] == (if field.width > 2 { list.plane_word(first + 2, stripe.at + k) } else { 0 })
      and bits[k]
        == mask[k]
          & matching(ones[k], low, 1)
          & matching(twos[k], low, 2)
          & matching(fours[k], low, 4)
  }

  claim stripe.is_narrowed(bits, [u64.max_value(); n], first, field.width, 8 * eights + low)

  prove every k in 0..n {
    every j in 0..64 {
      has_bit(bits[k], j)
        == list.has_bits(64 * (stripe.at + k) + j, first, field.width, 8 * eights + low)
    }
  } by {
    bits_in_two_parts(list, 64 * (stripe.at + k) + j, first, field.width, eights, low)
    low_bits_match(mask[k], ones[k], twos[k], fours[k], low, j)
  }
}

proof fn low_bits_match(mask: u64, ones: u64, twos: u64, fours: u64, low: Int, j: Int) {
  require 0 <= low < 8, 0 <= j < 64
  claim has_bit(mask & matching(ones, low, 1) & matching(twos, low, 2) & matching(fours, low, 4), j)
    == (has_bit(mask, j)
      and low == Int(has_bit(ones, j)) + 2 * Int(has_bit(twos, j)) + 4 * Int(has_bit(fours, j)))
}

proof fn bits_in_two_parts(
  list: RecordList,
  record: Int,
  first: Int,
  width: Int,
  eights: Int,
  low: Int,
) {
  require 0 <= width <= 32, 0 <= eights < 1 << 29, 0 <= low < 8
  claim list.has_bits(record, first, width, 8 * eights + low)
    == (list.has_bits(record, first + 3, max(width - 3, 0), eights)
      and (width <= 0 or list.bit(record, first) == (low % 2 == 1))
      and (width <= 1 or list.bit(record, first + 1) == (low / 2 % 2 == 1))
      and (width <= 2 or list.bit(record, first + 2) == (low / 4 == 1)))

  if width > 0 {
    bits_in_two_parts(list, record, first, width - 1, eights, low)
  }
}

pub proof fn bits_are_a_number(
  list: RecordList,
  record: Int,
  first: Int,
  width: Int,
  number: Category,
) {
  require 0 <= width <= 32
  claim list.has_bits(record, first, width, number)
    == (list.number(record, first, width) == number % (1 << width))

  if width > 0 {
    bits_are_a_number(list, record, first, width - 1, number)
    prove number % (1 << width)
      == number % (1 << (width - 1))
        + if ((number >> (width - 1)) & 1) == 1 { 1 << (width - 1) } else { 0 }
  }
}

proof fn equal_bits_are_equal_numbers<n>(stripe: Stripe<n>, field: Field, number: Int) {
  require number >= 0, field.can_hold(number + 1)
  claim every k in 0..n {
    every j in 0..64 {
      stripe.list.has_bits(64 * (stripe.at + k) + j, field.first_plane, field.width, number)
        == (stripe.number(k, j, field.first_plane, field.width) == number)
    }
  } by {
    bits_are_a_number(stripe.list, 64 * (stripe.at + k) + j, field.first_plane, field.width, number)
  }
}

// Whether the masks compare the records' lowest `width` bits with those of a range's ends.
spec fn Stripe.are_compared(
  self,
  at_least: [u64; n],
  at_most: [u64; n],
  plane: Int,
  width: Size,
  first: Int,
  last: Int,
) -> Bool {
  every k in 0..n {
    every j in 0..64 {
      has_bit(at_least[k], j) == (@number(k, j, plane, width) >= first % (1 << width))
        and has_bit(at_most[k], j) == (@number(k, j, plane, width) <= last % (1 << width))
    }
  }
}

proof fn one_more_bit(number: Category, bit: Int) {
  require 0 <= bit < 32
  claim number % (1 << (bit + 1))
    == number % (1 << bit) + if ((number >> bit) & 1) == 1 { 1 << bit } else { 0 }
  claim 0 <= number % (1 << bit) < 1 << bit
}

proof fn majority_of_bits(
  least: u64,
  most: u64,
  bits: u64,
  first_zero: u64,
  last_one: u64,
  j: Int,
) {
  require 0 <= j < 64,
    first_zero == 0 or first_zero == u64.max_value(),
    last_one == 0 or last_one == u64.max_value()
  claim has_bit(majority(least, bits, first_zero), j)
    == if first_zero == 0 {
      has_bit(least, j) and has_bit(bits, j)
    } else {
      has_bit(least, j) or has_bit(bits, j)
    }

  claim has_bit(majority(most, ~bits, last_one), j)
    == if last_one == 0 {
      has_bit(most, j) and not has_bit(bits, j)
    } else {
      has_bit(most, j) or not has_bit(bits, j)
    }
}

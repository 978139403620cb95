// Why a number's three low bits and its others can be tested apart.
part of stripe

proof fn digits_make_a_number<n>(
  stripe: Stripe<n>,
  field: Field,
  count: Int,
  eights: Int,
  low: Int,
  mask: [u64; n],
  ones: [u64; n],
  twos: [u64; n],
  fours: [u64; n],
  bits: [u64; n],
) {
  spec list = stripe.list
  spec first = field.first_plane

  require field.can_hold(count), 0 <= eights, 0 <= low < 8, 8 * eights + low < count
  require stripe.is_narrowed(mask, [u64.max_value(); n], first + 3, max(field.width - 3, 0), eights)
  require every k in 0..n {
    ones[k] == (if field.width > 0 { list.plane_word(first, stripe.at + k) } else { 0 })
      and twos[k] == (if field.width > 1 { list.plane_word(first + 1, stripe.at + k) } else { 0 })
      and fours[k] == (if field.width > 2 { list.plane_word(first + 2, stripe.at + k) } else { 0 })
      and bits[k]
        == mask[k]
          & matching(ones[k], low, 1)
          & matching(twos[k], low, 2)
          & matching(fours[k], low, 4)
  }

  claim stripe.is_narrowed(bits, [u64.max_value(); n], first, field.width, 8 * eights + low)

  prove every k in 0..n {
    every j in 0..64 {
      has_bit(bits[k], j)
        == list.has_bits(64 * (stripe.at + k) + j, first, field.width, 8 * eights + low)
    }
  } by {
    bits_in_two_parts(list, 64 * (stripe.at + k) + j, first, field.width, eights, low)
    low_bits_match(mask[k], ones[k], twos[k], fours[k], low, j)
  }
}

proof fn low_bits_match(mask: u64, ones: u64, twos: u64, fours: u64, low: Int, j: Int) {
  require 0 <= low < 8, 0 <= j < 64
  claim has_bit(mask & matching(ones, low, 1) & matching(twos, low, 2) & matching(fours, low, 4), j)
    == (has_bit(mask, j)
      and low == Int(has_bit(ones, j)) + 2 * Int(has_bit(twos, j)) + 4 * Int(has_bit(fours, j)))
}

proof fn bits_in_two_parts(
  list: RecordList,
  record: Int,
  first: Int,
  width: Int,
  eights: Int,
  low: Int,
) {
  require 0 <= width <= 32, 0 <= eights < 1 << 29, 0 <= low < 8
  claim list.has_bits(record, first, width, 8 * eights + low)
    == (list.has_bits(record, first + 3, max(width - 3, 0), eights)
      and (width <= 0 or list.bit(record, first) == (low % 2 == 1))
      and (width <= 1 or list.bit(record, first + 1) == (low / 2 % 2 == 1))
      and (width <= 2 or list.bit(record, first + 2) == (low / 4 == 1)))

  if width > 0 {
    bits_in_two_parts(list, record, first, width - 1, eights, low)
  }
}

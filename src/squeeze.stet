// Copies some of a list's records by squeezing the others out of each plane.
//
// That reads every plane in full, but takes only a few instructions for 512 records. The chosen
// bits of several blocks are collected lane by lane until a lane is full, and only then written.
// So the records come out in another order, which is the same for every plane.
import ./record_list { Field, RecordList, plane_bits }
import ./records { RecordCount }
import ./tile { Block, blank_block, is_blank, lanes }

// The most blocks that are collected before they're written.
const max_steps = 8

// Each round of a squeeze waits for the last, so the processor is given several planes to work on.
const planes_at_once = 4

// How to squeeze one block. Its bits are then moved up by `shifts`, to lie under `places`.
type Step { block: RecordCount, moves: [Block; 6], shifts: Block, places: Block }

const blank_step = Step {
  block: 0,
  moves: [blank_block; 6],
  shifts: blank_block,
  places: blank_block,
}

// Writes the `size` records whose field holds `number` as a list of just the planes below the
// field. `out` has to be zeroed.
pub simd fn squeeze(
  list: RecordList,
  field: Field,
  number: Int,
  size: RecordCount,
  edit out: [u64],
) {
  var steps = [blank_step; max_steps], block = 0, copied = 0
  while block < list.block_count() {
    var step_count = 0, counts = blank_block
    while block < list.block_count() and step_count < max_steps {
      mask = list.narrow(list.everyone(block), block, field, number)
      var totals = blank_block, excess = blank_block
      for k in 0..lanes {
        totals[k] = counts[k] + u64(mask[k].count_ones())
        excess[k] = (totals[k] + 63) >> 7
      }

      if not is_blank(excess) { break }

      if not is_blank(mask) {
        steps[step_count].plan(block, mask, counts)
        step_count += 1
      }

      counts = totals
      block += 1
    }

    if step_count == 0 { break }

    var starts = [0; lanes + 1]
    for k in 0..lanes {
      starts[k] = copied
      copied += Int(counts[k])
    }

    starts[lanes] = copied
    write_steps(list, field.first_plane, steps[..step_count], starts, size, edit out)
  }

  if copied != size { panic("a selection's size differs from its tally") }
}

// Lane k's records begin at `starts[k]` in a list of `size` records.
inline fn write_steps(
  list: RecordList,
  plane_count: Size,
  steps: [Step],
  starts: [Int; lanes + 1],
  size: RecordCount,
  edit out: [u64],
) {
  stride = plane_bits(size)
  var words = [Size(0); lanes + 1], shifts = blank_block, stays = blank_block
  for k in 0..=lanes { words[k] = min(starts[k], size - 1) >> 6 }
  for k in 0..lanes {
    shifts[k] = u64(starts[k] & 63)
    stays[k] = if words[k + 1] == words[k] { u64.max_value() } else { 0 }
  }

  for first in 0..plane_count by planes_at_once {
    collected = collect(list, first, plane_count - 1, steps)
    var low = [blank_block; planes_at_once], high = [blank_block; planes_at_once]
    for at in 0..planes_at_once {
      for k in 0..lanes {
        low[at][k] = collected[at][k] <<% Int(shifts[k] & 63)
        high[at][k] = (collected[at][k] >> 1) >> (63 - Int(shifts[k] & 63))
      }
    }

    for at in 0..min(planes_at_once, plane_count - first) {
      start = (first + at) * stride
      if size <= 64 {
        var word: u64 = 0
        for k in 0..lanes { word |= low[at][k] }
        out[start >> 6] |= word <<% (start & 63)
        continue
      }

      // A lane's bits may run on into the next word, which the next lane then continues.
      edit own = out[start >> 6..][..stride >> 6]
      var word = own[words[0]]
      for k in 0..lanes {
        word |= low[at][k]
        own[words[k]] = word
        word = (word & stays[k]) | high[at][k]
      }

      own[words[lanes]] = word
    }
  }
}

// The chosen bits of the planes from `first` on, at the low end of each lane. If there are too few
// planes, the last is repeated.
inline fn collect(
  list: RecordList,
  first: Size,
  last: Size,
  steps: [Step],
) -> [Block; planes_at_once] {
  var collected = [blank_block; planes_at_once]
  for step in steps {
    for at in 0..planes_at_once {
      plane = min(first + at, last)
      list.prefetch(plane, step.block + max_steps)
      var bits = list.load(plane, step.block)
      for round in 0..6 {
        for k in 0..lanes {
          bits[k] ^= (bits[k] ^ (bits[k] >> (1 << round))) & step.moves[round][k]
        }
      }

      for k in 0..lanes {
        collected[at][k] |= (bits[k] <<% Int(step.shifts[k] & 63)) & step.places[k]
      }
    }
  }

  collected
}

// Plans how to pack the bits under a mask into the low end of each word, by the method of Hacker's
// Delight, section 7-4. A bit has to move down by the number of gaps below it, and does so in six
// rounds, one for each binary digit of that number. The plan says where bits land in each round.
inline fn Step.plan(edit self, block: RecordCount, mask: Block, shifts: Block) {
  var kept = mask, gaps = mask
  for k in 0..lanes { gaps[k] = ~mask[k] <<% 1 }
  for round in 0..6 {
    for k in 0..lanes {
      odd = running_parity(gaps[k])
      moving = odd & kept[k]
      @moves[round][k] = moving >> (1 << round)
      kept[k] = (kept[k] ^ moving) | (moving >> (1 << round))
      gaps[k] &= ~odd
    }
  }

  for k in 0..lanes { @places[k] = kept[k] <<% Int(shifts[k] & 63) }
  @block = block
  @shifts = shifts
}

// Each bit of the result says whether an odd number of `word`'s bits are set, up to that one.
inline fn running_parity(word: u64) -> u64 {
  var parity = word
  parity ^= parity <<% 1
  parity ^= parity <<% 2
  parity ^= parity <<% 4
  parity ^= parity <<% 8
  parity ^= parity <<% 16
  parity ^ (parity <<% 32)
}

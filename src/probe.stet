// Finds out that a tree is too large without measuring it, which can take as long as building it.
//
// A probe follows one random path down the tree, and divides the words that it meets by its chance
// of meeting them. The average of all such estimates is the tree's exact size, however the columns
// are related (Knuth, 1975). A probe only reads the records a few times.
import parallel
import random
import ./forecast { Forecast }
import ./group { Group, Part, UsedSlot, used_slots }
import ./layout { slot_count }
import ./record_list { list_words }
import ./records { RecordCount }
import ./root { Root }
import ./slot

const probes_per_round = 4

// A tree that isn't too large is taken for one with a chance of at most 1 in 2 to this power.
const bits_to_be_sure = 40

// Each round has to bring a bit of evidence. Probing ends once it's this far behind.
const slack = 2

// False only means that the nodes have to be measured. The probes are the same on every call.
pub fn is_surely_over(
  root: Root,
  root_slots: [List<UsedSlot>],
  list_size: Size,
  max_words: Int,
) -> Bool {
  prober = Prober(root, root_slots, list_size)

  // This bets half of its money on each estimate, at odds that are fair for a tree of `max_words`.
  // With a tree that's no larger, the chance that it ever has k times its stake is at most 1 in k.
  var bits = 0.0
  for round in 0..bits_to_be_sure + slack {
    first = round * probes_per_round
    for estimate in parallel.filled_by(probes_per_round, at => prober.estimate(first + at)) {
      bits += (0.5 + 0.5 * estimate / F64(max(max_words, 1))).log2()
    }

    if bits >= F64(bits_to_be_sure) { return true }
    if bits < F64(round + 1 - slack) { break }
  }

  false
}

type Prober { root: read Root, root_slots: [List<UsedSlot>], list_size: Size, forecast: Forecast }

fn Prober.new(root: Root, root_slots: [List<UsedSlot>], list_size: Size) -> Prober {
  Prober { root, root_slots, list_size, forecast: Forecast(root, root_slots, list_size) }
}

// A branch's child, and the chance that it was picked.
type Pick { position: Size, category: Size, size: RecordCount, chance: F64 }

fn Prober.estimate(self, seed: Int) -> F64 {
  var rng = random.new(seed)
  words = F64(@own_words(@root_slots))
  child = @pick(@root_slots, edit rng) else return words
  words + @root.with_group(child.position, group => @estimate_under(group, child, edit rng))
}

// The words of all of a branch's children that are branches too, going by one of them.
fn Prober.estimate_under(self, parent: Group, child: Pick, edit rng: random.Rng) -> F64 {
  claim terminates
  decreases child.position

  field = @root.columns[child.position].field
  selection = Part { group: parent, field, number: child.category, size: child.size }.select()
  group = selection.group()
  slots = @root.columns[..child.position].map(column => used_slots(group.count(column)))
  var words = F64(@own_words(slots))
  if @pick(slots, edit rng) is some(next) {
    // allow(deep-input): a child has at most half of its parent's records.
    words += @estimate_under(group, next, edit rng)
  }

  words / child.chance
}

// The words of a branch with these slots, and of its lists.
fn Prober.own_words(self, slots: [List<UsedSlot>]) -> Int {
  covered = @root.columns[..slots.size]
  var words = slot_count(covered)
  for position, column in covered {
    for used in slots[position] {
      size = slot.count_of(used.word)
      if size <= @list_size { words += list_words(size, column.field.first_plane) }
    }
  }

  words
}

// One of the children that are branches. The estimates vary least if each one's chance follows its
// words, so the forecast sets the chances.
fn Prober.pick(self, slots: [List<UsedSlot>], edit rng: random.Rng) -> Pick? {
  claim if result is some(child) { child.position < slots.size }

  var picked: Pick? = none, total = 0.0
  for position in 1..slots.size {
    for UsedSlot { category, word } in slots[position] {
      size = slot.count_of(word)
      if size <= @list_size { continue }

      weight = @forecast.branch_words(size, position)
      total += weight
      if rng.chance(weight / total) { picked = Pick { position, category, size, chance: weight } }
    }
  }

  picked.map(child => Pick { ..child, chance: child.chance / total })
}

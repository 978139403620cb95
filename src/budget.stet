// Chooses the list size that lets a tree meet its memory budget.
//
// Longer lists don't always make a smaller tree. A million records of three columns need a few
// dozen counts, and far more room as one list. So the sizes can't be searched by halving a range,
// and each is tried in turn.
import ./builder { Plan, measure }
import ./forecast { first_list_size }
import ./layout { plane_count, words_per_column }
import ./record_list { list_words, padding }
import ./records { RecordCount }
import ./root { Root }
import ./slot

pub const default_list_size = 512

// If the records and the room are both within 1 MiB, any tree is quick to measure.
const few_words = 1 << 17

// Both numbers are bytes. The same call would succeed with a budget of `needed`, and with no less.
pub data BudgetTooSmall { budget: Int, needed: Int }

pub BudgetTooSmall is Shown {
  fn text(self) -> Text {
    "the tree needs {@needed} bytes, but its budget is {@budget}"
  }
}

// The bytes of a tree whose nodes take `word_count` words.
pub fn tree_bytes(word_count: Int, column_count: Int) -> Int {
  8 * (word_count + padding + words_per_column * column_count)
}

// The words of a tree that's one list of all the records, which is always possible.
pub fn one_list_words(root: Root) -> Size { list_words(root.size, plane_count(root.columns)) }

// The cube may have half of what's left once the names are kept and one list has every record. So
// it never causes a refusal.
pub fn cube_allowance(root: Root, budget: Int, name_bytes: Size) -> Int {
  one_list = name_bytes + tree_bytes(one_list_words(root), root.columns.size)
  if budget > one_list { (budget - one_list) / 2 } else { 0 }
}

// Plans the first of `sizes_to_try` whose tree fits in `budget` bytes, along with the
// `other_bytes` of its cube and its names.
//
// If there's no room for one list, the budget only decides where the search stops. That's why the
// size that a refusal names is sure to be accepted.
pub fn choose(root: Root, preferred: Size, budget: Int, other_bytes: Size) -> Plan {
  spec has_room_for_one_list =
    other_bytes + tree_bytes(one_list_words(root), root.columns.size) <= budget
  spec least = other_bytes + least_bytes(root, preferred)

  claim if succeeds {
    other_bytes + tree_bytes(result.word_count, root.columns.size) <= budget
  }

  claim succeeds == (least <= budget)
  claim if has_room_for_one_list { succeeds }
  claim if fails BudgetTooSmall(refusal) { refusal.budget == budget and refusal.needed == least }

  room = (max(budget, 0) - other_bytes - tree_bytes(0, root.columns.size)).floor_div(8)
  one_list = one_list_words(root)
  var fewest = one_list
  sizes = sizes_to_try(root, preferred, max(room, one_list))
  for at, list_size in sizes {
    invariant fewest <= one_list
    invariant fewest > room or (fewest == one_list and not sizes[..at].has(root.size))
    invariant has_room_for_one_list
      or fewest_words(root, sizes, at, fewest) == fewest_words(root, sizes, 0, one_list)

    // A tree is of no interest once it's over the budget and larger than another.
    plan = try_size(root, list_size, max(room, fewest), is_first: at == 0) else continue
    if plan.word_count <= room { return plan }

    fewest = min(fewest, plan.word_count)
    if is_hard_to_beat(plan) { break }
  }

  fail BudgetTooSmall { budget, needed: other_bytes + tree_bytes(fewest, root.columns.size) }
}

// Measures a list size, unless probes show that it isn't worth it.
//
// Probes can't tell a tree that only just fits from one that only just doesn't, and a dozen sizes
// may give nearly the same tree. So after the first size, they're allowed to pass over one that
// takes more than two thirds of `max_words`.
fn try_size(root: Root, list_size: Size, max_words: Int, is_first: Bool) -> Plan? {
  if max(max_words, one_list_words(root)) <= few_words {
    return measure(root, list_size, max_words)
  }

  words = min(max_words, slot.max_start)
  measure(root, list_size, max_words, if is_first { words } else { 2 * words / 3 })
}

// Whether no other list size could save a sixteenth of the tree, unless it gives one list.
fn is_hard_to_beat(plan: Plan) -> Bool { plan.word_count - plan.least_words < plan.word_count / 16 }

// The smallest tree that `choose` finds, if it has no cube and no names.
pub spec fn least_bytes(root: Root, preferred: Size) -> Int {
  sizes = sizes_to_try(root, preferred, one_list_words(root))
  8 * fewest_words(root, sizes, 0, one_list_words(root)) + tree_bytes(0, root.columns.size)
}

// The fewest words that the search finds from `sizes[at]` on, or `most` if that's fewer.
spec fn fewest_words(root: Root, sizes: [Size], at: Int, most: Size) -> Int {
  claim 0 <= result <= most
  decreases sizes.size - at

  list_size = sizes.get(at) else return most
  plan = try_size(root, list_size, most, is_first: at == 0)
    else return fewest_words(root, sizes, at + 1, most)

  fewest = min(most, plan.word_count)
  if is_hard_to_beat(plan) { fewest } else { fewest_words(root, sizes, at + 1, fewest) }
}

// Starting from a double of the default changes the order of the sizes, but not which they are.
fn sizes_to_try(root: Root, preferred: Size, max_words: Int) -> List<Size> {
  claim result.has(root.size)

  first = if preferred == default_list_size {
    first_list_size(root, preferred, max_words)
  } else {
    preferred
  }

  list_sizes(first, root.size)
}

// The preferred size, then its doubles until one list holds every record, and then its halves.
fn list_sizes(preferred: Size, record_count: RecordCount) -> List<Size> {
  claim result.has(record_count)

  first = min(preferred, record_count)
  var sizes: List<Size> = [first], longer = first, shorter = first
  while longer < record_count {
    longer = min(max(2 * longer, 1), record_count)
    sizes.push(longer)
  }

  while shorter > 0 {
    shorter /= 2
    sizes.push(shorter)
  }

  sizes
}

expect list_sizes(16, 300).sorted() == list_sizes(4, 300).sorted()
expect list_sizes(4, 20) == [4, 8, 16, 20, 2, 1, 0]
expect list_sizes(0, 3) == [0, 1, 2, 3]
expect list_sizes(512, 5) == [5, 2, 1, 0]
expect list_sizes(512, 0) == [0]

// Chooses the list size that lets a tree meet its memory budget.
//
// Longer lists don't always make a smaller tree. A million records of three columns need a few
// dozen counts, and far more room as one list. So the sizes can't be searched by halving a range,
// and each is measured in turn.
import ./builder { Plan, measure }
import ./forecast { first_list_size }
import ./layout { plane_count, words_per_column }
import ./record_list { list_words, padding }
import ./records { RecordCount }
import ./root { Root }

pub const default_list_size = 512

// Both numbers are bytes. The same call would succeed with a budget of `needed`, and with no less.
pub data BudgetTooSmall { budget: Int, needed: Int }

pub BudgetTooSmall is Shown {
  fn text(self) -> Text {
    "the tree needs {@needed} bytes, but its budget is {@budget}"
  }
}

// The bytes of a tree whose nodes take `word_count` words.
pub fn tree_bytes(word_count: Int, column_count: Int) -> Int {
  8 * (word_count + padding + words_per_column * column_count)
}

// The words of a tree that's one list of all the records, which is always possible.
pub fn one_list_words(root: Root) -> Size { list_words(root.size, plane_count(root.columns)) }

// The cube may have half of what's left once the names are kept and one list has every record. So
// it never causes a refusal.
pub fn cube_allowance(root: Root, budget: Int, name_bytes: Size) -> Int {
  one_list = name_bytes + tree_bytes(one_list_words(root), root.columns.size)
  if budget > one_list { (budget - one_list) / 2 } else { 0 }
}

// Plans the first of `sizes_to_try` whose tree fits in `budget` bytes, along with the
// `other_bytes` of its cube and its names.
//
// If there's no room for one list, the budget only decides where the search stops. That's why the
// size that a refusal names is sure to be accepted.
pub fn choose(root: Root, preferred: Size, budget: Int, other_bytes: Size) -> Plan {
  spec has_room_for_one_list =
    other_bytes + tree_bytes(one_list_words(root), root.columns.size) <= budget
  spec least = other_bytes + least_bytes(root, preferred)

  claim if succeeds {
    other_bytes + tree_bytes(result.word_count, root.columns.size) <= budget
  }

  claim succeeds == (least <= budget)
  claim if has_room_for_one_list { succeeds }
  claim if fails BudgetTooSmall(refusal) { refusal.budget == budget and refusal.needed == least }

  room = (max(budget, 0) - other_bytes - tree_bytes(0, root.columns.size)).floor_div(8)
  one_list = one_list_words(root)
  var fewest = one_list
  sizes = sizes_to_try(root, preferred, max(room, one_list))
  for at, list_size in sizes {
    invariant fewest <= one_list
    invariant fewest > room or (fewest == one_list and not sizes[..at].has(root.size))
    invariant has_room_for_one_list
      or (fewest == fewest_words(root, sizes[..at], one_list) and fewest > room)

    // A tree is of no interest once it's over the budget and larger than another.
    plan = measure(root, list_size, max(room, fewest)) else continue
    if plan.word_count <= room {
      proof more_sizes_take_no_more(root, sizes, one_list, at + 1)
      return plan
    }

    fewest = min(fewest, plan.word_count)
  }

  fail BudgetTooSmall { budget, needed: other_bytes + tree_bytes(fewest, root.columns.size) }
}

// The smallest tree that `choose` finds, if it has no cube and no names.
pub spec fn least_bytes(root: Root, preferred: Size) -> Int {
  sizes = sizes_to_try(root, preferred, one_list_words(root))
  8 * fewest_words(root, sizes, one_list_words(root)) + tree_bytes(0, root.columns.size)
}

// The fewest words that any of these list sizes takes, or `most` if that's fewer.
spec fn fewest_words(root: Root, sizes: [Size], most: Size) -> Int {
  claim 0 <= result <= most

  last = sizes.last() else return most
  before = fewest_words(root, sizes[..sizes.size - 1], most)
  if measure(root, last, before) is some(plan) { min(before, plan.word_count) } else { before }
}

proof fn more_sizes_take_no_more(root: Root, sizes: [Size], most: Size, count: Int) {
  require 0 <= count <= sizes.size
  claim fewest_words(root, sizes, most) <= fewest_words(root, sizes[..count], most)
}

// Starting from a double of the default changes the order of the sizes, but not which they are.
fn sizes_to_try(root: Root, preferred: Size, max_words: Int) -> List<Size> {
  claim result.has(root.size)

  first = if preferred == default_list_size {
    first_list_size(root, preferred, max_words)
  } else {
    preferred
  }

  list_sizes(first, root.size)
}

// The preferred size, then its doubles until one list holds every record, and then its halves.
fn list_sizes(preferred: Size, record_count: RecordCount) -> List<Size> {
  claim result.has(record_count)

  first = min(preferred, record_count)
  var sizes: List<Size> = [first], longer = first, shorter = first
  while longer < record_count {
    longer = min(max(2 * longer, 1), record_count)
    sizes.push(longer)
  }

  while shorter > 0 {
    shorter /= 2
    sizes.push(shorter)
  }

  sizes
}

expect list_sizes(16, 300).sorted() == list_sizes(4, 300).sorted()
expect list_sizes(4, 20) == [4, 8, 16, 20, 2, 1, 0]
expect list_sizes(0, 3) == [0, 1, 2, 3]
expect list_sizes(512, 5) == [5, 2, 1, 0]
expect list_sizes(512, 0) == [0]

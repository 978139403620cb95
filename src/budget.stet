// Chooses the list size that lets a tree meet its memory budget.
//
// Longer lists don't always make a smaller tree. A million records of three columns need a few
// dozen counts, and far more room as one list. So the sizes can't be searched by halving a range,
// and each is measured in turn.
import ./builder { Plan, measure }
import ./forecast { first_list_size }
import ./layout { plane_count, words_per_column }
import ./record_list { list_words, padding }
import ./records { RecordCount }
import ./root { Root }

pub const default_list_size = 512

// Both numbers are bytes. The same call would succeed with a budget of `needed`, and with no less.
pub data BudgetTooSmall { budget: Int, needed: Int }

pub BudgetTooSmall is Shown {
  fn text(self) -> Text {
    "the tree needs {@needed} bytes, but its budget is {@budget}"
  }
}

// The bytes of a tree whose nodes take `word_count` words.
pub fn tree_bytes(word_count: Int, column_count: Int) -> Int {
  8 * (word_count + padding + words_per_column * column_count)
}

// The cube may have half of what's left once one list has every record. So it never causes a
// refusal.
pub fn cube_allowance(root: Root, budget: Int) -> Int {
  one_list = tree_bytes(list_words(root.size, plane_count(root.columns)), root.columns.size)
  if budget > one_list { (budget - one_list) / 2 } else { 0 }
}

// Plans the first of `list_sizes` whose tree fits in `budget` bytes, along with a cube.
pub fn choose(root: Root, preferred: Size, budget: Int, cube_bytes: Size) -> Plan {
  claim if succeeds {
    cube_bytes + tree_bytes(result.word_count, root.columns.size) <= budget
  }

  claim if fails BudgetTooSmall(refusal) { refusal.needed > budget }

  budget_words = max(max(budget, 0) - cube_bytes, 0) / 8

  // One list of all the records is always possible, and is among the sizes that are tried.
  one_list = list_words(root.size, plane_count(root.columns))
  var fewest_words = one_list

  // Starting from a double of the default changes the order of the sizes, but not which they are.
  first = if preferred == default_list_size {
    first_list_size(root, preferred, budget_words)
  } else {
    preferred
  }

  sizes = list_sizes(first, root.size)
  for at, list_size in sizes {
    invariant cube_bytes + tree_bytes(fewest_words, root.columns.size) > budget
      or (fewest_words == one_list and not sizes[..at].has(root.size))

    // A tree is of no interest once it's over the budget and larger than another.
    plan = measure(root, list_size, max(budget_words, fewest_words)) else continue
    if cube_bytes + tree_bytes(plan.word_count, root.columns.size) <= budget { return plan }
    fewest_words = min(fewest_words, plan.word_count)
  }

  fail BudgetTooSmall { budget, needed: cube_bytes + tree_bytes(fewest_words, root.columns.size) }
}

// The preferred size, then its doubles until one list holds every record, and then its halves.
fn list_sizes(preferred: Size, record_count: RecordCount) -> List<Size> {
  claim result.has(record_count)

  first = min(preferred, record_count)
  var sizes: List<Size> = [first], longer = first, shorter = first
  while longer < record_count {
    longer = min(max(2 * longer, 1), record_count)
    sizes.push(longer)
  }

  while shorter > 0 {
    shorter /= 2
    sizes.push(shorter)
  }

  sizes
}

expect list_sizes(16, 300).sorted() == list_sizes(4, 300).sorted()
expect list_sizes(4, 20) == [4, 8, 16, 20, 2, 1, 0]
expect list_sizes(0, 3) == [0, 1, 2, 3]
expect list_sizes(512, 5) == [5, 2, 1, 0]
expect list_sizes(512, 0) == [0]

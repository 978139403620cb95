// Guesses which list size to try first, since finding that a size doesn't fit costs about as much
// as building a tree.
//
// The guess assumes that the columns are unrelated, so it only needs the root's counts. Related
// columns make a smaller tree than that. It only decides the order of the tries, and where
// probes are sent.
import ./group { UsedSlot }
import ./record_list { list_words }
import ./records { RecordCount }
import ./root { Root }
import ./slot

// Related columns would be sent to needlessly long lists, so the guess stops at this share of the
// records.
const most_lists = 16

// Doubles `shortest` for as long as its nodes look larger than `max_words`, or than slots can
// address.
pub fn first_list_size(root: Root, shortest: Size, max_words: Int) -> Size {
  require shortest > 0

  limit = min(max_words, slot.max_start)
  if shortest * most_lists >= root.size or not root.may_branch(limit) { return shortest }

  slots = root.slots()
  var list_size = shortest
  while list_size * most_lists < root.size and forecast(root, slots, list_size) > F64(limit) {
    list_size *= 2
  }

  list_size
}

// The words that the nodes would take if the columns were unrelated.
fn forecast(root: Root, slots: [List<UsedSlot>], list_size: Size) -> F64 {
  Forecast(root, slots, list_size).branch_words(root.size, root.columns.size)
}

// `words[c][h]` is for a branch of the records halved h times, which covers c columns.
pub type Forecast { record_count: RecordCount, words: List<List<F64>> }

pub fn Forecast.new(root: Root, slots: [List<UsedSlot>], list_size: Size) -> Forecast {
  most_halvings = u64(root.size / max(list_size, 1)).bit_width()
  var words: List<List<F64>> = [List.filled(most_halvings + 1, 0.0)]
  for position, column in root.columns {
    earlier = words[position]
    words.push(List.filled_by(earlier.size, halvings => {
      var total = earlier[halvings] + F64(column.category_count)
      for used in slots[position] {
        size = slot.count_of(used.word) >> halvings
        total += if size <= list_size {
          F64(list_words(size, column.field.first_plane))
        } else {
          earlier[nearest_halvings(root.size, size)]
        }
      }

      total
    }))
  }

  Forecast { record_count: root.size, words }
}

// The words of a branch of this many records, and of everything under it.
pub fn Forecast.branch_words(self, size: RecordCount, column_count: Size) -> F64 {
  @words[column_count][nearest_halvings(@record_count, size)]
}

fn nearest_halvings(whole: Int, part: Int) -> Int { u64(whole * 10 / (part * 7)).bit_width() - 1 }

expect nearest_halvings(100, 50) == 1 and nearest_halvings(100, 40) == 1
expect nearest_halvings(100, 30) == 2 and nearest_halvings(1000, 1) == 10

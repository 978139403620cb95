// Guesses which list size to try first, since finding that a size doesn't fit costs about as much
// as building a tree.
//
// The guess assumes that the columns are unrelated, so it only needs the root's counts. Related
// columns make a smaller tree than that. Nothing but the order of the tries depends on it.
import ./group { UsedSlot }
import ./layout { slot_count }
import ./record_list { list_words }
import ./root { Root }
import ./slot

// Related columns would be sent to needlessly long lists, so the guess stops at this share of the
// records.
const most_lists = 16

// Doubles `shortest` for as long as its nodes look larger than `max_words`, or than slots can
// address.
pub fn first_list_size(root: Root, shortest: Size, max_words: Int) -> Size {
  require shortest > 0

  limit = min(max_words, slot.max_start)
  if shortest * most_lists >= root.size or slot_count(root.columns) > limit { return shortest }

  slots = root.slots()
  var list_size = shortest
  while list_size * most_lists < root.size and forecast(root, slots, list_size) > F64(limit) {
    list_size *= 2
  }

  list_size
}

// The words that the nodes would take if the columns were unrelated.
fn forecast(root: Root, slots: [List<UsedSlot>], list_size: Size) -> F64 {
  // `words[h]` is for a branch of the records halved h times, which covers the columns so far.
  var words = List.filled(u64(root.size / list_size).bit_width() + 1, 0.0)
  for position, column in root.columns {
    words = List.filled_by(words.size, halvings => {
      var total = words[halvings] + F64(column.category_count)
      for used in slots[position] {
        size = slot.count_of(used.word) >> halvings
        total += if size <= list_size {
          F64(list_words(size, column.field.first_plane))
        } else {
          words[nearest_halvings(root.size, size)]
        }
      }

      total
    })
  }

  words[0]
}

fn nearest_halvings(whole: Int, part: Int) -> Int { u64(whole * 10 / (part * 7)).bit_width() - 1 }

expect nearest_halvings(100, 50) == 1 and nearest_halvings(100, 40) == 1
expect nearest_halvings(100, 30) == 2 and nearest_halvings(1000, 1) == 10

// Measures and writes the nodes of a tree, for a given list size.
import ./group { Group, Part }
import ./layout { Column, plane_count, slot_count }
import ./record_list { Field, list_words, padding }
import ./records { RecordCount }
import ./scan { Axis, tally }
import ./slot

// Records are split by this many of a column's bits at a time. Otherwise a column with thousands of
// categories would take thousands of passes.
const digit_width = 3

// Returns the words that the nodes would take, or none as soon as that's known to be over
// `max_words` or more than slots can address.
pub fn measure(all: Group, columns: [Column], list_size: Size, max_words: Int) -> Size? {
  require max_words >= 0

  if all.list.size <= list_size {
    words = list_words(all.list.size, plane_count(columns))
    return if words <= max_words { words } else { none }
  }

  var builder = Builder {
    columns,
    list_size,
    max_words: min(max_words, slot.max_start),
    words: none,
  }

  builder.add_branch(all, columns.size) catch OutOfRoom(_) { return none }
  builder.used
}

// Returns the nodes and their padding. `word_count` is what `measure` returned.
pub fn write(all: Group, columns: [Column], list_size: Size, word_count: Size) -> List<u64> {
  claim result.size == word_count + padding

  if all.list.size <= list_size { return copy all.list.words[..word_count + padding] }

  words = List.filled(word_count + padding, u64(0))
  var builder = Builder { columns, list_size, max_words: word_count, words }
  builder.add_branch(all, columns.size) catch OutOfRoom(_) { panic("a tree outgrew its measure") }
  builder.words.take() else panic("a builder keeps its words")
}

// One walk does both jobs, so that they can't disagree. It has no words while it measures.
type Builder {
  columns: [Column],
  list_size: Size,
  max_words: slot.Start,
  used: slot.Start = 0,
  words: List<u64>?,
}

type OutOfRoom {}

// Sets aside the next `count` words, and returns where they start.
fn Builder.allot(edit self, count: Size) -> slot.Start {
  if count > @max_words - @used { fail OutOfRoom {} }
  @used += count
  @used - count
}

fn Builder.set_slot(edit self, at: Int, word: u64) {
  if edit @words is some(words) { words[at] = word }
}

// Adds a branch for the group's records that covers the first `column_count` columns, and then
// everything under it.
fn Builder.add_branch(edit self, group: Group, column_count: Size) fails OutOfRoom {
  claim @words?.size == old @words?.size
  claim terminates
  decreases (column_count, 0)

  start = @allot(slot_count(@columns[..column_count]))
  for position in 0..column_count {
    column = @columns[position]
    var counts = List.filled(column.category_count, 0)
    tally(group.list, @columns, [], [Axis { position, stride: 1 }], 1, edit counts)

    commonest = counts.find_max_by(count => count) else panic("a column has a category")
    first_slot = start + column.first_slot
    @set_slot(first_slot + commonest, slot.omitted)

    // allow(deep-input): a child has at most half of its parent's records.
    @add_children(Split { position, first_slot, counts, commonest }, group, column.field, 0)
  }
}

// How one column divides a branch's records.
type Split { position: Size, first_slot: Int, counts: [Int], commonest: Int }

fn Split.child_size(self, category: Int) -> RecordCount {
  if category == @commonest { 0 } else { @counts[category] }
}

// Adds the children for a run of categories that begins at `first`. The group has all of their
// records, and `field` is the low bits of the column, which tell them apart.
fn Builder.add_children(edit self, split: Split, group: Group, field: Field, first: Int)
    fails OutOfRoom {
  claim @words?.size == old @words?.size
  decreases (split.position, field.width + 2)

  rest = Field { ..field, width: max(field.width - digit_width, 0) }
  digit = Field { first_plane: rest.end(), width: field.width - rest.width }
  end = min(first + (1 << field.width), split.counts.size)
  for from in first..end by 1 << rest.width {
    to = min(from + (1 << rest.width), end)
    var largest = 0
    for category in from..to { largest = max(largest, split.child_size(category)) }
    if largest == 0 { continue }

    part = Part {
      group,
      field: digit,
      number: (from - first) >> rest.width,
      size: split.counts[from..to].sum(),
    }

    if rest.width == 0 {
      @set_slot(split.first_slot + from, slot.pack(part.size, @used))
      @add_child(part, split.position)
    } else if @words is none and largest <= @list_size {
      // The size of a list follows from its count, so there's no need to find its records.
      for category in from..to {
        _ = @allot(list_words(split.child_size(category), field.first_plane))
      }
    } else {
      selection = part.select()
      @add_children(split, selection.group(), rest, from)
    }
  }
}

fn Builder.add_child(edit self, part: Part, column_count: Size) fails OutOfRoom {
  claim @words?.size == old @words?.size
  decreases (column_count, 1)

  if column_count == 0 { return }  // Its slot's count is all there is to know.

  if part.size > @list_size {
    selection = part.select()
    return @add_branch(selection.group(), column_count)
  }

  start = @allot(list_words(part.size, part.field.first_plane))
  if edit @words is some(words) { part.copy_to(edit words[start..]) }
}

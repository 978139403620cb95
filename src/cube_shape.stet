// Chooses which combinations of columns are worth a place in the cube.
import ./cube { Depth, bytes_per_column, max_categories, max_depth, max_entries }
import ./layout { Column }
import ./records { RecordCount }

// So few records are scanned about as quickly as a cube is read.
const few_records = 1024

// A level may have this many entries for each record. With more, nearly all would be 0.
const entries_per_record = 16

// A level that answers a smaller share of the questions is left out. It would do less good than the
// harm of keeping `Cube.can_answer` from making do with the level before.
const min_answered = 0.01

// `firsts[k - 1][c]` is how many entries of level k come before column c's. Each list ends with its
// level's size, after the last column that the level has.
pub data Shape { firsts: List<List<Size>> }

pub fn Shape.column_count(self, depth: Depth) -> Size {
  if depth == 0 or depth > @firsts.size { 0 } else { @firsts[depth - 1].size - 1 }
}

// The entries of a level that only have columns before `position`.
pub fn Shape.entries_before(self, depth: Depth, position: Size) -> Size {
  if depth == 0 { 1 } else { @firsts[depth - 1][position] }
}

// The most columns in a combination whose last column is at `position`.
pub fn Shape.depth_at(self, position: Size) -> Depth {
  @firsts.count(firsts => position < firsts.size - 1)
}

// The most that a cube of this shape takes, however large its counts turn out to be. An entry takes
// at most four bytes, and each level may leave half of a word unused.
pub spec fn Shape.most_bytes(self) -> Int {
  first_level = @firsts.first() else return 0
  8 + bytes_per_column * max(first_level.size - 1, 0) + @firsts.sum(firsts => level_bytes(firsts))
}

pub spec fn level_bytes(firsts: [Size]) -> Int { 4 * (firsts.last() else 0) + 4 }

pub fn Shape.new(columns: [Column], record_count: RecordCount, max_bytes: Int) -> Shape {
  claim result.most_bytes() <= max(max_bytes, 0)

  var shape = Shape { firsts: [] }
  column_count = columns.count(column => column.category_count <= max_categories)
  if record_count <= few_records or column_count == 0 { return shape }

  var room = (max_bytes - bytes_per_column * column_count - 8 * (max_depth + 1)) / 4
  spec whole_room = room
  for depth in 1..=max_depth {
    invariant shape.firsts.size == depth - 1
    invariant shape.firsts.sum(firsts => level_bytes(firsts)) == 4 * (whole_room - room + depth - 1)
    invariant if depth > 1 {
      shape.firsts[0].size <= column_count + 1 and 0 <= min(room, whole_room)
    }

    limit = min(min(room, max_entries), entries_per_record * record_count)
    var firsts: List<Size> = [0], kept = 0
    for position in 0..(if depth == 1 { column_count } else { shape.column_count(depth - 1) }) {
      added = (columns[position].category_count - 1) * shape.entries_before(depth - 1, position)
      firsts.push(firsts[position] + added)

      // A level that only has the first few columns answers fewer questions, so it gets less room.
      answered = (F64(position + 1) / F64(column_count)).powi(depth)
      entries = firsts[position + 1]
      if answered >= min_answered and entries <= limit and F64(entries) <= F64(limit) * answered {
        kept = position + 1
      }
    }

    if kept < depth { break }
    firsts.truncate(kept + 1)
    room -= firsts[kept]
    shape.firsts.push(firsts)
  }

  shape
}

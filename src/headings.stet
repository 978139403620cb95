// Checks the columns of a table, and divides each one's values among its places.
import ./layout { Column, Layout }
import ./sets { span_of }
import ./sieve { Run, Sieve, extend, to_runs }

// Like a set's, but missing always has a place of its own.
pub type GroupMember = value(Int) | range(Int, Int)
pub type Group = List<GroupMember>

// A plain column has a place for each value. A grouped one has a place for each group, and then one
// for the other values if there are any.
pub type Heading = plain(Int) | grouped(Int, List<Group>)

// The value is the least that two of the column's groups share.
pub data OverlappingGroups { column: Int, value: Int }

pub OverlappingGroups is Shown {
  fn text(self) -> Text { "two groups of column {@column} have the value {@value}" }
}

pub fn column_of(heading: Heading) -> Int {
  match heading {
    :plain(column) | :grouped(column, _) => column
  }
}

// A span for each member of each group, whose offset is the group's place.
pub fn spans_of(heading: Heading, layout: Layout) -> List<Run> {
  value_count = layout.columns[layout.position(column_of(heading))].value_count
  var spans = List<Run>()
  :grouped(column, groups) = heading else return spans
  for place, group in groups {
    for member in group {
      (first, last) = member.ends()
      spans.push(span_of(column, first, last, value_count, place))
    }
  }

  spans
}

fn GroupMember.ends(self) -> (Int, Int) {
  match self {
    :value(value) => (value, value)
    :range(first, last) => (first, last)
  }
}

// `count` leaves out the place for missing. The runs' offsets are places, and a plain column has no
// runs, since it may turn out to have far too many values for a table.
pub type Places { position: Size, pub readonly count: Size, runs: List<Run>? }

pub fn Places.new(heading: Heading, spans: [Run], layout: Layout) -> Places {
  position = layout.position(column_of(heading))
  value_count = layout.columns[position].value_count
  :grouped(column, groups) = heading else return Places { position, count: value_count, runs: none }
  runs = to_runs(spans, value_count, groups.size) catch clash {
    fail OverlappingGroups { column, value: clash.category }
  }

  has_others = runs.any(run => run.offset == groups.size)
  Places { position, count: groups.size + Int(has_others), runs }
}

// The sieve for a table in which neighboring places are `stride` cells apart.
pub fn Places.sieve(self, columns: [Column], stride: Size) -> Sieve {
  Column { value_count, category_count, .. } = columns[@position]
  var runs = List<Run>()
  if @runs is some(grouped) {
    for run in grouped {
      extend(edit runs, run.end, run.offset.map(place => place * stride))
    }
  } else {
    for value in 0..value_count { extend(edit runs, value + 1, value * stride) }
  }

  // This adds the missing category, if the tree stores it.
  extend(edit runs, category_count, @count * stride)
  Sieve(@position, runs)
}

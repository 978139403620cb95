// Checks the columns of a table, and divides each one's values among its places.
part proofs/headings

import ./categories { ValueCount }
import ./layout { Column, Layout }
import ./records { is_record }
import ./sets { category_is_the_value, is_stored_record, span_of }
import ./sieve {
  Run, Sieve, are_for, are_runs, end_of, extend, follow, is_clash, offset_at,
  runs_give_their_offsets, to_runs,
}

// Like a set's, but missing always has a place of its own.
pub type GroupMember = value(Int) | range(Int, Int)
pub type Group = List<GroupMember>

// A plain column has a place for each value. A grouped one has a place for each group, and then one
// for the other values if there are any.
pub type Heading = plain(Int) | grouped(Int, List<Group>)

// The value is the least that two of the column's groups share.
pub data OverlappingGroups { column: Int, value: Int }

pub OverlappingGroups is Shown {
  fn text(self) -> Text { "two groups of column {@column} have the value {@value}" }
}

pub fn column_of(heading: Heading) -> Int {
  match heading {
    :plain(column) | :grouped(column, _) => column
  }
}

pub spec fn is_in_group(value: Int, group: [GroupMember]) -> Bool {
  any member in group {
    match member {
      :value(own) => value == own
      :range(first, last) => first <= value <= last
    }
  }
}

// Whether there's such a column, and it has every value that's written in the groups.
pub spec fn is_known_heading(heading: Heading, value_counts: [ValueCount]) -> Bool {
  value_count = value_counts.get(column_of(heading)) else return false
  every group in groups_of(heading) { is_known_group(group, value_count) }
}

pub spec fn is_known_group(group: [GroupMember], value_count: ValueCount) -> Bool {
  every member in group {
    match member {
      :value(value) => 0 <= value < value_count
      :range(first, last) => 0 <= first < value_count and 0 <= last < value_count
    }
  }
}

pub spec fn is_shared(value: Int, groups: [Group]) -> Bool {
  any i, one in groups {
    any j, other in groups {
      i != j and is_in_group(value, one) and is_in_group(value, other)
    }
  }
}

pub spec fn has_overlap(heading: Heading, value_counts: [ValueCount]) -> Bool {
  any value in 0..(value_counts.get(column_of(heading)) else 0) {
    is_shared(value, groups_of(heading))
  }
}

// Whether the refusal names the heading's column, and the least value that its groups share.
pub spec fn is_overlap_in(refusal: OverlappingGroups, heading: Heading) -> Bool {
  refusal.column == column_of(heading)
    and is_shared(refusal.value, groups_of(heading))
    and every lower in 0..refusal.value { not is_shared(lower, groups_of(heading)) }
}

pub spec fn has_others(groups: [Group], value_count: ValueCount) -> Bool {
  any value in 0..value_count {
    every group in groups { not is_in_group(value, group) }
  }
}

pub spec fn place_count(heading: Heading, value_counts: [ValueCount]) -> Int {
  claim result >= 0

  value_count = value_counts.get(column_of(heading)) else 0
  if heading is :grouped(_, groups) {
    groups.size + Int(has_others(groups, value_count))
  } else {
    value_count
  }
}

pub spec fn group_place(value: Int, groups: [Group]) -> Int {
  groups.find_where(group => is_in_group(value, group)) else groups.size
}

pub spec fn value_place(value: Int, heading: Heading) -> Int {
  if heading is :grouped(_, groups) { group_place(value, groups) } else { value }
}

// A record's place, which is none just if its value is missing.
pub spec fn place_in(record: [Int?], heading: Heading) -> Int? {
  value = record.get(column_of(heading)) else return none
  value_place(try value, heading)
}

// A span for each member of each group, whose offset is the group's place.
pub fn spans_of(heading: Heading, layout: Layout) -> List<Run> {
  spec known = layout.values_per_column()

  claim succeeds == is_known_heading(heading, known)
  claim if succeeds {
    are_spans_of(result, groups_of(heading), known[column_of(heading)])
  }

  value_count = layout.columns[layout.position(column_of(heading))].value_count
  var spans = List<Run>()
  :grouped(column, groups) = heading else return spans
  for place, group in groups {
    invariant (every earlier in groups[..place] { is_known_group(earlier, value_count) })
      and are_spans_of(spans, groups[..place], value_count)

    add_spans(column, group, value_count, place, edit spans)
  }

  spans
}

inline fn add_spans(
  column: Int,
  group: [GroupMember],
  value_count: ValueCount,
  place: Size,
  edit spans: List<Run>,
) {
  claim succeeds == is_known_group(group, value_count)
  claim if succeeds { has_added_spans(spans, old spans, group, value_count, place) }

  for member in group {
    (first, last) = member.ends()
    spans.push(span_of(column, first, last, value_count, place))
  }
}

fn GroupMember.ends(self) -> (Int, Int) {
  match self {
    :value(value) => (value, value)
    :range(first, last) => (first, last)
  }
}

// `count` leaves out the place for missing. The runs' offsets are places, and a plain column has no
// runs, since it may turn out to have far too many values for a table.
pub type Places { position: Size, pub readonly count: Size, runs: List<Run>? }

pub fn Places.new(heading: Heading, spans: [Run], layout: Layout) -> Places {
  spec known = layout.values_per_column()
  spec is_sound = is_known_heading(heading, known)
    and are_spans_of(spans, groups_of(heading), known[column_of(heading)])

  claim if is_sound { succeeds == not has_overlap(heading, known) }
  claim if is_sound and succeeds { result.are_for(heading, layout) }
  claim if is_sound and fails OverlappingGroups(refusal) { is_overlap_in(refusal, heading) }

  position = layout.positions[column_of(heading)]
  value_count = layout.columns[position].value_count
  :grouped(column, groups) = heading else return Places { position, count: value_count, runs: none }
  runs = to_runs(spans, value_count, groups.size) catch clash {
    fail OverlappingGroups { column, value: clash.category }
  }

  proof if is_sound { runs_give_the_places(runs, spans, groups, value_count) }
  has_place_for_others = runs.any(run => run.offset == groups.size)
  Places { position, count: groups.size + Int(has_place_for_others), runs }
}

// The sieve for a table in which neighboring places are `stride` cells apart.
pub fn Places.sieve(self, columns: [Column], stride: Size) -> Sieve {
  claim @is_sieve(result, columns, stride)

  Column { value_count, category_count, .. } = columns[@position]
  var runs = List<Run>()
  if @runs is some(grouped) {
    proof if are_runs(grouped) { runs_give_their_offsets(grouped) }
    for at, run in grouped {
      invariant are_runs(runs)
        and if are_runs(grouped) {
          end_of(runs) == end_of(grouped[..at]) and @are_scaled(runs, end_of(runs), stride)
        }

      extend(edit runs, run.end, run.offset.map(place => place * stride))
    }
  } else {
    for value in 0..value_count {
      invariant are_runs(runs) and end_of(runs) == value and @are_scaled(runs, value, stride)

      extend(edit runs, value + 1, value * stride)
    }
  }

  // This adds the missing category, if the tree stores it.
  extend(edit runs, category_count, @count * stride)
  Sieve(@position, runs)
}

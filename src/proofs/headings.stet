// Why a heading's sieve moves each record to its place.
part of headings

// Whether each span is a member of the group that its offset names, and each member has one.
pub spec fn are_spans_of(spans: [Run], groups: [Group], value_count: ValueCount) -> Bool {
  (every span in spans {
    span.end <= value_count
      and span.offset is some(place)
      and place < groups.size
      and every value in span.first..span.end { is_in_group(value, groups[place]) }
  })
    and every place, group in groups {
      every value in 0..value_count {
        if is_in_group(value, group) {
          any span in spans { span.offset == place and span.has(value) }
        }
      }
    }
}

pub spec fn groups_of(heading: Heading) -> [Group] {
  if heading is :grouped(_, groups) { groups } else { [] }
}

proof fn runs_give_the_places(runs: [Run], spans: [Run], groups: [Group], value_count: ValueCount) {
  require groups.size <= 1 << 56, are_runs(runs), end_of(runs) == value_count
  require are_spans_of(spans, groups, value_count), follow(runs, spans, groups.size)
  claim every value in 0..value_count {
    not is_shared(value, groups) and offset_at(runs, value) == group_place(value, groups)
  }

  claim (any run in runs { run.offset == groups.size }) == has_others(groups, value_count)

  prove every value in 0..value_count {
    every place, group in groups {
      if is_in_group(value, group) { offset_at(runs, value) == place }
    }
  }

  prove every value in 0..value_count { offset_at(runs, value) == group_place(value, groups) }

  runs_give_their_offsets(runs)
  prove every run in runs {
    offset_at(runs, run.first) == run.offset and run.first < value_count
  }
}

pub spec fn Places.are_for(self, heading: Heading, layout: Layout) -> Bool {
  position = layout.positions.get(column_of(heading)) else return false
  value_count = layout.columns[position].value_count
  @position == position
    and @count == place_count(heading, layout.values_per_column())
    and if @runs is some(runs) {
      are_runs(runs)
        and end_of(runs) == value_count
        and every value in 0..value_count { offset_at(runs, value) == value_place(value, heading) }
    } else {
      heading is :plain(_)
    }
}

// The number of a record's place, where missing comes after the others.
pub spec fn place_number(record: [Int?], heading: Heading, value_counts: [ValueCount]) -> Int {
  place_in(record, heading) else place_count(heading, value_counts)
}

pub proof fn place_is_known(record: [Int?], heading: Heading, value_counts: [ValueCount]) {
  require is_record(record, value_counts), is_known_heading(heading, value_counts)
  claim if place_in(record, heading) is some(place) {
    0 <= place < place_count(heading, value_counts)
  }
}

spec fn has_added_spans(
  spans: [Run],
  before: [Run],
  group: [GroupMember],
  value_count: ValueCount,
  place: Size,
) -> Bool {
  spans.size == before.size + group.size
    and spans[..before.size] == before
    and every at, member in group {
      span = spans[before.size + at]
      span.offset == place
        and span.end <= value_count
        and every value in 0..value_count { span.has(value) == is_in_group(value, [member]) }
    }
}

// Whether the runs give each value before `end` its place, times the stride.
pub spec fn Places.are_scaled(self, runs: [Run], end: Int, stride: Size) -> Bool {
  every value in 0..end {
    if @runs is some(grouped) {
      if offset_at(grouped, value) is some(place) { offset_at(runs, value) == place * stride }
    } else {
      offset_at(runs, value) == value * stride
    }
  }
}

pub spec fn Places.is_sieve(self, sieve: Sieve, columns: [Column], stride: Size) -> Bool {
  Column { value_count, category_count, .. } = columns.get(@position) else return false
  if @runs is some(grouped) and not (are_runs(grouped) and end_of(grouped) == value_count) {
    return true
  }

  sieve.position == @position
    and end_of(sieve.runs) == max(value_count, category_count)
    and @are_scaled(sieve.runs, value_count, stride)
    and if value_count < category_count { offset_at(sieve.runs, value_count) == @count * stride }
}

pub proof fn sieve_moves_to_the_place(
  places: Places,
  sieve: Sieve,
  heading: Heading,
  layout: Layout,
  stride: Size,
  records: [[Int?]],
) {
  require places.are_for(heading, layout), places.is_sieve(sieve, layout.columns, stride)
  require every record in records { is_stored_record(record, layout) }
  claim are_for([sieve], layout.columns)
  claim every record in records {
    sieve.offset_of(layout.row_of(record))
      == place_number(record, heading, layout.values_per_column()) * stride
  }
}

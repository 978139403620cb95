// Measures and writes the nodes of a tree, for a given list size.
//
// The root's children are independent, so they're divided into jobs that run on all cores.
import parallel
import ./group { Group, Part, UsedSlot, stored_count, used_slots }
import ./layout { Column, plane_count, slot_count }
import ./probe { is_surely_over }
import ./record_list { Field, list_words }
import ./records { RecordCount }
import ./root { Root }
import ./slot
import ./waste { Waste }

// Records are split by this many of a column's bits at a time. Otherwise a column with thousands of
// categories would take thousands of passes.
const digit_width = 3

// What `measure` found. A tree that's one list has no slots and no jobs.
pub type Plan {
  pub readonly list_size: Size,
  pub readonly word_count: Size,
  // No list size gives a tree with branches that takes fewer words than this.
  pub readonly least_words: Size,
  root_slots: List<List<UsedSlot>>,
  jobs: List<Job>,
}

// The root's children for a run of one column's used slots, and everything under them. Its weight
// is a rough guess at its size.
type Job { position: Size, first: Size, end: Size, weight: Int, usage: Usage = Usage {} }

// What some nodes take. With any other list size, the same children would take `least_words` or
// more. `wasted` counts slots, as waste.stet describes.
type Usage { word_count: Size = 0, least_words: Size = 0, wasted: Size = 0 }

// Returns none as soon as the nodes are known to take over `max_words`, or more than slots can
// address, or to waste too many slots. With `probed_words`, it first probes a tree with branches,
// and also returns none if that's surely larger.
pub fn measure(root: Root, list_size: Size, max_words: Int, probed_words: Int? = none) -> Plan? {
  require max_words >= 0
  claim if result is some(plan) { plan.word_count <= max_words }

  if root.size <= list_size {
    word_count = list_words(root.size, plane_count(root.columns))
    if word_count > max_words { return none }
    return Plan { list_size, word_count, least_words: 0, root_slots: [], jobs: [] }
  }

  if not root.may_branch(max_words) { return none }

  root_slots = root.slots()
  waste = Waste(root.columns, root.size, root_slots)
  if waste.spare < 0 { return none }
  if probed_words is some(words) and is_surely_over(root, root_slots, list_size, words) {
    return none
  }

  limit = min(max_words, slot.max_start)
  var used = slot_count(root.columns)
  var waiting = jobs_for(root.columns, root_slots), jobs = List<Job>()
  while not waiting.is_empty() {
    invariant used <= limit
    decreases waiting.size

    // A job can't see what the others have used, so it's stopped at twice its share of the room.
    // If the jobs that were stopped could still fit, they're tried again with what's left.
    (room, total_weight) = (limit - used, waiting.sum(job => job.weight))
    shares = waiting.map(job => min(share(2 * room, job.weight, total_weight), room))
    usages = parallel.filled_by(
      waiting.size,
      at => measure_job(root, root_slots, waste, waiting[at], list_size, shares[at]),
    )

    var stopped = List<Job>(), stopped_words: Size = 0
    for at, job in waiting {
      if usages[at] is some(usage) {
        jobs.push(Job { ..job, usage })
        used += usage.word_count
      } else {
        stopped.push(job)
        stopped_words += shares[at] + 1
      }
    }

    if used + stopped_words > limit { return none }
    if jobs.sum(job => job.usage.wasted) > waste.spare { return none }
    if stopped.size == waiting.size { panic("the shares add up to less than the room") }
    waiting = stopped
  }

  // The largest jobs go first, so that no core is left with one at the end.
  jobs.sort_by(job => (-job.usage.word_count, job.position, job.first))
  least_words = slot_count(root.columns) + jobs.sum(job => job.usage.least_words)
  Plan { list_size, word_count: used, least_words, root_slots, jobs }
}

fn share(amount: Int, weight: Int, total_weight: Int) -> Int {
  Int(i128(amount) * weight / total_weight)
}

// Each value of a column's first digit is a job. The heaviest come first.
fn jobs_for(columns: [Column], root_slots: [List<UsedSlot>]) -> List<Job> {
  var jobs = List<Job>()
  for position, column in columns {
    slots = root_slots[position]
    var first: Size = 0
    while first < slots.size {
      end = digit_end(slots, first, column.field)
      weight = stored_count(slots[first..end]) * (column.field.first_plane + 1)
      if weight > 0 { jobs.push(Job { position, first, end, weight }) }
      first = end
    }
  }

  jobs.sort_by(job => -job.weight)
  jobs
}

// The bits of a field that are below its highest digit.
fn below_digit(field: Field) -> Field {
  Field { ..field, width: max(field.width - digit_width, 0) }
}

// Where the run of slots ends whose categories have the same highest digit as the one at `first`.
fn digit_end(slots: [UsedSlot], first: Size, field: Field) -> Size {
  claim first < result <= slots.size

  shift = below_digit(field).width
  digit = slots[first].category >> shift
  var end = first + 1
  while end < slots.size and (slots[end].category >> shift) == digit { end += 1 }
  end
}

fn measure_job(
  root: Root,
  root_slots: [List<UsedSlot>],
  waste: Waste,
  job: Job,
  list_size: Size,
  max_words: slot.Start,
) -> Usage? {
  var builder = Builder { columns: root.columns, waste, list_size, max_words, start: none }
  var no_words = List<u64>()
  _ = builder.add_job(root, root_slots, job, edit no_words) catch OutOfRoom(_) { return none }
  Usage { word_count: builder.used, least_words: builder.least_words, wasted: builder.wasted }
}

// Writes the nodes that were measured. `words` has to be zeroed.
pub fn write(root: Root, plan: Plan, edit words: [u64]) {
  require words.size == plan.word_count

  if root.size <= plan.list_size { return root.copy_to(edit words) }

  jobs = plan.jobs
  waste = Waste(root.columns, root.size, plan.root_slots)
  var bounds: List<Int> = [slot_count(root.columns)]
  for job in jobs { bounds.push(bounds[bounds.size - 1] + job.usage.word_count) }

  job_slots = parallel.map_parts(edit words, bounds, (at, edit part) => {
    var builder = Builder {
      columns: root.columns,
      waste,
      list_size: plan.list_size,
      max_words: part.size,
      start: bounds[at],
    }

    builder.add_job(root, plan.root_slots, jobs[at], edit part) catch OutOfRoom(_) {
      panic("a tree outgrew its measure")
    }
  })

  for position, column in root.columns {
    put_slots(plan.root_slots[position], edit words[column.first_slot..])
  }

  for at, job in jobs {
    put_slots(job_slots[at], edit words[root.columns[job.position].first_slot..])
  }
}

fn put_slots(slots: [UsedSlot], edit words: [u64]) {
  for used in slots { words[used.category] = used.word }
}

// One walk both measures and writes, so that they can't disagree. `start` is where its words lie in
// the tree, and is none while it measures.
type Builder {
  columns: [Column],
  waste: read Waste,
  list_size: Size,
  max_words: slot.Start,
  used: slot.Start = 0,
  least_words: Size = 0,
  wasted: Size = 0,
  start: slot.Start?,
}

type OutOfRoom {}

// Sets aside the next `count` words, and returns where they start.
fn Builder.allot(edit self, count: Size) -> slot.Start {
  if count > @max_words - @used { fail OutOfRoom {} }
  @used += count
  @used - count
}

// The same, for a list that covers the first `column_count` columns.
fn Builder.allot_list(edit self, size: RecordCount, column_count: Size) -> slot.Start {
  covered = @columns[..column_count]
  word_count = list_words(size, plane_count(covered))

  // A smaller list size could only make it a branch.
  @least_words += min(word_count, slot_count(covered))
  @allot(word_count)
}

// Returns the slots of the job's children.
fn Builder.add_job(
  edit self,
  root: Root,
  root_slots: [List<UsedSlot>],
  job: Job,
  edit words: [u64],
) -> List<UsedSlot> fails OutOfRoom {
  field = @columns[job.position].field
  commonest_count = root.size - stored_count(root_slots[job.position])
  var slots = copy root_slots[job.position][job.first..job.end]
  root.with_group(job.position, group => {
    split = Split { group, position: job.position, field, commonest_count }
    @add_digit(split, edit slots, edit words)
  })

  slots
}

// Adds a branch for the group's records that covers the first `column_count` columns, and then
// everything under it.
fn Builder.add_branch(edit self, group: Group, column_count: Size, edit words: [u64])
    fails OutOfRoom {
  claim terminates
  decreases (column_count, 0)

  @wasted += @waste.in_branch[column_count]
  if @wasted > @waste.spare { fail OutOfRoom {} }

  covered = @columns[..column_count]
  start = @allot(slot_count(covered))
  least_as_list = @least_words + list_words(group.list.size, plane_count(covered))
  @least_words += slot_count(covered)
  for position, column in covered {
    var slots = used_slots(group.count(column))
    commonest_count = group.list.size - stored_count(slots)

    // allow(deep-input): a child has at most half of its parent's records.
    @add_children(
      Split { group, position, field: column.field, commonest_count },
      edit slots,
      edit words,
    )

    if @start is not none { put_slots(slots, edit words[start + column.first_slot..]) }
  }

  // A larger list size could only make it a list.
  @least_words = min(@least_words, least_as_list)
}

// How the column at `position` divides a group. `field` is those of its low bits that still tell
// the group's records apart.
type Split { group: Group, position: Size, field: Field, commonest_count: Int }

// Adds a child for each slot that has a count, and notes there where the child starts.
fn Builder.add_children(edit self, split: Split, edit slots: [UsedSlot], edit words: [u64])
    fails OutOfRoom {
  decreases (split.position, 2 * split.field.width + 3)

  var first: Size = 0
  while first < slots.size {
    decreases slots.size - first

    end = digit_end(slots, first, split.field)
    @add_digit(split, edit slots[first..end], edit words)
    first = end
  }
}

// The same, for slots whose categories share their highest digit.
fn Builder.add_digit(edit self, split: Split, edit slots: [UsedSlot], edit words: [u64])
    fails OutOfRoom {
  decreases (split.position, 2 * split.field.width + 2)

  var size = 0, largest = 0
  for UsedSlot { word, .. } in slots {
    size += if word == slot.omitted { split.commonest_count } else { slot.count_of(word) }
    largest = max(largest, slot.count_of(word))
  }

  if largest == 0 { return }

  rest = below_digit(split.field)
  digit = Field { first_plane: rest.end(), width: split.field.width - rest.width }
  part = Part { group: split.group, field: digit, number: slots[0].category >> rest.width, size }
  if rest.width == 0 {
    if @start is some(start) { slots[0].word = slot.pack(size, start + @used) }
    @add_child(part, split.position, edit words)
  } else if @start is none and largest <= @list_size {
    // The size of a list follows from its count, so there's no need to find its records.
    for used in slots { _ = @allot_list(slot.count_of(used.word), split.position) }
  } else {
    selection = part.select()
    @add_children(Split { ..split, group: selection.group(), field: rest }, edit slots, edit words)
  }
}

fn Builder.add_child(edit self, part: Part, column_count: Size, edit words: [u64]) fails OutOfRoom {
  decreases (column_count, 1)

  if column_count == 0 { return }  // Its slot's count is all there is to know.

  if part.size > @list_size {
    selection = part.select()
    return @add_branch(selection.group(), column_count, edit words)
  }

  start = @allot_list(part.size, column_count)
  if @start is not none { part.copy_to(edit words[start..]) }
}

// A task is lost if it and all its descendants miss their expiries. It still needs a slot, but
// mustn't take one that would save another task.

part of planner

// Returns whether each task misses its expiry in these slots, along with all its descendants.
fn find_lost(tasks: [Task], slots: [Int]) -> List<Bool> {
  var is_lost = List.filled_by(tasks.size, index => slots[index] > tasks[index].last_chance)
  for index, task in reverse tasks {
    if task.parent is some(parent) and not is_lost[index] { is_lost[parent] = false }
  }

  is_lost
}

fn has_lost_parent(tasks: [Task], slots: [Int]) -> Bool {
  is_lost = find_lost(tasks, slots)
  tasks.any(task => task.parent is some(parent) and is_lost[parent])
}

// Returns the index of each task, apart from the children that are lost even in their soonest
// slots.
fn all_but_lost_children(tasks: [Task], soonest: [Int]) -> List<Int> {
  var indexes = List<Int>()
  for index, is_lost in find_lost(tasks, soonest) {
    if tasks[index].parent is none or not is_lost { indexes.push(index) }
  }

  indexes
}

// Returns just the tasks at these indexes, with their parents' indexes changed to match.
fn select(tasks: [Task], indexes: [Int]) -> List<Task> {
  proved require is_well_formed(tasks)
  claim is_well_formed(result)

  var selected = List<Task>(), new_indexes: List<Int?> = List.filled(tasks.size, none)
  selected.reserve(indexes.size)
  for index in indexes {
    invariant every found in new_indexes {
      if found is some(new_index) { 0 <= new_index < selected.size }
    }

    parent = tasks[index].parent.map(
      parent_index => new_indexes[parent_index] else panic("a parent is selected before its child")
    )
    new_indexes[index] = selected.size
    selected.push(Task { ..tasks[index], parent })
  }

  selected
}

// Returns slots that have in time every task that these have, and place the lost ones afresh.
fn refit_lost_tasks(
  tasks: [Task],
  take slots: List<Int>,
  calendar: Calendar,
  spare: SparePercent,
) -> List<Int> {
  proved require is_well_formed(tasks)
  claim keeps_the_rules(tasks, result, calendar) and hurries(tasks, result, calendar)

  close_up(tasks, edit slots, calendar)
  ranked = following(tasks, slots.map(slot => some(slot)))
  Candidate.new(ranked, tasks, calendar, spare).finish(tasks, calendar, spare)
}

// Moves each task to the first room that it can have, as the first pass would, but never to a later
// slot. Lost tasks go last, so their places count as free.
fn close_up(tasks: [Task], edit slots: [Int], calendar: Calendar) {
  is_lost = find_lost(tasks, slots)
  order = in_slot_order(slots)
  var load = Map<Int, Int>(), search = SlotSearch { step: 1 }
  for index in order {
    task = tasks[index]
    if is_lost[index] or task.is_running { continue }
    var from = task.ready
    if task.parent is some(parent) {
      from = max(from, tasks[parent].last_retry(slots[parent], calendar) + 1)
    }

    slots[index] = search.find(from, slots[index], at => (load.get(at) else 0) < calendar.room(at))
    load.increment(slots[index])
  }
}

// A task is lost if it misses its expiry, and so do all its descendants. It still needs a slot,
// but mustn't take one that would save another task.

part of planner

// A child that no plan could save still draws its parent forward, which could change who else
// expires. So the other tasks are planned first, and it only gets the room that they leave.
fn arrange(tasks: [Task], calendar: Calendar, spare: SparePercent) -> List<Int> {
  proved require is_well_formed(tasks)
  claim keeps_the_rules(tasks, result, calendar) and hurries(tasks, result, calendar)

  others = without_lost_children(tasks, calendar)
  var slots = Candidate.least_harmful(others, calendar, spare).finish(others, calendar, spare)

  // A parent may have been given a place for a child that was then lost, along with itself. Packing
  // again can save another task with that place, and that mustn't depend on the lost children.
  is_lost = find_lost(others, slots)
  if others.any(task => task.parent is some(parent) and is_lost[parent]) {
    slots = pack_again(others, slots, calendar, spare)
  }

  if others == tasks { slots } else { pack_again(tasks, slots, calendar, spare) }
}

// Replaces each child that no plan could save with a running task, which takes no place.
fn without_lost_children(tasks: [Task], calendar: Calendar) -> List<Task> {
  proved require is_well_formed(tasks)
  claim is_well_formed(result)

  soonest = soonest_slots(tasks, calendar)
  is_lost = find_lost(tasks, soonest)
  List.filled_by(tasks.size, index => {
    if tasks[index].parent is none or not is_lost[index] { return tasks[index] }
    slot = soonest[index]
    Task { ready: slot, deadline: slot, last_chance: slot, is_running: true }
  })
}

// Returns whether each task misses its expiry in these slots, along with all its descendants.
fn find_lost(tasks: [Task], slots: [Int]) -> List<Bool> {
  var is_lost = List.filled_by(tasks.size, index => slots[index] > tasks[index].last_chance)
  for index, task in reverse tasks {
    if task.parent is some(parent) and not is_lost[index] { is_lost[parent] = false }
  }

  is_lost
}

// Returns slots that have in time every task that these have, and place the lost ones afresh.
fn pack_again(
  tasks: [Task],
  take slots: List<Int>,
  calendar: Calendar,
  spare: SparePercent,
) -> List<Int> {
  proved require is_well_formed(tasks)
  claim keeps_the_rules(tasks, result, calendar) and hurries(tasks, result, calendar)

  close_up(tasks, edit slots, calendar)
  ranked = following(tasks, slots.map(slot => some(slot)))
  Candidate.new(ranked, tasks, calendar, spare).finish(tasks, calendar, spare)
}

// Moves each task to the first room that it can have, as the first pass would, but never to a later
// slot. Lost tasks go last, so their places count as free.
fn close_up(tasks: [Task], edit slots: [Int], calendar: Calendar) {
  is_lost = find_lost(tasks, slots)
  var order = List.filled_by(tasks.size, index => index)
  order.sort_by_int(index => slots[index])
  var load = Map<Int, Int>(), search = SlotSearch { step: 1 }
  for index in order {
    task = tasks[index]
    if is_lost[index] or task.is_running { continue }
    var from = task.ready
    if task.parent is some(parent) {
      from = max(from, tasks[parent].last_retry(slots[parent], calendar) + 1)
    }

    slots[index] = search.find(from, slots[index], at => (load.get(at) else 0) < calendar.room(at))
    load.increment(slots[index])
  }
}

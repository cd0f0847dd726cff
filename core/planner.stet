// Chooses a slot for each renewal.
//
// It first packs them as early as it can, most urgent first, which settles who gets scarce
// capacity. Then it works backward, and moves each one as late as is safe. Last, it gives the
// room that this has freed to retries, and to those that have lost their margin, and if any of them
// moves, it repeats those two passes. A move only ever goes to a slot that has room, so it can't
// spoil what the first pass found.
//
// If that leaves a task harmed, it does the same for other rankings, and follows the best in each
// stretch of time. regaining.stet then wins back what margins it can, and trading.stet lets tasks
// that are too late go before retries that have time in hand.

part task
part passes/timetable, passes/packing, passes/rounds, passes/slot_search
part choices/urgency, choices/rankings, choices/harm, choices/candidates
part choices/regaining, choices/trading, choices/lost
part proofs/planner

import ./calendar { Calendar, Gap }
import ./max_tree { MaxTree }

pub type SparePercent = Int where 0 <= it <= 99

// Whether a task's slot is one that it may have, however much room there is.
pub spec fn is_allowed(tasks: [Task], slots: [Int], index: Int) -> Bool {
  tasks.get(index) is some(task)
    and slots.get(index) is some(slot)
    and (if task.is_running { slot == task.ready } else { slot >= task.ready })
    and if task.parent is some(parent) {
      slots.get(parent) is some(before) and before < slot
    } else {
      true
    }
}

// How many tasks these slots would start in one slot.
pub spec fn starts_in(tasks: [Task], slots: [Int], slot: Int) -> Int {
  range_list(0, tasks.size)
    .count(index => tasks.get(index)?.is_running == false and slots.get(index) == slot)
}

// Each task has a slot that it may have, and no slot starts more tasks than it has room for.
pub spec fn keeps_the_rules(tasks: [Task], slots: [Int], calendar: Calendar) -> Bool {
  slots.size == tasks.size
    and (every index in 0..tasks.size { is_allowed(tasks, slots, index) })
    and every slot: Int { starts_in(tasks, slots, slot) <= calendar.room(slot) }
}

// A task that has failed, or is after its deadline, has passed over no slot with room, except to
// wait for its parent's retries.
pub spec fn hurries(tasks: [Task], slots: [Int], calendar: Calendar) -> Bool {
  slots.size == tasks.size and every index, task in tasks {
    if not task.is_running and (task.has_failed or slots[index] > task.deadline) {
      every slot in task.ready..slots[index] {
        if is_clear_of_parent(tasks, slots, task, slot, calendar) {
          starts_in(tasks, slots, slot) >= calendar.room(slot)
        }
      }
    }
  }
}

// Whether a task's parent, if it has one, would be done with all its retries before this slot.
pub spec fn is_clear_of_parent(
  tasks: [Task],
  slots: [Int],
  task: Task,
  slot: Int,
  calendar: Calendar,
) -> Bool {
  index = task.parent else return true
  tasks.get(index) is some(parent)
    and slots.get(index) is some(start)
    and start < slot
    and calendar.attempts_fit(parent.retries, parent.gap, start + parent.gap, slot - 1)
}

// Returns the slot of each task. `current` is the slot that the plan is made in.
pub fn assign_slots(
  tasks: [Task],
  calendar: Calendar,
  spare: SparePercent = 0,
  current: Int = Int.min_value(),
) -> List<Int> {
  proved require is_well_formed(tasks)
  claim keeps_the_rules(tasks, result, calendar) and hurries(tasks, result, calendar)

  slots = plan_lost_children_last(tasks, calendar, spare)
  if not makes_fleeting_promise(tasks, slots, calendar, current) { return slots }

  next = plan_lost_children_last(in_next_slot(tasks, current), calendar, spare)
  if saves_the_same(tasks, next, slots) { return slots }
  Candidate.new(pinned(tasks, next), tasks, calendar, spare).finish(tasks, calendar, spare)
}

// A child that no plan could save still draws its parent forward, which could change who else
// expires. So the other tasks are planned first, and it only gets the room that they leave.
fn plan_lost_children_last(tasks: [Task], calendar: Calendar, spare: SparePercent) -> List<Int> {
  proved require is_well_formed(tasks)
  claim keeps_the_rules(tasks, result, calendar) and hurries(tasks, result, calendar)

  var slots = soonest_slots(tasks, calendar)
  others = all_but_lost_children(tasks, slots)
  if others.size == tasks.size { return share_capacity(tasks, calendar, spare) }

  for position, slot in share_capacity(select(tasks, others), calendar, spare) {
    slots[others[position]] = slot
  }

  refit_lost_tasks(tasks, slots, calendar, spare)
}

// Lets all of these tasks compete for the room that there is, and returns the slot of each.
fn share_capacity(tasks: [Task], calendar: Calendar, spare: SparePercent) -> List<Int> {
  proved require is_well_formed(tasks)
  claim keeps_the_rules(tasks, result, calendar) and hurries(tasks, result, calendar)

  slots = Candidate.least_harmful(tasks, calendar, spare).finish(tasks, calendar, spare)

  // A parent may have been given a place for a child that was then lost, along with itself. That
  // place could save another task.
  if has_lost_parent(tasks, slots) {
    refit_lost_tasks(tasks, slots, calendar, spare)
  } else {
    slots
  }
}

// Whether these slots save a task that the last plan gave up, when the current slot is done with
// releasing. Nothing will remember them then, so the next slot's plan has to find them for itself.
fn makes_fleeting_promise(tasks: [Task], slots: [Int], calendar: Calendar, current: Int) -> Bool {
  calendar.released(current) > 0
    and (every index, task in tasks { task.is_running or slots[index] > current })
    and any index, task in tasks {
      task.previous is some(previous) and slots[index] <= task.last_chance < previous
    }
}

// Returns the tasks as the next slot will find them, if the running ones succeed.
fn in_next_slot(tasks: [Task], current: Int) -> List<Task> {
  tasks.map(task => {
    if task.is_running { return task }
    is_freed = task.parent is some(parent) and tasks[parent].is_running
    Task {
      ..task,
      ready: max(task.ready, current + 1),
      parent: if is_freed { none } else { task.parent },
    }
  })
}

// Whether `slots` has every task in time that `others` has.
fn saves_the_same(tasks: [Task], slots: [Int], others: [Int]) -> Bool {
  every index, task in tasks {
    slots[index] <= task.last_chance or others[index] > task.last_chance
  }
}

// Chooses a slot for each renewal.
//
// The passes, in passes/, place the tasks and are proved to keep the rules below. Packing puts each
// as early as it can, most urgent first. A round then postpones each as late as is safe, and
// advances the retries, and the tasks that lack their margins, into the room that this has freed.
//
// The code in choices/ decides who gets scarce capacity. It does that by handing the passes a
// ranking (rankings.stet), so no proof depends on what it decides. A plan takes these steps:
// 1. Set aside the children that no plan could save (lost.stet).
// 2. Pack the other tasks and run a round. If any is harmed, do the same for other rankings, follow
//    the best in each stretch of time (candidates.stet), and win margins back (regaining.stet).
// 3. Finish that timetable, with more rounds and then with trades, which let tasks that are too
//    late go before retries that have time in hand (trading.stet).
// 4. Fit the lost tasks into the room that's left: first those that have just been lost, if one is
//    a parent, and then the children that were set aside (lost.stet). Each time, finish again.
// 5. If the plan saves a task that the next slot's would give up again, follow that one instead
//    (next_plan.stet).

part task
part passes/timetable, passes/packing, passes/rounds, passes/slot_search
part choices/urgency, choices/rankings, choices/harm, choices/candidates
part choices/regaining, choices/trading, choices/lost, choices/next_plan
part proofs/planner

import ./calendar { Calendar, Gap }
import ./max_tree { MaxTree }

pub type SparePercent = Int where 0 <= it <= 99

// Whether a task's slot is one that it may have, however much room there is.
pub spec fn is_allowed(tasks: [Task], slots: [Int], index: Int) -> Bool {
  tasks.get(index) is some(task)
    and slots.get(index) is some(slot)
    and (if task.is_running { slot == task.ready } else { slot >= task.ready })
    and if task.parent is some(parent) {
      slots.get(parent) is some(before) and before < slot
    } else {
      true
    }
}

// How many tasks these slots would start in one slot.
pub spec fn starts_in(tasks: [Task], slots: [Int], slot: Int) -> Int {
  range_list(0, tasks.size)
    .count(index => tasks.get(index)?.is_running == false and slots.get(index) == slot)
}

// Each task has a slot that it may have, and no slot starts more tasks than it has room for.
pub spec fn keeps_the_rules(tasks: [Task], slots: [Int], calendar: Calendar) -> Bool {
  slots.size == tasks.size
    and (every index in 0..tasks.size { is_allowed(tasks, slots, index) })
    and every slot: Int { starts_in(tasks, slots, slot) <= calendar.room(slot) }
}

// A task that has failed, or is after its deadline, has passed over no slot with room, except to
// wait for its parent's retries.
pub spec fn hurries(tasks: [Task], slots: [Int], calendar: Calendar) -> Bool {
  slots.size == tasks.size and every index, task in tasks {
    if not task.is_running and (task.is_retry() or slots[index] > task.deadline) {
      every slot in task.ready..slots[index] {
        if is_clear_of_parent(tasks, slots, task, slot, calendar) {
          starts_in(tasks, slots, slot) >= calendar.room(slot)
        }
      }
    }
  }
}

// Whether a task's parent, if it has one, would be done with all its retries before this slot.
pub spec fn is_clear_of_parent(
  tasks: [Task],
  slots: [Int],
  task: Task,
  slot: Int,
  calendar: Calendar,
) -> Bool {
  index = task.parent else return true
  tasks.get(index) is some(parent)
    and slots.get(index) is some(start)
    and start < slot
    and calendar.attempts_fit(parent.retries, parent.gap, start + parent.gap, slot - 1)
}

// Returns the slot of each task. `current` is the slot that the plan is made in.
pub fn assign_slots(
  tasks: [Task],
  calendar: Calendar,
  spare: SparePercent = 0,
  current: Int = Int.min_value(),
) -> List<Int> {
  proved require is_well_formed(tasks)
  claim keeps_the_rules(tasks, result, calendar) and hurries(tasks, result, calendar)

  slots = plan_lost_children_last(tasks, calendar, spare)
  agree_with_next_plan(tasks, slots, calendar, spare, current)
}

// A child that no plan could save still draws its parent forward, which could change who else
// expires. So the other tasks are planned first, and it only gets the room that they leave.
fn plan_lost_children_last(tasks: [Task], calendar: Calendar, spare: SparePercent) -> List<Int> {
  proved require is_well_formed(tasks)
  claim keeps_the_rules(tasks, result, calendar) and hurries(tasks, result, calendar)

  var slots = soonest_slots(tasks, calendar)
  others = all_but_lost_children(tasks, slots)
  if others.size == tasks.size { return share_capacity(tasks, calendar, spare) }

  for position, slot in share_capacity(select(tasks, others), calendar, spare) {
    slots[others[position]] = slot
  }

  refit_lost_tasks(tasks, slots, calendar, spare)
}

// Lets all of these tasks compete for the room that there is, and returns the slot of each.
fn share_capacity(tasks: [Task], calendar: Calendar, spare: SparePercent) -> List<Int> {
  proved require is_well_formed(tasks)
  claim keeps_the_rules(tasks, result, calendar) and hurries(tasks, result, calendar)

  slots = Candidate.least_harmful(tasks, calendar, spare).finish(tasks, calendar, spare)

  // A parent may have been given a place for a child that was then lost, along with itself. That
  // place could save another task.
  if has_lost_parent(tasks, slots) {
    refit_lost_tasks(tasks, slots, calendar, spare)
  } else {
    slots
  }
}

// Keeps a plan from saving a task that the next slot's plan would give up again.
//
// Only a release remembers its plan. So once the current slot is done with releasing, the next
// slot's plan has to find any improvement for itself, and it may not.

part of planner

// Returns these slots, unless they improve on the last plan in a way that the next one wouldn't.
// Then it returns slots that follow the next plan.
fn agree_with_next_plan(
  tasks: [Task],
  take slots: List<Int>,
  calendar: Calendar,
  spare: SparePercent,
  current: Int,
) -> List<Int> {
  proved require is_well_formed(tasks)
    and keeps_the_rules(tasks, slots, calendar)
    and hurries(tasks, slots, calendar)
  claim keeps_the_rules(tasks, result, calendar) and hurries(tasks, result, calendar)

  if not is_done_releasing(tasks, slots, calendar, current) { return slots }
  if not saves_warned_task(tasks, slots) { return slots }

  next = plan_lost_children_last(in_next_slot(tasks, current), calendar, spare)
  if saves_the_same(tasks, next, slots) { return slots }
  Candidate.new(pinned(tasks, next), tasks, calendar, spare).finish(tasks, calendar, spare)
}

// Whether the current slot has released an attempt, and these slots give it no more.
fn is_done_releasing(tasks: [Task], slots: [Int], calendar: Calendar, current: Int) -> Bool {
  calendar.released(current) > 0
    and every index, task in tasks { task.is_running or slots[index] > current }
}

// Whether these slots have a task in time that the last plan didn't.
fn saves_warned_task(tasks: [Task], slots: [Int]) -> Bool {
  any index, task in tasks { task.was_warned() and slots[index] <= task.last_chance }
}

// Returns the tasks as the next slot will find them, if the running ones succeed.
fn in_next_slot(tasks: [Task], current: Int) -> List<Task> {
  tasks.map(task => {
    if task.is_running { return task }
    is_freed = task.parent is some(parent) and tasks[parent].is_running
    Task {
      ..task,
      ready: max(task.ready, current + 1),
      parent: if is_freed { none } else { task.parent },
    }
  })
}

// Whether `slots` has every task in time that `others` has.
fn saves_the_same(tasks: [Task], slots: [Int], others: [Int]) -> Bool {
  every index, task in tasks {
    slots[index] <= task.last_chance or others[index] > task.last_chance
  }
}

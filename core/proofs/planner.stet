// What the planner's passes keep true. None of it depends on which task is the most urgent.

part of planner

// Every task has a slot that it may have, and no slot has more tasks than room.
spec fn Timetable.is_valid(self, tasks: [Task], calendar: Calendar) -> Bool {
  @counts_within_room(tasks, calendar) and every index, task in tasks {
    is_allowed(tasks, @slots, index)
      and @counted[index] == if task.is_running { none } else { @slots[index] }
  }
}

// It's an answer as it stands, and could also go through another round.
spec fn Timetable.is_usable(self, tasks: [Task], calendar: Calendar) -> Bool {
  keeps_the_rules(tasks, @slots, calendar)
    and hurries(tasks, @slots, calendar)
    and @is_valid(tasks, calendar)
    and @knows_last_retries(tasks, calendar)
}

// Any slots that the ranked tasks may have are also allowed for the real ones.
spec fn is_ranking_of(ranked: [Task], tasks: [Task]) -> Bool {
  ranked.size == tasks.size and every index, task in tasks {
    ranked[index].parent == task.parent
      and ranked[index].is_running == task.is_running
      and if task.is_running {
        ranked[index].ready == task.ready
      } else {
        ranked[index].ready >= task.ready
      }
  }
}

spec fn Timetable.counts_within_room(self, tasks: [Task], calendar: Calendar) -> Bool {
  @slots.size == tasks.size
    and @counts_each_slot()
    and every slot: Int { @load_of(slot) <= calendar.room(slot) }
}

spec fn Timetable.counts_each_slot(self) -> Bool {
  every slot: Int { @load_of(slot) == @counted.count_of(slot) }
}

proof fn loads_count_starts(timetable: Timetable, tasks: [Task], calendar: Calendar) {
  require timetable.is_valid(tasks, calendar)
  claim every slot: Int {
    timetable.load_of(slot) == starts_in(tasks, timetable.slots, slot)
  } by {
    prove every n in 0..=tasks.size {
      timetable.counted[..n].count_of(slot) == range_list(0, n).count(
        index => tasks.get(index)?.is_running == false and timetable.slots.get(index) == slot
      )
    }
  }
}

spec fn Timetable.knows_last_retries(self, tasks: [Task], calendar: Calendar) -> Bool {
  @slots.size == tasks.size and every index, task in tasks {
    if @last_retries[index] is some(last) { task.is_last_retry(@slots[index], last, calendar) }
  }
}

spec fn Task.is_last_retry(self, slot: Int, last_retry: Int, calendar: Calendar) -> Bool {
  last_retry >= slot and every last: Int {
    if slot <= last and calendar.attempts_fit(@retries, @gap, slot + @gap, last) {
      last_retry <= last
    }
  }
}

spec fn lists_each_once(indexes: [Int], size: Int) -> Bool {
  indexes.size == size
    and (every index in indexes { 0 <= index < size })
    and (every index in 0..size { indexes.has(index) })
    and indexes.all_distinct(index => index)
}

spec fn Timetable.has_slot(self, tasks: [Task], index: Int) -> Bool {
  tasks.get(index) is some(task) and (task.is_running or @counted.get(index) is some(some(_)))
}

// It's valid as far as it goes, and has no child without its parent.
spec fn Timetable.is_partly_packed(self, tasks: [Task], calendar: Calendar) -> Bool {
  @counts_within_room(tasks, calendar) and every index, task in tasks {
    @last_retries[index] is none
      and if @has_slot(tasks, index) {
        is_allowed(tasks, @slots, index)
          and @counted[index] == (if task.is_running { none } else { @slots[index] })
          and @has_slot_for_parent(tasks, task)
      } else {
        true
      }
  }
}

spec fn Timetable.has_slot_for_parent(self, tasks: [Task], task: Task) -> Bool {
  if task.parent is some(parent) { @has_slot(tasks, parent) } else { true }
}

spec fn is_child(tasks: [Task], index: Int, parent: Int) -> Bool {
  tasks.get(index) is some(task) and task.parent == parent
}

// It has no parent, or one of these tasks is its parent and is running.
spec fn is_free(tasks: [Task], task: Task) -> Bool {
  if task.parent is some(parent) {
    tasks.get(parent) is some(before) and before.is_running
  } else {
    true
  }
}

spec fn Backlog.times_queued(self, index: Int) -> Int {
  @upcoming.items().count(entry => entry.index == index)
    + @ready.items().count(entry => entry.index == index)
}

spec fn Backlog.times_listed(self, parent: Int, child: Int) -> Int {
  if @children.get(parent) is some(family) { family.count_of(child) } else { 0 }
}

spec fn Backlog.lists_children(self, tasks: [Task], parent: Int) -> Bool {
  every child: Int {
    @times_listed(parent, child) == Int(is_child(tasks, child, parent))
  }
}

// Whether `pop` could give this task for this slot.
spec fn Backlog.offers(self, index: Int, slot: Int) -> Bool {
  @ready.items().any(entry => entry.index == index)
    or @upcoming.items().any(entry => entry.index == index and entry.key <= slot)
}

// Each task without a slot is held once, and from `slot` on it's only offered where it may go.
spec fn Backlog.holds_the_rest(self, tasks: [Task], timetable: Timetable, slot: Int) -> Bool {
  (every index: Int {
    @times_queued(index) == Int(
      tasks.get(index) is some(task)
        and not timetable.has_slot(tasks, index)
        and timetable.has_slot_for_parent(tasks, task)
    )
  })
    and (every parent in 0..tasks.size {
      timetable.has_slot(tasks, parent) or @lists_children(tasks, parent)
    })
    and every index: Int, later: Int {
      if later >= slot and @offers(index, later) {
        tasks.get(index) is some(task)
          and later >= task.ready
          and if task.parent is some(parent) {
            timetable.has_slot(tasks, parent)
              and timetable.slots.get(parent) is some(before)
              and later > before
          } else {
            true
          }
      }
    }
}

// Every slot that a task could have had, from its goal on, is full.
spec fn Timetable.has_advanced(
  self,
  tasks: [Task],
  index: Int,
  goal: Int,
  calendar: Calendar,
) -> Bool {
  tasks.get(index) is some(task)
    and @slots.get(index) is some(own)
    and (task.is_running or every slot in max(goal, task.ready)..own {
      if is_clear_of_parent(tasks, @slots, task, slot, calendar) {
        @load_of(slot) >= calendar.room(slot)
      }
    })
}

// This includes `from`, but not `to`.
spec fn SlotSearch.lies_in(self, slot: Int, from: Int, to: Int) -> Bool {
  if @step > 0 { from <= slot < to } else { to < slot <= from }
}

spec fn SlotSearch.skips_over(self, slot: Int) -> Bool {
  any from, to in @skips { @lies_in(slot, from, to) }
}

// The two passes of a round. Postponing moves each task as late as is safe. Advancing gives the
// room that this has freed to retries, and to tasks that have lost their margins. A move only ever
// goes to a slot that has room, so it can't spoil what packing found.

part of planner

// Runs rounds until one settles the timetable, or none is left.
fn Timetable.settle(
  edit self,
  tasks: [Task],
  calendar: Calendar,
  spare: SparePercent,
  edit rounds_left: Int,
  is_hopeful: Bool,
) {
  proved require is_well_formed(tasks) and @is_usable(tasks, calendar)
  claim @is_usable(tasks, calendar)

  while rounds_left > 0 {
    rounds_left -= 1
    if @run_round(tasks, calendar, spare, is_hopeful) { return }
  }
}

// Postpones and then advances, and returns whether that has settled the timetable. It hasn't if a
// task advanced, since that frees a place for another, and it may no longer have to hurry itself.
fn Timetable.run_round(
  edit self,
  tasks: [Task],
  calendar: Calendar,
  spare: SparePercent,
  is_hopeful: Bool,
) -> Bool {
  proved require is_well_formed(tasks)
    and @is_valid(tasks, calendar)
    and @knows_last_retries(tasks, calendar)
  claim @is_usable(tasks, calendar)

  var goals = @goals(tasks)
  @postpone(tasks, edit goals, calendar, spare, is_hopeful)
  postponed = copy @slots
  @hurry(tasks, goals, calendar)
  @slots == postponed
}

fn Timetable.goals(self, tasks: [Task]) -> List<Int> {
  List.filled_by(tasks.size, index => tasks[index].goal(@slots[index]))
}

// Returns where a task that's in `slot` would go if there were room everywhere.
fn Task.goal(self, slot: Int) -> Int {
  if @is_retry() or slot > @deadline { @ready } else { @deadline }
}

// Advances the tasks toward these goals, which leaves the timetable fit to be an answer.
fn Timetable.hurry(edit self, tasks: [Task], goals: [Int], calendar: Calendar) {
  proved require is_well_formed(tasks)
    and @is_valid(tasks, calendar)
    and @knows_last_retries(tasks, calendar)
  proved require goals.size == tasks.size and every index, task in tasks {
    if task.is_retry() or @slots[index] > task.deadline { goals[index] <= task.ready }
  }

  claim @is_usable(tasks, calendar)

  @advance(tasks, goals, calendar)
  proof loads_count_starts(self, tasks, calendar)
}

// Moves each task to the latest slot that has room and isn't after its goal. Children move before
// their parent, whose goal then has to leave room for its retries before the first of them. If
// `is_hopeful`, that goes by the slot that a child might advance to, and not the one that it has.
fn Timetable.postpone(
  edit self,
  tasks: [Task],
  edit goals: [Int],
  calendar: Calendar,
  spare: SparePercent,
  is_hopeful: Bool,
) {
  proved require is_well_formed(tasks)
    and @is_valid(tasks, calendar)
    and @knows_last_retries(tasks, calendar)
  proved require goals.size == tasks.size
  claim @is_valid(tasks, calendar) and @knows_last_retries(tasks, calendar)
  claim every index in 0..tasks.size {
    goals[index] <= (old goals)[index]
      and @slots[index] <= max((old @slots)[index], (old goals)[index])
  }

  var search = SlotSearch { step: -1 }, first_children: List<Int?> = List.filled(tasks.size, none)
  order = in_slot_order(@slots)
  for position, index in reverse order {
    invariant @is_valid(tasks, calendar) and @knows_last_retries(tasks, calendar)
    invariant every i in position..order.size {
      if tasks[order[i]].parent is some(parent) {
        first_children[parent] is some(first) and first <= @slots[order[i]]
      }
    }

    task = tasks[index]
    if task.is_running { continue }
    if first_children[index] is some(first_child) {
      goals[index] = min(goals[index], task.precede(first_child, calendar))

      // It's too close to a child, and any earlier room will do. The next round postpones it again.
      if @slots[index] > goals[index] { goals[index] = min(goals[index], task.ready) }
    }

    // Its children were in later slots, so they've all been moved.
    prove every i in 0..order.size {
      if tasks[order[i]].parent == index { i > position and goals[index] < @slots[order[i]] }
    }

    prove every child, other in tasks {
      if other.parent == index { order.has(child) and goals[index] < @slots[child] }
    }

    slot = search.find(
      goals[index],
      @slots[index],
      at => @load_of(at) < calendar.room(at) - spare_places(calendar.capacity(at), spare),
    )
    @move(index, slot)
    if task.parent is some(parent) {
      soonest = if is_hopeful { min(max(goals[index], task.ready), slot) } else { slot }
      first_children[parent] = min(first_children[parent] else slot, soonest)
    }
  }
}

// Postponing is what packs a crowd tightly against its deadline, so that's where places are kept
// for retries. A task that finds no other room stays where it is, so they never cost it its margin.
fn spare_places(capacity: Int, spare: SparePercent) -> Int {
  claim capacity < 0 or result == capacity * spare / 100

  // This is `capacity * spare / 100`, which would overflow for a capacity that stands for no limit.
  capacity / 100 * spare + capacity % 100 * spare / 100
}

// Moves each task that's after its goal into the room that postponing has freed.
fn Timetable.advance(edit self, tasks: [Task], goals: [Int], calendar: Calendar) {
  proved require is_well_formed(tasks)
    and @is_valid(tasks, calendar)
    and @knows_last_retries(tasks, calendar)
  proved require goals.size == tasks.size
  claim @is_valid(tasks, calendar) and @knows_last_retries(tasks, calendar)
  claim every index in 0..tasks.size {
    @slots[index] <= (old @slots)[index] and @has_advanced(tasks, index, goals[index], calendar)
  }

  var search = SlotSearch { step: 1 }
  order = in_slot_order(@slots)
  for position, index in order {
    invariant every i in 0..tasks.size { @slots[i] <= (old @slots)[i] }
    invariant every i in position..order.size { @slots[order[i]] == (old @slots)[order[i]] }
    invariant every i in 0..position { @has_advanced(tasks, order[i], goals[order[i]], calendar) }
    invariant every slot: Int {
      if search.skips_over(slot) {
        @load_of(slot) >= calendar.room(slot)
          and every i in position..order.size { slot < @slots[order[i]] }
      }
    }

    invariant search.step == 1
    invariant @is_valid(tasks, calendar) and @knows_last_retries(tasks, calendar)

    if goals[index] >= @slots[index] { continue }
    task = tasks[index]
    if task.is_running { continue }
    var from = max(goals[index], task.ready)
    if task.parent is some(parent) {
      last_retry = @last_retry(tasks, parent, calendar)

      // If it's among its parent's retries already, it loses nothing by going sooner.
      is_clear = last_retry < @slots[index]
      from = max(
        from,
        if is_clear { task.follow(@slots[parent], last_retry) } else { @slots[parent] + 1 },
      )
    }

    // This move only frees a place in a slot that no earlier task has passed over.
    prove every i in 0..position {
      @slots[order[i]] <= @slots[index] and order[i] != index and tasks[order[i]].parent != index
    }

    prove every slot: Int {
      if slot >= max(goals[index], task.ready)
          and is_clear_of_parent(tasks, @slots, task, slot, calendar) {
        slot >= from
      }
    }

    @move(index, search.find(from, @slots[index], at => @load_of(at) < calendar.room(at)))
  }
}

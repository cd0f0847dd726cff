// The first pass, which gives every task a slot as early as it can. choices/urgency.stet says who
// goes first, and no proof here depends on that.

part of planner

// Fills the slots in order, each with the most urgent tasks that are ready for it.
fn pack_early(tasks: [Task], calendar: Calendar) -> Timetable {
  proved require is_well_formed(tasks)
  claim result.is_valid(tasks, calendar) and result.last_retries.all(last => last is none)

  var timetable = Timetable {
    slots: tasks.map(task => task.ready),
    load: Map(),
    last_retries: List.filled(tasks.size, none),
    counted: proof_only(tasks.map(_ => none)),
  }

  var backlog = Backlog.new(tasks, calendar), slot = Int.min_value()
  while backlog.next_slot(slot) is some(next) {
    invariant timetable.is_partly_packed(tasks, calendar)
    invariant backlog.holds_the_rest(tasks, timetable, slot)
    invariant every later: Int { later <= slot or timetable.load_of(later) == 0 }

    slot = next
    for placed in 0..calendar.room(slot) {
      invariant timetable.is_partly_packed(tasks, calendar)
      invariant backlog.holds_the_rest(tasks, timetable, slot)
      invariant every later: Int { later <= slot or timetable.load_of(later) == 0 }
      invariant timetable.load_of(slot) == placed

      index = backlog.pop(tasks, slot) else break
      timetable.place(index, slot)
      backlog.admit_children(tasks, index, slot, calendar)
    }
  }

  // A parent comes before its children, so by induction none is left waiting for one.
  prove every index in 0..tasks.size { timetable.has_slot(tasks, index) }
  timetable
}

// The tasks that have no slot yet. Each is in one of these three places.
type Backlog {
  // Under the index of a parent that has no slot yet.
  children: Map<Int, List<Int>> = Map(),
  // By the slot from which they're ready.
  upcoming: Heap<Upcoming> = Heap(),
  // By their urgency.
  ready: Heap<Queued> = Heap(),
  needs: List<Need> = [],
}

// A task that's ready from the slot `key`.
type Upcoming { key: Int, index: Int }

fn comes_sooner(a: Upcoming, b: Upcoming) -> Bool { a.key < b.key }

fn Backlog.new(tasks: [Task], calendar: Calendar) -> Backlog {
  proved require is_well_formed(tasks)
  claim every index: Int {
    result.times_queued(index)
      == Int(tasks.get(index) is some(task) and not task.is_running and is_free(tasks, task))
  }

  claim every parent, task in tasks { task.is_running or result.lists_children(tasks, parent) }
  claim every index: Int, slot: Int {
    if result.offers(index, slot) {
      tasks.get(index) is some(task)
        and slot >= task.ready
        and if task.parent is some(parent) {
          tasks.get(parent) is some(before) and slot > before.ready
        } else {
          true
        }
    }
  }

  var backlog = Backlog {}
  for index, task in tasks {
    invariant every other: Int {
      backlog.times_queued(other)
        == Int(0 <= other < index and not tasks[other].is_running and tasks[other].parent is none)
    }

    invariant every parent: Int, child: Int {
      backlog.times_listed(parent, child)
        == Int(0 <= child < index and tasks[child].parent == parent)
    }

    if task.parent is some(parent) {
      backlog.children.get_or_insert(parent, []).push(index)
    } else if not task.is_running {
      backlog.admit(index, task.ready)
    }
  }

  backlog.needs = needs_of_descendants(tasks, backlog.children, calendar)
  for index, task in tasks {
    invariant every other: Int {
      backlog.times_queued(other) == Int(
        tasks.get(other) is some(queued)
          and not queued.is_running
          and is_free(tasks[..index], queued)
      )
    }

    invariant every parent in 0..tasks.size {
      (parent < index and tasks[parent].is_running) or backlog.lists_children(tasks, parent)
    }

    invariant every other: Int, slot: Int {
      if backlog.offers(other, slot) {
        tasks.get(other) is some(queued)
          and slot >= queued.ready
          and if queued.parent is some(parent) {
            tasks.get(parent) is some(before) and slot > before.ready
          } else {
            true
          }
      }
    }

    if task.is_running { backlog.admit_children(tasks, index, task.ready, calendar) }
  }

  backlog
}

fn Backlog.admit(edit self, index: Int, from: Int) {
  claim every other: Int {
    @times_queued(other) == (old self).times_queued(other) + Int(other == index)
  }

  claim every other: Int, slot: Int {
    if @offers(other, slot) {
      (old self).offers(other, slot) or (other == index and slot >= from)
    }
  }

  @upcoming.push(Upcoming { key: from, index }, comes_sooner)
}

fn Backlog.admit_children(
  edit self,
  tasks: [Task],
  parent: Int,
  parent_slot: Int,
  calendar: Calendar,
) {
  proved require @lists_children(tasks, parent)
  claim every index: Int {
    @times_queued(index) == (old self).times_queued(index) + Int(is_child(tasks, index, parent))
  }

  claim every other: Int {
    other == parent or @children.get(other) == (old @children).get(other)
  }

  claim every index: Int, slot: Int {
    if @offers(index, slot) {
      (old self).offers(index, slot)
        or (is_child(tasks, index, parent) and slot >= tasks[index].ready and slot > parent_slot)
    }
  }

  children = @children.swap_remove(parent) else return
  last_retry = tasks[parent].last_retry(parent_slot, calendar)
  prove last_retry >= parent_slot
  prove every index: Int {
    children.count_of(index) == (old self).times_listed(parent, index)
  }

  for done, index in children {
    invariant every other: Int {
      @times_queued(other) == (old self).times_queued(other) + children[..done].count_of(other)
    }

    task = tasks[index]
    @admit(index, max(task.ready, task.follow(parent_slot, last_retry)))
  }
}

// Removes the most urgent task that's ready for this slot, and returns its index.
fn Backlog.pop(edit self, tasks: [Task], slot: Int) -> Int? {
  claim every index: Int {
    @times_queued(index) == (old self).times_queued(index) - Int(result == index)
  }

  claim if result is some(index) { (old self).offers(index, slot) }
  claim every index: Int, later: Int {
    if later >= slot and @offers(index, later) { (old self).offers(index, later) }
  }

  while @upcoming.peek() is some(next) and next.key <= slot {
    index = next.index
    task = tasks[index]
    key = urgency(task, @needs[index], slot)
    entry = Queued { key, last_chance: task.last_chance, turn: task.turn(), index }
    @ready.push(entry, goes_before)
    @upcoming.pop(comes_sooner)
  }

  while @ready.pop(goes_before) is some(next) {
    invariant every index: Int { @times_queued(index) == (old self).times_queued(index) }
    invariant every index: Int, later: Int {
      if later >= slot and @offers(index, later) { (old self).offers(index, later) }
    }

    key = urgency(tasks[next.index], @needs[next.index], slot)
    if key == next.key { return next.index }

    // It missed a deadline while it was queued, so it goes back in with its next one.
    @ready.push(Queued { ..next, key }, goes_before)
  }

  none
}

// Returns the first slot after this one for which a task is ready, or none if no tasks are left.
fn Backlog.next_slot(self, slot: Int) -> Int? {
  claim if result is some(next) {
    next > slot
  } else {
    every index: Int { @times_queued(index) == 0 }
  }

  if @ready.is_empty() { max(try @upcoming.peek()?.key, slot + 1) } else { slot + 1 }
}

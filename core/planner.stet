// Chooses a slot for each renewal.
//
// It first packs them as early as it can, most urgent first, which settles who gets scarce
// capacity. Then it works backward, and moves each one as late as is safe. A move only ever goes to
// a slot that has room, so it can't spoil what the first pass found.

import ./calendar { Calendar }

// A renewal, with its times as slot numbers.
pub data Task {
  // The first slot that it may have.
  ready: Int,
  // The last slot that leaves room for the retries that it has left.
  deadline: Int,
  // The last slot that ends before it expires.
  last_chance: Int,
  // A running task stays in its `ready` slot, where the calendar has already counted it.
  is_running: Bool = false,
}

// Returns the slot of each task.
pub fn assign_slots(tasks: [Task], calendar: Calendar) -> List<Int> {
  var timetable = pack_early(tasks, calendar)
  timetable.postpone(tasks, calendar)
  timetable.slots
}

// `slots` has each task's slot, and `load` counts the tasks in each slot.
type Timetable { slots: List<Int>, load: Map<Int, Int> }

fn Timetable.load_of(self, slot: Int) -> Int { @load.get(slot) else 0 }

fn Timetable.place(edit self, index: Int, slot: Int) {
  @slots[index] = slot
  @load.increment(slot)
}

fn Timetable.move(edit self, index: Int, slot: Int) {
  @load[@slots[index]] -= 1
  @place(index, slot)
}

// Returns the tasks' indexes, from the earliest slot to the latest.
fn Timetable.in_order(self) -> List<Int> {
  var indexes = List.filled_by(@slots.size, index => index)
  indexes.sort_by_int(index => @slots[index])
  indexes
}

// An entry in a queue. The smallest key goes first, then the earliest expiry, then the oldest task.
type Queued { key: Int, last_chance: Int, index: Int }

fn goes_before(a: Queued, b: Queued) -> Bool {
  (a.key, a.last_chance, a.index) < (b.key, b.last_chance, b.index)
}

const no_deadline = Int.max_value()

// Returns the next deadline that a task could still meet from this slot. One that has expired goes
// last, so that it can't take a slot from one that could still be saved.
fn urgency(task: Task, slot: Int) -> Int {
  if slot <= task.deadline { return task.deadline }
  if slot <= task.last_chance { task.last_chance } else { no_deadline }
}

// Fills the slots in order, each with the most urgent tasks that are ready for it.
fn pack_early(tasks: [Task], calendar: Calendar) -> Timetable {
  var timetable = Timetable { slots: tasks.map(task => task.ready), load: Map() }
  var upcoming = Heap<Queued>(), ready = Heap<Queued>()
  for index, task in tasks {
    if task.is_running { continue }
    upcoming.push(Queued { key: task.ready, last_chance: task.last_chance, index }, goes_before)
  }

  while upcoming.peek()?.key is some(first_slot) {
    var slot = first_slot
    loop {
      while upcoming.peek() is some(next) and next.key <= slot {
        ready.push(Queued { ..next, key: urgency(tasks[next.index], slot) }, goes_before)
        upcoming.pop(goes_before)
      }

      var room = calendar.room(slot)
      while room > 0 and ready.pop(goes_before) is some(next) {
        // A task that missed a deadline while it was queued goes back in with its next one.
        key = urgency(tasks[next.index], slot)
        if key != next.key {
          ready.push(Queued { ..next, key }, goes_before)
          continue
        }

        timetable.place(next.index, slot)
        room -= 1
      }

      if ready.is_empty() { break }
      slot += 1
    }
  }

  timetable
}

// Moves each task to the latest slot that has room and meets its deadline.
fn Timetable.postpone(edit self, tasks: [Task], calendar: Calendar) {
  var search = SlotSearch { step: -1 }
  for index in @in_order().reversed() {
    if tasks[index].is_running { continue }
    slot = search.find(tasks[index].deadline, @slots[index], at => @load_of(at) < calendar.room(at))
    @move(index, slot)
  }
}

// Looks for open slots in one direction. It remembers the runs of full slots that it has passed, so
// a crowd doesn't walk over them again and again. That's only right if those slots stay full, which
// they do when the tasks nearest to where the searches start are moved first.
type SlotSearch { step: Int, skips: Map<Int, Int> = Map() }

// Returns the first open slot from `goal` on, or `current` if it gets there first.
fn SlotSearch.find(edit self, goal: Int, current: Int, is_open: fn(Int) -> Bool) -> Int {
  var found = goal
  while (current - found) * @step > 0 and not is_open(found) {
    found = @skips.get(found) else (found + @step)
  }

  var passed = goal
  while passed != found { passed = @skips.put(passed, found) else (passed + @step) }

  if (current - found) * @step > 0 { found } else { current }
}

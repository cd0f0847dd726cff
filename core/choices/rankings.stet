// A ranking is a copy of the tasks whose times have been altered, so that packing puts them where
// we'd like them. No task is ready sooner than it really is, so whatever slots a ranking gets are
// allowed for the real tasks too.

part of planner

// Returns the tasks ranked so that each is packed in its slot here.
fn pinned(tasks: [Task], slots: [Int]) -> List<Task> {
  List.filled_by(tasks.size, index => tasks[index].pinned_to(slots[index]))
}

// Returns the tasks ranked so that the same ones expire as in these slots. Those aren't pinned, so
// they still go last, in turns. A task that has no slot here, or can no longer have its own, is
// judged by the first that it may have.
fn following(tasks: [Task], slots: [Int?]) -> List<Task> {
  possible = List.filled_by(tasks.size, index => {
    ready = tasks[index].ready
    max(slots[index] else ready, ready)
  })

  is_lost = find_lost(tasks, possible)
  List.filled_by(tasks.size, index => {
    if is_lost[index] { tasks[index].given_up() } else { tasks[index].pinned_to(slots[index]) }
  })
}

fn Task.pinned_to(self, wanted: Int?) -> Task {
  if wanted is some(slot) { @confined_to(slot, slot) } else { self }
}

// Has a task packed from `first` to `last`, unless it's running or can't go that soon.
fn Task.confined_to(self, first: Int, last: Int) -> Task {
  if first < @ready or @is_running { return self }
  Task { ..self, ready: first, deadline: last, last_chance: last, retries: 0 }
}

// Keeps a task from competing for a slot in time.
fn Task.given_up(self) -> Task {
  if @is_running { self } else { Task { ..self, ready: max(@ready, @last_chance + 1) } }
}

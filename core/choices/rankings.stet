// A ranking is a copy of the tasks whose times have been altered, so that packing puts them where
// we'd like them. No task is ready sooner than it really is, so whatever slots a ranking gets are
// allowed for the real tasks too.

part of planner

fn pinned(tasks: [Task], slots: [Int]) -> List<Task> {
  List.filled_by(tasks.size, index => tasks[index].pinned_to(slots[index]))
}

// Returns the tasks ranked so that the same ones expire as in these slots. Those aren't pinned, so
// they still go last, in turns.
fn following(tasks: [Task], slots: [Int?]) -> List<Task> {
  is_lost =
    find_lost(tasks, List.filled_by(tasks.size, index => slots[index] else tasks[index].ready))
  List.filled_by(tasks.size, index => {
    if is_lost[index] { tasks[index].given_up() } else { tasks[index].pinned_to(slots[index]) }
  })
}

fn Task.pinned_to(self, wanted: Int?) -> Task {
  if wanted is some(slot) { @confined_to(slot, slot) } else { self }
}

fn Task.confined_to(self, first: Int, last: Int) -> Task {
  if first < @ready or @is_running { return self }
  Task { ..self, ready: first, deadline: last, last_chance: last, retries: 0 }
}

// Keeps a task from competing for a slot in time.
fn Task.given_up(self) -> Task {
  if @is_running { self } else { Task { ..self, ready: max(@ready, @last_chance + 1) } }
}

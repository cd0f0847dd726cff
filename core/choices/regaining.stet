// Wins back the margins that a plan gave up without need. Blending can't do that where a crowd
// fills the time between them and a shortage, since it then finds nowhere to cut.

part of planner

// A task has to go from `first` to `last`, and keeps its margin if it goes by `safe`.
type Window { first: Int, safe: Int, last: Int }

// Keeps the same tasks in time, but only lets those in a stretch that's short of capacity give up
// their margins. `by_margins` is the candidate that put margins first.
fn Candidate.regain(
  edit self,
  by_margins: Candidate,
  tasks: [Task],
  calendar: Calendar,
  spare: SparePercent,
) {
  proved require is_well_formed(tasks) and @timetable.is_usable(tasks, calendar)
  claim @timetable.is_usable(tasks, calendar)

  ranked = fit_margins(tasks, @timetable.slots, calendar)
  wins_any = any index, task in tasks {
    ranked[index].last_chance <= task.deadline
      and @harms[index] == :lacks_margin
      and @timetable.slots[index] > task.deadline
  }

  if wins_any { @improve(ranked, tasks, calendar, spare) }

  // That moves no parent, so a family needs a better start.
  if with_safe_families(tasks, self, by_margins) is some(slots) {
    @improve(fit_margins(tasks, slots, calendar), tasks, calendar, spare)
  }
}

// Returns the slots of `a`, except for each family that it has in time and `b` wholly protects,
// apart from the tasks that `a` has lost. Returns none if `a` protects their children too.
fn with_safe_families(tasks: [Task], a: Candidate, b: Candidate) -> List<Int>? {
  is_lost = find_lost(tasks, a.timetable.slots)
  var roots = List<Int>(), is_safe = List.filled(tasks.size, true)
  for index, task in tasks {
    roots.push(if task.parent is some(parent) { roots[parent] } else { index })
    if is_lost[index] { continue }
    if b.harms[index] != :unharmed or a.harms[index].is_expiry() { is_safe[roots[index]] = false }
  }

  wins_any = any index, root in roots {
    root != index and is_safe[root] and a.harms[index] == :lacks_margin
  }

  if not wins_any { return none }
  List.filled_by(tasks.size, index => {
    follows_b = is_safe[roots[index]] and not is_lost[index]
    if follows_b { b.timetable.slots[index] } else { a.timetable.slots[index] }
  })
}

// Returns the tasks ranked so that those that these slots have in time still are, with their
// margins where there's room.
fn fit_margins(tasks: [Task], slots: [Int], calendar: Calendar) -> List<Task> {
  claim is_ranking_of(result, tasks)

  windows = find_windows(tasks, slots, calendar)
  dues = choose_dues(windows, calendar)
  List.filled_by(tasks.size, index => {
    window = windows[index] else return tasks[index].given_up()
    tasks[index].confined_to(window.first, dues[index])
  })
}

// Returns the window of each task that's neither running nor lost. The parent of such a task stays
// where it is, so that no window depends on where another task goes.
fn find_windows(tasks: [Task], slots: [Int], calendar: Calendar) -> List<Window?> {
  is_lost = find_lost(tasks, slots)
  var last_retries: List<Int?> = List.filled(tasks.size, none)
  for index, task in tasks {
    if task.parent is some(parent) and not is_lost[index] and last_retries[parent] is none {
      last_retries[parent] = tasks[parent].last_retry(slots[parent], calendar)
    }
  }

  List.filled_by(tasks.size, index => {
    task = tasks[index]
    slot = slots[index]
    if task.is_running or is_lost[index] { return none }
    if last_retries[index] is not none { return Window { first: slot, safe: slot, last: slot } }
    window = Window { first: task.ready, safe: task.deadline, last: task.last_chance }
    parent = task.parent else return window
    if last_retries[parent] is some(last_retry) and last_retry < slot {
      Window { ..window, first: max(task.ready, last_retry + 1) }
    } else {
      Window { ..window, first: max(task.ready, slots[parent] + 1), safe: task.last_chance }
    }
  })
}

// Returns the slot by which each task should go. Tasks claim their first free places in the order
// of those slots, and each starts out asking for its margin. If one then finds no place before it
// expires, another gives up its margin for it. That's the one whose window starts last, of those
// that could go later, since it's sure to be in the stretch that's full.
fn choose_dues(windows: [Window?], calendar: Calendar) -> List<Int> {
  var dues = List.filled(windows.size, no_deadline), asks = List<(Int, Int, Window)>()
  for index, found in windows {
    if found is some(window) { asks.push((window.last, index, window)) }
  }

  for index, found in windows {
    if found is some(window) and window.first <= window.safe < window.last {
      asks.push((window.safe, index, window))
    }
  }

  asks.sort_by_int(((due, _, _)) => due)
  var load = Map<Int, Int>()
  var search = SlotSearch { step: 1 }
  var with_margins = Heap<(Int, Int, Int)>()
  for (due, index, window) in asks {
    if dues[index] != no_deadline { continue }
    slot = search.find(window.first, due + 1, at => (load.get(at) else 0) < calendar.room(at))
    if slot <= due {
      load.increment(slot)
      dues[index] = due
      if due < window.last {
        with_margins.push((window.first, window.last, index), (a, b) => a > b)
      }
    } else if due == window.last {
      dues[index] = due
      while with_margins.pop((a, b) => a > b) is some((_, last, other)) {
        if last > due {
          dues[other] = no_deadline
          break
        }
      }
    }
  }

  dues
}

// Wins back the margins that a plan gave up without need. Blending can't do that where a crowd
// fills the time between them and a shortage, since it then finds nowhere to cut.

part of planner

// A task has to go from `first` to `last`, and keeps its margin if it goes by `safe`.
type Window { first: Int, safe: Int, last: Int }

// Keeps the same tasks in time, but only lets those in a stretch that's short of capacity give up
// their margins. `by_margins` is the candidate that put margins first.
fn Candidate.regain(
  edit self,
  by_margins: Candidate,
  tasks: [Task],
  calendar: Calendar,
  spare: SparePercent,
) {
  proved require is_well_formed(tasks) and @timetable.is_usable(tasks, calendar)
  claim @timetable.is_usable(tasks, calendar)

  ranked = fit_margins(tasks, @timetable.slots, calendar)
  wins_any = any index, task in tasks {
    ranked[index].last_chance <= task.deadline
      and @harms[index] == :lacks_margin
      and @timetable.slots[index] > task.deadline
  }

  if wins_any { @improve(ranked, tasks, calendar, spare) }

  // That moves no parent, so a family needs a better start.
  if with_safe_families(tasks, self, by_margins) is some(slots) {
    @improve(fit_margins(tasks, slots, calendar), tasks, calendar, spare)
  }
}

// Returns the slots of `a`, except for each family that it has in time and `b` wholly protects,
// apart from the tasks that `a` has lost. Returns none if `a` protects their children too.
fn with_safe_families(tasks: [Task], a: Candidate, b: Candidate) -> List<Int>? {
  is_lost = find_lost(tasks, a.timetable.slots)
  var roots = List<Int>(), is_safe = List.filled(tasks.size, true)
  for index, task in tasks {
    roots.push(if task.parent is some(parent) { roots[parent] } else { index })
    if is_lost[index] { continue }
    if b.harms[index] != :unharmed or a.harms[index].is_expiry() { is_safe[roots[index]] = false }
  }

  wins_any = any index, root in roots {
    root != index and is_safe[root] and a.harms[index] == :lacks_margin
  }

  if not wins_any { return none }
  List.filled_by(tasks.size, index => {
    follows_b = is_safe[roots[index]] and not is_lost[index]
    if follows_b { b.timetable.slots[index] } else { a.timetable.slots[index] }
  })
}

// Returns the tasks ranked so that those that these slots have in time still are, with their
// margins where there's room.
fn fit_margins(tasks: [Task], slots: [Int], calendar: Calendar) -> List<Task> {
  claim is_ranking_of(result, tasks)

  windows = find_windows(tasks, slots, calendar)
  dues = choose_dues(windows, calendar)
  List.filled_by(tasks.size, index => {
    window = windows[index] else return tasks[index].given_up()
    due = dues[index] else panic("each task with a window is given a due slot")
    tasks[index].confined_to(window.first, due)
  })
}

// Returns the window of each task that's neither running nor lost. The parent of such a task stays
// where it is, so that no window depends on where another task goes.
fn find_windows(tasks: [Task], slots: [Int], calendar: Calendar) -> List<Window?> {
  is_lost = find_lost(tasks, slots)
  var is_parent = List.filled(tasks.size, false)
  for index, task in tasks {
    if task.parent is some(parent) and not is_lost[index] { is_parent[parent] = true }
  }

  // These are worked out once for each parent, however many children it has.
  last_retries = List.filled_by(tasks.size, index => {
    if is_parent[index] { tasks[index].last_retry(slots[index], calendar) } else { none }
  })

  List.filled_by(tasks.size, index => {
    task = tasks[index]
    slot = slots[index]
    if task.is_running or is_lost[index] { return none }
    if is_parent[index] { return Window { first: slot, safe: slot, last: slot } }
    window = Window { first: task.ready, safe: task.deadline, last: task.last_chance }
    parent = task.parent else return window
    if last_retries[parent] is some(last_retry) and last_retry < slot {
      Window { ..window, first: max(task.ready, last_retry + 1) }
    } else {
      // It's at risk for being among its parent's retries, so it doesn't ask for its own margin.
      Window { ..window, first: max(task.ready, slots[parent] + 1), safe: task.last_chance }
    }
  })
}

// A task asks for a place in its window, by the slot `due`.
type Ask { index: Int, window: Window, due: Int }

fn Ask.is_for_margin(self) -> Bool { @due < @window.last }

// Each task asks for its margin, if it could have one, and later for any place before it expires.
// Returns those asks by their due slots. Within one slot, an expiry comes before a margin.
fn list_asks(windows: [Window?]) -> List<Ask> {
  var asks = List<Ask>()
  for index, found in windows {
    if found is some(window) { asks.push(Ask { index, window, due: window.last }) }
  }

  for index, found in windows {
    if found is some(window) and window.first <= window.safe < window.last {
      asks.push(Ask { index, window, due: window.safe })
    }
  }

  asks.sort_by_int(ask => ask.due)
  asks
}

// The first margin to be given up is the one whose window starts last, since that's sure to be in
// the stretch that's full.
fn gives_up_before(a: Ask, b: Ask) -> Bool {
  (a.window.first, a.window.last, a.index) > (b.window.first, b.window.last, b.index)
}

// Returns the slot by which each task with a window should go. Each ask in turn takes its first
// free place, unless its task has one already. If a task finds no place before it expires, another
// that could go later gives up its margin for it.
fn choose_dues(windows: [Window?], calendar: Calendar) -> List<Int?> {
  var dues: List<Int?> = List.filled(windows.size, none)
  var load = Map<Int, Int>(), search = SlotSearch { step: 1 }, granted_margins = Heap<Ask>()
  for ask in list_asks(windows) {
    if dues[ask.index] is not none { continue }
    slot =
      search.find(ask.window.first, ask.due + 1, at => (load.get(at) else 0) < calendar.room(at))
    if slot <= ask.due {
      load.increment(slot)
      dues[ask.index] = ask.due
      if ask.is_for_margin() { granted_margins.push(ask, gives_up_before) }
    } else if not ask.is_for_margin() {
      dues[ask.index] = ask.due

      // It takes over the other's place, so no load changes. The other's second ask is yet to come.
      while granted_margins.pop(gives_up_before) is some(other) {
        if other.window.last > ask.due {
          dues[other.index] = none
          break
        }
      }
    }
  }

  dues
}

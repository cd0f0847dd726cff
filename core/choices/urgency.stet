// Says which of the tasks that are ready for a slot is packed first.

part of planner

const no_deadline = Int.max_value()

// Returns the next deadline that a task could still meet from this slot, or its descendants' if
// that's sooner. One that has expired goes last, so that it can't take a slot from one that could
// still be saved.
fn urgency(task: Task, need: Need, slot: Int) -> Int {
  inherited = if slot <= need.until { need.due } else { no_deadline }
  if slot <= task.deadline { return min(task.deadline, inherited) }
  if slot <= task.last_chance { min(task.last_chance, inherited) } else { inherited }
}

// When tasks take turns, the smallest of these goes first. That's one that has never been tried, or
// else the one that was tried longest ago.
fn Task.turn(self) -> Int { @retry?.last_tried else Int.min_value() }

// A task that's ready to be packed. `key` is its urgency.
type Queued { key: Int, last_chance: Int, turn: Int, index: Int }

// The smallest key goes first, and then the earliest expiry that can still be met. After that,
// tasks take turns, so that one that always fails can't keep a place to itself.
fn Queued.rank(self) -> (Int, Int, Int, Int, Int) {
  expiry_to_meet = if @key == no_deadline { no_deadline } else { @last_chance }
  (@key, expiry_to_meet, @turn, @last_chance, @index)
}

fn goes_before(a: Queued, b: Queued) -> Bool { a.rank() < b.rank() }

// What a task's descendants need: it should go by slot `due`, and matters to them until `until`.
type Need { due: Int = no_deadline, until: Int = Int.min_value() }

// A deadline that a child can't meet, however soon its ancestors go, doesn't make them urgent. Nor
// are they urgent once no open slot is left for it to follow in.
fn needs_of_descendants(
  tasks: [Task],
  children: Map<Int, List<Int>>,
  calendar: Calendar,
) -> List<Need> {
  soonest = soonest_slots(tasks, calendar)
  var needs = List.filled(tasks.size, Need {})
  for parent, task in reverse tasks {
    family = children.get(parent) else continue
    var need = Need {}
    dues = family.map(child => urgency(tasks[child], needs[child], soonest[child]))
    if crowd_start(dues.filter(due => due != no_deadline), calendar) is some(first_child) {
      need.due = task.precede(first_child, calendar)
    }

    for position, child in family {
      if dues[position] == no_deadline { continue }
      last = max(tasks[child].last_chance, needs[child].until)
      need.until = max(need.until, calendar.latest_start(last, retries: 0, gap: 1) - 1)
    }

    needs[parent] = need
  }

  needs
}

// Returns the first slot with room that each task could have, if only its ancestors went before it.
fn soonest_slots(tasks: [Task], calendar: Calendar) -> List<Int> {
  var slots = tasks.map(task => task.ready), search = SlotSearch { step: 1 }
  for index, task in tasks {
    if task.is_running { continue }
    if task.parent is some(parent) { slots[index] = max(task.ready, slots[parent] + 1) }
    slots[index] = search.find(slots[index], Int.max_value(), at => calendar.room(at) > 0)
  }

  slots
}

// Returns the last slot in which a crowd could start, and still meet all of these deadlines in open
// slots of the usual capacity. Returns none if the crowd is empty.
fn crowd_start(dues: [Int], calendar: Calendar) -> Int? {
  if dues.is_empty() { return none }
  var start = no_deadline
  for due in reverse dues.sorted().chunks(calendar.usual_capacity).map(chunk => chunk[0]) {
    start = calendar.latest_start(min(due, start - 1), retries: 0, gap: 1)
  }

  start
}

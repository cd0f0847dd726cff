// Lets a task that misses its expiry, and the parents that it waits for, trade slots with earlier
// retries that have time in hand. Otherwise a retry that keeps failing would hold it up for as long
// as that time lasted.

part of planner

// Returns the tasks pinned to their slots after trading, or none if no trade is left to make.
fn trade(tasks: [Task], slots: [Int], calendar: Calendar) -> List<Task>? {
  claim if result is some(ranked) { is_ranking_of(ranked, tasks) }

  if not tasks.any(task => task.is_retry()) { return none }
  traded = traded_slots(tasks, slots, calendar)
  if traded == slots { return none }

  // A retry may have passed children of its own that are lost, which then need new slots.
  var is_passed = List.filled(tasks.size, false)
  for index, task in tasks {
    is_passed[index] =
      task.parent is some(parent) and (is_passed[parent] or traded[parent] >= traded[index])
  }

  List.filled_by(tasks.size, index => {
    if is_passed[index] { tasks[index].given_up() } else { tasks[index].pinned_to(traded[index]) }
  })
}

// `wanted` has the first slot that each task would trade for, and `limits` has the last that it
// would take in return.
type Market { slots: List<Int>, wanted: List<Int?>, limits: List<Int> }

fn traded_slots(tasks: [Task], slots: [Int], calendar: Calendar) -> List<Int> {
  var market = Market {
    slots: copy slots,
    wanted: wanted_slots(tasks, slots, calendar),
    limits: retry_limits(tasks, slots, calendar),
  }

  // Whether each task is a retry that could trade, or is below one.
  var may_be_put_off = List<Bool>()
  for index, task in tasks {
    may_be_put_off.push(
      if task.parent is some(parent) {
        may_be_put_off[parent]
      } else {
        slots[index] <= market.limits[index]
      }
    )
  }

  indexes = in_slot_order(slots)
  retries = indexes.filter(index => slots[index] <= market.limits[index])
  overdue = indexes.filter(index => market.wanted[index] is not none)
  market.overtake(tasks, overdue.filter(index => not may_be_put_off[index]), retries, calendar)

  // Some of those retries are such parents themselves, and they take turns. Their descendants come
  // last, and only pass the other retries, or each trade could undo another.
  var parents = retries.filter(index => market.wanted[index] is not none)
  parents.sort_by(index => (tasks[index].turn(), market.slots[index]))
  market.overtake(tasks, parents, retries, calendar)
  descendants = overdue.filter(index => may_be_put_off[index] and tasks[index].parent is not none)
  others = retries.filter(index => market.wanted[index] is none)
  market.overtake(tasks, descendants, others, calendar)
  market.slots
}

// Returns the first slot that's of use to each task that misses its expiry, or to a descendant that
// does.
fn wanted_slots(tasks: [Task], slots: [Int], calendar: Calendar) -> List<Int?> {
  var wanted: List<Int?> = List.filled(tasks.size, none)
  for index, task in reverse tasks {
    // Until now, this has held the first slot that any of its children wants.
    slot = if slots[index] > task.last_chance {
      task.ready
    } else {
      max(task.ready, task.precede(wanted[index] else continue, calendar))
    }

    wanted[index] = if task.is_running { none } else { slot }
    if task.parent is some(parent) { wanted[parent] = min(wanted[parent] else slot, slot) }
  }

  wanted
}

const no_slot = Int.min_value()

// Returns the last slot that leaves each retry its whole margin, and room for its retries before
// its children, apart from those that are lost anyway.
fn retry_limits(tasks: [Task], slots: [Int], calendar: Calendar) -> List<Int> {
  var first_children: List<Int?> = List.filled(tasks.size, none)
  for index, is_lost in find_lost(tasks, slots) {
    if tasks[index].parent is some(parent) and not is_lost {
      first_children[parent] = min(first_children[parent] else slots[index], slots[index])
    }
  }

  List.filled_by(tasks.size, index => {
    task = tasks[index]
    limit = task.retry?.last_safe else return no_slot
    if first_children[index] is some(first) {
      min(limit, task.precede(first, calendar))
    } else {
      limit
    }
  })
}

// Has each of `overdue` in turn trade with these retries, until none before it could take its slot.
fn Market.overtake(edit self, tasks: [Task], overdue: [Int], retries: [Int], calendar: Calendar) {
  if overdue.is_empty() or retries.is_empty() { return }
  before = copy @slots
  is_overdue = Set.of(overdue)
  others = retries.filter(index => not is_overdue.has(index))

  // These tasks' places stand in a row, from the earliest slot to the latest.
  var holders = others + copy overdue
  holders.sort_by_int(index => before[index])
  places = holders.map(index => before[index])
  var positions = List.filled(tasks.size, 0), offers = MaxTree.new(places.size)
  for position, index in holders {
    positions[index] = position
    offers.set(position, @limits[index])
  }

  for index in overdue {
    from = @first_allowed(tasks, index, calendar)
    start = places.partition_point(slot => slot < from)
    var position = positions[index]
    while offers.find(start, at_least: places[position]) is some(sooner)
        and places[sooner] < places[position] {
      retry = holders[sooner]
      holders.swap(sooner, position)
      @slots.swap(index, retry)
      positions[retry] = position
      offers.set(position, @limits[retry])
      position = sooner
    }

    offers.set(position, no_slot)
  }

  @restore_order(tasks, others, before)
}

fn Market.first_allowed(self, tasks: [Task], index: Int, calendar: Calendar) -> Int {
  task = tasks[index]
  wanted = @wanted[index] else panic("only a task that wants a slot trades")
  parent = task.parent else return wanted

  // One that's in time doesn't give up the room that it has left for its parent's retries.
  if @slots[index] <= task.last_chance {
    last_retry = tasks[parent].last_retry(@slots[parent], calendar)
    if last_retry < @slots[index] { return max(wanted, last_retry + 1) }
  }

  max(wanted, @slots[parent] + 1)
}

// Trading shuffles the retries. This deals their slots out again, in the order that they had before
// as far as their limits allow, so that they still take turns.
fn Market.restore_order(edit self, tasks: [Task], retries: [Int], before: [Int]) {
  var by_limit = retries.sorted_by(index => @limits[index]), able = Heap<(Int, Int, Int, Int)>()
  for slot in reverse retries.map(index => @slots[index]).sorted() {
    while by_limit.last() is some(index) and @limits[index] >= slot {
      able.push((before[index], tasks[index].deadline, tasks[index].turn(), index), (a, b) => a > b)
      _ = by_limit.pop()
    }

    (_, _, _, last) =
      able.pop((a, b) => a > b) else panic("each slot came from a retry that could have it")
    @slots[last] = slot
  }
}

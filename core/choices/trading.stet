// Lets a task that misses its expiry, and the parents that it waits for, trade slots with earlier
// retries that have time in hand. Otherwise a retry that keeps failing would hold it up for as long
// as that time lasted.

part of planner

// Returns the tasks pinned to their slots after trading, or none if no trade is left to make.
fn trade(tasks: [Task], slots: [Int], calendar: Calendar) -> List<Task>? {
  claim if result is some(ranked) { is_ranking_of(ranked, tasks) }

  if not tasks.any(task => task.is_retry()) { return none }
  traded = traded_slots(tasks, slots, calendar)
  if traded == slots { return none }

  // A retry may have passed children of its own that are lost, which then need new slots.
  var is_passed = List.filled(tasks.size, false)
  for index, task in tasks {
    is_passed[index] =
      task.parent is some(parent) and (is_passed[parent] or traded[parent] >= traded[index])
  }

  List.filled_by(tasks.size, index => {
    if is_passed[index] { tasks[index].given_up() } else { tasks[index].pinned_to(traded[index]) }
  })
}

// `wanted` has the first slot that each task would trade for, and `limits` has the last that it
// would take in return.
type Market { slots: List<Int>, wanted: List<Int?>, limits: List<Int> }

// The part that a task plays in the trades.
type Role =
  // A retry that has time in hand, and wants no earlier slot.
  | giver
  // A retry that has time in hand, but wants an earlier slot for the sake of a descendant.
  | giver_and_taker
  // It wants an earlier slot, and is below a task that both gives and takes.
  | held_taker
  // Any other task that wants an earlier slot.
  | taker
  | bystander

table role(wants_slot: Bool, has_time_in_hand: Bool, is_held: Bool) -> Role {
  false | true  | _     => :giver
  false | false | _     => :bystander
  true  | true  | _     => :giver_and_taker
  true  | false | true  => :held_taker
  true  | false | false => :taker
}

fn Market.roles(self, tasks: [Task]) -> List<Role> {
  var roles = List<Role>()
  for index, task in tasks {
    is_held = task.parent is some(parent) and roles[parent] is :giver_and_taker | :held_taker
    roles.push(role(@wanted[index] is not none, @slots[index] <= @limits[index], is_held))
  }

  roles
}

fn traded_slots(tasks: [Task], slots: [Int], calendar: Calendar) -> List<Int> {
  var market = Market {
    slots: copy slots,
    wanted: wanted_slots(tasks, slots, calendar),
    limits: retry_limits(tasks, slots, calendar),
  }

  roles = market.roles(tasks)
  order = in_slot_order(slots)
  all_givers = order.filter(index => roles[index] is :giver | :giver_and_taker)
  if all_givers.is_empty() { return market.slots }

  // The plain takers go first, and may pass any retry that has time in hand.
  market.overtake(tasks, order.filter(index => roles[index] == :taker), all_givers, calendar)

  // The retries that also take come next, in turns. One may pass another whose turn is later.
  plain_givers = all_givers.filter(index => roles[index] == :giver)
  var in_turns = all_givers.filter(index => roles[index] == :giver_and_taker)
  in_turns.sort_by(index => (tasks[index].turn(), market.slots[index]))
  market.overtake(tasks, in_turns, plain_givers, calendar)

  // Their descendants come last, and pass none of them, or each trade could undo another.
  market.overtake(tasks, order.filter(index => roles[index] == :held_taker), plain_givers, calendar)
  market.slots
}

// Returns the first slot that's of use to each task that misses its expiry, or to a descendant that
// does.
fn wanted_slots(tasks: [Task], slots: [Int], calendar: Calendar) -> List<Int?> {
  var wanted: List<Int?> = List.filled(tasks.size, none)

  // The first slot that any of each task's children wants.
  var wanted_by_child: List<Int?> = List.filled(tasks.size, none)
  for index, task in reverse tasks {
    if task.is_running { continue }
    var slot = task.ready
    if slots[index] <= task.last_chance {
      child_slot = wanted_by_child[index] else continue
      slot = max(slot, task.precede(child_slot, calendar))
    }

    wanted[index] = slot
    if task.parent is some(parent) {
      wanted_by_child[parent] = min(wanted_by_child[parent] else slot, slot)
    }
  }

  wanted
}

// The limit of a task that would take no slot in return. It's also where a MaxTree's numbers start.
const no_slot = Int.min_value()

// Returns the last slot that leaves each retry its whole margin, and room for its retries before
// its children, apart from those that are lost anyway.
fn retry_limits(tasks: [Task], slots: [Int], calendar: Calendar) -> List<Int> {
  var first_children: List<Int?> = List.filled(tasks.size, none)
  for index, is_lost in find_lost(tasks, slots) {
    if tasks[index].parent is some(parent) and not is_lost {
      first_children[parent] = min(first_children[parent] else slots[index], slots[index])
    }
  }

  List.filled_by(tasks.size, index => {
    task = tasks[index]
    limit = task.retry?.last_safe else return no_slot
    if first_children[index] is some(first) {
      min(limit, task.precede(first, calendar))
    } else {
      limit
    }
  })
}

// Has each of `takers` in turn trade, until no retry before it could take its slot. It trades with
// `givers`, and with the retries among the takers that are still to come. No task is in both lists.
fn Market.overtake(edit self, tasks: [Task], takers: [Int], givers: [Int], calendar: Calendar) {
  if takers.is_empty() { return }
  before = copy @slots

  // These tasks' places stand in a row, from the earliest slot to the latest. `offers` has the last
  // slot that the holder of each place would take for it.
  var holders = copy givers
  holders.extend(takers)
  holders.sort_by_int(index => before[index])
  places = holders.map(index => before[index])
  var positions = List.filled(tasks.size, 0), offers = MaxTree.new(places.size)
  for position, index in holders {
    positions[index] = position
    offers.set(position, @limits[index])
  }

  for index in takers {
    from = @first_allowed(tasks, index, calendar)
    start = places.partition_point(slot => slot < from)
    var position = positions[index]
    while offers.find(start, at_least: places[position]) is some(sooner)
        and places[sooner] < places[position] {
      retry = holders[sooner]
      holders.swap(sooner, position)
      @slots.swap(index, retry)
      positions[retry] = position
      offers.set(position, @limits[retry])
      position = sooner
    }

    offers.set(position, no_slot)
  }

  @restore_order(tasks, givers, before)
}

fn Market.first_allowed(self, tasks: [Task], index: Int, calendar: Calendar) -> Int {
  task = tasks[index]
  wanted = @wanted[index] else panic("only a task that wants a slot trades")
  parent = task.parent else return wanted

  // One that's in time doesn't give up the room that it has left for its parent's retries.
  if @slots[index] <= task.last_chance {
    last_retry = tasks[parent].last_retry(@slots[parent], calendar)
    if last_retry < @slots[index] { return max(wanted, last_retry + 1) }
  }

  max(wanted, @slots[parent] + 1)
}

// Where a retry stood before the trades. These are compared field by field.
type Standing { slot: Int, deadline: Int, turn: Int, index: Int }

Standing is Ordered

fn stood_later(a: Standing, b: Standing) -> Bool { a > b }

// Trading shuffles the retries. This deals their slots out again, in the order that they had before
// as far as their limits allow, so that they still take turns. From the last slot to the first,
// each goes to the retry that stood latest, of those that are able to take it.
fn Market.restore_order(edit self, tasks: [Task], retries: [Int], before: [Int]) {
  var by_limit = retries.sorted_by(index => @limits[index]), able = Heap<Standing>()
  for slot in reverse retries.map(index => @slots[index]).sorted() {
    while by_limit.last() is some(index) and @limits[index] >= slot {
      task = tasks[index]
      standing = Standing { slot: before[index], deadline: task.deadline, turn: task.turn(), index }
      able.push(standing, stood_later)
      _ = by_limit.pop()
    }

    latest = able.pop(stood_later) else panic("each slot came from a retry that could have it")
    @slots[latest.index] = slot
  }
}

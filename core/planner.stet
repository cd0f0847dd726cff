// Chooses a slot for each renewal.
//
// It first packs them as early as it can, most urgent first, which settles who gets scarce
// capacity. Then it works backward, and moves each one as late as is safe. Last, it gives the
// room that this has freed to retries, and to those that have lost their margin, and if any of them
// moves, it repeats those two passes. A move only ever goes to a slot that has room, so it can't
// spoil what the first pass found.
//
// If that leaves a task harmed, it does the same for other rankings, and follows the best in each
// stretch of time. regaining.stet then wins back what margins it can, and trading.stet lets tasks
// that are too late go before retries that have time in hand.

part passes/timetable, passes/packing, passes/rounds, passes/slot_search
part regaining, trading
part proofs/planner

import ./calendar { Calendar, Gap }
import ./max_tree { MaxTree }

pub type SparePercent = Int where 0 <= it <= 99

// A renewal, with its times as slot numbers.
pub data Task {
  // The first slot that it may have.
  ready: Int,
  // The last open slot that leaves open slots for the retries that it has left.
  deadline: Int,
  // The last slot that ends before it expires.
  last_chance: Int,
  // How many retries it has left.
  retries: Size = 0,
  gap: Gap = 1,
  // A running task stays in its `ready` slot, where the calendar has already counted it.
  is_running: Bool = false,
  has_failed: Bool = false,
  // The slot of its last attempt, if it's waiting to be retried.
  last_tried: Int = Int.min_value(),
  // The last open slot that leaves its whole margin, if it's waiting to be retried.
  retry_by: Int? = none,
  // The index of the task that it waits for, which is lower than its own.
  parent: Int? = none,
  // Its slot in the plan that was last acted on.
  previous: Int? = none,
}

// A parent comes before its children, and a child can't be running.
pub spec fn is_well_formed(tasks: [Task]) -> Bool {
  every index, task in tasks {
    if task.parent is some(parent) { 0 <= parent < index and not task.is_running }
  }
}

// Whether a task's slot is one that it may have, however much room there is.
pub spec fn is_allowed(tasks: [Task], slots: [Int], index: Int) -> Bool {
  tasks.get(index) is some(task)
    and slots.get(index) is some(slot)
    and (if task.is_running { slot == task.ready } else { slot >= task.ready })
    and if task.parent is some(parent) {
      slots.get(parent) is some(before) and before < slot
    } else {
      true
    }
}

// How many tasks these slots would start in one slot.
pub spec fn starts_in(tasks: [Task], slots: [Int], slot: Int) -> Int {
  range_list(0, tasks.size)
    .count(index => tasks.get(index)?.is_running == false and slots.get(index) == slot)
}

// Each task has a slot that it may have, and no slot starts more tasks than it has room for.
pub spec fn keeps_the_rules(tasks: [Task], slots: [Int], calendar: Calendar) -> Bool {
  slots.size == tasks.size
    and (every index in 0..tasks.size { is_allowed(tasks, slots, index) })
    and every slot: Int { starts_in(tasks, slots, slot) <= calendar.room(slot) }
}

// A task that has failed, or is after its deadline, has passed over no slot with room, except to
// wait for its parent's retries.
pub spec fn hurries(tasks: [Task], slots: [Int], calendar: Calendar) -> Bool {
  slots.size == tasks.size and every index, task in tasks {
    if not task.is_running and (task.has_failed or slots[index] > task.deadline) {
      every slot in task.ready..slots[index] {
        if is_clear_of_parent(tasks, slots, task, slot, calendar) {
          starts_in(tasks, slots, slot) >= calendar.room(slot)
        }
      }
    }
  }
}

// Whether a task's parent, if it has one, would be done with all its retries before this slot.
pub spec fn is_clear_of_parent(
  tasks: [Task],
  slots: [Int],
  task: Task,
  slot: Int,
  calendar: Calendar,
) -> Bool {
  index = task.parent else return true
  tasks.get(index) is some(parent)
    and slots.get(index) is some(start)
    and start < slot
    and calendar.attempts_fit(parent.retries, parent.gap, start + parent.gap, slot - 1)
}

fn Task.last_retry(self, slot: Int, calendar: Calendar) -> Int {
  calendar.last_retry(slot, @retries, @gap)
}

// Returns the last slot that a task can have if its retries are to fit before its child's slot.
fn Task.precede(self, child_slot: Int, calendar: Calendar) -> Int {
  calendar.latest_start(child_slot - 1, @retries, @gap)
}

// Returns the first slot that a child should have after its parent's. It waits out its parent's
// margin, unless that would cost it its own.
fn Task.follow(self, parent_slot: Int, last_retry: Int) -> Int {
  if last_retry < @deadline { last_retry + 1 } else { parent_slot + 1 }
}

// Returns the tasks ranked so that the same ones expire as in these slots. Those aren't pinned, so
// they still go last, in turns.
fn following(tasks: [Task], slots: [Int?]) -> List<Task> {
  is_lost =
    find_lost(tasks, List.filled_by(tasks.size, index => slots[index] else tasks[index].ready))
  List.filled_by(tasks.size, index => {
    if is_lost[index] { tasks[index].given_up() } else { tasks[index].pinned_to(slots[index]) }
  })
}

fn pinned(tasks: [Task], slots: [Int]) -> List<Task> {
  List.filled_by(tasks.size, index => tasks[index].pinned_to(slots[index]))
}

fn Task.pinned_to(self, wanted: Int?) -> Task {
  if wanted is some(slot) { @confined_to(slot, slot) } else { self }
}

fn Task.confined_to(self, first: Int, last: Int) -> Task {
  if first < @ready or @is_running { return self }
  Task { ..self, ready: first, deadline: last, last_chance: last, retries: 0 }
}

// Keeps a task from competing for a slot in time.
fn Task.given_up(self) -> Task {
  if @is_running { self } else { Task { ..self, ready: max(@ready, @last_chance + 1) } }
}

// Returns whether each task misses its expiry in these slots, along with all its descendants.
fn find_lost(tasks: [Task], slots: [Int]) -> List<Bool> {
  var is_lost = List.filled_by(tasks.size, index => slots[index] > tasks[index].last_chance)
  for index, task in reverse tasks {
    if task.parent is some(parent) and not is_lost[index] { is_lost[parent] = false }
  }

  is_lost
}

// What one ranking of the tasks led to.
type Candidate {
  timetable: Timetable,
  // The harm that each task comes to in that timetable.
  harms: List<Harm>,
  is_settled: Bool,
}

// Packs the tasks as they're ranked, and runs one round.
fn Candidate.new(
  ranked: [Task],
  tasks: [Task],
  calendar: Calendar,
  spare: SparePercent,
) -> Candidate {
  proved require is_well_formed(tasks) and is_ranking_of(ranked, tasks)
  claim result.timetable.is_usable(tasks, calendar)

  var timetable = pack_early(ranked, calendar)
  is_settled = timetable.run_round(tasks, calendar, spare, is_hopeful: true)
  harms = timetable.harms(tasks, calendar)
  Candidate { timetable, harms, is_settled }
}

// A nearly full schedule can have so few free places to pass around that each round moves only a
// few tasks, and a crowd would take thousands.
const max_rounds = 8

// Returns the slot of each task. `current` is the slot that the plan is made in.
pub fn assign_slots(
  tasks: [Task],
  calendar: Calendar,
  spare: SparePercent = 0,
  current: Int = Int.min_value(),
) -> List<Int> {
  proved require is_well_formed(tasks)
  claim keeps_the_rules(tasks, result, calendar) and hurries(tasks, result, calendar)

  slots = arrange(tasks, calendar, spare)
  if not makes_fleeting_promise(tasks, slots, calendar, current) { return slots }

  next = arrange(in_next_slot(tasks, current), calendar, spare)
  if saves_the_same(tasks, next, slots) { return slots }
  Candidate.new(pinned(tasks, next), tasks, calendar, spare).settle(tasks, calendar, spare)
}

// A child that no plan could save still draws its parent forward, which could change who else
// expires. So the other tasks are planned first, and it only gets the room that they leave.
fn arrange(tasks: [Task], calendar: Calendar, spare: SparePercent) -> List<Int> {
  proved require is_well_formed(tasks)
  claim keeps_the_rules(tasks, result, calendar) and hurries(tasks, result, calendar)

  others = without_lost_children(tasks, calendar)
  var slots = choose(others, calendar, spare).settle(others, calendar, spare)

  // A parent may have been given a place for a child that was then lost, along with itself. Packing
  // again can save another task with that place, and that mustn't depend on the lost children.
  is_lost = find_lost(others, slots)
  if others.any(task => task.parent is some(parent) and is_lost[parent]) {
    slots = pack_again(others, slots, calendar, spare)
  }

  if others == tasks { slots } else { pack_again(tasks, slots, calendar, spare) }
}

// Returns slots that have in time every task that these have, and place the lost ones afresh.
fn pack_again(
  tasks: [Task],
  take slots: List<Int>,
  calendar: Calendar,
  spare: SparePercent,
) -> List<Int> {
  proved require is_well_formed(tasks)
  claim keeps_the_rules(tasks, result, calendar) and hurries(tasks, result, calendar)

  close_up(tasks, edit slots, calendar)
  ranked = following(tasks, slots.map(slot => some(slot)))
  Candidate.new(ranked, tasks, calendar, spare).settle(tasks, calendar, spare)
}

// Replaces each child that no plan could save with a running task, which takes no place.
fn without_lost_children(tasks: [Task], calendar: Calendar) -> List<Task> {
  proved require is_well_formed(tasks)
  claim is_well_formed(result)

  soonest = soonest_slots(tasks, calendar)
  is_lost = find_lost(tasks, soonest)
  List.filled_by(tasks.size, index => {
    if tasks[index].parent is none or not is_lost[index] { return tasks[index] }
    slot = soonest[index]
    Task { ready: slot, deadline: slot, last_chance: slot, is_running: true }
  })
}

// Moves each task to the first room that it can have, as the first pass would, but never to a later
// slot. Lost tasks go last, so their places count as free.
fn close_up(tasks: [Task], edit slots: [Int], calendar: Calendar) {
  is_lost = find_lost(tasks, slots)
  var order = List.filled_by(tasks.size, index => index)
  order.sort_by_int(index => slots[index])
  var load = Map<Int, Int>(), search = SlotSearch { step: 1 }
  for index in order {
    task = tasks[index]
    if is_lost[index] or task.is_running { continue }
    var from = task.ready
    if task.parent is some(parent) {
      from = max(from, tasks[parent].last_retry(slots[parent], calendar) + 1)
    }

    slots[index] = search.find(from, slots[index], at => (load.get(at) else 0) < calendar.room(at))
    load.increment(slots[index])
  }
}

// Whether these slots save a task that the last plan gave up, when the current slot is done with
// releasing. Nothing will remember them then, so the next slot's plan has to find them for itself.
fn makes_fleeting_promise(tasks: [Task], slots: [Int], calendar: Calendar, current: Int) -> Bool {
  calendar.released(current) > 0
    and (every index, task in tasks { task.is_running or slots[index] > current })
    and any index, task in tasks {
      task.previous is some(previous) and slots[index] <= task.last_chance < previous
    }
}

// Returns the tasks as the next slot will find them, if the running ones succeed.
fn in_next_slot(tasks: [Task], current: Int) -> List<Task> {
  tasks.map(task => {
    if task.is_running { return task }
    is_freed = task.parent is some(parent) and tasks[parent].is_running
    Task {
      ..task,
      ready: max(task.ready, current + 1),
      parent: if is_freed { none } else { task.parent },
    }
  })
}

// Whether `slots` has every task in time that `others` has.
fn saves_the_same(tasks: [Task], slots: [Int], others: [Int]) -> Bool {
  every index, task in tasks {
    slots[index] <= task.last_chance or others[index] > task.last_chance
  }
}

// Ranks the tasks by their margins. If that leaves any harmed, it tries ranking them by their
// expiries, and then as the last plan had them. That lets the same tasks expire as were warned
// about. With parents, no quick way always finds the best plan, so it also keeps a good one from
// being lost when it's too late to find another.
fn choose(tasks: [Task], calendar: Calendar, spare: SparePercent) -> Candidate {
  proved require is_well_formed(tasks)
  claim result.timetable.is_usable(tasks, calendar)

  var best = Candidate.new(tasks, tasks, calendar, spare)
  if best.harms.all(harm => harm == :unharmed) { return best }

  by_margins = best
  by_expiries = tasks.map(task => Task { ..task, deadline: task.last_chance, retries: 0 })
  best.improve(by_expiries, tasks, calendar, spare)
  if any index, task in tasks { task.may_have_escaped(best.harms[index]) } {
    best.improve(following(tasks, tasks.map(task => task.promised_slot())), tasks, calendar, spare)
  }

  if best.harms.has(:lacks_margin) { best.regain(by_margins, tasks, calendar, spare) }
  best
}

// Follows another ranking in each stretch of time where that does less harm, so that a shortage in
// one doesn't cost margins in another.
fn Candidate.improve(
  edit self,
  ranked: [Task],
  tasks: [Task],
  calendar: Calendar,
  spare: SparePercent,
) {
  proved require is_well_formed(tasks)
    and is_ranking_of(ranked, tasks)
    and @timetable.is_usable(tasks, calendar)
  claim @timetable.is_usable(tasks, calendar)

  other = Candidate.new(ranked, tasks, calendar, spare)
  slots = blend(self, other)

  // A blend is usually just one of the two, which needn't be packed again.
  if slots == @timetable.slots { return }
  is_other = slots == other.timetable.slots
  if total(other.harms) < total(@harms) { self = other }
  if is_other { return }

  var timetable = repack(pinned(tasks, slots), tasks, calendar)
  harms = timetable.harms(tasks, calendar)
  if total(harms) <= total(@harms) { self = Candidate { timetable, harms, is_settled: false } }
}

// Places tasks that have been pinned, without postponing any.
fn repack(ranked: [Task], tasks: [Task], calendar: Calendar) -> Timetable {
  proved require is_well_formed(tasks) and is_ranking_of(ranked, tasks)
  claim result.is_usable(tasks, calendar)

  var timetable = pack_early(ranked, calendar)
  timetable.hurry(tasks, timetable.goals(tasks), calendar)
  timetable
}

// Runs the remaining rounds and the trades, and returns the slot of each task.
fn Candidate.settle(
  take self,
  tasks: [Task],
  calendar: Calendar,
  spare: SparePercent,
) -> List<Int> {
  proved require is_well_formed(tasks) and @timetable.is_usable(tasks, calendar)
  claim keeps_the_rules(tasks, result, calendar) and hurries(tasks, result, calendar)

  var is_hopeful = any index, task in tasks {
    task.parent is not none and @harms[index] != :unharmed
  }

  var rounds = 1
  loop {
    if rounds < max_rounds and (is_hopeful or not @is_settled) {
      // Once the children have advanced all they can, their parents needn't be earlier for them.
      if @is_settled { is_hopeful = false }
      @is_settled = @timetable.run_round(tasks, calendar, spare, is_hopeful)
      rounds += 1
    } else {
      // The trades come to an end, since each gives an earlier place to a task with a better claim.
      traded = trade(tasks, @timetable.slots, calendar) else break
      @timetable = repack(traded, tasks, calendar)
      @is_settled = false
    }
  }

  @timetable.slots
}

// Returns the slots of `a`, except in the stretches where `b` does less harm.
fn blend(a: Candidate, b: Candidate) -> List<Int> {
  var slots = copy a.timetable.slots
  for stretch in stretches(a.timetable.slots, b.timetable.slots) {
    if total(stretch.map(index => b.harms[index])) < total(stretch.map(index => a.harms[index])) {
      for index in stretch { slots[index] = b.timetable.slots[index] }
    }
  }

  slots
}

// Cuts time wherever two timetables have placed the same tasks so far, and returns the indexes of
// those in each stretch. No two stretches share a slot, so each can follow either timetable.
fn stretches(a: [Int], b: [Int]) -> List<List<Int>> {
  var indexes = List.filled_by(a.size, index => index)
  indexes.sort_by_int(index => min(a[index], b[index]))
  var found = List<List<Int>>(), end = Int.min_value()
  for index in indexes {
    if min(a[index], b[index]) > end { found.push([]) }
    found[found.size - 1].push(index)
    end = max(end, max(a[index], b[index]))
  }

  found
}

// A task misses its expiry `unwarned` if the plan that was last acted on didn't say that it would.
type Harm = unharmed | lacks_margin | misses_expiry | misses_unwarned

fn Harm.is_expiry(self) -> Bool { self is :misses_expiry | :misses_unwarned }

// Of two plans, the one with the smaller total is better. So a task that was booked in time is only
// given up if fewer then expire, and never to win back margins.
fn total(harms: [Harm]) -> (Int, Int, Int) {
  (
    harms.count(harm => harm.is_expiry()),
    harms.count(harm => harm == :misses_unwarned),
    harms.count(harm => harm == :lacks_margin),
  )
}

// Returns its slot in the plan that was last acted on, unless it has since failed or missed that.
fn Task.promised_slot(self) -> Int? {
  slot = try @previous
  if slot >= @ready { slot } else { none }
}

// Whether the plan that was last acted on may have spared it this harm.
fn Task.may_have_escaped(self, harm: Harm) -> Bool {
  slot = @promised_slot() else return false
  harm != :unharmed and slot <= if harm.is_expiry() { @last_chance } else { @deadline }
}

fn Task.harm(self, slot: Int, is_too_close: Bool) -> Harm {
  if slot <= @last_chance {
    return if slot > @deadline or is_too_close { :lacks_margin } else { :unharmed }
  }

  was_warned = @previous is some(previous) and previous > @last_chance
  if was_warned { :misses_expiry } else { :misses_unwarned }
}

// Returns the harm that each task comes to.
fn Timetable.harms(edit self, tasks: [Task], calendar: Calendar) -> List<Harm> {
  claim @slots == old @slots
  claim if (old self).is_usable(tasks, calendar) { @is_usable(tasks, calendar) }

  var harms = List<Harm>()
  for index, task in tasks {
    slot = @slots[index]
    is_too_close = task.parent is some(parent) and slot <= @last_retry(tasks, parent, calendar)
    harms.push(task.harm(slot, is_too_close))
  }

  harms
}

// An entry in a queue.
type Queued { key: Int, last_chance: Int, last_tried: Int, index: Int }

// The smallest key goes first, and then the earliest expiry that can still be met. After that,
// tasks take turns, so that one that always fails can't keep a place to itself.
fn Queued.rank(self) -> (Int, Int, Int, Int, Int) {
  expiry_to_meet = if @key == no_deadline { no_deadline } else { @last_chance }
  (@key, expiry_to_meet, @last_tried, @last_chance, @index)
}

fn goes_before(a: Queued, b: Queued) -> Bool { a.rank() < b.rank() }

const no_deadline = Int.max_value()

// What a task's descendants need: it should go by slot `due`, and matters to them until `until`.
type Need { due: Int = no_deadline, until: Int = Int.min_value() }

// Returns the next deadline that a task could still meet from this slot, or its descendants' if
// that's sooner. One that has expired goes last, so that it can't take a slot from one that could
// still be saved.
fn urgency(task: Task, need: Need, slot: Int) -> Int {
  inherited = if slot <= need.until { need.due } else { no_deadline }
  if slot <= task.deadline { return min(task.deadline, inherited) }
  if slot <= task.last_chance { min(task.last_chance, inherited) } else { inherited }
}

// Returns the first slot with room that each task could have, if only its ancestors went before it.
fn soonest_slots(tasks: [Task], calendar: Calendar) -> List<Int> {
  var slots = tasks.map(task => task.ready), search = SlotSearch { step: 1 }
  for index, task in tasks {
    if task.is_running { continue }
    if task.parent is some(parent) { slots[index] = max(task.ready, slots[parent] + 1) }
    slots[index] = search.find(slots[index], Int.max_value(), at => calendar.room(at) > 0)
  }

  slots
}

// A deadline that a child can't meet, however soon its ancestors go, doesn't make them urgent. Nor
// are they urgent once no open slot is left for it to follow in.
fn needs_of_descendants(
  tasks: [Task],
  children: Map<Int, List<Int>>,
  calendar: Calendar,
) -> List<Need> {
  soonest = soonest_slots(tasks, calendar)
  var needs = List.filled(tasks.size, Need {})
  for parent, task in reverse tasks {
    family = children.get(parent) else continue
    var need = Need {}
    dues = family.map(child => urgency(tasks[child], needs[child], soonest[child]))
    if crowd_start(dues.filter(due => due != no_deadline), calendar) is some(first_child) {
      need.due = task.precede(first_child, calendar)
    }

    for position, child in family {
      if dues[position] == no_deadline { continue }
      last = max(tasks[child].last_chance, needs[child].until)
      need.until = max(need.until, calendar.latest_start(last, retries: 0, gap: 1) - 1)
    }

    needs[parent] = need
  }

  needs
}

// Returns the last slot in which a crowd could start, and still meet all of these deadlines in open
// slots of the usual capacity. Returns none if the crowd is empty.
fn crowd_start(dues: [Int], calendar: Calendar) -> Int? {
  if dues.is_empty() { return none }
  var start = no_deadline
  for due in reverse dues.sorted().chunks(calendar.usual_capacity).map(chunk => chunk[0]) {
    start = calendar.latest_start(min(due, start - 1), retries: 0, gap: 1)
  }

  start
}

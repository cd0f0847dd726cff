// The rules that span many calls. This file is only here for its proofs.

import ./renewals { Attempt, Item, Policy, Schedule }

// Everything that can change a schedule.
pub type Call =
  | register(Item)
  | change_expiry(List<Text>, Moment)
  | remove(List<Text>)
  | set_capacity(Moment, Size)
  | forget_slots_before(Moment)
  | release(Moment)
  | report_success(Attempt)
  | report_failure(Attempt)
  | restart(Policy?)

// Makes a call, which may be refused, and returns the attempts that it released.
fn make(edit schedule: Schedule, call: Call) -> List<Attempt> {
  match call {
    :release(now) => return schedule.release(now)
    :register(item) => schedule.register(item) catch _ {}
    :change_expiry(ids, expires) => schedule.change_expiry(ids, expires) catch _ {}
    :remove(ids) => schedule.remove(ids) catch _ {}
    :set_capacity(time, capacity) => schedule.set_capacity(time, capacity) catch _ {}
    :forget_slots_before(time) => schedule.forget_slots_before(time)
    :report_success(attempt) => schedule.report_success(attempt) catch _ {}
    :report_failure(attempt) => schedule.report_failure(attempt) catch _ {}
    :restart(policy) => restart(edit schedule, policy)
  }

  []
}

// Saves a schedule and goes on with what's restored, unless that's refused.
fn restart(edit schedule: Schedule, policy: Policy?) {
  claim schedule.carries_on(old schedule)
  claim if policy is none {
    every slot: Int {
      schedule.calendar.room(slot) == (old schedule).calendar.room(slot)
    }
  }

  proof renewals.restart_carries_on(schedule, policy)
  schedule = Schedule.restore(schedule.save(), policy) catch _ { return }
}

// Registers a child, and then makes any calls at all, up to one that reports its parent's success
// or removes the child, or a change of expiry that frees it, which `change_expiry` only does if the
// parent's renewal is no longer required. Returns whether the child was released.
pub fn is_child_released_early(edit schedule: Schedule, child: Item, calls: [Call]) -> Bool {
  spec is_required = (old schedule).requires_parent(child)

  claim if is_required { not result }

  parent = child.parent else return false
  schedule.register(child) catch _ { return false }
  for call in calls {
    invariant if is_required { schedule.is_held_by(child.id, parent) }

    if call is :report_success(attempt) and attempt.id == parent { break }
    if call is :remove(ids) and ids.has(child.id) { break }
    if make(edit schedule, call).any(attempt => attempt.id == child.id) { return true }
    if call is :change_expiry(_, _) and schedule.status(child.id) == :waiting { break }
  }

  false
}

// Makes any calls at all on a new schedule, and returns it.
pub fn after_any_calls(policy: Policy, calls: [Call]) -> Schedule {
  claim result.has_no_needless_wait()

  var schedule = Schedule.new(policy)
  for call in calls {
    invariant schedule.has_no_needless_wait()

    spec before = schedule
    _ = make(edit schedule, call)
    if call is :restart(_) | :change_expiry(_, _) { continue }
    prove schedule.follows(before)
    proof renewals.waits_stay_required(before, schedule)
  }

  schedule
}

// Makes any calls at all, up to one that sets this slot's capacity or gives a new policy, and
// returns how many attempts were released at times in the slot. The times may come in any order.
pub fn count_released(edit schedule: Schedule, slot: Int, calls: [Call]) -> Int {
  claim result <= (old schedule).calendar.room(slot)

  var count = 0
  for call in calls {
    invariant count + schedule.calendar.room(slot) <= (old schedule).calendar.room(slot)

    if call is :set_capacity(time, _) and schedule.calendar.slot_at(time) == slot { break }
    if call is :restart(some(_)) { break }
    is_in_slot = call is :release(now) and schedule.calendar.slot_at(now) == slot
    attempts = make(edit schedule, call)
    if is_in_slot { count += attempts.size }
  }

  count
}

// Registers an item, and then makes any calls at all, up to one that reports its success or removes
// it. Returns how many reports of its failure were accepted, which is the count that plans use.
pub fn count_failures(edit schedule: Schedule, item: Item, calls: [Call]) -> Int? {
  claim if result is some(count) { schedule.has_failed_times(item.id, count) }

  schedule.register(item) catch _ { return none }
  var count = 0
  for call in calls {
    invariant schedule.has_failed_times(item.id, count)

    if call is :report_success(attempt) and attempt.id == item.id { break }
    if call is :remove(ids) and ids.has(item.id) { break }
    if call is :report_failure(attempt) and schedule.status(item.id) == :running(attempt) {
      count += 1
    }

    _ = make(edit schedule, call)
  }

  count
}

// Makes any calls at all, up to one that reports this attempt. Returns whether its item was
// released again.
pub fn is_attempt_repeated(edit schedule: Schedule, attempt: Attempt, calls: [Call]) -> Bool {
  spec is_running = (old schedule).status(attempt.id) == :running(attempt)

  claim if is_running { not result }

  for call in calls {
    invariant if is_running { schedule.status(attempt.id) == :running(attempt) }

    if call == :report_success(attempt) or call == :report_failure(attempt) { break }
    if make(edit schedule, call).any(other => other.id == attempt.id) { return true }
  }

  false
}

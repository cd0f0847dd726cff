// Shows that taking shortcuts finds the same soonest slot as visiting every parent, and that a
// wait that was required stays so.

part of renewals

// A shortcut that can still be taken joins the step to the parent with the next two.
spec fn Schedule.has_right_shortcut(self, renewal: Renewal) -> Bool {
  step = renewal.shortcut else return true
  if @registered_before(renewal, step.to) is none { return true }
  parent = @awaited_parent(renewal) else return false
  first = @step_up(parent) else return false
  middle = @registered_before(parent, first.to) else return false
  second = @step_up(middle) else return false
  own = @calendar.first_slot_from(renewal.item.earliest)
  step.to == second.to
    and step.length == 1 + first.length + second.length
    and step.soonest == max(own, 1 + max(first.soonest, first.length + second.soonest))
}

proof fn step_is_sound(schedule: Schedule, renewal: Renewal) {
  require schedule.unfinished.get(renewal.item.id) == renewal
  decreases renewal.number
  claim if schedule.step_up(renewal) is some(step) {
    schedule.registered_before(renewal, step.to) is some(above)
      and schedule.soonest(renewal) == max(step.soonest, schedule.soonest(above) + step.length)
  } else {
    schedule.awaited_parent(renewal) is none
  }

  parent = schedule.awaited_parent(renewal) else return
  step_is_sound(schedule, parent)
  first = schedule.step_up(parent) else return
  step_is_sound(schedule, schedule.unfinished[first.to])
}

// A step passes no more renewals than there are, so its sums can't overflow.
proof fn step_is_short(schedule: Schedule, renewal: Renewal) {
  require schedule.unfinished.get(renewal.item.id) == renewal
  decreases renewal.number
  claim if schedule.step_up(renewal) is some(step) {
    schedule.registered_before(renewal, step.to) is some(above)
      and step.length <= renewal.number - above.number
      and -(1 << 60) <= step.soonest <= (1 << 60) + step.length
  }

  parent = schedule.awaited_parent(renewal) else return
  step_is_short(schedule, parent)
  first = schedule.step_up(parent) else return
  step_is_short(schedule, schedule.unfinished[first.to])
}

// If every renewal that stays keeps its parent, then it also keeps the one that its step leads to.
proof fn steps_stay(schedule: Schedule, leaving: Set<Text>, renewal: Renewal) {
  require schedule.unfinished.get(renewal.item.id) == renewal and not leaving.has(renewal.item.id)
  require every id, child in schedule.unfinished {
    if schedule.awaited_parent(child) is some(parent) {
      leaving.has(id) or not leaving.has(parent.item.id)
    }
  }

  decreases renewal.number
  claim if schedule.step_up(renewal) is some(step) { not leaving.has(step.to) }

  parent = schedule.awaited_parent(renewal) else return
  steps_stay(schedule, leaving, parent)
  first = schedule.step_up(parent) else return
  steps_stay(schedule, leaving, schedule.unfinished[first.to])
}

// Each renewal is one that `before` had, or is newer than them all and has no needless wait.
internal spec fn Schedule.follows(self, before: Schedule) -> Bool {
  @policy == before.policy and every id, renewal in @unfinished {
    if before.unfinished.get(id) is some(earlier) {
      renewal.is_same_as(earlier)
    } else {
      renewal.number >= before.next_number
        and renewal.number == @next_number - 1
        and (@awaited_parent(renewal) is none or before.requires_parent(renewal.item))
    }
  }
}

proof fn soonest_never_grows(before: Schedule, after: Schedule, id: Text) {
  require after.follows(before) and before.unfinished.has(id) and after.unfinished.has(id)
  decreases after.unfinished[id].number
  claim after.soonest(after.unfinished[id]) <= before.soonest(before.unfinished[id])

  parent = after.awaited_parent(after.unfinished[id]) else return
  soonest_never_grows(before, after, parent.item.id)
}

internal proof fn waits_stay_required(before: Schedule, after: Schedule) {
  require after.follows(before) and before.has_no_needless_wait()
  claim after.has_no_needless_wait()

  prove every id, renewal in after.unfinished {
    if before.unfinished.get(id) is some(earlier) {
      after.soonest(renewal) <= before.soonest(earlier)
    }
  } by {
    soonest_never_grows(before, after, id)
  }
}

// Carries what's proved of the planner's list of slots over to a plan.

part of renewals

spec fn is_assigned(renewal: Renewal, slots: Map<Text, Int>, slot: Int) -> Bool {
  renewal.stage is not :running(_) and slots.get(renewal.item.id) == slot
}

spec fn assigned_to(renewals: [Renewal], slots: Map<Text, Int>, slot: Int) -> Int {
  renewals.count(renewal => is_assigned(renewal, slots, slot))
}

// Two lists have the same count if they pass their tests in the same places.
proof fn counts_match<A: Exact, B: Exact>(xs: [A], ys: [B], f: fn(A) -> Bool, g: fn(B) -> Bool) {
  require xs.size == ys.size, every i in 0..xs.size { f(xs[i]) == g(ys[i]) }
  claim xs.count(f) == ys.count(g)
}

spec fn Schedule.follows_parent(self, renewal: Renewal, slot: Int, slots: Map<Text, Int>) -> Bool {
  parent = @awaited_parent(renewal) else return true
  slots.get(parent.item.id) is some(parent_slot) and @leaves_retries(parent, parent_slot, slot)
}

spec fn Schedule.is_protected(self, renewal: Renewal, slots: Map<Text, Int>) -> Bool {
  slots.get(renewal.item.id) is some(slot)
    and @leaves_margin(renewal.item, slot)
    and @follows_parent(renewal, slot, slots)
}

// This is `is_true_risk`, apart from whether other slots are full.
spec fn Schedule.is_reason(
  self,
  risk: Risk,
  renewal: Renewal,
  slots: Map<Text, Int>,
  now: Moment,
) -> Bool {
  slot = slots.get(renewal.item.id) else return false
  if @own_risk(renewal, slot, now) is some(own) { return risk == own }
  if risk == :parent {
    return @awaited_parent(renewal) is not none
      and (not @follows_parent(renewal, slot, slots) or every other: Int {
        not (other > @calendar.slot_at(now)
          and @follows_parent(renewal, other, slots)
          and @leaves_margin(renewal.item, other))
      })
  }

  risk == :no_capacity
    and not @leaves_margin(renewal.item, slot)
    and @follows_parent(renewal, slot, slots)
}

spec fn Schedule.may_book_all(self, slots: Map<Text, Int>, current: Int) -> Bool {
  every id, renewal in @unfinished {
    slots.get(id) is some(slot)
      and @may_book(renewal, slot, current)
      and (slot > current or @awaited_parent(renewal) is none)
  }
}

// A slot that leaves a margin would leave it with every slot open, and so would any earlier slot.
proof fn margins_shrink(schedule: Schedule, item: Item) {
  spec retries = item.retries else schedule.policy.retries
  spec gap = schedule.policy.retry_gap
  spec last = schedule.calendar.last_slot_by(item.expires)

  claim every slot: Int {
    if schedule.leaves_margin(item, slot) { schedule.leaves_margin_if_open(item, slot) }
  } by {
    if retries > 0 {
      calendar.fit_takes_time(schedule.calendar, retries, gap, slot + gap, last)
    }
  }

  claim every sooner: Int, slot: Int {
    if sooner <= slot and schedule.leaves_margin(item, slot) {
      schedule.leaves_margin(item, sooner)
    }
  } by {
    calendar.fit_from_sooner(schedule.calendar, retries, gap, sooner + gap, slot + gap, last)
  }
}

spec fn Schedule.is_right_warning(
  self,
  warning: Warning,
  slots: Map<Text, Int>,
  now: Moment,
) -> Bool {
  @unfinished.get(warning.id) is some(renewal)
    and slots.get(warning.id) is some(slot)
    and @is_reason(warning.risk, renewal, slots, now)
    and warning.expires == renewal.item.expires
    and warning.misses_expiry == (@calendar.start_micros(slot + 1) > warning.expires.micros())
}

// What `release` claims about the attempts that it returns, and about all that it leaves alone.
spec fn has_released(before: Schedule, after: Schedule, attempts: [Attempt], now: Moment) -> Bool {
  after.policy == before.policy
    and after.calendar.slot_length == before.calendar.slot_length
    and after.calendar.first_kept == before.calendar.first_kept
    and attempts.all_distinct(attempt => attempt.id)
    and (every attempt in attempts { has_started(before, after, attempt, now) })
    and (every id: Text {
      attempts.any(attempt => attempt.id == id) or is_untouched(before, after, id)
    })
    and (every id: Text {
      after.unfinished.get(id)?.item == before.unfinished.get(id)?.item
        and after.unfinished.get(id)?.number == before.unfinished.get(id)?.number
        and after.unfinished.get(id)?.needs_parent == before.unfinished.get(id)?.needs_parent
    })
    and every slot: Int {
      after.calendar.capacity(slot) == before.calendar.capacity(slot)
        and after.calendar.released(slot)
          == before.calendar.released(slot)
            + if slot == before.calendar.slot_at(now) { attempts.size } else { 0 }
    }
}

proof fn one_fewer_assigned(
  before: Map<Text, Renewal>,
  after: Map<Text, Renewal>,
  id: Text,
  slots: Map<Text, Int>,
  slot: Int,
) {
  require after.keys() == before.keys()
  require every other: Text { other == id or after.get(other) == before.get(other) }
  require before.get(id) is some(waiting) and is_assigned(waiting, slots, slot)
  require after.get(id) is some(running) and not is_assigned(running, slots, slot)
  claim assigned_to(after.values(), slots, slot) == assigned_to(before.values(), slots, slot) - 1

  at = before.keys().find(id) else return

  prove after.values() == before.values().with_item_at(at, after[id])
}

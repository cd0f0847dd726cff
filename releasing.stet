// Releases the renewals that are due, and takes reports of how their attempts ended.

part of renewals

// Stands for one attempt, so that a late or repeated report can't be taken for a later attempt's.
pub data Attempt {
  id: Text,
  // Tells this renewal apart from the item's earlier and later ones.
  renewal: Int,
  // This is 1 for the first attempt, 2 for the first retry, and so on.
  number: Int,
}

// An attempt that hasn't been reported, and the start of the slot that released it.
pub data Running { attempt: Attempt, slot_starts: Moment }

// Returns the attempts to make now, and counts them against the capacity of the current slot. Call
// it at least once in each slot, near the start. Calling it again never repeats an attempt.
pub fn Schedule.release(edit self, now: Moment) -> List<Attempt> {
  claim every slot: Int {
    @calendar.capacity(slot) == (old @calendar).capacity(slot)
      and @calendar.released(slot)
        == (old @calendar).released(slot)
          + if slot == @calendar.slot_at(now) { result.size } else { 0 }
  }

  claim every attempt in result { has_started(old self, self, attempt, now) }
  claim every i in 0..result.size {
    every j in 0..i { result[i].id != result[j].id }
  }

  claim every id: Text {
    result.any(attempt => attempt.id == id) or is_untouched(old self, self, id)
  }

  // It releases just what a plan would book in this slot.
  claim if (old self).plan(now) returns plan {
    every booking in plan.bookings {
      result.any(attempt => attempt.id == booking.id)
        == (booking.slot == (old @calendar).slot_at(now) and not (old self).is_running(booking.id))
    }
  }

  // Whatever the plan says, no place is left unused while a renewal needs it.
  claim every id, _ in old @unfinished {
    if (old self).cannot_wait(id, (old @calendar).slot_at(now)) {
      result.any(attempt => attempt.id == id) or @calendar.room(@calendar.slot_at(now)) == 0
    }
  }

  current = @calendar.slot_at(now)
  slots = @assign_slots(current)
  attempts = @start_due(slots, now)
  prove every id, renewal in old @unfinished {
    if (old self).cannot_wait(id, current) and slots[id] != current {
      (old self).is_urgent(renewal, slots[id])
        and assigned_to((old @unfinished).values(), slots, current) >= (old @calendar).room(current)
    }
  } by {
    margins_shrink(old self, renewal.item)
  }

  @last_plan = slots
  attempts
}

// Starts each renewal that's been given the slot of `now`.
fn Schedule.start_due(edit self, slots: Map<Text, Int>, now: Moment) -> List<Attempt> {
  spec due = assigned_to((old @unfinished).values(), slots, (old @calendar).slot_at(now))

  proved require @may_book_all(slots, @calendar.slot_at(now))
  proved require assigned_to(@unfinished.values(), slots, @calendar.slot_at(now))
    <= @calendar.room(@calendar.slot_at(now))
  claim has_released(old self, self, result, now) and result.size == due
  claim every id, renewal in old @unfinished {
    result.any(attempt => attempt.id == id)
      == is_assigned(renewal, slots, (old @calendar).slot_at(now))
  }

  current = @calendar.slot_at(now)
  var attempts = List<Attempt>()
  for id, slot in slots {
    invariant has_released(old self, self, attempts, now)
    invariant assigned_to(@unfinished.values(), slots, current) + attempts.size == due
    invariant every other, renewal in old @unfinished {
      attempts.any(attempt => attempt.id == other)
        == (not _rest.has(other) and is_assigned(renewal, slots, current))
    }

    invariant every attempt in attempts { not _rest.has(attempt.id) }

    prove is_untouched(old self, self, id)
    prove if @unfinished.get(id) is some(renewal) and is_assigned(renewal, slots, current) {
      assigned_to(@unfinished.values(), slots, current) > 0
        and @calendar.room(current) > 0
        and (old self).status(id) == :waiting
    }

    // `may_start` is a last check of the rules, which is proved never to hold a renewal back.
    if slot == current and @may_start(@unfinished[id], current) {
      prove @status(id) == :waiting and @unfinished[id].item.earliest <= now
      spec before = @unfinished
      attempts.push(@start(id, current))
      proof one_fewer_assigned(before, @unfinished, id, slots, current)
    }
  }

  prove every _, renewal in @unfinished { not is_assigned(renewal, slots, current) }
  attempts
}

// The item wasn't running, renewed or waiting for its parent, and it isn't too early to renew it.
spec fn has_started(before: Schedule, after: Schedule, attempt: Attempt, now: Moment) -> Bool {
  before.status(attempt.id) == :waiting
    and after.status(attempt.id) == :running(attempt)
    and after.unfinished.get(attempt.id) is some(renewal)
    and renewal.item.earliest <= now
    and before.unfinished.get(attempt.id) is some(waiting)
    and is_next_attempt(waiting, renewal, before.calendar.slot_at(now), before.policy.retry_gap)
}

// It's free to go in the current slot, and either it has failed or the next would cost its margin.
spec fn Schedule.cannot_wait(self, id: Text, current: Int) -> Bool {
  @status(id) == :waiting
    and @unfinished.get(id) is some(renewal)
    and @may_book(renewal, current, current)
    and @is_urgent(renewal, current + 1)
}

// A new attempt isn't a failure yet, and a retry waits for the gap after the attempt before it.
spec fn is_next_attempt(before: Renewal, after: Renewal, slot: Int, gap: Int) -> Bool {
  after.stage == :running(slot)
    and after.failures() == before.failures()
    and if before.stage is :failed(failed_in) { slot >= failed_in + gap } else { true }
}

spec fn is_untouched(before: Schedule, after: Schedule, id: Text) -> Bool {
  after.status(id) == before.status(id) and after.unfinished.get(id) == before.unfinished.get(id)
}

// Returns the attempts that haven't been reported, from the earliest slot to the latest. Those from
// one slot are in the order of their registration.
pub fn Schedule.running(self) -> List<Running> {
  claim every id: Text {
    result.count(each => each.attempt.id == id) == Int(@is_running(id))
  }

  claim every each in result {
    @status(each.attempt.id) == :running(each.attempt)
      and @unfinished.get(each.attempt.id)?.stage is some(:running(slot))
      and each.slot_starts == @calendar.start(slot)
  }

  var found = List<(Int, Attempt)>()
  for _, renewal in @unfinished {
    invariant every id: Text {
      found.count(((_, attempt)) => attempt.id == id) == Int(@is_running(id) and not _rest.has(id))
    }

    invariant every (slot, attempt) in found {
      @status(attempt.id) == :running(attempt)
        and @unfinished.get(attempt.id)?.stage == :running(slot)
    }

    if renewal.stage is :running(slot) { found.push((slot, renewal.latest_attempt())) }
  }

  found.sort_by(((slot, attempt)) => (slot, attempt.renewal))
  found.map(((slot, attempt)) => Running { attempt, slot_starts: @calendar.start(slot) })
}

// Finishes a renewal, which frees the children that were waiting for it.
pub fn Schedule.report_success(edit self, attempt: Attempt) fails Refusal {
  claim succeeds == ((old self).status(attempt.id) == :running(attempt))
  claim if succeeds { @status(attempt.id) == :renewed } else { identical(self, old self) }
  claim every other: Text {
    is_freed = succeeds
      and (old self).status(other) == :waiting_for_parent
      and (old @unfinished)[other].item.parent == attempt.id
    other == attempt.id
      or @status(other) == if is_freed { :waiting } else { (old self).status(other) }
  }

  _ = @slot_of_running(attempt)
  @unfinished.swap_remove(attempt.id)
  @renewed.add(attempt.id)
}

// Puts a renewal back in the plan. It's tried again however often it fails, until it's removed.
pub fn Schedule.report_failure(edit self, attempt: Attempt) fails Refusal {
  claim succeeds == ((old self).status(attempt.id) == :running(attempt))
  claim if succeeds {
    (old @unfinished).get(attempt.id) is some(before)
      and before.stage is :running(slot)
      and @unfinished.get(attempt.id)?.stage == :failed(slot)
      and @has_failed_times(attempt.id, before.failures() + 1)
  } else {
    identical(self, old self)
  }

  claim every other: Text { other == attempt.id or is_untouched(old self, self, other) }

  slot = @slot_of_running(attempt)
  @unfinished[attempt.id].stage = :failed(slot)
}

fn Schedule.may_start(self, renewal: Renewal, slot: Int) -> Bool {
  @calendar.room(slot) > 0
    and renewal.stage is not :running(_)
    and @first_slot(renewal, slot) == slot
    and @awaited_parent(renewal) is none
}

fn Schedule.start(edit self, id: Str, slot: Int) -> Attempt {
  proved require @status(id) == :waiting
  claim identical(@unfinished.keys(), (old @unfinished).keys())
  claim result.id == id and @status(id) == :running(result)
  claim every other: Text {
    @unfinished.get(other)?.item == (old @unfinished).get(other)?.item
      and (other == id or is_untouched(old self, self, other))
  }

  @calendar.count_release(slot)
  edit renewal = @unfinished[id]
  renewal.stage = :running(slot)
  renewal.attempts += 1
  renewal.latest_attempt()
}

fn Schedule.slot_of_running(self, attempt: Attempt) -> Int fails Refusal {
  if @unfinished.get(attempt.id) is some(renewal) and renewal.stage is :running(slot) {
    if renewal.latest_attempt() == attempt { return slot }
  }

  fail :stale_attempt(attempt.id)
}

fn Renewal.latest_attempt(self) -> Attempt {
  Attempt { id: @item.id, renewal: @number, number: @attempts }
}

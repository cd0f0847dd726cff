// Releases the renewals that are due, and takes reports of how their attempts ended.

part of renewals

// Stands for one attempt, so that a late or repeated report can't be taken for a later attempt's.
pub data Attempt {
  id: Text,
  // Tells this renewal apart from the item's earlier and later ones.
  renewal: Int,
  // This is 1 for the first attempt, 2 for the first retry, and so on.
  number: Int,
}

// Returns the attempts to make now, and counts them against the capacity of the current slot. Call
// it at least once in each slot, near the start. Calling it again never repeats an attempt.
pub fn Schedule.release(edit self, now: Moment) -> List<Attempt> {
  claim every slot: Int {
    @calendar.capacity(slot) == (old @calendar).capacity(slot)
      and @calendar.released(slot)
        == (old @calendar).released(slot)
          + if slot == @calendar.slot_at(now) { result.size } else { 0 }
  }

  claim every attempt in result { has_started(old self, self, attempt, now) }
  claim every i in 0..result.size {
    every j in 0..i { result[i].id != result[j].id }
  }

  claim every id: Text {
    result.any(attempt => attempt.id == id) or is_untouched(old self, self, id)
  }

  current = @calendar.slot_at(now)
  var attempts = List<Attempt>()
  slots = @assign_slots(current)
  for id, slot in slots {
    invariant @calendar.slot_length == (old @calendar).slot_length
    invariant every other: Text {
      attempts.any(attempt => attempt.id == other) or is_untouched(old self, self, other)
    }

    invariant every attempt in attempts { has_started(old self, self, attempt, now) }

    // An item that has started is running, so it can't start a second time.
    invariant every i in 0..attempts.size {
      every j in 0..i { attempts[i].id != attempts[j].id }
    }

    // The planner only proposes. It's `may_start` that keeps the rules.
    if slot == current and @may_start(@unfinished[id], current) {
      prove @status(id) == :waiting and @unfinished[id].item.earliest <= now
      attempts.push(@start(id, current))
    }
  }

  @last_plan = slots
  attempts
}

// The item wasn't running, renewed or waiting for its parent, and it isn't too early to renew it.
spec fn has_started(before: Schedule, after: Schedule, attempt: Attempt, now: Moment) -> Bool {
  before.status(attempt.id) == :waiting
    and after.status(attempt.id) == :running(attempt)
    and after.unfinished.get(attempt.id) is some(renewal)
    and renewal.item.earliest <= now
    and before.unfinished.get(attempt.id) is some(waiting)
    and is_next_attempt(waiting, renewal, before.calendar.slot_at(now), before.policy.retry_gap)
}

// A new attempt isn't a failure yet, and a retry waits for the gap after the attempt before it.
spec fn is_next_attempt(before: Renewal, after: Renewal, slot: Int, gap: Int) -> Bool {
  after.stage == :running(slot)
    and after.failures() == before.failures()
    and if before.stage is :failed(failed_in) { slot >= failed_in + gap } else { true }
}

spec fn is_untouched(before: Schedule, after: Schedule, id: Text) -> Bool {
  after.status(id) == before.status(id) and after.unfinished.get(id) == before.unfinished.get(id)
}

// Finishes a renewal, which frees the children that were waiting for it.
pub fn Schedule.report_success(edit self, attempt: Attempt) fails Refusal {
  claim succeeds == ((old self).status(attempt.id) == :running(attempt))
  claim if succeeds { @status(attempt.id) == :renewed } else { identical(self, old self) }
  claim every other: Text {
    is_freed = succeeds
      and (old self).status(other) == :waiting_for_parent
      and (old @unfinished)[other].item.parent == attempt.id
    other == attempt.id
      or @status(other) == if is_freed { :waiting } else { (old self).status(other) }
  }

  _ = @slot_of_running(attempt)
  @unfinished.swap_remove(attempt.id)
  @renewed.add(attempt.id)
}

// Puts a renewal back in the plan. It's tried again however often it fails, until it's removed.
pub fn Schedule.report_failure(edit self, attempt: Attempt) fails Refusal {
  claim succeeds == ((old self).status(attempt.id) == :running(attempt))
  claim if succeeds {
    (old @unfinished).get(attempt.id) is some(before)
      and before.stage is :running(slot)
      and @unfinished.get(attempt.id)?.stage == :failed(slot)
      and @has_failed_times(attempt.id, before.failures() + 1)
  } else {
    identical(self, old self)
  }

  claim every other: Text { other == attempt.id or is_untouched(old self, self, other) }

  slot = @slot_of_running(attempt)
  @unfinished[attempt.id].stage = :failed(slot)
}

fn Schedule.may_start(self, renewal: Renewal, slot: Int) -> Bool {
  @calendar.room(slot) > 0
    and renewal.stage is not :running(_)
    and @first_slot(renewal, slot) == slot
    and @awaited_parent(renewal) is none
}

fn Schedule.start(edit self, id: Str, slot: Int) -> Attempt {
  proved require @status(id) == :waiting
  claim result.id == id and @status(id) == :running(result)
  claim every other: Text {
    @unfinished.get(other)?.item == (old @unfinished).get(other)?.item
      and (other == id or is_untouched(old self, self, other))
  }

  @calendar.count_release(slot)
  edit renewal = @unfinished[id]
  renewal.stage = :running(slot)
  renewal.attempts += 1
  renewal.latest_attempt()
}

fn Schedule.slot_of_running(self, attempt: Attempt) -> Int fails Refusal {
  if @unfinished.get(attempt.id) is some(renewal) and renewal.stage is :running(slot) {
    if renewal.latest_attempt() == attempt { return slot }
  }

  fail :stale_attempt(attempt.id)
}

fn Renewal.latest_attempt(self) -> Attempt {
  Attempt { id: @item.id, renewal: @number, number: @attempts }
}

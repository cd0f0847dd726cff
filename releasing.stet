// Releases the renewals that are due, and takes reports of how their attempts ended.

part of renewals

// Stands for one attempt, so that a late or repeated report can't be taken for a later attempt's.
pub data Attempt {
  id: Text,
  // Tells this renewal apart from the item's earlier and later ones.
  renewal: Int,
  // This is 1 for the first attempt, 2 for the first retry, and so on.
  number: Int,
}

// Returns the attempts to make now, and counts them against the capacity of the current slot. Call
// it at least once in each slot, near the start. Calling it again never repeats an attempt.
pub fn Schedule.release(edit self, now: Moment) -> List<Attempt> {
  current = @calendar.slot_at(now)
  var attempts = List<Attempt>()
  slots = @assign_slots(current)
  for id, slot in slots {
    // The planner only proposes. It's `may_start` that keeps the rules.
    if slot == current and @may_start(@unfinished[id], current) {
      @calendar.count_release(current)
      @unfinished[id].stage = :running(current)
      attempts.push(@unfinished[id].attempt())
    }
  }

  @last_plan = slots
  attempts
}

// Finishes a renewal, which frees the children that were waiting for it.
pub fn Schedule.report_success(edit self, attempt: Attempt) fails Refusal {
  _ = @slot_of_running(attempt)
  @unfinished.swap_remove(attempt.id)
  @renewed.add(attempt.id)
}

// Puts a renewal back in the plan. It's tried again however often it fails, until it's removed.
pub fn Schedule.report_failure(edit self, attempt: Attempt) fails Refusal {
  slot = @slot_of_running(attempt)
  edit renewal = @unfinished[attempt.id]
  renewal.stage = :failed(slot)
  renewal.failures += 1
}

fn Schedule.may_start(self, renewal: Renewal, slot: Int) -> Bool {
  @calendar.room(slot) > 0
    and renewal.stage is not :running(_)
    and @first_slot(renewal, slot) == slot
    and @awaited_parent(renewal) is none
}

fn Schedule.slot_of_running(self, attempt: Attempt) -> Int fails Refusal {
  if @unfinished.get(attempt.id) is some(renewal) and renewal.stage is :running(slot) {
    if renewal.attempt() == attempt { return slot }
  }

  fail :stale_attempt(attempt.id)
}

// Returns the attempt that's running, or else the one that comes next.
fn Renewal.attempt(self) -> Attempt {
  Attempt { id: @item.id, renewal: @number, number: @failures + 1 }
}

// Shows that what's restored from a saved text carries on from the schedule that saved it.

part of renewals

spec fn SavedRenewal.describes(self, renewal: Renewal) -> Bool {
  renewal.item.earliest.micros() == @earliest
    and renewal.item.expires.micros() == @expires
    and renewal.item.parent == @parent
    and renewal.item.retries == @retries
    and renewal.number == @number
    and renewal.needs_parent == @needs_parent
    and renewal.stage == @stage
    and renewal.attempts == @attempts
}

spec fn Saved.describes(self, schedule: Schedule) -> Bool {
  @calendar.describes(schedule.calendar)
    and schedule.next_number == @next_number
    and (every id: Text { schedule.renewed.has(id) == @renewed.has(id) })
    and (every id: Text { schedule.unfinished.has(id) == @unfinished.has(id) })
    and every id, renewal in schedule.unfinished {
      @unfinished.get(id) is some(saved) and saved.describes(renewal)
    }
}

proof fn saved_text_reads_back(schedule: Schedule) {
  claim if schedule.save() returns text { Saved.read(text) == schedule.to_saved() }
}

proof fn described_alike(saved: Saved, before: Schedule, after: Schedule) {
  require saved.describes(before) and saved.describes(after)
  require after.policy.slot_length == before.policy.slot_length
  claim after.carries_on(before)

  prove every id, renewal in before.unfinished {
    after.unfinished.get(id) is some(restored)
      and restored.is_same_as(renewal)
      and restored.stage == renewal.stage
      and restored.attempts == renewal.attempts
  }
}

internal proof fn restart_carries_on(before: Schedule, policy: Policy?) {
  claim if before.save() returns text {
    if Schedule.restore(text, policy) returns after {
      after.carries_on(before) and after.policy == (policy else before.policy)
    }
  }

  saved_text_reads_back(before)
  prove if before.save() returns text {
    if Schedule.restore(text, policy) returns after { before.to_saved().describes(after) }
  }

  prove every after: Schedule {
    if before.to_saved().describes(after)
        and after.policy.slot_length == before.policy.slot_length {
      after.carries_on(before)
    }
  } by {
    described_alike(before.to_saved(), before, after)
  }
}

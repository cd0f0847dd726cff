// Shows that a wait that a change of expiry has settled stays so as the later renewals are added,
// and that the waits that it leaves alone are still required.

part of renewals

// It has every renewal that `before` has, and any others are newer.
spec fn Schedule.extends(self, before: Schedule) -> Bool {
  @policy == before.policy
    and (every id, renewal in before.unfinished { @unfinished.get(id) == renewal })
    and every id, renewal in @unfinished {
      before.unfinished.has(id) or renewal.number >= before.next_number
    }
}

proof fn soonest_slot_stays(before: Schedule, after: Schedule, renewal: Renewal) {
  require after.extends(before) and before.unfinished.get(renewal.item.id) == renewal
  decreases renewal.number
  claim after.soonest(renewal) == before.soonest(renewal)

  parent = before.awaited_parent(renewal) else return
  soonest_slot_stays(before, after, parent)
}

proof fn soonest_slots_stay(before: Schedule, after: Schedule) {
  require after.extends(before)
  claim every _, renewal in before.unfinished {
    after.soonest(renewal) == before.soonest(renewal)
  } by {
    soonest_slot_stays(before, after, renewal)
  }
}

proof fn unaffected_slot_stays(
  before: Schedule,
  after: Schedule,
  ids: [Text],
  expires: Moment,
  id: Text,
) {
  require after.has_new_expiry(before, ids, expires)
  require every _, renewal in after.unfinished {
    after.has_settled_wait(renewal, before, ids, expires)
  }

  require before.unfinished.has(id) and not before.is_affected(before.unfinished[id], ids, expires)
  decreases before.unfinished[id].number
  claim after.soonest(after.unfinished[id]) == before.soonest(before.unfinished[id])

  parent = before.awaited_parent(before.unfinished[id]) else return
  unaffected_slot_stays(before, after, ids, expires, parent.item.id)
}

proof fn settled_waits_are_required(
  before: Schedule,
  after: Schedule,
  ids: [Text],
  expires: Moment,
) {
  require after.has_new_expiry(before, ids, expires)
  require every _, renewal in after.unfinished {
    after.has_settled_wait(renewal, before, ids, expires)
  }

  claim if before.has_no_needless_wait() { after.has_no_needless_wait() }

  prove every id, renewal in before.unfinished {
    if not before.is_affected(renewal, ids, expires) {
      after.soonest(after.unfinished[id]) == before.soonest(renewal)
    }
  } by {
    unaffected_slot_stays(before, after, ids, expires, id)
  }
}

// Changes the expiry of registered items.

part of renewals

// Gives each of these items a new expiry, which may be earlier, later or already past. Each is
// still the same renewal, with the same attempts. A refusal names the first id that can't have it.
// A change may alter who waits. Each looks at every item, so change many at once where you can.
pub fn Schedule.change_expiry(edit self, ids: [Text], expires: Moment) fails Refusal {
  claim succeeds == every id in ids { (old self).refusal_of_change(id, expires) is none }
  claim every i, id in ids {
    if (old self).refusal_of_change(id, expires) is some(refusal)
        and every j in 0..i { (old self).refusal_of_change(ids[j], expires) is none } {
      fails given and given == refusal
    }
  }

  claim if fails or every id in ids { (old @unfinished).get(id)?.item.expires == expires } {
    identical(self, old self)
  }

  claim if succeeds { @has_new_expiry(old self, ids, expires) }
  claim if succeeds and (old self).has_no_needless_wait() {
    @has_no_needless_wait()
      and every _, renewal in @unfinished { @has_settled_wait(renewal, old self, ids, expires) }
  }

  // No running attempt is lost, and no child is freed from a renewal that it still requires.
  claim every id: Text {
    (old self).status(id) is some(:waiting | :waiting_for_parent)
      or @status(id) == (old self).status(id)
  }

  claim every id, renewal in @unfinished {
    if (old self).status(id) == :waiting_for_parent and @requires_parent(renewal.item) {
      @status(id) == :waiting_for_parent
    }
  }

  for id in ids {
    if @renewed.has(id) { fail :already_renewed(id) }
    renewal = @unfinished.get(id) else fail :unknown_item(id)
    if renewal.item.earliest > expires { fail :earliest_after_expiry(id) }
  }

  if ids.any(id => @unfinished[id].item.expires != expires) {
    @apply_change(ids, expires)
    proof settled_waits_are_required(old self, self, ids, expires)
  }
}

// Sets the expiries, and decides again whether the changed renewals and all those below them wait
// for their parents. A wait depends on those above it, and so does a shortcut, so the renewals are
// added to an empty schedule in the order of their registration.
fn Schedule.apply_change(edit self, ids: [Text], expires: Moment) {
  claim @has_new_expiry(old self, ids, expires)
  claim every _, renewal in @unfinished { @has_settled_wait(renewal, old self, ids, expires) }

  given = Set.of(ids)
  var settled = Schedule.new(@policy), affected = Set<Text>(), in_order = @unfinished.keys()
  in_order.sort_by_int(id => @unfinished[id].number)
  prove every id: Text { in_order.has(id) == @unfinished.has(id) }
  prove every j in 0..in_order.size {
    every i in 0..j {
      @unfinished[in_order[i]].number < @unfinished[in_order[j]].number
    }
  }

  for done, id in in_order {
    invariant settled.policy == @policy and settled.next_number <= @next_number
    invariant every i, other in in_order { settled.unfinished.has(other) == (i < done) }
    invariant every other, before in @unfinished {
      settled.unfinished.has(other) == (before.number < settled.next_number)
    }

    invariant every other, added in settled.unfinished {
      @unfinished.get(other) is some(before) and added.is_changed_from(before, ids, expires)
    }

    invariant every other: Text {
      affected.has(other)
        == (settled.unfinished.has(other) and @is_affected(@unfinished[other], ids, expires))
    }

    invariant every _, added in settled.unfinished {
      settled.has_settled_wait(added, self, ids, expires)
    }

    var renewal = @unfinished[id]
    is_changed = given.has(id) and renewal.item.expires != expires
    if is_changed { renewal.item.expires = expires }
    if is_changed or (renewal.item.parent is some(parent) and affected.has(parent)) {
      affected.add(id)
      if settled.could_wait(renewal) { renewal.needs_parent = settled.must_wait(renewal.item) }
    }

    spec shorter = settled
    settled.add(renewal)
    proof soonest_slots_stay(shorter, settled)
  }

  @trim_last_plan(ids, expires)
  spec unordered = settled
  settled.reorder(@unfinished.keys())
  @unfinished = settled.unfinished
  prove every id: Text { @unfinished.get(id) == unordered.unfinished.get(id) }
  proof soonest_slots_stay(unordered, self)
}

// Takes an item out of the last plan if its slot there was in time, but ends after the new expiry.
// Otherwise the planner would take that slot for a warning that the item will expire, and in a
// shortage it gives up the items that were warned about first.
fn Schedule.trim_last_plan(edit self, ids: [Text], expires: Moment) {
  last = @calendar.last_slot_by(expires)
  for id in ids {
    if @last_plan.get(id) is some(slot) and last < slot <= @last_chance(@unfinished[id]) {
      @last_plan.swap_remove(id)
    }
  }
}

// It has never been released, and the renewal that it was registered under is still unfinished.
fn Schedule.could_wait(self, child: Renewal) -> Bool {
  id = child.item.parent else return false
  child.stage == :untried and @registered_before(child, id) is not none
}

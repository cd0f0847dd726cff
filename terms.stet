// The terms that the claims are written in. They say what README.md and NOTES.md mean, and
// shouldn't call the code that makes a plan or finds a soonest slot.

part of renewals

// Whether an item that's registered now has to wait for its parent.
internal spec fn Schedule.requires_parent(self, child: Item) -> Bool {
  child.parent is some(id) and @unfinished.get(id) is some(parent) and @is_required(parent, child)
}

// The parent would expire first, or its renewal could leave the child a slot before it expires.
spec fn Schedule.is_required(self, parent: Renewal, child: Item) -> Bool {
  parent.item.expires < child.expires or @soonest(parent) < @calendar.last_slot_by(child.expires)
}

// The first slot that starts at or after its earliest time, and is after the soonest slot of any
// parent that it's still waiting for.
spec fn Schedule.soonest(self, renewal: Renewal) -> Int {
  decreases renewal.number

  own = @calendar.first_slot_from(renewal.item.earliest)
  if @awaited_parent(renewal) is some(parent) { max(own, @soonest(parent) + 1) } else { own }
}

// No child is waiting for a renewal that wouldn't be required if the child were registered now.
internal spec fn Schedule.has_no_needless_wait(self) -> Bool {
  every _, child in @unfinished {
    if @awaited_parent(child) is some(parent) { @is_required(parent, child.item) }
  }
}

// The two come from one registration, whatever attempts have been made since.
spec fn Renewal.is_same_as(self, other: Renewal) -> Bool {
  @item == other.item and @number == other.number and @needs_parent == other.needs_parent
}

spec fn Schedule.refusal_of_change(self, id: Text, expires: Moment) -> Refusal? {
  status = @status(id) else return :unknown_item(id)
  if status == :renewed { return :already_renewed(id) }
  if @unfinished[id].item.earliest > expires { :earliest_after_expiry(id) } else { none }
}

// It has the same items as `before`, and just these have been given this expiry.
spec fn Schedule.has_new_expiry(self, before: Schedule, ids: [Text], expires: Moment) -> Bool {
  @policy == before.policy
    and @next_number == before.next_number
    and identical(@renewed, before.renewed)
    and (every id: Text { @unfinished.has(id) == before.unfinished.has(id) })
    and every id, renewal in @unfinished {
      before.unfinished.get(id) is some(earlier) and renewal.is_changed_from(earlier, ids, expires)
    }
}

spec fn Renewal.is_changed_from(self, before: Renewal, ids: [Text], expires: Moment) -> Bool {
  @item == (if ids.has(before.item.id) { Item { ..before.item, expires } } else { before.item })
    and @number == before.number
    and @stage == before.stage
    and @attempts == before.attempts
}

// Returns the renewal that its parent had when it was registered, if that's still unfinished.
spec fn Schedule.registered_under(self, child: Renewal) -> Renewal? {
  parent = try @unfinished.get(try child.item.parent)
  if parent.number < child.number { parent } else { none }
}

// The change would give a different expiry to this renewal, or to one above it.
spec fn Schedule.is_affected(self, renewal: Renewal, ids: [Text], expires: Moment) -> Bool {
  decreases renewal.number
  claim if result and @unfinished.get(renewal.item.id) == renewal {
    any id in ids { @unfinished.get(id)?.item.expires != expires }
  }

  (ids.has(renewal.item.id) and renewal.item.expires != expires)
    or (@registered_under(renewal) is some(parent) and @is_affected(parent, ids, expires))
}

// An untried child that the change affected waits exactly if its parent's renewal is now required.
// Any other renewal waits as it did before.
spec fn Schedule.has_settled_wait(
  self,
  child: Renewal,
  before: Schedule,
  ids: [Text],
  expires: Moment,
) -> Bool {
  earlier = before.unfinished.get(child.item.id) else return false
  if child.stage == :untried
      and before.is_affected(earlier, ids, expires)
      and @registered_under(child) is some(parent) {
    child.needs_parent == @is_required(parent, child.item)
  } else {
    child.needs_parent == earlier.needs_parent
  }
}

// It has the same items as `before`, with the same attempts and waits, and will number its next
// renewal the same. Each slot has the same count, and the same capacity if that's its own.
internal spec fn Schedule.carries_on(self, before: Schedule) -> Bool {
  @next_number == before.next_number
    and (every id: Text { @status(id) == before.status(id) })
    and (every id, renewal in before.unfinished {
      @unfinished.get(id) is some(restored)
        and restored.is_same_as(renewal)
        and restored.stage == renewal.stage
        and restored.attempts == renewal.attempts
    })
    and @calendar.slot_length == before.calendar.slot_length
    and @calendar.first_kept == before.calendar.first_kept
    and every slot: Int {
      @calendar.released(slot) == before.calendar.released(slot)
        and @calendar.own_capacity(slot) == before.calendar.own_capacity(slot)
    }
}

// Counts the bookings in a slot, apart from running attempts, which it has already released.
spec fn Schedule.booked_in(self, bookings: [Booking], slot: Int) -> Int {
  bookings.count(booking => booking.slot == slot and not @is_running(booking.id))
}

spec fn Schedule.is_running(self, id: Text) -> Bool {
  @unfinished.get(id)?.stage is some(:running(_))
}

// A running attempt has the slot that released it. No other is booked in the past, before its
// earliest time, or sooner than the gap after a failure.
spec fn Schedule.may_book(self, renewal: Renewal, slot: Int, current: Int) -> Bool {
  is_useful = slot >= current
    and slot >= @calendar.first_kept
    and slot >= @calendar.first_slot_from(renewal.item.earliest)
  match renewal.stage {
    :running(released_in) => slot == released_in
    :untried => is_useful
    :failed(failed_in) => is_useful and slot >= failed_in + @policy.retry_gap
  }
}

// This slot ends by the expiry, and so does an open slot for each retry.
spec fn Schedule.leaves_margin(self, item: Item, slot: Int) -> Bool {
  last = @calendar.last_slot_by(item.expires)
  gap = @policy.retry_gap
  slot <= last and @calendar.attempts_fit(item.retries else @policy.retries, gap, slot + gap, last)
}

// A parent's slot is before its child's, and so is an open slot for each retry that it has left.
spec fn Schedule.leaves_retries(self, parent: Renewal, slot: Int, child_slot: Int) -> Bool {
  left = (parent.item.retries else @policy.retries) - parent.failures()
  gap = @policy.retry_gap
  slot < child_slot and @calendar.attempts_fit(left, gap, slot + gap, child_slot - 1)
}

// Whether the parent that it waits for, if any, would be done with its retries before this slot.
spec fn Schedule.is_after_parent(
  self,
  renewal: Renewal,
  slot: Int,
  bookings: [Booking],
  current: Int,
) -> Bool {
  parent = @awaited_parent(renewal) else return true
  slot > current and any before in bookings {
    before.id == parent.item.id and @leaves_retries(parent, before.slot, slot)
  }
}

// The renewal could be moved to this slot without moving any other.
spec fn Schedule.has_room_for(
  self,
  renewal: Renewal,
  slot: Int,
  bookings: [Booking],
  current: Int,
) -> Bool {
  renewal.stage is not :running(_)
    and @may_book(renewal, slot, current)
    and @is_after_parent(renewal, slot, bookings, current)
    and @booked_in(bookings, slot) < @calendar.room(slot)
}

spec fn Schedule.is_urgent(self, renewal: Renewal, slot: Int) -> Bool {
  renewal.failures() > 0 or not @leaves_margin(renewal.item, slot)
}

// What each reason says about a renewal that's booked in `slot`.
spec fn Schedule.is_true_risk(
  self,
  risk: Risk,
  renewal: Renewal,
  slot: Int,
  bookings: [Booking],
  now: Moment,
) -> Bool {
  current = @calendar.slot_at(now)
  if @own_risk(renewal, slot, now) is some(own) { return risk == own }
  if risk == :parent {
    return @awaited_parent(renewal) is not none
      and (not @is_after_parent(renewal, slot, bookings, current) or every other: Int {
        not (@is_after_parent(renewal, other, bookings, current)
          and @leaves_margin(renewal.item, other))
      })
  }

  risk == :no_capacity
    and not @leaves_margin(renewal.item, slot)
    and @is_after_parent(renewal, slot, bookings, current)
    and every other: Int {
      not (@has_room_for(renewal, other, bookings, current) and @leaves_margin(renewal.item, other))
    }
}

// The first reason that applies, of those that don't depend on other bookings.
spec fn Schedule.own_risk(self, renewal: Renewal, slot: Int, now: Moment) -> Risk? {
  current = @calendar.slot_at(now)
  if renewal.item.expires <= now { return :expired }
  if renewal.stage is :running(released_in) and current >= released_in + @policy.retry_gap {
    return :unreported
  }

  if renewal.failures() > 0 and not @leaves_margin(renewal.item, slot) { return :failed }
  has_time = any other: Int {
    @may_book(renewal, other, current) and @leaves_margin_if_open(renewal.item, other)
  }

  if has_time { none } else { :too_little_time }
}

spec fn Schedule.leaves_margin_if_open(self, item: Item, slot: Int) -> Bool {
  slot + (item.retries else @policy.retries) * @policy.retry_gap
    <= @calendar.last_slot_by(item.expires)
}

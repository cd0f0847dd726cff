// Turns the unfinished renewals into a plan, and says which of them are at risk.

part of renewals

pub data Plan {
  // One for each unfinished renewal, even if it's at risk, from the earliest slot to the latest.
  bookings: List<Booking>,
  // From the earliest expiry to the latest.
  at_risk: List<Warning>,
}

// Slots are numbered from the Unix epoch. A running attempt has the slot that released it.
pub data Booking { id: Text, slot: Int, starts: Moment }

pub data Warning {
  id: Text,
  risk: Risk,
  expires: Moment,
  // Whether its slot ends after its expiry, so that even an attempt that succeeds may be too late.
  misses_expiry: Bool,
}

// Why an item isn't protected. Where several apply, it's the first of them.
pub table Risk    | description: Str {
  expired         | "has expired"
  unreported      | "has an attempt that hasn't been reported"
  failed          | "has lost some of its retry margin to failed attempts"
  too_little_time | "has too little time for its retries"
  parent          | "has too little time after its parent's renewal and retries"
  no_capacity     | "has no slot with room that leaves its retry margin"
}

Warning is Shown {
  fn text(self) -> Text { "{@id} {@risk.description} (expiry {@expires})" }
}

// Returns where each unfinished renewal would go from `now` on, and which of them are at risk.
pub fn Schedule.plan(self, now: Moment) -> Plan {
  spec current = @calendar.slot_at(now)

  claim result.bookings.size == @unfinished.size
  claim every id: Text {
    result.bookings.count(booking => booking.id == id) == Int(@unfinished.has(id))
  }

  claim every i in 1..result.bookings.size {
    result.bookings[i - 1].slot <= result.bookings[i].slot
  }

  claim every i in 1..result.at_risk.size {
    result.at_risk[i - 1].expires <= result.at_risk[i].expires
  }

  claim every slot: Int { @booked_in(result.bookings, slot) <= @calendar.room(slot) }
  claim every booking in result.bookings {
    @unfinished.get(booking.id) is some(renewal)
      and @may_book(renewal, booking.slot, current)
      and booking.starts == @calendar.start(booking.slot)
  }

  claim every child in result.bookings {
    every parent in result.bookings {
      if @is_held_by(child.id, parent.id) { parent.slot < child.slot }
    }
  }

  claim every id, renewal in @unfinished {
    result.at_risk.any(warning => warning.id == id)
      or result.bookings.any(
        booking => booking.id == id and @leaves_margin(renewal.item, booking.slot)
      )
  }

  claim every id, renewal in @unfinished {
    if @awaited_parent(renewal) is some(parent) {
      result.at_risk.any(warning => warning.id == id) or any booking in result.bookings {
        booking.id == id and any before in result.bookings {
          before.id == parent.item.id and @leaves_retries(parent, before.slot, booking.slot)
        }
      }
    }
  }

  // A retry, or a renewal that lacks its margin, has the first slot with room.
  claim every booking in result.bookings {
    if @unfinished.get(booking.id) is some(renewal) and @is_urgent(renewal, booking.slot) {
      every slot: Int {
        slot >= booking.slot or not @has_room_for(renewal, slot, result.bookings, current)
      }
    }
  }

  // Each warning is true, and is the only one for its item.
  claim result.at_risk.all_distinct(warning => warning.id)
  claim every warning in result.at_risk {
    @unfinished.get(warning.id) is some(renewal) and every booking in result.bookings {
      if booking.id == warning.id {
        @is_true_risk(warning.risk, renewal, booking.slot, result.bookings, now)
          and warning.expires == renewal.item.expires
          and warning.misses_expiry
            == (@calendar.start_micros(booking.slot + 1) > warning.expires.micros())
      }
    }
  }

  // An item is listed exactly when there's something wrong with its booking.
  claim every booking in result.bookings {
    @unfinished.get(booking.id) is some(renewal)
      and result.at_risk.any(warning => warning.id == booking.id)
        == (@own_risk(renewal, booking.slot, now) is some(:expired | :unreported)
          or not @leaves_margin(renewal.item, booking.slot)
          or not @is_after_parent(renewal, booking.slot, result.bookings, current))
  }

  // `release` acts on the same slots.
  claim if @assign_slots(current) returns assigned {
    every booking in result.bookings { assigned.get(booking.id) == booking.slot }
  }

  slots = @assign_slots(@calendar.slot_at(now))
  bookings = @bookings(slots)
  prove every _, renewal in @unfinished {
    every slot: Int {
      @is_after_parent(renewal, slot, bookings, current)
        == (@follows_parent(renewal, slot, slots)
          and (slot > current or @awaited_parent(renewal) is none))
    }
  }

  prove every id, renewal in @unfinished {
    every risk: Risk {
      if @is_reason(risk, renewal, slots, now) {
        @is_true_risk(risk, renewal, slots[id], bookings, now)
          and (risk is :expired | :unreported or not @is_protected(renewal, slots))
      }
    }
  } by {
    margins_shrink(self, renewal.item)
  }

  Plan { bookings, at_risk: @warnings(slots, now) }
}

fn Schedule.bookings(self, slots: Map<Text, Int>) -> List<Booking> {
  claim result.size == @unfinished.size
  claim every i in 1..result.size { result[i - 1].slot <= result[i].slot }
  claim every id: Text {
    result.count(booking => booking.id == id) == Int(@unfinished.has(id))
  }

  claim every id, _ in @unfinished { result.any(booking => booking.id == id) }
  claim every slot: Int {
    @booked_in(result, slot) == assigned_to(@unfinished.values(), slots, slot)
  }

  claim every booking in result {
    @unfinished.has(booking.id)
      and slots.get(booking.id) == booking.slot
      and booking.starts == @calendar.start(booking.slot)
  }

  var bookings = List<Booking>()
  for id, _ in @unfinished {
    invariant bookings.size + _rest.size() == @unfinished.size
    invariant every i, booking in bookings {
      booking.id == @unfinished.entry_list()[i].key
        and slots.get(booking.id) == booking.slot
        and booking.starts == @calendar.start(booking.slot)
    }

    invariant every other: Text {
      bookings.count(booking => booking.id == other)
        == Int(@unfinished.has(other) and not _rest.has(other))
    }

    slot = slots[id]
    bookings.push(Booking { id, slot, starts: @calendar.start(slot) })
  }

  prove every slot: Int {
    @booked_in(bookings, slot) == assigned_to(@unfinished.values(), slots, slot)
  } by {
    counts_match(
      bookings,
      @unfinished.values(),
      booking => booking.slot == slot and not @is_running(booking.id),
      renewal => is_assigned(renewal, slots, slot),
    )
  }

  bookings.sort_by_int(booking => booking.slot)
  bookings
}

fn Schedule.warnings(self, slots: Map<Text, Int>, now: Moment) -> List<Warning> {
  proved require @may_book_all(slots, @calendar.slot_at(now))
  claim result.all_distinct(warning => warning.id)
  claim every i in 1..result.size { result[i - 1].expires <= result[i].expires }
  claim every warning in result { @is_right_warning(warning, slots, now) }
  claim every id, renewal in @unfinished {
    result.any(warning => warning.id == id)
      or (@is_protected(renewal, slots) and @own_risk(renewal, slots[id], now) is none)
  }

  var warnings = List<Warning>()
  for id, renewal in @unfinished {
    invariant warnings.all_distinct(warning => warning.id)
    invariant every warning in warnings {
      not _rest.has(warning.id) and @is_right_warning(warning, slots, now)
    }

    risk = @risk(renewal, slots, now) else continue
    misses_expiry = slots[id] > @last_chance(renewal)
    warnings.push(Warning { id, risk, expires: renewal.item.expires, misses_expiry })
  }

  warnings.sort_by(warning => warning.expires)
  warnings
}

// Returns the slot of each unfinished renewal by its id, in the order of registration.
fn Schedule.assign_slots(self, current: Int) -> Map<Text, Int> {
  claim every id: Text { result.has(id) == @unfinished.has(id) }
  claim every slot: Int {
    assigned_to(@unfinished.values(), result, slot) <= @calendar.room(slot)
  }

  claim every id, renewal in @unfinished { @may_book(renewal, result[id], current) }
  claim every id, renewal in @unfinished {
    if @awaited_parent(renewal) is some(parent) {
      result[id] > current and result[id] > result[parent.item.id]
    }
  }

  claim every id, renewal in @unfinished {
    if renewal.stage is not :running(_) and @is_urgent(renewal, result[id]) {
      every slot: Int {
        if slot < result[id]
            and @may_book(renewal, slot, current)
            and @follows_parent(renewal, slot, result)
            and (slot > current or @awaited_parent(renewal) is none) {
          assigned_to(@unfinished.values(), result, slot) >= @calendar.room(slot)
        }
      }
    }
  }

  var renewals = @unfinished.values()
  prove renewals.all_distinct(renewal => renewal.item.id)
  renewals.sort_by_int(renewal => renewal.number)
  prove renewals.all_distinct(renewal => renewal.item.id)
  prove every renewal in renewals { @unfinished.get(renewal.item.id) == renewal }
  prove every _, renewal in @unfinished { renewals.has(renewal) }
  indexes = Map.of(List.filled_by(renewals.size, i => i), i => (renewals[i].number, i))
  tasks = renewals.map(renewal => {
    parent = @awaited_parent(renewal).map(awaited => indexes[awaited.number])
    retries = @retries_left(renewal)
    Task {
      // A child can't go in the current slot even if its parent started long ago.
      ready: @first_slot(renewal, if parent is none { current } else { current + 1 }),
      deadline: @calendar.latest_start(@last_chance(renewal), retries, @policy.retry_gap),
      last_chance: @last_chance(renewal),
      retries,
      gap: @policy.retry_gap,
      is_running: renewal.stage is :running(_),
      retry: @waiting_retry(renewal),
      parent,
      last_plan_slot: @last_plan.get(renewal.item.id),
    }
  })

  prove every i, renewal in renewals {
    if @awaited_parent(renewal) is some(awaited) {
      tasks[i].parent is some(parent) and renewals.get(parent) == awaited
    }
  }

  chosen = planner.assign_slots(tasks, @calendar, @policy.spare_percent, current)
  var slots = Map<Text, Int>()
  for index, slot in chosen {
    invariant every i in 0..index { slots.get(renewals[i].item.id) == chosen[i] }
    invariant every id, _ in slots { @unfinished.has(id) }

    slots[renewals[index].item.id] = slot
  }

  prove every slot: Int {
    assigned_to(@unfinished.values(), slots, slot) == planner.starts_in(tasks, chosen, slot)
  } by {
    counts_match(
      renewals,
      range_list(0, tasks.size),
      renewal => is_assigned(renewal, slots, slot),
      index => tasks.get(index)?.is_running == false and chosen.get(index) == slot,
    )
  }

  prove every i, renewal in renewals {
    planner.is_allowed(tasks, chosen, i) and @may_book(renewal, slots[renewal.item.id], current)
  }

  // A slot that has been given a renewal is open, so it leaves the margin unless it's too late.
  prove every i, task in tasks {
    task.is_running
      or (planner.starts_in(tasks, chosen, chosen[i]) > 0 and not @calendar.is_closed(chosen[i]))
  }

  prove every i, renewal in renewals {
    if not tasks[i].is_running and @is_urgent(renewal, chosen[i]) {
      tasks[i].is_retry() or chosen[i] > tasks[i].deadline
    }
  }

  prove every i, renewal in renewals {
    every slot: Int {
      if @follows_parent(renewal, slot, slots) {
        planner.is_clear_of_parent(tasks, chosen, tasks[i], slot, @calendar)
      }
    }
  }

  slots
}

fn Schedule.risk(self, renewal: Renewal, slots: Map<Text, Int>, now: Moment) -> Risk? {
  proved require @unfinished.get(renewal.item.id) == renewal
    and @may_book_all(slots, @calendar.slot_at(now))
  claim if result is some(risk) {
    @is_reason(risk, renewal, slots, now)
  } else {
    @is_protected(renewal, slots) and @own_risk(renewal, slots[renewal.item.id], now) is none
  }

  proof margins_shrink(self, renewal.item)
  if renewal.item.expires <= now { return :expired }
  slot = slots[renewal.item.id]
  current = @calendar.slot_at(now)
  if renewal.stage is :running(_) and current >= slot + @policy.retry_gap { return :unreported }

  // This asks for the whole margin even after a failure, so that the warning comes while there are
  // still retries left.
  has_margin = @has_margin(renewal, slot)
  if not has_margin and renewal.failures() > 0 { return :failed }
  first = @first_slot(renewal, current)
  deadline_if_open = @last_chance(renewal) - @retries(renewal) * @policy.retry_gap
  prove @may_book(renewal, first, current)
    and @leaves_margin_if_open(renewal.item, first) == (first <= deadline_if_open)
  if first > deadline_if_open { return :too_little_time }
  if @awaited_parent(renewal) is some(parent) {
    last_retry = max(@last_retry(slots[parent.item.id], @retries_left(parent)), current)
    prove every other: Int {
      (other > last_retry) == (other > current and @follows_parent(renewal, other, slots))
    }

    if last_retry >= min(slot, deadline_if_open) { return :parent }

    // A parent isn't blamed for a margin that closed slots would take anyway.
    if not has_margin and @has_margin(renewal, first) and not @has_margin(renewal, last_retry + 1) {
      return :parent
    }
  }

  if has_margin { none } else { :no_capacity }
}

fn Schedule.has_margin(self, renewal: Renewal, slot: Int) -> Bool {
  @last_retry(slot, @retries(renewal)) <= @last_chance(renewal)
}

fn Schedule.waiting_retry(self, renewal: Renewal) -> Retry? {
  :failed(last_tried) = renewal.stage else return none
  last_safe = @calendar.latest_start(@last_chance(renewal), @retries(renewal), @policy.retry_gap)
  Retry { last_tried, last_safe }
}

fn Schedule.last_retry(self, slot: Int, retries: Size) -> Int {
  @calendar.last_retry(slot, retries, @policy.retry_gap)
}

// Returns the first slot that a renewal could have if it were the only one.
fn Schedule.first_slot(self, renewal: Renewal, current: Int) -> Int {
  first_remaining = max(current, @calendar.first_kept)
  first_useful = max(first_remaining, @calendar.first_slot_from(renewal.item.earliest))
  match renewal.stage {
    :untried => first_useful
    :running(slot) => slot
    :failed(slot) => max(first_useful, slot + @policy.retry_gap)
  }
}

fn Schedule.retries(self, renewal: Renewal) -> Retries { renewal.item.retries else @policy.retries }

fn Schedule.retries_left(self, renewal: Renewal) -> Size {
  max(@retries(renewal) - renewal.failures(), 0)
}

fn Schedule.last_chance(self, renewal: Renewal) -> Int {
  @calendar.last_slot_by(renewal.item.expires)
}

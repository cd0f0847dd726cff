// Divides time into numbered slots, and counts each slot's releases against its capacity.

part proofs/calendar

import ./slot_set { Run, SlotSet }

pub type SlotLength = Duration where it > 0s

// A single slot may be closed, but the usual one has room, so every renewal gets a slot in the end.
pub type Capacity = Int where it >= 1

// The fewest slots from one attempt to the next.
pub type Gap = Int where it >= 1

// A slot with no capacity of its own has the usual one, which may since have been lowered below
// what the slot has released.
pub data Usage { own_capacity: Size? = none, released: Int }
  where 0 <= released <= (own_capacity else released)

// Slot 0 starts at the Unix epoch. Past slots keep their counts, so a clock that's set back can't
// spend a slot's capacity twice.
pub type Calendar {
  pub readonly slot_length: SlotLength,
  pub readonly usual_capacity: Capacity,
  // The slots before this one have been forgotten, and so are closed for good.
  pub readonly first_kept: Int = Int.min_value(),
  usage: Map<Int, Usage>,
  closed: SlotSet,
}
  claim every slot: Int {
    slot < @first_kept or @closed.has(slot) == (@capacity(slot) == 0)
  }

pub fn Calendar.new(slot_length: SlotLength, capacity: Capacity) -> Calendar {
  claim every slot: Int {
    result.capacity(slot) == capacity and result.released(slot) == 0
  }

  Calendar { slot_length, usual_capacity: capacity, usage: Map(), closed: SlotSet.new() }
}

// A calendar, apart from what its policy says. This is part of the format of a saved schedule.
pub data SavedCalendar {
  // This is none if no slot has been forgotten.
  first_kept: Int?,
  // Where a closure began, if it lasted up to `first_kept` and its slots are forgotten. Deadlines
  // that have passed are counted back across it, and they decide which parent is more urgent.
  closed_since: Int?,
  usage: Map<Int, Usage>,
}

pub spec fn SavedCalendar.describes(self, calendar: Calendar) -> Bool {
  calendar.first_kept == (@first_kept else Int.min_value())
    and every slot: Int { calendar.usage.get(slot) == @usage.get(slot) }
}

pub fn Calendar.save(self) -> SavedCalendar {
  claim result.describes(self)

  SavedCalendar {
    first_kept: if @first_kept == Int.min_value() { none } else { @first_kept },
    closed_since: if @closed.runs.first() is some(run) and run.first < @first_kept {
      run.first
    } else {
      none
    },
    usage: copy @usage,
  }
}

// Returns none if no calendar could have saved this.
pub fn Calendar.restore(
  saved: SavedCalendar,
  slot_length: SlotLength,
  capacity: Capacity,
) -> Calendar? {
  claim if result is some(calendar) {
    saved.describes(calendar)
      and calendar.slot_length == slot_length
      and calendar.usual_capacity == capacity
  }

  blank = Calendar.new(slot_length, capacity)
  if saved.first_kept is some(slot) and not blank.has_slot(slot) { return none }
  first_kept = saved.first_kept else Int.min_value()
  if saved.usage.any((slot, _) => slot < first_kept or not blank.has_slot(slot)) { return none }

  var closed = SlotSet.new()
  if saved.closed_since is some(first) {
    if first >= first_kept or not blank.has_slot(first) { return none }
    closed = SlotSet.of(Run { first, last: first_kept - 1 })
  }

  // In any other order, adding a slot would shift all the runs after it.
  slots = saved.usage.keys().sorted()
  for done, slot in slots {
    invariant every other: Int {
      other < first_kept
        or closed.has(other)
          == (slots[..done].has(other) and saved.usage.get(other)?.own_capacity == 0)
    }

    if saved.usage[slot].own_capacity == 0 { closed.add(slot) }
  }

  Calendar { slot_length, usual_capacity: capacity, first_kept, usage: saved.usage, closed }
}

// Whether any Moment is in this slot.
pub fn Calendar.has_slot(self, slot: Int) -> Bool {
  @slot_at(first_moment) <= slot <= @slot_at(last_moment)
}

const first_moment = Moment.epoch() - 1us * Int.max_value()
const last_moment = Moment.epoch() + 1us * Int.max_value()

pub fn Calendar.slot_at(self, time: Moment) -> Int {
  claim @start_micros(result) <= time.micros() < @start_micros(result + 1)

  time.micros().floor_div(@slot_length.micros())
}

// Returns the first slot that starts at or after `time`.
pub fn Calendar.first_slot_from(self, time: Moment) -> Int {
  claim @start_micros(result - 1) < time.micros() <= @start_micros(result)

  @slot_at(time) + Int(time.micros().floor_mod(@slot_length.micros()) != 0)
}

// Returns the last slot that ends at or before `time`.
pub fn Calendar.last_slot_by(self, time: Moment) -> Int {
  claim @start_micros(result + 1) <= time.micros() < @start_micros(result + 2)

  @slot_at(time) - 1
}

pub fn Calendar.start(self, slot: Int) -> Moment {
  claim if any time: Moment { time.micros() == @start_micros(slot) } {
    result.micros() == @start_micros(slot)
  }

  Moment.epoch() + @slot_length * slot
}

// The exact start of a slot, which may be beyond the range of a Moment.
pub spec fn Calendar.start_micros(self, slot: Int) -> Int { slot * @slot_length.micros() }

pub fn Calendar.capacity(self, slot: Int) -> Int {
  if slot < @first_kept { 0 } else { @own_capacity(slot) else @usual_capacity }
}

pub fn Calendar.own_capacity(self, slot: Int) -> Size? { @usage.get(slot)?.own_capacity }

pub fn Calendar.released(self, slot: Int) -> Int {
  if slot < @first_kept { 0 } else { @usage.get(slot)?.released else 0 }
}

// Returns how many more renewals the slot can release.
pub fn Calendar.room(self, slot: Int) -> Int {
  claim result >= 0
  claim result == 0 or @released(slot) + result == @capacity(slot)

  max(@capacity(slot) - @released(slot), 0)
}

pub spec fn Calendar.is_closed(self, slot: Int) -> Bool {
  Int.min_value() <= slot <= Int.max_value() and @capacity(slot) == 0
}

// Whether `count` attempts fit in the slots from `first` to `last`, if each takes the first open
// slot that's at least `gap` after the one before it.
pub spec fn Calendar.attempts_fit(self, count: Int, gap: Gap, first: Int, last: Int) -> Bool {
  decreases last - first + 1

  if count <= 0 { return true }
  if first > last { return false }
  if @is_closed(first) { return @attempts_fit(count, gap, first + 1, last) }
  @attempts_fit(count - 1, gap, first + gap, last)
}

// Returns the slot of the last retry of an attempt in `slot`, or `slot` itself if it has none. Each
// takes the first open slot that's at least `gap` after the attempt before it.
pub fn Calendar.last_retry(self, slot: Int, retries: Size, gap: Gap) -> Int {
  claim every last: Int {
    (result <= last) == (slot <= last and @attempts_fit(retries, gap, slot + gap, last))
  }

  if retries == 0 { return slot }

  // `at` is where some retry would go if it were open, and `left` counts those after that one.
  var at = max(slot + gap, @first_kept), left = retries - 1
  proof skip_closed(self, retries, gap, slot + gap, at)
  for index in @closed.index_from(at)..@closed.runs.size {
    invariant left >= 0 and at > slot and at >= @first_kept
    invariant every i in 0..@closed.runs.size {
      if i < index { @closed.runs[i].last < at }
    }

    invariant every last: Int {
      @attempts_fit(retries, gap, slot + gap, last) == @attempts_fit(left + 1, gap, at, last)
    }

    run = @closed.runs[index]
    if run.first > at + left * gap { break }
    passed = gaps_to_cover(run.first - at, gap)
    proof pass_open(self, left + 1, gap, at, passed)
    at += passed * gap
    left -= passed
    proof skip_closed(self, left + 1, gap, at, max(at, run.last + 1))
    at = max(at, run.last + 1)
  }

  // The remaining retries all come before the next run, so each goes a gap after the last.
  prove every other: Int {
    if at <= other <= at + left * gap { not @is_closed(other) }
  }

  proof pass_open(self, left + 1, gap, at, left)
  at + left * gap
}

// Returns the last open slot from which an attempt's retries all fit by the slot `last`. If there's
// none, it returns some slot that's been forgotten. This is `last_retry` run backward.
pub fn Calendar.latest_start(self, last: Int, retries: Size, gap: Gap) -> Int {
  claim result <= last and (result < @first_kept or not @is_closed(result))
  claim every slot: Int {
    if not @is_closed(slot) {
      (slot <= result) == (slot <= last and @attempts_fit(retries, gap, slot + gap, last))
    }
  }

  // `at` is where some attempt would go if it were open, and `left` counts those before that one.
  var at = last, left: Int = retries
  for index in reverse 0..@closed.count_by(at) {
    invariant every i in 0..@closed.runs.size {
      if i >= index { at < @closed.runs[i].first }
    }

    invariant every first: Int {
      @attempts_fit(retries + 1, gap, first, last) == @attempts_fit(left + 1, gap, first, at)
    }

    run = @closed.runs[index]
    if run.last < at - left * gap { break }
    passed = gaps_to_cover(at - run.last, gap)
    proof pass_open_backward(self, left + 1, gap, at, passed)
    at -= passed * gap
    left -= passed
    proof skip_closed_backward(self, left + 1, gap, at, min(at, run.first - 1))
    at = min(at, run.first - 1)
  }

  // The remaining attempts all come after the next run, so each goes a gap before the last.
  prove every other: Int {
    if at - left * gap <= other <= at { other < @first_kept or not @is_closed(other) }
  }

  proof pass_open_backward(self, left + 1, gap, at, left)
  at - left * gap
}

// The first two cases spare a division, which would take most of the time that a long margin costs.
fn gaps_to_cover(distance: Int, gap: Gap) -> Int {
  if distance <= 0 { 0 } else if gap == 1 { distance } else { distance.ceil_div(gap) }
}

pub fn Calendar.set_capacity(edit self, slot: Int, capacity: Size) {
  require slot >= @first_kept and capacity >= @released(slot)
  claim every other: Int {
    @released(other) == (old self).released(other)
      and @capacity(other) == if other == slot { capacity } else { (old self).capacity(other) }
  }

  @usage[slot] = Usage { own_capacity: capacity, released: @released(slot) }
  if capacity == 0 { @closed.add(slot) } else { @closed.remove(slot) }
}

pub fn Calendar.count_release(edit self, slot: Int) {
  require @room(slot) > 0
  claim every other: Int {
    @capacity(other) == (old self).capacity(other)
      and @released(other) == (old self).released(other) + Int(other == slot)
  }

  @usage[slot] = Usage { own_capacity: @own_capacity(slot), released: @released(slot) + 1 }
}

pub fn Calendar.forget_before(edit self, slot: Int) {
  claim every other: Int {
    @room(other) == if other < slot { 0 } else { (old self).room(other) }
  }

  @first_kept = max(@first_kept, slot)
  @usage.retain((other, _) => other >= slot)
  @closed.forget_before(slot)
}

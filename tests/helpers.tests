// Short ways to build a schedule and to read its answers, with times in hours.

import renewals { Attempt, Capacity, Item, Plan, Policy, Schedule }

pub fn hour(n: Int) -> Moment { Moment.epoch() + 1h * n }

// Slot n is hour n, and each item has room for two retries.
pub fn hourly(capacity: Capacity) -> Schedule { Schedule.new(Policy { slot_length: 1h, capacity }) }

// Hourly slots, whose ten places may all be booked.
pub const no_spare = Policy { slot_length: 1h, capacity: 10, spare_percent: 0 }

pub fn item(id: Str, earliest: Int, expires: Int) -> Item {
  Item { id, earliest: hour(earliest), expires: hour(expires) }
}

pub fn child(id: Str, parent: Str, earliest: Int, expires: Int) -> Item {
  Item { ..item(id, earliest, expires), parent }
}

// Lists a plan's bookings, as in "a@3 b@4".
pub fn booked(plan: Plan) -> Text {
  plan.bookings.map(booking => "{booking.id}@{booking.slot}").join(" ")
}

pub fn slots_by_id(plan: Plan) -> Map<Text, Int> {
  Map.of(plan.bookings, booking => (booking.id, booking.slot))
}

// Lists a plan's warnings, as in "a:no_capacity b:expired!". A ! marks one that misses its expiry.
pub fn warned(plan: Plan) -> Text {
  plan.at_risk.map(w => "{w.id}:{w.risk.name}{if w.misses_expiry { "!" } else { "" }}").join(" ")
}

// Returns the bookings and the warnings of a plan at hour 0.
pub fn planned(schedule: Schedule) -> (Text, Text) {
  plan = schedule.plan(hour(0))
  (booked(plan), warned(plan))
}

pub fn ids(attempts: [Attempt]) -> Text { attempts.map(attempt => attempt.id).join(" ") }

// Releases what's due, which has to be exactly one attempt.
pub fn release_one(edit schedule: Schedule, at: Int) -> Attempt {
  [attempt] = schedule.release(hour(at)) else panic("exactly one attempt should be due")
  attempt
}

// Releases one attempt in each slot from `first` to `last`, and returns the ids in order. Attempts
// at the items in `failing` fail, and the others succeed.
pub fn tried(edit schedule: Schedule, first: Int, last: Int, failing: [Text]) -> Text {
  var attempts = List<Attempt>()
  for at in first..=last {
    attempt = release_one(edit schedule, at)
    if failing.has(attempt.id) {
      schedule.report_failure(attempt)
    } else {
      schedule.report_success(attempt)
    }

    attempts.push(attempt)
  }

  ids(attempts)
}

// Closes the slots from `first` to `last`.
pub fn close(edit schedule: Schedule, first: Int, last: Int) {
  for at in first..=last { schedule.set_capacity(hour(at), 0) }
}

pub fn restart(edit schedule: Schedule) {
  text = schedule.save()
  schedule = Schedule.restore(text)
  expect schedule.save() == text
}

// Registers `count` copies of an item, whose ids are its own followed by a number.
pub fn register_batch(edit schedule: Schedule, count: Int, like: Item) {
  for n in 0..count { schedule.register(Item { ..like, id: "{like.id}{n}" }) }
}

// Returns the ids that a plan says will miss their expiry, sorted.
pub fn missing(plan: Plan) -> List<Text> {
  plan.at_risk.filter(warning => warning.misses_expiry).map(warning => warning.id).sorted()
}

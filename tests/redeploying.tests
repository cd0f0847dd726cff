// Restores a schedule with a new policy.

import renewals { Capacity, Item, Policy, Schedule }
import ./helpers { booked, child, hour, item, no_spare, release_one, warned }

fn with_capacity(schedule: Schedule, capacity: Capacity) -> Schedule {
  Schedule.restore(schedule.save(), Policy { ..no_spare, capacity })
}

// Twenty items expire at hour 1, and slot 0 has released four of them.
fn crowd(has_own_capacity: Bool = false) -> Schedule {
  var schedule = Schedule.new(Policy { ..no_spare, capacity: 4 })
  if has_own_capacity { schedule.set_capacity(hour(0), 4) }
  for n in 0..20 { schedule.register(item("{n}", 0, 1)) }
  expect schedule.release(hour(0)).size == 4
  schedule
}

fn next_releases(take schedule: Schedule) -> (Int, Int) {
  (schedule.release(hour(0) + 30m).size, schedule.release(hour(1)).size)
}

test "a new capacity applies to a slot that has been used, whose releases stay counted" {
  expect next_releases(with_capacity(crowd(), 3)) == (0, 3)
  expect next_releases(with_capacity(crowd(), 6)) == (2, 6)
  expect next_releases(with_capacity(with_capacity(crowd(), 3), 6)) == (2, 6)
}

test "a slot keeps its own capacity, even if that was the usual one" {
  expect next_releases(with_capacity(crowd(has_own_capacity: true), 6)) == (0, 6)
}

test "a slot that has released more than the new capacity is full, but isn't closed" {
  var schedule = Schedule.new(no_spare)
  for id in ["a", "b"] { schedule.register(item(id, 46, 49)) }
  for attempt in schedule.release(hour(46)) { schedule.report_success(attempt) }
  schedule = with_capacity(schedule, 1)
  expect schedule.set_capacity(hour(46), 1) fails :below_released(2)
  schedule.register(item("c", 0, 48))
  expect booked(schedule.plan(hour(0))) == "c@45" and warned(schedule.plan(hour(0))) == ""
}

test "new retries apply to each item that has none of its own, and a new gap to all" {
  var schedule = Schedule.new(no_spare)
  schedule.register(item("a", 0, 48))
  schedule.register(Item { ..item("b", 0, 48), retries: 1 })
  expect booked(schedule.plan(hour(0))) == "a@45 b@46"

  text = schedule.save()
  expect booked(Schedule.restore(text, Policy { ..no_spare, retries: 5 }).plan(hour(0)))
    == "a@42 b@46"
  wider = Schedule.restore(text, Policy { ..no_spare, retry_gap: 3 })
  expect booked(wider.plan(hour(0))) == "a@41 b@44"
  expect Schedule.restore(text, Policy {
    ..no_spare,
    slot_length: 30m,
  }) fails :different_slot_length(1h)
}

test "a new gap counts from the last attempt, and a child still waits" {
  var schedule = Schedule.new(no_spare)
  schedule.register(item("ca", 0, 48))
  schedule.register(child("leaf", "ca", 0, 48))
  schedule.report_failure(release_one(edit schedule, 42))
  schedule = Schedule.restore(schedule.save(), Policy { ..no_spare, retry_gap: 3 })
  expect schedule.release(hour(44)).is_empty() and release_one(edit schedule, 45).number == 2
  expect schedule.status("leaf") == :waiting_for_parent
}

test "a new spare share applies from the next plan, and is saved with the rest of the policy" {
  var schedule = Schedule.new(Policy { ..no_spare, capacity: 2 })
  for id in ["a", "b"] { schedule.register(item(id, 0, 48)) }
  expect schedule.release(hour(0)).is_empty() and booked(schedule.plan(hour(0))) == "a@45 b@45"
  schedule =
    Schedule.restore(schedule.save(), Policy { ..no_spare, capacity: 2, spare_percent: 50 })
  expect booked(schedule.plan(hour(0))) == "a@44 b@45"
  expect booked(Schedule.restore(schedule.save()).plan(hour(0))) == "a@44 b@45"
}

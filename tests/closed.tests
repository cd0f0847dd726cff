// A closed slot is no room for a retry.

import renewals { Item, Policy, Schedule }
import ./helpers { booked, child, close, hour, hourly, item, planned, release_one, warned }

test "a renewal goes early enough for its retries to come before a closed evening" {
  var schedule = hourly(10)
  schedule.register(item("web", 0, 24))
  close(edit schedule, 18, 23)
  expect planned(schedule) == ("web@15", "")
  for at in [15, 16] { schedule.report_failure(release_one(edit schedule, at)) }
  expect release_one(edit schedule, 17).number == 3
}

test "reopened slots count from the next plan" {
  var schedule = hourly(10)
  schedule.register(item("web", 0, 24))
  close(edit schedule, 18, 23)
  expect schedule.release(hour(0)).is_empty() and planned(schedule) == ("web@15", "")
  for at in 18..=23 { schedule.set_capacity(hour(at), 10) }
  expect planned(schedule) == ("web@21", "")
}

test "retries may go on both sides of a closed slot" {
  var schedule = hourly(10)
  schedule.register(item("web", 0, 24))
  close(edit schedule, 22, 22)
  expect planned(schedule) == ("web@20", "")
}

test "closed slots count toward the gap" {
  var schedule = Schedule.new(Policy { slot_length: 1h, capacity: 10, retry_gap: 2 })
  schedule.register(item("web", 0, 24))
  close(edit schedule, 22, 22)
  expect planned(schedule) == ("web@19", "")
  close(edit schedule, 21, 21)
  expect planned(schedule) == ("web@18", "")
}

test "an item whose retries have no open slots is at risk, unless it has no retries" {
  var schedule = hourly(10)
  schedule.register(item("web", 17, 24))
  close(edit schedule, 18, 23)
  expect planned(schedule) == ("web@17", "web:no_capacity")
  schedule.remove(["web"])
  schedule.register(Item { ..item("web", 17, 24), retries: 0 })
  expect planned(schedule) == ("web@17", "")
}

test "a parent's retries have open slots before its child" {
  var schedule = hourly(10)
  schedule.register(item("ca", 0, 100))
  schedule.register(child("web", "ca", 0, 24))
  close(edit schedule, 19, 20)
  expect planned(schedule) == ("ca@16 web@21", "")
}

test "a running attempt is at risk once its retries' slots are closed" {
  var schedule = hourly(10)
  schedule.register(item("web", 0, 24))
  _ = release_one(edit schedule, 21)
  close(edit schedule, 22, 23)
  plan = schedule.plan(hour(21))
  expect booked(plan) == "web@21" and warned(plan) == "web:no_capacity"
}

test "time is only too little if it would be with every slot open" {
  var schedule = hourly(10)
  schedule.register(item("enough", 21, 24))
  schedule.register(item("short", 22, 24))
  close(edit schedule, 22, 22)
  expect planned(schedule) == ("enough@21 short@23", "enough:no_capacity short:too_little_time")
}

test "a retry that closed slots leave without its margin is listed as failed" {
  var schedule = hourly(10)
  schedule.register(item("web", 0, 24))
  close(edit schedule, 18, 23)
  schedule.report_failure(release_one(edit schedule, 15))
  expect warned(schedule.plan(hour(15))) == "web:failed"
}

test "a parent is blamed for a margin that its child would have had without it" {
  var schedule = hourly(10)
  schedule.register(Item { ..item("late ca", 15, 100), retries: 0 })
  schedule.register(child("delayed", "late ca", 0, 24))
  schedule.register(item("ca", 0, 100))
  schedule.register(child("shut out", "ca", 17, 24))
  close(edit schedule, 18, 23)
  expect planned(schedule)
    == ("ca@14 late ca@15 delayed@16 shut out@17", "delayed:parent shut out:no_capacity")
}

test "a slot that's open but full still counts toward a margin" {
  var schedule = hourly(1)
  schedule.register(item("web", 0, 24))
  for at in [22, 23] {
    schedule.register(Item { ..item("{at}", at, at + 1), retries: 0 })
  }

  expect planned(schedule) == ("web@21 22@22 23@23", "")
}

test "a forgotten slot is no room for a retry, even if the clock is set back" {
  var schedule = hourly(10)
  schedule.register(item("web", 0, 24))
  _ = release_one(edit schedule, 21)
  schedule.forget_slots_before(hour(22))
  expect warned(schedule.plan(hour(21))) == ""
  schedule.forget_slots_before(hour(23))
  expect warned(schedule.plan(hour(21))) == "web:no_capacity"
}

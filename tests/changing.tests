import renewals { Capacity, Item, Policy, Schedule, Warning }
import ./helpers { booked, child, hour, ids, item, no_spare, planned, release_one, restart, warned }

// Each item may be renewed from hour 0, and expires at hour 48.
fn with_two_day_items(names: [Text], capacity: Capacity = 10) -> Schedule {
  var schedule = Schedule.new(Policy { ..no_spare, capacity })
  for id in names { schedule.register(item(id, 0, 48)) }
  schedule
}

test "an item is booked and released by its new expiry, which survives a restart" {
  var schedule = with_two_day_items(["a"])
  expect planned(schedule) == ("a@45", "")
  schedule.change_expiry(["a"], hour(24))
  expect planned(schedule) == ("a@21", "")
  restart(edit schedule)
  expect planned(schedule) == ("a@21", "")

  schedule.change_expiry(["a"], hour(96))
  expect schedule.release(hour(45)).is_empty()
  attempt = release_one(edit schedule, 93)
  expect attempt.id == "a" and attempt.number == 1
}

test "changed items keep their order of registration, and an id that's given twice counts once" {
  var schedule = with_two_day_items(["a", "b", "c", "d", "e"], capacity: 2)
  if each(false, true) { expect schedule.release(hour(0)).is_empty() }
  schedule.change_expiry(["c", "b", "a", "c"], hour(24))
  expect planned(schedule) == ("a@20 b@21 c@21 d@45 e@45", "")
}

test "a changed item keeps its failures" {
  var schedule = with_two_day_items(["a"])
  schedule.report_failure(release_one(edit schedule, 45))
  expect warned(schedule.plan(hour(46))) == "a:failed"
  schedule.change_expiry(["a"], hour(96))
  plan = schedule.plan(hour(46))
  expect booked(plan) == "a@46" and warned(plan) == ""
  expect release_one(edit schedule, 46).number == 2
}

test "a changed item keeps its own number of retries" {
  var schedule = with_two_day_items([])
  schedule.register(Item { ..item("a", 0, 48), retries: 5 })
  schedule.change_expiry(["a"], hour(24))
  expect planned(schedule) == ("a@18", "")
}

test "a running attempt stays running, and a renewed item can't be changed" {
  var schedule = with_two_day_items(["a"])
  attempt = release_one(edit schedule, 45)
  running = schedule.running()
  schedule.change_expiry(["a"], hour(96))
  expect schedule.running() == running and schedule.release(hour(93)).is_empty()
  schedule.report_success(attempt)
  expect schedule.change_expiry(["a"], hour(200)) fails :already_renewed("a")
}

test "a child's new expiry pulls its parent forward, and a parent's doesn't pull its child" {
  var schedule = with_two_day_items(["ca"])
  schedule.register(child("leaf", "ca", 0, 48))
  expect planned(schedule) == ("ca@42 leaf@45", "")
  (id, bookings) = each(("leaf", "ca@18 leaf@21"), ("ca", "ca@21 leaf@45"))
  schedule.change_expiry([id], hour(24))
  expect planned(schedule) == (bookings, "")
}

test "a refusal names the first bad id, and changes no item in the list" {
  var schedule = with_two_day_items(["a"])
  schedule.register(item("b", 30, 48))
  text = schedule.save()
  expect schedule.change_expiry(["a", "b"], hour(24)) fails :earliest_after_expiry("b")
  expect schedule.change_expiry(["a", "nobody", "b"], hour(24)) fails :unknown_item("nobody")
  expect schedule.change_expiry(["a", "b", "nobody"], hour(24)) fails :earliest_after_expiry("b")
  expect planned(schedule) == ("a@45 b@45", "") and schedule.save() == text

  schedule.change_expiry(["b"], hour(30))
  expect planned(schedule) == ("b@30 a@45", "b:too_little_time!")
}

test "a new expiry may already be past" {
  var schedule = with_two_day_items(["a"])
  schedule.change_expiry(["a"], hour(5))
  plan = schedule.plan(hour(10))
  expect booked(plan) == "a@10"
  expect plan.at_risk
    == [Warning { id: "a", risk: :expired, expires: hour(5), misses_expiry: true }]
  expect ids(schedule.release(hour(10))) == "a"
}

test "an empty list changes nothing" {
  var schedule = with_two_day_items(["a"])
  text = schedule.save()
  schedule.change_expiry([], hour(-1))
  expect schedule.save() == text
}

test "a change that's undone leaves even the order of a plan's ties as it was" {
  var schedule = with_two_day_items(["a", "b", "c", "d"])
  schedule.change_expiry(["a"], hour(24))
  schedule.report_success(release_one(edit schedule, 21))
  before = (schedule.plan(hour(22)), schedule.save())
  for expires in [96, 48] { schedule.change_expiry(["c"], hour(expires)) }
  expect (schedule.plan(hour(22)), schedule.save()) == before
}

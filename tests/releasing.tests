import renewals { Attempt, Policy, Running, Schedule }
import ./helpers { booked, child, hour, hourly, ids, item, planned, release_one, warned }

test "a renewal is released once, when its slot comes" {
  var schedule = hourly(5)
  schedule.register(item("a", 0, 10))
  expect schedule.release(hour(7) - 1us).is_empty()
  attempt = release_one(edit schedule, 7)
  expect attempt.id == "a" and attempt.number == 1 and schedule.status("a") == :running(attempt)
  expect schedule.release(hour(7)).is_empty() and schedule.release(hour(8)).is_empty()
  expect schedule.remove(["a"]) fails :still_running("a")

  schedule.report_success(attempt)
  expect schedule.status("a") == :renewed and booked(schedule.plan(hour(8))) == ""
  expect schedule.release(hour(9)).is_empty()
}

test "a slot's capacity is shared by all its calls, even if the clock is set back" {
  var schedule = hourly(2)
  schedule.register(item("a", 0, 8))
  schedule.report_success(release_one(edit schedule, 5))
  for id in ["b", "c", "d", "e", "f"] { schedule.register(item(id, 0, 8)) }
  expect ids(schedule.release(hour(5) + 30m)) == "b"
  expect ids(schedule.release(hour(6))) == "c d"
  expect schedule.release(hour(5)).is_empty()
  expect schedule.set_capacity(hour(5), 1) fails :below_released(2)
}

test "a failed renewal is retried after the gap, and is at risk meanwhile" {
  var schedule = Schedule.new(Policy { slot_length: 1h, capacity: 5, retry_gap: 2 })
  schedule.register(item("a", 0, 10))
  for number, at in [5, 7, 9, 11] {
    expect schedule.release(hour(at - 1)).is_empty()
    attempt = release_one(edit schedule, at)
    expect attempt.number == number + 1
    schedule.report_failure(attempt)
    expect warned(schedule.plan(hour(at)))
      == ["a:failed", "a:failed", "a:failed!", "a:expired!"][number]
  }
}

test "an attempt that's never reported is at risk, and isn't repeated" {
  var schedule = hourly(5)
  schedule.register(item("a", 0, 10))
  attempt = release_one(edit schedule, 7)
  expect warned(schedule.plan(hour(8) - 1us)) == ""
  expect warned(schedule.plan(hour(8))) == "a:unreported" and schedule.release(hour(8)).is_empty()
  schedule.report_failure(attempt)
  expect release_one(edit schedule, 8).number == 2
}

test "a report only counts for the attempt that's running" {
  var schedule = hourly(5)
  schedule.register(item("a", 0, 10))
  expect schedule.report_success(Attempt { id: "a", renewal: 0, number: 1 }) fails :stale_attempt(
    "a"
  )
  first = release_one(edit schedule, 7)
  schedule.report_failure(first)
  expect schedule.report_failure(first) fails :stale_attempt("a")
  second = release_one(edit schedule, 8)
  expect schedule.report_success(first) fails :stale_attempt("a")
  schedule.report_success(second)

  schedule.register(item("a", 10, 20))
  next = release_one(edit schedule, 17)
  expect schedule.report_success(first) fails :stale_attempt("a")
  expect schedule.status("a") == :running(next)
}

test "a child is held until its parent succeeds, even past its own expiry" {
  var schedule = hourly(5)
  schedule.register(item("ca", 7, 10))
  schedule.register(child("leaf", "ca", 7, 10))
  for at in 7..12 { schedule.report_failure(release_one(edit schedule, at)) }
  attempt = release_one(edit schedule, 12)
  expect attempt.id == "ca" and schedule.release(hour(13)).is_empty()
  schedule.report_success(attempt)

  // The parent's next renewal isn't the one that the child needed.
  schedule.register(item("ca", 50, 60))
  expect release_one(edit schedule, 13).id == "leaf"
}

test "a retry doesn't wait for its deadline if there's room sooner" {
  var schedule = hourly(1)
  schedule.register(item("a", 0, 20))
  for at in 5..20 { schedule.set_capacity(hour(at), 0) }
  attempt = release_one(edit schedule, 4)
  for at in 5..20 { schedule.set_capacity(hour(at), 1) }
  schedule.report_failure(attempt)
  expect booked(schedule.plan(hour(4))) == "a@5"
}

test "a forgotten slot releases nothing more" {
  var schedule = hourly(1)
  schedule.register(item("a", 0, 8))
  schedule.report_success(release_one(edit schedule, 5))
  schedule.forget_slots_before(hour(6) + 30m)
  schedule.register(item("b", 0, 8))
  expect schedule.release(hour(5)).is_empty() and booked(schedule.plan(hour(5))) == "b@6"
  expect schedule.set_capacity(hour(5), 9) fails :slot_forgotten
  expect release_one(edit schedule, 6).id == "b"
}

test "a waiting item that needed a forgotten slot has too little time" {
  var schedule = hourly(1)
  schedule.register(item("a", 0, 8))
  schedule.forget_slots_before(hour(6))
  plan = schedule.plan(hour(0))
  expect booked(plan) == "a@6" and warned(plan) == "a:too_little_time"
}

test "once an expired item is renewed, those that made way for it go as late as is safe" {
  var schedule = hourly(1)
  for id in ["a", "b"] { schedule.register(item(id, 0, 6)) }
  schedule.register(item("old", -9, 0))
  schedule.report_success(release_one(edit schedule, 0))
  expect schedule.status("old") == :renewed and schedule.release(hour(1)).is_empty()
  expect booked(schedule.plan(hour(1))) == "a@2 b@3"
}

test "running attempts are listed by their slots, even if the clock was set back" {
  var schedule = hourly(5)
  for id in ["done", "a", "b", "c"] { schedule.register(item(id, 6, 9)) }
  expect schedule.running().is_empty()
  [done, a, b, c] = schedule.release(hour(6) + 20m) else panic("all four are due")
  schedule.report_success(done)
  schedule.report_failure(b)
  schedule.register(item("sooner", 0, 8))
  sooner = release_one(edit schedule, 5)
  expect schedule.running() == [
    Running { attempt: sooner, slot_starts: hour(5) },
    Running { attempt: a, slot_starts: hour(6) },
    Running { attempt: c, slot_starts: hour(6) },
  ]
}

test "a failure at a time far in the future holds an item back until it's registered again" {
  var schedule = hourly(1)
  schedule.register(item("a", 0, 48))
  schedule.report_failure(release_one(edit schedule, 87_600))
  expect planned(schedule) == ("a@87601", "a:failed!")
  schedule.remove(["a"])
  schedule.register(item("a", 0, 48))
  expect planned(schedule) == ("a@45", "")
}

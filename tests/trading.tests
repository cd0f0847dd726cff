// An item that can no longer be renewed in time goes before a retry that has time in hand.

import renewals { Schedule }
import ./helpers { booked, child, hour, hourly, item, release_one, warned }

// "a" has failed at hour 45, and has then been given this expiry.
fn with_retry(expires: Int) -> Schedule {
  var schedule = hourly(1)
  schedule.register(item("a", 0, 48))
  schedule.report_failure(release_one(edit schedule, 45))
  schedule.change_expiry(["a"], hour(expires))
  schedule
}

// Releases a slot at a time from hour 46, and returns the ids in order.
fn tried(edit schedule: Schedule, slots: Int, failing: [Text]) -> Text {
  var ids = List<Text>()
  for at in 46..46 + slots {
    attempt = release_one(edit schedule, at)
    ids.push(attempt.id)
    if failing.has(attempt.id) {
      schedule.report_failure(attempt)
    } else {
      schedule.report_success(attempt)
    }
  }

  ids.join(" ")
}

test "an expired item goes before a retry, unless that needs the slot for its whole margin" {
  (expires, bookings) = each((8760, "b@46 a@47"), (50, "b@46 a@47"), (49, "a@46 b@47"))
  var schedule = with_retry(expires)
  schedule.register(item("b", 0, 46))
  plan = schedule.plan(hour(46))
  expect booked(plan) == bookings and warned(plan) == "b:expired!"
}

test "so does the parent that it waits for" {
  var schedule = with_retry(8760)
  schedule.register(item("ca", 0, 9000))
  schedule.register(child("b", "ca", 0, 46))
  expect booked(schedule.plan(hour(46))) == "ca@46 b@47 a@48"
  expect tried(edit schedule, 3, failing: ["a"]) == "ca b a"
}

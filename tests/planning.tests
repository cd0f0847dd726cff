import renewals { Item, Plan, Policy, Schedule }
import ./helpers { booked, hour, hourly, item, release_one, warned }

test "an empty schedule has an empty plan" {
  plan = hourly(1).plan(hour(0))
  expect plan.bookings.is_empty() and plan.at_risk.is_empty()
}

test "a renewal goes in the last slot that leaves room for its retries" {
  var schedule = Schedule.new(Policy { slot_length: 1h, capacity: 5, retry_gap: 3 })
  schedule.register(item("usual", 0, 20))
  schedule.register(Item { ..item("careful", 0, 20), retries: 5 })
  schedule.register(Item { ..item("daring", 0, 20), retries: 0 })
  plan = schedule.plan(hour(0))
  expect booked(plan) == "careful@4 usual@13 daring@19" and warned(plan) == ""
  expect plan.bookings[0].starts == hour(4)
}

test "a slot that's only partly in an item's window doesn't count" {
  var schedule = hourly(5)
  schedule.register(Item { id: "fits", earliest: hour(7), expires: hour(10) })
  schedule.register(Item { id: "starts_late", earliest: hour(7) + 1us, expires: hour(10) })
  schedule.register(Item { id: "ends_early", earliest: hour(7), expires: hour(10) - 1us })
  plan = schedule.plan(hour(0))
  expect booked(plan) == "fits@7 ends_early@7 starts_late@8"
  expect warned(plan) == "ends_early:too_little_time starts_late:too_little_time"
}

test "two expiries in one slot count as equal, so the item that was registered first goes first" {
  late = item("late", 0, 23)
  soon = item("soon", 0, 1)
  (first, second) = each((late, soon), (soon, late))
  var schedule = Schedule.new(Policy { slot_length: 24h, capacity: 1 })
  schedule.register(first)
  schedule.register(second)
  expect warned(schedule.plan(hour(0))) == "soon:too_little_time! late:too_little_time!"
  expect release_one(edit schedule, 0).id == first.id
}

test "the part of a crowd that doesn't fit is at risk, and still gets slots" {
  var schedule = hourly(1)
  for id in ["a", "b", "c", "d", "e"] { schedule.register(item(id, 0, 4)) }
  plan = schedule.plan(hour(0))
  expect booked(plan) == "a@0 b@1 c@2 d@3 e@4"
  expect warned(plan) == "c:no_capacity d:no_capacity e:no_capacity!"
  expect "{plan.at_risk[0]}"
    == "c has no slot with room that leaves its retry margin (expiry 1970-01-01T04:00:00.000Z)"
}

test "an item that's left waiting becomes at risk as time passes" {
  var schedule = hourly(1)
  schedule.register(item("a", 0, 10))
  expect warned(schedule.plan(hour(8) - 1us)) == ""
  expect warned(schedule.plan(hour(8))) == "a:too_little_time"
  expect warned(schedule.plan(hour(10))) == "a:expired!"
}

test "a slot can have a capacity of its own" {
  var schedule = hourly(1)
  for id in ["a", "b", "c"] { schedule.register(item(id, 0, 10)) }
  schedule.set_capacity(hour(7) + 30m, 0)
  schedule.set_capacity(hour(6), 2)
  expect booked(schedule.plan(hour(0))) == "a@5 b@6 c@6"
}

test "an expired item goes at once, unless one that can still be saved needs the slot" {
  var schedule = hourly(1)
  for id in ["a", "b"] { schedule.register(item(id, -20, -10)) }
  schedule.register(item("urgent", 0, 3))
  for id in ["x", "y"] { schedule.register(item(id, 0, 100)) }
  plan = schedule.plan(hour(0))
  expect booked(plan) == "urgent@0 a@1 b@2 x@96 y@97" and warned(plan) == "a:expired! b:expired!"
}

fn loads(plan: Plan) -> List<(Int, Int)> {
  plan.bookings.chunks_by(booking => booking.slot).map(chunk => (chunk[0].slot, chunk.size))
}

test "part of each slot is left spare, unless that would cost a margin" {
  var schedule = hourly(10)
  for n in 0..29 { schedule.register(item("item {n}", 0, 10)) }
  expect loads(schedule.plan(hour(0))) == [(4, 2), (5, 9), (6, 9), (7, 9)]
  expect loads(schedule.plan(hour(5))) == [(5, 10), (6, 10), (7, 9)]
  expect warned(schedule.plan(hour(5))) == ""
}

test "a capacity can stand for no limit" {
  var schedule = hourly(Int.max_value())
  for id in ["a", "b"] { schedule.register(item(id, 0, 10)) }
  expect booked(schedule.plan(hour(0))) == "a@7 b@7"
}

test "the most extreme times and settings can be planned and released" {
  first = Moment.epoch() - 1h * Int.max_value()
  last = Moment.epoch() + 1h * Int.max_value()
  retries = each(0, 65_535)
  var schedule = Schedule.new(Policy {
    slot_length: each(1us, 1h, last - first),
    capacity: 1,
    retries,
    retry_gap: max(retries, 1),
  })

  schedule.register(Item { id: "always", earliest: first, expires: last })
  schedule.register(Item { id: "past", earliest: first, expires: first, parent: "always" })
  schedule.register(Item { id: "future", earliest: last, expires: last, parent: "past" })
  expect schedule.status("past") == :waiting and schedule.status("future") == :waiting_for_parent

  now = each(first, hour(0), last)
  for attempt in schedule.release(now) { schedule.report_failure(attempt) }
  plan = schedule.plan(now)
  order = plan.bookings.map(booking => booking.id)
  expect order.size == 3 and order.filter(id => id != "always") == ["past", "future"]
  expect ["past", "future"].all(id => plan.at_risk.any(warning => warning.id == id))
}

test "a safe item takes the later place that an expired one has no use for" {
  var schedule = hourly(1)
  for id in ["a", "b"] { schedule.register(item(id, 0, 6)) }
  schedule.register(item("old", -9, 0))
  expect booked(schedule.plan(hour(0))) == "old@0 a@2 b@3"
}

test "an item that's safe isn't hurried as if it were at risk" {
  var schedule = hourly(1)
  schedule.register(Item { ..item("careful", 0, 600), retries: 300 })
  for n in 0..300 {
    schedule.register(Item { ..item("{n}", 0, 599), retries: 0 })
  }

  // Margins have to give way here, so that neither "x" nor "y" expires.
  for id in ["x", "y"] { schedule.register(Item { ..item(id, 0, 2), retries: 0 }) }
  schedule.register(Item { ..item("generous", 0, 700), retries: 699 })
  plan = schedule.plan(hour(0))
  expect warned(plan) == "generous:no_capacity"
  expect plan.bookings.first_where(booking => booking.id == "careful")?.slot == 298
}

// NOTES.md has this example.
test "in a nearly full schedule, a later plan corrects a booking that's still early" {
  var schedule = hourly(1)
  for n in 0..9 { schedule.register(item("safe {n}", 0, 21)) }
  for n in 0..9 { schedule.register(item("old {n}", -9, 0)) }
  expect booked(schedule.plan(hour(0))).contains("old 7@7 safe 0@8 old 8@9 safe 1@11")
  for at in 0..2 { schedule.report_success(release_one(edit schedule, at)) }
  expect booked(schedule.plan(hour(2))).contains("old 7@7 old 8@8 safe 0@10 safe 1@11")
}

import renewals { Item, Policy, Running, Schedule }
import ./helpers { booked, child, close, hour, ids, item, no_spare, release_one, restart, warned }

fn ca_and_leaf() -> Schedule {
  var schedule = Schedule.new(no_spare)
  schedule.register(item("ca", 0, 48))
  schedule.register(child("leaf", "ca", 0, 48))
  schedule
}

test "a running attempt is still running after a restart, and its child still waits" {
  var schedule = ca_and_leaf()
  attempt = release_one(edit schedule, 42)
  restart(edit schedule)
  expect attempt.id == "ca" and schedule.running() == [Running { attempt, slot_starts: hour(42) }]
  expect schedule.release(hour(42) + 6m).is_empty()
  expect schedule.status("leaf") == :waiting_for_parent
  expect warned(schedule.plan(hour(43))) == "ca:unreported"

  schedule.report_success(attempt)
  expect schedule.running().is_empty() and release_one(edit schedule, 45).id == "leaf"
}

test "failures survive a restart, and a report from before it isn't taken for a new attempt's" {
  var schedule = Schedule.new(no_spare)
  schedule.register(item("a", 0, 48))
  first = release_one(edit schedule, 45)
  schedule.report_failure(first)
  restart(edit schedule)
  expect schedule.release(hour(45) + 30m).is_empty()
  second = release_one(edit schedule, 46)
  expect second.number == 2
  schedule.report_success(second)
  restart(edit schedule)
  expect schedule.status("a") == :renewed

  schedule.register(item("a", 0, 96))
  next = release_one(edit schedule, 93)
  expect next.number == 1
  expect schedule.report_success(first) fails :stale_attempt("a")
  schedule.report_success(next)
}

test "closed, forgotten and used slots survive a restart" {
  var schedule = Schedule.new(no_spare)
  schedule.register(item("a", 0, 48))
  schedule.set_capacity(hour(46), 0)
  schedule.forget_slots_before(hour(10))
  restart(edit schedule)
  expect booked(schedule.plan(hour(10))) == "a@44"
  expect schedule.set_capacity(hour(9), 5) fails :slot_forgotten
  expect release_one(edit schedule, 44).id == "a"
  restart(edit schedule)
  expect schedule.set_capacity(hour(44), 0) fails :below_released(1)
}

// The parents' deadlines are counted back across the closure. Without it, "b" would go first.
test "a closure that's partly forgotten has the same effect after a restart" {
  var schedule = Schedule.new(Policy { ..no_spare, capacity: 1, retry_gap: 3 })
  close(edit schedule, 5, 10)
  schedule.forget_slots_before(hour(10))
  schedule.register(item("a", 0, 17))
  schedule.register(item("b", 0, 20))
  schedule.register(child("a1", "a", 0, 14))
  schedule.register(child("b1", "b", 0, 19))
  expect booked(schedule.plan(hour(10))) == "a@11 b@12 a1@13 b1@14"
  restart(edit schedule)
  expect booked(schedule.plan(hour(10))) == "a@11 b@12 a1@13 b1@14"
}

test "after a restart, each child waits for the same renewal of its parent, or for none" {
  var schedule = ca_and_leaf()
  schedule.report_success(release_one(edit schedule, 42))
  schedule.register(item("ca", 0, 800))
  schedule.register(child("long", "ca", 0, 200))
  restart(edit schedule)
  expect schedule.status("leaf") == :waiting and schedule.status("long") == :waiting_for_parent
  expect booked(schedule.plan(hour(43))) == "leaf@45 ca@194 long@197"
  expect schedule.remove(["ca"]) fails :has_waiting_child("ca")
}

test "a child that didn't have to wait still doesn't, though its parent could now go in time" {
  var schedule = Schedule.new(no_spare)
  schedule.register(item("root", 100, 104))
  schedule.register(child("middle", "root", 0, 300))
  schedule.register(child("ca", "middle", 0, 200))
  schedule.register(child("leaf", "ca", 0, 48))
  [root, leaf] = schedule.release(hour(101)) else panic("both are due")
  schedule.report_success(root)
  schedule.report_failure(leaf)
  restart(edit schedule)
  schedule.register(child("twin", "ca", 0, 48))
  expect schedule.status("leaf") == :waiting and schedule.status("twin") == :waiting_for_parent
}

test "the running list is the same after a restart" {
  var schedule = Schedule.new(no_spare)
  for (id, expires) in [("x", 49), ("y", 48), ("z", 48), ("w", 49)] {
    schedule.register(item(id, 0, expires))
  }

  for at in [45, 46] { _ = schedule.release(hour(at)) }
  running = schedule.running()
  expect ids(running.map(each => each.attempt)) == "y z x w"
  expect running.map(each => each.slot_starts) == [45, 45, 46, 46].map(hour)
  restart(edit schedule)
  expect schedule.running() == running
}

test "a text that's cut short, added to or changed is refused" {
  var schedule = ca_and_leaf()
  _ = release_one(edit schedule, 42)
  text = schedule.save()
  others = List.filled_by(128, code => Char(u8(code))) + ['é', '€', '😀']
  for at in 0..text.size {
    expect Schedule.restore(text[..at]) fails :damaged
    for other in others {
      changed = "{text[..at]}{other}{text[at + 1..]}"
      if changed != text { expect Schedule.restore(changed) fails :damaged }
    }
  }

  for bad in [text + text, text + "\n", " " + text, "hello"] {
    expect Schedule.restore(bad) fails :damaged
  }
}

test "an empty schedule restores" {
  var schedule = Schedule.new(no_spare)
  restart(edit schedule)
  expect schedule.plan(hour(0)).bookings.is_empty()
}

fn restart_with_id(id: Text) {
  var schedule = Schedule.new(no_spare)
  schedule.register(item(id, 0, 48))
  schedule.register(child("{id}'s child", id, 0, 48))
  restart(edit schedule)
  expect schedule.status("{id}'s child") == :waiting_for_parent
  attempt = release_one(edit schedule, 42)
  expect attempt.id == id
  schedule.report_success(attempt)
  restart(edit schedule)
  expect schedule.status(id) == :renewed
}

test "awkward ids survive a restart" {
  restart_with_id(each("", "a\nb", "a\r\n", "\"", "\\", "é", "\u{0}", "\u{feff}", "\u{10ffff}"))
}

test "any id survives a restart" (id: Text) { restart_with_id(id) }

test "the most extreme times and settings survive a restart" {
  first = Moment.epoch() - 1h * Int.max_value()
  last = Moment.epoch() + 1h * Int.max_value()
  var schedule = Schedule.new(Policy {
    slot_length: each(1us, 7h, last - first),
    capacity: each(1, Int.max_value()),
    retries: 65_535,
    retry_gap: 65_535,
    spare_percent: 99,
  })

  schedule.register(Item { id: "always", earliest: first, expires: last })
  schedule.register(Item { id: "past", earliest: first, expires: first, parent: "always" })
  schedule.register(Item { id: "future", earliest: last, expires: last, parent: "past" })
  schedule.register(Item { id: "last", earliest: last, expires: last, retries: 0 })
  schedule.set_capacity(each(first, last), each(0, 1 << 56))
  for now in [first, hour(0), last, last] {
    if schedule.release(now).first() is some(attempt) { schedule.report_failure(attempt) }
    before = (schedule.plan(now), schedule.running())
    restart(edit schedule)
    expect (schedule.plan(now), schedule.running()) == before
    schedule.forget_slots_before(now)
  }
}

test "the text holds nothing for a removed item or a forgotten slot" {
  var schedule = Schedule.new(no_spare)
  gone = List.filled_by(1000, n => "gone {n}")
  for id in gone { schedule.register(item(id, 0, 200)) }
  for at in 0..100 { schedule.set_capacity(hour(at), at % 2 * 3) }
  for at in 100..150 {
    for attempt in schedule.release(hour(at)) { schedule.report_success(attempt) }
  }

  schedule.remove(gone)
  schedule.forget_slots_before(hour(150))
  text = schedule.save()
  expect not text.contains("gone") and text.size < Schedule.new(no_spare).save().size + 30
}

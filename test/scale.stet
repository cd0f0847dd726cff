// Plans, releases, saves, restores and changes large schedules of several shapes, and prints how
// long each took, with every slot open and with a year of closed nights and weekends. Then it times
// a crowd of retries, and registering under a long chain. The number of items is the first
// argument, and is 100,000 by default.

import renewals { Item, Policy, Schedule }

type Shape = crowd | scattered | overloaded | nearly_full | one_parent | chain

fn hour(n: Int) -> Moment { Moment.epoch() + 1h * n }

fn item(shape: Shape, n: Int, count: Int, closed_hours: Int) -> Item {
  plain = Item { id: "item {n}", earliest: hour(0), expires: hour(count) }
  match shape {
    :crowd => plain
    :scattered => Item {
      ..plain,
      earliest: hour(n * 7919 % 500),
      expires: hour(1000 + n * 104_729 % count),
    }
    :overloaded => Item { ..plain, expires: hour(12) }
    // Half have expired, and they share a single free slot's places with the other half.
    :nearly_full => if n % 2 == 0 {
      Item { ..plain, earliest: hour(-9), expires: hour(0) }
    } else {
      Item { ..plain, expires: hour(count / 10 + 3 + closed_hours) }
    }
    :one_parent => if n == 0 { plain } else { Item { ..plain, parent: "item 0" } }
    :chain => if n == 0 {
      plain
    } else {
      Item { ..plain, parent: "item {n - 1}", expires: hour(3 * count + closed_hours) }
    }
  }
}

// Returns the hours of the year before `end`, apart from eight on each of five days a week.
fn nights_and_weekends(end: Int) -> List<Int> {
  hours = List.filled_by(8760, i => end - 8760 + i)
  hours.filter(at => at.floor_mod(24) >= 8 or at.floor_mod(168) >= 120)
}

fn time_schedule(shape: Shape, count: Int, has_office_hours: Bool) {
  var schedule = Schedule.new(Policy { slot_length: 1h, capacity: 10 })
  year_end = if shape is :crowd | :one_parent { count } else { 8760 }
  closed = if has_office_hours { nights_and_weekends(year_end) } else { [] }
  for at in closed { schedule.set_capacity(hour(at), 0) }
  for n in 0..count { schedule.register(item(shape, n, count, closed.size)) }

  started = Clock.monotonic()
  plan = schedule.plan(hour(0))
  planned = Clock.monotonic()
  attempts = schedule.release(plan.bookings[0].starts)
  released = Clock.monotonic()

  // Ten slots of ten leave the overloaded crowd its margin, or six if it closes at hour 8.
  protected = match shape {
    :overloaded => if has_office_hours { 60 } else { 100 }
    :nearly_full => count / 2
    :crowd | :scattered | :one_parent | :chain => count
  }

  if plan.bookings.size != count or plan.at_risk.size != count - protected or attempts.is_empty() {
    panic("{shape} has the wrong plan")
  }

  name = if has_office_hours { "{shape} in office hours" } else { "{shape}" }
  Console.print(
    "{name}: plan {(planned - started).ms()} ms, release {(released - planned).ms()} ms"
  )

  now = plan.bookings[0].starts
  restored = time_restart(schedule)
  if restored.plan(now) != schedule.plan(now) or restored.running().size != attempts.size {
    panic("{shape} has changed in a restart")
  }

  time_changes(edit schedule, count, now, past: if shape == :scattered { 499 } else { 0 })
}

// Expires every item at hour `past`, which ends every wait. Then it extends them all, and then one.
fn time_changes(edit schedule: Schedule, count: Int, now: Moment, past: Int) {
  ids = List.filled_by(count, n => "item {n}")
  running = schedule.running()
  var times = List<Text>()
  for (size, expires) in [(count, past), (count, 5 * count + 9000), (1, 6 * count + 9000)] {
    started = Clock.monotonic()
    schedule.change_expiry(ids[..size], hour(expires))
    times.push("{size} in {(Clock.monotonic() - started).ms()} ms")
    at_risk = if expires == past { count } else { 0 }
    if schedule.plan(now).at_risk.size != at_risk or schedule.running() != running {
      panic("a change of expiry has led to the wrong plan")
    }
  }

  Console.print("  change {times.join(", ")}")
}

fn time_restart(schedule: Schedule) -> Schedule {
  started = Clock.monotonic()
  text = schedule.save()
  saved = Clock.monotonic()
  restored = Schedule.restore(text)
  times = "save {(saved - started).ms()} ms, restore {(Clock.monotonic() - saved).ms()} ms"
  Console.print("  {times}, {text.size / 1_000_000} MB")
  if restored.save() != text { panic("the restored schedule saves another text") }
  restored
}

// Half the items have failed and been extended. The rest have expired, and half of those wait for
// one of the retries.
fn time_retries(count: Int) {
  var schedule = Schedule.new(Policy { slot_length: 1h, capacity: 10 })
  expired = Item { id: "", earliest: hour(-9), expires: hour(0) }
  retries = List.filled_by(count / 2, n => "retry {n}")
  for id in retries { schedule.register(Item { ..expired, id }) }
  schedule.set_capacity(hour(-1), retries.size)
  for attempt in schedule.release(hour(-1)) { schedule.report_failure(attempt) }
  schedule.change_expiry(retries, hour(count))
  for n in 0..count / 4 {
    schedule.register(Item { ..expired, id: "free {n}" })
    schedule.register(Item { ..expired, id: "held {n}", parent: retries[n * 7919 % retries.size] })
  }

  started = Clock.monotonic()
  plan = schedule.plan(hour(0))
  Console.print("retries: plan {(Clock.monotonic() - started).ms()} ms")
  if not plan.bookings[..count / 4].all(booking => booking.id.starts_with("free")) {
    panic("an expired item waits behind a retry")
  }
}

// Registers a chain, and as many children under its last link. Whether each of those waits depends
// on the top of the chain, which is renewed halfway through. The chain is restored before the
// children come, so they're only quick if its shortcuts were found again.
fn time_registering(count: Int) {
  var schedule = Schedule.new(Policy { slot_length: 1h, capacity: 10, retries: 0 })
  started = Clock.monotonic()
  schedule.register(Item { id: "link 0", earliest: hour(count), expires: hour(count + 1) })
  link = Item { id: "", earliest: hour(0), expires: hour(3 * count) }
  for n in 1..count {
    schedule.register(Item { ..link, id: "link {n}", parent: "link {n - 1}" })
  }

  linked = Clock.monotonic()
  schedule = time_restart(schedule)
  restarted = Clock.monotonic()
  leaf = Item { ..link, expires: hour(2 * count), parent: "link {count - 1}" }
  for n in 0..count {
    if n == count / 2 {
      for attempt in schedule.release(hour(count)) { schedule.report_success(attempt) }
    }

    schedule.register(Item { ..leaf, id: "leaf {n}" })
    if (schedule.status("leaf {n}") == :waiting) != (n < count / 2) {
      panic("leaf {n} has the wrong status")
    }
  }

  taken = (linked - started) + (Clock.monotonic() - restarted)
  Console.print("registering under a chain: {taken.ms()} ms")
}

fn main() {
  count = if Env.args() is [argument] {
    argument.to_int() else panic("give a number")
  } else {
    100_000
  }

  for shape in Shape.all {
    for has_office_hours in [false, true] { time_schedule(shape, count, has_office_hours) }
  }

  time_retries(count)
  time_registering(count)
}

// Plans should come true. One with nothing at risk stays that way, and in a shortage, the items
// that expire are the ones that the plans warned about.

import renewals { Item, Schedule }
import ./helpers {
  booked, child, hour, hourly, ids, item, missing, register_batch, release_one, restart,
}
import ./worlds { Thing, World, crowded_world, random_world, variants }

// Follows a plan slot by slot, with every attempt succeeding. Returns false if it began at risk.
fn follow_safe_plan(world: World) -> Bool {
  var schedule = world.schedule(), renewed = 0
  if not schedule.plan(hour(0)).at_risk.is_empty() { return false }
  for at in 0..24 {
    for attempt in schedule.release(hour(at)) {
      expect schedule.plan(hour(at)).at_risk.is_empty()
      schedule.report_success(attempt)
      renewed += 1
    }

    expect schedule.plan(hour(at + 1)).at_risk.is_empty()
  }

  expect renewed == world.things.size
  true
}

test "a safe plan stays safe for as long as its attempts succeed" {
  // In these worlds, planning afresh in each slot would lose the safe plan.
  for seed in [2037, 2485, 3076, 13120, 15576] {
    expect follow_safe_plan(random_world(seed, 8, 12, has_parents: true))
  }

  for seed in 0..1000 {
    for world in variants(seed, 8, 12, has_parents: true) { _ = follow_safe_plan(world) }
  }

  for seed in 0..30 { _ = follow_safe_plan(crowded_world(seed)) }
}

// Releases every hour before `end`, with every attempt succeeding. Returns the ids of the items
// that were renewed too late, sorted.
fn renewed_late(edit schedule: Schedule, end: Int, restarts: Bool) -> List<Text> {
  var late = List<Text>()
  for at in 0..end {
    if restarts { restart(edit schedule) }
    attempts = schedule.release(hour(at))
    if attempts.is_empty() { continue }
    expired = schedule.plan(hour(at)).at_risk.filter(warning => warning.risk == :expired)
    for attempt in attempts {
      if expired.any(warning => warning.id == attempt.id) { late.push(attempt.id) }
      schedule.report_success(attempt)
    }
  }

  late.sorted()
}

fn check_first_warning(edit schedule: Schedule, restarts: Bool) {
  warned = missing(schedule.plan(hour(0)))
  expect warned.size == 100
  expect renewed_late(edit schedule, 1010, restarts) == warned
  expect schedule.plan(hour(1010)).bookings.is_empty()
}

test "the batch that was warned about still gives way once its parent is renewed" {
  set_time_limit(120s)
  var schedule = hourly(100)
  schedule.register(item("ca", 1000, 8760))
  register_batch(edit schedule, 400, child("leaf", "ca", 1000, 1006))
  register_batch(edit schedule, 299, item("web", 1000, 1006))
  check_first_warning(edit schedule, restarts: each(false, true))
}

test "the batch that was warned about still gives way once its margin is gone" {
  set_time_limit(120s)
  var schedule = hourly(100)
  register_batch(edit schedule, 300, Item { ..item("daring", 1000, 1003), retries: 0 })
  register_batch(edit schedule, 200, item("usual", 1000, 1004))
  check_first_warning(edit schedule, restarts: each(false, true))
}

// Who will have expired in the end, going by the latest plan, and who has been renewed too late.
type Forecast { expiring: List<Text>, late: List<Text> = [] }

fn Forecast.update(edit self, schedule: Schedule, at: Int) {
  expiring = @late + missing(schedule.plan(hour(at)))
  expect expiring.all(id => @expiring.has(id)) or expiring.size < @expiring.size
  @expiring = expiring
}

// Releases all that each plan books in its slot, with every attempt succeeding, and checks the plan
// after every call. Returns how many things expired.
fn follow_plans(world: World) -> Int {
  var schedule = world.schedule(), at = 0
  var forecast = Forecast { expiring: missing(schedule.plan(hour(0))) }
  while not schedule.plan(hour(at)).bookings.is_empty() {
    attempts = schedule.release(hour(at))
    forecast.update(schedule, at)
    for attempt in attempts {
      schedule.report_success(attempt)
      if at >= world.things[attempt.renewal].expires { forecast.late.push(attempt.id) }
      forecast.update(schedule, at)
    }

    if attempts.is_empty() {
      at += 1
      forecast.update(schedule, at)
    }
  }

  forecast.late.size
}

test "an item that's booked in time isn't later left to expire, unless fewer then expire in all" {
  var shortages = 0
  for seed in 0..600 {
    for world in variants(seed, 14, 5, has_parents: seed % 4 > 0) {
      shortages += Int(follow_plans(world) > 0)
    }
  }

  expect shortages > 500
}

test "a plan that's made while a parent is running promises no more than the next slot's will" {
  things = [
    Thing { earliest: 0, expires: 8, retries: 2, parent: none },
    Thing { earliest: 1, expires: 4, retries: 2, parent: none },
    Thing { earliest: 0, expires: 10, retries: 0, parent: none },
    Thing { earliest: 0, expires: 3, retries: 1, parent: 2 },
    Thing { earliest: 4, expires: 8, retries: 0, parent: 0 },
    Thing { earliest: 0, expires: 9, retries: 0, parent: none },
    Thing { earliest: 0, expires: 4, retries: 1, parent: none },
    Thing { earliest: 0, expires: 6, retries: 3, parent: 4 },
    Thing { earliest: 1, expires: 7, retries: 2, parent: none },
  ]

  _ = follow_plans(World { capacity: 1, things, gap: 2, closed: [1, 7, 8] })
}

test "a plan that's made once a parent succeeds counts on another release in that slot" {
  var schedule = hourly(2)
  schedule.register(item("ca", 0, 8760))
  for id in ["x", "y", "z"] { schedule.register(child(id, "ca", 0, 2)) }
  expect booked(schedule.plan(hour(0))) == "ca@0 x@1 y@1 z@2"
  schedule.report_success(release_one(edit schedule, 0))
  expect booked(schedule.plan(hour(0))) == "x@0 z@1 y@1"

  (at, first, second) = each((0, "x", "y z"), (1, "x y", "z"))
  expect ids(schedule.release(hour(at))) == first
  expect ids(schedule.release(hour(at + 1))) == second
}

test "an item that's new, has failed or is cut short doesn't give way to those that expire later" {
  var schedule = hourly(1)
  for id in ["x", "y"] { schedule.register(Item { ..item(id, 5, 7), retries: 0 }) }
  story = each("new", "failed", "cut short")
  if story == "failed" { schedule.register(Item { ..item("a", 4, 6), retries: 1 }) }
  if story == "cut short" { schedule.register(Item { ..item("a", 5, 100), retries: 0 }) }
  for attempt in schedule.release(hour(4)) { schedule.report_failure(attempt) }
  if story == "new" { schedule.register(Item { ..item("a", 5, 6), retries: 0 }) }
  schedule.change_expiry(["a"], hour(6))
  expect missing(schedule.plan(hour(5))) == ["y"]
}

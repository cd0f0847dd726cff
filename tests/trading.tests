// An item that can no longer be renewed in time goes before a retry that has time in hand.

import random
import renewals { Plan, Schedule }
import ./helpers { booked, child, hour, hourly, item, release_one, tried, warned }
import ./worlds { Thing, World, index_of, variants }

// These items have failed an hour apart, the last at hour 45, and have then been given this expiry.
fn with_retries(ids: [Text], expires: Int) -> Schedule {
  var schedule = hourly(1)
  for position, id in ids {
    at = 46 - ids.size + position
    schedule.register(item(id, 0, at + 3))
    schedule.report_failure(release_one(edit schedule, at))
    schedule.change_expiry([id], hour(expires))
  }

  schedule
}

test "an expired item goes before a retry, unless that needs the slot for its whole margin" {
  (expires, bookings) = each((8760, "b@46 a@47"), (50, "b@46 a@47"), (49, "a@46 b@47"))
  var schedule = with_retries(["a"], expires)
  schedule.register(item("b", 0, 46))
  plan = schedule.plan(hour(46))
  expect booked(plan) == bookings and warned(plan) == "b:expired!"
}

test "so does the parent that it waits for" {
  var schedule = with_retries(["a"], expires: 8760)
  schedule.register(item("ca", 0, 9000))
  schedule.register(child("b", "ca", 0, 46))
  expect booked(schedule.plan(hour(46))) == "ca@46 b@47 a@48"
  expect tried(edit schedule, 46, 48, failing: ["a"]) == "ca b a"
}

test "the expired items keep their order, and so do the retries" {
  var schedule = with_retries(["a", "b", "c"], expires: 8760)
  for id in ["x", "y"] { schedule.register(item(id, 0, 46)) }
  expect booked(schedule.plan(hour(46))) == "x@46 y@47 a@48 b@49 c@50"
}

test "a retry gives way even if it has an expired child of its own" {
  var schedule = with_retries(["a"], expires: 8760)
  schedule.register(child("leaf", "a", 0, 45))
  schedule.register(item("b", 0, 46))
  expect booked(schedule.plan(hour(46))) == "b@46 a@47 leaf@48"
}

test "failing parents of expired items take turns, ahead of another retry" {
  var schedule = with_retries(["a", "p", "q"], expires: 8760)
  schedule.change_expiry(["q"], hour(9000))
  for id in ["p", "q"] { schedule.register(child("under {id}", id, 0, 46)) }
  expect tried(edit schedule, 46, 50, failing: ["p", "q"]) == "p q p q p"
}

test "a parent doesn't pass a retry for a child that can't go for weeks" {
  var schedule = with_retries(["a"], expires: 8760)
  schedule.register(item("ca", 0, 9000))
  schedule.register(child("b", "ca", 1000, 1000))
  expect booked(schedule.plan(hour(46))) == "a@46 ca@997 b@1000"
}

test "a retry keeps its slot if a child that's safe needs it to" {
  var schedule = with_retries(["a"], expires: 8760)
  schedule.register(child("leaf", "a", 0, 51))
  schedule.register(item("b", 0, 46))
  plan = schedule.plan(hour(46))
  expect booked(plan) == "a@46 b@47 leaf@48" and warned(plan) == "b:expired!"
}

test "a retry that's already at risk doesn't give way" {
  var schedule = with_retries(["a"], expires: 48)
  schedule.register(item("b", 0, 46))
  plan = schedule.plan(hour(46))
  expect booked(plan) == "a@46 b@47" and warned(plan) == "b:expired! a:failed"
}

test "an expired item that keeps failing holds up a retry and its child while time is in hand" {
  var schedule = with_retries(["a"], expires: 60)
  schedule.register(child("leaf", "a", 0, 45))
  schedule.register(item("b", 0, 46))
  expect tried(edit schedule, 46, 58, failing: ["b"]) == "b b b b b b b b b b a leaf b"
}

// Whether a retry could go in this slot with its whole margin, and with room for its retries before
// each child that waits for it.
fn could_move(
  world: World,
  schedule: Schedule,
  plan: Plan,
  index: Int,
  failures: Int,
  slot: Int,
) -> Bool {
  thing = world.things[index]
  done = world.last_retry(Thing { ..thing, retries: max(thing.retries - failures, 0) }, slot)
  world.last_retry(thing, slot) < thing.expires and plan.bookings.all(booking => {
    is_waiting = world.things[index_of(booking.id)].parent == index
      and schedule.status(booking.id) == :waiting_for_parent
    not is_waiting or booking.slot > done
  })
}

// Whether a thing has expired, or one that has is waiting for nothing but it and those in between.
fn is_overdue(world: World, schedule: Schedule, index: Int, now: Int) -> Bool {
  world.things[index].expires <= now or any other, thing in world.things {
    thing.parent == index
      and thing.earliest <= now
      and schedule.status("{other}") == :waiting_for_parent
      and is_overdue(world, schedule, other, now)
  }
}

// `failed_in` has the slots in which each thing has failed. Returns how many retries that could
// have gone now are booked after an overdue thing that does.
fn check_trades(world: World, schedule: Schedule, failed_in: [List<Int>], now: Int) -> Int {
  plan = schedule.plan(hour(now))
  ready = List.filled_by(world.things.size, index => {
    max(
      world.things[index].earliest,
      failed_in[index].last().map(slot => slot + world.gap) else now,
    )
  })

  var passed = 0
  for booking in plan.bookings {
    index = index_of(booking.id)
    if schedule.status(booking.id) != :waiting or not is_overdue(world, schedule, index, now) {
      continue
    }

    for retry in plan.bookings {
      other = index_of(retry.id)
      if failed_in[other].is_empty() { continue }

      // Two parents of expired things take turns.
      if world.things[index].expires > now and world.things.any(thing => thing.parent == other) {
        continue
      }

      if ready[index] <= retry.slot < booking.slot {
        expect not could_move(world, schedule, plan, other, failed_in[other].size, booking.slot)
      }

      passed += Int(
        ready[other] <= now
          and booking.slot == now
          and now < retry.slot < world.things[other].expires
      )
    }
  }

  passed
}

test "an expired item never waits behind a retry that could trade slots with it and stay safe" {
  var passed = 0
  for seed in 0..300 {
    for drawn in variants(seed, 14, 4, has_parents: seed % 2 == 0) {
      var world = copy drawn, schedule = drawn.schedule(), rng = random.new(seed)
      var failed_in = List.filled(world.things.size, List<Int>())
      for now in 0..16 {
        passed += check_trades(world, schedule, failed_in, now)
        for attempt in schedule.release(hour(now)) {
          if rng.below(5) == 0 {
            schedule.report_success(attempt)
            continue
          }

          schedule.report_failure(attempt)
          failed_in[attempt.renewal].push(now)
          if rng.below(3) == 0 {
            world.things[attempt.renewal].expires = now + rng.below(20)
            schedule.change_expiry([attempt.id], hour(world.things[attempt.renewal].expires))
          }
        }
      }
    }
  }

  expect passed > 1000
}

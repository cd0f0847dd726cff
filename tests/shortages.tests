// A shortage shouldn't take margins from items that are over before it.

import random
import renewals { Item }
import ./helpers { booked, hour, hourly, item, missing, register_batch, slots_by_id, warned }
import ./worlds { Thing, World, variants }

test "an item doesn't lose its margin to a shortage that's weeks away" {
  var schedule = hourly(1)
  schedule.register(item("safe", 0, 3))
  schedule.register(item("short", 0, 2))
  expect booked(schedule.plan(hour(0))) == "safe@0 short@1"

  // One of these has to give up its margin, so that the other two don't expire.
  for id in ["x", "y"] { schedule.register(item(id, 1000, 1002)) }
  schedule.register(item("z", 1000, 1003))
  plan = schedule.plan(hour(0))
  expect booked(plan) == "safe@0 short@1 x@1000 y@1001 z@1002"
  expect warned(plan) == "short:too_little_time x:too_little_time y:too_little_time z:no_capacity"
}

test "a crowd that's packed differently for margins and expiries doesn't carry a shortage forward" {
  var schedule = hourly(2)
  schedule.register(item("a", 1, 5))
  schedule.register(Item { ..item("b", 1, 2), retries: 0 })
  schedule.register(Item { ..item("c", 0, 3), retries: 1 })
  schedule.register(Item { ..item("d", 1, 6), retries: 4 })

  // With the earlier expiry, the crowd fills every slot from today until the shortage.
  expires = each(8760, 508)
  register_batch(edit schedule, 1000, item("f", 0, expires))
  schedule.register(Item { ..item("odd", 0, expires - 1), retries: 0 })
  register_batch(edit schedule, 4, item("x", 500, 502))
  register_batch(edit schedule, 2, item("z", 500, 503))
  plan = schedule.plan(hour(0))
  slots = slots_by_id(plan)
  expect ["c", "b", "d", "a"].map(id => slots[id]) == [0, 1, 1, 2]
  expect plan.at_risk.map(warning => warning.id).join(" ") == "x0 x1 x2 x3 z0 z1"
  expect missing(plan).is_empty()
}

// Adds more things than fit from `earliest` to hour 60, and one that has to give up its margin for
// them. A small world is over long before that.
fn World.with_later_shortage(self, earliest: Int) -> World {
  crowd = Thing { earliest, expires: 60, retries: 0, parent: none }
  careful = Thing { earliest: 58, expires: 70, retries: 11 / @gap, parent: none }
  World { ..self, things: @things + List.filled((60 - earliest) * @capacity, crowd) + [careful] }
}

fn World.count_at_risk_before(self, expiry: Int) -> Int {
  @schedule().plan(hour(0)).at_risk.count(warning => warning.expires < hour(expiry))
}

test "a later shortage puts no more items at risk before it" {
  for seed in 0..1500 {
    for world in variants(seed, 8, 6, has_parents: seed % 2 == 0) {
      expect world.with_later_shortage(58).count_at_risk_before(58)
        <= world.count_at_risk_before(58)
    }
  }
}

test "a later shortage leaves safe items safe, even if its crowd may go among them" {
  for seed in 0..500 {
    for world in variants(seed, 8, 6, has_parents: false) {
      if world.count_at_risk_before(58) > 0 { continue }
      expect world.with_later_shortage(0).count_at_risk_before(58) == 0
    }
  }
}

// Adds a crowd with mixed retries, which may go at any time until about hour `end`.
fn with_crowd(world: World, seed: Int, end: Int) -> World {
  var rng = random.new(seed)
  crowd = List.filled_by(60 * world.capacity, _ => {
    Thing { earliest: 0, expires: end + rng.below(3), retries: rng.below(4), parent: none }
  })

  World { ..world, things: world.things + crowd }
}

test "a later shortage leaves safe items safe, whatever crowd spans the time between them" {
  set_time_limit(120s)
  var safe_worlds = 0
  for seed in 0..1500 {
    for drawn in variants(seed, 8, 6, has_parents: seed % 2 == 0) {
      if drawn.count_at_risk_before(58) > 0 { continue }
      for end in [80, 8760] {
        expect with_crowd(drawn, seed, end).with_later_shortage(58).count_at_risk_before(58) == 0
      }

      safe_worlds += 1
    }
  }

  expect safe_worlds > 1000
}

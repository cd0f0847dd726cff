// A shortage shouldn't take margins from items that are over before it.

import random
import renewals { Item }
import ./best { Thing, World, variants }
import ./helpers { hour, hourly, item, missing, register_batch }

test "a crowd that's packed differently for margins and expiries doesn't carry a shortage forward" {
  var schedule = hourly(2)
  schedule.register(item("a", 1, 5))
  schedule.register(Item { ..item("b", 1, 2), retries: 0 })
  schedule.register(Item { ..item("c", 0, 3), retries: 1 })
  schedule.register(Item { ..item("d", 1, 6), retries: 4 })

  // With the earlier expiry, the crowd fills every slot from today until the shortage.
  expires = each(8760, 508)
  register_batch(edit schedule, 1000, item("f", 0, expires))
  schedule.register(Item { ..item("odd", 0, expires - 1), retries: 0 })
  register_batch(edit schedule, 4, item("x", 500, 502))
  register_batch(edit schedule, 2, item("z", 500, 503))
  plan = schedule.plan(hour(0))
  slots = Map.of(plan.bookings, booking => (booking.id, booking.slot))
  expect ["c", "b", "d", "a"].map(id => slots[id]) == [0, 1, 1, 2]
  expect plan.at_risk.map(warning => warning.id).join(" ") == "x0 x1 x2 x3 z0 z1"
  expect missing(plan).is_empty()
}

// Adds a crowd with mixed retries, which may go at any time until about hour `end`.
fn with_crowd(world: World, seed: Int, end: Int) -> World {
  var rng = random.new(seed)
  crowd = List.filled_by(60 * world.capacity, _ => {
    Thing { earliest: 0, expires: end + rng.below(3), retries: rng.below(4), parent: none }
  })

  World { ..world, things: world.things + crowd }
}

test "a later shortage leaves safe items safe, whatever crowd spans the time between them" {
  set_time_limit(120s)
  var safe_worlds = 0
  for seed in 0..1500 {
    for drawn in variants(seed, 8, 6, has_parents: seed % 2 == 0) {
      if drawn.count_at_risk_before(58) > 0 { continue }
      for end in [80, 8760] {
        expect with_crowd(drawn, seed, end).with_later_shortage(58).count_at_risk_before(58) == 0
      }

      safe_worlds += 1
    }
  }

  expect safe_worlds > 1000
}

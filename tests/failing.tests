// Some renewals never succeed, as when a card has been canceled. They're retried for ever, but they
// mustn't keep the others from being tried.

import random
import renewals { Item }
import ./helpers { booked, hour, hourly, item, release_one, tried, warned }
import ./worlds { Thing, World, index_of, random_world }

test "an expired item that keeps failing doesn't hold up another" {
  var schedule = hourly(1)
  schedule.register(item("broken", -9, -1))
  schedule.register(item("good", -9, 0))
  expect tried(edit schedule, 0, 3, failing: ["broken"]) == "broken good broken broken"
}

test "an item that keeps failing doesn't take every slot from one that's just as urgent" {
  var schedule = hourly(1)
  for id in ["broken", "good"] { schedule.register(Item { ..item(id, 0, 4), retries: 4 }) }
  expect tried(edit schedule, 0, 3, failing: ["broken"]) == "broken good broken broken"
}

test "a retry is planned by the retries that it has left, but warned about by its whole margin" {
  var schedule = hourly(1)
  schedule.register(item("a", 0, 48))
  schedule.register(item("b", 0, 51))
  for at in [45, 46] { schedule.report_failure(release_one(edit schedule, at)) }
  schedule.change_expiry(["a"], hour(50))
  plan = schedule.plan(hour(47))
  expect booked(plan) == "b@47 a@48" and warned(plan) == "a:failed"
}

// Releases each slot before `end`, and returns the indexes of the things that were renewed.
fn renewed_by(world: World, end: Int, is_broken: [Bool]) -> List<Int> {
  var schedule = world.schedule(), renewed = List<Int>()
  for at in 0..end {
    for attempt in schedule.release(hour(at)) {
      index = index_of(attempt.id)
      if is_broken[index] {
        schedule.report_failure(attempt)
      } else {
        schedule.report_success(attempt)
        renewed.push(index)
      }
    }
  }

  renewed.sorted()
}

fn break_some(seed: Int, count: Int) -> List<Bool> {
  var rng = random.new(-1 - seed)
  List.filled_by(count, _ => rng.below(2) == 0)
}

// Returns the indexes of the things that aren't broken, and don't wait for one that is.
fn renewable(world: World, is_broken: [Bool]) -> List<Int> {
  var indexes = List<Int>()
  for index, thing in world.things {
    is_stuck = world.awaited(thing) is some(parent) and not indexes.has(parent)
    if not is_broken[index] and not is_stuck { indexes.push(index) }
  }

  indexes
}

test "whatever keeps failing, everything else is renewed in the end" {
  for seed in 0..400 {
    world = random_world(seed, 8, 4, has_parents: seed % 2 == 0)
    is_broken = break_some(seed, world.things.size)

    // They've all expired by hour 8, and then each has a turn within a slot for each thing.
    end = 8 + world.things.size * (1 + world.things.size / 2)
    expect renewed_by(world, end, is_broken) == renewable(world, is_broken)
  }
}

test "in a crowd with no time for retries, each member is tried in time if there's a place for it" {
  for seed in 0..400 {
    var rng = random.new(seed)
    capacity = 1 + rng.below(3)
    expires = 1 + rng.below(6)
    thing = Thing { earliest: 0, expires, retries: if seed % 2 == 0 { 0 } else { 6 }, parent: none }
    world = World { capacity, things: List.filled(1 + rng.below(capacity * expires), thing) }
    is_broken = break_some(seed, world.things.size)
    expect renewed_by(world, expires, is_broken) == renewable(world, is_broken)
  }
}

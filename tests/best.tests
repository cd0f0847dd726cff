// Compares plans for small worlds with a search of every way to place their items.

import random
import renewals { Item, Policy, Schedule }
import ./helpers { hour }

// An item, in hours. A parent is the index of an earlier one.
pub data Thing { earliest: Int, expires: Int, retries: Int, parent: Int? }
pub data World { capacity: Int, things: List<Thing>, gap: Int = 1, closed: List<Int> = [] }

pub fn random_world(seed: Int, most: Int, hours: Int, has_parents: Bool) -> World {
  var rng = random.new(seed)
  things = List.filled_by(1 + rng.below(most), index => {
    earliest = rng.below(hours)
    parent = if has_parents and index > 0 and rng.below(2) == 0 { rng.below(index) } else { none }
    Thing { earliest, expires: earliest + 1 + rng.below(hours), retries: rng.below(3), parent }
  })

  World { capacity: 1 + rng.below(2), things }
}

// Returns a random world as it is, and again with some slots closed and perhaps a longer gap.
fn open_and_closed(seed: Int, most: Int, hours: Int, has_parents: Bool) -> List<World> {
  world = random_world(seed, most, hours, has_parents)
  var rng = random.new(-1 - seed), closed = List<Int>()
  for slot in 0..2 * hours {
    if rng.below(4) == 0 { closed.push(slot) }
  }

  [world, World { ..world, gap: 1 + rng.below(2), closed }]
}

fn World.capacity_of(self, slot: Int) -> Int {
  if @closed.has(slot) { 0 } else { @capacity }
}

// Returns the slot of a thing's last retry, if its first attempt is in `slot`.
fn World.last_retry(self, thing: Thing, slot: Int) -> Int {
  var at = slot
  for _ in 0..thing.retries {
    at += @gap
    while @closed.has(at) { at += 1 }
  }

  at
}

pub fn World.schedule(self) -> Schedule {
  var schedule =
    Schedule.new(Policy { slot_length: 1h, capacity: @capacity, retry_gap: @gap, spare_percent: 0 })

  for slot in @closed { schedule.set_capacity(hour(slot), 0) }
  for index, thing in @things {
    schedule.register(Item {
      id: "{index}",
      earliest: hour(thing.earliest),
      expires: hour(thing.expires),
      parent: thing.parent.map(parent => "{parent}"),
      retries: thing.retries,
    })
  }

  schedule
}

// Whether the things after those in `slots` can be placed too, all with room for their retries.
pub fn World.can_protect(self, edit slots: List<Int>) -> Bool {
  thing = @things.get(slots.size) else return true
  var first = thing.earliest
  if thing.parent is some(parent) {
    first = max(first, @last_retry(@things[parent], slots[parent]) + 1)
  }

  for slot in first..thing.expires {
    if @last_retry(thing, slot) >= thing.expires { break }
    if slots.count(other => other == slot) == @capacity_of(slot) { continue }
    slots.push(slot)
    if @can_protect(edit slots) { return true }
    _ = slots.pop()
  }

  false
}

// Returns the most things from `index` on that can be renewed in time, beside those in `slots`.
fn World.most_in_time(self, index: Int, edit slots: List<Int>) -> Int {
  thing = @things.get(index) else return 0
  var most = @most_in_time(index + 1, edit slots)
  for slot in thing.earliest..thing.expires {
    if slots.count(other => other == slot) == @capacity_of(slot) { continue }
    slots.push(slot)
    most = max(most, 1 + @most_in_time(index + 1, edit slots))
    _ = slots.pop()
  }

  most
}

test "without parents, something is at risk only if no plan protects everything" {
  for seed in 0..2000 {
    for world in open_and_closed(seed, 6, 6, has_parents: false) {
      var slots = List<Int>()
      expect world.schedule().plan(hour(0)).at_risk.is_empty() == world.can_protect(edit slots)
    }
  }
}

test "without parents, no plan renews more items before they expire" {
  for seed in 0..2000 {
    for world in open_and_closed(seed, 6, 4, has_parents: false) {
      missed = world.schedule().plan(hour(0)).at_risk.count(warning => warning.misses_expiry)
      var slots = List<Int>()
      expect world.things.size - missed == world.most_in_time(0, edit slots)
    }
  }
}

// Checks that no renewal could move to a later slot. Returns false if the plan has any at risk.
fn check_lateness(world: World) -> Bool {
  plan = world.schedule().plan(hour(0))
  if not plan.at_risk.is_empty() { return false }

  slots = Map.of(plan.bookings, booking => (booking.id, booking.slot))
  for index, thing in world.things {
    var needed_by = thing.expires
    for other, child in world.things {
      if child.parent == index { needed_by = min(needed_by, slots["{other}"]) }
    }

    expect world.last_retry(thing, slots["{index}"]) < needed_by
    for later in slots["{index}"] + 1..needed_by {
      if world.last_retry(thing, later) >= needed_by { break }
      expect plan.bookings.count(booking => booking.slot == later) == world.capacity_of(later)
    }
  }

  true
}

test "when nothing is at risk, no renewal could move to a later slot and stay safe" {
  var safe_plans = [0, 0]
  for seed in 0..4000 {
    for kind, world in open_and_closed(seed, 8, 12, has_parents: true) {
      safe_plans[kind] += Int(check_lateness(world))
    }
  }

  expect safe_plans.all(count => count > 500)
}

// Follows a plan slot by slot, with every attempt succeeding. Returns false if it began at risk.
fn follow_safe_plan(world: World) -> Bool {
  var schedule = world.schedule(), renewed = 0
  if not schedule.plan(hour(0)).at_risk.is_empty() { return false }
  for at in 0..24 {
    for attempt in schedule.release(hour(at)) {
      expect schedule.plan(hour(at)).at_risk.is_empty()
      schedule.report_success(attempt)
      renewed += 1
    }

    expect schedule.plan(hour(at + 1)).at_risk.is_empty()
  }

  expect renewed == world.things.size
  true
}

test "a safe plan stays safe for as long as its attempts succeed" {
  // In these worlds, planning afresh in each slot would lose the safe plan.
  for seed in [2037, 2485, 3076, 13120, 15576] {
    expect follow_safe_plan(random_world(seed, 8, 12, has_parents: true))
  }

  for seed in 0..1000 {
    for world in open_and_closed(seed, 8, 12, has_parents: true) { _ = follow_safe_plan(world) }
  }
}

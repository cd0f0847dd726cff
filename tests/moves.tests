// Checks that no item in a plan would be better off if it alone moved to another slot.

import random
import renewals { Plan }
import ./helpers { hour, slots_by_id }
import ./worlds { Thing, World, crowded_world, variants }

fn World.unspared_capacity_of(self, slot: Int) -> Int {
  @capacity_of(slot) - @capacity_of(slot) * @spare_percent / 100
}

// Returns a thing's expiry, or the slot of the first child that waits for it if that's sooner.
fn World.needed_by(self, index: Int, slots: Map<Text, Int>) -> Int {
  var needed_by = @things[index].expires
  for other, child in @things {
    if @awaited(child) == index { needed_by = min(needed_by, slots["{other}"]) }
  }

  needed_by
}

// Checks that only spare places are free in each later slot from which a thing's retries would
// still end before it's needed.
fn World.check_later_places(self, index: Int, plan: Plan, slots: Map<Text, Int>) {
  needed_by = @needed_by(index, slots)
  for later in slots["{index}"] + 1..needed_by {
    if @last_retry(@things[index], later) >= needed_by { break }
    load = plan.bookings.count(booking => booking.slot == later)
    expect @unspared_capacity_of(later) <= load <= @capacity_of(later)
  }
}

// Checks that every renewal is safe, and that none could move to a later slot without taking a
// spare place. Returns false if the plan has any at risk.
fn check_lateness(world: World) -> Bool {
  plan = world.schedule().plan(hour(0))
  if not plan.at_risk.is_empty() { return false }

  slots = slots_by_id(plan)
  for index, thing in world.things {
    expect world.last_retry(thing, slots["{index}"]) < world.needed_by(index, slots)
    world.check_later_places(index, plan, slots)
  }

  true
}

test "when nothing is at risk, no renewal could move to a later slot and stay safe" {
  var safe_plans = [0, 0, 0, 0]
  for seed in 0..4000 {
    for kind, world in variants(seed, 8, 12, has_parents: true) {
      safe_plans[kind] += Int(check_lateness(world))
    }
  }

  expect safe_plans.all(count => count > 500)
  for seed in 0..300 { _ = check_lateness(crowded_world(seed)) }
}

test "whatever else is at risk, a safe item has no later place that's free before its children" {
  for seed in 0..3000 {
    for world in variants(seed, 12, 8, has_parents: seed % 2 == 0) {
      plan = world.schedule().plan(hour(0))
      slots = slots_by_id(plan)
      for index, thing in world.things {
        if plan.at_risk.any(warning => warning.id == "{index}") { continue }
        world.check_later_places(index, plan, slots)
      }
    }
  }
}

// Names each margin that these slots would lack, whether it's a thing's own or its parent's.
fn World.lost_margins(self, slots: [Int]) -> List<Text> {
  var lost = List<Text>()
  for index, thing in @things {
    if @last_retry(thing, slots[index]) >= thing.expires { lost.push("{index} before its expiry") }
    parent = @awaited(thing) else continue
    if @last_retry(@things[parent], slots[parent]) >= slots[index] {
      lost.push("{parent} before {index}")
    }
  }

  lost
}

// Returns a world whose things may all go early, with enough retries to crowd their children.
fn family_world(seed: Int) -> World {
  var rng = random.new(seed)
  things = List.filled_by(4 + rng.below(8), index => {
    parent = if index > 0 and rng.below(2) == 0 { rng.below(index) } else { none }
    Thing { earliest: rng.below(3), expires: 3 + rng.below(16), retries: rng.below(6), parent }
  })

  World { capacity: 1, things }
}

// Checks that no move to an earlier free place would regain a margin without losing another.
fn check_earlier_places(world: World) {
  booked = slots_by_id(world.schedule().plan(hour(0)))
  slots = List.filled_by(world.things.size, index => booked["{index}"])
  lost = world.lost_margins(slots)
  for index, thing in world.things {
    for earlier in thing.earliest..slots[index] {
      if slots.count(slot => slot == earlier) == world.capacity_of(earlier) { continue }
      if world.awaited(thing) is some(parent) and slots[parent] >= earlier { continue }
      var moved = copy slots
      moved[index] = earlier
      after = world.lost_margins(moved)
      expect after == lost or after.any(margin => not lost.has(margin))
    }
  }
}

test "no margin is lost for want of moving a renewal to an earlier place that's free" {
  for seed in 0..10_000 { check_earlier_places(family_world(seed)) }
  for seed in 0..1000 {
    for world in variants(seed, 12, 8, has_parents: true) { check_earlier_places(world) }
  }
}

// Returns how many bookings are in slots that have lost a spare place.
fn check_spare_places(world: World) -> Int {
  plan = world.schedule().plan(hour(0))
  if not plan.at_risk.is_empty() { return 0 }

  var loads = Map<Int, Int>(), squeezed = 0
  for booking in plan.bookings { loads.increment(booking.slot) }
  slots = slots_by_id(plan)
  for index, thing in world.things {
    slot = slots["{index}"]
    if loads[slot] <= world.unspared_capacity_of(slot) { continue }
    squeezed += 1
    for other in thing.earliest..thing.expires {
      if world.last_retry(thing, other) >= thing.expires { break }
      expect (loads.get(other) else 0) >= world.unspared_capacity_of(other)
    }
  }

  squeezed
}

test "without parents, a spare place is only taken for want of other room in time" {
  var in_small_worlds = 0, in_crowds = 0
  for seed in 0..2000 {
    for world in variants(seed, 8, 6, has_parents: false) {
      in_small_worlds += check_spare_places(world)
    }
  }

  for seed in 0..300 { in_crowds += check_spare_places(crowded_world(seed)) }
  expect in_small_worlds > 100 and in_crowds > 100
}

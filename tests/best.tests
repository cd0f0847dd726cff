// Compares plans for small worlds with a search of every way to place their items.

import random
import renewals { Plan }
import ./helpers { hour }
import ./worlds { Thing, World, crowded_world, random_world, variants }

fn World.unspared_capacity_of(self, slot: Int) -> Int {
  @capacity_of(slot) - @capacity_of(slot) * @spare_percent / 100
}

// Whether the things after those in `slots` can be placed too, all with room for their retries.
fn World.can_protect(self, edit slots: List<Int>) -> Bool {
  thing = @things.get(slots.size) else return true
  var first = thing.earliest
  if @awaited(thing) is some(parent) {
    first = max(first, @last_retry(@things[parent], slots[parent]) + 1)
  }

  for slot in first..thing.expires {
    if @last_retry(thing, slot) >= thing.expires { break }
    if slots.count(other => other == slot) == @capacity_of(slot) { continue }
    slots.push(slot)
    if @can_protect(edit slots) { return true }
    _ = slots.pop()
  }

  false
}

// Returns the most things from `index` on that can be renewed in time, beside those in `slots`.
fn World.most_in_time(self, index: Int, edit slots: List<Int>) -> Int {
  thing = @things.get(index) else return 0
  var most = @most_in_time(index + 1, edit slots)
  for slot in thing.earliest..thing.expires {
    if slots.count(other => other == slot) == @capacity_of(slot) { continue }
    slots.push(slot)
    most = max(most, 1 + @most_in_time(index + 1, edit slots))
    _ = slots.pop()
  }

  most
}

test "without parents, something is at risk only if no plan protects everything" {
  for seed in 0..2000 {
    for world in variants(seed, 6, 6, has_parents: false) {
      var slots = List<Int>()
      expect world.schedule().plan(hour(0)).at_risk.is_empty() == world.can_protect(edit slots)
    }
  }
}

// A crowd is too large to search. Without parents, it fits unless some range of slots has fewer
// places than there are things that are only safe inside it.
fn World.has_places_for_all(self) -> Bool {
  for first in 0..12 {
    for end in first..12 {
      confined = @things.count(
        thing => thing.earliest >= first and not @is_safe_from(thing, max(end, thing.earliest))
      )
      if confined > List.filled_by(end - first, i => @capacity_of(first + i)).sum() { return false }
    }
  }

  true
}

fn World.is_safe_from(self, thing: Thing, first: Int) -> Bool {
  @last_retry(thing, @first_open(first)) < thing.expires
}

test "the default spare places never put a crowd at risk" {
  var safe_plans = 0
  for seed in 0..300 {
    world = crowded_world(seed)
    is_safe = world.schedule().plan(hour(0)).at_risk.is_empty()
    expect is_safe == world.has_places_for_all()
    safe_plans += Int(is_safe)
  }

  expect 50 < safe_plans < 250
}

test "without parents, no plan renews more items before they expire" {
  for seed in 0..2000 {
    for world in variants(seed, 6, 4, has_parents: false) {
      var slots = List<Int>()
      expect world.things.size - world.missed().size == world.most_in_time(0, edit slots)
    }
  }
}

// Returns a thing's expiry, or the slot of the first child that waits for it if that's sooner.
fn World.needed_by(self, index: Int, slots: Map<Text, Int>) -> Int {
  var needed_by = @things[index].expires
  for other, child in @things {
    if @awaited(child) == index { needed_by = min(needed_by, slots["{other}"]) }
  }

  needed_by
}

// Checks that no renewal could move to a later slot without taking a spare place. Returns false if
// the plan has any at risk.
fn check_lateness(world: World) -> Bool {
  plan = world.schedule().plan(hour(0))
  if not plan.at_risk.is_empty() { return false }

  slots = Map.of(plan.bookings, booking => (booking.id, booking.slot))
  for index, thing in world.things {
    needed_by = world.needed_by(index, slots)
    expect world.last_retry(thing, slots["{index}"]) < needed_by
    for later in slots["{index}"] + 1..needed_by {
      if world.last_retry(thing, later) >= needed_by { break }
      load = plan.bookings.count(booking => booking.slot == later)
      expect world.unspared_capacity_of(later) <= load <= world.capacity_of(later)
    }
  }

  true
}

test "when nothing is at risk, no renewal could move to a later slot and stay safe" {
  var safe_plans = [0, 0, 0, 0]
  for seed in 0..4000 {
    for kind, world in variants(seed, 8, 12, has_parents: true) {
      safe_plans[kind] += Int(check_lateness(world))
    }
  }

  expect safe_plans.all(count => count > 500)
  for seed in 0..300 { _ = check_lateness(crowded_world(seed)) }
}

// Returns how many places, other than spare ones, are free in later slots from which a thing's
// retries would end before `needed_by`.
fn World.free_places_after(self, thing: Thing, slot: Int, needed_by: Int, plan: Plan) -> Int {
  var free = 0
  for later in slot + 1..needed_by {
    if @last_retry(thing, later) >= needed_by { break }
    free += max(
      @unspared_capacity_of(later) - plan.bookings.count(booking => booking.slot == later),
      0,
    )
  }

  free
}

test "whatever else is at risk, a safe item has no later place that's free before its children" {
  for seed in 0..3000 {
    for world in variants(seed, 12, 8, has_parents: seed % 2 == 0) {
      plan = world.schedule().plan(hour(0))
      slots = Map.of(plan.bookings, booking => (booking.id, booking.slot))
      for index, thing in world.things {
        if plan.at_risk.any(warning => warning.id == "{index}") { continue }
        needed_by = world.needed_by(index, slots)
        expect world.free_places_after(thing, slots["{index}"], needed_by, plan) == 0
      }
    }
  }
}

// Names each margin that these slots would lack, whether it's a thing's own or its parent's.
fn World.lost_margins(self, slots: [Int]) -> List<Text> {
  var lost = List<Text>()
  for index, thing in @things {
    if @last_retry(thing, slots[index]) >= thing.expires { lost.push("{index} before its expiry") }
    parent = @awaited(thing) else continue
    if @last_retry(@things[parent], slots[parent]) >= slots[index] {
      lost.push("{parent} before {index}")
    }
  }

  lost
}

// Returns a world whose things may all go early, with enough retries to crowd their children.
fn family_world(seed: Int) -> World {
  var rng = random.new(seed)
  things = List.filled_by(4 + rng.below(8), index => {
    parent = if index > 0 and rng.below(2) == 0 { rng.below(index) } else { none }
    Thing { earliest: rng.below(3), expires: 3 + rng.below(16), retries: rng.below(6), parent }
  })

  World { capacity: 1, things }
}

// Checks that no move to an earlier free place would regain a margin without losing another.
fn check_earlier_places(world: World) {
  booked = Map.of(world.schedule().plan(hour(0)).bookings, booking => (booking.id, booking.slot))
  slots = List.filled_by(world.things.size, index => booked["{index}"])
  lost = world.lost_margins(slots)
  for index, thing in world.things {
    for earlier in thing.earliest..slots[index] {
      if slots.count(slot => slot == earlier) == world.capacity_of(earlier) { continue }
      if world.awaited(thing) is some(parent) and slots[parent] >= earlier { continue }
      var moved = copy slots
      moved[index] = earlier
      after = world.lost_margins(moved)
      expect after == lost or after.any(margin => not lost.has(margin))
    }
  }
}

test "no margin is lost for want of moving a renewal to an earlier place that's free" {
  for seed in 0..10_000 { check_earlier_places(family_world(seed)) }
  for seed in 0..1000 {
    for world in variants(seed, 12, 8, has_parents: true) { check_earlier_places(world) }
  }
}

// Returns how many bookings are in slots that have lost a spare place.
fn check_spare_places(world: World) -> Int {
  plan = world.schedule().plan(hour(0))
  if not plan.at_risk.is_empty() { return 0 }

  var loads = Map<Int, Int>(), squeezed = 0
  for booking in plan.bookings { loads.increment(booking.slot) }
  slots = Map.of(plan.bookings, booking => (booking.id, booking.slot))
  for index, thing in world.things {
    slot = slots["{index}"]
    if loads[slot] <= world.unspared_capacity_of(slot) { continue }
    squeezed += 1
    for other in thing.earliest..thing.expires {
      if world.last_retry(thing, other) >= thing.expires { break }
      expect (loads.get(other) else 0) >= world.unspared_capacity_of(other)
    }
  }

  squeezed
}

test "without parents, a spare place is only taken for want of other room in time" {
  var in_small_worlds = 0, in_crowds = 0
  for seed in 0..2000 {
    for world in variants(seed, 8, 6, has_parents: false) {
      in_small_worlds += check_spare_places(world)
    }
  }

  for seed in 0..300 { in_crowds += check_spare_places(crowded_world(seed)) }
  expect in_small_worlds > 100 and in_crowds > 100
}

// Follows a plan slot by slot, with every attempt succeeding. Returns false if it began at risk.
fn follow_safe_plan(world: World) -> Bool {
  var schedule = world.schedule(), renewed = 0
  if not schedule.plan(hour(0)).at_risk.is_empty() { return false }
  for at in 0..24 {
    for attempt in schedule.release(hour(at)) {
      expect schedule.plan(hour(at)).at_risk.is_empty()
      schedule.report_success(attempt)
      renewed += 1
    }

    expect schedule.plan(hour(at + 1)).at_risk.is_empty()
  }

  expect renewed == world.things.size
  true
}

test "a safe plan stays safe for as long as its attempts succeed" {
  // In these worlds, planning afresh in each slot would lose the safe plan.
  for seed in [2037, 2485, 3076, 13120, 15576] {
    expect follow_safe_plan(random_world(seed, 8, 12, has_parents: true))
  }

  for seed in 0..1000 {
    for world in variants(seed, 8, 12, has_parents: true) { _ = follow_safe_plan(world) }
  }

  for seed in 0..30 { _ = follow_safe_plan(crowded_world(seed)) }
}

// Small random worlds for other tests to plan, with the rules worked out slowly and plainly. This
// is their model, so it shares no code with the package.

import random
import renewals { Item, Policy, Schedule }
import ./helpers { hour, missing }

// An item, in hours. A parent is the index of an earlier one.
pub data Thing { earliest: Int, expires: Int, retries: Int, parent: Int? }

pub data World {
  capacity: Int,
  things: List<Thing>,
  gap: Int = 1,
  closed: List<Int> = [],
  spare_percent: Int = 0,
}

pub fn random_world(seed: Int, most: Int, hours: Int, has_parents: Bool) -> World {
  var rng = random.new(seed)
  things = List.filled_by(1 + rng.below(most), index => {
    earliest = rng.below(hours)
    parent = if has_parents and index > 0 and rng.below(2) == 0 { rng.below(index) } else { none }
    Thing { earliest, expires: earliest + 1 + rng.below(hours), retries: rng.below(3), parent }
  })

  World { capacity: 1 + rng.below(2), things }
}

// Returns a random world as it is, and again with some slots closed and perhaps a longer gap. Then
// it returns both with one or two places kept spare in each slot.
pub fn variants(seed: Int, most: Int, hours: Int, has_parents: Bool) -> List<World> {
  world = random_world(seed, most, hours, has_parents)
  var rng = random.new(-1 - seed), closed = List<Int>()
  for slot in 0..2 * hours {
    if rng.below(4) == 0 { closed.push(slot) }
  }

  plain: List<World> = [world, World { ..world, gap: 1 + rng.below(2), closed }]
  capacity = 2 + rng.below(2)
  spare_percent = 50 + rng.below(50)
  plain + plain.map(other => World { ..other, capacity, spare_percent })
}

// Returns dozens of things without parents, in slots large enough for the default of 10% to keep
// places spare.
pub fn crowded_world(seed: Int) -> World {
  var rng = random.new(seed)
  things = List.filled_by(30 + rng.below(70), _ => {
    earliest = rng.below(4)
    Thing { earliest, expires: earliest + 3 + rng.below(5), retries: rng.below(3), parent: none }
  })

  spare_percent = Policy { slot_length: 1h, capacity: 1 }.spare_percent
  World { capacity: 10 + rng.below(12), things, closed: [rng.below(30)], spare_percent }
}

pub fn World.capacity_of(self, slot: Int) -> Int {
  if @closed.has(slot) { 0 } else { @capacity }
}

pub fn World.first_open(self, from: Int) -> Int {
  var slot = from
  while @closed.has(slot) { slot += 1 }
  slot
}

// Returns the slot of a thing's last retry, if its first attempt is in `slot`.
pub fn World.last_retry(self, thing: Thing, slot: Int) -> Int {
  var at = slot
  for _ in 0..thing.retries {
    at += @gap
    while @closed.has(at) { at += 1 }
  }

  at
}

// Returns the parent that a thing waits for, if any.
pub fn World.awaited(self, thing: Thing) -> Int? {
  parent = try thing.parent
  is_sure_to_miss = @soonest(parent) >= thing.expires - 1
  if is_sure_to_miss and @things[parent].expires >= thing.expires { none } else { parent }
}

// Returns the first slot that a thing could have if every slot were open and had room.
fn World.soonest(self, index: Int) -> Int {
  thing = @things[index]
  parent = @awaited(thing) else return thing.earliest
  max(thing.earliest, @soonest(parent) + 1)
}

pub fn World.schedule(self) -> Schedule {
  var schedule = Schedule.new(Policy {
    slot_length: 1h,
    capacity: @capacity,
    retry_gap: @gap,
    spare_percent: @spare_percent,
  })

  for slot in @closed { schedule.set_capacity(hour(slot), 0) }
  for index, thing in @things {
    schedule.register(Item {
      id: "{index}",
      earliest: hour(thing.earliest),
      expires: hour(thing.expires),
      parent: thing.parent.map(parent => "{parent}"),
      retries: thing.retries,
    })
  }

  schedule
}

pub fn index_of(id: Str) -> Int { id.to_int() else panic("an id is a thing's index") }

// Returns the ids that a new plan says will miss their expiry.
pub fn World.missed(self, now: Int = 0) -> List<Text> { missing(@schedule().plan(hour(now))) }

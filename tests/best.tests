// Without parents, no other plan should do better. These tests search every way to place a small
// world's items, and count the places for a crowd.

import ./helpers { hour }
import ./worlds { Thing, World, crowded_world, variants }

// Whether the things after those in `slots` can be placed too, all with room for their retries.
fn World.can_protect(self, edit slots: List<Int>) -> Bool {
  thing = @things.get(slots.size) else return true
  var first = thing.earliest
  if @awaited(thing) is some(parent) {
    first = max(first, @last_retry(@things[parent], slots[parent]) + 1)
  }

  for slot in first..thing.expires {
    if @last_retry(thing, slot) >= thing.expires { break }
    if slots.count(other => other == slot) == @capacity_of(slot) { continue }
    slots.push(slot)
    if @can_protect(edit slots) { return true }
    _ = slots.pop()
  }

  false
}

// Returns the most things from `index` on that can be renewed in time, beside those in `slots`.
fn World.most_in_time(self, index: Int, edit slots: List<Int>) -> Int {
  thing = @things.get(index) else return 0
  var most = @most_in_time(index + 1, edit slots)
  for slot in thing.earliest..thing.expires {
    if slots.count(other => other == slot) == @capacity_of(slot) { continue }
    slots.push(slot)
    most = max(most, 1 + @most_in_time(index + 1, edit slots))
    _ = slots.pop()
  }

  most
}

test "without parents, something is at risk only if no plan protects everything" {
  for seed in 0..2000 {
    for world in variants(seed, 6, 6, has_parents: false) {
      var slots = List<Int>()
      expect world.schedule().plan(hour(0)).at_risk.is_empty() == world.can_protect(edit slots)
    }
  }
}

// A crowd is too large to search. Without parents, it fits unless some range of slots has fewer
// places than there are things that are only safe inside it.
fn World.has_places_for_all(self) -> Bool {
  for first in 0..12 {
    for end in first..12 {
      confined = @things.count(
        thing => thing.earliest >= first and not @is_safe_from(thing, max(end, thing.earliest))
      )
      if confined > List.filled_by(end - first, i => @capacity_of(first + i)).sum() { return false }
    }
  }

  true
}

fn World.is_safe_from(self, thing: Thing, first: Int) -> Bool {
  @last_retry(thing, @first_open(first)) < thing.expires
}

test "the default spare places never put a crowd at risk" {
  var safe_plans = 0
  for seed in 0..300 {
    world = crowded_world(seed)
    is_safe = world.schedule().plan(hour(0)).at_risk.is_empty()
    expect is_safe == world.has_places_for_all()
    safe_plans += Int(is_safe)
  }

  expect 50 < safe_plans < 250
}

test "without parents, no plan renews more items before they expire" {
  for seed in 0..2000 {
    for world in variants(seed, 6, 4, has_parents: false) {
      var slots = List<Int>()
      expect world.things.size - world.missed().size == world.most_in_time(0, edit slots)
    }
  }
}

// A waiting child that can't be saved shouldn't take anything else down with it.

import renewals { Capacity, Schedule }
import ./helpers { booked, child, close, hour, hourly, ids, item, missing, register_batch }
import ./worlds { Thing, World, variants }

// Registers `count` each of web, ca and leaf, and closes the slots from `closes` to 62.
fn before_weekend(capacity: Capacity, count: Int, closes: Int) -> Schedule {
  var schedule = hourly(capacity)
  close(edit schedule, closes, 62)
  for n in 0..count { schedule.register(item("web{n}", 0, 30)) }
  for n in 0..count { schedule.register(item("ca{n}", 0, 8760)) }
  for n in 0..count { schedule.register(child("leaf{n}", "ca{n}", 0, 40)) }
  schedule
}

test "a parent doesn't take the last open slot for a child that couldn't follow in time" {
  var schedule = before_weekend(capacity: 1, count: 1, closes: 1)
  plan = schedule.plan(hour(0))
  expect booked(plan) == "web0@0 ca0@63 leaf0@64" and missing(plan) == ["leaf0"]
  expect ids(schedule.release(hour(0))) == "web0"
}

test "nor does a crowd of such parents" {
  var schedule = before_weekend(capacity: 100, count: 100, closes: 1)
  expect ids(schedule.release(hour(0))) == List.filled_by(100, n => "web{n}").join(" ")
}

test "a parent still goes at once if an open slot is left for its child" {
  schedule = before_weekend(capacity: 2, count: 1, closes: 2)
  expect booked(schedule.plan(hour(0))) == "web0@0 ca0@0 leaf0@1"
}

// Returns the first slot from `now` on that a thing could have if no open slot were ever full.
fn World.soonest_open(self, index: Int, now: Int) -> Int {
  thing = @things[index]
  from = if @awaited(thing) is some(parent) { @soonest_open(parent, now) + 1 } else { now }
  @first_open(max(thing.earliest, from))
}

// Gives each thing in turn a child that expires just too soon to be saved. Returns how many of
// those waited, which they only do if their parent expires first or could once have gone in time.
fn check_lost_children(world: World, now: Int, retries: Int) -> Int {
  missed = world.missed(now) + ["{world.things.size}"]
  var waited = 0
  for parent in 0..world.things.size {
    expires = world.first_open(world.soonest_open(parent, now) + 1)
    lost = Thing { earliest: 0, expires, retries, parent }
    if world.awaited(lost) is none { continue }
    expect World { ..world, things: world.things + [lost] }.missed(now).all(id => missed.has(id))
    waited += 1
  }

  waited
}

test "a child that no plan could renew in time costs no other item its expiry" {
  set_time_limit(120s)
  var lost_children = [0, 0, 0, 0]
  for seed in 0..2000 {
    for kind, world in variants(seed, 8, 5, has_parents: true) {
      for now in 0..4 {
        lost_children[kind] += check_lost_children(world, now, retries: seed % 3)
      }
    }
  }

  expect lost_children.all(count => count > 8000)
}

test "a lost child doesn't tip the choice of which other item expires" {
  things = [
    Thing { earliest: 0, expires: 30, retries: 1, parent: none },
    Thing { earliest: 0, expires: 3, retries: 0, parent: none },
    Thing { earliest: 0, expires: 30, retries: 2, parent: 0 },
    Thing { earliest: 0, expires: 4, retries: 1, parent: 0 },
  ]

  expect check_lost_children(World { capacity: 1, things }, now: 2, retries: each(0..3)) > 0
}

test "a lost child and its parent still go as soon as they can, and a safe crowd makes way" {
  var schedule = hourly(1)
  register_batch(edit schedule, 20, item("web", 0, 110))
  schedule.register(item("ca", 100, 100))
  schedule.register(child("leaf", "ca", 0, 101))
  expect booked(schedule.plan(hour(0))).contains("ca@100 leaf@101")
}

test "a lost child's parent doesn't take a place that another parent turned out not to need" {
  things = [
    Thing { earliest: 0, expires: 6, retries: 1, parent: none },
    Thing { earliest: 1, expires: 30, retries: 2, parent: none },
    Thing { earliest: 0, expires: 1, retries: 0, parent: none },
    Thing { earliest: 1, expires: 6, retries: 2, parent: 2 },
    Thing { earliest: 0, expires: 30, retries: 2, parent: none },
    Thing { earliest: 1, expires: 6, retries: 2, parent: 4 },
    Thing { earliest: 4, expires: 11, retries: 1, parent: 3 },
  ]

  world = World { capacity: 1, things, closed: [2, 8, 14] }
  expect check_lost_children(world, now: 2, retries: each(0..3)) > 0
}

// Whether a parent's renewal is required depends on both expiries, so a change settles it again.

import renewals { Item, Schedule }
import ./helpers { child, hour, hourly, ids, item, planned, release_one, restart }

fn with_items(items: [Item]) -> Schedule {
  var schedule = hourly(10)
  for one in items { schedule.register(one) }
  schedule
}

// The leaf waits if it expires at hour 102 or later.
fn with_leaf_until(expires: Int) -> Schedule {
  with_items([item("ca", 100, 800), child("leaf", "ca", 0, expires)])
}

// Each test runs with and without a restart after each change.
fn change(edit schedule: Schedule, names: [Text], expires: Int) {
  schedule.change_expiry(names, hour(expires))
  if each(false, true) { restart(edit schedule) }
}

test "a child stops waiting once its parent's renewal can't come in time for it" {
  var schedule = with_leaf_until(200)
  change(edit schedule, ["leaf"], 102)
  expect planned(schedule) == ("ca@100 leaf@101", "leaf:parent")
  change(edit schedule, ["leaf"], 101)
  expect planned(schedule) == ("leaf@98 ca@797", "")
  schedule.remove(["ca"])
  expect ids(schedule.release(hour(98))) == "leaf"
}

test "a child starts waiting once its parent's renewal can come in time for it" {
  var schedule = with_leaf_until(48)
  change(edit schedule, ["leaf"], 200)
  expect planned(schedule) == ("ca@194 leaf@197", "")
  expect schedule.remove(["ca"]) fails :has_waiting_child("ca")
  attempt = release_one(edit schedule, 197)
  expect attempt.id == "ca" and schedule.release(hour(198)).is_empty()
  schedule.report_success(attempt)
  expect ids(schedule.release(hour(198))) == "leaf"
}

test "a parent's new expiry decides whether a child that it can't save waits for it" {
  var schedule = with_items([item("ca", 47, 47), child("leaf", "ca", 0, 48)])
  change(edit schedule, ["ca"], 48)
  expect schedule.status("leaf") == :waiting
  change(edit schedule, ["ca"], 47)
  expect schedule.status("leaf") == :waiting_for_parent
}

test "a mistaken date that's put right doesn't cost a child its wait" {
  var schedule = with_items([item("ca", 0, 48), child("leaf", "ca", 0, 48)])
  if each(false, true) { _ = release_one(edit schedule, 42) }
  change(edit schedule, ["leaf"], 0)
  expect schedule.status("leaf") == :waiting
  change(edit schedule, ["leaf"], 48)
  expect schedule.status("leaf") == :waiting_for_parent
}

test "a change reaches the waits further down" {
  var schedule = with_leaf_until(200)
  schedule.register(child("twig", "leaf", 0, 200))
  schedule.register(child("bud", "twig", 0, 48))
  names: List<Text> = ["leaf", "twig", "bud"]
  change(edit schedule, ["leaf"], 60)
  expect names.map(id => schedule.status(id))
    == [:waiting, :waiting_for_parent, :waiting_for_parent]
  change(edit schedule, ["leaf"], 200)
  expect names.map(id => schedule.status(id))
    == [:waiting_for_parent, :waiting_for_parent, :waiting]
}

test "a child goes on waiting for a parent that the same change frees, in whatever order" {
  var schedule = with_leaf_until(200)
  schedule.register(child("twig", "leaf", 0, 200))
  change(edit schedule, if each(false, true) { ["leaf", "twig"] } else { ["twig", "leaf"] }, 48)
  expect planned(schedule) == ("leaf@42 twig@45 ca@797", "")
}

test "a child that has been released never starts to wait" {
  var schedule = with_leaf_until(48)
  attempt = release_one(edit schedule, 45)
  change(edit schedule, ["leaf"], 200)
  expect schedule.status("leaf") == :running(attempt)
  schedule.report_failure(attempt)
  change(edit schedule, ["leaf"], 900)
  expect release_one(edit schedule, 46).number == 2
}

test "a changed child doesn't wait for its parent's next renewal" {
  var schedule = with_leaf_until(200)
  schedule.report_success(release_one(edit schedule, 194))
  schedule.register(item("ca", 0, 250))
  change(edit schedule, ["leaf"], 300)
  expect schedule.status("leaf") == :waiting
}

// The leaf didn't have to wait, but would if it were registered now that the root is renewed.
test "a wait isn't settled again for a change to another item, or to the same expiry" {
  var schedule = with_items([item("root", 100, 104), child("ca", "root", 0, 300)])
  for id in ["leaf", "twin"] { schedule.register(child(id, "ca", 0, 48)) }
  schedule.set_capacity(hour(101), 1)
  schedule.report_success(release_one(edit schedule, 101))
  change(edit schedule, ["twin"], 49)
  change(edit schedule, ["leaf", "twin"], 48)
  expect schedule.status("leaf") == :waiting and schedule.status("twin") == :waiting_for_parent
}

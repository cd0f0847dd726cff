// A child doesn't wait for a renewal that can't come in time for it, if its parent lasts as long as
// it does.

import random
import renewals { Item, Schedule }
import ./helpers { child, close, hour, hourly, ids, item, planned, release_one, warned }
import ./worlds { World, random_world }

fn with_leaf_under(ca: Item) -> Schedule {
  var schedule = hourly(10)
  schedule.register(ca)
  schedule.register(child("leaf", "ca", 0, 48))
  schedule
}

test "a child doesn't wait for next year's renewal of its parent" {
  var schedule = with_leaf_under(item("ca", 8000, 8760))
  expect planned(schedule) == ("leaf@45 ca@8757", "")
  expect schedule.status("leaf") == :waiting and ids(schedule.release(hour(45))) == "leaf"
}

test "a child doesn't wait for a parent whose soonest slot is the child's last" {
  schedule = with_leaf_under(Item { ..item("ca", 0, 800), earliest: hour(46) + 30m })
  expect planned(schedule) == ("leaf@45 ca@797", "")
}

test "a child waits for a parent that can go just before its last slot, and loses its margin" {
  schedule = with_leaf_under(item("ca", 46, 800))
  expect schedule.status("leaf") == :waiting_for_parent
  expect planned(schedule) == ("ca@46 leaf@47", "leaf:parent")
}

fn with_ca_under(root: Item) -> Schedule {
  var schedule = hourly(10)
  schedule.register(root)
  schedule.register(child("ca", "root", 0, 800))
  schedule.register(child("leaf", "ca", 0, 48))
  schedule
}

test "a parent's soonest slot is after that of the parent that it waits for" {
  late = with_ca_under(item("root", 46, 900))
  expect late.status("ca") == :waiting_for_parent and late.status("leaf") == :waiting
  expect planned(late) == ("leaf@45 root@794 ca@797", "")

  in_time = with_ca_under(item("root", 45, 900))
  expect in_time.status("leaf") == :waiting_for_parent
  expect planned(in_time) == ("root@45 ca@46 leaf@47", "leaf:parent ca:parent")
}

test "a child waits for a parent that expires first, even if it then misses its own expiry" {
  sooner = with_leaf_under(Item { ..item("ca", 47, 48), expires: hour(47) + 30m })
  expect sooner.status("leaf") == :waiting_for_parent
  expect planned(sooner) == ("ca@47 leaf@48", "ca:too_little_time! leaf:parent!")

  together = with_leaf_under(item("ca", 47, 48))
  expect together.status("leaf") == :waiting
  expect planned(together) == ("leaf@45 ca@47", "ca:too_little_time")
}

test "only the children that wait for a parent pull it forward, or stop it being removed" {
  var schedule = with_leaf_under(item("ca", 100, 800))
  schedule.register(child("long", "ca", 0, 200))
  expect planned(schedule) == ("leaf@45 ca@194 long@197", "")
  expect schedule.remove(["ca"]) fails :has_waiting_child("ca")
  schedule.remove(["ca", "long"])
  expect planned(schedule) == ("leaf@45", "")
}

test "a child that keeps failing still doesn't wait once its parent's time has come" {
  var schedule = with_leaf_under(item("ca", 100, 800))
  schedule.report_failure(release_one(edit schedule, 45))
  retry = release_one(edit schedule, 120)
  expect retry.id == "leaf" and retry.number == 2
}

test "a renewal that has finished no longer delays the soonest slots of those below it" {
  var schedule = with_ca_under(item("root", 46, 900))
  schedule.remove(["leaf"])
  schedule.report_success(release_one(edit schedule, 794))
  schedule.register(item("root", 8000, 8760))
  schedule.register(child("leaf", "ca", 0, 48))
  expect schedule.status("leaf") == :waiting_for_parent
}

test "a parent that doesn't wait for its own parent isn't delayed by it" {
  schedule = with_ca_under(item("root", 8000, 8760))
  expect schedule.status("ca") == :waiting and schedule.status("leaf") == :waiting_for_parent
  expect planned(schedule) == ("ca@42 leaf@45 root@8757", "")
}

test "closed slots, forgotten slots and failed attempts don't excuse a child from waiting" {
  var schedule = hourly(10)
  schedule.register(item("ca", 0, 800))
  match each(0..3) {
    0 => close(edit schedule, 0, 100)
    1 => schedule.forget_slots_before(hour(100))
    else => schedule.report_failure(release_one(edit schedule, 797))
  }

  schedule.register(child("leaf", "ca", 0, 48))
  expect schedule.status("leaf") == :waiting_for_parent
}

test "short-lived certificates are renewed again and again under a long-lived issuer" {
  var schedule = hourly(100), renewals = 0
  schedule.register(item("ca", 8000, 8760))
  for n in 0..20 { schedule.register(child("leaf {n}", "ca", 0, 48)) }
  for at in 0..60 * 24 {
    expect warned(schedule.plan(hour(at))) == ""
    for attempt in schedule.release(hour(at)) {
      schedule.report_success(attempt)
      schedule.register(child(attempt.id, "ca", at + 1, at + 48))
      renewals += 1
    }
  }

  // Each is renewed every 45 hours.
  expect renewals == 20 * 31
}

test "with room and no failures, an item is renewed in time if its parent lasts as long" {
  for seed in 0..1000 {
    world = World { ..random_world(seed, 8, 12, has_parents: true), capacity: 8 }
    var schedule = world.schedule()
    for at in 0..24 {
      for attempt in schedule.release(hour(at)) { schedule.report_success(attempt) }
      for index, thing in world.things {
        if thing.parent is some(parent) and world.things[parent].expires < thing.expires {
          continue
        }

        if thing.expires == at + 1 { expect schedule.status("{index}") == :renewed }
      }
    }
  }
}

// Checks that a child waits if its last slot is just after the parent's soonest, and not before.
fn check_soonest(edit schedule: Schedule, parent: Str, soonest: Int) {
  schedule.register(child("free", parent, -1, soonest + 1))
  schedule.register(child("held", parent, -1, soonest + 2))
  expect schedule.status("free") == :waiting and schedule.status("held") == :waiting_for_parent
  schedule.remove(["free", "held"])
}

test "soonest slots stay exact as a long chain grows at the bottom and is renewed from the top" {
  for seed in 0..40 {
    var rng = random.new(seed), schedule = hourly(1), earliest = List<Int>(), top = 0
    for _ in 0..90 {
      if top < earliest.size and rng.below(2 + seed % 5) == 0 {
        schedule.report_success(release_one(edit schedule, 1000 + top))
        if rng.below(2) == 0 { schedule.register(item("{top}", 8000, 8760)) }
        top += 1
        continue
      }

      bottom = earliest.size
      earliest.push(bottom + rng.below(60))
      parent = if top < bottom { "{bottom - 1}" } else { none }
      schedule.register(Item { ..item("{bottom}", earliest[bottom], 500), parent })

      var soonest = -1
      for n in top..=bottom {
        soonest = max(soonest + 1, earliest[n])
        check_soonest(edit schedule, "{n}", soonest)
      }
    }
  }
}

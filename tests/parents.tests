import renewals { Item, Schedule }
import ./helpers {
  booked, child, close, hour, hourly, ids, item, planned, register_batch, release_one, warned,
}

test "a parent is brought forward, so that its retries fit before its children" {
  var schedule = hourly(1)
  schedule.register(item("root", 0, 100))
  schedule.register(child("ca", "root", 0, 100))
  schedule.register(child("a", "ca", 0, 20))
  schedule.register(child("b", "ca", 0, 20))
  plan = schedule.plan(hour(0))
  expect booked(plan) == "root@10 ca@13 a@16 b@17" and warned(plan) == ""
}

test "a parent goes before others when its child is urgent" {
  var schedule = hourly(1)
  schedule.register(item("other", 0, 5))
  schedule.register(item("ca", 0, 100))
  schedule.register(child("leaf", "ca", 0, 6))
  plan = schedule.plan(hour(0))
  expect booked(plan) == "ca@0 other@2 leaf@3" and warned(plan) == ""
}

test "a child is at risk if its parent can't go early enough" {
  var schedule = hourly(5)
  schedule.register(item("ca", 15, 100))
  schedule.register(child("free", "ca", 0, 10))
  schedule.register(child("tightest", "ca", 0, 17))
  schedule.register(child("tight", "ca", 0, 20))
  schedule.register(child("safe", "ca", 0, 21))
  expect warned(schedule.plan(hour(0))) == "tightest:parent tight:parent"
}

test "a parent can use all its retries without putting its child at risk" {
  var schedule = hourly(1)
  schedule.register(item("ca", 0, 100))
  schedule.register(child("leaf", "ca", 0, 20))
  for at in [14, 15] {
    schedule.report_failure(release_one(edit schedule, at))
    expect warned(schedule.plan(hour(at))) == ""
  }

  attempt = release_one(edit schedule, 16)
  expect booked(schedule.plan(hour(16))) == "ca@16 leaf@17"
    and warned(schedule.plan(hour(16))) == ""
  expect warned(schedule.plan(hour(17))) == "leaf:parent ca:unreported"
  schedule.report_success(attempt)
  expect ids(schedule.release(hour(17))) == "leaf"
}

test "a child of a parent that's already renewed waits for nothing" {
  var schedule = hourly(1)
  schedule.register(item("ca", 0, 3))
  schedule.report_success(release_one(edit schedule, 0))
  schedule.register(child("leaf", "ca", 0, 4))
  expect schedule.status("leaf") == :waiting and ids(schedule.release(hour(1))) == "leaf"
}

test "an item can be renewed after what was once its child" {
  var schedule = hourly(1)
  schedule.register(item("a", 0, 3))
  schedule.register(child("b", "a", 0, 10))
  schedule.report_success(release_one(edit schedule, 0))
  schedule.register(child("a", "b", 0, 20))
  expect booked(schedule.plan(hour(1))) == "b@7 a@17"
}

test "a parent goes early enough for a whole crowd of children" {
  var schedule = hourly(1)
  for n in 0..10 { schedule.register(item("other {n}", 0, 16)) }
  schedule.register(Item { ..item("ca", 0, 100), retries: 5 })
  for n in 0..10 { schedule.register(child("leaf {n}", "ca", 0, 23)) }
  expect warned(schedule.plan(hour(0))) == ""
}

test "closed slots are no room for a crowd of children" {
  var schedule = hourly(1)
  for n in 0..11 { schedule.register(item("other {n}", 0, 14)) }
  schedule.register(Item { ..item("ca", 0, 100), retries: 5 })
  for n in 0..9 { schedule.register(child("leaf {n}", "ca", 0, 43)) }
  close(edit schedule, 18, 37)
  expect warned(schedule.plan(hour(0))) == ""
}

test "a parent doesn't take another's last chance for a child that it can't save" {
  var schedule = hourly(1)
  schedule.register(item("root", -9, 100))
  schedule.register(child("ca", "root", 0, 100))
  schedule.register(child("lost", "ca", 0, 2))
  expect schedule.status("lost") == :waiting_for_parent
  schedule.register(child("far", "ca", 0, 100))
  schedule.register(Item { ..item("other", 0, 1), retries: 0 })
  expect ids(schedule.release(hour(0))) == "other"
}

test "a parent that can't go until a child has expired isn't urgent for that child" {
  var schedule = hourly(1)
  schedule.register(item("ca", 10, 10))
  schedule.register(child("lost", "ca", 0, 11))
  schedule.register(child("far", "ca", 0, 100))
  schedule.register(Item { ..item("other", 10, 11), retries: 0 })
  expect warned(schedule.plan(hour(0))) == "ca:too_little_time! lost:parent!"
}

test "a parent takes an earlier free slot if its child needs that and the latest one is full" {
  var schedule = hourly(1)
  schedule.register(item("ca", 1, 7))
  schedule.register(Item { ..child("leaf", "ca", 0, 7), retries: 1 })
  schedule.register(Item { ..item("other ca", 0, 3), retries: 3 })
  for id in ["x", "y"] {
    schedule.register(Item { ..child(id, "other ca", 0, 5), retries: 0 })
  }

  plan = schedule.plan(hour(0))
  expect booked(plan) == "other ca@0 ca@2 x@3 y@4 leaf@5"
  expect warned(plan) == "other ca:too_little_time x:parent"
}

fn with_distant_ca() -> Schedule {
  var schedule = hourly(100)
  schedule.register(item("root", 0, 8760))
  schedule.register(child("ca", "root", 1000, 8760))
  schedule
}

test "a grandchild that's at risk draws the root no further forward than its parent can go" {
  var schedule = with_distant_ca()
  schedule.register(child("leaf", "ca", 0, each(1003, 1100)))
  schedule.change_expiry(["leaf"], hour(1003))
  expect planned(schedule) == ("root@997 ca@1000 leaf@1001", "leaf:parent")
  expect schedule.release(hour(0)).is_empty()
  expect release_one(edit schedule, 997).id == "root"
}

test "nor does a crowd of them" {
  var schedule = with_distant_ca()
  register_batch(edit schedule, 5000, child("leaf", "ca", 0, 1048))
  expect booked(schedule.plan(hour(0))).starts_with("root@997 ca@1000 ")
}

test "a child isn't warned about its grandparent's retries" {
  var schedule = hourly(100)
  schedule.register(Item { ..item("root", 1000, 8760), retries: 4 })
  schedule.register(child("ca", "root", 0, 1004))
  schedule.register(Item { ..child("leaf", "ca", 0, 1005), retries: 0 })
  expect planned(schedule) == ("root@1000 ca@1001 leaf@1004", "ca:parent")
}

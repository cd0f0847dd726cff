import renewals { Refusal }
import ./helpers { child, hourly, item }

test "a child waits for its parent" {
  var schedule = hourly(1)
  schedule.register(item("ca", 0, 20))
  schedule.register(child("leaf", "ca", 0, 20))
  expect schedule.status("ca") == :waiting and schedule.status("leaf") == :waiting_for_parent
  expect schedule.status("other") is none
}

test "a registration that makes no sense is refused" {
  var schedule = hourly(1)
  schedule.register(item("a", 0, 20))
  expect schedule.register(item("a", 0, 30)) fails :already_registered("a")
  expect schedule.register(item("b", 21, 20)) fails :earliest_after_expiry("b")
  expect schedule.register(child("b", "b", 0, 20)) fails :own_parent("b")
  expect schedule.register(child("b", "typo", 0, 20)) fails :unknown_item("typo")
  expect schedule.status("b") is none
}

test "a parent can only be removed along with its waiting children" {
  var schedule = hourly(1)
  schedule.register(item("ca", 0, 20))
  schedule.register(child("a", "ca", 0, 20))
  schedule.register(child("b", "ca", 0, 20))
  expect schedule.remove(["ca", "a"]) fails :has_waiting_child("ca")
  expect schedule.remove(["a", "typo"]) fails :unknown_item("typo")
  expect schedule.status("a") == :waiting_for_parent

  schedule.remove(["a"])
  schedule.remove(["ca", "b"])
  expect ["ca", "a", "b"].all(id => schedule.status(id) is none)
}

test "a refusal says what's wrong, and with which item" {
  refusals: List<Refusal> = [
    :already_registered("a"),
    :already_renewed("a"),
    :earliest_after_expiry("a"),
    :own_parent("a"),
    :unknown_item("a"),
    :has_waiting_child("a"),
    :still_running("a"),
    :stale_attempt("a"),
    :below_released(1),
    :slot_forgotten,
  ]

  expect refusals.map(refusal => "{refusal}") == [
    "a already has an unfinished renewal",
    "a is already renewed",
    "the earliest renewal of a is after its expiry",
    "a can't be its own parent",
    "a isn't registered",
    "a child is waiting for a to be renewed",
    "an attempt to renew a hasn't been reported",
    "that attempt to renew a isn't running",
    "the slot has already released 1 attempt",
    "the slot has been forgotten",
  ]
}

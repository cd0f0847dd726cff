// Each version of the format has a text here, as it was saved. Later versions of the package have
// to open them all, so don't edit one.

import renewals { Attempt, Running, Schedule }
import ./helpers { booked, hour, item, release_one }

const version_1 = [
  `986 2780974421 renewals-v1 {"slot_length":3600000000,"capacity":10,"retries":2,`,
  `"retry_gap":1,"spare_percent":10,"calendar":{"first_kept":30,"closed_since":28,`,
  `"usage":[[30,{"own_capacity":0,"released":0}],[42,{"own_capacity":3,"released":2}]]},`,
  `"next_number":6,"unfinished":{"short":{"earliest":0,"expires":216000000000,`,
  `"parent":"next year","number":5,"needs_parent":false,"stage":"untried","attempts":0,`,
  `"planned":57},"ca":{"earliest":147600000000,"expires":172800000000,"number":1,`,
  `"needs_parent":false,"stage":{"running":42},"attempts":1,"planned":42},`,
  `"leaf":{"earliest":0,"expires":172800000000,"parent":"ca","number":2,"needs_parent":true,`,
  `"stage":"untried","attempts":0,"planned":45},"flaky":{"earliest":0,"expires":158400000000,`,
  `"parent":"done","retries":1,"number":3,"needs_parent":true,"stage":{"failed":42},`,
  `"attempts":1,"planned":42},"next year":{"earliest":32400000000000,`,
  `"expires":35640000000000,"number":4,"needs_parent":false,"stage":"untried","attempts":0,`,
  `"planned":9897}},"renewed":["done"]}`,
].join("")

test "a text in version 1 opens" {
  var schedule = Schedule.restore(version_1)
  ca = Attempt { id: "ca", renewal: 1, number: 1 }
  expect schedule.running() == [Running { attempt: ca, slot_starts: hour(42) }]
  expect ["done", "leaf", "flaky", "short"].map(id => schedule.status(id))
    == [:renewed, :waiting_for_parent, :waiting, :waiting]
  expect booked(schedule.plan(hour(42))) == "ca@42 flaky@43 leaf@45 short@57 next year@9897"
  expect schedule.set_capacity(hour(29), 1) fails :slot_forgotten
  expect schedule.set_capacity(hour(42), 1) fails :below_released(2)
  expect release_one(edit schedule, 43) == Attempt { id: "flaky", renewal: 3, number: 2 }

  // Slot 30 is closed, and slot 42 has one of its own three places left.
  for id in ["a", "b"] { schedule.register(item(id, 30, 31)) }
  expect schedule.release(hour(30)).is_empty()
  expect release_one(edit schedule, 42) == Attempt { id: "a", renewal: 6, number: 1 }
}

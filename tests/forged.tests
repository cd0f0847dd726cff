// Restores texts that have a right checksum, but that `save` didn't write.

import renewals { Item, Policy, Schedule }
import ../core/seal { seal, unseal }
import ./helpers { child, hour, item, release_one }

// This has every part of the format. Slot 42 has released "ca", which is running, and "flaky".
fn sample() -> Text {
  var schedule = Schedule.new(Policy { slot_length: 1h, capacity: 10 })
  schedule.register(item("done", 0, 20))
  schedule.register(item("ca", 41, 48))
  schedule.register(child("leaf", "ca", 0, 48))
  schedule.register(Item { ..child("flaky", "done", 0, 44), retries: 1 })
  schedule.register(item("next year", 9000, 9900))
  schedule.register(child("short", "next year", 0, 60))
  schedule.report_success(release_one(edit schedule, 17))
  for at in 28..=30 { schedule.set_capacity(hour(at), 0) }
  schedule.forget_slots_before(hour(30))
  schedule.set_capacity(hour(42), 3)
  schedule.report_failure(schedule.release(hour(42))[1])
  unseal(schedule.save()) else panic("a saved text is sealed")
}

fn forge(from: Str, to: Str) -> Text {
  expect sample().count(from) == 1
  seal(sample().replace(from, to))
}

test "a text in another version of the format is told from one that's damaged" {
  expect Schedule.restore(forge("-v1 ", "-v2 ")) fails :unknown_version(2)
  expect Schedule.restore(seal("renewals-v30 not JSON")) fails :unknown_version(30)
  expect Schedule.restore(seal(sample()).replace("-v1 ", "-v2 ")) fails :damaged
  expect Schedule.restore(seal(each("", "hello", "renewals-v1", "renewals-v1 \{}"))) fails :damaged
}

fn refusal_in_words(text: Str, policy: Policy? = none) -> Text? {
  _ = Schedule.restore(text, policy) catch refusal { return "{refusal}" }
  none
}

test "a refusal to restore is shown in words" {
  expect refusal_in_words("hello") == "the saved schedule is damaged"
  expect refusal_in_words(forge("-v1 ", "-v2 "))
    == "the schedule was saved in an unknown format, version 2"
  expect refusal_in_words(seal(sample()), Policy { slot_length: 30m, capacity: 1 })
    == "the schedule was saved with slots of 3600s"
}

test "a text that breaks a rule is refused, though its checksum is right" {
  _ = Schedule.restore(seal(sample()))
  (from, to) = each(
    // A slot has released more than its capacity, or hasn't counted an attempt.
    (`"released":2`, `"released":4`),
    (`"released":2`, `"released":1`),
    (`"running":42`, `"running":43`),
    // A child doesn't wait though it has to, or waits though it mustn't, or has been tried.
    (`"number":2,"needs_parent":true`, `"number":2,"needs_parent":false`),
    (`"number":5,"needs_parent":false`, `"number":5,"needs_parent":true`),
    (`"parent":"done"`, `"parent":"ca"`),
    // An attempt was released before its earliest time.
    (`"earliest":147600000000`, `"earliest":151200000001`),
    // An item is there twice.
    (`"renewed":["done"]`, `"renewed":["done","ca"]`),
    (`"short":`, `"leaf":`),
    // Two attempts could be taken for each other.
    (`"number":5`, `"number":4`),
    (`"next_number":6`, `"next_number":5`),
    (`"running":42},"attempts":1`, `"running":42},"attempts":0`),
    (`{"running":42}`, `"untried"`),
    // `register` would have refused an item.
    (`"parent":"ca"`, `"parent":"leaf"`),
    (`"expires":216000000000`, `"expires":-1`),
    // A later call would overflow.
    (`"next_number":6`, `"next_number":72057594037927936`),
    (`"failed":42},"attempts":1`, `"failed":42},"attempts":72057594037927936`),
    (`"planned":45`, `"planned":9223372036854775807`),
    (`"slot_length":3600000000`, `"slot_length":0`),
    // Skipping a field would restore the text in part.
    (`"next_number":6`, `"next_number":6,"more":1`),
  )

  expect Schedule.restore(forge(from, to)) fails :damaged
}

// Returns where each number in a text starts and ends.
fn numbers_in(text: Str) -> List<(Int, Int)> {
  digits = ascii_set("0123456789")
  starts = List.filled_by(text.size, at => at).filter(at => text[at].is_digit())
  starts.filter(at => not text[at - 1].is_digit()).map(at => (at, text.skip(at, digits)))
}

test "whatever number a text holds, it's refused or gives a schedule that works" {
  content = sample()
  limit = each(0, 3, 42, 65_535, 1 << 55, 1 << 56, 1 << 59, 1 << 60, Int.max_value() - 1)
  number = each(1, -1) * (limit + each(-1, 0, 1))
  for (start, end) in numbers_in(content) {
    text = seal("{content[..start]}{number}{content[end..]}")
    var schedule = Schedule.restore(text) catch _ { continue }
    expect schedule.status("ca") is some(:running(_)) and schedule.status("done") == :renewed
    schedule.register(child("new", "leaf", 0, 1))
    for at in [42, 43, 44, 9897] {
      expect schedule.plan(hour(at)).bookings.size == 6
      for attempt in schedule.release(hour(at)) {
        expect attempt.id != "ca"
        schedule.report_failure(attempt)
      }
    }
  }
}

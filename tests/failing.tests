// Some renewals never succeed, as when a card has been canceled. They're retried for ever, but they
// mustn't keep the others from being tried.

import renewals { Item, Schedule }
import ./helpers { hour, hourly, item, release_one }

// Releases a slot at a time, and returns the ids in order. Only "broken" fails.
fn attempts_in(edit schedule: Schedule, slots: Int) -> Text {
  var tried = List<Text>()
  for at in 0..slots {
    attempt = release_one(edit schedule, at)
    tried.push(attempt.id)
    if attempt.id == "broken" {
      schedule.report_failure(attempt)
    } else {
      schedule.report_success(attempt)
    }
  }

  tried.join(" ")
}

test "an expired item that keeps failing doesn't hold up another" {
  var schedule = hourly(1)
  schedule.register(item("broken", -9, -1))
  schedule.register(item("good", -9, 0))
  expect attempts_in(edit schedule, 4) == "broken good broken broken"
}

test "an item that keeps failing doesn't take every slot from one that's just as urgent" {
  var schedule = hourly(1)
  for id in ["broken", "good"] { schedule.register(Item { ..item(id, 0, 4), retries: 4 }) }
  expect attempts_in(edit schedule, 4) == "broken good broken broken"
}

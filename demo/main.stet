// Two thousand certificates were issued together, and so will expire together. Their issuer has to
// be renewed before them, and can sign 200 an hour. This plays through the last day, on which some
// attempts fail, and prints a line for each hour in which anything happens.

import renewals { Attempt, Item, Policy, Schedule }
import time

// Stands in for the real work. The issuer fails once, and so does every twentieth certificate.
fn renew(attempt: Attempt) -> Bool { attempt.number > 1 or attempt.renewal % 20 != 0 }

fn main() {
  start = time.parse("2027-03-01T00:00:00Z") else panic("that's a valid time")
  expires = start + 24h

  var schedule = Schedule.new(Policy { slot_length: 1h, capacity: 200, retries: 3 })
  schedule.register(Item { id: "issuer", earliest: start, expires: expires + 720h })
  for n in 1..=2000 {
    schedule.register(Item { id: "cert-{n}", earliest: start, expires, parent: "issuer" })
  }

  schedule.register(Item { id: "forgotten-key", earliest: start, expires: start + 2h })
  schedule.set_capacity(start + 12h, 0)  // The issuer is down for maintenance at noon.
  for warning in schedule.plan(start).at_risk { Console.print("warning: {warning}") }

  for hour in 0..24 {
    now = start + 1h * hour
    var renewed = 0, failed = 0
    for attempt in schedule.release(now) {
      if renew(attempt) {
        schedule.report_success(attempt)
        renewed += 1
      } else {
        schedule.report_failure(attempt)
        failed += 1
      }
    }

    if renewed + failed == 0 { continue }
    at_risk = schedule.plan(now).at_risk.size
    Console.print("{hour.zero_pad(2)}:00  {renewed} renewed, {failed} failed, {at_risk} at risk")
  }

  Console.print("{schedule.plan(expires).bookings.size} left unrenewed")
}

// Carries on from a file each time that it's run, and may crash at any point. It follows the steps
// that README.md gives under "Restarts".

import io
import renewals { Attempt, Item, Policy, Schedule }

const policy = Policy { slot_length: 1h, capacity: 100 }

fn renew(attempt: Attempt) -> Bool {  // Your own work goes here.
  Console.print("renewing {attempt.id}, attempt {attempt.number}")
  io.save("receipt-{attempt.renewal}", attempt.id)
  true
}

// Ask whoever does the renewing whether this attempt went through.
fn has_succeeded(attempt: Attempt) -> Bool { io.exists("receipt-{attempt.renewal}") }

fn report(edit schedule: Schedule, attempt: Attempt, is_success: Bool) {
  if is_success { schedule.report_success(attempt) } else { schedule.report_failure(attempt) }
}

fn start() -> Schedule {
  if not io.exists("schedule.txt") { return Schedule.new(policy) }
  var schedule = Schedule.restore(io.read_text("schedule.txt"), policy)

  // The last run may have stopped before, during or after any of these.
  for running in schedule.running() {
    report(edit schedule, running.attempt, has_succeeded(running.attempt))
  }

  schedule
}

fn tick(edit schedule: Schedule, now: Moment) {
  attempts = schedule.release(now)
  io.save("schedule.txt", schedule.save())  // This has to succeed before any attempt is made.
  for attempt in attempts { report(edit schedule, attempt, renew(attempt)) }
  io.save("schedule.txt", schedule.save())  // This only leaves less to settle.
}

// The first run renews both items, and later runs find nothing to do.
fn main() {
  now = Clock.now()
  var schedule = start()
  for id in ["web", "mail"] {
    if schedule.status(id) is none {
      schedule.register(Item { id, earliest: now - 24h, expires: now + 3h })
    }
  }

  tick(edit schedule, now)
}

// Makes the same calls on two schedules, of which one is often saved and restored, and compares
// every answer. Capacity is scarce and families are large, so that the planner's ties matter.

import random
import renewals { Attempt, Item, Policy, Refusal, Schedule }
import ./helpers { hour }

const id_count = 24

type Twins { kept: Schedule, restarted: Schedule }

// Makes a call that may be refused on both.
fn Twins.call(edit self, make: fn(edit Schedule) fails Refusal) {
  var refusal: Refusal? = none, twins_refusal: Refusal? = none
  make(edit @kept) catch e { refusal = e }
  make(edit @restarted) catch e { twins_refusal = e }
  expect refusal == twins_refusal
}

fn Twins.release(edit self, now: Moment) -> List<Attempt> {
  attempts = @kept.release(now)
  expect @restarted.release(now) == attempts
  attempts
}

fn Twins.compare(self, now: Moment) {
  expect @restarted.plan(now) == @kept.plan(now) and @restarted.running() == @kept.running()
  expect every n in 0..id_count { @restarted.status("{n}") == @kept.status("{n}") }
  expect @restarted.save() == @kept.save()
}

fn draw_item(edit rng: random.Rng, now: Int, last_id: Text) -> Item {
  earliest = now - 3 + rng.below(6)
  Item {
    id: "{rng.below(id_count)}",
    earliest: hour(earliest),
    expires: hour(earliest + rng.below(16)) + 1m * rng.below(60),
    parent: match rng.below(4) {
      0 => none
      1 => "{rng.below(id_count)}"
      else => last_id
    },
    retries: if rng.below(3) == 0 { rng.below(5) } else { none },
  }
}

// Returns how many attempts were released.
fn run(seed: Int, changes: Bool = false) -> Int {
  var rng = random.new(seed)
  policy = Policy {
    slot_length: 1h,
    capacity: 1 + rng.below(2),
    retries: rng.below(3),
    retry_gap: 1 + rng.below(3),
    spare_percent: rng.below(100),
  }

  var twins = Twins { kept: Schedule.new(policy), restarted: Schedule.new(policy) }
  var now = -5, last_id = "0", attempts = List<Attempt>()
  for _ in 0..150 {
    match rng.below(20) {
      0..=6 => {
        item = draw_item(edit rng, now, last_id)
        twins.call(schedule => schedule.register(item))
        last_id = item.id
      }
      7..=10 => {
        now += [-1, 0, 1, 1, 2][rng.below(5)]
        attempts.append(twins.release(hour(now)))
      }
      11..=16 => if rng.choice(attempts.last_items(4)) is some(attempt) {
        if rng.below(3) > 0 {
          twins.call(schedule => schedule.report_success(attempt))
        } else {
          twins.call(schedule => schedule.report_failure(attempt))
        }
      }
      17 => {
        first = now - 4 + rng.below(10)
        capacity = max(rng.below(5) - 2, 0)
        for at in first..=first + rng.below(5) {
          twins.call(schedule => schedule.set_capacity(hour(at), capacity))
        }
      }
      18 => {
        ids = List.filled_by(1 + rng.below(3), _ => "{rng.below(id_count)}")
        twins.call(schedule => schedule.remove(ids))
      }
      else => {
        time = hour(now - 1 + rng.below(3))
        twins.call(schedule => schedule.forget_slots_before(time))
      }
    }

    if changes and rng.below(2) == 0 {
      ids = List.filled_by(1 + rng.below(2), _ => "{rng.below(id_count)}")
      expires = hour(now - 3 + rng.below(16))
      twins.call(schedule => schedule.change_expiry(ids, expires))
    }

    if rng.below(2) == 0 {
      text = twins.restarted.save()
      twins.restarted = Schedule.restore(text, if rng.below(2) == 0 { policy } else { none })
    }

    twins.compare(hour(now))
  }

  attempts.size
}

test "restarts change no answer, whatever a caller does" (seed: Int) { _ = run(seed) }

test "restarts change no answer when expiries change too" (seed: Int) {
  _ = run(seed, changes: true)
}

test "those runs release plenty of attempts" {
  var released = 0
  for seed in 0..200 { released += run(seed) }
  expect released > 2000
}

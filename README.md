# renewals
Thousands of credentials or subscriptions that were created on one day will all expire on another. This Stet package spreads their renewals backward from the expiry, as late as is safe: within each time slot's capacity, with room for failed attempts, and parents before their children. It releases the renewals that are due, and warns about the items that it can't protect.

Add it to a program with `stet add DIR acme/renewals`, where DIR is this folder and `acme` is any scope.

```stet
import acme/renewals { Item, Policy, Schedule }

fn renew(id: Str) -> Bool {  // Your own work goes here.
  Console.print("renewing {id}")
  true
}

// Call this near the start of every slot, with Clock.now().
fn tick(edit schedule: Schedule, now: Moment) {
  for attempt in schedule.release(now) {
    if renew(attempt.id) { schedule.report_success(attempt) } else { schedule.report_failure(attempt) }
  }

  for warning in schedule.plan(now).at_risk { Log.line("{warning}") }
}

fn main() {
  now = Clock.now()
  var schedule = Schedule.new(Policy { slot_length: 1h, capacity: 100, retries: 2 })
  schedule.register(Item { id: "issuer", earliest: now, expires: now + 720h })
  schedule.register(Item { id: "web", earliest: now, expires: now + 48h, parent: "issuer" })

  // Two days pass. This prints "renewing issuer", and three slots later "renewing web".
  for hour in 0..48 { tick(edit schedule, now + 1h * hour) }
}
```
demo/main.stet plays through the last day of 2,000 certificates, with failures and a maintenance hour.

## Calls
| Call | What it does |
|-|-|
| `register(item)` | Asks for one renewal. Register a parent before its children. Once an item is renewed, register it again with its new expiry. |
| `plan(now)` | Returns each renewal's slot in `bookings`, and the `at_risk` list. It changes nothing. |
| `release(now)` | Returns the attempts to make now. |
| `report_success(attempt)`, `report_failure(attempt)` | Ends an attempt. A late or repeated report is refused. |
| `status(id)` | Says whether an item is waiting, waiting for its parent, running or renewed. |
| `remove(ids)` | Forgets items, including renewed ones, whose ids are kept until then. |
| `set_capacity(time, n)` | Gives one slot its own capacity, from the next `plan` or `release`. A capacity of 0 closes it. |
| `forget_slots_before(time)` | Frees the counts of past slots, for a program that runs for long with short slots. |

A call that's refused fails with a `Refusal`, and changes nothing. A Schedule reads no clock and saves nothing. After a restart, register the unfinished items again, and use `set_capacity` to take what was already released off the current slot.

## How it plans
- **The margin** is an open slot for each of `retries` (2 by default, and an item can have its own). Each retry takes the first open slot that's at least `retry_gap` slots (1 by default) after the attempt before it. A closed slot counts toward that gap, and a slot that's full of other renewals still counts as open. Only slots that lie wholly between an item's `earliest` and its expiry count as in time, so choose slots that are short beside that window, and long enough for an attempt.
- **A parent** goes early enough for its remaining retries to fit in the same way before its children.
- **Retries** go in the first slot with room, and count against its capacity. A crowd leaves `spare_percent` of each slot free for them (10 by default). Set it above the share of attempts that you expect to fail.
- **An item at risk still gets a slot,** the first with room. Its warning says why (`expired`, `unreported`, `failed`, `too_little_time`, `parent` or `no_capacity`), and `misses_expiry` says whether even that slot is too late.

`plan` and `release` each plan afresh, which takes 0.1 to 0.3 s for 100,000 items (test/scale.stet). So call them a few times in a slot, and not once for each item. A year of closed nights and weekends adds little to that. The cost is a step for each closure that an item's retries cross, so margins that span months, such as 1,000 retries, take up to 0.7 s.

## What's proved
These hold for any run of calls, with times in any order:
- No slot releases more attempts than its capacity, counting retries.
- In a plan, every unfinished renewal either has a slot that leaves an open slot for each of its retries before it expires, or is in the at-risk list.
- In a plan, a waiting child is either booked after an open slot for each retry that its parent has left, or is in the at-risk list.
- A child is never released until the renewal that its parent had unfinished, when the child was registered, is reported as a success.
- Nothing is released before its `earliest`, while an attempt at it is running, or once it's renewed.
- A renewal stays unfinished until its running attempt is reported as a success, or it's removed.

**Checked on every call:** a plan's bookings fit the capacity that each slot has left, and none that's still to be released is in the past or too early.

**Only tested:** the choice of slots, the count of a parent's failed attempts, that `release` does return all that's due, and that an item is listed as at risk only for a true reason. The tests use a model and, for small cases, a search of every plan, both with and without closed slots. They find that:
- Without parents, nothing is at risk if any plan protects everything, and no plan renews more items before they expire.
- In a new plan with nothing at risk and no places kept spare, no renewal could move to a later slot and stay safe.
- A plan with nothing at risk stays that way, as long as each slot's attempts are released and succeed.

With parents, finding the best plan is NP-hard, so under tight capacity an item may be listed as at risk although some other plan would protect it.

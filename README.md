# renewals
Thousands of credentials or subscriptions that were created on one day will all expire on another. This Stet package spreads their renewals backward from the expiry, as late as is safe: within each time slot's capacity, with room for failed attempts, and parents before their children. It releases the renewals that are due, and warns about the items that it can't protect.

Add it to a program with `stet add DIR acme/renewals`, where DIR is this folder and `acme` is any scope.

```stet
import acme/renewals { Item, Policy, Schedule }

fn renew(id: Str) -> Bool {  // Your own work goes here.
  Console.print("renewing {id}")
  true
}

// Call this near the start of every slot, with Clock.now().
fn tick(edit schedule: Schedule, now: Moment) {
  for attempt in schedule.release(now) {
    if renew(attempt.id) { schedule.report_success(attempt) } else { schedule.report_failure(attempt) }
  }

  for warning in schedule.plan(now).at_risk { Log.line("{warning}") }
}

fn main() {
  now = Clock.now()
  var schedule = Schedule.new(Policy { slot_length: 1h, capacity: 100, retries: 2 })
  schedule.register(Item { id: "issuer", earliest: now, expires: now + 720h })
  schedule.register(Item { id: "web", earliest: now, expires: now + 48h, parent: "issuer" })

  // Two days pass. This prints "renewing issuer", and three slots later "renewing web".
  for hour in 0..48 { tick(edit schedule, now + 1h * hour) }
}
```
demo/main.stet plays through the last day of 2,000 certificates, with failures and a maintenance hour.

## Calls
| Call | What it does |
|-|-|
| `register(item)` | Asks for one renewal. Register a parent before its children. Once an item is renewed, register it again with its new expiry. |
| `plan(now)` | Returns each renewal's slot in `bookings`, and the `at_risk` list. It changes nothing. |
| `release(now)` | Returns the attempts to make now. |
| `report_success(attempt)`, `report_failure(attempt)` | Ends an attempt. A late or repeated report is refused. |
| `status(id)` | Says whether an item is waiting, waiting for its parent, running or renewed. |
| `running()` | Lists the attempts that haven't been reported, each with the start of the slot that released it. The earliest slot is first, and within a slot the one that was registered first. |
| `remove(ids)` | Forgets items, including renewed ones, whose ids are kept until then. |
| `set_capacity(time, n)` | Gives one slot its own capacity, from the next `plan` or `release`. A capacity of 0 closes it. |
| `forget_slots_before(time)` | Frees the counts of past slots, for a program that runs for long with short slots. |

A call that's refused fails with a `Refusal`, and changes nothing. A Schedule reads no clock and saves nothing. After a restart, register the unfinished items again, each with its `parent` only if it was still waiting for it, and use `set_capacity` to take what was already released off the current slot.

## When a child waits
A child waits for the renewal that its parent has unfinished, even if that costs the child its margin or its expiry, with a warning. But that renewal isn't required if both of these are true:
- The parent expires no sooner than the child does.
- The parent's soonest slot is the child's last slot or later, so that waiting would be sure to make the child miss its expiry.

A child's *last slot* is the last that ends by its expiry. A renewal's *soonest slot* is the first that starts at or after its `earliest`. If it's itself still waiting for a parent, its soonest slot is also after that parent's soonest, and so on upward. Capacity, closed slots, retries and attempts already made play no part.

So a 48-hour certificate doesn't wait for next year's renewal of its issuer. It's treated as if its parent were already renewed: its status is `waiting`, it doesn't pull the parent forward, it's never at risk for `parent`, and it doesn't stop the parent being removed.

This is settled once, when the child is registered. So the child still doesn't wait if it keeps failing until the parent's time has come.

## How it plans
- **The margin** is an open slot for each of `retries` (2 by default, and an item can have its own). Each retry takes the first open slot that's at least `retry_gap` slots (1 by default) after the attempt before it. A closed slot counts toward that gap, and a slot that's full of other renewals still counts as open. Only slots that lie wholly between an item's `earliest` and its expiry count as in time, so choose slots that are short beside that window, and long enough for an attempt.
- **A parent** goes early enough for its remaining retries to fit in the same way before its children.
- **Retries** go in the first slot with room, and count against its capacity. A crowd leaves `spare_percent` of each slot free for them (10 by default). Set it above the share of attempts that you expect to fail.
- **An item at risk still gets a slot,** the first with room. Its warning says why (`expired`, `unreported`, `failed`, `too_little_time`, `parent` or `no_capacity`), and `misses_expiry` says whether even that slot is too late.

`plan` and `release` each plan afresh, which takes 0.1 to 0.3 s for 100,000 items (test/scale.stet). With thousands of them at risk it takes longer, up to 2.5 s where they're in large families. So call them a few times in a slot, and not once for each item. A year of closed nights and weekends adds little to that. The cost is a step for each closure that an item's retries cross, so margins that span months, such as 1,000 retries, take up to 0.7 s even with none at risk. `register` takes about a microsecond, even under a chain of 100,000 parents.

## What's proved
These hold for any run of calls, with times in any order.

**Waiting**
- A child waits from its registration exactly if its parent has a renewal that's required, as "When a child waits" defines it. One that isn't waiting never starts to.
- A child is never left waiting for a renewal whose soonest slot is the child's last slot or later, if that parent expires no sooner than the child does.

**Releases**
- No slot releases more attempts than its capacity, counting retries.
- `release` returns exactly the waiting renewals that a plan at that time books in the current slot.
- If a renewal is free to go, and it's a retry or would lack its margin in the next slot, then `release` returns it or fills the slot with others.
- A child is never released until its parent's required renewal is reported as a success.
- Nothing is released before its `earliest`, before the retry gap has passed, while an attempt at it is running, or once it's renewed.
- A renewal stays unfinished until its running attempt is reported as a success, or it's removed.

**Bookings**
- Every unfinished renewal is booked exactly once, even if it's at risk, and the bookings fit the capacity that each slot has left.
- A running attempt has the slot that released it. No other booking is in the past, before its `earliest`, within the retry gap, or in or before the slot of a parent that it waits for.
- A retry, or a renewal that lacks its margin, passes over no slot with room, except to wait for its parent's retries.
- The function that works out deadlines returns the last open slot from which a given number of retries fit by a given slot. That the planner asks it for no more room than a renewal needs is only tested.

**Warnings**
- Every unfinished renewal either has a slot that leaves an open slot for each of its retries before it expires, or is in the at-risk list.
- A waiting child is either booked after an open slot for each retry that its parent has left, or is in the at-risk list. The parent's count of failures is the number of its `report_failure` calls that were accepted.
- An item is listed, once, exactly if it fails one of those two rules, has expired, or has an attempt that's unreported after the retry gap.
- Each warning's reason and `misses_expiry` are true of the plan that it's in. So `no_capacity` means that the item is running without its margin, or that every slot that it could have, and that leaves its margin, is closed or full.

It's also proved exactly when each call is refused.

**Where the proofs stop.** They're about calls that return. That `register`, `plan` and `release` finish without a panic is only tested, up to 100,000 items and with the most extreme times. Nor do the proofs say who gets scarce capacity, or that a renewal goes as late as its deadline allows.

**Only tested:** those two choices, the spare places, an attempt's `number`, which `Refusal` is given, and whether a warning says `parent` or `no_capacity` when both are true. The tests use a model whose runs close and forget slots. For small cases they also search every plan, with and without closed slots and spare places, and they check crowds at the default 10%. They find that:
- Without parents, nothing is at risk if any plan protects everything, and no plan renews more items before they expire.
- A shortage doesn't put items at risk that are over before it. With parents there are rare exceptions.
- With room for all and no failures, an item is renewed in time if it has a slot in time and its parent expires no sooner.
- A waiting child that no amount of capacity could save costs no other item its expiry.
- Items that keep failing take turns with the others, so all that aren't waiting for them are renewed in the end.
- In a new plan with nothing at risk, no renewal could move to a later slot and stay safe, except by taking a spare place. Without parents, it only takes one if it has no other room in time.
- In other plans, the same goes for a safe first attempt with no children, unless the schedule is nearly full and many items are at risk or being retried. NOTES.md has an example.
- A plan with nothing at risk stays that way, as long as `release` is called in every slot, even one with no bookings, and its attempts succeed.

Under tight capacity, the plan isn't always the best one. Once some item has to be at risk, more may be than need be. With parents, finding the best plan is NP-hard, so an item may be at risk, or even miss its expiry, although some other plan would protect it. It's listed either way.

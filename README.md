# renewals
Thousands of credentials or subscriptions that were created on one day will all expire on another. This Stet package spreads their renewals backward from the expiry, as late as is safe: within each time slot's capacity, with room for failed attempts, and parents before their children. It releases the renewals that are due, and warns about the items that it can't protect.

## Getting started
Add the package to a program with `stet add DIR acme/renewals`, where DIR is this folder and `acme` is any scope. Register each item in a `Schedule`. Then call `release` as time passes, make the attempts that it returns, and report how each one ended. A Schedule reads no clock, touches no file and renews nothing itself.

```stet
import acme/renewals { Item, Policy, Schedule }

fn renew(id: Str) -> Bool {  // Your own work goes here.
  Console.print("renewing {id}")
  true
}

// Call this near the start of every slot, with Clock.now().
fn tick(edit schedule: Schedule, now: Moment) {
  for attempt in schedule.release(now) {
    if renew(attempt.id) { schedule.report_success(attempt) } else { schedule.report_failure(attempt) }
  }

  for warning in schedule.plan(now).at_risk { Log.line("{warning}") }
}

fn main() {
  now = Clock.now()
  var schedule = Schedule.new(Policy { slot_length: 1h, capacity: 100, retries: 2 })
  schedule.register(Item { id: "issuer", earliest: now, expires: now + 720h })
  schedule.register(Item { id: "web", earliest: now, expires: now + 48h, parent: "issuer" })

  // Two days pass. This prints "renewing issuer", and three slots later "renewing web".
  for hour in 0..48 { tick(edit schedule, now + 1h * hour) }
}
```

For a larger example, run `stet run demo/main.stet` in this folder. It plays through the last day of 2,000 certificates, with failures and a maintenance hour.

## How it plans
**Time is divided into slots,** and each may release as many attempts as its capacity. A slot with a capacity of 0 is *closed*, and any other is *open*, even if it's full. Only slots that lie wholly between an item's `earliest` and its expiry count as in time, so choose slots that are short beside that window, and long enough for an attempt.

**An item's margin is an open slot for each of its retries, before it expires.** The policy's `retries` is 2 by default, and an item can have its own. Each retry takes the first open slot that's at least `retry_gap` slots (1 by default) after the attempt before it, and closed slots count toward that gap. A renewal is booked as late as leaves its margin. So with hourly slots, an item that expires at hour 48 is booked at hour 45, which leaves hours 46 and 47 for retries. A crowd that doesn't fit in one slot spreads into earlier ones.

**A parent goes before its children,** early enough for its remaining retries to fit in between. A child that can't go yet doesn't draw it further forward, even if that child is at risk.

**A failed renewal is retried** in the first slot with room, and counts against that slot's capacity. A crowd leaves `spare_percent` of each slot free for retries (10 by default). Set that above the share of attempts that you expect to fail.

**An item that can't be protected is listed as at risk,** and still gets the first slot with room. Its warning says why (`expired`, `unreported`, `failed`, `too_little_time`, `parent` or `no_capacity`), and `misses_expiry` says whether even that slot is too late.

**In a shortage, an item that's too late goes after those that can be saved.** But it goes before a retry that has *time in hand*, which is one that could trade slots with it and still have its whole margin, with room for its retries before its own children. So do the parents that it waits for. Each release remembers its plan, so that the warnings stay on the same items. An item that it booked in time is only given up if fewer then expire, or if something has changed.

NOTES.md has the finer rules, such as how ties are broken and when a call is refused.

## Calls
| Call | What it does |
|-|-|
| `register(item)` | Asks for one renewal. Register a parent before its children. Once an item is renewed, register it again with its new expiry. |
| `change_expiry(ids, expires)` | Gives unfinished items one new expiry, from the next `plan` or `release`. |
| `plan(now)` | Returns each renewal's slot in `bookings`, and the `at_risk` list. It changes nothing. |
| `release(now)` | Returns the attempts to make now. |
| `report_success(attempt)`, `report_failure(attempt)` | Ends an attempt. A late or repeated report is refused. |
| `status(id)` | Says whether an item is waiting, waiting for its parent, running or renewed. |
| `running()` | Lists the attempts that haven't been reported, each with the start of the slot that released it. The earliest slot is first, and within a slot the one that was registered first. |
| `remove(ids)` | Forgets items, including renewed ones, whose ids are kept until then. |
| `set_capacity(time, n)` | Gives one slot its own capacity, from the next `plan` or `release`. A capacity of 0 closes it. |
| `forget_slots_before(time)` | Frees the counts of past slots, for a program that runs for long with short slots. |
| `save()` | Returns the whole schedule as one text, for you to store. It changes nothing. |
| `Schedule.restore(text)`, `Schedule.restore(text, policy)` | Returns the schedule that was saved, with its own policy or a new one. |

A call that's refused fails with a `Refusal`, or for `restore` a `RestoreRefusal`, and changes nothing.

## When a child waits
A child waits for the renewal that its parent has unfinished, even if that costs the child its margin or its expiry, with a warning. But that renewal isn't required if both of these are true:
- The parent expires no sooner than the child does.
- The parent's soonest slot is the child's last slot or later, so that waiting would be sure to make the child miss its expiry.

A child's *last slot* is the last that ends by its expiry. A renewal's *soonest slot* is the first that starts at or after its `earliest`. If it's itself still waiting for a parent, its soonest slot is also after that parent's soonest, and so on upward. Capacity, closed slots, retries and attempts already made play no part.

So a 48-hour certificate doesn't wait for next year's renewal of its issuer. It's treated as if its parent were already renewed: its status is `waiting`, it doesn't pull the parent forward, it's never at risk for `parent`, and it doesn't stop the parent being removed.

This is settled when the child is registered, and time doesn't alter it. So the child still doesn't wait if it keeps failing until the parent's time has come.

## Changing an expiry
`schedule.change_expiry(["web", "mail"], now + 96h)` gives both items that expiry, and they're then booked and warned about by it. It may be earlier or later than theirs, or already past. An id that's given twice counts once, and an empty list changes nothing.

Each is still the same renewal, with its `earliest`, its parent, its own retries, its failures and its place in the order of registration. So an item that has failed is still planned as a retry, even after an extension. A running attempt stays running, and you report it as before.

**A change can make a child start or stop waiting.** It settles the wait again, by the rule above, for each item whose expiry it alters and all those below it, parents first. So the 48-hour certificate starts to wait if it's extended past its issuer's renewal, and stops if it's cut back. "Limits" gives two cases in which a child doesn't start to wait.

The whole change is refused for the first id in your list that isn't registered (`unknown_item`), is already renewed (`already_renewed`), or would have its `earliest` after its expiry (`earliest_after_expiry`).

## Restarts
A restored schedule answers every call as the saved one would have. But **it can only know what was saved.** Registrations, changes of expiry, reports and capacities that came after the save are lost, and an attempt that was released after it will be released again. So:
- **Save after `release`, and store the text before you make any of its attempts.** If it can't be stored, don't make them. A crash then never repeats an attempt.
- **After restoring, settle each attempt in `running()`.** It may have succeeded, failed or never begun, so find out and report it. One that never began counts as a failure, and is retried. While you can't tell, or it may still be under way, leave it running: it's listed as `unreported`, and isn't repeated.
- **Restore only the latest text, and in one program at a time.** Two copies of a schedule would each release the same attempts.

demo/restart.stet is a short program that follows these steps, and its test crashes it at many points. To start from a copy of it, change its import to `acme/renewals`. If your package.stet has `limits`, let it edit schedule.txt and receipt-*.

**A new policy** needs the same slot length. It changes no failures, running attempts or waits.
- Its capacity applies to every slot, past ones too, except those that are forgotten or that you gave their own. What a slot has released stays counted. If that's the new capacity or more, the slot is full, but isn't closed.
- Its retries apply to each item that has none of its own, its gap counts from an item's last attempt, and its spare share applies from the next plan.

**A bad text** is refused whole, as `damaged`, `unknown_version` or `different_slot_length`. Store the text exactly, since even an added newline is damage. A text names its format's version, and later versions of the package will open it.

## Limits
**Capacity and retries**
- **A margin reserves no places.** If 1,000 items expire together with a capacity of 100, none is at risk, but 690 expire if each fails once. Raise `spare_percent` for that. It's rounded down, so below a capacity of 10 the default keeps no place spare.
- **A retry is planned by the retries that it has left, but warned about by its whole margin.** So it can be put off and listed as `failed`, for an item that could safely have waited.
- **An expired item that keeps failing holds up a retry** for as long as that has time in hand, and so also any expired child that waits for that retry. Remove items that can never be renewed.
- **A plan counts on the places that are left in the current slot.** Once a parent succeeds, its children may be booked there. In a shortage, call `release` again then, or some of them may expire.
- **Under tight capacity, the plan isn't always the best one.** Once some item has to be at risk, more may be than need be. With parents, finding the best plan is NP-hard, so an item may be at risk, or even miss its expiry, although some other plan would protect it. It's listed either way.
- **A later shortage can add to the items at risk before it,** if some of those are at risk already. That happens rarely with parents, and more often if a crowd fills the time in between.
- **A safe renewal can be booked early** if the schedule is nearly full, and many items are at risk or being retried. NOTES.md has an example.

**Parents**
- **A child can go before its parent, with no warning,** in two cases, even if that parent has expired. A child that has already been released never starts to wait, so its retries can go first. And a child can only wait for the renewal that its parent had unfinished when the child was registered. So when you register renewed items again, do the parents first.
- **A child is only warned about its own parent's retries.** If a grandparent uses its retries, a child that wasn't listed can expire. Treat everything below a listed item as at risk too.
- **Whether a child waits ignores the present time.** One that's registered or changed in its last slot can wait for a parent that could have gone earlier, and expire. It's listed.
- **A parent still goes early for a waiting child that can't be saved.** Very rarely, a later plan then misses an improvement that it would otherwise have found.

**Time and storage**
- **Part of a slot is never of use.** An item with less than a slot left ranks with those that have expired, so one that expired last week can go before it. Two expiries in one slot count as equal. `earliest: now` loses the rest of the current slot, and an item whose window is inside one slot can expire before it's released. These items are listed.
- **A wrong clock has a lasting effect.** If an attempt is released at a time far in the future and fails, its retry is booked after that time, until you remove the item and register it again. `forget_slots_before` with such a time closes every slot until then, and no call undoes that. The items are listed.
- **A saved text is neither secret nor tamper-proof.** Ids are readable in it. Its checksum is against accidents, and doesn't stop someone who can write to your store from putting another valid schedule there.

## Speed
These times are for 100,000 items. To time your own machine, build and run test/scale.stet.
- **`plan` and `release`** each plan afresh, which takes 0.1 to 0.3 s. With thousands of items at risk it takes longer, up to 2.5 s where they're in large families. So call them a few times in a slot, and not once for each item.
- **Closed slots** cost a step for each closure that an item's retries cross. A year of closed nights and weekends adds little, but margins that span months, such as 1,000 retries, take up to 0.7 s even with nothing at risk.
- **`register`** takes about a microsecond, even under a chain of 100,000 parents.
- **`change_expiry`** looks at every item. It takes up to about 0.1 s, even in one chain, whether it changes one item or all, so change many at once where you can. Each new expiry needs its own call, so giving 2,000 items different dates takes about a minute.
- **`save`** takes about 0.03 s, and **`restore`** 0.1 to 0.2 s, even in one chain. The text is about 15 MB, and holds nothing for each removed item or forgotten slot.

## What's proved
These hold for any run of calls that return, with times in any order, and with restarts between them. A restart here restores a text that was saved after the last call, since an older one can repeat attempts and reuse a slot's places.

**Waiting**
- A newly registered child waits exactly if its parent then has a renewal that's required, as "When a child waits" defines it. One that isn't waiting never starts to, except by a change of expiry.
- When a child's expiry or an ancestor's is changed, the child waits exactly if it has never been released, and the parent's renewal that it was registered under is unfinished and now required. No other wait changes.
- A child is never left waiting for a renewal whose soonest slot is the child's last slot or later, if that parent expires no sooner than the child does.

**Changes of expiry**
- An accepted change gives just the listed items the new expiry, which is then the one that everything below goes by. Every item keeps its `earliest`, parent, retries, failures, running attempt and place in the order of registration, and every slot keeps its count and capacity.
- A refusal names the first id that can't be changed, with the right reason.
- A change that's refused, or that alters no expiry, changes nothing at all.

**Releases**
- No slot releases more attempts than its capacity, counting retries. One whose capacity a new policy has lowered to its count or below releases no more.
- `release` returns exactly the renewals that a plan at that time books in the current slot, apart from those already running.
- If a renewal is free to go, and it's a retry or would lack its margin in the next slot, then `release` returns it or fills the slot with others.
- A child is never released until its parent's required renewal is reported as a success, or a change of expiry makes it no longer required. This leaves out a renewal that was registered after the child, or that only became required after the child's first attempt. The child can go before either of those, with no warning.
- Nothing is released before its `earliest`, before the retry gap has passed, while an attempt at it is running, or once it's renewed.
- A renewal stays unfinished until its running attempt is reported as a success, or it's removed.

**Bookings**
- Every unfinished renewal is booked exactly once, even if it's at risk, and the bookings fit the capacity that each slot has left.
- A running attempt has the slot that released it. No other booking is in the past, before its `earliest`, within the retry gap, or in or before the slot of a parent that it waits for.
- A retry, or a renewal that lacks its margin, passes over no slot with room, except to wait for its parent's retries.
- Deadlines are worked out exactly, as the last open slot that leaves room for a given number of retries.

**Warnings**
- Every unfinished renewal either has a slot that leaves an open slot for each of its retries before it expires, or is in the at-risk list.
- A child that's waiting for its parent is either booked after an open slot for each retry that its parent has left, or is in the at-risk list. The parent's count of failures is the number of its `report_failure` calls that were accepted.
- An item is listed, once, exactly if it fails one of those two rules, has expired, or has an attempt that's unreported after the retry gap.
- Each warning's reason and `misses_expiry` are true of the plan that it's in. So `no_capacity` means that the item is running without its margin, or that every slot that it could have, and that leaves its margin, is closed or full.

**Restarts**
- If `restore` accepts a saved text, under any policy, each item has the same expiry, status, attempts, failures and wait as before. Each slot has the same count, and keeps its own capacity or stays forgotten. The policy is the new one, or else the saved one.
- So no restart repeats a running attempt, frees a waiting child, or gives a slot back a place that it has used.
- `running` lists each running attempt once, with the start of its slot, and nothing else.
- Whatever text it's given, `restore` finishes without a panic, unless memory runs out. No child in its result waits for a renewal that isn't required.
- A saved text is refused if it's cut short, has anything put after it, or has one byte changed after its size and checksum.

It's also proved exactly when each call but `restore` is refused.

## What's only tested
The proofs don't say who gets scarce capacity, or that a renewal goes as late as is safe. Nor do they cover the spare places, an attempt's `number`, which `Refusal` is given by calls other than `change_expiry`, or whether a warning says `parent` or `no_capacity` when both are true. That calls other than `restore` finish without a panic is also only tested.

**For plans,** the tests use a model whose runs close and forget slots, and change expiries. For small cases they also search every plan, with and without closed slots and spare places, and they check crowds at the default 10%. With the exceptions that "Limits" gives, they find that:
- Without parents or failures, nothing is at risk if any plan protects everything, and no plan renews more items before they expire.
- A shortage doesn't put items at risk that are over before it.
- With room for all and no failures, an item is renewed in time if it has a slot in time and its parent expires no sooner.
- A waiting child that no amount of capacity in the open slots could save costs no other item its expiry in any plan.
- An expired item that's free to go never waits behind a retry that has time in hand.
- If you release all that's booked in every slot, every attempt succeeds in its slot and nothing else changes, an item that a plan books in time isn't later left to expire, unless fewer items then expire in all.
- Items that keep failing take turns with the others, so all that aren't waiting for them are renewed in the end.
- In a new plan with nothing at risk, no renewal could move to a later slot and stay safe, except by taking a spare place. Without parents, it only takes one if it has no other room in time.
- In other plans, the same goes for a safe first attempt, even a parent's.
- A plan with nothing at risk stays that way, as long as `release` is called in every slot, even one with no bookings, and its attempts succeed.

**For restarts,** the tests find that:
- A text that `save` wrote is always accepted, and saves as the same text again.
- With the same policy, every later plan, attempt and refusal is exactly the same. The tests compare a schedule that's often restarted with one that never is. With new policies, they use the model.
- `running` is in order, any other change or addition of one character is refused, each refusal has the right reason, and a text in version 1 still opens.
- A text with a right checksum is refused if its past breaks a rule, as when a slot hasn't counted an attempt or a child that has never been released has skipped a required wait. `restore` checks that on every call.

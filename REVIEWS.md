# Reviews

## 2027-01-07, at b7815e6
Two bugs were found, both in who gets scarce capacity. In both, the item that's harmed is listed as at risk, and SPEC.md's three rules hold.

Unless a case says otherwise, slots are an hour long, slot n starts at hour n, and the policy has its defaults: 2 retries, a gap of 1 and 10% spare. Items may be renewed from hour 0 and are registered in the order given. Plans are made at hour 0.

### Bug 1: an item expires for the sake of a child that closed slots have already doomed
**Input.** The capacity is 1, and slots 1 to 62 are closed, as for a weekend. "web" expires at hour 30, and "ca" at hour 8760. "leaf" is registered under ca, and expires at hour 40.

**Right answer.** web gets slot 0 and is renewed in time, as it is without leaf. leaf has to follow ca, so no capacity in slot 0 could save it. NOTES.md says "A parent is only urgent for a child that it could still save", and ca couldn't even if it went at once. README.md says that such a child "costs no other item its expiry".

**What it did.** It booked ca in 0, web in 63 and leaf in 64, and released them in those slots. So web expired as well as leaf, and the last open slot went to a parent with a year left. It's the same with 0 retries, or if leaf is changed from hour 200 to 40. With a capacity of 100 and 100 of each item (each leaf under its own ca), slot 0 released all 100 parents, and every web and leaf was booked after its expiry.

### Bug 2: a shortage three weeks away takes an item's margin today
**Input.** The capacity is 2, and there are no parents or closed slots.

| Items | Earliest | Expiry | Own retries |
|-|-|-|-|
| a | 1 | 5 | |
| b | 1 | 2 | 0 |
| c | 0 | 3 | 1 |
| d | 1 | 6 | 4 |
| f0 to f999 | 0 | 8760 | |
| odd | 0 | 8759 | 0 |
| x0 to x3 | 500 | 502 | |
| z0 and z1 | 500 | 503 | |

**Right answer.** None of a to d is at risk, as with c in 0, b and d in 1, and a in 2. That's the plan without the x and z items, and also the plan without odd. NOTES.md says that a margin is given up to save an expiry "only in the stretch of time that's short of capacity". README.md says that a shortage "doesn't put items at risk that are over before it", and made an exception only for parents.

**What it did.** It left slot 0 empty, booked b and c in 1 and a and d in 2, and listed d as `no_capacity`. Hourly releases followed that plan. When d failed four times, its last retry was released at hour 6, too late. Without the shortage at hour 500, that retry was released at hour 5.

### For the owner to decide
README.md or NOTES.md allows each of these. Each was tried, and could hurt a user.
1. **A child that has failed once goes before its parent, with no warning** (NOTES.md's second open question). ca may be renewed from hour 100 and expires at 800. leaf, under it, expires at 48, and fails at hour 45. Change leaf to hour 900, so that ca now expires first. A release at hour 46 returns leaf, and nothing is at risk. Had it not been tried, it would wait for ca.
2. **A child doesn't wait for a renewal that was registered after it, even of an expired parent.** ca is renewed, leaf is registered under it to expire at hour 200, and then ca is registered again to expire at 100. ca fails at 97. The next release, at 197, returns both, and only ca is listed. A caller that registers its renewed items again in any order would meet this.
3. **Whether a child waits ignores the present time.** With a capacity of 10, ca expires at hour 800, and leaf under it at 48. At hour 10, change leaf to hour 11. ca is released at 10, and leaf at 11, too late. It's the same if leaf is first registered then. If ca's `earliest` is hour 10 and not 0, leaf doesn't wait, and is renewed in time. That follows "When a child waits", but is less than a reader would expect from rule 8.
4. **After an extension, an item that keeps failing can hold up an expired one for a year.** With a capacity of 1, "a" fails at hour 45, is changed to hour 8760, and keeps failing. "b" is then registered, having expired at hour 46. It's first released at hour 8760. Until then a takes every slot, though it has months in hand.
5. **A margin reserves no places.** With a capacity of 100, 1,000 items expire at hour 48, and none is at risk. If each fails just once, 690 are renewed after their expiry, although each has room for 2 retries. README.md does say to raise `spare_percent`. Below a capacity of 10, the default keeps no place spare.

### What was tried, and found nothing else
All of it went through a caller that isn't committed.
- About 800,000 random steps, against a separate model of the rules and a twin that was restored before each step. They had changes of expiry, families, failures, closed and forgotten slots, new policies, and clocks set back.
- About 190,000 small schedules, followed to the end, and planned again with one expiry extended or one item added. A change gave the same plan as registering with that expiry. In about 1 in 1,000, adding an expired or distant item made the plan worse for the others. The ones that were read already had items at risk, for which README.md allows that.
- The most extreme times and policies, odd ids (empty, control characters, a megabyte long, or holding a saved text), and deeply nested JSON with a right checksum. Nothing panicked, and every saved text was restored.
- 100,000 items in eight shapes, with and without a year of closed nights and weekends: each call took under 1 s. With a million items in one crowd, each took under 2 s.
- Both of README.md's programs, in a new project that added the package.

## 2027-01-07, second review, at dcaedb3
This looked at families of three levels, at whether a plan's warnings come true, and at times inside a slot. It found three more bugs, of which the last two are small. SPEC.md's three rules held. The case most likely to hurt a user is decision 6, which no document rules out.

The defaults are as above, and the numbers carry on from there. Bugs 1 and 2 are still open.

### Bug 3: a grandchild that's at risk gets the root renewed six weeks early, for nothing
**Input.** The capacity is 100. "root" expires at hour 8760. "ca", under root, may be renewed from hour 1000 and expires at 8760. "leaf", under ca, expires at hour 1003.

**Right answer.** root in 997, ca in 1000 and leaf in 1001, with only leaf at risk. That's the plan if root's `earliest` is hour 997. ca can't go before hour 1000, so an earlier root helps nobody. SPEC.md and NOTES.md's rule 7 say that renewals go as late as is safe, and the rule's only exception is a nearly full schedule. This one has three items.

**What it did.** It booked root in slot 0 and released it at hour 0. ca and leaf still went in 1000 and 1001. It's the same if leaf is changed from hour 1100 to 1003, which moves root from 1091 to 0. root also went at hour 0 with 5,000 leaves that expire at hour 1048.

### Bug 4: a retry is put off and listed as at risk, for an item that could have waited
**Input.** The capacity is 1. "a" expires at hour 48, and "b" at 51. Release every hour, and report a's attempts at 45 and 46 as failures. Change a to hour 50, and plan at hour 47.

**Right answer.** a in 47 and b in 48, with nothing at risk, since each then has its whole margin. That's the plan if b's `earliest` is hour 48. README.md says "Without parents, nothing is at risk if any plan protects everything".

**What it did.** It booked b in 47 and a in 48, listed a as `failed`, and released them in that order.

### Bug 5: within one slot, the earlier expiry doesn't go first
**Input.** Slots are 24 hours long, and the capacity is 1. "late" expires at hour 23, and "soon" at hour 1. Release at hour 0.

**Right answer.** soon. They're equally urgent and neither has been tried, and NOTES.md says "After that it's the earlier expiry, and then the one that was registered first".

**What it did.** It released late. If they're registered the other way round, it releases soon. Both are listed as at risk either way.

### For the owner to decide
README.md or NOTES.md allows each of these. Each was tried, and could hurt a user.

6. **In a shortage, the warnings can name the wrong items for weeks.** The capacity is 100, and everything may be renewed from hour 1000. ca expires at 8760, and 400 leaves under it and then 299 unrelated "web" items expire at 1006. Release every hour, and let every attempt succeed. For 1,000 hours, every plan says that 100 leaves will miss their expiry, and lists no web. Once ca succeeds, the leaves take the webs' slots. Every leaf is renewed in time, and 100 webs expire with six hours' warning. No fewer items expire for that. It happens without parents too: from hour 1000, take 300 items with 0 retries that expire at 1003, and 200 with the usual 2 that expire at 1004. Only the 200 are listed beforehand, and 100 of the 300 expire. README.md only promises that a plan lasts if nothing at all is at risk.
7. **Part of a slot is never treated as useful, so an item can expire that could have been saved.** Both cases have 24-hour slots, and both are listed. With a capacity of 1 at hour 240, an item that expired a week ago is released, and one with 23 hours left waits and expires. With a capacity of 100, a lone item that may be renewed from hour 1 and expires at 23 isn't released at hour 1, 2, 12 or 22, but at 24. `earliest: now`, as in README.md's first example, loses the rest of the current slot in that way.
8. **A child isn't warned about its grandparent's retries.** The capacity is 100. root has 4 retries, may be renewed from hour 1000 and expires at 8760. ca, under it, expires at 1004, and leaf, under ca, has 0 retries and expires at 1005. Only ca is listed until root first fails. If root uses its retries, leaf expires too.
9. **One wrong reading of the clock has a lasting effect.** "a" expires at hour 48. If it's released at hour 87600 and fails, then with the clock put right its retry is booked in 87601, and it expires. It has to be removed and registered again. After one `forget_slots_before` at hour 87600, every item is booked ten years on, even a new one after a restart, and no call undoes that. The items are listed in both cases.
10. **Extending a batch by 30 days is slow if its items have different expiries,** since each date needs its own call. With 100,000 items registered, 2,000 such calls took 59 s.

### What was tried, and found nothing else
All of it went through a caller that isn't committed. Each of the first four checks drew tens of thousands of random schedules, of up to eight batches of up to 80 items. They had families, gaps of up to 4, and slots that were closed, lowered or raised.
- A plan with nothing at risk stayed that way with two releases in each slot, reports that came late but within the gap, and past slots forgotten every hour.
- With no failures, no more items expired than the first plan said. With one or two parents and the policy's retries, none expired where a search found a plan that saves them all.
- With unlimited capacity, an item that wasn't listed, and had no listed ancestor, was renewed in time while items used up their retries.
- With tight capacity, one item's failures could cost it or another item its expiry, as in decision 5.
- In a crowd of 6,000 with 8% of attempts failing, the default spare places saved every item that kept within its retries. That was with gaps of 1, 4 and 24, with and without office hours.
- 100,000 items in random families, with a third or more at risk, up to 400,000 closed slots, 99% spare or unlimited capacity: each plan took about 2 s or less.

# Reviews

## 2027-01-07, at b7815e6
Two bugs were found, both in who gets scarce capacity. In both, the item that's harmed is listed as at risk, and SPEC.md's three rules hold.

Unless a case says otherwise, slots are an hour long, slot n starts at hour n, and the policy has its defaults: 2 retries, a gap of 1 and 10% spare. Items may be renewed from hour 0 and are registered in the order given. Plans are made at hour 0.

### Bug 1: an item expires for the sake of a child that closed slots have already doomed
**Input.** The capacity is 1, and slots 1 to 62 are closed, as for a weekend. "web" expires at hour 30, and "ca" at hour 8760. "leaf" is registered under ca, and expires at hour 40.

**Right answer.** web gets slot 0 and is renewed in time, as it is without leaf. leaf has to follow ca, so no capacity in slot 0 could save it. NOTES.md says "A parent is only urgent for a child that it could still save", and ca couldn't even if it went at once. README.md says that such a child "costs no other item its expiry".

**What it did.** It booked ca in 0, web in 63 and leaf in 64, and released them in those slots. So web expired as well as leaf, and the last open slot went to a parent with a year left. It's the same with 0 retries, or if leaf is changed from hour 200 to 40. With a capacity of 100 and 100 of each item (each leaf under its own ca), slot 0 released all 100 parents, and every web and leaf was booked after its expiry.

### Bug 2: a shortage three weeks away takes an item's margin today
**Input.** The capacity is 2, and there are no parents or closed slots.

| Items | Earliest | Expiry | Own retries |
|-|-|-|-|
| a | 1 | 5 | |
| b | 1 | 2 | 0 |
| c | 0 | 3 | 1 |
| d | 1 | 6 | 4 |
| f0 to f999 | 0 | 8760 | |
| odd | 0 | 8759 | 0 |
| x0 to x3 | 500 | 502 | |
| z0 and z1 | 500 | 503 | |

**Right answer.** None of a to d is at risk, as with c in 0, b and d in 1, and a in 2. That's the plan without the x and z items, and also the plan without odd. NOTES.md says that a margin is given up to save an expiry "only in the stretch of time that's short of capacity". README.md says that a shortage "doesn't put items at risk that are over before it", and made an exception only for parents.

**What it did.** It left slot 0 empty, booked b and c in 1 and a and d in 2, and listed d as `no_capacity`. Hourly releases followed that plan. When d failed four times, its last retry was released at hour 6, too late. Without the shortage at hour 500, that retry was released at hour 5.

### For the owner to decide
README.md or NOTES.md allows each of these. Each was tried, and could hurt a user.
1. **A child that has failed once goes before its parent, with no warning** (NOTES.md's second open question). ca may be renewed from hour 100 and expires at 800. leaf, under it, expires at 48, and fails at hour 45. Change leaf to hour 900, so that ca now expires first. A release at hour 46 returns leaf, and nothing is at risk. Had it not been tried, it would wait for ca.
2. **A child doesn't wait for a renewal that was registered after it, even of an expired parent.** ca is renewed, leaf is registered under it to expire at hour 200, and then ca is registered again to expire at 100. ca fails at 97. The next release, at 197, returns both, and only ca is listed. A caller that registers its renewed items again in any order would meet this.
3. **Whether a child waits ignores the present time.** With a capacity of 10, ca expires at hour 800, and leaf under it at 48. At hour 10, change leaf to hour 11. ca is released at 10, and leaf at 11, too late. It's the same if leaf is first registered then. If ca's `earliest` is hour 10 and not 0, leaf doesn't wait, and is renewed in time. That follows "When a child waits", but is less than a reader would expect from rule 8.
4. **After an extension, an item that keeps failing can hold up an expired one for a year.** With a capacity of 1, "a" fails at hour 45, is changed to hour 8760, and keeps failing. "b" is then registered, having expired at hour 46. It's first released at hour 8760. Until then a takes every slot, though it has months in hand.
5. **A margin reserves no places.** With a capacity of 100, 1,000 items expire at hour 48, and none is at risk. If each fails just once, 690 are renewed after their expiry, although each has room for 2 retries. README.md does say to raise `spare_percent`. Below a capacity of 10, the default keeps no place spare.

### What was tried, and found nothing else
All of it went through a caller that isn't committed.
- About 800,000 random steps, against a separate model of the rules and a twin that was restored before each step. They had changes of expiry, families, failures, closed and forgotten slots, new policies, and clocks set back.
- About 190,000 small schedules, followed to the end, and planned again with one expiry extended or one item added. A change gave the same plan as registering with that expiry. In about 1 in 1,000, adding an expired or distant item made the plan worse for the others. The ones that were read already had items at risk, for which README.md allows that.
- The most extreme times and policies, odd ids (empty, control characters, a megabyte long, or holding a saved text), and deeply nested JSON with a right checksum. Nothing panicked, and every saved text was restored.
- 100,000 items in eight shapes, with and without a year of closed nights and weekends: each call took under 1 s. With a million items in one crowd, each took under 2 s.
- Both of README.md's programs, in a new project that added the package.

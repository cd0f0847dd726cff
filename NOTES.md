# Notes

## Open questions
- **May a safe item be booked early in a schedule that's nearly full?** It can be today, which falls short of rule 7. It takes many items that are at risk or being retried, and so few free places that eight rounds of the planner's passes don't settle them. With a capacity of 1, nine items that expire at hour 21 and nine that have expired, one safe item is booked in slot 8 though slot 10 is free. No margin is lost, and later plans correct it as the others are renewed. With no limit on the rounds, a crowd of 40,000 would take seconds to plan.
- **Should a child wait for a parent's renewal that can't start until the child has expired?** It does today. If "ca" is registered again for next year, and then a 48-hour "leaf" is registered under it, "leaf" is listed as at risk and left to expire. The alternative is not to count such a renewal as required, which would weaken rule 3.
- **Should an item that keeps failing give way to ones that have never been tried, if it expires sooner?** It doesn't today, since a plan assumes that each attempt succeeds. With a capacity of 1, an item that expires at hour 6 and fails with all 5 of its retries takes slots 0 to 5. Of seven others that expire at hour 10, and were safe at first, three are then listed as at risk and expire untried. The alternative is to cut its retries short.
- **Is a parent the reason when closed slots would take its child's margin anyway?** No, that's "no capacity", since only opening slots would help. The reason is still "parent" if the parent's retries don't fit before the child's slot, or would leave it too little time with every slot open.
- **Is a forgotten slot closed, for a margin?** Yes, since no retry can go there. That only shows when an attempt is still running after its next retry's slot has been forgotten.
- **What's the reason if a waiting item needed slots that were forgotten before their time, as when a clock is set back?** "Too little time", and not "no capacity", since those slots can't be opened again. For a first slot, they count as time that has passed.

## Rules that must always hold
1. No slot is given more renewals than its capacity, counting retries.
2. Every item either has a slot that leaves an open slot for each of its retries before it expires, or appears in the at-risk list.
3. A child is never released while its parent's required renewal is unfinished.
4. Nothing is released before its earliest useful time.
5. Nothing is released again while an attempt at it is running, or once it's renewed.
6. No renewal is dropped until it succeeds or I remove it.
7. Renewals go as late as is safe.

## Other rules
- A child waits for the renewal that its parent had unfinished when the child was registered. So a parent's next renewal doesn't hold up children that waited for its last one, and a child whose parent is already renewed waits for nothing.
- With too little capacity, an item loses its margin before another is left to expire, but only in the stretch of time that's short of capacity. One that can no longer be renewed in time goes after those that can, unless a child that can is waiting for it.
- A parent is only urgent for a child that it could still save. A plan judges that as if the parent could go at once, so it may overstate the urgency of one that has to queue, until the parent's slot comes.
- After a failure, an item is at risk if its next slot doesn't leave its whole margin, so that the warning comes while it still has retries.
- An item that lacks its margin is at risk even while its attempt is running.
- "Too little time" means that an item would lack its margin with every slot open, starting from the first that isn't past or forgotten. A margin that's lost to closed slots is "no capacity", unless an earlier reason applies.
- An attempt that's never reported is never repeated, since it may have succeeded. It's listed as at risk once the retry gap has passed, whether or not those slots are open, and `status` returns it so that it can be reported.
- A renewal that has used up its retries, or has expired, is still retried until it succeeds or is removed.
- A registration is refused if the item has an unfinished renewal, its `earliest` is after its expiry, or its parent is itself or isn't registered. To change an item, remove it and register it again.
- An item can't be removed while an attempt at it is running, or without the children that wait for it.
- A slot's capacity can't be set below what it has released, and a forgotten slot stays closed.
- Equally urgent items take turns, and so do all those that can no longer be renewed in time. One that has never been tried gets the earlier slot, and otherwise the one that was tried longer ago. After that it's the earlier expiry, and then the one that was registered first.

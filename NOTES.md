# Notes

## Rules that must always hold
1. No slot is given more renewals than its capacity, counting retries. If a new policy lowers its capacity below what it has already released, it's given no more.
2. Every item either has a slot that leaves an open slot for each of its retries before it expires, or appears in the at-risk list.
3. A child is never released while its parent's required renewal is unfinished, except that a child that has already been released never starts to wait. So if a change of expiry makes that renewal required afterward, the child's retries can go before it.
4. A child never waits for a renewal that can't come in time for it, if that parent expires no sooner than the child does. That goes by the items' earliest times, and not by the present time or the capacity.
5. Nothing is released before its earliest useful time, while an attempt at it is running, or once it's renewed.
6. No renewal is dropped until it succeeds or I remove it. It's still retried after it has used up its retries, or has expired.
7. Renewals go as late as is safe, except that a safe one may be booked early in a nearly full schedule where many items are at risk or being retried. No margin is lost by that.
8. However short of capacity a schedule is:
   - If I release in every slot, every attempt succeeds in its slot and nothing else changes, an item that a plan books in time isn't later left to expire, unless fewer items then expire in all. This covers a plan that's made after a parent succeeds only if I release again in that slot.
   - A waiting child that no amount of capacity in the open slots could save costs no other item its expiry.
   - An expired item that's free to go never waits behind a retry that could trade slots with it and put nothing at risk. A retry that's already at risk doesn't give way.
9. Saving and restoring, between any two calls and with the same policy, changes no later answer. Under any new policy, restoring never repeats a running attempt, frees a waiting child, or gives a slot back a place that it has used.
10. A damaged text is refused whole, and never restored in part. Whatever text it's given, restoring never crashes, and never gives a schedule that breaks one of these rules.
11. A text that one version of the package saves opens in every later version.
12. After a change of expiry, every plan and warning goes by the new expiry, and no failure or running attempt is lost. A change that's refused changes nothing, for any item in its list.

## Other rules

### Plans
- **Who goes first in a shortage** is decided as follows.
  - An item loses its margin before another is left to expire, but only in the stretch of time that's short of capacity. Of two plans that let equally many items expire, the one with fewer that the last release's plan didn't warn about is taken, even if it has fewer margins.
  - An item that can no longer be renewed in time goes after those that can, unless a child that can is waiting for it, or it trades slots with a retry.
  - Any item that's booked after its expiry may trade, and so may the parents that it waits for, from the first slot that's of use to it. The retry has to keep its whole margin, and room for its retries before each child that's booked in time or has a descendant that is.
  - Equally urgent items take turns. So do all those that can no longer be renewed in time, and so do parents that may trade and are themselves retries with time in hand. One that has never been tried gets the earlier slot, and otherwise the one that was tried longer ago. After that it's the earlier expiry, counted in whole slots, and then the one that was registered first.
  - A plan assumes that each attempt succeeds, so an item that keeps failing doesn't give way to untried ones that expire later. They may then be listed as at risk, and expire untried.
- **A parent is only urgent** for a child that it could still save in the open slots. A plan judges that as if the parent could go in its first slot with room, so it may overstate the urgency of one that has to queue, until the parent's slot comes. A child that's at risk draws each item above it forward only as far as that item's retries need, before the slot that its own child can get.
- **A safe renewal is only booked early,** as rule 7 allows, when so few places are free that eight rounds of the planner's passes don't settle them. With a capacity of 1, nine items that expire at hour 21 and nine that have expired, one safe item is booked in slot 8 though slot 10 is free. Later plans correct it as the others are renewed.

### Warnings
- **An item that lacks its whole margin is at risk,** even while its attempt is running. Failures don't shrink that margin, so the warning comes while the item still has retries.
- **An attempt is "unreported"** once the retry gap has passed, whether or not those slots are open. It may have succeeded, so it stays running, and `status` returns it so that it can be reported.
- **"Too little time"** means that an item would lack its margin with every slot open, starting from the first that isn't past or forgotten. So a waiting item that needed a forgotten slot has too little time.
- **"No capacity"** covers a margin that's lost to closed slots, unless an earlier reason applies. A forgotten slot is closed for a margin, since no retry can go there.
- **"Parent"** is the reason if the parent's retries don't fit before the child's slot, or would leave the child too little time with every slot open. It isn't when closed slots would take the child's margin anyway.

### Refusals
- **A registration** is refused if the item has an unfinished renewal, its `earliest` is after its expiry, or its parent is itself or isn't registered. To change anything but its expiry, remove it and register it again.
- **A change of expiry** to a renewed item is refused as "already renewed", whatever its earliest time was.
- **A removal** is refused while an attempt at the item is running, or if it leaves out a child that waits for the item.
- **A slot's capacity** can't be set below what it has released, and a forgotten slot stays closed. A slot keeps its whole count even when a new policy's capacity is below it, so a later policy with a higher capacity only gives it the difference.
- **A saved text** has its size and checksum checked before its version and its slot length. So one whose version number was changed is "damaged", and "unknown version" means that another version of the package really wrote it. With a right checksum, it's still "damaged" if it holds what the rules forbid, such as a child that's running while it waits, or a slot, time or count that no calls could reach. A child that has been released isn't checked against its parent's dates, since either expiry may have changed since then.

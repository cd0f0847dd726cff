# Notes

## Open questions
1. Does "release in every slot", in rule 16, include releasing again after a parent succeeds? A plan made then can book the freed children in the current slot. For now the rule only covers that plan if I do release them, since otherwise those places are lost.
2. Should a retry that's already at risk give way to an expired item? Trading would list nothing new, but it would cost the retry more of its margin. For now a retry only trades if it keeps its whole margin, and room for its retries before each child that's booked in time or has a descendant that is.
3. Should an expired item that keeps failing hold up a retry for as long as that has time in hand? Rule 18 says so, and for now it does, even if an expired child is waiting for that retry.

## Rules that must always hold
1. No slot is given more renewals than its capacity, counting retries. If a new policy lowers its capacity below what it has already released, it's given no more.
2. Every item either has a slot that leaves an open slot for each of its retries before it expires, or appears in the at-risk list.
3. A child is never released while its parent's required renewal is unfinished, except that a child that has already been released never starts to wait. So if a change of expiry makes that renewal required afterward, the child's retries can go before it.
4. Nothing is released before its earliest useful time.
5. Nothing is released again while an attempt at it is running, or once it's renewed.
6. No renewal is dropped until it succeeds or I remove it.
7. Renewals go as late as is safe, except that a safe one may be booked early in a nearly full schedule where many items are at risk or being retried. No margin is lost by that.
8. A child never waits for a renewal that can't come in time for it, if that parent expires no sooner than the child does. That goes by the items' earliest times, and not by the present time or the capacity.
9. Saving and restoring, between any two calls and with the same policy, changes no later answer.
10. Under any new policy, restoring never repeats a running attempt, frees a waiting child, or gives a slot back a place that it has used.
11. A damaged text is refused whole, and never restored in part. Whatever text it's given, restoring never crashes, and never gives a schedule that breaks one of these rules.
12. A text that one version of the package saves opens in every later version.
13. After a change of expiry, every plan and warning goes by the new expiry.
14. A change of expiry never loses a failure or a running attempt.
15. A change of expiry that's refused changes nothing, for any item in its list.
16. If I release in every slot, every attempt succeeds in its slot and nothing else changes, an item that a plan books in time isn't later left to expire, unless fewer items then expire in all.
17. A waiting child that no amount of capacity in the open slots could save costs no other item its expiry.
18. An expired item that's free to go never waits behind a retry that could trade slots with it and put nothing at risk.

## Other rules
- A change of expiry settles the waits again, for the changed items and all below them.
- A child can only wait for the renewal that its parent had unfinished when the child was registered, and README.md says when that one is required. So a parent's next renewal doesn't hold up children that waited for its last one.
- Rule 7's exception takes so few free places that eight rounds of the planner's passes don't settle them. With a capacity of 1, nine items that expire at hour 21 and nine that have expired, one safe item is booked in slot 8 though slot 10 is free. Later plans correct it as the others are renewed.
- With too little capacity, an item loses its margin before another is left to expire, but only in the stretch of time that's short of capacity. One that can no longer be renewed in time goes after those that can, unless a child that can is waiting for it, or it can trade with a retry.
- Rule 18's trade is also open to any item that's booked after its expiry, and to the parents that it waits for, from the first slot that's of use to it. Where those parents are themselves retries with time in hand, they take turns.
- Of two plans that let equally many items expire, the one with fewer that the last release's plan didn't warn about is taken, even if it has fewer margins.
- A parent is only urgent for a child that it could still save in the open slots. A plan judges that as if the parent could go in its first slot with room, so it may overstate the urgency of one that has to queue, until the parent's slot comes.
- A child that's at risk draws the items above it forward, but each only as far as its retries need before the slot that its own child can get.
- A plan assumes that each attempt succeeds, so an item that keeps failing doesn't give way to untried ones that expire later. They may then be listed as at risk, and expire untried.
- After a failure, an item is at risk if its next slot doesn't leave its whole margin, so that the warning comes while it still has retries.
- An item that lacks its margin is at risk even while its attempt is running.
- "Too little time" means that an item would lack its margin with every slot open, starting from the first that isn't past or forgotten. A margin that's lost to closed slots is "no capacity", unless an earlier reason applies.
- A parent isn't the reason when closed slots would take its child's margin anyway. It is if its retries don't fit before the child's slot, or would leave the child too little time with every slot open.
- A forgotten slot is closed for a margin, since no retry can go there. For a first slot it counts as time that has passed, so a waiting item that needed it has "too little time".
- An attempt that's never reported is never repeated, since it may have succeeded. It's listed as at risk once the retry gap has passed, whether or not those slots are open, and `status` returns it so that it can be reported.
- A renewal that has used up its retries, or has expired, is still retried until it succeeds or is removed.
- A registration is refused if the item has an unfinished renewal, its `earliest` is after its expiry, or its parent is itself or isn't registered. To change anything but its expiry, remove it and register it again.
- Giving an item the expiry that it already has isn't a change, and settles no wait again.
- A change to a renewed item is refused as "already renewed", whatever its earliest time was.
- An item can't be removed while an attempt at it is running, or without the children that wait for it.
- A slot's capacity can't be set below what it has released, and a forgotten slot stays closed.
- Equally urgent items take turns, and so do all those that can no longer be renewed in time. One that has never been tried gets the earlier slot, and otherwise the one that was tried longer ago. After that it's the earlier expiry, counted in whole slots, and then the one that was registered first.
- A text's size and checksum are checked before its version and its slot length. So one whose version number was changed is "damaged", and "unknown version" means that another version of the package really wrote it.
- A text with a right checksum is still "damaged" if it holds what the rules forbid, such as a child that's running while it waits, or a slot, time or count that no calls could reach. A child that has been released isn't checked against its parent's dates, since either expiry may have changed since then.
- A slot that has released more than a new policy's capacity keeps its whole count. So it can't be given its own capacity below that count, and a later policy with a higher capacity only gives it the difference.

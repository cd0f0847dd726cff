# Notes

## Open questions
- **Which renewal of a parent is "required"?** The one that was unfinished when the child was registered. So a parent's next renewal doesn't hold up children that waited for its last one, and a child whose parent is already renewed waits for nothing.
- **Is the retry margin time, or capacity?** Time: enough slots for each retry before the expiry. Booking every retry in advance would divide the capacity by the number of attempts. A share of each slot is left spare for retries instead.
- **Who gives way when there's too little capacity?** An item loses its margin before another is left to expire. One that can no longer be renewed in time goes after those that can, unless a child that can is waiting for it.
- **Is an item at risk after one failure?** Yes, if its next slot doesn't leave its whole margin, so that the warning comes while it still has retries.

## Rules that must always hold
1. No slot is given more renewals than its capacity, counting retries.
2. Every item either has a slot that leaves its retry margin, or appears in the at-risk list.
3. A child is never released while its parent's required renewal is unfinished.
4. Nothing is released before its earliest useful time.
5. Nothing is released again while an attempt at it is running, or once it's renewed.
6. No renewal is dropped until it succeeds or I remove it.
7. Renewals go as late as is safe.

## Other rules
- An attempt that's never reported is never repeated, since it may have succeeded. It's listed as at risk once its retry would have been due, and `status` returns it so that it can be reported.
- A renewal that has used up its retries, or has expired, is still retried until it succeeds or is removed.
- A registration is refused if the item has an unfinished renewal, its `earliest` is after its expiry, or its parent is itself or isn't registered. To change an item, remove it and register it again.
- An item can't be removed while an attempt at it is running, or without the children that wait for it.
- A slot's capacity can't be set below what it has released, and a forgotten slot stays closed.
- Of two equally urgent items, the one that was registered first gets the earlier slot.

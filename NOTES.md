# Notes

## Open questions
- **Which renewal of a parent is "required"?** The one that was unfinished when the child was registered. So a parent's next renewal doesn't hold up children that waited for its last one, and a child whose parent is already renewed waits for nothing.
- **Is the retry margin time, or capacity?** Time: enough slots for each retry before the expiry. Booking every retry in advance would divide the capacity by the number of attempts. A share of each slot is left spare for retries instead.
- **Who gives way when there's too little capacity?** An item loses its margin before another is left to expire.

## Rules that must always hold
1. No slot is given more renewals than its capacity, counting retries.
2. Every item either has a slot that leaves its retry margin, or appears in the at-risk list.
3. A child is never released while its parent's required renewal is unfinished.
4. Nothing is released before its earliest useful time.
5. Nothing is released again while an attempt at it is running, or once it's renewed.
6. No renewal is dropped until it succeeds or I remove it.
7. Renewals go as late as is safe.

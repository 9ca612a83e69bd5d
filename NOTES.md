# Notes

## Open questions about the spec
- **What does the help desk limit count?** We count tickets. A mailbox is expected to raise one,
  unless its row gives another number, so by default the limit is a number of mailboxes. A broken
  link adds no ticket.
- **What happens to "a linked group too big for any weekend"?** If ordinary links hold it together,
  it's cut, and the plan says so. If essential links do, every plan would break a rule, so the group
  is reported and no plan is printed, not even for the other mailboxes.
- **Which matters more, keeping people together or finishing early?** Keeping them together. The
  plan uses a later weekend if that saves lost access. To set a deadline, offer no weekends after it.
- **Does a blackout on a weekday matter?** No. Only one on the Saturday or the Sunday closes a
  weekend, so to protect a Monday, black out the Sunday before it too.

## Rules that must always hold
1. Every mailbox moves exactly once.
2. No weekend goes over its byte limit or its help desk limit.
3. The two ends of an essential link move on the same weekend.
4. Nothing moves on a weekend that's blacked out.
5. Everyone who will lose access is warned, with the right number of days, and nobody else is.
6. A linked group that's too big for any weekend is reported.
7. People stay with the mailboxes that they use wherever the planner finds room, and it's the weakest
   links that are cut.

# Notes

## Rules that must always hold
1. Every mailbox moves exactly once.
2. No open weekend goes over its byte limit or its help desk limit.
3. The two ends of an essential link move on the same weekend, unless both have already moved. If
   just one has, there's no plan, and both ends of each such link are named.
4. Nothing that's left to move is put on a weekend that's blacked out.
5. Everyone who will lose access is warned, with the right number of days, and nobody else is. A link
   with one moved end is broken from that end's date, and one with two loses nothing.
6. A linked group is too big if all of it, moved or not, fits no open weekend. It's reported, whether
   or not there's a plan, unless it has wholly moved. With no open weekend at all, no group is.
7. People stay with the mailboxes that they use wherever the planner finds room, unless a pin parts
   them or rule 10 puts their announced dates first, and it's the weakest links that are cut.
8. It only says that there's no plan when there is none. If it gives up, it says that instead.
9. No size is read in a unit that wasn't written. Any number with no unit but a plain `0` is bad
   input, even `0.0` or `1e9`.
10. If no mailbox is new, and the announced dates keep rules 1 to 4, 13 and 16, they are the plan. So
    replanning from a saved plan, with the same files, changes no date. Otherwise plans are compared
    by the fewest lost uses, where each changed date counts as 10 more, then the fewest changed dates,
    then the fewest weeks that links with 0 uses are broken, added up, and then the earliest finish.
    Up to 8 mailboxes left to move and 4 open weekends get the best. At any size, no plan that the
    search chose would be better with the same waves in the same order on other weekends.
11. Files that get a plan without their ordinary links, or without their announced dates, get one
    with them.
12. A printed shortage is never less than the real one. It counts only what's left to move.
13. A mailbox that has moved never moves again, and nothing more is put on or before its weekend.
14. Every changed date is listed under "Changes", and no date that stayed is.
15. The `--save` file is replaced whole or not at all, and never when there's no plan, or the plan
    couldn't be printed. It's never the mailboxes, links, weekends or blackouts file. Saving never
    erases a finished move that the file held at the last look. An ordinary file that isn't empty and
    can't be read as a saved plan may hold one, so it's never replaced.
16. A pinned mailbox is never scheduled for another weekend. If its pin can't be kept along with rules
    2 to 4 and 13, there's no plan. Every refusal names each mailbox that's left to move and is pinned
    to a weekend that isn't open, with its date.

## Other rules
- A broken link adds no help desk ticket.
- Mailbox names are matched whatever their case. A mailbox or a weekend that's listed twice is refused,
  and so is a link to a mailbox that isn't listed.
- A column with an unknown name is refused, so that a misspelled `essential` can't be ignored.
- Limits are applied to the byte. A shortage is printed rounded up, so 1,049 GB is "1.1 TB" and
  999.91 GB is "1.0 TB". Other sizes are rounded to the nearest.
- `essential` and `moved` may be yes, true, no, false or empty. `uses_per_week` may have two decimals.
- A link has a direction only in its warning: it's the user who loses access. Each row is its own
  link, so two rows for one pair add up, and each gets a warning. A link to oneself never breaks.
- A link with 0 uses still joins a group, and is warned of if it breaks. It may be essential too.
- Days without access run from the Saturday that one end moves to the Saturday that the other does.
- Names and labels with control characters are refused, and so are totals too large to add up: over
  9 EB of mail, or 10 billion uses a week.
- An essential link with one moved end is given as the reason for a refusal before any other. Every
  group that's too big is then listed after it, even one that only essential links hold together.
- A row of the earlier plan is checked even if it's dropped, so it can't be given twice or have a
  date that isn't a Saturday.
- "Changes" is printed even if there are no mailboxes left in the list, so that the dropped ones show.
- "Blacked out" lists such weekends before the last wave, even among the waves that have moved.
- A `--save` file that mustn't be replaced is refused before the search, so the exit code is 2 even if
  there's no plan. A file that holds only a blank line isn't empty.
- If the disk fills up during `--save`, the plan may already have been printed. The exit code is 3.
- In a plan, only a pinned mailbox's own line says "pinned", and not those of the others that it holds.
- A mailbox that moved on its pinned Saturday is still marked "pinned", and that weekend needn't be
  offered any more. One that moved on another Saturday counts as having no pin.
- Pins are only given as the reason for a refusal if none of these is: a half-moved essential link, no
  open weekend, a group that can't be split and is too big, or too little room in all. Pins on weekends
  that aren't open come first, then pins that would split essential links, then overfull weekends.

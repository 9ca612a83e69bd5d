# Reviews

## 2027-01-07, after pins were added (3d1b283)

One bug, of speed. No plan broke a limit, a pin or an essential link, and nothing panicked.

### Bug: pins can make a large company take 16 to 27 times as long

**Input.** 200,000 mailboxes in 50 departments, on 20 weekends with 30% to spare. Save this as gen.py,
run `python3 gen.py PINS`, and time `tmp/main m.csv l.csv w.csv`.

```python
import random, sys
r, n, pins = random.Random(1), 200_000, int(sys.argv[1])
pinned = {i * 601: "2027-03-06" for i in range(pins)} if pins > 2 else dict(zip(range(pins), ["2027-03-06", "2027-03-13"]))
with open("m.csv", "w") as m, open("l.csv", "w") as l:
    print("mailbox,size,pinned", file=m)
    print("user,mailbox,uses_per_week", file=l)
    for i in range(n):
        print(f"m{i},{r.randint(1, 9)}GB,{pinned.get(i, '')}", file=m)
        for uses in [r.randint(1, 20), 0, 0, 0, 0, 0]:
            print(f"m{i},m{i // 4000 * 4000 + r.randrange(4000)},{uses}", file=l)
open("w.csv", "w").write("from,to,transfer,help_desk\n2027-03-06,2027-07-17,65TB,13000\n")
```

**The right answer** is about the same time for each. The ticket says that large companies "with a few
hundred pins take about as long as today", and README.md that such pins "at worst have doubled it".

**What it did.**

| PINS | Who is pinned | Time |
|-|-|-|
| 0 | nobody | 1.1 s |
| 2 | two people in one department, a week apart | 17.5 s |
| 300 | pilot users from across the company, to the first weekend | 30.5 s |

It doesn't need unused links: with all six of each person's links in use, 300 pilots took a like
company from 1.5 s to 21 s, and one of 20,000 from 0.2 s to 4.7 s. Each of these companies has no group
cut until it has pins. The longest run was 40 s, so it's a broken promise more than a long wait.

### For the owner to decide
Each was seen, and none is ruled out by the spec.
1. **`--save plan.csv` without `--earlier` wipes the `moved` marks in that file**, with exit 0 and no
   warning. Mailboxes that have moved get new dates, and the record of their moves is gone. Should it
   refuse to replace a file that has marks which it didn't read?
2. **A pin that was missed isn't mentioned.** If ana is pinned to 2027-03-13 and is marked as moved on
   2027-03-06, the plan only leaves out the word "pinned". If the mark was a slip, she's never moved.
   This is the open question in NOTES.md. Should there be a warning?
3. **A pinned mailbox whose move failed holds up everyone's replan**, until its pin is changed. The
   refusal names the pin.
4. **Two pins can cost unrelated people their access.** Among 1,000 mailboxes with 15% to spare, no link
   broke. Then three were pinned to the dates that they had, and a new linked pair, which needed no
   room, was pinned a week apart. That has to lose 1 use, but the plan lost 58, and cut three other
   groups with "No weekend had enough room left". Something like it happened in 18 of 515 such
   companies, the rest of them with 5% to spare or less. Is that near enough for a heuristic?
5. **An earlier plan that has lost its last rows is accepted.** A moved mailbox whose row is gone is
   scheduled again, and the only sign is "new" under "Changes". A row with too few cells is refused.
6. **`--save plan.csv > plan.csv` exits with 0 and loses the printout**, with its warnings.

### What was tried
- 12,000 drawn companies of up to 11 mailboxes, with pins, moves, announced dates, blackouts and unused
  links, against a new brute-force model. Each got the best plan and the right warnings, or a true refusal.
- 2,000 companies of 10 to 60, each built around a known plan, and then replanned from the saved file.
  All kept the rules and their dates, but for one with nothing to spare, where the search gave up.
- 775 companies of up to 5,000 that lose no uses, with pins that agree with their plan. None lost any.
- Teams, chains, trees, departments and company-wide inboxes, of 20,000 to 200,000, with pilots,
  scattered pins, a pinned inbox, and pins added in a replan.
- Odd sizes, uses, dates and names, years 0 and 9999, repeated columns, a file given twice over, a byte
  order mark, CRLF and other encodings.
- `--save` onto an input by a symbolic or hard link, onto a folder or a device, through a link, and with
  standard output closed. `--earlier` from a pipe, and cut short.

## 2027-01-07, a second look at the same code (4108ff7)

Two bugs, both in which weekends a plan picks. Larger companies aren't promised the best plan, but in
both of these the very same waves would do better on other dates. No panic or lost mailbox was seen.

Save this as gen.sh. It makes one inbox, USERS people who use it, and an eight-week blackout.

```sh
# sh gen.sh USERS HELP_DESK
{ echo mailbox,size; echo inbox,1GB; seq "$1" | sed 's/.*/u&,1GB/'; } > m.csv
{ echo user,mailbox,uses_per_week; seq "$1" | sed 's/.*/u&,inbox,5/'; } > l.csv
printf 'from,to,transfer,help_desk\n2027-03-06,2027-08-28,9TB,%s\n' "$2" > w.csv
printf 'from,to\n2027-03-20,2027-05-09\n' > b.csv
```

### Bug 1: a group is cut across a blackout that it could wait out

**Input.** `sh gen.sh 8 3`, and then `tmp/main m.csv l.csv w.csv --blackouts b.csv`.

**The right answer** is three waves in a row after the blackout, from 2027-05-15. Six people lose the
inbox for 7 days, which is 30 lost uses. NOTES.md says that "the plan uses a later weekend if that saves
lost access", and the program prints this plan itself if the blackout starts on 2027-03-06.

**What it did.** Its waves are on 2027-03-06, 2027-03-13 and 2027-05-15, with 15 empty weekends after
them. Three people lose the inbox for 63 days, and 150 uses are lost. With `sh gen.sh 2999 1000`, 1,000
people lose it for 63 days, and 50,000 uses are lost where 10,000 would do.

It's common. Of 500 drawn companies of 30 to 30,000 (teams, chains, trees and shared inboxes), each with
one early blackout of 1 to 8 weeks, 228 would lose fewer uses with the same waves, in the same order,
after the blackout. 33 lost at least half as much again as that, and the worst lost five times as much.

### Bug 2: a plan starts weeks late, and gains nothing by it

**Input.** Two small pilot weekends, and then a year of equal ones. There's no blackout.

```sh
sh gen.sh 604 40
awk -F, -v OFS=, 'NR > 1 { $3 = 1 + (NR - 1) % 9 } 1' l.csv > varied.csv
printf 'from,to,transfer,help_desk\n2027-03-06,2027-03-13,9TB,10\n2027-03-20,2028-03-04,9TB,40\n' > w.csv
tmp/main m.csv varied.csv w.csv
```

**The right answer** ends by 2027-07-03, since the earliest finish settles a tie. The same 16 waves, each
six weeks sooner, lose the same 8,016 uses, and the program accepts those dates from `--earlier`.

**What it did.** Its waves run from 2027-05-01 to 2027-08-14, and the first eight weekends stand empty.
Of 700 drawn companies of 30 to 600, 30 had a plan that could be moved 1 to 5 weeks sooner as it stood.
Each had an inbox that everyone uses, and either small first weekends or a blackout.

### For the owner to decide
Each was seen, and none is ruled out by the spec.
1. **`moved` marks that are saved during a replan are lost.** With `--earlier plan.csv --save plan.csv`,
   100 marks were added to the file while the search ran. It exited with 0, and none was left. A run
   can take ten seconds or more. Should it refuse to replace a file that has changed since it was read?
2. **The search can give up with 15% to spare in every limit.** README.md's worst is 5%. It happened for
   one of 1,200 companies that were each built around a known plan, with 10% to 30% to spare: 265
   mailboxes in 39 essential groups, on 5 weekends whose limits differ about 40-fold. The refusal does
   say that a plan may exist.
3. **If a whole weekend fails, nobody gets a new date.** There's nothing to mark as moved, so the replan
   keeps the past date and says "Changes: none." That follows from today's date playing no part, but
   README.md says that "a failed move gets a later one". Should it say to black out that weekend?
4. **`750m` is refused, while `750M` and `750mb` are read**, though README.md says that units are matched
   whatever their case. The refusal names the line, so no size is misread.

### What was tried
The first review checked that plans keep the rules, so this one mostly asked whether they're sensible.
- Each plan against its own waves on other dates, as above, and 200 against the same calendar without
  its small first weekends. None of those 200 lost much more for having them.
- 1,800 companies built around a known plan, on very uneven weekends. Besides the one that gave up, two
  lost a few uses (6 and 25) where none had to be lost.
- 400 companies of up to 2,000, replanned with one to half of their rows missing, and some with finished
  moves. All but one came close to the cost of the plan that the rows were taken from, or beat it.
- Times for 50,000 and 60,000 mailboxes, with limits that ramp up, alternate or are halved, 250 weekends,
  a new blackout, failed moves, and everyone announced for one date. Calendars of 415,000 weekends, for
  20,000. The slowest run took 30 s.
- Stray quotes, CR line ends, unnamed columns, names with invisible marks or that look like formulas, odd
  units, the most tickets that can be counted, and a move dated decades ahead.
- Files given in the wrong place, `-` as a file, the printout piped into `--earlier`, `--save` onto an
  input that's read through /dev/stdin, and that a saved file keeps its permissions.

# Reviews

## 2027-01-07, after pins were added (3d1b283)

One bug, of speed. No plan broke a limit, a pin or an essential link, and nothing panicked.

### Bug: pins can make a large company take 16 to 27 times as long

**Input.** 200,000 mailboxes in 50 departments, on 20 weekends with 30% to spare. Save this as gen.py,
run `python3 gen.py PINS`, and time `tmp/main m.csv l.csv w.csv`.

```python
import random, sys
r, n, pins = random.Random(1), 200_000, int(sys.argv[1])
pinned = {i * 601: "2027-03-06" for i in range(pins)} if pins > 2 else dict(zip(range(pins), ["2027-03-06", "2027-03-13"]))
with open("m.csv", "w") as m, open("l.csv", "w") as l:
    print("mailbox,size,pinned", file=m)
    print("user,mailbox,uses_per_week", file=l)
    for i in range(n):
        print(f"m{i},{r.randint(1, 9)}GB,{pinned.get(i, '')}", file=m)
        for uses in [r.randint(1, 20), 0, 0, 0, 0, 0]:
            print(f"m{i},m{i // 4000 * 4000 + r.randrange(4000)},{uses}", file=l)
open("w.csv", "w").write("from,to,transfer,help_desk\n2027-03-06,2027-07-17,65TB,13000\n")
```

**The right answer** is about the same time for each. The ticket says that large companies "with a few
hundred pins take about as long as today", and README.md that such pins "at worst have doubled it".

**What it did.**

| PINS | Who is pinned | Time |
|-|-|-|
| 0 | nobody | 1.1 s |
| 2 | two people in one department, a week apart | 17.5 s |
| 300 | pilot users from across the company, to the first weekend | 30.5 s |

It doesn't need unused links: with all six of each person's links in use, 300 pilots took a like
company from 1.5 s to 21 s, and one of 20,000 from 0.2 s to 4.7 s. Each of these companies has no group
cut until it has pins. The longest run was 40 s, so it's a broken promise more than a long wait.

### For the owner to decide
Each was seen, and none is ruled out by the spec.
1. **`--save plan.csv` without `--earlier` wipes the `moved` marks in that file**, with exit 0 and no
   warning. Mailboxes that have moved get new dates, and the record of their moves is gone. Should it
   refuse to replace a file that has marks which it didn't read?
2. **A pin that was missed isn't mentioned.** If ana is pinned to 2027-03-13 and is marked as moved on
   2027-03-06, the plan only leaves out the word "pinned". If the mark was a slip, she's never moved.
   This is the open question in NOTES.md. Should there be a warning?
3. **A pinned mailbox whose move failed holds up everyone's replan**, until its pin is changed. The
   refusal names the pin.
4. **Two pins can cost unrelated people their access.** Among 1,000 mailboxes with 15% to spare, no link
   broke. Then three were pinned to the dates that they had, and a new linked pair, which needed no
   room, was pinned a week apart. That has to lose 1 use, but the plan lost 58, and cut three other
   groups with "No weekend had enough room left". Something like it happened in 18 of 515 such
   companies, the rest of them with 5% to spare or less. Is that near enough for a heuristic?
5. **An earlier plan that has lost its last rows is accepted.** A moved mailbox whose row is gone is
   scheduled again, and the only sign is "new" under "Changes". A row with too few cells is refused.
6. **`--save plan.csv > plan.csv` exits with 0 and loses the printout**, with its warnings.

### What was tried
- 12,000 drawn companies of up to 11 mailboxes, with pins, moves, announced dates, blackouts and unused
  links, against a new brute-force model. Each got the best plan and the right warnings, or a true refusal.
- 2,000 companies of 10 to 60, each built around a known plan, and then replanned from the saved file.
  All kept the rules and their dates, but for one with nothing to spare, where the search gave up.
- 775 companies of up to 5,000 that lose no uses, with pins that agree with their plan. None lost any.
- Teams, chains, trees, departments and company-wide inboxes, of 20,000 to 200,000, with pilots,
  scattered pins, a pinned inbox, and pins added in a replan.
- Odd sizes, uses, dates and names, years 0 and 9999, repeated columns, a file given twice over, a byte
  order mark, CRLF and other encodings.
- `--save` onto an input by a symbolic or hard link, onto a folder or a device, through a link, and with
  standard output closed. `--earlier` from a pipe, and cut short.

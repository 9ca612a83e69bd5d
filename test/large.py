#!/usr/bin/env python3
"""Plans large companies with the built program, and checks what it prints against the spec."""
import collections
import datetime
import math
import random
import re

from harness import FIRST_SATURDAY, run, saturday, team_links, write

BLACKED_OUT = saturday(3)

Loss = collections.namedtuple("Loss", "share_of_links uses dates")


def teams(count, rng):
    return team_links(count, rng, largest_team=18, weak_links_per_team=2)


def teams_with_unused_links(count, rng):
    return teams(count, rng) + [(user, rng.randrange(count), 0, False) for user in range(count) for _ in range(5)]


def one_inbox(count, rng):
    return [(user, 0, rng.randint(1, 9), False) for user in range(1, count)]


def chain(count, _rng):
    return [(user, user - 1, user, False) for user in range(1, count)]


def departments(count, rng):
    """Groups with no links between them, from a few people to several weekends' worth."""
    links, first = [], 0
    while first < count:
        end = min(first + rng.choice([3, 40, count // 40, count // 25, count // 10]), count)
        links += [(user, rng.randrange(first, user), rng.randint(0, 20), rng.random() < 0.05)
                  for user in range(first + 1, end)]
        first = end
    return links


def linked_groups(count, links):
    neighbors = [[] for _ in range(count)]
    for user, owner, *_ in links:
        neighbors[user].append(owner)
        neighbors[owner].append(user)
    seen = set()
    for first in range(count):
        if first not in seen:
            group = [first]
            seen.add(first)
            for member in group:
                group += set(neighbors[member]) - seen
                seen.update(neighbors[member])
            yield sorted(group)


def check(shape, count, weekend_count, ticket_choices=(1,), labels=("",), pins={}):
    """Returns the share of the links that break, the uses that are lost and each mailbox's date, when both limits have
    2% to spare."""
    rng = random.Random(1)
    sizes = [int(rng.lognormvariate(21, 1)) for _ in range(count)]
    links = shape(count, rng)
    tickets = rng.choices(ticket_choices, k=count)
    access = rng.choices(labels, k=len(links))
    transfer = math.ceil(sum(sizes) / weekend_count * 1.02)
    help_desk = math.ceil(sum(tickets) / weekend_count * 1.02)
    last_saturday = saturday(weekend_count)
    write("m.csv", "mailbox,size,tickets,pinned",
          [(each, f"{sizes[each]}B", tickets[each], pins.get(each, "")) for each in range(count)])
    write("l.csv", "user,mailbox,uses_per_week,essential,access", [(*link, label) for link, label in zip(links, access)])
    write("w.csv", "from,to,transfer,help_desk", [(FIRST_SATURDAY, last_saturday, f"{transfer}B", help_desk)])
    write("b.csv", "from", [(BLACKED_OUT,)])
    output = run("--blackouts", "b.csv")

    sections = [section.splitlines() for section in output.split("\n\n")]
    moves_on = {}
    for title, _totals, *rows in (lines for lines in sections if lines[0].startswith("Wave ")):
        date = datetime.date.fromisoformat(title.split()[-1])
        members = [int(row.split()[0]) for row in rows]
        assert date.weekday() == 5 and FIRST_SATURDAY <= date <= last_saturday and date != BLACKED_OUT
        assert date not in moves_on.values()
        assert sum(tickets[member] for member in members) <= help_desk
        assert sum(sizes[member] for member in members) <= transfer
        for member in members:
            assert member not in moves_on
            moves_on[member] = date
        assert [row.endswith("B  pinned") for row in rows] == [member in pins for member in members]
    assert sorted(moves_on) == list(range(count))
    assert all(moves_on[each] == pins[each] for each in pins)

    expected = []
    for (user, owner, uses, is_essential), label in zip(links, access):
        start, end = sorted([moves_on[user], moves_on[owner]])
        if start != end:
            assert not is_essential
            lost = f"{owner} ({label})" if label else owner
            expected.append([str(cell) for cell in (user, lost, start, end, (end - start).days, uses)])
    assert sorted(re.split("  +", row.strip()) for row in sections[-1][2:]) == sorted(expected)

    dates = sorted(set(moves_on.values()))
    cuts = ["Linked groups that were cut"]
    for group in linked_groups(count, links):
        waves = sorted({dates.index(moves_on[member]) + 1 for member in group})
        group_tickets = sum(tickets[member] for member in group)
        is_too_big = sum(sizes[member] for member in group) > transfer or group_tickets > help_desk
        if is_too_big or len(waves) > 1:
            largest = max(group, key=sizes.__getitem__)
            reason = ("Too big for any weekend" if is_too_big
                      else "Fixed dates or a lack of room split it" if any(member in pins for member in group)
                      else "No weekend had enough room left")
            cuts.append(f"  {largest} and {len(group) - 1:,} other: {group_tickets:,} ticket")
            cuts.append(f"    {reason}, so it moves in waves {', '.join(map(str, waves))}.")
    # The rounded sizes and the plural endings aren't compared.
    assert [re.sub(r"[0-9.]+ [kMGT]B, |(?<=other)s|(?<=ticket)s", "", line) for line in sections[-2]] == cuts
    assert "Too big for any weekend" in output
    return Loss(len(expected) / len(links), sum(int(days) // 7 * int(uses) for *_, days, uses in expected), moves_on)


unpinned = check(teams, 100_000, 30)
assert unpinned.share_of_links < 0.01

# Pins that agree with that plan needn't lose anything more, though the search may not find it again.
agreeing = check(teams, 100_000, 30, pins={each: unpinned.dates[each] for each in range(300)})
assert agreeing.uses <= 1.5 * unpinned.uses, (agreeing.uses, unpinned.uses)

# Pilot users from all over the company go first. A team that follows one breaks about 4 weak links
# for 15 weeks, and one that stayed behind would lose four times as much.
assert check(teams, 100_000, 30, pins=dict.fromkeys(range(200), FIRST_SATURDAY)).uses <= 200 * 4 * 15

assert check(departments, 20_000, 20, [0, 1, 1, 2, 7], ["", "calendar", "send as"]).share_of_links < 0.01

with_unused, without = check(teams_with_unused_links, 20_000, 20), check(teams, 20_000, 20)
assert with_unused.uses <= without.uses, (with_unused.uses, without.uses)

# These two shapes once took quadratic time.
check(one_inbox, 20_000, 20)
assert check(chain, 50_000, 20).share_of_links < 0.0005

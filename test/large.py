#!/usr/bin/env python3
"""Plans large companies with the built program, and checks what it prints against the spec."""
import datetime
import math
import os
import random
import subprocess

FIRST_SATURDAY = datetime.date(2027, 3, 6)
BLACKED_OUT = FIRST_SATURDAY + datetime.timedelta(weeks=3)


def teams(count, rng):
    """Teams with a manager, an assistant and a shared inbox, and weak links between teams."""
    people = rng.sample(range(count), count - count // 8)
    links = []
    while len(people) > 20:
        team = [people.pop() for _ in range(rng.randint(3, 18))]
        links.append((team[1], team[0], 50, True))
        links += [(member, team[-1], rng.randint(5, 30), False) for member in team[:-1]]
        links += [(rng.choice(team), rng.choice(people[-60:]), 1, False) for _ in range(2)]
    return links


def one_inbox(count, rng):
    return [(user, 0, rng.randint(1, 9), False) for user in range(1, count)]


def chain(count, _rng):
    return [(user, user - 1, user, False) for user in range(1, count)]


def write(name, header, rows):
    with open(name, "w") as file:
        print(header, *(",".join(map(str, row)) for row in rows), sep="\n", file=file)


def check(shape, count, weekend_count):
    """Returns the share of the links that break, when both limits have 2% to spare."""
    rng = random.Random(1)
    sizes = [int(rng.lognormvariate(21, 1)) for _ in range(count)]
    links = shape(count, rng)
    transfer = math.ceil(sum(sizes) / weekend_count * 1.02)
    help_desk = math.ceil(count / weekend_count * 1.02)
    last_saturday = FIRST_SATURDAY + datetime.timedelta(weeks=weekend_count)
    write("m.csv", "mailbox,size", enumerate(sizes))
    write("l.csv", "user,mailbox,uses_per_week,essential", links)
    write("w.csv", "from,to,transfer,help_desk", [(FIRST_SATURDAY, last_saturday, transfer, help_desk)])
    write("b.csv", "from", [(BLACKED_OUT,)])
    command = [os.environ["PROGRAM"], "m.csv", "l.csv", "w.csv", "--blackouts", "b.csv"]
    output = subprocess.run(command, stdout=subprocess.PIPE, text=True, check=True, timeout=120).stdout

    sections = [section.splitlines() for section in output.split("\n\n")]
    moves_on = {}
    for title, _totals, *rows in (lines for lines in sections if lines[0].startswith("Wave ")):
        date = datetime.date.fromisoformat(title.split()[-1])
        members = [int(row.split()[0]) for row in rows]
        assert date.weekday() == 5 and FIRST_SATURDAY <= date <= last_saturday and date != BLACKED_OUT
        assert date not in moves_on.values()
        assert len(members) <= help_desk and sum(sizes[member] for member in members) <= transfer
        for member in members:
            assert member not in moves_on
            moves_on[member] = date
    assert sorted(moves_on) == list(range(count))

    expected = []
    for user, owner, uses, is_essential in links:
        start, end = sorted([moves_on[user], moves_on[owner]])
        if start != end:
            assert not is_essential
            expected.append([str(cell) for cell in (user, owner, start, end, (end - start).days, uses)])
    assert sorted(row.split() for row in sections[-1][2:]) == sorted(expected)
    assert "Too big for any weekend" in output
    return len(expected) / len(links)


assert check(teams, 100_000, 30) < 0.01

# These two shapes once took quadratic time.
check(one_inbox, 20_000, 20)
assert check(chain, 50_000, 20) < 0.0005

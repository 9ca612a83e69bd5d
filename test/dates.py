#!/usr/bin/env python3
"""Checks which weekends the built program picks for the waves of large companies."""
import collections
import random

from harness import run, saturday, saved_weeks, write


def plan(count, links, help_desk, pins={}):
    """Returns each mailbox's week. `help_desk` has the tickets that each open week takes, and each mailbox raises one."""
    write("m.csv", "mailbox,size,pinned",
          [(each, "1GB", saturday(pins[each]) if each in pins else "") for each in range(count)])
    write("l.csv", "user,mailbox,uses_per_week", links)
    write("w.csv", "from,transfer,help_desk", [(saturday(week), "99TB", limit) for week, limit in help_desk.items()])
    run("--save", "plan.csv")
    return saved_weeks()


def score(links, week_of):
    """The lost uses, and the last week."""
    return sum(uses * abs(week_of[user] - week_of[owner]) for user, owner, uses in links), max(week_of.values())


def best_score_of_waves(links, week_of, help_desk, pins={}):
    """The best score that the plan's own waves can get on any open weeks, whole and in the same order."""
    scores = None  # For each week that the latest wave could have, the fewest uses lost by then.
    for was, size in sorted(collections.Counter(week_of.values()).items()):
        crossing = sum(uses for user, owner, uses in links if (week_of[user] < was) != (week_of[owner] < was))
        fitting = [was] if was in pins.values() else [week for week, limit in help_desk.items() if size <= limit]
        scores = dict.fromkeys(fitting, 0) if scores is None else {
            week: min(lost + crossing * (week - before) for before, lost in scores.items() if before < week)
            for week in fitting if min(scores) < week}
    return min((lost, week) for week, lost in scores.items())


# Three waves wait out a blackout of eight weeks.
links = [(user, 0, 5) for user in range(1, 3000)]
found = score(links, plan(3000, links, dict.fromkeys([0, 1, *range(10, 26)], 1000)))
assert found == (10_000, 12), found

# Sixteen waves start as soon as the two small weekends are over.
links = [(user, 0, 1 + user % 9) for user in range(1, 605)]
found = score(links, plan(605, links, {week: 10 if week < 2 else 40 for week in range(53)}))
assert found[0] <= 8016 and found[1] <= 17, found

# Inboxes, chains and trees, on a year of weekends with a few small ones and an early blackout.
for seed in range(24):
    rng = random.Random(seed)
    count = rng.choice([30, 300, 3000])
    links = [(user, [0, user - 1, rng.randrange(user)][seed % 3], rng.randint(1, 9)) for user in range(1, count)]
    usual, start = count // rng.randint(2, 12) + 1, rng.randint(1, 6)
    blackout = range(start, start + rng.randint(1, 8))
    help_desk = {week: usual // 4 if rng.random() < 0.1 else usual for week in range(53) if week not in blackout}
    week_of = plan(count, links, help_desk)
    assert score(links, week_of) == best_score_of_waves(links, week_of, help_desk), seed

# Departments that only pins cut, which are planned in large pieces.
for seed in range(3):
    rng = random.Random(seed)
    links = [(user, user // 400 * 400 + rng.randrange(400), rng.randint(1, 9)) for user in range(12_000)]
    help_desk = {week: rng.choice([300, 1000, 1000]) for week in range(53) if rng.random() < 0.8}
    pins = {each: rng.choice(list(help_desk)[:4]) for each in rng.sample(range(12_000), 100)}
    week_of = plan(12_000, links, help_desk, pins)
    assert score(links, week_of) == best_score_of_waves(links, week_of, help_desk, pins), seed

#!/usr/bin/env python3
"""Checks that pins don't make 200,000 mailboxes slow to plan, and bounds the uses that they lose."""
import csv
import datetime
import os
import random
import subprocess

COUNT = 200_000
DEPARTMENT = 4_000
FIRST_SATURDAY = datetime.date(2027, 3, 6)


def write(name, header, rows):
    with open(name, "w") as file:
        print(header, *(",".join(map(str, row)) for row in rows), sep="\n", file=file)


class Company:
    """Fifty departments, on 20 weekends with 30% to spare. `links_of` gives each user's owners and uses."""

    def __init__(self, links_of):
        rng = random.Random(1)
        self.sizes, self.links = [], []
        for user in range(COUNT):
            self.sizes.append(rng.randint(1, 9))
            self.links += [(user, owner, uses) for owner, uses in links_of(user, rng)]
        write("l.csv", "user,mailbox,uses_per_week", self.links)
        write("w.csv", "from,to,transfer,help_desk", [(FIRST_SATURDAY, "2027-07-17", "65TB", 13_000)])

    def plan(self, pins):
        """Takes the week of each pin. Returns the processor's seconds, which vary less than the clock's, and the lost uses."""
        dates = {each: FIRST_SATURDAY + datetime.timedelta(weeks=week) for each, week in pins.items()}
        write("m.csv", "mailbox,size,pinned", [(each, f"{size}GB", dates.get(each, "")) for each, size in enumerate(self.sizes)])
        command = [os.environ["PROGRAM"], "m.csv", "l.csv", "w.csv", "--save", "plan.csv"]
        start = os.times().children_user
        subprocess.run(command, stdout=subprocess.DEVNULL, check=True, timeout=240)
        seconds = os.times().children_user - start
        with open("plan.csv") as file:
            week_of = {int(row["mailbox"]): (datetime.date.fromisoformat(row["weekend"]) - FIRST_SATURDAY).days // 7
                       for row in csv.DictReader(file)}
        assert all(week_of[each] == week for each, week in pins.items())
        return seconds, sum(uses * abs(week_of[user] - week_of[owner]) for user, owner, uses in self.links if uses)


def colleague(user, rng):
    return user // DEPARTMENT * DEPARTMENT + rng.randrange(DEPARTMENT)


def mostly_unused(user, rng):
    return [(colleague(user, rng), uses) for uses in [rng.randint(1, 20), 0, 0, 0, 0, 0]]


def all_used(user, rng):
    return [(colleague(user, rng), rng.randint(1, 20)) for _ in range(6)]


def teams_of_ten(user, rng):
    """Each team shares an inbox, and has a few weak links to other teams."""
    weak = [(colleague(user, rng), uses) for uses in [int(rng.random() < 0.2), 0, 0, 0, 0]]
    return [(user // 10 * 10, rng.randint(5, 30)), *weak]


def check(company, pins, most_lost):
    """`most_lost` is what a search among single mailboxes loses."""
    seconds, lost = company.plan(pins)
    print(f"{len(pins)} pins took {seconds / unpinned_seconds:.1f} times as long as none, and lost {lost} uses")
    assert seconds <= 10 * unpinned_seconds and lost <= most_lost


pilots = {601 * each: 0 for each in range(300)}

departments = Company(mostly_unused)
unpinned_seconds, _ = departments.plan({})
check(departments, {0: 0, 1: 1}, 1)
check(departments, pilots, 3413)

# Pins on any weekends, and departments of other shapes with about as many links.
draw = random.Random(2)
check(departments, {each: draw.randrange(20) for each in draw.sample(range(COUNT), 300)}, 2143)
check(Company(teams_of_ten), dict.fromkeys(draw.sample(range(COUNT), 300), draw.randrange(20)), 6889)
check(Company(all_used), {each: draw.randrange(20) for each in draw.sample(range(DEPARTMENT), 3)}, 1482)

#!/usr/bin/env python3
"""Checks that pins don't make 200,000 mailboxes slow to plan, and bounds the uses that they lose."""
import os
import random

from harness import FIRST_SATURDAY, run, saturday, saved_weeks, write

COUNT = 200_000
DEPARTMENT = 4_000


class Company:
    """Fifty departments, on 20 weekends with 30% to spare. `links_of` gives each user's owners and uses."""

    def __init__(self, links_of):
        rng = random.Random(1)
        self.sizes, self.links = [], []
        for user in range(COUNT):
            self.sizes.append(rng.randint(1, 9))
            self.links += [(user, owner, uses) for owner, uses in links_of(user, rng)]
        write("l.csv", "user,mailbox,uses_per_week", self.links)
        write("w.csv", "from,to,transfer,help_desk", [(FIRST_SATURDAY, "2027-07-17", "65TB", 13_000)])

    def plan(self, pins):
        """Takes the week of each pin. Returns the processor's seconds, which vary less than the clock's, and the lost uses."""
        dates = {each: saturday(week) for each, week in pins.items()}
        write("m.csv", "mailbox,size,pinned", [(each, f"{size}GB", dates.get(each, "")) for each, size in enumerate(self.sizes)])
        start = os.times().children_user
        run("--save", "plan.csv", timeout=240)
        seconds = os.times().children_user - start
        week_of = saved_weeks()
        assert all(week_of[each] == week for each, week in pins.items())
        return seconds, sum(uses * abs(week_of[user] - week_of[owner]) for user, owner, uses in self.links if uses)


def colleague(user, rng):
    return user // DEPARTMENT * DEPARTMENT + rng.randrange(DEPARTMENT)


def mostly_unused(user, rng):
    return [(colleague(user, rng), uses) for uses in [rng.randint(1, 20), 0, 0, 0, 0, 0]]


def all_used(user, rng):
    return [(colleague(user, rng), rng.randint(1, 20)) for _ in range(6)]


def teams_of_ten(user, rng):
    """Each team shares an inbox, and has a few weak links to other teams."""
    weak = [(colleague(user, rng), uses) for uses in [int(rng.random() < 0.2), 0, 0, 0, 0]]
    return [(user // 10 * 10, rng.randint(5, 30)), *weak]


def check(company, pins, unpinned_seconds, most_lost):
    """`most_lost` is what a search among single mailboxes loses."""
    seconds, lost = company.plan(pins)
    print(f"{len(pins)} pins took {seconds / unpinned_seconds:.1f} times as long as none, and lost {lost} uses")
    assert seconds <= 10 * unpinned_seconds and lost <= most_lost


def main():
    departments = Company(mostly_unused)
    unpinned_seconds, _ = departments.plan({})
    check(departments, {0: 0, 1: 1}, unpinned_seconds, most_lost=1)

    pilots = {601 * each: 0 for each in range(300)}
    check(departments, pilots, unpinned_seconds, most_lost=3413)

    # Pins on any weekends, and departments of other shapes with about as many links.
    draw = random.Random(2)
    scattered = {each: draw.randrange(20) for each in draw.sample(range(COUNT), 300)}
    check(departments, scattered, unpinned_seconds, most_lost=2143)

    on_one_weekend = dict.fromkeys(draw.sample(range(COUNT), 300), draw.randrange(20))
    check(Company(teams_of_ten), on_one_weekend, unpinned_seconds, most_lost=6889)

    colleagues = {each: draw.randrange(20) for each in draw.sample(range(DEPARTMENT), 3)}
    check(Company(all_used), colleagues, unpinned_seconds, most_lost=1482)


main()

#!/usr/bin/env python3
"""Replans large companies with the built program, and checks the saved dates and what's printed."""
import collections
import datetime
import math
import pathlib
import random
import re

from harness import FIRST_SATURDAY, run, saturday, saved_rows, team_links, write

WAVES = 20


class Company:
    """Teams with weak links between them, and some people with no team. It starts with a first plan."""

    def __init__(self, count):
        rng = random.Random(1)
        self.sizes = [int(rng.lognormvariate(21, 1)) for _ in range(count)]
        self.links = team_links(count, rng, largest_team=12, weak_links_per_team=1)
        self.moved, self.dates, self.pins = set(), {}, {}
        self.transfer = math.ceil(sum(self.sizes) / WAVES * 1.02)
        self.help_desk = math.ceil(count / WAVES * 1.02)
        pathlib.Path("plan.csv").unlink(missing_ok=True)  # It has the last company's finished moves.
        self.plan()

    def plan(self, *options):
        write("m.csv", "mailbox,size,pinned",
              [(each, f"{size}B", self.pins.get(each, "")) for each, size in enumerate(self.sizes)])
        write("l.csv", "user,mailbox,uses_per_week,essential", self.links)
        limits = (FIRST_SATURDAY, saturday(WAVES + 1), f"{self.transfer}B", self.help_desk)
        write("w.csv", "from,to,transfer,help_desk", [limits])
        output = run("--save", "plan.csv", *options)
        rows = saved_rows()
        assert sorted(row.mailbox for row in rows) == list(range(len(self.sizes)))
        assert {row.mailbox for row in rows if row.has_moved} == self.moved
        self.dates = {row.mailbox: row.date for row in rows}
        assert all(self.dates[each] == date for each, date in self.pins.items())
        return output

    def replan(self):
        """Returns the number of dates that change."""
        was = self.dates
        write("plan.csv", "mailbox,weekend,moved", [(each, was[each], each in self.moved) for each in was])
        output = self.plan("--earlier", "plan.csv")
        now = self.dates

        assert all(now[each] == was[each] for each in self.moved)
        last_move = max((was[each] for each in self.moved), default=datetime.date.min)
        waves = collections.defaultdict(list)
        for each in set(now) - self.moved:
            waves[now[each]].append(self.sizes[each])
        for date, sizes in waves.items():
            assert last_move < date and date in map(saturday, range(WAVES + 2))
            assert sum(sizes) <= self.transfer and len(sizes) <= self.help_desk

        broken = [link for link in self.links if now[link[0]] != now[link[1]] and not self.moved >= set(link[:2])]
        assert not any(is_essential for *_, is_essential in broken)
        assert f"  Links that break for a time: {len(broken):,} of " in output

        listed = [re.split("  +", row.strip()) for row in output.split("\n\n")[-1].splitlines()[2:]]
        assert listed == sorted([str(each), str(was.get(each, "new")), str(now[each])]
                                for each in now if was.get(each) != now[each])
        changed = sum(was[each] != now[each] for each in was)
        assert f"  Dates changed: {changed:,}\n" in output
        return changed


def at_most(limit, changed):
    print(changed, "dates changed")
    assert changed <= limit, (changed, limit)


def follow(count):
    """Takes one company through a new hire, growth, failed moves and pins."""
    company = Company(count)
    at_most(0, company.replan())

    company.links.append((count, company.links[0][1], 25, False))
    company.sizes.append(2_000_000_000)
    at_most(3, company.replan())

    # This overloads most weekends, and each of those has to lose somebody.
    company.sizes = [size * 103 // 100 for size in company.sizes]
    at_most(WAVES + count // 100, company.replan())

    # Each failed move needs a later date, and may push one other mailbox aside.
    essential = {end for *ends, _, is_essential in company.links if is_essential for end in ends}
    due = {each for each, date in company.dates.items() if date <= saturday(2)}
    failed = set(sorted(due - essential)[::20])
    company.moved = due - failed
    at_most(2 * len(failed), company.replan())
    at_most(0, company.replan())

    # A manager is pinned ten weeks early. Her team follows, and about as many may have to make way.
    _, manager, *_ = next(link for link in company.links if link[3] and company.dates[link[1]] == saturday(15))
    inbox = next(owner for user, owner, uses, _ in company.links if user == manager and uses > 1)
    team = {user for user, owner, uses, _ in company.links if owner == inbox and uses > 1} | {inbox}
    company.pins[manager] = saturday(5)
    at_most(3 * len(team), company.replan())
    assert all(company.dates[member] == saturday(5) for member in team)
    at_most(0, company.replan())


follow(2_000)
follow(50_000)

"""What the scripts share: building a company's files, running the program and reading its saved plan.

Each script keeps its own checks. This file has no #! line, so it isn't run as a test.
"""
import collections
import csv
import datetime
import os
import subprocess

FIRST_SATURDAY = datetime.date(2027, 3, 6)

SavedRow = collections.namedtuple("SavedRow", "mailbox date has_moved")


def saturday(week):
    return FIRST_SATURDAY + datetime.timedelta(weeks=week)


def write(name, header, rows):
    with open(name, "w") as file:
        print(header, *(",".join(map(str, row)) for row in rows), sep="\n", file=file)


def team_links(count, rng, largest_team, weak_links_per_team):
    """Teams with a manager, an assistant and a shared inbox, and weak links between teams. About an eighth of the
    mailboxes are in none. A link is its user, its owner, its uses a week and whether it's essential."""
    people = rng.sample(range(count), count - count // 8)
    links = []
    while len(people) > 20:
        team = [people.pop() for _ in range(rng.randint(3, largest_team))]
        links.append((team[1], team[0], 50, True))
        links += [(member, team[-1], rng.randint(5, 30), False) for member in team[:-1]]
        links += [(rng.choice(team), rng.choice(people[-60:]), 1, False) for _ in range(weak_links_per_team)]
    return links


def command(*options):
    return [os.environ["PROGRAM"], "m.csv", "l.csv", "w.csv", *options]


def run(*options, timeout=120):
    """Returns the printout. There has to be a plan."""
    return subprocess.run(command(*options), stdout=subprocess.PIPE, text=True, check=True, timeout=timeout).stdout


def saved_rows():
    """Reads plan.csv, for mailboxes whose names are numbers."""
    with open("plan.csv") as file:
        return [SavedRow(int(row["mailbox"]), datetime.date.fromisoformat(row["weekend"]), row["moved"] == "yes")
                for row in csv.DictReader(file)]


def saved_weeks():
    """Returns each mailbox's week in plan.csv."""
    return {row.mailbox: (row.date - FIRST_SATURDAY).days // 7 for row in saved_rows()}

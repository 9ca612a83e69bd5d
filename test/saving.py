#!/usr/bin/env python3
"""Changes the --save file while the built program is running, and saves to what isn't an ordinary file."""
import os
import pathlib
import subprocess

from harness import command

COUNT = 100_000

pathlib.Path("m.csv").write_text("mailbox,size\n" + "".join(f"m{each},1GB\n" for each in range(COUNT)))
pathlib.Path("l.csv").write_text("user,mailbox,uses_per_week\n")
pathlib.Path("w.csv").write_text(f"from,transfer,help_desk\n2027-03-06,100TB,{COUNT}\n")


def save_to(path):
    return subprocess.run(command("--save", path), capture_output=True, timeout=60).returncode


assert save_to("plan.csv") == 0
plan = pathlib.Path("plan.csv")
unmarked = plan.read_text()

# The printout is larger than the 1 MiB that a pipe can grow to, so the program waits in the middle of it.
for edited, reason in [(unmarked.replace("m7,2027-03-06,", "m7,2027-03-06,yes"), '"m7" moved'),
                       (unmarked.replace("2027-03-06", "3/6/2027"), "can't be read")]:
    plan.write_text(unmarked)
    with subprocess.Popen(command("--save", "plan.csv", "--earlier", "plan.csv"),
                          stdout=subprocess.PIPE, stderr=subprocess.PIPE, text=True) as replan:
        assert replan.stdout.readline().startswith("Plan for ")
        plan.write_text(edited)
        _, error = replan.communicate(timeout=60)
    assert plan.read_text() == edited, "what was written during the replan is gone"
    assert replan.returncode == 3 and "plan.csv" in error and reason in error, (replan.returncode, error)

# A link is followed. A pipe isn't read, since that would wait for a writer.
os.symlink("plan.csv", "link.csv")
os.mkfifo("pipe")
os.mkdir("folder")
assert [save_to(path) for path in ["link.csv", "pipe", "folder", "/dev/null"]] == [2, 3, 3, 0]

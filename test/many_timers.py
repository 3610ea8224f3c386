#!/usr/bin/env python3
"""Runs the built program on many timers, among them the fastest and slowest that Linux allows."""
import os
import random
import sys
import time

sys.dont_write_bytecode = True
from harness import at, own_report, raise_file_limit
from reports import fd_of, quietest, rows
from timers import ABSOLUTE, MONOTONIC, REALTIME, SECOND, make_timer

most_files = raise_file_limit()


def in_a_minute():
    """These searches take longer than the leeway, which would be over if it began now."""
    return at(time.time() + 60)


start = time.time_ns() + 600 * SECOND
fds = [make_timer(REALTIME, start, interval, ABSOLUTE) for interval in [1, 2**63 - 1]]
for i in range(min(2000, most_files - 100)):
    fds.append(make_timer(REALTIME, start + i * SECOND, (i + 1) * SECOND // 7, ABSOLUTE))

for change in [["--step", "100y"], ["--step", "-50y"], ["--sleep", "100y"], ["--step", "40s"]]:
    report = own_report(*change)
    assert [fd_of(row[0]) for row in rows(report, "Timers")[1:]] == fds, change
    assert rows(report, "Quietest moment")[0][0] == "From", change

    # No timer is due for ten minutes, so the other two steps only make them late or early.
    exit_code = 4 if "100y" in change else 0
    report = own_report(*change, in_a_minute(), "--protect", os.getpid(), exit_code=exit_code)
    assert all(row[4].endswith("; protected") for row in rows(report, "Timers")[1:]), change

# Each of these songs is passed by the wall timers, and is spent by the end of the window.
for fd in fds[len(fds) // 2 :]:
    os.close(fd)

songs = [make_timer(MONOTONIC, 500 * SECOND + i * 10**7) for i in range(len(fds) // 2)]
report = own_report("--step", "5m", "--leeway", "10m")
assert report.count("was ahead of") == len(songs)
assert rows(report, "Quietest moment")[2][1].endswith(f" and {len(songs) - 5} more")

# No timer is harmed here, so the order of them all is weighed for every second of the search.
for fd in fds[: len(fds) // 2] + songs:
    os.close(fd)

dues = [due * SECOND for due in random.Random(1).sample(range(10_000, 15_000), len(songs))]
fds = [make_timer(MONOTONIC, due + 10_000 * SECOND) for due in dues]
fds += [make_timer(REALTIME, start + due, flags=ABSOLUTE) for due in dues]
each_by_number = [f"--protect={os.getpid()}:{fd}" for fd in fds]
for step, exit_code, ending in [("5s", 0, "safe"), ("-1d", 4, f" and {len(fds) - 5} more")]:
    report = own_report("--step", step, in_a_minute(), *each_by_number, exit_code=exit_code)
    assert quietest(report)["Protected then"].endswith(ending), step

# A brief report of a step has the wall timers, and counts the others.
*kept, [count] = rows(own_report("--brief", "--step", "5s"), "Timers")[1:]
assert [fd_of(row[0]) for row in kept] == fds[len(dues) :]
assert count == f"{len(dues)} timers that are on time are left out.", count

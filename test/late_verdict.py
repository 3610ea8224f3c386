#!/usr/bin/env python3
"""Runs searches that really outlast the proposed leeway."""
import os
import resource
import signal
import sys
import time

sys.dont_write_bytecode = True
from harness import at, finish, launch
from programs import T, start, stop_all
from reports import verdicts
from timers import MONOTONIC, REALTIME

TOO_LATE = "unknown: the leeway ended before the report was ready"


def start_station(news_due_in):
    now = time.time() - T
    chores = [(MONOTONIC, now + 20 + i, 30 + i) for i in range(100)]
    return [start("news", (REALTIME, now + news_due_in, 3600)), start("chores", *chores)]


def search(options, station):
    return launch("--step", "45s", *options.split(), *station)


def outcome(process):
    """Waits for the search, and returns its verdicts and its exit code."""
    ran = finish(process)
    return verdicts(ran.stdout), ran.returncode


def cpu_seconds_so_far():
    return resource.getrusage(resource.RUSAGE_CHILDREN).ru_utime


def cpu_seconds_of(pid):
    with open(f"/proc/{pid}/stat") as stat:
        return int(stat.read().rsplit(")", 1)[1].split()[11]) / os.sysconf("SC_CLK_TCK")


# The search is made longer until it takes two seconds on this machine.
for days in [2**n for n in range(1, 10)]:
    slow = f"--within {days}d"
    before = cpu_seconds_so_far()
    found = outcome(search(f"--protect news {slow}", start_station(1000)))
    if cpu_seconds_so_far() - before > 2:
        break

assert found == (["safe", TOO_LATE], 5), found
found = outcome(search(f"--protect news {slow} --leeway 1m", start_station(1000)))
assert found == (["safe", "safe"], 0), found
found = outcome(search(slow, start_station(20)))
assert found == ([], 0), found
news, chores = start_station(20)
found = outcome(search(f"--protect news {slow}", [news, chores]))
assert found == (["safe", f"unsafe: news[{news}]:3"], 4), found

# A short search is in time, unless the machine stalls for the whole second.
for _ in range(10):
    station, began = start_station(1000), time.monotonic()
    found = outcome(search("--protect news --within 1m", station))
    if time.monotonic() - began < 1:
        break

assert found == (["safe", "safe"], 0), found

# With --at, a search that began in time is held up until the leeway is over.
station, change_at = start_station(1000), int(time.time()) + 4
with search(f"--protect news {slow} --brief {at(change_at)}", station) as held_up:
    while held_up.poll() is None and cpu_seconds_of(held_up.pid) < 0.3:
        time.sleep(0.05)
    held_up.send_signal(signal.SIGSTOP)
    time.sleep(max(change_at + 1 - time.time(), 0))
    held_up.send_signal(signal.SIGCONT)
    found = outcome(held_up)

assert found == (["safe", TOO_LATE], 5), found

stop_all()

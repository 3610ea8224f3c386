#!/usr/bin/env python3
"""Runs searches that really outlast the proposed leeway."""
import os
import resource
import signal
import subprocess
import sys
import time

sys.dont_write_bytecode = True
from programs import *
from timerfds import *

TOO_LATE = "unknown: the leeway ended before the report was ready"


def start_station(news_due_in):
    now = time.time() - T
    chores = [(MONOTONIC, now + 20 + i, 30 + i) for i in range(100)]
    return [start("news", (REALTIME, now + news_due_in, 3600)), start("chores", *chores)]


def command(options, station):
    return [os.environ["PROGRAM"], "--step", "45s", *options.split(), *map(str, station)]


def verdicts(report):
    found = dict(rows(report, "Quietest moment"))
    return found.get("Protected then"), found.get("Protected as proposed")


def run(options, station):
    ran = subprocess.run(command(options, station), stdout=subprocess.PIPE, text=True)
    return *verdicts(ran.stdout), ran.returncode


def cpu_seconds_so_far():
    return resource.getrusage(resource.RUSAGE_CHILDREN).ru_utime


def cpu_seconds_of(pid):
    with open(f"/proc/{pid}/stat") as stat:
        return int(stat.read().rsplit(")", 1)[1].split()[11]) / os.sysconf("SC_CLK_TCK")


# The search is made longer until it takes two seconds on this machine.
for days in [2**n for n in range(1, 10)]:
    slow = f"--within {days}d"
    before = cpu_seconds_so_far()
    found = run(f"--protect news {slow}", start_station(1000))
    if cpu_seconds_so_far() - before > 2:
        break

assert found == ("safe", TOO_LATE, 5), found
found = run(f"--protect news {slow} --leeway 1m", start_station(1000))
assert found == ("safe", "safe", 0), found
found = run(slow, start_station(20))
assert found == (None, None, 0), found
news, chores = start_station(20)
found = run(f"--protect news {slow}", [news, chores])
assert found == ("safe", f"unsafe: news[{news}]:3", 4), found

# A short search is in time, unless the machine stalls for the whole second.
for _ in range(10):
    station, began = start_station(1000), time.monotonic()
    found = run("--protect news --within 1m", station)
    if time.monotonic() - began < 1:
        break

assert found == ("safe", "safe", 0), found

# With --at, a search that began in time is held up until the leeway is over.
station, at = start_station(1000), int(time.time()) + 4
options = f"--protect news {slow} --brief --at {time.strftime('%FT%TZ', time.gmtime(at))}"
with subprocess.Popen(command(options, station), stdout=subprocess.PIPE, text=True) as search:
    while search.poll() is None and cpu_seconds_of(search.pid) < 0.3:
        time.sleep(0.05)
    search.send_signal(signal.SIGSTOP)
    time.sleep(max(at + 1 - time.time(), 0))
    search.send_signal(signal.SIGCONT)
    found = *verdicts(search.stdout.read()), search.wait()

assert found == ("safe", TOO_LATE, 5), found

stop_all()

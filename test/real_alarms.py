#!/usr/bin/env python3
"""Runs the built program on the kernel's own alarm timers, if this user may make them."""
import errno
import os
import sys
import time

sys.dont_write_bytecode = True
from harness import own_report, skip
from reports import effects, fd_of, rows
from timers import ABSOLUTE, BOOTTIME_ALARM, MONOTONIC, REALTIME_ALARM, SECOND
from timers import make_timer, stop_timer

try:
    absolute = make_timer(REALTIME_ALARM, time.time_ns() + 1000 * SECOND, flags=ABSOLUTE)
except OSError as error:
    if error.errno != errno.EPERM:
        raise
    skip("making an alarm timer takes CAP_WAKE_ALARM")

relative = make_timer(REALTIME_ALARM, 1100 * SECOND)
boot = make_timer(BOOTTIME_ALARM, 1200 * SECOND, interval=3600 * SECOND)
song = make_timer(MONOTONIC, 500 * SECOND)

clocks = [(fd_of(row[0]), row[1]) for row in rows(own_report("--step", "30s"), "Timers")[1:]]
assert clocks == [
    (absolute, "wall alarm"),
    (relative, "wall alarm"),
    (boot, "boot alarm"),
    (song, "monotonic"),
], clocks

on_time = dict.fromkeys([absolute, relative, boot, song], "on time")
found = effects(own_report("--step", "30s"))
assert found == {**on_time, absolute: "30s early", relative: "30s early"}, found
found = effects(own_report("--sleep", "30s"))
assert found == {**on_time, song: "30s late"}, found

# Each alarm in turn is the first. It ends the sleep, and the song is only that much late.
waiting = [absolute, relative, boot]
while waiting:
    report = own_report("--sleep", "1h", "--firings", "1")
    order = rows(report, "Order with the change")[1 : len(waiting) + 2]
    assert [fd_of(row[3]) for row in order] == [*waiting, song], report

    slept = order[0][1]
    assert f"An alarm wakes the machine after only {slept}." in report, report
    late = f"{slept} late; if no alarm ends the sleep: 1h late"
    expected = ["ends the sleep", *["on time"] * (len(waiting) - 1), late]
    assert [row[4] for row in rows(report, "Timers")[1:]] == expected, report
    os.close(waiting.pop(0))

# Linux goes on counting down to a stopped alarm's old deadline. While it does, the report can't
# tell that the sleep will run its whole length, and has to warn of that.
stopped = make_timer(BOOTTIME_ALARM, 1000 * SECOND)
stop_timer(stopped)
with open(f"/proc/self/fdinfo/{stopped}") as info:
    looks_pending = "it_value: (0, 0)" not in info.read()

report = own_report("--sleep", "1h")
assert ("An alarm wakes the machine" in report) == looks_pending, report
assert ("check that it's still set" in report) == looks_pending, report
assert effects(own_report("--sleep", "1h"))[song].endswith("1h late"), report

#!/usr/bin/env python3
"""Runs the built program on the kernel's own timers."""
import os
import select
import struct
import sys
import tempfile
import time

sys.dont_write_bytecode = True
from harness import own_report
from reports import effects, fd_of, rows
from timers import ABSOLUTE, BOOTTIME, CANCEL_ON_SET, MONOTONIC, REALTIME, SECOND, make_timer


def wall_clock_offset():
    return time.time_ns() - time.monotonic_ns()


offset = wall_clock_offset()
deadline = (time.time_ns() // SECOND + 1000) * SECOND
wall = make_timer(REALTIME, deadline, flags=ABSOLUTE)
relative = make_timer(REALTIME, 1100 * SECOND)
monotonic = make_timer(MONOTONIC, 1200 * SECOND)
boot = make_timer(BOOTTIME, 1300 * SECOND)
watcher = make_timer(REALTIME, 2**63 - 1, flags=ABSOLUTE | CANCEL_ON_SET)  # As systemd has.
unread = make_timer(MONOTONIC, 1, interval=5000 * SECOND)
select.select([unread], [], [], 10)

# Neither a name that looks like a line of ls, nor a path too long for a link, changes the report.
top = os.getcwd()
with tempfile.TemporaryDirectory() as folder:
    os.chdir(folder)
    odd_files = [open(f"a\nlrwx------ 1 0 0 64 Jan  8 16:20 {wall} -> b", "w")]
    for _ in range(30):
        os.mkdir("x" * 200)
        os.chdir("x" * 200)
    odd_files.append(open("deep", "w"))
    os.chdir(top)

os.environ.update(QUOTING_STYLE="c", TIME_STYLE="+3 -> x")  # These would change what ls prints.

told = "; its program is told, and may set it again"
steady = {relative: "on time", monotonic: "on time", boot: "on time"}
found = effects(own_report("--step", "30s"))
assert found == {wall: "30s early", watcher: "30s early" + told, **steady}, found
found = effects(own_report("--step", "-30s"))
assert found == {wall: "30s late", watcher: "30s late" + told, **steady}, found
found = effects(own_report("--sleep", "30s"))
paused = {relative: "30s late", monotonic: "30s late"}
assert found == {wall: "on time", watcher: "on time" + told, boot: "on time", **paused}, found

report = own_report("--step", "30s")
[shown] = [row[2] for row in rows(report, "Timers")[1:] if fd_of(row[0]) == wall]
assert time.strftime("%T.", time.gmtime(deadline // SECOND)) in shown, report
assert [fd_of(row[0]) for row in rows(report, "Unknown")] == [unread], report

# Looking changed nothing: the clock wasn't set, and the firing that was waiting is still there.
assert abs(wall_clock_offset() - offset) < SECOND
assert select.select([watcher], [], [], 0)[0] == []
assert struct.unpack("Q", os.read(unread, 8)) == (1,)

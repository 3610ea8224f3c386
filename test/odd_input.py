#!/usr/bin/env python3
"""Gives the built program processes that aren't running, and a time zone that doesn't exist."""
import os
import sys

sys.dont_write_bytecode = True
from harness import run
from programs import AT_T, start, stop_all
from reports import rows
from timers import REALTIME

news = start("news", (REALTIME, 70.5, 3600))
NO_SUCH_ID = 4194305  # Linux's ids are all below this.

# This process has exited, and isn't waited for until the end.
if not (exited := os.fork()):
    os._exit(0)
os.waitid(os.P_PID, exited, os.WEXITED | os.WNOWAIT)

ran = run(AT_T, "--step", "45s", news, exited, NO_SUCH_ID)
assert (ran.returncode, ran.stderr) == (0, ""), ran
assert [reason for _, reason in rows(ran.stdout, "Unknown")] == [
    "no pending timer could be read; it may keep time in another way",
    "no such process",
], ran

ran = run(AT_T, "--step", "45s", news, zone="Nowhere/Town")
assert (ran.returncode, ran.stdout) == (2, "") and "Nowhere/Town" in ran.stderr, ran

os.waitpid(exited, 0)
stop_all()

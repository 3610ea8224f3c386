#!/usr/bin/env python3
"""Protects the kernel's own timers, in programs that have names."""
import os
import sys

sys.dont_write_bytecode = True
from harness import full_disk, run
from programs import AT_T, clock_times, start, stop_all
from reports import verdicts, window
from timers import MONOTONIC, REALTIME

news = start("news", (REALTIME, 120.5, 3600))
music = start("music", (MONOTONIC, 100.5, 180))
chores = start("chores")


def step_protecting(*protected):
    options = [word for what in protected for word in ["--protect", what]]
    return [AT_T, "--step", "45s", news, music, chores, *options]


def expect(protected, exit_code, then, proposed, seconds_after_t=None):
    ran = run(*step_protecting(*protected))
    assert (verdicts(ran.stdout), ran.returncode) == ([then, proposed], exit_code), ran
    if seconds_after_t:
        assert window(ran.stdout) == clock_times(*seconds_after_t), ran


expect(["news", "music"], 4, "safe", f"unsafe: news[{news}]:3, music[{music}]:3", (121, 280))
for what in ["news", "news:3", f"{news}:3"]:
    expect([what], 0, "safe", "safe", (0, 75))

for what, name in [("chores", f"chores[{chores}]"), ("news:9", f"news[{news}]:9")]:
    expect([what], 5, f"unknown: {name}", f"unknown: {name}")

for what, shown in [("new", "new"), ("", '""'), (str(os.getpid()), str(os.getpid()))]:
    ran = run(*step_protecting(what))
    assert (ran.returncode, ran.stdout) == (2, "") and f"--protect {shown} " in ran.stderr, ran

assert run(*step_protecting("news", "music"), stdout=full_disk()).returncode == 3

stop_all()

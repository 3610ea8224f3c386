#!/usr/bin/env python3
"""Protects the kernel's own timers, in programs that have names."""
import os
import re
import subprocess
import sys

sys.dont_write_bytecode = True
from programs import *
from timerfds import *

news = start("news", (REALTIME, 120.5, 3600))
music = start("music", (MONOTONIC, 100.5, 180))
chores = start("chores")


def run(*protected, stdout=subprocess.PIPE):
    options = [word for what in protected for word in ["--protect", what]]
    return run_at_t("--step", "45s", news, music, chores, *options, stdout=stdout)


def expect(protected, exit_code, then, proposed, window=None):
    ran = run(*protected)
    found = dict(rows(ran.stdout, "Quietest moment"))
    assert ran.returncode == exit_code, ran
    assert (found["Protected then"], found["Protected as proposed"]) == (then, proposed), ran
    if window:
        assert re.findall(r"\d\d:\d\d:\d\d", found["From"]) == clock_times(*window), ran


expect(["news", "music"], 4, "safe", f"unsafe: news[{news}]:3, music[{music}]:3", (121, 280))
for what in ["news", "news:3", f"{news}:3"]:
    expect([what], 0, "safe", "safe", (0, 75))

for what, name in [("chores", f"chores[{chores}]"), ("news:9", f"news[{news}]:9")]:
    expect([what], 5, f"unknown: {name}", f"unknown: {name}")

for what, shown in [("new", "new"), ("", '""'), (str(os.getpid()), str(os.getpid()))]:
    ran = run(what)
    assert (ran.returncode, ran.stdout) == (2, "") and f"--protect {shown} " in ran.stderr, ran

assert run("news", "music", stdout=os.open("/dev/full", os.O_WRONLY)).returncode == 3

stop_all()

#!/usr/bin/env python3
"""Runs the built program on programs that have the kernel's own POSIX timers."""
import os
import sys

sys.dont_write_bytecode = True
from harness import run, skip
from programs import AT_T, T, start, stop_all
from reports import rows, titles, verdicts
from timers import MONOTONIC, PROCESS_CPUTIME, REALTIME, SECOND, THREAD_CPUTIME

if not os.path.exists("/proc/self/timers"):
    skip("this kernel doesn't list POSIX timers")

TICK = (MONOTONIC, 2.5, 5)
HOURLY = (REALTIME, (T + 20) * SECOND, 3600 * SECOND)
ON_CPU_TIME = [(PROCESS_CPUTIME, 1000 * SECOND), (THREAD_CPUTIME,)]
ONE = "has 1 POSIX timer, whose next time Linux doesn't show"
TWO = "has 2 POSIX timers, whose next times Linux doesn't show"
NONE_PENDING = "no pending timer could be read; it may keep time in another way"


def expect(pid, options, reasons, verdict, exit_code):
    for brief in [[], ["--brief"]]:
        ran = run(AT_T, "--step", "45s", *options.split(), *brief, pid)
        unknown = rows(ran.stdout, "Unknown") if "Unknown" in titles(ran.stdout) else []
        assert unknown == [[f"news[{pid}]", reason] for reason in reasons], ran
        found = verdicts(ran.stdout) if "Protected" in ran.stdout else []
        assert found == ([verdict] * 2 if verdict else []), ran
        assert ran.returncode == exit_code, ran


news = start("news", TICK, posix_timers=[HOURLY])
expect(news, "--protect news", [ONE], f"unknown: news[{news}]", 5)
expect(news, "--protect news:3", [ONE], "safe", 0)
expect(news, "", [ONE], None, 0)

expect(start("news", TICK, posix_timers=[HOURLY, (MONOTONIC,), *ON_CPU_TIME]), "", [TWO], None, 0)
expect(start("news", TICK, posix_timers=ON_CPU_TIME), "--protect news", [], "safe", 0)

news = start("news", posix_timers=[HOURLY])
for options in ["", "--protect news"]:
    expect(news, options, [NONE_PENDING, ONE], None, 1)

stop_all()

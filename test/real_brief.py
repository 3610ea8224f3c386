#!/usr/bin/env python3
"""Prints brief reports of the kernel's own timers."""
import sys

sys.dont_write_bytecode = True
from harness import full_disk, run
from programs import AT_T, clock_times, start, stop_all
from reports import quietest, rows, titles, window
from timers import CANCEL_ON_SET, MONOTONIC, REALTIME

news = start("news", (REALTIME, 120.5, 3600))
music = start("music", (MONOTONIC, 100.5, 180))
chores = start("chores", (MONOTONIC, 2.5, 5), (MONOTONIC, 20.5, 30))
told = start("news", (REALTIME, 120.5, 3600, CANCEL_ON_SET))
station = [news, music, chores]
COLUMNS = "TIMER EFFECT"
ONE_LEFT_OUT = "1 timer that is on time is left out."


def brief(*arguments, exit_code=0):
    """Returns the lines of Timers, with just a row's name and effect, and the whole report."""
    ran = run(AT_T, "--brief", *arguments)
    assert ran.returncode == exit_code == run(AT_T, *arguments).returncode, ran
    assert titles(ran.stdout) == ["Timers", "Quietest moment, for the timers above"], ran
    lines = [" ".join(row[:1] + row[4:]) for row in rows(ran.stdout, "Timers")]
    return lines, ran.stdout


early = f"news[{news}]:3 45s early"
for firings in [[], ["--firings", "1"]]:
    lines, report = brief("--step", "45s", *firings, *station)
    assert lines == [COLUMNS, early, "3 timers that are on time are left out."], lines
    assert window(report) == clock_times(0, 75), report

both = ["--protect", "news", "--protect", "music"]
lines, report = brief("--step", "45s", *both, *station, exit_code=4)
assert lines == [
    COLUMNS,
    f"{early}; protected",
    f"music[{music}]:3 on time; protected",
    "2 timers that are on time are left out.",
], lines
assert window(report) == clock_times(121, 280), report
out_of_turn = f"unsafe: news[{news}]:3, music[{music}]:3"
assert quietest(report)["Protected as proposed"] == out_of_turn, report

lines, report = brief("--sleep", "10s", *station)
late = [f"music[{music}]:3", f"chores[{chores}]:3", f"chores[{chores}]:4"]
assert lines == [COLUMNS, *[f"{name} 10s late" for name in late], ONE_LEFT_OUT], lines
assert window(report) == clock_times(0, 110), report
assert quietest(report)["At worst then"] == "3 timers are early or late", report

lines, report = brief("--step", "45s", music)
assert lines == [ONE_LEFT_OUT], lines
assert quietest(report)["At worst then"] == "no known timer is disturbed", report

assert brief("--step", "45s", news)[0] == [COLUMNS, early]
assert brief("--sleep", "10s", told)[0] == [
    COLUMNS,
    f"news[{told}]:3 on time; its program is told, and may set it again",
]

# This hourly timer has fired, and nobody reads it.
busy = start("news", (REALTIME, -400, 3600), (MONOTONIC, 2.5, 5))
unread = [f"news[{busy}]:3", "has no next time: it's waiting to be read, or was stopped"]
absent = [f"news[{busy}]:9", "protected, but not a pending timer"]
for options, unknown, exit_code in [([], [unread], 0), (["--protect=news:9"], [unread, absent], 5)]:
    ran = run(AT_T, "--brief", "--step", "45s", *options, busy)
    assert titles(ran.stdout)[-1] == "Unknown", ran
    assert (rows(ran.stdout, "Unknown"), ran.returncode) == (unknown, exit_code), ran

brief_step = ["--brief", "--step", "45s", *station]
ran = run(AT_T, *brief_step, "--firings", "0")
assert (ran.returncode, ran.stdout) == (2, ""), ran
assert run(AT_T, *brief_step, stdout=full_disk()).returncode == 3

stop_all()

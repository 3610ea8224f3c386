#!/usr/bin/env python3
"""Shows the limits that README.md warns of, on the kernel's own timers."""
import sys

sys.dont_write_bytecode = True
from harness import run
from programs import AT_T, clock_times, start, stop_all
from reports import effects, quietest, rows, titles, window
from timers import MONOTONIC, REALTIME


def report_at_t(options, *pids, exit_code=0):
    ran = run(AT_T, *options.split(), *pids)
    assert ran.returncode == exit_code, ran
    return ran.stdout


# A timer that workers share counts once for each, and outweighs the news unless that is protected.
news = start("news", (REALTIME, 60.5, 100))
chores, *workers = [start("chores", (REALTIME, 10.5, 100)) for _ in range(4)]
for options, others, seconds_after_t in [
    ("--sleep 55s", [chores], (0, 5)),
    ("--sleep 55s", [chores, *workers], (11, 55)),
    ("--sleep 55s --protect news", [chores, *workers], (0, 5)),
]:
    report = report_at_t(options, news, *others)
    assert window(report) == clock_times(*seconds_after_t), report

# A one-time timer that has fired isn't seen, unless it's protected by its number.
news = start("news", (REALTIME, -400, 0), (MONOTONIC, 2.5, 5))
report = report_at_t("--step 45s --protect news", news)
assert [row[0] for row in rows(report, "Timers")[1:]] == [f"news[{news}]:4"], report
assert "Unknown" not in titles(report), report
report = report_at_t("--step 45s --protect news:3", news, exit_code=5)
absent = [f"news[{news}]:3", "protected, but not a pending timer"]
assert rows(report, "Unknown") == [absent], report

# A timer that has yet to start is taken to have fired one interval before its first firing.
news = start("news", (REALTIME, 50.5, 60))
report = report_at_t("--step 35s --protect news", news, exit_code=4)
assert effects(report) == {3: "35s early; twice as close: 25s apart; protected"}, report
assert quietest(report)["Protected as proposed"] == f"unsafe: news[{news}]:3", report

# A brief report can leave out a timer that it counts as harmed.
news = start("news", (REALTIME, 70.5, 3600))
report = report_at_t("--sleep 1m --leeway 30s --brief", news)
assert rows(report, "Timers") == [["1 timer that is on time is left out."]], report
assert quietest(report)["At worst as proposed"] == "1 timer comes due in the change", report

# Only next firings are weighed, so a safe change can put the news ahead of a later song.
news = start("news", (REALTIME, 120.5, 3600))
music = start("music", (MONOTONIC, 10.5, 90))
report = report_at_t("--step 45s --protect news --protect music", news, music)
assert quietest(report)["Protected as proposed"] == "safe", report
order = rows(report, "Order with the change")[1:4]
song, bulletin = f"music[{music}]:3", f"news[{news}]:3"
assert [row[3] for row in order] == [song, bulletin, song], report
assert order[2][4] == f"was ahead of {bulletin}", report

stop_all()

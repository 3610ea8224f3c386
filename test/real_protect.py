#!/usr/bin/env python3
"""Protects the kernel's own timers, in programs that have names."""
import os
import re
import subprocess
import sys
import time

sys.dont_write_bytecode = True
from timerfds import *

T = time.time_ns() // SECOND + 300
until_exit, still_running = os.pipe()


def start(name, clock=None, due=0, interval=0):
    """Returns the id of a program whose timer is descriptor 3, and is due that long after T."""
    ready, is_starting = os.pipe()
    if pid := os.fork():
        os.close(is_starting)
        os.read(ready, 1)
        os.close(ready)
        return pid

    os.dup2(until_exit, 0)
    os.close(still_running)
    with open("/proc/self/comm", "w") as comm:
        comm.write(name)
    if clock is not None:
        deadline = T * SECOND + int(due * SECOND)
        if clock == MONOTONIC:
            deadline -= time.time_ns() - time.monotonic_ns()
        os.dup2(make_timer(clock, deadline, interval * SECOND, ABSOLUTE), 3)
    os.closerange(4, 100)
    os.read(0, 1)
    os._exit(0)


news = start("news", REALTIME, 120.5, 3600)
music = start("music", MONOTONIC, 100.5, 180)
chores = start("chores")


def run(*protected, stdout=subprocess.PIPE):
    at = time.strftime("%FT%TZ", time.gmtime(T))
    command = [os.environ["PROGRAM"], "--step", "45s", "--at", at, *map(str, [news, music, chores])]
    for what in protected:
        command += ["--protect", what]
    env = {**os.environ, "TZ": "UTC"}
    return subprocess.run(command, stdout=stdout, stderr=subprocess.PIPE, text=True, env=env)


def expect(protected, exit_code, then, proposed, window=None):
    ran = run(*protected)
    found = dict(rows(ran.stdout, "Quietest moment"))
    assert ran.returncode == exit_code, ran
    assert (found["Protected then"], found["Protected as proposed"]) == (then, proposed), ran
    if window:
        times = [time.strftime("%T", time.gmtime(T + seconds)) for seconds in window]
        assert re.findall(r"\d\d:\d\d:\d\d", found["From"]) == times, ran


expect(["news", "music"], 4, "safe", f"unsafe: news[{news}]:3, music[{music}]:3", (121, 280))
for what in ["news", "news:3", f"{news}:3"]:
    expect([what], 0, "safe", "safe", (0, 75))

for what, name in [("chores", f"chores[{chores}]"), ("news:9", f"news[{news}]:9")]:
    expect([what], 5, f"unknown: {name}", f"unknown: {name}")

for what, shown in [("new", "new"), ("", '""'), (str(os.getpid()), str(os.getpid()))]:
    ran = run(what)
    assert (ran.returncode, ran.stdout) == (2, "") and f"--protect {shown} " in ran.stderr, ran

assert run("news", "music", stdout=os.open("/dev/full", os.O_WRONLY)).returncode == 3

os.close(still_running)
for pid in [news, music, chores]:
    os.waitpid(pid, 0)

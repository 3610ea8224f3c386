"""Starts programs that have names, and real timers that are due around the moment T."""
import os
import time

from harness import at
from timers import ABSOLUTE, MONOTONIC, SECOND, make_posix_timer, make_timer

T = time.time_ns() // SECOND + 300
AT_T = at(T)
until_exit, still_running = os.pipe()
started = []


def start(name, *timers, posix_timers=()):
    """Returns the program's id. Its timers are descriptors 3, 4 and so on, and each is a clock,
    the seconds from T until it's due, the seconds between firings, and any more flags. Each POSIX
    timer is the arguments of make_posix_timer."""
    ready, is_starting = os.pipe()
    if pid := os.fork():
        os.close(is_starting)
        os.read(ready, 1)
        os.close(ready)
        started.append(pid)
        return pid

    os.dup2(until_exit, 0)
    os.dup2(is_starting, 999)
    os.closerange(3, 999)
    with open("/proc/self/comm", "w") as comm:
        comm.write(name)
    for clock, due, interval, *flags in timers:
        deadline = T * SECOND + int(due * SECOND)
        if clock == MONOTONIC:
            deadline -= time.time_ns() - time.monotonic_ns()
        make_timer(clock, deadline, interval * SECOND, ABSOLUTE + sum(flags))
    for timer in posix_timers:
        make_posix_timer(*timer)
    os.close(999)
    os.read(0, 1)
    os._exit(0)


def stop_all():
    os.close(still_running)
    for pid in started:
        os.waitpid(pid, 0)


def clock_times(*seconds_after_t):
    return [time.strftime("%T", time.gmtime(T + seconds)) for seconds in seconds_after_t]

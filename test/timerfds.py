"""Makes real timer descriptors in this process, and runs the built program on them."""
import ctypes
import os
import re
import struct
import subprocess

REALTIME, MONOTONIC, BOOTTIME, REALTIME_ALARM, BOOTTIME_ALARM = 0, 1, 7, 8, 9
PROCESS_CPUTIME, THREAD_CPUTIME = 2, 3
ABSOLUTE, CANCEL_ON_SET = 1, 2
SECOND = 10**9

libc = ctypes.CDLL(None, use_errno=True)


def make_timer(clock, value, interval=0, flags=0):
    """Times are in nanoseconds."""
    fd = libc.timerfd_create(clock, os.O_CLOEXEC | os.O_NONBLOCK)
    setting = struct.pack("4q", *divmod(interval, SECOND), *divmod(value, SECOND))
    if fd < 0 or libc.timerfd_settime(fd, flags, setting, None) != 0:
        raise OSError(ctypes.get_errno(), "couldn't make a timer")
    return fd


def stop_timer(fd):
    if libc.timerfd_settime(fd, 0, struct.pack("4q", 0, 0, 0, 0), None) != 0:
        raise OSError(ctypes.get_errno(), "couldn't stop a timer")


def make_posix_timer(clock, deadline=0, interval=0):
    """Without a deadline, it isn't set."""
    timer = ctypes.c_void_p()
    setting = struct.pack("4q", *divmod(interval, SECOND), *divmod(deadline, SECOND))
    is_made = libc.timer_create(clock, None, ctypes.byref(timer)) == 0
    if not is_made or libc.timer_settime(timer, ABSOLUTE, setting, None) != 0:
        raise OSError(ctypes.get_errno(), "couldn't make a POSIX timer")


def forecast(*arguments, exit_code=0):
    command = [os.environ["PROGRAM"], *arguments, str(os.getpid())]
    env = {**os.environ, "TZ": "UTC"}
    run = subprocess.run(command, stdout=subprocess.PIPE, text=True, env=env)
    assert run.returncode == exit_code, (run.returncode, arguments[:6])
    return run.stdout


def rows(report, title):
    """Returns the cells of each line of a section."""
    [section] = [part for part in report.split("\n\n") if part.startswith(title)]
    return [re.split(r"  +", line.strip()) for line in section.splitlines()[1:]]


def fd_of(label):
    return int(label.rsplit(":", 1)[1])


def effects(*arguments):
    return {fd_of(row[0]): row[4] for row in rows(forecast(*arguments), "Timers")[1:]}

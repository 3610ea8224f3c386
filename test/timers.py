"""Makes the kernel's own timers in this process: timer descriptors, and POSIX timers."""
import ctypes
import os
import struct

REALTIME, MONOTONIC, BOOTTIME, REALTIME_ALARM, BOOTTIME_ALARM = 0, 1, 7, 8, 9
PROCESS_CPUTIME, THREAD_CPUTIME = 2, 3
ABSOLUTE, CANCEL_ON_SET = 1, 2
SECOND = 10**9

libc = ctypes.CDLL(None, use_errno=True)


def make_timer(clock, value, interval=0, flags=0):
    """Times are in nanoseconds."""
    fd = libc.timerfd_create(clock, os.O_CLOEXEC | os.O_NONBLOCK)
    setting = struct.pack("4q", *divmod(interval, SECOND), *divmod(value, SECOND))
    if fd < 0 or libc.timerfd_settime(fd, flags, setting, None) != 0:
        raise OSError(ctypes.get_errno(), "couldn't make a timer")
    return fd


def stop_timer(fd):
    if libc.timerfd_settime(fd, 0, struct.pack("4q", 0, 0, 0, 0), None) != 0:
        raise OSError(ctypes.get_errno(), "couldn't stop a timer")


def make_posix_timer(clock, deadline=0, interval=0):
    """Without a deadline, it isn't set."""
    timer = ctypes.c_void_p()
    setting = struct.pack("4q", *divmod(interval, SECOND), *divmod(deadline, SECOND))
    is_made = libc.timer_create(clock, None, ctypes.byref(timer)) == 0
    if not is_made or libc.timer_settime(timer, ABSOLUTE, setting, None) != 0:
        raise OSError(ctypes.get_errno(), "couldn't make a POSIX timer")

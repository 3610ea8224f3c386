#!/usr/bin/env python3
"""Checks that looking at a server that waits on many sockets doesn't cost it firings."""
import os
import select
import socket
import statistics
import struct
import sys
import time

sys.dont_write_bytecode = True
from harness import raise_file_limit, run
from reports import rows, titles
from timers import MONOTONIC, make_timer

TICK = 2_500_000
most_files = raise_file_limit()


def serve(control):
    """Answers each byte with the firings that were lost since the last, and the longest wait for a
    CPU. Those that such a wait explains aren't counted, since other tests keep the machine busy."""
    pairs = [socket.socketpair() for _ in range(min(19_000, most_files - 100) // 2)]
    schedstat = os.open("/proc/self/schedstat", os.O_RDONLY)
    timer = make_timer(MONOTONIC, TICK, TICK)
    waiting = select.epoll()
    for source in [timer, control, *[end for pair in pairs for end in pair]]:
        waiting.register(source, select.EPOLLIN)

    lost = longest_wait = waited = 0
    while True:
        ready = dict(waiting.poll(maxevents=8))
        if timer in ready:
            [firings] = struct.unpack("Q", os.read(timer, 8))
            before, waited = waited, int(os.pread(schedstat, 100, 0).split()[1])
            lost += max(firings - 1 - round((waited - before) / TICK), 0)
            longest_wait = max(longest_wait, waited - before)
        elif control.recv(1):
            control.send(struct.pack("2q", lost, longest_wait))
            lost = longest_wait = 0
        else:
            os._exit(0)


control, servers_end = socket.socketpair()
if not (server := os.fork()):
    control.close()
    serve(servers_end)

servers_end.close()


def since_last_asked():
    control.send(b"?")
    return struct.unpack("2q", control.recv(16))


looked_at, left_alone = [], []
since_last_asked()
for _ in range(10):
    began = time.monotonic()
    ran = run("--step", "45s", server)
    lost, longest_wait = since_last_asked()
    looked_at.append(lost)
    time.sleep(time.monotonic() - began)
    left_alone.append(since_last_asked()[0])

    # A server that gets no CPU leaves its timer unread, and the report rightly says so.
    if longest_wait < TICK or "Unknown" not in titles(ran.stdout):
        [timer] = rows(ran.stdout, "Timers")[1:]
        assert timer[4].split("; ")[0] == "on time" and ran.returncode == 0, ran
        assert "Unknown" not in titles(ran.stdout), ran

control.close()
os.waitpid(server, 0)
print("firings lost when looked at:", looked_at, "and when left alone:", left_alone)
assert statistics.median(looked_at) <= statistics.median(left_alone) + 1

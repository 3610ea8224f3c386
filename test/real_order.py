#!/usr/bin/env python3
"""Checks the forecast order against deadlines that the kernel was really given."""
import random
import sys
import time

sys.dont_write_bytecode = True
from harness import own_report
from reports import fd_of, rows
from timers import ABSOLUTE, REALTIME, SECOND, make_timer

# The gaps run from nothing to well past any sampling uncertainty.
deadlines = [time.time_ns() + 600 * SECOND]
for gap in [0, 0, 1, 10, 10**3, 10**4, 10**5, 10**6, 10**7] * 10 + [100 * SECOND]:
    deadlines.append(deadlines[-1] + gap)

random.Random(1).shuffle(deadlines)
deadline_of = {make_timer(REALTIME, deadline, flags=ABSOLUTE): deadline for deadline in deadlines}

report = own_report("--step", "30s")
for title in ["Order without the change", "Order with the change"]:
    placed = [(int(row[0]), deadline_of[fd_of(row[3])]) for row in rows(report, title)[1:]]
    assert sorted(deadline for _, deadline in placed) == sorted(deadlines), report
    assert placed[0][0] < placed[-1][0], report
    for place, deadline in placed:
        assert all(deadline < other for later, other in placed if place < later), report

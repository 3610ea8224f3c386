#!/usr/bin/env python3
"""Checks that the built program exits with 3 if its report or its help can't be written."""
import os
import sys

sys.dont_write_bytecode = True
from harness import full_disk, run
from timers import MONOTONIC, SECOND, make_timer

make_timer(MONOTONIC, 1000 * SECOND)
reader, closed_pipe = os.pipe()
os.close(reader)

for arguments in [["--step", "1s", os.getpid()], ["--help"], ["-h"]]:
    for output in [full_disk(), closed_pipe]:
        ran = run(*arguments, stdout=output)
        assert ran.returncode == 3 and "the output is incomplete" in ran.stderr, ran

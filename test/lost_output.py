#!/usr/bin/env python3
"""Checks that the built program exits with 3 if its report or its help can't be written."""
import os
import subprocess
import sys

sys.dont_write_bytecode = True
from timerfds import *

make_timer(MONOTONIC, 1000 * SECOND)
full_disk = os.open("/dev/full", os.O_WRONLY)
reader, closed_pipe = os.pipe()
os.close(reader)

for arguments in [["--step", "1s", str(os.getpid())], ["--help"], ["-h"]]:
    command = [os.environ["PROGRAM"], *arguments]
    for output in [full_disk, closed_pipe]:
        run = subprocess.run(command, stdout=output, stderr=subprocess.PIPE, text=True)
        assert run.returncode == 3 and "the output is incomplete" in run.stderr, run

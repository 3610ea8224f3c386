"""Starts the two programs of README.md's examples, and prints their ids. They only hold timers, and
stop by themselves after five minutes. This isn't a test."""
import os
import sys
import time

sys.dont_write_bytecode = True
from programs import start
from timers import MONOTONIC, REALTIME

# A shell's $(...) waits for all that holds its pipe, so the programs mustn't inherit that.
output = os.fdopen(os.dup(1), "w")
for stream in [1, 2]:
    os.dup2(os.open(os.devnull, os.O_WRONLY), stream)

print(start("news", (REALTIME, 130, 1800)), start("music", (MONOTONIC, 100, 0)), file=output)
output.close()

# The programs last as long as this copy of their parent does.
if not os.fork():
    time.sleep(300)

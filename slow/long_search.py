#!/usr/bin/env python3
"""Follows a search of minutes to its end. After `stet build`, run `PROGRAM=tmp/main slow/long_search.py`."""
import os
import sys
import time

sys.path.insert(0, os.path.join(os.path.dirname(__file__), "..", "test"))
from cases import MANY_BRANCHES
from program import running
from reports import read_range

start, due = time.monotonic(), 5
with running(MANY_BRANCHES) as process:
    for line in process.stderr:
        seconds = time.monotonic() - start
        print(f"{seconds:.1f} s: {line}", end="")
        low, high = read_range(line)
        assert low <= 7 <= high and due <= seconds < due + 2
        due += 30

    assert time.monotonic() - start < due + 2, "a line is missing"
    assert "Credits remaining: 7 of 2112\n" in process.stdout.read() and process.wait() == 0

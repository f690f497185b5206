#!/usr/bin/env python3
"""Runs the built program on long searches, and checks what it writes to standard error."""
import os
import random
import re
import select
import signal
import subprocess
import time
from contextlib import ExitStack, suppress
from decimal import Decimal

from cases import MANY_BRANCHES, open_case
from program import running
from reports import NUMBER, read_range


def varied_case(course_count, requirement_count, most_credits):
    """Hardly any two sets of courses have the same total, which makes each step of the search slow."""
    rng = random.Random(1)
    credits = [Decimal(rng.randint(10 * most_credits, 100 * most_credits)) / 100 for _ in range(course_count)]
    return open_case(credits, [round(sum(credits) / requirement_count)] * requirement_count)


def writes_within(seconds, process):
    return select.select([process.stderr], [], [], seconds)[0] != []


def first_range(case):
    start = time.monotonic()
    with running(case) as process:
        assert writes_within(10, process), "the search was silent for 10 seconds"
        assert time.monotonic() - start >= 5
        return read_range(process.stderr.readline())


def unwritable_streams():
    """A pipe whose reader has gone, one that's full, a file that's only for reading, and a full disk."""
    reader, broken = os.pipe()
    os.close(reader)
    _, full = os.pipe()
    os.set_blocking(full, False)
    with suppress(BlockingIOError):
        while True:
            os.write(full, b"x")
    os.set_blocking(full, True)
    streams = [broken, full, os.open(os.devnull, os.O_RDONLY)]
    if os.access("/dev/full", os.W_OK):
        streams.append(os.open("/dev/full", os.O_WRONLY))
    return streams


def hold_back(processes):
    """Lets a second pass, of which the processes get only a fortieth."""
    for action, seconds in [(signal.SIGSTOP, 0.195), (signal.SIGCONT, 0.005)] * 5:
        for process in processes:
            process.send_signal(action)
        time.sleep(seconds)


def check_same_report(case):
    """Slows a search of about a second until it writes a line, or tries to."""
    with running(case) as process:
        report, _ = process.communicate(timeout=60)

    with ExitStack() as stack:
        processes = [stack.enter_context(running(case, stderr)) for stderr in [subprocess.PIPE, *unwritable_streams()]]
        while not writes_within(0, processes[0]):
            hold_back(processes)
        hold_back(processes)
        low, high = read_range(processes[0].stderr.readline())
        assert low <= Decimal(re.search(f"Credits remaining: {NUMBER}", report)[1]) <= high
        for process in processes:
            assert process.communicate(timeout=60)[0] == report and process.returncode == 0


low, high = first_range(MANY_BRANCHES)
assert 0 < low <= 7 <= high < 176, (low, high)

# These spend minutes on their first floor, before any branch. The second's needs are near the limit.
first_range(varied_case(120, 6, 300))
first_range(varied_case(60, 5, 14000))

check_same_report(varied_case(24, 4, 300))

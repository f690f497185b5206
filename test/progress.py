#!/usr/bin/env python3
"""Runs the built program on long searches, and checks what it writes to standard error."""
import os
import re
import select
import subprocess
import tempfile
import time
from contextlib import contextmanager
from decimal import Decimal

NUMBER = r"(\d+(?:\.\d\d?)?)"
LINE = re.compile(f"credit-mapper: still searching; the credits remaining are between {NUMBER} and {NUMBER}\n")

# A case is its courses' credits and its requirements' needs. This one takes minutes, and leaves 7.
MANY_BRANCHES = (
    [51, 48, 96, 58, 92, 114, 43, 64, 39, 97, 59, 98, 100, 20, 29]
    + [110, 101, 39, 80, 84, 105, 73, 101, 32, 116, 52, 57, 40, 82, 43],
    [176] * 12,
)


@contextmanager
def running(case, stderr=subprocess.PIPE):
    """Every requirement accepts every course. The program is killed at the end of the block."""
    credits, needs = case
    codes = [f"GEN {101 + at}" for at in range(len(credits))]
    with tempfile.TemporaryDirectory() as folder:
        with open(f"{folder}/courses.csv", "w") as file:
            print("course,completed,credits,school", file=file)
            for code, amount in zip(codes, credits):
                print(f"{code},2024-05-10,{amount},Home", file=file)

        with open(f"{folder}/rules.txt", "w") as file:
            print("certificate: Test\nschool: Home\ntransfer cap: 0", file=file)
            for number, need in enumerate(needs):
                print(f"requirement: R{number}\ncredits: {need}\ncourses: {', '.join(codes)}", file=file)

        command = [os.path.abspath(os.environ["PROGRAM"]), "courses.csv", "rules.txt", "--as-of", "2027-01-06"]
        with subprocess.Popen(command, cwd=folder, stdout=subprocess.PIPE, stderr=stderr, text=True) as process:
            try:
                yield process
            finally:
                process.kill()


def read_range(line):
    match = LINE.fullmatch(line)
    assert match, line
    low, high = map(Decimal, match.groups())
    assert low <= high, line
    return low, high


def writes_within(seconds, process):
    return select.select([process.stderr], [], [], seconds)[0] != []


def first_range(case):
    start = time.monotonic()
    with running(case) as process:
        assert writes_within(10, process), "the search was silent for 10 seconds"
        assert time.monotonic() - start >= 5
        return read_range(process.stderr.readline())


if __name__ == "__main__":
    low, high = first_range(MANY_BRANCHES)
    assert 0 < low <= 7 <= high < 176, (low, high)

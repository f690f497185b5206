#!/usr/bin/env python3
"""Audits the built program's reports on random cases in which many transfers have to give way."""
import random
from datetime import timedelta
from decimal import Decimal

from cases import AS_OF, MIXES, Case, Course, Requirement
from model import fewest, total
from program import run
from reports import audit


def surplus_case(seed, course_count, requirement_count):
    """The student has more than she needs, and took many courses both here and elsewhere. The
    transfers are listed first, which makes the search likely to pick them."""
    rng = random.Random(seed)
    mix = MIXES[seed % len(MIXES)].split()
    families = range(course_count)
    courses = []
    for at, days in enumerate(rng.sample(range(3000), course_count)):
        family = rng.choice(families)
        school = "Away" if at < course_count / 2 else "Home"
        courses.append(Course(f"K{family} a", family, AS_OF - timedelta(days), Decimal(rng.choice(mix)), school))

    requirements = [
        Requirement(
            f"R{number}",
            rng.randint(1, 2 * course_count // requirement_count),
            set(rng.sample(families, 2 * course_count // 3)),
            rng.choice([None, 60]),
        )
        for number in range(requirement_count)
    ]
    return Case(courses, requirements, [], total(requirements), AS_OF)


def smaller_repeats_case(count):
    """Each transfer has a smaller repeat of ours, so all of ours are tried for each, and none will do."""
    courses = [
        Course(f"K{family} a", family, AS_OF, credits, school)
        for credits, school in [(3, "Away"), (2, "Home")]
        for family in range(count)
    ]
    return Case(courses, [Requirement("R0", 3 * count, range(count), None)], [], 3 * count, AS_OF)


for seed in range(300):
    print("small case", seed)
    case = surplus_case(seed, 12, 3)
    assert audit(case) == fewest(case)

for course_count, requirement_count, runs in [(40, 6, 50), (500, 3, 1)]:
    for seed in range(runs):
        print(course_count, "courses, case", seed)
        audit(surplus_case(seed, course_count, requirement_count))

# This takes seconds, but would run out of time if each try went through the whole transcript.
assert "Transfer credits used: 24000 of 24000\n" in run(smaller_repeats_case(8000))

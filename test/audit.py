#!/usr/bin/env python3
"""Runs the built program on random files, and audits each report against the spec's rules."""
import os
import random
import re
import subprocess
from collections import namedtuple
from datetime import date, timedelta
from decimal import Decimal

Course = namedtuple("Course", "code family completed credits school")
Requirement = namedtuple("Requirement", "name credits families years")

AS_OF = date(2027, 1, 6)
MIXES = ["3", "3 4", "1 2 3 4 5", "1.5 2.5 3 4.5", "2 2.67 3 3.33 4"]


def make_case(seed, course_count, requirement_count):
    """Codes such as 'K7 a' and 'K7 c' are equivalent. No two courses have the same date."""
    rng = random.Random(seed)
    mix = MIXES[seed % len(MIXES)].split()
    families = range(3 * course_count)
    courses = []
    for days in rng.sample(range(-100, 3000), course_count):
        family = rng.choice(families)
        code = f"K{family} {rng.choice('abc')}"
        school = rng.choice(["Home", "Home", "Away"])
        courses.append(Course(code, family, AS_OF - timedelta(days), Decimal(rng.choice(mix)), school))

    share = rng.choice([0.25, 0.5, 1])
    largest_need = 5 * course_count // requirement_count
    requirements = [
        Requirement(
            f"R{number}",
            rng.randint(1, largest_need),
            set(rng.sample(families, int(share * len(families)))),
            rng.choice([None, 5]),
        )
        for number in range(requirement_count)
    ]
    return courses, requirements, rng.randint(0, course_count)


def run(courses, requirements, cap):
    with open("courses.csv", "w") as file:
        print("course,completed,credits,school", file=file)
        for course in courses:
            print(course.code, course.completed, course.credits, course.school, sep=",", file=file)

    with open("rules.txt", "w") as file:
        print(f"certificate: Test\nschool: Home\ntransfer cap: {cap}", file=file)
        for family in sorted({course.family for course in courses}):
            print(f"equivalent: K{family} a, K{family} b\nequivalent: k{family}c, k{family}b", file=file)
        for requirement in requirements:
            print(f"requirement: {requirement.name}\ncredits: {requirement.credits}", file=file)
            print("courses:", ", ".join(f"K{family} a" for family in requirement.families), file=file)
            if requirement.years:
                print(f"within: {requirement.years} years", file=file)

    command = [os.environ["PROGRAM"], "courses.csv", "rules.txt", "--as-of", str(AS_OF)]
    return subprocess.run(command, check=True, stdout=subprocess.PIPE, text=True, timeout=60).stdout


def can_fill(course, requirement):
    oldest = AS_OF.replace(year=AS_OF.year - requirement.years) if requirement.years else date.min
    return course.family in requirement.families and oldest <= course.completed <= AS_OF


def audit(courses, requirements, cap):
    """Checks that the report's allocation is lawful and adds up, and returns what it leaves."""
    summary, *sections, unused = run(courses, requirements, cap).split("\n\n")
    by_date = {str(course.completed): course for course in courses}

    def listed(section):
        return [by_date[day] for day in re.findall(r" cr  (\S+)", section)]

    assert len(sections) == len(requirements)
    used, remaining = [], 0
    for requirement, section in zip(requirements, sections):
        assert section.startswith(f"{requirement.name}: ")
        assert all(can_fill(course, requirement) for course in listed(section))
        used += listed(section)
        remaining += max(0, requirement.credits - sum(course.credits for course in listed(section)))

    transferred = sum(course.credits for course in used if course.school == "Away")
    assert transferred <= cap
    assert len({course.family for course in used}) == len(used)
    assert sorted(used + listed(unused)) == sorted(courses)
    assert len(re.findall(r" cr  .*\n    \S", unused)) == len(listed(unused))
    assert [Decimal(n) for n in re.findall(r": (\S+) of", summary)] == [remaining, transferred]
    return remaining


def fewest(courses, requirements, cap):
    outcomes = {(tuple(requirement.credits for requirement in requirements), 0)}
    for family in {course.family for course in courses}:
        for lacking, transferred in list(outcomes):
            for course in (course for course in courses if course.family == family):
                total = transferred + (course.credits if course.school == "Away" else 0)
                for at, requirement in enumerate(requirements):
                    if total <= cap and can_fill(course, requirement):
                        less = max(0, lacking[at] - course.credits)
                        outcomes.add((lacking[:at] + (less,) + lacking[at + 1 :], total))
    return min(sum(lacking) for lacking, _ in outcomes)


if __name__ == "__main__":
    for seed in range(200):
        print("small case", seed)
        case = make_case(seed, 11, 4)
        assert audit(*case) == fewest(*case)

    # These are too large for `fewest`. They show that the search finishes on long transcripts.
    for course_count, requirement_count, runs in [(40, 10, 100), (80, 16, 10), (120, 20, 3)]:
        for seed in range(runs):
            print(course_count, "courses, case", seed)
            audit(*make_case(seed, course_count, requirement_count))

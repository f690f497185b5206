#!/usr/bin/env python3
"""Runs the built program on random files, and audits each report against the spec's rules."""
import os
import random
import re
import subprocess
from collections import Counter, namedtuple
from datetime import date, timedelta
from decimal import Decimal

Course = namedtuple("Course", "code family completed credits school")
Requirement = namedtuple("Requirement", "name credits families years")

AS_OF = date(2027, 1, 6)
MIXES = ["3", "3 4", "1 2 3 4 5", "1.5 2.5 3 4.5", "2 2.67 3 3.33 4"]


def make_case(seed, course_count, requirement_count):
    """Codes such as 'K7 a' and 'K7 c' are equivalent. No two courses have the same date."""
    rng = random.Random(seed)
    mix = MIXES[seed % len(MIXES)].split()
    families = range(3 * course_count)
    courses = []
    for days in rng.sample(range(-100, 3000), course_count):
        family = rng.choice(families)
        code = f"K{family} {rng.choice('abc')}"
        school = rng.choice(["Home", "Home", "Away"])
        courses.append(Course(code, family, AS_OF - timedelta(days), Decimal(rng.choice(mix)), school))

    share = rng.choice([0.25, 0.5, 1])
    largest_need = 5 * course_count // requirement_count
    requirements = [
        Requirement(
            f"R{number}",
            rng.randint(1, largest_need),
            set(rng.sample(families, int(share * len(families)))),
            rng.choice([None, 5]),
        )
        for number in range(requirement_count)
    ]
    return courses, requirements, rng.randint(0, course_count)


def run(courses, requirements, cap):
    with open("courses.csv", "w") as file:
        print("course,completed,credits,school", file=file)
        for course in courses:
            print(course.code, course.completed, course.credits, course.school, sep=",", file=file)

    with open("rules.txt", "w") as file:
        print(f"certificate: Test\nschool: Home\ntransfer cap: {cap}", file=file)
        for family in sorted({course.family for course in courses}):
            print(f"equivalent: K{family} a, K{family} b\nequivalent: k{family}c, k{family}b", file=file)
        for requirement in requirements:
            print(f"requirement: {requirement.name}\ncredits: {requirement.credits}", file=file)
            print("courses:", ", ".join(f"K{family} a" for family in requirement.families), file=file)
            if requirement.years:
                print(f"within: {requirement.years} years", file=file)

    command = [os.environ["PROGRAM"], "courses.csv", "rules.txt", "--as-of", str(AS_OF)]
    return subprocess.run(command, check=True, stdout=subprocess.PIPE, text=True, timeout=60).stdout


def last_day(course, requirement):
    if not requirement.years:
        return date.max
    day = min(course.completed.day, 28) if course.completed.month == 2 else course.completed.day
    return course.completed.replace(year=course.completed.year + requirement.years, day=day)


def can_fill(course, requirement):
    return course.family in requirement.families and course.completed <= AS_OF <= last_day(course, requirement)


def amount(credits):
    return f"{Decimal(credits).normalize():f}"


def total(courses):
    return sum(course.credits for course in courses)


def is_transfer(course):
    return course.school == "Away"


def row(course):
    note = " (transfer)" if is_transfer(course) else ""
    return f"{course.code} {amount(course.credits)} cr {course.completed} {course.school}{note}"


def reasons(course, requirements, cap, used, lacking):
    """The sentences that an unused course should have, given what the report did with the rest."""
    if course.completed > AS_OF:
        return [f"Not yet completed on {AS_OF}."]
    listing = [each for each in requirements if course.family in each.families]
    if not listing:
        return ["No requirement accepts it."]

    expired = [
        f"Expired for {each.name} after {last_day(course, each)}."
        for each in listing
        if not can_fill(course, each)
    ]
    places = [each.name for each in listing if can_fill(course, each)]
    if not places:
        return expired
    if course.credits == 0:
        return expired + ["It carries no credits."]
    for other in used:
        if other.family == course.family:
            relation = "The same course" if other.code == course.code else "An equivalent"
            return expired + [f"{relation} counts instead: {other.code} of {other.completed}."]
    if not any(lacking[name] for name in places):
        return expired + [f"Not needed. Already met: {'; '.join(places)}."]

    transferred = total(filter(is_transfer, used + [course]))
    assert transferred > cap, f"{course} could have helped"
    return expired + [f"It would bring transfer credits to {amount(transferred)}, over the cap of {amount(cap)}."]


def audit(courses, requirements, cap):
    """Reads the allocation from the report, checks that it's lawful, and works out every other
    line from it. Returns the credits that it leaves."""
    # Columns are padded to line up, which doesn't matter here.
    report = re.sub(r"(?<=\S) +", " ", run(courses, requirements, cap))
    summary, *sections, unused_section = report.split("\n\n")
    by_row = {f"  {row(course)}": course for course in courses}

    assert len(sections) == len(requirements)
    used, lacking = [], {}
    for requirement, section in zip(requirements, sections):
        heading, *rows = section.split("\n")
        placed = [by_row[line] for line in rows]
        has = total(placed)
        lacks = lacking[requirement.name] = max(0, requirement.credits - has)
        status = f"{amount(lacks)} remaining" if lacks else "met"
        expect(heading, f"{requirement.name}: {status} (needs {amount(requirement.credits)}, has {amount(has)})")
        for course in placed:
            assert can_fill(course, requirement), f"{course} can't fill {requirement.name}"
            assert course.credits > 0 and has - course.credits < requirement.credits, f"{course} is spare"
        used += placed

    remaining, transferred = sum(lacking.values()), total(filter(is_transfer, used))
    assert transferred <= cap
    assert len({course.family for course in used}) == len(used)
    expect(
        summary,
        f"Test at Home, as of {AS_OF}\n"
        f"Credits remaining: {amount(remaining)} of {amount(total(requirements))}\n"
        f"Transfer credits used: {amount(transferred)} of {amount(cap)}",
    )

    unused = list((Counter(courses) - Counter(used)).elements())
    heading, *entries = re.split(r"\n  (?=\S)", unused_section.removesuffix("\n"))
    expect(heading, "Unused courses:" if unused else "Unused courses: none")
    expected = [[row(course), *reasons(course, requirements, cap, used, lacking)] for course in unused]
    expect(sorted(entry.split("\n    ") for entry in entries), sorted(expected))
    return remaining


def expect(found, expected):
    assert found == expected, f"found\n{found}\nbut expected\n{expected}"


def fewest(courses, requirements, cap):
    outcomes = {(tuple(requirement.credits for requirement in requirements), 0)}
    for family in {course.family for course in courses}:
        for lacking, transferred in list(outcomes):
            for course in (course for course in courses if course.family == family):
                spent = transferred + (course.credits if is_transfer(course) else 0)
                for at, requirement in enumerate(requirements):
                    if spent <= cap and can_fill(course, requirement):
                        less = max(0, lacking[at] - course.credits)
                        outcomes.add((lacking[:at] + (less,) + lacking[at + 1 :], spent))
    return min(sum(lacking) for lacking, _ in outcomes)


if __name__ == "__main__":
    for seed in range(200):
        print("small case", seed)
        case = make_case(seed, 11, 4)
        assert audit(*case) == fewest(*case)

    # These are too large for `fewest`. They show that the search finishes on long transcripts.
    for course_count, requirement_count, runs in [(40, 10, 100), (80, 16, 10), (120, 20, 3)]:
        for seed in range(runs):
            print(course_count, "courses, case", seed)
            audit(*make_case(seed, course_count, requirement_count))

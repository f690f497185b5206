#!/usr/bin/env python3
"""Audits the built program's reports on random rules with patterns, exceptions and minimum grades."""
import itertools
import random
import re

from cases import EDGE_FAMILIES, Pattern, edge_case, passing_grades
from model import LETTERS, covers, fewest, key
from program import run
from reports import audit, check_reasons_seen

SUBJECTS = ["ACCT", "ACCTG", "POL SCI"]
NUMBERS = [0, 90, 199, 200, 299, 300, 2010]

# This many of the catalog's codes are on an `equivalent:` line, two for each family of an edge case.
LINKED_COUNT = 2 * len(EDGE_FAMILIES)


def random_patterns(rng, count):
    subjects = ["course", "course", "ACCT", "ACCTG", "POLSCI", "INTERNSHIP"]
    ends = [sorted(rng.choices(NUMBERS, k=2)) for _ in range(count)]
    return [Pattern(rng.choice(subjects), range(low, high + 1) if rng.random() < 0.7 else None) for low, high in ends]


def random_minimum(rng):
    return rng.choice([None, [rng.choice(LETTERS), *rng.sample(["P", "S", "CR", "TR"], rng.randint(0, 4))]])


def respelled(rng, code):
    """Puts marks or zeros before the number, as another registrar might."""
    return re.sub(r"(?=\d)", rng.choice(["", "", "0", "-", ". ", "*", "_00"]), code, count=1)


def catalog_case(seed):
    """Each family of an edge case gains two codes from a catalog, which the student may have taken.
    The catalog's other codes are on no `equivalent:` line."""
    rng = random.Random(seed)
    case = edge_case(seed)
    catalog = ["Internship"] + [
        rng.choice(["{} {}", "{}{}", "{}-{:03}L"]).format(subject, number)
        for subject, number in itertools.product(SUBJECTS, NUMBERS)
    ]
    rng.shuffle(catalog)
    families = {code: at // 2 if at < LINKED_COUNT else at for at, code in enumerate(catalog)}
    links = [[key(code), f"k{families[code]}{rng.choice('abcde')}"] for code in catalog[:LINKED_COUNT]]

    def redrawn(course):
        code = rng.choice([course.code, *rng.sample(catalog, 2)])
        return course._replace(
            code=respelled(rng, code),
            family=families.get(code, course.family),
            grade=rng.choice([*passing_grades(course), "", "F"]),
        )

    courses = [redrawn(course) for course in case.courses]
    requirements = [
        requirement._replace(
            families=rng.sample(EDGE_FAMILIES, 1),
            patterns=random_patterns(rng, rng.randint(1, 3)),
            excepted_families=rng.sample(EDGE_FAMILIES, rng.randint(0, 1)),
            excepted_patterns=random_patterns(rng, rng.randint(0, 1)),
            minimum=random_minimum(rng),
        )
        for requirement in case.requirements
    ]
    return case._replace(
        courses=courses,
        requirements=requirements,
        links=case.links + links,
        transfer_grade=random_minimum(rng),
    )


def without_patterns(case):
    """Lists the student's courses in place of each pattern that covers them."""

    def listed(families, patterns):
        return {*families, *(course.family for course in case.courses if covers(case, course, [], patterns))}

    requirements = [
        requirement._replace(
            families=listed(requirement.families, requirement.patterns),
            patterns=[],
            excepted_families=listed(requirement.excepted_families, requirement.excepted_patterns),
            excepted_patterns=[],
        )
        for requirement in case.requirements
    ]

    # A family is listed by its K code, which those that were on no line have yet to be given.
    links = [[key(course.code), f"k{course.family}a"] for course in case.courses if course.family not in EDGE_FAMILIES]
    return case._replace(requirements=requirements, links=case.links + links)


for seed in range(600):
    print("catalog case", seed)
    case = catalog_case(seed)
    assert audit(case) == fewest(case)
    assert run(case) == run(without_patterns(case))

check_reasons_seen(at_least=10)

"""What the scripts' cases are made of, and ways to draw them from a seed."""
import random
from collections import namedtuple
from datetime import date, timedelta
from decimal import Decimal

from model import NO_CREDIT, PASSING, day_in_month, is_transfer, month_of, total

Course = namedtuple("Course", "code family completed credits school grade", defaults=[""])
Requirement = namedtuple(
    "Requirement",
    "name credits families months patterns excepted_families excepted_patterns minimum",
    defaults=[(), (), (), None],
)

# `numbers` is a range or None. A minimum is a list of grades, as it's written.
Pattern = namedtuple("Pattern", "subject numbers")

# Codes such as 'K7 a' and 'K7 c' are in family 7, and are equivalent. Each of `links` is the codes
# on one `equivalent:` line, and together they join each family's codes, and no others.
Case = namedtuple("Case", "courses requirements links cap as_of transfer_grade", defaults=[None])

AS_OF = date(2027, 1, 6)
MIXES = ["3", "3 4", "1 2 3 4 5", "1.5 2.5 3 4.5", "2 2.67 3 3.33 4"]

# Limits are hardest to get right around the ends of months and years, and in February.
MONTHS = [0, 1, 1, 2, 3, 11]
DAYS = [1, 15, 28, 29, 30, 31]

# An edge case has so few families that its courses often repeat.
EDGE_FAMILIES = range(7)


def dense_case(seed, course_count, requirement_count):
    """Courses fit many requirements, which makes the search work hard."""
    rng = random.Random(seed)
    mix = MIXES[seed % len(MIXES)].split()
    families = range(3 * course_count)
    courses = []
    for days in rng.sample(range(-100, 3000), course_count):
        family = rng.choice(families)
        code = f"K{family} {rng.choice('abc')}"
        school = rng.choice(["Home", "Home", "Away"])
        courses.append(Course(code, family, AS_OF - timedelta(days), Decimal(rng.choice(mix)), school))

    share = rng.choice([0.25, 0.5, 1])
    largest_need = 5 * course_count // requirement_count
    requirements = [
        Requirement(
            f"R{number}",
            rng.randint(1, largest_need),
            set(rng.sample(families, int(share * len(families)))),
            rng.choice([None, 60]),
        )
        for number in range(requirement_count)
    ]
    links = []
    for family in sorted({course.family for course in courses}):
        links += [[f"K{family} a", f"K{family} b"], [f"k{family}c", f"k{family}b"]]
    return Case(courses, requirements, links, rng.randint(0, course_count), AS_OF)


def converted_case(seed):
    """Credits from a school with quarters come in thirds. Each requirement takes the courses of a
    department or two, and the cap is about what they need, so no credit can be wasted."""
    rng = random.Random(seed)
    needs = [rng.choice([4, 4, 8, 12]) for _ in range(8)]
    sizes = "1 1.33 2 2.67 3 3 3.33 4".split()
    courses = [Course(f"K{family} a", family, AS_OF, Decimal(rng.choice(sizes)), "Away") for family in range(48)]
    departments = [set(range(first, 48, 8)) for first in range(8)]
    requirements = [
        Requirement(f"R{number}", need, departments[number].union(*rng.sample(departments, need // 5)), None)
        for number, need in enumerate(needs)
    ]
    return Case(courses, requirements, [], sum(needs), AS_OF)


def hours_case(seed):
    """Amounts are large and all different, so hardly any two sets of courses have the same total."""
    rng = random.Random(seed)
    courses = [
        Course(f"K{family} a", family, AS_OF, Decimal(rng.randint(3000, 30000)) / 100, rng.choice(["Home", "Away"]))
        for family in range(24)
    ]
    need = round(total(courses) / 4)
    requirements = [Requirement(f"R{number}", need, set(rng.sample(range(24), 18)), None) for number in range(4)]
    return Case(courses, requirements, [], need, AS_OF)


def edge_case(seed):
    """Courses are repeated, worth nothing, or dated within days of a limit or the adviser's date."""
    rng = random.Random(seed)
    as_of = day_in_month(12 * rng.choice([1900, 2000, 2027, 2028, 9998]) + rng.choice(MONTHS), rng.choice(DAYS))
    limits = [None, 0, *rng.sample([1, 6, 11, 12, 18, 48, 60, 1200], 2)]

    def credits():
        return Decimal(rng.choice("0 0.01 1 2.5 2.67 3 3 4".split()))

    courses = []
    for _ in range(rng.randint(0, 12)):
        family = rng.choice(EDGE_FAMILIES)
        age = rng.choice(limits) or 0
        completed = day_in_month(month_of(as_of) - age, as_of.day) + timedelta(rng.randint(-3, 3))
        school = rng.choice(["Home", "HO ME", "Away", "Away"])
        courses.append(Course(f"K{family} {rng.choice('abcde')}", family, completed, credits(), school))
        if rng.random() < 0.1:
            courses.append(courses[-1])

    requirements = [
        Requirement(f"R{number}", credits() + credits(), set(rng.sample(EDGE_FAMILIES, 4)), rng.choice(limits))
        for number in range(rng.randint(1, 4))
    ]
    links = []
    for family in EDGE_FAMILIES:
        codes = [f"k{family}{letter}" for letter in rng.sample("abcde", 5)]
        links += [codes[:3], [codes[3], rng.choice(codes[:3])], [rng.choice(codes[:4]), codes[4]]]
    rng.shuffle(links)
    return Case(courses, requirements, links, credits(), as_of)


def passing_grades(course):
    """A row with the grade TR and our own school would be refused."""
    return [grade for grade in PASSING if grade != "TR" or is_transfer(course)]


def graded_case(seed):
    """A third of the courses earn no credit, and some of those look just like a row that passed."""
    rng = random.Random(seed)
    case = edge_case(seed)
    courses = [
        course._replace(grade=rng.choice(NO_CREDIT if rng.random() < 1 / 3 else passing_grades(course)))
        for course in case.courses
    ]
    return case._replace(courses=courses)


def open_case(credits, needs):
    """Every course is ours, and every requirement accepts them all."""
    courses = [Course(f"K{family} a", family, AS_OF, amount, "Home") for family, amount in enumerate(credits)]
    requirements = [Requirement(f"R{number}", need, range(len(courses)), None) for number, need in enumerate(needs)]
    return Case(courses, requirements, [], 0, AS_OF)


# This search takes minutes, and leaves 7 credits.
MANY_BRANCHES = open_case(
    [51, 48, 96, 58, 92, 114, 43, 64, 39, 97, 59, 98, 100, 20, 29]
    + [110, 101, 39, 80, 84, 105, 73, 101, 32, 116, 52, 57, 40, 82, 43],
    [176] * 12,
)

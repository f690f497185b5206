#!/usr/bin/env python3
"""Runs the built program on random files, and audits each report against the spec's rules."""
import calendar
import os
import random
import re
import subprocess
from collections import Counter, namedtuple
from datetime import date, timedelta
from decimal import Decimal

Course = namedtuple("Course", "code family completed credits school grade", defaults=[""])
Requirement = namedtuple(
    "Requirement",
    "name credits families months patterns excepted_families excepted_patterns minimum",
    defaults=[(), (), (), None],
)

# `numbers` is a range or None. A minimum is a list of grades, as it's written.
Pattern = namedtuple("Pattern", "subject numbers")

# Codes such as 'K7 a' and 'K7 c' are in family 7, and are equivalent. Each of `links` is the codes
# on one `equivalent:` line, and together they join each family's codes, and no others.
Case = namedtuple("Case", "courses requirements links cap as_of transfer_grade", defaults=[None])

AS_OF = date(2027, 1, 6)
MIXES = ["3", "3 4", "1 2 3 4 5", "1.5 2.5 3 4.5", "2 2.67 3 3.33 4"]
PASSING = ["", "P", "S", "CR", "TR"] + [letter + sign for letter in "ABCD" for sign in ["", "+", "-"]]
LETTERS = "A+ A A- B+ B B- C+ C C- D+ D D-".split()
NO_CREDIT = "F W WF WP I IP NP NC U AU".split()

# Limits are hardest to get right around the ends of months and years, and in February.
MONTHS = [0, 1, 1, 2, 3, 11]
DAYS = [1, 15, 28, 29, 30, 31]

# How each sentence under an unused course begins.
REASONS = [
    "Not yet", "Its grade", "No requirement", "Expired", "It carries",
    "The same", "An equivalent", "Not needed", "It would",
]
CATALOG_REASONS = ["Excluded from"] + [
    f"{start} meet the minimum of .* for {purpose}"
    for start in ["Its grade, .*, doesn't", "It has no grade to"]
    for purpose in ["R", "transfer"]
]
reasons_seen = Counter()


def dense_case(seed, course_count, requirement_count):
    """Courses fit many requirements, which makes the search work hard."""
    rng = random.Random(seed)
    mix = MIXES[seed % len(MIXES)].split()
    families = range(3 * course_count)
    courses = []
    for days in rng.sample(range(-100, 3000), course_count):
        family = rng.choice(families)
        code = f"K{family} {rng.choice('abc')}"
        school = rng.choice(["Home", "Home", "Away"])
        courses.append(Course(code, family, AS_OF - timedelta(days), Decimal(rng.choice(mix)), school))

    share = rng.choice([0.25, 0.5, 1])
    largest_need = 5 * course_count // requirement_count
    requirements = [
        Requirement(
            f"R{number}",
            rng.randint(1, largest_need),
            set(rng.sample(families, int(share * len(families)))),
            rng.choice([None, 60]),
        )
        for number in range(requirement_count)
    ]
    links = []
    for family in sorted({course.family for course in courses}):
        links += [[f"K{family} a", f"K{family} b"], [f"k{family}c", f"k{family}b"]]
    return Case(courses, requirements, links, rng.randint(0, course_count), AS_OF)


def converted_case(seed):
    """Credits from a school with quarters come in thirds. Each requirement takes the courses of a
    department or two, and the cap is about what they need, so no credit can be wasted."""
    rng = random.Random(seed)
    needs = [rng.choice([4, 4, 8, 12]) for _ in range(8)]
    sizes = "1 1.33 2 2.67 3 3 3.33 4".split()
    courses = [Course(f"K{family} a", family, AS_OF, Decimal(rng.choice(sizes)), "Away") for family in range(48)]
    departments = [set(range(first, 48, 8)) for first in range(8)]
    requirements = [
        Requirement(f"R{number}", need, departments[number].union(*rng.sample(departments, need // 5)), None)
        for number, need in enumerate(needs)
    ]
    return Case(courses, requirements, [], sum(needs), AS_OF)


def hours_case(seed):
    """Amounts are large and all different, so hardly any two sets of courses have the same total."""
    rng = random.Random(seed)
    courses = [
        Course(f"K{family} a", family, AS_OF, Decimal(rng.randint(3000, 30000)) / 100, rng.choice(["Home", "Away"]))
        for family in range(24)
    ]
    need = round(total(courses) / 4)
    requirements = [Requirement(f"R{number}", need, set(rng.sample(range(24), 18)), None) for number in range(4)]
    return Case(courses, requirements, [], need, AS_OF)


def edge_case(seed):
    """Courses are repeated, worth nothing, or dated within days of a limit or the adviser's date."""
    rng = random.Random(seed)
    as_of = day_in_month(12 * rng.choice([1900, 2000, 2027, 2028, 9998]) + rng.choice(MONTHS), rng.choice(DAYS))
    limits = [None, 0, *rng.sample([1, 6, 11, 12, 18, 48, 60, 1200], 2)]
    families = range(7)

    def credits():
        return Decimal(rng.choice("0 0.01 1 2.5 2.67 3 3 4".split()))

    courses = []
    for _ in range(rng.randint(0, 12)):
        family = rng.choice(families)
        age = rng.choice(limits) or 0
        completed = day_in_month(month_of(as_of) - age, as_of.day) + timedelta(rng.randint(-3, 3))
        school = rng.choice(["Home", "HO ME", "Away", "Away"])
        courses.append(Course(f"K{family} {rng.choice('abcde')}", family, completed, credits(), school))
        if rng.random() < 0.1:
            courses.append(courses[-1])

    requirements = [
        Requirement(f"R{number}", credits() + credits(), set(rng.sample(families, 4)), rng.choice(limits))
        for number in range(rng.randint(1, 4))
    ]
    links = []
    for family in families:
        codes = [f"k{family}{letter}" for letter in rng.sample("abcde", 5)]
        links += [codes[:3], [codes[3], rng.choice(codes[:3])], [rng.choice(codes[:4]), codes[4]]]
    rng.shuffle(links)
    return Case(courses, requirements, links, credits(), as_of)


def passing_grades(course):
    """A row with the grade TR and our own school would be refused."""
    return [grade for grade in PASSING if grade != "TR" or is_transfer(course)]


def graded_case(seed):
    """A third of the courses earn no credit, and some of those look just like a row that passed."""
    rng = random.Random(seed)
    case = edge_case(seed)
    passing = {course: rng.choice(passing_grades(course)) for course in case.courses}
    courses = [
        course._replace(grade=rng.choice(NO_CREDIT) if rng.random() < 1 / 3 else passing[course])
        for course in case.courses
    ]
    return case._replace(courses=courses)


def run(case):
    columns = 5 if any(course.grade for course in case.courses) else 4
    with open("courses.csv", "w") as file:
        print(*["course", "completed", "credits", "school", "grade"][:columns], sep=",", file=file)
        for course in case.courses:
            cells = [course.code, course.completed, course.credits, course.school, course.grade.title()]
            print(*cells[:columns], sep=",", file=file)

    with open("rules.txt", "w") as file:
        print(f"certificate: Test\nschool: Home\ntransfer cap: {case.cap}", file=file)
        if case.transfer_grade:
            print("transfer grade:", ", ".join(case.transfer_grade), file=file)
        for codes in case.links:
            print("equivalent:", ", ".join(codes), file=file)
        for requirement in case.requirements:
            print(f"requirement: {requirement.name}\ncredits: {requirement.credits}", file=file)
            print("courses:", ", ".join(items(requirement.families, requirement.patterns)), file=file)
            for item in items(requirement.excepted_families, requirement.excepted_patterns):
                print("except:", item, file=file)
            if requirement.minimum:
                print("minimum grade:", ", ".join(requirement.minimum).lower(), file=file)
            if requirement.months is not None:
                years, months = divmod(requirement.months, 12)
                print("within:", f"{requirement.months} months" if months else f"{years} years", file=file)

    command = [os.environ["PROGRAM"], "courses.csv", "rules.txt", "--as-of", str(case.as_of)]
    return subprocess.run(command, check=True, stdout=subprocess.PIPE, text=True, timeout=60).stdout


def items(families, patterns):
    return [f"K{family} a" for family in families] + [
        f"any {subject} {numbers[0]}-{numbers[-1]}" if numbers else f"any {subject}" for subject, numbers in patterns
    ]


def month_of(day):
    return 12 * day.year + day.month - 1


def day_in_month(month, day):
    """Months are counted from the year 0. If this one is too short, gives its last day."""
    year, earlier = divmod(month, 12)
    return date(year, earlier + 1, min(day, calendar.monthrange(year, earlier + 1)[1]))


def last_day(course, requirement):
    if requirement.months is None or month_of(course.completed) + requirement.months > month_of(date.max):
        return date.max
    return day_in_month(month_of(course.completed) + requirement.months, course.completed.day)


def key(code):
    """What all the spellings of a course have in common."""
    return re.sub(r"^(\D*?)[-.*_]*0*(?=\d)", r"\1", code.replace(" ", "").lower())


def fits(code, pattern):
    subject, digits = re.match(r"(\D*)(\d*)", key(code).upper()).groups()
    is_in_range = not pattern.numbers or (digits != "" and int(digits) in pattern.numbers)
    return pattern.subject in ["course", subject.rstrip("-.*_")] and is_in_range


def equivalent_codes(case, code):
    codes = {key(code)}
    while more := {other for link in case.links if codes.intersection(link) for other in link} - codes:
        codes |= more
    return codes


def covers(case, course, families, patterns):
    return course.family in families or any(
        fits(code, pattern) for pattern in patterns for code in equivalent_codes(case, course.code)
    )


def missed_minimum(course, minimum, purpose):
    """The sentence for a course whose grade misses the minimum, or else None."""
    if not minimum or course.grade in LETTERS[: LETTERS.index(minimum[0])] + minimum:
        return None
    start = f"Its grade, {course.grade}, doesn't" if course.grade else "It has no grade to"
    return f"{start} meet the minimum of {minimum[0]} for {purpose}."


def only_reason(case, course):
    """The sentence for a course that can't count anywhere, whatever the requirements say, or else None."""
    if course.completed > case.as_of:
        return f"Not yet completed on {case.as_of}."
    if course.grade not in PASSING:
        return f"Its grade, {course.grade}, earns no credit."
    return missed_minimum(course, case.transfer_grade, "transfer") if is_transfer(course) else None


def objection(case, course, requirement):
    """The sentence for a course that the requirement covers but turns down, or else None."""
    if covers(case, course, requirement.excepted_families, requirement.excepted_patterns):
        return f"Excluded from {requirement.name}."
    if last_day(course, requirement) < case.as_of:
        return f"Expired for {requirement.name} after {last_day(course, requirement)}."
    return missed_minimum(course, requirement.minimum, requirement.name)


def can_fill(case, course, requirement):
    is_covered = covers(case, course, requirement.families, requirement.patterns)
    return is_covered and not only_reason(case, course) and not objection(case, course, requirement)


def amount(credits):
    return f"{Decimal(credits).normalize():f}"


def total(courses):
    return sum(course.credits for course in courses)


def is_transfer(course):
    return course.school == "Away"


def row(course):
    note = " (transfer)" if is_transfer(course) else ""
    return f"{course.code} {amount(course.credits)} cr {course.completed} {course.school}{note}"


def reasons(case, course, used, lacking):
    """The sentences that an unused course should have, given what the report did with the rest."""
    if reason := only_reason(case, course):
        return [reason]
    listing = [each for each in case.requirements if covers(case, course, each.families, each.patterns)]
    if not listing:
        return ["No requirement accepts it."]

    objections = [objection(case, course, each) for each in listing if not can_fill(case, course, each)]
    places = [each.name for each in listing if can_fill(case, course, each)]
    if not places:
        return objections
    if course.credits == 0:
        return objections + ["It carries no credits."]
    for other in used:
        if other.family == course.family:
            relation = "The same course" if key(other.code) == key(course.code) else "An equivalent"
            return objections + [f"{relation} counts instead: {other.code} of {other.completed}."]
    if not any(lacking[name] for name in places):
        return objections + [f"Not needed. Already met: {'; '.join(places)}."]

    transferred = total(filter(is_transfer, used + [course]))
    assert transferred > case.cap, f"{course} could have helped"
    return objections + [f"It would bring transfer credits to {amount(transferred)}, over the cap of {amount(case.cap)}."]


def check_transfers(case, requirement, placed, used, unused):
    """Without any one of its transfers, the requirement has to lack more, whichever of ours come in."""
    elsewhere = {course.family for course in used if course not in placed}
    ours = [
        course
        for course in unused
        if not is_transfer(course) and course.family not in elsewhere and can_fill(case, course, requirement)
    ]
    for transfer in filter(is_transfer, placed):
        by_size = sorted(set(placed + ours) - {transfer}, key=lambda course: course.credits)
        largest = {course.family: course for course in by_size}
        assert total(largest.values()) < min(total(placed), requirement.credits), f"ours could replace {transfer}"


def audit(case):
    """Reads the allocation from the report, checks that it's lawful and prefers our own courses, and
    works out every other line from it. Returns the credits that it leaves."""
    # Columns are padded to line up, which doesn't matter here.
    report = re.sub(r"(?<=\S) +", " ", run(case))
    summary, *sections, unused_section = report.split("\n\n")

    # A row doesn't show its grade. Of two that look the same, the one that counts must have passed.
    passed_last = sorted(case.courses, key=lambda course: course.grade in PASSING)
    by_row = {f"  {row(course)}": course for course in passed_last}

    assert len(sections) == len(case.requirements)
    used, placed_in, lacking = [], {}, {}
    for requirement, section in zip(case.requirements, sections):
        heading, *rows = section.split("\n")
        placed = placed_in[requirement.name] = [by_row[line] for line in rows]
        has = total(placed)
        lacks = lacking[requirement.name] = max(0, requirement.credits - has)
        status = f"{amount(lacks)} remaining" if lacks else "met"
        expect(heading, f"{requirement.name}: {status} (needs {amount(requirement.credits)}, has {amount(has)})")
        for course in placed:
            assert can_fill(case, course, requirement), f"{course} can't fill {requirement.name}"
            assert course.credits > 0 and has - course.credits < requirement.credits, f"{course} is spare"
        used += placed

    remaining, transferred = sum(lacking.values()), total(filter(is_transfer, used))
    assert transferred <= case.cap
    assert len({course.family for course in used}) == len(used)
    expect(
        summary,
        f"Test at Home, as of {case.as_of}\n"
        f"Credits remaining: {amount(remaining)} of {amount(total(case.requirements))}\n"
        f"Transfer credits used: {amount(transferred)} of {amount(case.cap)}",
    )

    unused = list((Counter(case.courses) - Counter(used)).elements())
    for requirement in case.requirements:
        check_transfers(case, requirement, placed_in[requirement.name], used, unused)

    heading, *entries = re.split(r"\n  (?=\S)", unused_section.removesuffix("\n"))
    expect(heading, "Unused courses:" if unused else "Unused courses: none")
    expected = [[row(course), *reasons(case, course, used, lacking)] for course in unused]
    expect(sorted(entry.split("\n    ") for entry in entries), sorted(expected))
    reasons_seen.update(start for start in REASONS + CATALOG_REASONS if re.search(f"\n    {start}", unused_section))
    return remaining


def expect(found, expected):
    assert found == expected, f"found\n{found}\nbut expected\n{expected}"


def fewest(case):
    places = {
        course: [at for at, requirement in enumerate(case.requirements) if can_fill(case, course, requirement)]
        for course in case.courses
    }
    outcomes = {(tuple(requirement.credits for requirement in case.requirements), 0)}
    for family in {course.family for course in case.courses}:
        for lacking, transferred in list(outcomes):
            for course in (course for course in case.courses if course.family == family):
                spent = transferred + (course.credits if is_transfer(course) else 0)
                for at in places[course]:
                    if spent <= case.cap:
                        less = max(0, lacking[at] - course.credits)
                        outcomes.add((lacking[:at] + (less,) + lacking[at + 1 :], spent))
    return min(sum(lacking) for lacking, _ in outcomes)


if __name__ == "__main__":
    for seed in range(600):
        print("edge case", seed)
        case = edge_case(seed)
        assert audit(case) == fewest(case)

    for seed in range(300):
        print("graded case", seed)
        case = graded_case(seed)
        assert audit(case) == fewest(case)

    # A sentence that the cases never call for would go unchecked.
    assert all(reasons_seen[start] >= 20 for start in REASONS), reasons_seen

    for seed in range(200):
        print("small case", seed)
        case = dense_case(seed, 11, 4)
        assert audit(case) == fewest(case)

    # These are too large for `fewest`. They show that the search finishes on long transcripts.
    for course_count, requirement_count, runs in [(40, 10, 100), (80, 16, 10), (120, 20, 3)]:
        for seed in range(runs):
            print(course_count, "courses, case", seed)
            audit(dense_case(seed, course_count, requirement_count))

    for seed in range(100):
        print("converted case", seed)
        audit(converted_case(seed))

    for seed in range(10):
        print("hours case", seed)
        audit(hours_case(seed))

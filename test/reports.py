"""Reads the built program's output, and checks its report on a case against the model."""
import itertools
import re
from collections import Counter, defaultdict
from decimal import Decimal

from model import amount, can_fill, is_transfer, reasons, total
from program import run

# How each sentence under an unused course begins, and the optional line of the rules that it takes, if any.
REASONS = {
    "Not yet": None,
    "Its grade, .*, earns no credit": None,
    "No requirement": None,
    "It carries": None,
    "Not needed": None,
    "It would": None,
    "The same": None,
    "An equivalent": "equivalent",
    "Expired": "within",
    "Excluded from": "except",
    "Its grade, .*, doesn't meet the minimum of .* for R": "minimum grade",
    "It has no grade to meet the minimum of .* for R": "minimum grade",
    "Its grade, .*, doesn't meet the minimum of .* for transfer": "transfer grade",
    "It has no grade to meet the minimum of .* for transfer": "transfer grade",
}
reasons_seen = Counter()

NUMBER = r"(\d+(?:\.\d\d?)?)"
PROGRESS_LINE = re.compile(
    f"credit-mapper: still searching; the credits remaining are between {NUMBER} and {NUMBER}\n"
)


def row(course):
    note = " (transfer)" if is_transfer(course) else ""
    return f"{course.code} {amount(course.credits)} cr {course.completed} {course.school}{note}"


def check_transfers(case, requirement, placed, used, unused):
    """Without any one of its transfers, the requirement has to lack more, whichever of ours come in."""
    elsewhere = {course.family for course in used if course not in placed}
    ours = [
        course
        for course in unused
        if not is_transfer(course) and course.family not in elsewhere and can_fill(case, course, requirement)
    ]
    for transfer in filter(is_transfer, placed):
        by_size = sorted(set(placed + ours) - {transfer}, key=lambda course: course.credits)
        largest = {course.family: course for course in by_size}
        assert total(largest.values()) < min(total(placed), requirement.credits), f"ours could replace {transfer}"


def audit(case):
    """Runs the program, checks that its allocation is lawful and prefers our own courses, and works out
    every other line of the report from that. Returns the credits that it leaves."""
    # Columns are padded to line up, which doesn't matter here.
    report = re.sub(r"(?<=\S) +", " ", run(case))
    mistakes = []
    for by_row in readings(case, report):
        try:
            return check_report(case, report, by_row)
        except AssertionError as mistake:
            mistakes.append(mistake)
    raise mistakes[0] if mistakes else AssertionError(f"a row isn't in the transcript:\n{report}")


def readings(case, report):
    """Gives each way to map the rows that count to courses. A row doesn't show its grade, so several
    courses may print alike. The whole report has to be right for one choice among them."""
    alike = defaultdict(list)
    for course in dict.fromkeys(case.courses):
        alike[f"  {row(course)}"].append(course)
    counted = re.findall(r"(?m)^  .*", report.partition("\nUnused courses:")[0])
    return (dict(zip(counted, courses)) for courses in itertools.product(*(alike[line] for line in counted)))


def check_report(case, report, by_row):
    summary, *sections, unused_section = report.split("\n\n")
    assert len(sections) == len(case.requirements)
    used, placed_in, lacking = [], {}, {}
    for requirement, section in zip(case.requirements, sections):
        heading, *rows = section.split("\n")
        placed = placed_in[requirement.name] = [by_row[line] for line in rows]
        has = total(placed)
        lacks = lacking[requirement.name] = max(0, requirement.credits - has)
        status = f"{amount(lacks)} remaining" if lacks else "met"
        expect(heading, f"{requirement.name}: {status} (needs {amount(requirement.credits)}, has {amount(has)})")
        for course in placed:
            assert can_fill(case, course, requirement), f"{course} can't fill {requirement.name}"
            assert course.credits > 0 and has - course.credits < requirement.credits, f"{course} is spare"
        used += placed

    remaining, transferred = sum(lacking.values()), total(filter(is_transfer, used))
    assert transferred <= case.cap
    assert len({course.family for course in used}) == len(used)
    expect(
        summary,
        f"Test at Home, as of {case.as_of}\n"
        f"Credits remaining: {amount(remaining)} of {amount(total(case.requirements))}\n"
        f"Transfer credits used: {amount(transferred)} of {amount(case.cap)}",
    )

    unused = list((Counter(case.courses) - Counter(used)).elements())
    for requirement in case.requirements:
        check_transfers(case, requirement, placed_in[requirement.name], used, unused)

    heading, *entries = re.split(r"\n  (?=\S)", unused_section.removesuffix("\n"))
    expect(heading, "Unused courses:" if unused else "Unused courses: none")
    expected = [[row(course), *reasons(case, course, used, lacking)] for course in unused]
    expect(sorted(entry.split("\n    ") for entry in entries), sorted(expected))
    reasons_seen.update(start for start in REASONS if re.search(f"\n    {start}", unused_section))
    return remaining


def check_reasons_seen(at_least, without=()):
    """A sentence that the cases never call for would go unchecked. `without` is the lines that none of them has."""
    for start, line in REASONS.items():
        assert line in without or reasons_seen[start] >= at_least, (start, reasons_seen)


def read_range(line):
    match = PROGRESS_LINE.fullmatch(line)
    assert match, line
    low, high = map(Decimal, match.groups())
    assert low <= high, line
    return low, high


def expect(found, expected):
    assert found == expected, f"found\n{found}\nbut expected\n{expected}"

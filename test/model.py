"""A slow model of the rules, and of the sentences that explain an unused course. It never runs the program."""
import calendar
import re
from datetime import date
from decimal import Decimal

PASSING = ["", "P", "S", "CR", "TR"] + [letter + sign for letter in "ABCD" for sign in ["", "+", "-"]]
LETTERS = "A+ A A- B+ B B- C+ C C- D+ D D-".split()
NO_CREDIT = "F W WF WP I IP NP NC U AU".split()


def month_of(day):
    return 12 * day.year + day.month - 1


def day_in_month(month, day):
    """Months are counted from the year 0. If this one is too short, gives its last day."""
    year, earlier = divmod(month, 12)
    return date(year, earlier + 1, min(day, calendar.monthrange(year, earlier + 1)[1]))


def last_day(course, requirement):
    if requirement.months is None or month_of(course.completed) + requirement.months > month_of(date.max):
        return date.max
    return day_in_month(month_of(course.completed) + requirement.months, course.completed.day)


def key(code):
    """What all the spellings of a course have in common."""
    return re.sub(r"^(\D*?)[-.*_]*0*(?=\d)", r"\1", code.replace(" ", "").lower())


def fits(code, pattern):
    subject, digits = re.match(r"(\D*)(\d*)", key(code).upper()).groups()
    is_in_range = not pattern.numbers or (digits != "" and int(digits) in pattern.numbers)
    return pattern.subject in ["course", subject.rstrip("-.*_")] and is_in_range


def equivalent_codes(case, code):
    codes = {key(code)}
    while more := {other for link in case.links if codes.intersection(link) for other in link} - codes:
        codes |= more
    return codes


def covers(case, course, families, patterns):
    return course.family in families or any(
        fits(code, pattern) for pattern in patterns for code in equivalent_codes(case, course.code)
    )


def missed_minimum(course, minimum, purpose):
    """The sentence for a course whose grade misses the minimum, or else None."""
    if not minimum or course.grade in LETTERS[: LETTERS.index(minimum[0])] + minimum:
        return None
    start = f"Its grade, {course.grade}, doesn't" if course.grade else "It has no grade to"
    return f"{start} meet the minimum of {minimum[0]} for {purpose}."


def only_reason(case, course):
    """The sentence for a course that can't count anywhere, whatever the requirements say, or else None."""
    if course.completed > case.as_of:
        return f"Not yet completed on {case.as_of}."
    if course.grade not in PASSING:
        return f"Its grade, {course.grade}, earns no credit."
    return missed_minimum(course, case.transfer_grade, "transfer") if is_transfer(course) else None


def objection(case, course, requirement):
    """The sentence for a course that the requirement covers but turns down, or else None."""
    if covers(case, course, requirement.excepted_families, requirement.excepted_patterns):
        return f"Excluded from {requirement.name}."
    if last_day(course, requirement) < case.as_of:
        return f"Expired for {requirement.name} after {last_day(course, requirement)}."
    return missed_minimum(course, requirement.minimum, requirement.name)


def can_fill(case, course, requirement):
    is_covered = covers(case, course, requirement.families, requirement.patterns)
    return is_covered and not only_reason(case, course) and not objection(case, course, requirement)


def amount(credits):
    return f"{Decimal(credits).normalize():f}"


def total(courses):
    return sum(course.credits for course in courses)


def is_transfer(course):
    return course.school == "Away"


def reasons(case, course, used, lacking):
    """The sentences that an unused course should have, given what the report did with the rest."""
    if reason := only_reason(case, course):
        return [reason]
    listing = [each for each in case.requirements if covers(case, course, each.families, each.patterns)]
    if not listing:
        return ["No requirement accepts it."]

    objections = [objection(case, course, each) for each in listing if not can_fill(case, course, each)]
    places = [each.name for each in listing if can_fill(case, course, each)]
    if not places:
        return objections
    if course.credits == 0:
        return objections + ["It carries no credits."]
    for other in used:
        if other.family == course.family:
            relation = "The same course" if key(other.code) == key(course.code) else "An equivalent"
            return objections + [f"{relation} counts instead: {other.code} of {other.completed}."]
    if not any(lacking[name] for name in places):
        return objections + [f"Not needed. Already met: {'; '.join(places)}."]

    transferred = total(filter(is_transfer, used + [course]))
    assert transferred > case.cap, f"{course} could have helped"
    return objections + [f"It would bring transfer credits to {amount(transferred)}, over the cap of {amount(case.cap)}."]


def fewest(case):
    places = {
        course: [at for at, requirement in enumerate(case.requirements) if can_fill(case, course, requirement)]
        for course in case.courses
    }
    outcomes = {(tuple(requirement.credits for requirement in case.requirements), 0)}
    for family in {course.family for course in case.courses}:
        for lacking, transferred in list(outcomes):
            for course in (course for course in case.courses if course.family == family):
                spent = transferred + (course.credits if is_transfer(course) else 0)
                for at in places[course]:
                    if spent <= case.cap:
                        less = max(0, lacking[at] - course.credits)
                        outcomes.add((lacking[:at] + (less,) + lacking[at + 1 :], spent))
    return min(sum(lacking) for lacking, _ in outcomes)

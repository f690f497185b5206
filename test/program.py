"""Writes a case's two files, and runs the built program on them."""
import os
import subprocess
import tempfile
from contextlib import contextmanager


def run(case):
    """Returns the report. The files stay in the working folder, to be looked at if a check fails."""
    write_files(case, ".")
    return subprocess.run(command(case), check=True, stdout=subprocess.PIPE, text=True, timeout=60).stdout


@contextmanager
def running(case, stderr=subprocess.PIPE):
    """Starts the program in a folder of its own, and kills it at the end of the block."""
    with tempfile.TemporaryDirectory() as folder:
        write_files(case, folder)
        with subprocess.Popen(command(case), cwd=folder, stdout=subprocess.PIPE, stderr=stderr, text=True) as process:
            try:
                yield process
            finally:
                process.kill()


def command(case):
    return [os.path.abspath(os.environ["PROGRAM"]), "courses.csv", "rules.txt", "--as-of", str(case.as_of)]


def write_files(case, folder):
    columns = 5 if any(course.grade for course in case.courses) else 4
    with open(f"{folder}/courses.csv", "w") as file:
        print(*["course", "completed", "credits", "school", "grade"][:columns], sep=",", file=file)
        for course in case.courses:
            cells = [course.code, course.completed, course.credits, course.school, course.grade.title()]
            print(*cells[:columns], sep=",", file=file)

    with open(f"{folder}/rules.txt", "w") as file:
        print(f"certificate: Test\nschool: Home\ntransfer cap: {case.cap}", file=file)
        if case.transfer_grade:
            print("transfer grade:", ", ".join(case.transfer_grade), file=file)
        for codes in case.links:
            print("equivalent:", ", ".join(codes), file=file)
        for requirement in case.requirements:
            print(f"requirement: {requirement.name}\ncredits: {requirement.credits}", file=file)
            print("courses:", ", ".join(items(requirement.families, requirement.patterns)), file=file)
            for item in items(requirement.excepted_families, requirement.excepted_patterns):
                print("except:", item, file=file)
            if requirement.minimum:
                print("minimum grade:", ", ".join(requirement.minimum).lower(), file=file)
            if requirement.months is not None:
                years, months = divmod(requirement.months, 12)
                print("within:", f"{requirement.months} months" if months else f"{years} years", file=file)


def items(families, patterns):
    return [f"K{family} a" for family in families] + [
        f"any {subject} {numbers[0]}-{numbers[-1]}" if numbers else f"any {subject}" for subject, numbers in patterns
    ]

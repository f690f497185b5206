# Reviews

## 2027-01-06, at 212bc90
Two bugs, both in reading the files. None was found in the search or in the preference for our own
courses.

### What was tried
- 8,000 small random cases against a new brute-force model, with repeats, equivalents, patterns,
  exceptions, minimum grades, expiry, and credits up to 100000. Each allocation was lawful, left the
  fewest credits, and had no transfer that ours could replace within its requirement.
- 45,000 random cases of 20 to 55 courses in whole credits, for crashes and time. None crashed, and
  two took over 3 seconds.
- By hand: leap days, the years 0 and 9999, zero credits and a zero cap, odd numbers and headings,
  control characters, and catalog wording on `except:` lines. Also files that were empty, doubled,
  cut short, in UTF-16, linked or piped, and a full disk.

### Bugs
Both use `--as-of 2027-01-06` and these rules:

```
certificate: T
school: Home
transfer cap: 6
requirement: R
credits: 6
courses: any ACCT 200-299
```

**1. A course counts twice, with no warning, if one row writes its code with a dash.**

```
course,completed,credits,school
ACCT 201,2024-05-10,3,Home
ACCT-201,2023-05-10,3,Valley
```

- Right answer: 3 credits remain, or at the least the report points the two spellings out. SPEC.md
  says that no course counts twice, and NOTES.md that a code means the same at every school.
  README.md only promises to match case and spacing, but it reads both of these as subject ACCT and
  number 201, and unlike a course and its lab, they differ in nothing else.
- The program: counts both, prints "Credits remaining: 0 of 6" with no "Check these names", and
  exits with 0. With `except: ACCT 201` added, it excludes the first row and counts the second,
  again with no warning.

**2. A failed course counts if the `grade` heading has an invisible character inside it.** This is
rare. Here `<SHY>` stands for a soft hyphen, U+00AD. A zero-width space, U+200B, does the same.

```
course,completed,credits,school,gra<SHY>de
ACCT 201,2024-05-10,3,Home,F
```

- Right answer: 6 credits remain, or the header is refused, as it is when a zero-width space comes
  before or after the word. NOTES.md says that a course whose grade earns no credit never counts,
  and that characters that can't be seen are ignored when names are compared.
- The program: counts the F, prints "Credits remaining: 3 of 6" with no warning, and exits with 0.

### Known gaps, for the owner to decide
README.md or NOTES.md allows each of these. Each was tried, and could hurt a user.

These can tell a student to study too little, with no warning:

- Grades under a heading without "grade" in it, such as `Result`, are ignored, so an F counts.
- A file that's cut off just before its last grade has a blank grade there, so that course counts.
- On an `except:` line, `ACCT 29x`, `ACCT 29*`, `all ACCT`, `or any ACCT` and `any ACCT.` each
  exclude nothing. The last ticket settled the limits on ranges and on patterns that fit nothing.
- A row with the grade TR and our own school's name counts as ours, even with a transfer cap of 0.

These can tell a student to study too much:

- `courses: any ACCT, or any BUS` takes the second item as a code. BUS 291 is told "No requirement
  accepts it", and the names aren't pointed out.
- Only one row with a code counts, even if two schools use the code for different courses, or the
  course may be repeated for credit.

These leave a transfer to be sent for. The first isn't among NOTES.md's open questions:

- The student has a 3-credit course from another school with an A, and from ours with a D. Q accepts
  either, P needs a C, and each needs 3 credits. If Q comes first in the rules, the transfer counts
  toward P and ours is unused. If P comes first, ours counts toward Q and no cap is used. Both leave 3.
- The three open questions behave as NOTES.md says. In the one about trading, just changing the order
  of two rows took the transfer credits used from 0 to 6.

And these cost the adviser time:

- Whole credits can be slow too, though README.md's slow cases have fractions or many sizes. One case
  with 30 courses of 3 or 4 credits, 11 requirements and a cap of 64 took 40 seconds.
- With two 60-credit requirements that accept every course, and a cap of 60, 200 courses of 3 credits,
  half of them transfers, took 0.4 seconds. 1,000 were stopped after a minute. No student has so many.

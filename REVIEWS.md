# Reviews

## 2027-01-06, at 212bc90
Two bugs, both in reading the files. None was found in the search or in the preference for our own
courses.

### What was tried
- 8,000 small random cases against a new brute-force model, with repeats, equivalents, patterns,
  exceptions, minimum grades, expiry, and credits up to 100000. Each allocation was lawful, left the
  fewest credits, and had no transfer that ours could replace within its requirement.
- 45,000 random cases of 20 to 55 courses in whole credits, for crashes and time. None crashed, and
  two took over 3 seconds.
- By hand: leap days, the years 0 and 9999, zero credits and a zero cap, odd numbers and headings,
  control characters, and catalog wording on `except:` lines. Also files that were empty, doubled,
  cut short, in UTF-16, linked or piped, and a full disk.

### Bugs
Both use `--as-of 2027-01-06` and these rules:

```
certificate: T
school: Home
transfer cap: 6
requirement: R
credits: 6
courses: any ACCT 200-299
```

**1. A course counts twice, with no warning, if one row writes its code with a dash.**

```
course,completed,credits,school
ACCT 201,2024-05-10,3,Home
ACCT-201,2023-05-10,3,Valley
```

- Right answer: 3 credits remain, or at the least the report points the two spellings out. SPEC.md
  says that no course counts twice, and NOTES.md that a code means the same at every school.
  README.md only promises to match case and spacing, but it reads both of these as subject ACCT and
  number 201, and unlike a course and its lab, they differ in nothing else.
- The program: counts both, prints "Credits remaining: 0 of 6" with no "Check these names", and
  exits with 0. With `except: ACCT 201` added, it excludes the first row and counts the second,
  again with no warning.

**2. A failed course counts if the `grade` heading has an invisible character inside it.** This is
rare. Here `<SHY>` stands for a soft hyphen, U+00AD. A zero-width space, U+200B, does the same.

```
course,completed,credits,school,gra<SHY>de
ACCT 201,2024-05-10,3,Home,F
```

- Right answer: 6 credits remain, or the header is refused, as it is when a zero-width space comes
  before or after the word. NOTES.md says that a course whose grade earns no credit never counts,
  and that characters that can't be seen are ignored when names are compared.
- The program: counts the F, prints "Credits remaining: 3 of 6" with no warning, and exits with 0.

### Known gaps, for the owner to decide
README.md or NOTES.md allows each of these. Each was tried, and could hurt a user.

These can tell a student to study too little, with no warning:

- Grades under a heading without "grade" in it, such as `Result`, are ignored, so an F counts.
- A file that's cut off just before its last grade has a blank grade there, so that course counts.
- On an `except:` line, `ACCT 29x`, `ACCT 29*`, `all ACCT`, `or any ACCT` and `any ACCT.` each
  exclude nothing. The last ticket settled the limits on ranges and on patterns that fit nothing.
- A row with the grade TR and our own school's name counts as ours, even with a transfer cap of 0.

These can tell a student to study too much:

- `courses: any ACCT, or any BUS` takes the second item as a code. BUS 291 is told "No requirement
  accepts it", and the names aren't pointed out.
- Only one row with a code counts, even if two schools use the code for different courses, or the
  course may be repeated for credit.

These leave a transfer to be sent for. The first isn't among NOTES.md's open questions:

- The student has a 3-credit course from another school with an A, and from ours with a D. Q accepts
  either, P needs a C, and each needs 3 credits. If Q comes first in the rules, the transfer counts
  toward P and ours is unused. If P comes first, ours counts toward Q and no cap is used. Both leave 3.
- The three open questions behave as NOTES.md says. In the one about trading, just changing the order
  of two rows took the transfer credits used from 0 to 6.

And these cost the adviser time:

- Whole credits can be slow too, though README.md's slow cases have fractions or many sizes. One case
  with 30 courses of 3 or 4 credits, 11 requirements and a cap of 64 took 40 seconds.
- With two 60-credit requirements that accept every course, and a cap of 60, 200 courses of 3 credits,
  half of them transfers, took 0.4 seconds. 1,000 were stopped after a minute. No student has so many.

## 2027-01-07, at 9660b22
One new bug, in matching a code to a pattern. The two bugs above are still there.

### What was tried
- Codes as registrars write them: with section numbers, titles, cross-listings and leading zeros.
  Catalog wording on `courses:` and `equivalent:` lines. Repeated and blank headings, short and long
  rows, ditto marks and stray quotes. Two students, transcripts or certificates in one file.
- The "still searching" line with standard error closed, or sharing a file, a pipe, a socket or a
  terminal with the report, and with a report that can't be written. Output and exit codes were right.
- 18,000 random cases shaped like catalogs, of 12 to 55 courses, for crashes and time alone. None
  crashed, and four took over 2 seconds. 20,000 rows against a list of 2,000 codes took 21 seconds.
- 20,000 damaged copies of the example's files. Each gave a report or a one-line refusal.

### Bug
**A pattern misreads a code's number if a space and another number follow it, such as a section.**
So an excepted course counts, or an accepted one doesn't, with no warning. With `--as-of 2027-01-07`:

```
course,completed,credits,school
MATH 090 01,2024-05-10,3,Home
```

```
certificate: T
school: Home
transfer cap: 6
requirement: R
credits: 3
courses: any MATH
except: any MATH 0-99
```

- Right answer: 3 credits remain, with "Excluded from R." README.md says that a code's number is "its
  first run of digits", which is 090, and that the exception always wins. The program gives that
  answer for `MATH 090-01`. README.md also says that codes match whatever their spacing, but nowhere
  that two numbers become one. The rules refuse a code with two numbers, and the transcript doesn't.
- The program: counts the course, prints "Credits remaining: 0 of 3", and exits with 0.
- The other way round, under `courses: any ACCT 200-299`, the rows `ACCT 201 01` and
  `ACCT 203 21st Century Tax` are each told "No requirement accepts it", which is false.

### More known gaps, for the owner to decide
README.md or NOTES.md allows each of these. Each was tried, and could hurt a user.

These can tell a student to study too little, with no warning:

- **A condition after a comma on a `courses:` line is taken as a code, and so does nothing.** With
  `courses: any ACCT 200-299, except ACCT 290`, ACCT 290 counts. Without the comma, the line is
  refused. README.md promises "Check these names" for such stray text, but NOTES.md waives that when
  the list covers the course, which is just when an exception matters. Likewise a D counts under
  `any ACCT, with a C or better` or `any ACCT, minimum grade: C`, and an expired course under
  `any ACCT, within: 1 year`. This is how catalogs are worded, so it's the gap to decide first.
- Under a pattern, a retake counts twice if its code differs at all: `MATH 101-01` and `MATH 101-02`,
  `ACCT 090` and `ACCT 90`, or one code with two wordings of its title. These are like bug 1 of the
  first review, but matching the dash wouldn't mend them.
- `except: ACCT 290` lets `ACCT 290 R` or `ACCT 290-01` count. If another row has plain `ACCT 290`,
  even with a W, the names aren't pointed out.
- `except: any ACCT` lets `ACCT*201`, `ACCT.202`, `ACCT& 204` and `ACCT/BUS 290` count.
- A blank `grade` column beside a `Final grade` column that holds an F lets the course count.
- Other columns are ignored, so a file with a `student` column pools two students' courses.

This can tell a student to study too much:

- An exception reaches through equivalents. With `equivalent: MATH 101, MTH 095`, the line
  `except: any course 0-99` excludes our own MATH 101, though the student never took MTH 095.

And this costs the adviser time:

- Of 1,500 tight cases with transfers in converted quarter credits (2.67 and 3.33), two were stopped
  after seven minutes. They had 42 and 43 courses, and 16 and 14 requirements. One was by then
  "between 5.99 and 6", so the wait was over a hundredth of a credit, with no allocation to show.

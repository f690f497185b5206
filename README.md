# Prior Learning Credit Mapper

Assigns a student's past courses to a certificate's requirements so that the least study remains,
within expiry dates and the transfer cap. It prints the allocation, the credits remaining, and the
reason for each unused course.

Build it with `stet release -o out/credit-mapper`, and then run it:

    out/credit-mapper examples/courses.csv examples/rules.txt --as-of 2027-01-06

```
Bookkeeping at Riverside College, as of 2027-01-06
Credits remaining: 1.5 of 16
Transfer credits used: 5.5 of 6

Accounting: met (needs 4, has 4)
  ACCT 101    4 cr  2024-05-10  Riverside College

Software: met (needs 3, has 3)
  BUS 120     3 cr  2024-12-13  Riverside College

General studies: 1.5 remaining (needs 9, has 7.5)
  MATH 101    2 cr  2018-12-14  Riverside College
  ENG 101     3 cr  2019-06-07  Valley State (transfer)
  COMM 105  2.5 cr  2019-06-07  Valley State (transfer)

Unused courses:
  ACCT 101    3 cr  2023-05-12  Riverside College
    The same course counts instead: ACCT 101 of 2024-05-10.
  MTH 110     3 cr  2019-06-07  Valley State (transfer)
    An equivalent counts instead: MATH 101 of 2018-12-14.
  CIS 110     3 cr  2019-12-13  Riverside College
    Expired for Software after 2022-12-13.
  ART 100     3 cr  2020-05-08  Riverside College
    No requirement accepts it.
```

It exits with 0 after a report, 1 for a mistake in a file, 2 for a bad command line or a file that
can't be read, and 3 if the report couldn't be written. Both files are UTF-8.

## The student's courses
This is CSV, with a row for each course. The columns can be in any order, `grade` is optional, and
any others are ignored. So are invisible characters, such as a soft hyphen, in the headings.

```
course,completed,credits,school,grade
ACCT 101,2023-05-12,3,Riverside College,D
ACCT 101,2024-05-10,4,Riverside College,B+
BUS 120,2024-12-13,3,Riverside College,A
MTH 110,2019-06-07,3,Valley State,TR
```

- These grades pass: A, B, C and D, each also with + or -, and P, S, CR, TR and a blank.
- These earn no credit: F, W, WF, WP, I, IP, NP, NC, U and AU. Such a course never counts, uses none
  of the transfer cap, and doesn't keep a repeat or an equivalent from counting.
- TR marks a transfer, so a row with TR and your own school is refused. Give the school where the course
  was taken. A transfer that's entered under your school with any other grade is taken as yours.

Grades match whatever their case, spacing or style of dash, and any other is refused by its line.
For another scale, such as percentages, replace each grade with P if your school gives credit for it,
and with F if it doesn't. You can keep the originals in a column with another heading.

A row whose grade is blank or missing is refused if a column that's otherwise ignored, such as
`Result`, holds just a grade that earns no credit. If that's really something else, like F for fall,
give the row a grade. And without a `grade` column, a heading that contains "grade", such as
`Final grade`, is refused until you rename it. **Otherwise a blank or missing grade passes,** even if
another column says `Failed` or `42`.

### Section numbers
Leave section numbers out of the codes. A row is refused if its code has two numbers with a space, a
dash, a dot, an asterisk or an underscore anywhere between them, as in `MATH 090 01` or `MATH 101-01`.

The exception is a code with no spaces, and no such mark before its first number, like `MATH220-1` or
`15-112`. That's taken whole, so write a real code with two numbers that way. A section number that's
written so, or after another mark as in `MATH 101/01`, makes a different course. `COMPSCI 1JC3` has
only letters between its numbers, and is taken too.

## The certificate's rules
```
certificate: Bookkeeping
school: Riverside College
transfer cap: 6
equivalent: MATH 101, MTH 110

requirement: Accounting
  credits: 4
  courses: ACCT 101, ACCT 102, BUS 120
  within: 5 years

requirement: Software
  credits: 3
  courses: CIS 110, BUS 120
  within: 3 years

requirement: General studies
  credits: 9
  courses: MATH 101, ENG 101, COMM 105
```

| Line | What it says |
|-|-|
| `certificate:` | The certificate's name. |
| `school:` | Your school. A course from any other is a transfer. |
| `transfer cap:` | The most credits that may transfer, over the whole certificate. It has to come before the first requirement. |
| `transfer grade:` | A minimum grade for every transfer. It's optional, and also has to come before the first requirement. |
| `equivalent:` | Courses that can stand in for each other, of which only one counts. There can be any number of these lines, and those that share a course are merged. |
| `requirement:` | Begins a requirement, which the next five lines describe. |
| `credits:` | The credits that it needs. |
| `courses:` | The courses that can fill it, as codes or patterns. Repeat the line for a long list. |
| `except:` | Codes or patterns that can't fill it, even though `courses:` covers them. It's optional, and may be repeated. |
| `minimum grade:` | The grade that a course needs. Without it, any that passes will do. |
| `within:` | How recent they must be, in years or months. Without it, they never expire. |

Indents and blank lines don't matter, and a line that begins with `#` is a comment. In both files,
codes and schools match whatever their case and spacing, and credits run from 0 to 100000 with up to
two decimals. `school:` and `equivalent:` apply to the whole certificate wherever they stand.

### When two codes are the same course
In both files, a code also ignores the dashes, dots, asterisks and underscores between its subject and
its number, and that number's leading zeros. So `ACCT 90`, `ACCT-090` and `acct_90` are the same course
for every rule, and the report prints each row's own spelling. This doesn't apply to schools.

Other marks still matter, so `C# 101` isn't `C 101`. So does all that follows the number: `BIO 101 L`
isn't `BIO 101`. **A title or an R after the number makes a different course,** so `ACCT 290 R` can
count beside `ACCT 290`, or despite `except: ACCT 290`.

### Patterns and exceptions
"Any 200-level accounting course except ACCT 290, or BUS 120, with a C or better" is written:

```
  courses: any ACCT 200-299, BUS 120
  except: ACCT 290
  minimum grade: C
```

A pattern is `any course`, `any ACCT`, `any course 200-299` or `any ACCT 200-299`, in upper or lower
case. Its subject is one word with no digit. A range includes both ends, and takes any style of dash.

A code's subject is all that precedes its first digit, without spaces or any of those four marks at its
end, and its number is its first run of digits. So `POL SCI-090L` fits `any POLSCI 1-99`, and
`ACCTG 250` doesn't fit `any ACCT`. A pattern's subject loses the same final marks, so `any ACCT.` is
`any ACCT`. A code without digits is all subject, and in no range.

`courses:` and `except:` each cover a course if its code, or any equivalent code, is listed or fits a
pattern. The exception always wins, for its own requirement alone. Fitting the same pattern doesn't
make courses equivalent, and an `equivalent:` line can't have a pattern.

A pattern that fits nothing isn't pointed out, since a student often has no course in a subject. So a
slip such as `any ACTC` or `any courses` goes unnoticed, and on an `except:` line it lets the courses
count.

**Patterns take other schools' subjects and numbers at face value.** Another school's ACCT 250 fits
`any ACCT 200-299` even if it's a first course there, and its ACCT 2010 doesn't. So check each
transfer, and use `except:` or `equivalent:` where a school numbers its courses differently.

### Minimum grades
`minimum grade:` and `transfer grade:` each give a letter grade from A+ to D-, which that grade or
better meets. C- is below C. P, S, CR and TR meet it only if they're listed after the letter:

```
transfer grade: C, TR
```

A blank or missing grade never meets a minimum. Each row is judged by its own grade, and where both
minimums apply, it has to meet both.

### Slips in names
A name that's misread would match nothing, so these are refused in the rules:

- A comment after a value. A `#` is part of a name only as in `C# 101` or `Elective #2`.
- A code or a school with `;`, `|` or `//` in it, or that begins with `"`.
- An item that isn't a pattern and has one of these words, in upper or lower case: all, and, any, but,
  except, excluding, grade, minimum, not, or, than, with, within, years. A word ends at a space or a
  colon. So `any ACCT, except ACCT 290` is refused, and the condition goes on a line of its own. List a
  real code such as OR 301 without its spaces, and it will still match. **Other wordings of a condition
  pass as codes, and do nothing,** as in `any ACCT, unless repeated` or `any ACCT, at least a C`.
- A code with two numbers, as in `A 1 A 2`, or with a word that begins with a mark, as in
  `A 2 (new)`. If that really is one code, write it without the spaces, and it will still match.
  The marks that a code ignores, as in `ACCT - 201`, aren't refused.
- A code that ends in a space and a word like `200-299`, `2xx` or `200+`. Write a pattern, or if it
  really is one code, again leave out the spaces. Only those three shapes are refused: two numbers
  with a dash between, a number and two or more x's, and a number and a plus. So `ACCT 20x`,
  `ACCT XXX` and `ACCT 200-level` are each taken as one course's code.
- An item whose first word is `any`, but that isn't a pattern, or whose range runs backward.

Other stray text, as in `also BUS 120` or `Home (ours)`, can't be told from part of a name. So where
a name in one file has all the words and numbers of a name in the other, and yet doesn't match it,
the report says so under its totals. If they're meant to be the same, mend the file and run it again.

```
Check these names. They look alike, but were taken as different:
  'also BUS 120' in the rules, and 'BUS 120' in the courses
```

It leaves out a pair that's in one file together, such as a course and its lab, and a course that the
same list already covers. It checks excepted codes too, but never a pattern, and it won't find a typo
or an abbreviation. If a report has "(transfer)" or "No requirement accepts it" where it shouldn't,
check the names. On an `equivalent:` line, a typo can let both courses count, and on an `except:` line
it can let the course count.

A course counts whole, toward one requirement. A transfer that counts uses all of its credits from
the cap, even if its requirement needs fewer. NOTES.md has the other choices that the spec left open.

## Your own courses come before transfers
A transfer has to be sent for and evaluated, and uses up cap. So a requirement never counts one if
unused courses from your school could replace it, and leave no more to study.

- Several of yours may replace one transfer, and one of yours may replace several.
- If the student took a course or its equivalent both with you and elsewhere, yours replaces the
  transfer in the same way, even if it's older or has a lower grade.
- The requirement still has to accept your course, and transfers still fill what yours don't.
- A transfer that gives way is listed under "Unused courses", and uses none of the cap.

Each requirement is taken by itself, and courses aren't moved between them to make room. So one of
yours stays unused while its equivalent counts toward another requirement, and some other allocation
may leave as little to study with fewer transfer credits.

## How long it takes
The search is exact, and always runs until it has the best allocation. Once it has run for 5
seconds, and every 30 seconds after that, it writes a line like this to standard error:

    credit-mapper: still searching; the credits remaining are between 5 and 9

The first number is as much as the search has shown must remain, and the second is what its best
allocation so far leaves. The answer will be one of those or between them, so you can judge whether
to wait. Until the search has taken its first step, the range runs from 0 to all that's needed. A
line that can't be written is dropped, and doesn't change the report or the exit code.

On random cases in which courses fit many requirements, up to 80 courses nearly always took a second
or less. At 200 it often took half a minute or more, and at 400 over a minute.

The problem is NP-hard, and a few cases in a thousand take far longer than others of their size. One
with 40 courses took six minutes, and one with 30 was stopped after ten. The slow ones had credits
such as 2.67, or hours of many different sizes, and requirements that could only just be filled.

## What's proved, and what's tested
The proofs cover choosing the allocation and finding the reasons. Reading the files, matching a code
to a pattern, and writing the report are only tested. So the rules below hold for the codes, schools
and grades as they were read. For example, `ACCT 201` and `ACCT 201 R` are read as different
courses, and both can count. And a failed course can count if its row has no grade.

These are proved, for all courses, rules and dates:

- No allocation of whole courses that follows the rules leaves fewer credits.
- Two codes are treated as equivalent just when a chain of `equivalent:` lines links them.
- No course counts twice. Of several rows with the same code or equivalent codes, at most one counts.
- A course only counts toward a requirement whose `courses:` covers it and whose `except:` doesn't,
  by its own code or an equivalent one. It never counts there if it has expired for that requirement,
  misses its minimum grade, or is dated after the adviser's date.
- A course whose grade earns no credit never counts. It's given just one reason: its date, if that's
  after the adviser's, and otherwise its grade.
- A transfer that misses the transfer grade never counts. If it's completed and passed, missing that
  grade is the only reason given for it.
- Transfer credit stays within the cap.
- A row with the grade TR is never taken as your school's. Once both files are read, they're refused
  just when such a row names your school.
- What each requirement lacks, and the transfer credits used, are just what the allocation comes to.
- No requirement is given a course that it could spare.
- No requirement counts a transfer that unused courses from your school could replace without
  breaking a rule, leaving more to study, or changing what another requirement counts.
- Every unused course has a reason, each reason is true, and together they account for every
  requirement whose `courses:` covers it.
- A requirement that turns a course down gives the first of these that applies: it's excluded, it has
  expired, or it's below the minimum grade.
- The cap is only given as the reason if counting the course would have left less to study.
- The final credits remaining lie within every range that the search gives on the way, ends included.
- The search ends. That printing those ranges never holds it up is only tested.

The claims are on `best_plan` and `Case.new` in src/plan.stet, `why_unused` in src/reasons.stet,
`the_search_ends` in src/proofs/plan.stet, and the types `Case`, `Equivalents` and `Certificate`.

The search isn't proved never to crash. Overflow, indexes and its two `panic` lines in src/bound.stet
are checked on every run, so a bug there would stop the program, and not give a wrong report.

These are only tested:

- Reading the two files. That includes refusing bad lines, such as a condition in a list, a section
  number or a failing grade in another column. It also includes which codes, patterns or minimum a
  line holds, which grade a row has, and when two spellings are the same code or school, or look alike.
- Whether a code fits a pattern, by its subject and number.
- Writing the report, with its sums, such as each requirement's "needs" and "has", and the reasons'
  sentences and order. test/audit.py runs the built program on random files and dates. It checks that
  each allocation is lawful, works out every other line of the report for itself, and on small cases
  compares the credits remaining with a slow model's. test/catalog.py does the same with patterns,
  exceptions and minimum grades, and checks that listing each pattern's courses gives the same report.
- The "still searching" lines: that they show the search's latest range, how narrow that is, when
  they come, and that the report is the same with or without them. test/progress.py tries those on
  the built program, and slow/long_search.py, which is run by hand, follows a long search to its end.
- The command line, the exit codes, and how soon the search ends.

## How it works
src/search.stet decides one course at a time, by branch and bound. At each step, src/relaxation.stet
solves a linear program to suggest an allocation, and prices for the courses. From those prices,
src/bound.stet works out in whole numbers a floor that no allocation can get below, which cuts off
nearly every branch. The floor is proved for any prices, so the floating-point part only affects
the speed, and which of several best allocations is found.

src/preference.stet then goes through that allocation's transfers, and replaces each that it can with
your own courses, until none gives way.

The search never reads the clock. It hands each new range to src/progress.stet, which keeps time and
prints on a second thread.

# Prior Learning Credit Mapper

This command tells a college adviser the least that a returning student still has to study for a
certificate. It reads the student's past courses and the certificate's rules, and assigns courses to
requirements, within the time limits and the cap on transfer credit. It prints that allocation, the
credits remaining, and the reason for each unused course.

## An example
The student's courses are in examples/courses.csv:

```
course,completed,credits,school
ACCT 101,2023-05-12,3,Riverside College
ACCT 101,2024-05-10,4,Riverside College
BUS 120,2024-12-13,3,Riverside College
MTH 110,2019-06-07,3,Valley State
MATH 101,2018-12-14,2,Riverside College
ENG 101,2019-06-07,3,Valley State
COMM 105,2019-06-07,2.5,Valley State
CIS 110,2019-12-13,3,Riverside College
ART 100,2020-05-08,3,Riverside College
```

The certificate's rules are in examples/rules.txt:

```
certificate: Bookkeeping
school: Riverside College
transfer cap: 6
equivalent: MATH 101, MTH 110

requirement: Accounting
  credits: 4
  courses: ACCT 101, ACCT 102, BUS 120
  within: 5 years

requirement: Software
  credits: 3
  courses: CIS 110, BUS 120
  within: 3 years

requirement: General studies
  credits: 9
  courses: MATH 101, ENG 101, COMM 105
```

From this folder, build the program, and then run it with the date on which to judge expiry:

    stet release -o out/credit-mapper
    out/credit-mapper examples/courses.csv examples/rules.txt --as-of 2027-01-06

```
Bookkeeping at Riverside College, as of 2027-01-06
Credits remaining: 1.5 of 16
Transfer credits used: 5.5 of 6

Accounting: met (needs 4, has 4)
  ACCT 101    4 cr  2024-05-10  Riverside College

Software: met (needs 3, has 3)
  BUS 120     3 cr  2024-12-13  Riverside College

General studies: 1.5 remaining (needs 9, has 7.5)
  MATH 101    2 cr  2018-12-14  Riverside College
  ENG 101     3 cr  2019-06-07  Valley State (transfer)
  COMM 105  2.5 cr  2019-06-07  Valley State (transfer)

Unused courses:
  ACCT 101    3 cr  2023-05-12  Riverside College
    The same course counts instead: ACCT 101 of 2024-05-10.
  MTH 110     3 cr  2019-06-07  Valley State (transfer)
    An equivalent counts instead: MATH 101 of 2018-12-14.
  CIS 110     3 cr  2019-12-13  Riverside College
    Expired for Software after 2022-12-13.
  ART 100     3 cr  2020-05-08  Riverside College
    No requirement accepts it.
```

It exits with 0 after a report, 1 for a mistake in a file, 2 for a bad command line or a file that
can't be read, and 3 if the report couldn't be written. A mistake is refused by its line number.

## How courses count
A course counts whole, toward one requirement, so its spare credits don't go to another. A transfer
uses all of its credits from the cap, even if its requirement needs fewer, and can't count if less
of the cap is left. A code means the same course at every school, and of a course's repeats and
equivalents, only one counts. A course that's too old for one requirement can still fill another.

Your own courses come before transfers. A requirement never counts a transfer if unused courses of
yours that it accepts could replace it and leave no more to study, even if they're older or have
lower grades. Several of yours may replace one transfer, and one may replace several. But courses
aren't moved between requirements to make room. So one of yours stays unused while its equivalent
counts elsewhere, even as a transfer, and another allocation may do as well with fewer transfers.

## What to check before you rely on a report
The program takes both files at their word. In these ways, a course can count when it shouldn't.

In the student's courses:

- **A blank or missing grade passes,** even if another column says `Failed` or `42`.
- **A transfer that's entered under your school counts as yours,** unless its grade is TR. That
  includes a row with your school, no grade, and TR in an ignored column.
- **Anything after a code's number makes a different course,** such as a title, an R, or a section
  number that isn't refused, as in `MATH 101/01` or `MATH101-01`. So `ACCT 290 R` can count beside
  `ACCT 290`, or despite `except: ACCT 290`.
- **Another school's subjects and numbers are taken at face value.** Its ACCT 250 fits
  `any ACCT 200-299` even if it's a first course there, and its ACCT 2010 doesn't. Check each
  transfer, and use `except:` or `equivalent:` where a school numbers its courses differently.

In the rules:

- **A typo or an abbreviation matches nothing.** On an `except:` line that lets the course count,
  and on an `equivalent:` line it lets both count.
- **A pattern that fits nothing isn't pointed out,** so `except: any ACTC` and `except: any courses`
  exclude nothing.
- **A condition or a range in unfamiliar words passes as a code, and does nothing.** Examples are
  `any ACCT, unless repeated`, `any ACCT, at least a C`, `ACCT 20x`, `ACCT XXX` and `ACCT 200-level`.

A course can also be left out when it should count:

- **An excepted range reaches through equivalents.** With `equivalent: MATH 101, MTH 095`, the line
  `except: any course 0-99` excludes MATH 101. Writing `courses: any course 100-999` instead avoids that.
- **A misspelled school or code isn't recognized.** Check the names if a report has "(transfer)" or
  "No requirement accepts it" where it shouldn't.

The report helps with some slips. Where a code or a school in one file has all the words and numbers
of one in the other, and yet doesn't match it, the report says so under its totals:

```
Check these names. They look alike, but were taken as different:
  'also BUS 120' in the rules, and 'BUS 120' in the courses
```

It won't find a typo, and it never checks a pattern. It also leaves out two codes if the student took
both, as with a course and its lab, or if the list that has the one covers the other too.

## Writing the files
Both files are UTF-8, and credits run from 0 to 100000 with up to two decimals. Codes, schools and
grades match whatever their case, spacing or style of dash.

A code also ignores its number's leading zeros, and any dashes, dots, asterisks and underscores
between its subject and its number. So `ACCT 90`, `ACCT-090` and `acct_90` are one course, though
the report prints each row's own spelling. Other marks matter, so `C# 101` isn't `C 101`.

### The student's courses
This file is CSV, with a row for each course. It needs the four columns in the example, in any order,
and may have a `grade` column. Other columns are ignored, as are invisible characters in headings.

- These grades pass: A, B, C and D, each also with + or -, and P, S, CR, TR and a blank.
- These earn no credit: F, W, WF, WP, I, IP, NP, NC, U and AU. Such a course never counts, uses none
  of the cap, and doesn't keep a repeat or an equivalent from counting.

These are refused:

- Any other grade. For a scale such as percentages, write P if your school gives credit, and F if not.
- A row with the grade TR and your own school. Give the school where the course was taken.
- A row with no grade, if an ignored column holds just a grade that earns no credit. If that's
  something else, like F for fall, give the row a grade.
- Any heading that contains "grade", such as `Final grade`, if there's no `grade` column.
- A code that may have a section number, because it has a space, a dash, a dot, an asterisk or an
  underscore anywhere between two numbers, as in `MATH 101-01`. Write a real one with no spaces and no
  such mark before its first number, like `MATH220-1` or `15-112`, and it's taken whole.

### The certificate's rules
Indents and blank lines don't matter, and a line that begins with `#` is a comment.

| Line | What it says |
|-|-|
| `certificate:` | The certificate's name. |
| `school:` | Your school, wherever the line stands. A course from any other is a transfer. |
| `transfer cap:` | The most credits that may transfer in all. It comes before the first requirement. |
| `transfer grade:` | An optional minimum grade for every transfer. It comes before the first requirement too. |
| `equivalent:` | Codes, but not patterns, that can stand in for each other. Any number of these lines may stand anywhere, and those that share a code are merged. |
| `requirement:` | Begins a requirement, which the next five lines describe. |
| `credits:` | The credits that it needs. |
| `courses:` | The codes or patterns that can fill it. Repeat the line for a long list. |
| `except:` | Codes or patterns that can't fill it after all. It's optional, and may be repeated. |
| `minimum grade:` | The grade that a course needs. Without it, any that passes will do. |
| `within:` | How recent a course must be, in years or months. Without it, none expires. |

"Any 200-level accounting course except ACCT 290, or BUS 120, with a C or better" is written:

```
  courses: any ACCT 200-299, BUS 120
  except: ACCT 290
  minimum grade: C
```

A pattern is `any course`, `any ACCT`, `any course 200-299` or `any ACCT 200-299`, in either case. Its
subject is one word with no digit, and its range includes both ends. A code's number is its first
run of digits, and its subject is all that comes before. A subject ignores spaces, and the four marks
above at its end. So `POL SCI-090L` fits `any POLSCI. 1-99`, and `ACCTG 250` doesn't fit `any ACCT`.
A code without digits is all subject, and is in no range.

A list covers a course if its code, or any equivalent code, is listed or fits a pattern. An exception
always wins, for its own requirement alone. Fitting one pattern doesn't make two courses equivalent.

A minimum is a letter from A+ to D-, which that grade or better meets, so C- misses a minimum of C.
P, S, CR and TR meet it only if they're listed after the letter, as in `transfer grade: C, TR`, and a
blank never does. Each row is judged by its own grade, against every minimum that applies to it.

A name that's misread would match nothing, so these are refused:

- A comment after a value. A `#` is part of a name only as in `C# 101` or `Elective #2`.
- A code or a school that has `;`, `|` or `//` in it, or that begins with `"`.
- An item whose first word is `any`, but that isn't a pattern, or whose range runs backward.
- Any other item with one of these words, in either case: all, and, any, but, except, excluding, grade,
  minimum, not, or, than, with, within, years. A word ends at a space or a colon.
- A code with two numbers, as in `A 1 A 2`, or with a word that begins with a mark, as in `A 2 (new)`.
  The marks that a code ignores, as in `ACCT - 201`, are allowed.
- A code that ends in a space and a word like `200-299`, `2xx`, `1xxx` or `200+`.

If one of the last three refuses a real code, such as OR 301, write it without spaces. It still matches.

## How long it takes
The search is exact, and runs until it has the best allocation. On random cases in which courses fit
many requirements, up to 80 courses nearly always took a second or less. At 200 it often took half a
minute or more, and at 400 over a minute.

The problem is NP-hard, and a few cases in a thousand take far longer than others of their size. One
with 40 courses took six minutes, and one with 30 was stopped after ten. Those had credits such as
2.67, or hours of many sizes, and requirements that could only just be filled. Whole credits can be
slow too: one case of 30 courses, each of 3 or 4 credits, took 40 seconds.

After 5 seconds, and every 30 seconds after that, a line like this goes to standard error:

    credit-mapper: still searching; the credits remaining are between 5 and 9

The search has shown that the first number must remain, and its best allocation so far leaves the
second, so you can judge whether to wait. At first the range runs from 0 to all that's needed.

## What's proved, and what's only tested
The proofs cover choosing the allocation and finding the reasons. They hold for all courses, rules and
dates as they were read, so they don't replace the checks above. These are proved:

- No allocation of whole courses that follows the rules leaves fewer credits.
- No course counts twice. Of several rows with the same code or equivalent codes, at most one counts,
  and two codes are equivalent just when a chain of `equivalent:` lines links them.
- A course only counts toward a requirement whose `courses:` covers it and whose `except:` doesn't.
  It never counts there if it has expired, or misses the minimum grade.
- A course never counts if it's dated after the adviser's date, if its grade earns no credit, or if
  it's a transfer that misses the transfer grade.
- Transfer credit stays within the cap. A row with the grade TR is never taken as your school's, and
  the refusal for that comes just when such a row names your school.
- What each requirement lacks, and the transfer credits used, are just what the allocation comes to.
- No requirement has a course that it could spare. Nor does it count a transfer that unused courses of
  yours could replace without breaking a rule, leaving more to study, or changing another requirement.
- Every unused course has a reason, each reason is true, and together they account for every
  requirement whose `courses:` covers it.
- A failed course is told only of its grade, or of its date if that's too late. A completed and passed
  transfer that misses the transfer grade is told only that. A requirement gives expiry only if it
  doesn't except the course, and its minimum grade only if neither applies. The cap is only blamed
  if counting the course would have left less to study.
- The search ends, and the final credits remaining lie within every range that it gives on the way.

The search isn't proved never to crash. Overflow, indexes and two `panic` lines in src/bound.stet are
checked on every run, so a bug there would stop the program, and not give a wrong report.

These are only tested:

- Reading the two files, which includes every other refusal, and when two spellings are the same code
  or school, or look alike.
- Whether a code fits a pattern.
- Writing the report, with its sums, and the reasons' sentences and order.
- Printing the "still searching" lines, how narrow their ranges are, and that they never change the
  report or hold it up.
- The command line, the exit codes, and how soon the search ends.

## For programmers
NOTES.md has the rules that must always hold, and the finer ones that this page leaves out. Check a
change with `stet prove --thorough`, and then `stet test --thorough --scripts`.

- src/transcript.stet and src/rules_file.stet read the two files. src/codes.stet finds a code's subject
  and number, and src/listed_codes.stet decides whether a list's item is a code.
- src/specs.stet defines the rules for the claims, and src/case.stet is the code that applies them.
  The main claims are on `best_plan` in src/plan.stet and `why_unused` in src/reasons.stet.
- src/search.stet decides one course at a time, by branch and bound. src/relaxation.stet solves a linear
  program to suggest prices, from which src/bound.stet works out a floor that no allocation can get below.
  That's proved for any prices, so floating point only affects the speed, and which best allocation is found.
- src/preference.stet then replaces the transfers that it can. The search never reads the clock, and
  src/progress.stet prints its ranges on a second thread.
- src/end_to_end/ tests whole runs, by topic. The scripts in test/ run the built program on random cases,
  and check each report against a slow model. Run slow/long_search.py by hand to follow a long search.

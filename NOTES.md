# Notes

## Open questions about the spec
None.

## Rules that must always hold
1. No allocation that all the rules allow leaves less to study than the one that's shown, just as if
   each pattern's codes were listed.
2. No course counts twice, and of several equivalent courses only one counts at all. Nor does one count
   twice, or escape an exception, by the dashes, dots, asterisks, underscores or zeros before its number.
3. A course never counts toward a requirement that doesn't cover it or that excepts it, nor where it
   misses a minimum grade, nor once it has expired, as judged on the adviser's date.
4. Transfer credit stays within its cap. A row with the grade TR and our school is refused.
5. The credits remaining are just what the allocation leaves unmet.
6. Every unused course has a reason, and the reason is true.
7. A line that can't be understood is refused by its number, and never skipped or guessed at. That
   includes a list item with one of the catalog's words that README.md gives, such as `except`, and a
   row whose code may have a section number.
8. A course whose grade earns no credit never counts. A row with no grade is refused if an ignored
   column holds just such a grade.
9. The search has no time limit, and the same files and date give the same report, however long it
   takes. The "still searching" lines never change it or the exit code, even if they can't be written.
10. The final credits remaining lie within every range that was printed on the way, ends included.
11. A requirement never counts a transfer that unused courses of ours could replace, without leaving
    more to study or breaking a rule above.

## Other rules
- A transfer counts whole against the cap, so a 4-credit course can't count with 3 of the cap left.
- Spare credits don't go to a second requirement. A 4-credit course in a 3-credit one loses a credit.
- A row with TR and our school is refused even if it couldn't count, but only once neither file has
  another mistake.
- A code means the same course at every school, so of two rows with one code, only one counts.
- Codes and schools are free text, with no catalog.
- A course counts on the day that its time runs out. With a limit of 5 years, a course from
  2022-01-06 counts on 2027-01-06, and has expired on 2027-01-07.
- A course that's dated after the adviser's date doesn't count.
- If a time limit ends in a month that's too short for the day, it ends on that month's last day.
- A course that's too old for one requirement can still fill another.
- Of several best allocations, the same files always give the same one, and no requirement in it has
  a course that it could spare. There's no preference for recent courses or higher grades.
- A transfer is replaced within its own requirement. So one of ours stays unused while its repeat or
  equivalent counts toward another requirement, even if that one is a transfer.
- An unused transfer isn't brought in to help ours replace a larger one. So a 4-credit transfer may
  stay, though 2 credits of ours and a 2-credit transfer are unused.
- To replace a transfer, one of ours may also take the place of its own smaller repeat or equivalent
  in that requirement. One of ours that's then spare goes too, and may replace a transfer elsewhere.
- An unused course is told only the first of these, if any applies: it's dated after the adviser's
  date, its grade earns no credit, or it's a transfer that misses the transfer grade.
- For any other, each requirement whose `courses:` covers it gives, in the file's order, the first
  that applies of: excluded, expired, below its minimum grade. Then comes one reason for the rest,
  which is the first that applies of: no credits, an equivalent counts, already met, the cap.
- A pattern's range is one word, so `any ACCT 200 - 299` is refused, as is `any ACCT 200`. Numbers
  may be of any length, and in any script's digits.
- A pattern's subject is refused for the same stray marks as a code. `any course.` isn't `any course`,
  but is for the subject COURSE.
- Only a code's first number loses its zeros and the marks before it. `MATH220-1`, `MATH220-01` and
  `MATH220.1` are three courses.
- A code without a number keeps its marks. `Internship*` isn't `Internship`, though both fit
  `any Internship`.
- A minimum may list P, S, CR or TR twice, but can't have a second letter grade.
- An item with one of a catalog's words, such as `except`, is refused for the first of them, whatever
  else is wrong with it. A code that's just such a word, like `ALL`, can only be covered by a pattern.
- Two requirements can't have the same name.
- Characters that can't be seen, such as a zero-width space, are ignored when names are compared.
  Curly quotes match straight ones, and a dash or a minus sign matches a hyphen.
- A line ends with LF or CR LF. Any other line break in the rules is refused, and so is one inside
  a course's code or school in the transcript, or in its header unless it's a quoted LF or CR LF.
- A transcript's other columns may have notes of several lines. But one with a date in it and a whole
  row's commas is refused, since stray quotes may have made it out of other rows.
- Codes that look alike aren't pointed out if the student took both, or if the list that has the one
  covers the other too. A list is an `equivalent:` line, or a requirement's `courses:`, or its
  `except:`. Names that look alike don't change the exit code. Their numbers are compared as written, so
  `ACCT 090` doesn't look like `ACCT 90 R`.
- Two headings that differ only in case or in characters that can't be seen are refused as repeats,
  but any number may be blank.
- If several ignored columns hold a grade that earns no credit, the first is named. One with a blank
  heading is named by its number.
- Without a `grade` column, any heading that contains "grade" is refused, even `Upgraded`.

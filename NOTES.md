# Notes

## Open questions about the spec
None.

## Rules that must always hold
1. No allocation that all the rules allow leaves less to study than the one that's shown, and the
   credits remaining are just what it leaves unmet.
2. No course counts twice, and of several equivalent courses only one counts at all. Nor does one count
   twice, or escape an exception, by the dashes, dots, asterisks, underscores or zeros before its number.
3. A course never counts if its grade earns no credit. Nor does it count toward a requirement that
   doesn't cover it or that excepts it, nor where it misses a minimum grade, nor once it has expired,
   as judged on the adviser's date. A pattern covers just what listing its codes would.
4. Transfer credit stays within its cap.
5. A requirement never counts a transfer that unused courses of ours could replace, without leaving
   more to study or breaking a rule above.
6. Every unused course has a reason, and the reason is true.
7. A line that can't be understood is refused by its number, and never skipped or guessed at. That
   includes a list item with one of the catalog's words that README.md gives, a row whose code may
   have a section number, a row with the grade TR and our school, and a row with no grade if an
   ignored column holds just a grade that earns no credit.
8. The search has no time limit, and the same files and date give the same report, however long it
   takes. The "still searching" lines never change it or the exit code, even if they can't be written,
   and the final credits remaining lie within every range that they give, ends included.

## Other rules
### Which courses count
- A course counts on the day that its time runs out, so with a limit of 5 years, one from 2022-01-06
  counts on 2027-01-06. If that month is too short for the day, the limit ends on its last day.
- Among the best allocations, there's no preference for recent courses or higher grades.
- To replace a transfer, one of ours may also take the place of its own smaller repeat or equivalent
  in that requirement. One of ours that's then spare goes too, and may replace a transfer elsewhere.
  But an unused transfer isn't brought in to help, so a 4-credit transfer may stay, though 2 credits
  of ours and a 2-credit transfer are unused.

### The report
- An unused course is told only the first of these, if any applies: it's dated after the adviser's
  date, its grade earns no credit, or it's a transfer that misses the transfer grade. For any other,
  each requirement whose `courses:` covers it gives, in the file's order, the first that applies of:
  excluded, expired, below its minimum grade. Then comes one reason for the rest, which is the first
  that applies of: no credits, an equivalent counts, already met, the cap.
- Codes that look alike are compared list by list, where a list is an `equivalent:` line, or a
  requirement's `courses:`, or its `except:`. Numbers are compared as written, so `ACCT 090` doesn't look
  like `ACCT 90 R`. Names that look alike don't change the exit code.

### Names, codes and patterns
- Codes and schools are free text, with no catalog. Characters that can't be seen are ignored when
  names are compared, curly quotes match straight ones, and a minus sign counts as a dash.
- A code only loses the zeros and marks before its first number. So `MATH220-1`, `MATH220-01` and
  `MATH220.1` are three courses, and `Internship*` isn't `Internship`, though both fit `any Internship`.
- A pattern's range is one word, so `any ACCT 200 - 299` is refused, as is `any ACCT 200`. Numbers
  may be of any length, and in any script's digits.
- A pattern's subject is refused for the same stray marks as a code. `any course.` isn't `any course`,
  but is for the subject COURSE.

### Refusals
- A line ends with LF or CR LF. Any other line break in the rules is refused, and so is one inside
  a course's code or school in the transcript, or in its header unless it's a quoted LF or CR LF.
- Two requirements can't have the same name.
- A minimum may list P, S, CR or TR twice, but can't have a second letter grade.
- An item with several of a catalog's words is refused for the first, whatever else is wrong with it.
  A code that's just such a word, like `ALL`, can only be covered by a pattern.
- Two headings that differ only in case or in characters that can't be seen are refused as repeats,
  but any number may be blank.
- A transcript's other columns may have notes of several lines. But one with a date in it and a whole
  row's commas is refused, since stray quotes may have made it out of other rows.
- If several ignored columns hold a grade that earns no credit, the first is named. One with a blank
  heading is named by its number.
- A row with TR and our school is refused even if it couldn't count, but only once neither file has
  another mistake.

# Notes

## Open questions about the spec
- **Should a heading such as `Grades` or `Final grade` be read as the grade?** The program says no,
  since the heading matches as the others do. That column is then ignored with no warning, so an F in
  it counts. README.md says to rename it.
- **Should an `equivalent:` or `school:` line under a requirement be refused, as a cap is?** The
  program says no, so that files with those at the end still work. They apply to the whole
  certificate wherever they stand, even if the adviser meant one for a single requirement.

## Rules that must always hold
1. No lawful allocation of the passed courses leaves less to study than the one that's shown.
2. No course counts twice, and of several equivalent courses only one counts at all.
3. A course only counts toward a requirement that accepts it, and never once it has expired, as
   judged on the adviser's date.
4. Transfer credit stays within its cap.
5. The credits remaining are just what the allocation leaves unmet.
6. Every unused course has a reason, and the reason is true.
7. A line that can't be understood is refused by its number, and never skipped or guessed at.
8. A course whose grade earns no credit never counts.
9. The search has no time limit, and the same files and date give the same report, however long it
   takes. The "still searching" lines never change it or the exit code, even if they can't be written.
10. The final credits remaining lie within every range that was printed on the way, ends included.

## Other rules
- A transfer counts whole against the cap, so a 4-credit course can't count with 3 of the cap left.
- Spare credits don't go to a second requirement. A 4-credit course in a 3-credit one loses a credit.
- A code means the same course at every school, so of two rows with one code, only one counts.
- Codes and schools are free text, with no catalog.
- A course counts on the day that its time runs out. With a limit of 5 years, a course from
  2022-01-06 counts on 2027-01-06, and has expired on 2027-01-07.
- A course that's dated after the adviser's date doesn't count.
- If a time limit ends in a month that's too short for the day, it ends on that month's last day.
- A course that's too old for one requirement can still fill another.
- Of several best allocations, the same files always give the same one, and no requirement in it has
  a course that it could spare. There's no preference for home courses or recent ones.
- An unused course is given each requirement that it has expired for, and then one reason for the
  rest, which is the first that applies of: no credits, an equivalent counts, already met, the cap.
  One that's dated after the adviser's date is only told that. Any other whose grade earns no credit
  is only told its grade.
- Two requirements can't have the same name.
- Characters that can't be seen, such as a zero-width space, are ignored when names are compared.
  Curly quotes match straight ones, and a dash or a minus sign matches a hyphen.
- A line ends with LF or CR LF. Any other line break in the rules is refused, and so is one inside
  a course's code or school in the transcript, or in its header unless it's a quoted LF or CR LF.
- A transcript's other columns may have notes of several lines. But one with a date in it and a whole
  row's commas is refused, since stray quotes may have made it out of other rows.
- Codes that look alike aren't pointed out if the student took both, or if the requirement or the
  `equivalent:` line covers both. Names that look alike don't change the exit code.

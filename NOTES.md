# Notes

## Open questions about the spec
- **May part of a course transfer?** The program says no, which never promises a student more than a
  registrar would grant. A transfer course that counts uses all of its credits from the cap, even if
  its requirement needs fewer. So a 4-credit course can't count with 3 credits of the cap left.
- **May a course's spare credits go to a second requirement?** The program says no, since no course
  counts twice. A 4-credit course in a 3-credit requirement loses a credit.
- **Does a code mean the same course at every school?** The program says yes. If another school uses
  a code for something else, the adviser has to give that course another code in the transcript.
- **Does a course count on the day that its time runs out?** The program says yes. With a limit of 5
  years, a course from 2022-01-06 counts on 2027-01-06, and has expired on 2027-01-07.
- **Should the rules say more about which names are real?** Codes and schools are free text. The
  program refuses what looks like a comment or a missing comma, and points out names that look
  alike, though it still counts them as different. A typo (`ACT 101`), an abbreviation (`RC`) or a
  range (`MATH 100-199`) matches nothing, with no warning. On an `equivalent:` line, a typo can let
  both courses count. A catalog of real codes and schools would close that.
- **Should a long search stop early?** The program says no, since the spec asks for the fewest
  credits. So a rare transcript of ordinary size keeps the adviser waiting for minutes, with no sign
  of progress. It could stop at a time limit, and show its best so far, marked as perhaps not the best.
- **Should a failed course be refused?** The program ignores a grade column, so a row with an F or a
  W counts in full, and the student is told that she has less to study than she does. README.md says
  to leave such rows out. To do more, the program would have to be told which grades pass.
- **May a requirement have its own transfer cap?** The program says no. If the only `transfer cap:`
  line is indented under a requirement, it still applies to the whole certificate.

## Rules that must always hold
1. No lawful allocation leaves the student less to study than the one that's shown.
2. No course counts twice, and of several equivalent courses only one counts at all.
3. A course only counts toward a requirement that accepts it, and never once it has expired, as
   judged on the adviser's date.
4. Transfer credit stays within its cap.
5. The credits remaining are just what the allocation leaves unmet.
6. Every unused course has a reason, and the reason is true.
7. A line that can't be understood is refused by its number, and never skipped or guessed at.

## Other rules
- Two rows with the same code are the same course, so only one of them counts.
- A course that's dated after the adviser's date doesn't count.
- If a time limit ends in a month that's too short for the day, it ends on that month's last day.
- A course that's too old for one requirement can still fill another.
- Of several best allocations, the same files always give the same one, and no requirement in it has
  a course that it could spare. There's no preference for home courses or recent ones.
- An unused course is given each requirement that it has expired for, and then one reason for the
  rest, which is the first that applies of: no credits, an equivalent counts, already met, the cap.
  One that's dated after the adviser's date is only told that.
- Two requirements can't have the same name.
- Characters that can't be seen, such as a zero-width space, are ignored when names are compared.
  Curly quotes match straight ones, and a dash or a minus sign matches a hyphen.
- A line ends with LF or CR LF. Any other line break in the rules is refused, and so is one inside
  a course's code or school in the transcript, or in its header unless it's a quoted LF or CR LF.
- A transcript's other columns may have notes of several lines. But one with a date in it and a whole
  row's commas is refused, since stray quotes may have made it out of other rows.
- Codes that look alike aren't pointed out if the student took both, or if the requirement or the
  `equivalent:` line covers both. Names that look alike don't change the exit code.

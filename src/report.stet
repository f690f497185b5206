// Writes a plan out for the adviser.
import printf
import unicode
import ./case { Case }
import ./fields { amount }
import ./grades { Grade }
import ./lookalikes { find_lookalikes }
import ./plan { Plan }
import ./reasons { Reason, why_unused }
import ./specs
import ./transcript { Course }

pub fn render(case: Case, plan: Plan) -> Text {
  proved require specs.is_best(case, plan)

  rules = case.certificate
  required = rules.requirements.sum(requirement => requirement.credits.units)
  var lines: List<Text> = [
    "{rules.title.text} at {rules.school.text}, as of {case.as_of}",
    "Credits remaining: {amount(plan.lacking.sum())} of {amount(required)}",
    "Transfer credits used: {amount(plan.transferred)} of {amount(rules.transfer_cap.units)}",
  ]

  lines.append(lookalike_lines(case))
  rows = course_rows(case)
  for at in 0..rules.requirements.size {
    lines.push("")
    lines.append(requirement_lines(case, plan, at, rows))
  }

  lines.push("")
  lines.append(unused_lines(case, plan, rows))

  // Names come from the files, and mustn't be able to control the terminal.
  lines.map(line => "{printf.replace_control_chars(line)}\n").join("")
}

fn lookalike_lines(case: Case) -> List<Text> {
  pairs = find_lookalikes(case)
    .map(pair => "  '{pair.in_rules}' in the rules, and '{pair.in_courses}' in the courses")
  if pairs.is_empty() { return [] }

  heading: List<Text> = ["", "Check these names. They look alike, but were taken as different:"]
  heading + pairs
}

// One line for each course, with columns that line up across the whole report.
fn course_rows(case: Case) -> List<Text> {
  cells = case.courses.map(course => course_cells(case, course))
  unicode.format_table(cells, [:left, :right]).lines().map(row => "  {row}")
}

fn course_cells(case: Case, course: Course) -> List<Text> {
  note = if case.is_transfer(course) { " (transfer)" } else { "" }
  [
    course.code.text,
    "{amount(course.credits.units)} cr",
    "{course.completed}",
    "{course.school.text}{note}",
  ]
}

fn requirement_lines(case: Case, plan: Plan, at: Size, rows: [Text]) -> List<Text> {
  var lines = List<Text>(), assigned = 0
  for course, place in plan.allocation {
    if place == at {
      lines.push(rows[course])
      assigned += case.courses[course].credits.units
    }
  }

  requirement = case.certificate.requirements[at]
  status = if plan.lacking[at] == 0 { "met" } else { "{amount(plan.lacking[at])} remaining" }
  totals = "needs {amount(requirement.credits.units)}, has {amount(assigned)}"
  lines.insert(0, "{requirement.title.text}: {status} ({totals})")
  lines
}

fn unused_lines(case: Case, plan: Plan, rows: [Text]) -> List<Text> {
  proved require specs.is_best(case, plan)

  if not plan.allocation.any(place => place is none) { return ["Unused courses: none"] }

  var lines: List<Text> = ["Unused courses:"]
  for at, course in case.courses {
    if plan.allocation[at] is not none { continue }
    lines.push(rows[at])
    for reason in why_unused(case, plan, at) {
      lines.push("    {sentence(case, plan, course, reason)}")
    }
  }

  lines
}

fn sentence(case: Case, plan: Plan, course: Course, reason: Reason) -> Text {
  requirements = case.certificate.requirements
  match reason {
    :not_yet_completed => "Not yet completed on {case.as_of}."
    :not_passed => "Its grade, {course.grade.text}, earns no credit."
    :below_transfer_grade(letter) => below_minimum(course.grade, letter, "transfer")
    :not_accepted => "No requirement accepts it."
    :excluded(at) => "Excluded from {requirements[at].title.text}."
    :expired(at, last_day) => "Expired for {requirements[at].title.text} after {last_day}."
    :below_minimum(at, letter) => below_minimum(course.grade, letter, requirements[at].title.text)
    :no_credits => "It carries no credits."
    :equivalent_counts(at) => {
      other = case.courses[at]
      relation = if other.code.key == course.code.key { "The same course" } else { "An equivalent" }
      "{relation} counts instead: {other.code.text} of {other.completed}."
    }
    :already_met(met) => {
      "Not needed. Already met: {met.map(at => requirements[at].title.text).join("; ")}."
    }
    :over_cap => {
      total = amount(plan.transferred + course.credits.units)
      cap = amount(case.certificate.transfer_cap.units)
      "It would bring transfer credits to {total}, over the cap of {cap}."
    }
  }
}

fn below_minimum(grade: Grade, minimum: Grade, purpose: Str) -> Text {
  ending = "meet the minimum of {minimum.text} for {purpose}."
  if grade == :blank { return "It has no grade to {ending}" }
  "Its grade, {grade.text}, doesn't {ending}"
}

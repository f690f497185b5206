// Applies a certificate's rules to a student's courses, on the adviser's date.
import time { Date }
import ./allocation { Allocation, Candidate, Problem }
import ./certificate { Certificate, Requirement }
import ./search
import ./transcript { Course }

pub data Case { courses: List<Course>, certificate: Certificate, as_of: Date }

// Amounts are in hundredths of a credit.
pub data Plan {
  allocation: Allocation,
  lacking: List<Size>,  // This is what's left to study, for each requirement.
  transferred: Int,
}

pub fn best_plan(case: Case) -> Plan {
  needs = case.certificate.requirements.map(requirement => Size(requirement.credits.units))
  candidates = case.candidates()
  problem = Problem.new(candidates, needs, case.certificate.transfer_cap.units)
  allocation = search.best_allocation(candidates, problem)
  var lacking = copy needs, transferred = 0
  for at, course in case.courses {
    requirement = allocation[at] else continue
    lacking[requirement] = max(lacking[requirement] - course.credits.units, 0)
    if case.is_transfer(course) { transferred += course.credits.units }
  }

  Plan { allocation, lacking, transferred }
}

pub fn Case.is_transfer(self, course: Course) -> Bool {
  course.school.key != @certificate.school.key
}

pub fn Case.identity(self, course: Course) -> Text {
  @certificate.equivalents.identity(course.code)
}

pub fn Case.accepts(self, requirement: Requirement, course: Course) -> Bool {
  requirement.accepted.has(@identity(course))
}

// If the course is too old for the requirement, returns the last day on which it counted.
pub fn Case.expiry(self, requirement: Requirement, course: Course) -> Date? {
  // A last day past the year 9999 is none, and is later than any date that the adviser can give.
  last_day = try course.completed.plus_months(try requirement.max_age_months)
  if last_day < @as_of { last_day } else { none }
}

fn Case.can_fill(self, requirement: Requirement, course: Course) -> Bool {
  course.completed <= @as_of
    and @accepts(requirement, course)
    and @expiry(requirement, course) is none
}

fn Case.candidates(self) -> List<Candidate> {
  var candidates = List<Candidate>(), groups = Map<Text, Size>()
  for at, course in @courses {
    candidates.push(Candidate {
      credits: course.credits.units,
      is_transfer: @is_transfer(course),
      group: groups.get_or_insert(@identity(course), at),
      fits: @certificate.requirements.map(requirement => @can_fill(requirement, course)),
    })
  }

  candidates
}

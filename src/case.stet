// A student's courses, a certificate and the adviser's date, and the code that applies the rules to
// one course. Its claims hold it to the definitions in specs.stet.
import time { Date }
import ./certificate { Certificate, Requirement }
import ./grades { Grade }
import ./specs
import ./transcript { Course, has_own_transfer }

pub type Case {
  pub readonly courses: List<Course>,
  pub readonly certificate: Certificate,
  pub readonly as_of: Date,
}
  // A row that the registrar marked as a transfer is held to the cap and the transfer grade.
  claim not has_own_transfer(@courses, @certificate.school)

pub fn Case.new(take courses: List<Course>, take certificate: Certificate, as_of: Date) -> Case {
  proved require not has_own_transfer(courses, certificate.school)

  Case { courses, certificate, as_of }
}

pub fn Case.is_transfer(self, course: Course) -> Bool {
  claim result == specs.is_transfer(self, course)

  course.school.key != @certificate.school.key
}

pub fn Case.identity(self, course: Course) -> Text {
  @certificate.equivalents.identity(course.code.key)
}

pub fn Case.lists(self, requirement: Requirement, course: Course) -> Bool {
  proved require requirement.agrees_with(@certificate.equivalents)
  claim result == specs.lists(self, requirement, course)

  requirement.courses.has(@certificate.equivalents, course.code.key)
}

pub fn Case.excepts(self, requirement: Requirement, course: Course) -> Bool {
  proved require requirement.agrees_with(@certificate.equivalents)
  claim result == specs.excepts(self, requirement, course)

  requirement.exceptions.has(@certificate.equivalents, course.code.key)
}

// If the course is too old for the requirement, returns the last day on which it counted.
pub fn Case.expiry(self, requirement: Requirement, course: Course) -> Date? {
  claim (result is not none) == specs.has_expired(course, requirement, @as_of)
  claim if result is some(last_day) {
    every day: Date {
      specs.has_expired(course, requirement, day) == (day > last_day)
    }
  }

  // A last day past the year 9999 is none, and is later than any date that the adviser can give.
  last_day = try course.completed.plus_months(try requirement.max_age_months)
  if last_day < @as_of { last_day } else { none }
}

// If the course is a transfer that misses the transfer grade, returns that grade's letter.
pub fn Case.missed_transfer_grade(self, course: Course) -> Grade? {
  if @is_transfer(course) { course.grade.missed(@certificate.transfer_grade) } else { none }
}

pub fn Case.can_fill(self, requirement: Requirement, course: Course) -> Bool {
  proved require requirement.agrees_with(@certificate.equivalents)
  claim result == specs.can_fill(self, requirement, course)

  course.completed <= @as_of
    and course.grade.earns_credit
    and @lists(requirement, course)
    and not @excepts(requirement, course)
    and @expiry(requirement, course) is none
    and course.grade.missed(requirement.minimum_grade) is none
    and @missed_transfer_grade(course) is none
}

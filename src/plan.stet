// Applies a certificate's rules to a student's courses, on the adviser's date.
part proofs/plan

import time { Date }
import ./allocation { Allocation, Candidate, Problem, assigned, is_in, is_used }
import ./certificate { Certificate, Requirement }
import ./equivalents { are_equivalent, on_one_line, share_a_line }
import ./preference { prefer_home }
import ./search { Progress }
import ./transcript { Course, has_own_transfer }
import ./grades { Grade }

pub type Case {
  pub readonly courses: List<Course>,
  pub readonly certificate: Certificate,
  pub readonly as_of: Date,
}
  // A row that the registrar marked as a transfer is held to the cap and the transfer grade.
  claim not has_own_transfer(@courses, @certificate.school)

pub fn Case.new(take courses: List<Course>, take certificate: Certificate, as_of: Date) -> Case {
  proved require not has_own_transfer(courses, certificate.school)

  Case { courses, certificate, as_of }
}

// Amounts are in hundredths of a credit.
pub data Plan {
  allocation: Allocation,
  lacking: List<Size>,  // This is what's left to study, for each requirement.
  transferred: Int,
}

// The certificate's rules, as the claims state them. The program doesn't run these, and they call
// none of its functions, except to ask whether a code fits a pattern.
pub spec fn Case.is_lawful(self, allocation: [Int?]) -> Bool {
  allocation.size == @courses.size
    and every at, place in allocation {
      if place is some(requirement) {
        0 <= requirement < @certificate.requirements.size
          and @may_count(@certificate.requirements[requirement], @courses[at])
      }
    }
    and every a in 0..@courses.size {
      every b in 0..@courses.size {
        if a != b and is_used(allocation, a) and is_used(allocation, b) {
          not @are_alike(@courses[a], @courses[b])
        }
      }
    }
    and @transfer_total(allocation) <= @certificate.transfer_cap.units
}

// Whether two courses have the same code, or equivalent ones.
pub spec fn Case.are_alike(self, a: Course, b: Course) -> Bool {
  are_equivalent(@certificate.equivalents.lines, a.code.key, b.code.key)
}

// Whether the requirement's `courses:` lines cover the course.
pub spec fn Case.is_listed(self, requirement: Requirement, course: Course) -> Bool {
  requirement.courses.covers(@certificate.equivalents.lines, course.code.key)
}

// Whether its `except:` lines do.
pub spec fn Case.is_excepted(self, requirement: Requirement, course: Course) -> Bool {
  requirement.exceptions.covers(@certificate.equivalents.lines, course.code.key)
}

pub spec fn Case.may_count(self, requirement: Requirement, course: Course) -> Bool {
  @is_listed(requirement, course)
    and not @is_excepted(requirement, course)
    and course.completed <= @as_of
    and not earns_no_credit(course)
    and not has_expired(course, requirement, @as_of)
    and course.grade.meets(requirement.minimum_grade)
    and not @misses_transfer_grade(course)
}

pub spec fn Case.misses_transfer_grade(self, course: Course) -> Bool {
  course.school.key != @certificate.school.key
    and not course.grade.meets(@certificate.transfer_grade)
}

pub spec fn earns_no_credit(course: Course) -> Bool {
  course.grade is :f | :w | :wf | :wp | :i | :ip | :np | :nc | :u | :au
}

pub spec fn has_expired(course: Course, requirement: Requirement, day: Date) -> Bool {
  limit = requirement.max_age_months else return false
  months = (day.year - course.completed.year) * 12 + day.month - course.completed.month
  months > limit or (months == limit and day.day > course.completed.day)
}

pub spec fn Case.transfer_total(self, allocation: [Int?]) -> Int {
  range_list(0, @courses.size)
    .sum(at => if is_used(allocation, at) and @courses[at].school.key != @certificate.school.key {
      @courses[at].credits.units
    } else {
      0
    })
}

pub spec fn Case.earned(self, allocation: [Int?], requirement: Int) -> Int {
  range_list(0, @courses.size)
    .sum(at => if is_in(allocation, at, requirement) { @courses[at].credits.units } else { 0 })
}

pub spec fn Case.unmet(self, allocation: [Int?], at: Int) -> Int {
  requirement = @certificate.requirements.get(at) else return 0
  max(requirement.credits.units - @earned(allocation, at), 0)
}

pub spec fn Case.remaining(self, allocation: [Int?]) -> Int {
  range_list(0, @certificate.requirements.size).sum(at => @unmet(allocation, at))
}

// Whether the rival leaves out a transfer that the allocation counts, and otherwise differs only in
// that transfer's requirement, which may lose other courses too, and gain unused ones of ours.
pub spec fn Case.replaces(self, allocation: [Int?], rival: [Int?], transfer: Int) -> Bool {
  allocation.size == @courses.size
    and rival.size == @courses.size
    and is_used(allocation, transfer)
    and not is_used(rival, transfer)
    and @courses[transfer].school.key != @certificate.school.key
    and every at, course in @courses {
      rival[at] == allocation[at]
        or (allocation[at] == allocation[transfer] and rival[at] is none)
        or (allocation[at] is none
          and rival[at] == allocation[transfer]
          and course.school.key == @certificate.school.key)
    }
}

// What `best_plan` claims of its result, for the code that relies on it.
pub spec fn Case.is_best(self, plan: Plan) -> Bool {
  @is_lawful(plan.allocation)
    and plan.transferred == @transfer_total(plan.allocation)
    and plan.lacking.size == @certificate.requirements.size
    and (every at, lacking in plan.lacking { lacking == @unmet(plan.allocation, at) })
    and every rival: Allocation {
      if @is_lawful(rival) { plan.lacking.sum() <= @remaining(rival) }
    }
}

pub fn best_plan(case: Case) -> Plan {
  claim case.is_lawful(result.allocation)

  // The student is never given credit for a course that she didn't pass.
  claim every at, course in case.courses {
    if earns_no_credit(course) { not is_used(result.allocation, at) }
  }

  // A course that the adviser excepted by its own code never counts there, whatever else covers it.
  claim every at, course in case.courses {
    every place, requirement in case.certificate.requirements {
      if is_in(result.allocation, at, place) {
        every code in requirement.exceptions.codes { code.key != course.code.key }
      }
    }
  }

  // A course with no grade never slips past a minimum.
  claim every at, course in case.courses {
    every place, requirement in case.certificate.requirements {
      if is_in(result.allocation, at, place) and course.grade == :blank {
        requirement.minimum_grade is none
          and (case.certificate.transfer_grade is none
            or course.school.key == case.certificate.school.key)
      }
    }
  }

  // However equivalence is defined, two courses with one code, or on one line, never both count.
  claim every a, first in case.courses {
    every b, second in case.courses {
      if a != b and is_used(result.allocation, a) and is_used(result.allocation, b) {
        first.code.key != second.code.key
          and not share_a_line(case.certificate.equivalents.lines, first.code.key, second.code.key)
      }
    }
  } by {
    on_one_line(case.certificate.equivalents.lines, first.code.key, second.code.key)
  }

  // The totals are what the allocation comes to.
  claim result.transferred == case.transfer_total(result.allocation)
  claim result.lacking.size == case.certificate.requirements.size
  claim every at, lacking in result.lacking { lacking == case.unmet(result.allocation, at) }

  // The student is never told to study more than some lawful allocation would leave.
  claim every rival: Allocation {
    if case.is_lawful(rival) { result.lacking.sum() <= case.remaining(rival) }
  }

  // The adviser is never given a range that the final credits remaining fall outside.
  claim every Progress.narrow(low, high) returned _ { low <= result.lacking.sum() <= high }

  // No course is spent, or uses up the cap, for nothing.
  claim every at, course in case.courses {
    every place, requirement in case.certificate.requirements {
      if is_in(result.allocation, at, place) {
        course.credits > 0
          and case.earned(result.allocation, place) - course.credits.units
            < requirement.credits.units
      }
    }
  }

  // A transfer only counts if every lawful way to replace it with ours would leave more to study.
  claim every at in 0..case.courses.size {
    every rival: Allocation {
      if case.replaces(result.allocation, rival, at) and case.is_lawful(rival) {
        case.remaining(rival) > case.remaining(result.allocation)
      }
    }
  }

  // The adviser never has to swap a transfer by hand for an unused course of ours that's as large.
  // If its requirement accepts such a course, some third course counts in that one's place.
  claim every theirs, transfer in case.courses {
    every ours, course in case.courses {
      every place, requirement in case.certificate.requirements {
        if is_in(result.allocation, theirs, place)
            and transfer.school.key != case.certificate.school.key
            and not is_used(result.allocation, ours)
            and course.school.key == case.certificate.school.key
            and case.may_count(requirement, course)
            and course.credits >= transfer.credits {
          any at, other in case.courses {
            at != theirs and is_used(result.allocation, at) and case.are_alike(other, course)
          }
        }
      }
    }
  }

  needs = case.certificate.requirements.map(requirement => Size(requirement.credits.units))
  candidates = case.candidates()
  problem = Problem.new(candidates, needs, case.certificate.transfer_cap.units)
  allocation = prefer_home(candidates, problem, search.best_allocation(candidates, problem))
  lacking =
    List<Size>.filled_by(needs.size, at => max(needs[at] - assigned(candidates, allocation, at), 0))
  proof same_rules(case, candidates, problem, allocation)
  prove lacking.sum() == problem.remaining(candidates, allocation)
  prove every rival: Allocation {
    if case.is_lawful(rival) { lacking.sum() <= case.remaining(rival) }
  } by {
    same_rules(case, candidates, problem, rival)
  }

  prove every at in 0..case.courses.size {
    every rival: Allocation {
      if case.replaces(allocation, rival, at) and case.is_lawful(rival) {
        case.remaining(rival) > case.remaining(allocation)
      }
    }
  } by {
    same_rules(case, candidates, problem, rival)
    prove preference.is_swap(candidates, allocation, rival, at)
  }

  proof preference.no_even_swap(candidates, problem, allocation)
  Plan { allocation, lacking, transferred: case.transferred(allocation) }
}

fn Case.transferred(self, allocation: [Int?]) -> Int {
  claim result == @transfer_total(allocation)

  var total = 0
  for at, course in @courses {
    if allocation[at] is not none and @is_transfer(course) { total += course.credits.units }
  }

  total
}

pub fn Case.is_transfer(self, course: Course) -> Bool {
  course.school.key != @certificate.school.key
}

pub fn Case.identity(self, course: Course) -> Text {
  @certificate.equivalents.identity(course.code.key)
}

pub fn Case.lists(self, requirement: Requirement, course: Course) -> Bool {
  proved require requirement.agrees_with(@certificate.equivalents)
  claim result == @is_listed(requirement, course)

  requirement.courses.has(@certificate.equivalents, course.code.key)
}

pub fn Case.excepts(self, requirement: Requirement, course: Course) -> Bool {
  proved require requirement.agrees_with(@certificate.equivalents)
  claim result == @is_excepted(requirement, course)

  requirement.exceptions.has(@certificate.equivalents, course.code.key)
}

// If the course is too old for the requirement, returns the last day on which it counted.
pub fn Case.expiry(self, requirement: Requirement, course: Course) -> Date? {
  claim (result is not none) == has_expired(course, requirement, @as_of)
  claim if result is some(last_day) {
    every day: Date { has_expired(course, requirement, day) == (day > last_day) }
  }

  // A last day past the year 9999 is none, and is later than any date that the adviser can give.
  last_day = try course.completed.plus_months(try requirement.max_age_months)
  if last_day < @as_of { last_day } else { none }
}

// If the course is a transfer that misses the transfer grade, returns that grade's letter.
pub fn Case.missed_transfer_grade(self, course: Course) -> Grade? {
  if @is_transfer(course) { course.grade.missed(@certificate.transfer_grade) } else { none }
}

fn Case.can_fill(self, requirement: Requirement, course: Course) -> Bool {
  proved require requirement.agrees_with(@certificate.equivalents)
  claim result == @may_count(requirement, course)

  course.completed <= @as_of
    and course.grade.earns_credit
    and @lists(requirement, course)
    and not @excepts(requirement, course)
    and @expiry(requirement, course) is none
    and course.grade.missed(requirement.minimum_grade) is none
    and @missed_transfer_grade(course) is none
}

fn Case.candidates(self) -> List<Candidate> {
  claim result.size == @courses.size, are_candidates(self, result)

  var candidates = List<Candidate>(), groups = Map<Text, Size>()
  for at, course in @courses {
    invariant candidates.size == at, are_candidates(self, candidates)
    invariant every key, first in groups { first < at and @identity(@courses[first]) == key }
    invariant every done in 0..at {
      groups.get(@identity(@courses[done])) == candidates[done].group
    }

    candidates.push(Candidate {
      credits: course.credits.units,
      is_transfer: @is_transfer(course),
      group: groups.get_or_insert(@identity(course), at),
      fits: @certificate.requirements.map(requirement => @can_fill(requirement, course)),
    })
  }

  candidates
}

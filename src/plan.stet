// Finds the best plan for a case, by restating it in plain numbers for the search.
part proofs/plan

import ./allocation { Allocation, Candidate, Problem, assigned, is_in, is_used }
import ./case { Case }
import ./equivalents { on_one_line, share_a_line }
import ./preference { prefer_home }
import ./search { Progress }
import ./specs

// Amounts are in hundredths of a credit.
pub data Plan {
  allocation: Allocation,
  lacking: List<Size>,  // This is what's left to study, for each requirement.
  transferred: Int,
}

pub fn best_plan(case: Case) -> Plan {
  claim specs.is_lawful(case, result.allocation)

  // The totals are what the allocation comes to.
  claim result.transferred == specs.transfer_total(case, result.allocation)
  claim result.lacking.size == case.certificate.requirements.size
  claim every at, lacking in result.lacking { lacking == specs.unmet(case, result.allocation, at) }

  // The student is never told to study more than some lawful allocation would leave.
  claim every rival: Allocation {
    if specs.is_lawful(case, rival) { result.lacking.sum() <= specs.remaining(case, rival) }
  }

  // The adviser is never given a range that the final credits remaining fall outside.
  claim every Progress.narrow(low, high) returned _ { low <= result.lacking.sum() <= high }

  // No course is spent, or uses up the cap, for nothing.
  claim every at, course in case.courses {
    every place, requirement in case.certificate.requirements {
      if is_in(result.allocation, at, place) {
        course.credits > 0
          and specs.earned(case, result.allocation, place) - course.credits.units
            < requirement.credits.units
      }
    }
  }

  // A transfer only counts if every lawful way to replace it with ours would leave more to study.
  claim every at in 0..case.courses.size {
    every rival: Allocation {
      if specs.replaces(case, result.allocation, rival, at) and specs.is_lawful(case, rival) {
        specs.remaining(case, rival) > specs.remaining(case, result.allocation)
      }
    }
  }

  // The last five claims check the definitions in specs.stet. Each follows from those above, but
  // only while the definitions mean what they should, so keep them though they look redundant.

  // The student is never given credit for a course that she didn't pass.
  claim every at, course in case.courses {
    if specs.earns_no_credit(course) { not is_used(result.allocation, at) }
  }

  // A course that the adviser excepted by its own code never counts there, whatever else covers it.
  claim every at, course in case.courses {
    every place, requirement in case.certificate.requirements {
      if is_in(result.allocation, at, place) {
        every code in requirement.exceptions.codes { code.key != course.code.key }
      }
    }
  }

  // A course with no grade never slips past a minimum.
  claim every at, course in case.courses {
    every place, requirement in case.certificate.requirements {
      if is_in(result.allocation, at, place) and course.grade == :blank {
        requirement.minimum_grade is none
          and (case.certificate.transfer_grade is none or not specs.is_transfer(case, course))
      }
    }
  }

  // However equivalence is defined, two courses with one code, or on one line, never both count.
  claim every a, first in case.courses {
    every b, second in case.courses {
      if a != b and is_used(result.allocation, a) and is_used(result.allocation, b) {
        first.code.key != second.code.key
          and not share_a_line(case.certificate.equivalents.lines, first.code.key, second.code.key)
      }
    }
  } by {
    on_one_line(case.certificate.equivalents.lines, first.code.key, second.code.key)
  }

  // The adviser never has to swap a transfer by hand for an unused course of ours that's as large.
  // If its requirement accepts such a course, some third course counts in that one's place.
  claim every theirs, transfer in case.courses {
    every ours, course in case.courses {
      every place, requirement in case.certificate.requirements {
        if is_in(result.allocation, theirs, place)
            and specs.is_transfer(case, transfer)
            and not is_used(result.allocation, ours)
            and not specs.is_transfer(case, course)
            and specs.can_fill(case, requirement, course)
            and course.credits >= transfer.credits {
          any at, other in case.courses {
            at != theirs and is_used(result.allocation, at) and specs.are_alike(case, other, course)
          }
        }
      }
    }
  }

  needs = case.certificate.requirements.map(requirement => Size(requirement.credits.units))
  candidates = candidates_in(case)
  problem = Problem.new(candidates, needs, case.certificate.transfer_cap.units)
  allocation = prefer_home(candidates, problem, search.best_allocation(candidates, problem))
  lacking =
    List<Size>.filled_by(needs.size, at => max(needs[at] - assigned(candidates, allocation, at), 0))
  proof same_rules(case, candidates, problem, allocation)
  prove lacking.sum() == problem.remaining(candidates, allocation)
  prove every rival: Allocation {
    if specs.is_lawful(case, rival) { lacking.sum() <= specs.remaining(case, rival) }
  } by {
    same_rules(case, candidates, problem, rival)
  }

  prove every at in 0..case.courses.size {
    every rival: Allocation {
      if specs.replaces(case, allocation, rival, at) and specs.is_lawful(case, rival) {
        specs.remaining(case, rival) > specs.remaining(case, allocation)
      }
    }
  } by {
    same_rules(case, candidates, problem, rival)
    prove preference.is_swap(candidates, allocation, rival, at)
  }

  proof preference.no_even_swap(candidates, problem, allocation)
  Plan { allocation, lacking, transferred: transferred(case, allocation) }
}

fn transferred(case: Case, allocation: [Int?]) -> Int {
  claim result == specs.transfer_total(case, allocation)

  var total = 0
  for at, course in case.courses {
    if allocation[at] is not none and case.is_transfer(course) { total += course.credits.units }
  }

  total
}

fn candidates_in(case: Case) -> List<Candidate> {
  claim result.size == case.courses.size, are_candidates(case, result)

  var candidates = List<Candidate>(), groups = Map<Text, Size>()
  for at, course in case.courses {
    invariant candidates.size == at, are_candidates(case, candidates)
    invariant every key, first in groups {
      first < at and case.identity(case.courses[first]) == key
    }

    invariant every done in 0..at {
      groups.get(case.identity(case.courses[done])) == candidates[done].group
    }

    candidates.push(Candidate {
      credits: course.credits.units,
      is_transfer: case.is_transfer(course),
      group: groups.get_or_insert(case.identity(course), at),
      fits: case.certificate.requirements.map(requirement => case.can_fill(requirement, course)),
    })
  }

  candidates
}

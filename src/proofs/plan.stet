part of plan

// Whether these stand for the case's first courses.
spec fn are_candidates(case: Case, candidates: [Candidate]) -> Bool {
  requirements = case.certificate.requirements
  candidates.size <= case.courses.size
    and every at, candidate in candidates {
      candidate.credits == case.courses[at].credits.units
        and candidate.is_transfer == specs.is_transfer(case, case.courses[at])
        and candidate.group <= at
        and candidate.fits.size == requirements.size
        and every place, fits in candidate.fits {
          fits == specs.can_fill(case, requirements[place], case.courses[at])
        }
    }
    and every a in 0..candidates.size {
      every b in 0..candidates.size {
        (candidates[a].group == candidates[b].group)
          == specs.are_alike(case, case.courses[a], case.courses[b])
      }
    }
}

// The problem in numbers allows the same allocations as the certificate, and scores them the same.
proof fn same_rules(case: Case, candidates: [Candidate], problem: Problem, places: [Int?]) {
  require candidates.size == case.courses.size, are_candidates(case, candidates)
  require problem.is_about(candidates), every is_open in problem.is_open { is_open }
  require problem.cap == case.certificate.transfer_cap.units
  require problem.needs.size == case.certificate.requirements.size
  require every at, need in problem.needs {
    need == case.certificate.requirements[at].credits.units
  }

  claim if problem.allows(candidates, places) { specs.is_lawful(case, places) }
  claim if specs.is_lawful(case, places) { problem.allows(candidates, places) }
  claim every at in 0..problem.needs.size {
    allocation.credits_in(candidates, places, at) == specs.earned(case, places, at)
  }

  claim problem.remaining(candidates, places) == specs.remaining(case, places)
}

// `best_plan` can't claim this itself, since the program's provider of Progress takes a lock. But
// no provider can change what the search does, so it ends with any whose `narrow` returns.
pub fn the_search_ends(case: Case) -> Plan {
  claim terminates

  with Progress = Unwatched {} { best_plan(case) }
}

type Unwatched {}

Unwatched is Progress {
  fn narrow(self, _low: Int, _high: Int) {}
}

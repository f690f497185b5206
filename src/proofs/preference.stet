part of preference

// Whether `after` leaves out the transfer, and otherwise differs only in that the transfer's
// requirement may lose courses, and gain unused home courses.
pub spec fn is_swap(courses: [Candidate], before: [Int?], after: [Int?], transfer: Int) -> Bool {
  before.size == courses.size
    and after.size == courses.size
    and is_used(before, transfer)
    and not is_used(after, transfer)
    and every at, course in courses {
      after[at] == before[at]
        or (before[at] == before[transfer] and after[at] is none)
        or (before[at] is none and after[at] == before[transfer] and not course.is_transfer)
    }
}

// Whether every swap for the course would leave more to study, if it's a transfer that counts.
pub spec fn has_no_replacement(
  courses: [Candidate],
  problem: Problem,
  allocation: [Int?],
  at: Int,
) -> Bool {
  course = courses.get(at) else return true
  every rival: Allocation {
    if course.is_transfer
        and problem.allows(courses, rival)
        and is_swap(courses, allocation, rival, at) {
      problem.remaining(courses, rival) > problem.remaining(courses, allocation)
    }
  }
}

spec fn transfer_count(courses: [Candidate], allocation: [Int?]) -> Int {
  range_list(0, courses.size)
    .sum(at => if is_used(allocation, at) and courses[at].is_transfer { 1 } else { 0 })
}

spec fn has_one_per_group(courses: [Candidate], allocation: [Int?]) -> Bool {
  every a in 0..courses.size {
    every b in 0..courses.size {
      if a != b and is_used(allocation, a) and is_used(allocation, b) {
        courses[a].group != courses[b].group
      }
    }
  }
}

// Whether `counted` gives each group's course that counts, and none for the other groups.
spec fn are_counted(courses: [Candidate], allocation: [Int?], counted: [Size?]) -> Bool {
  counted.size == courses.size
    and (every group, entry in counted {
      if entry is some(at) {
        at < courses.size and is_used(allocation, at) and courses[at].group == group
      }
    })
    and every at, course in courses {
      if is_used(allocation, at) { course.group < counted.size and counted[course.group] == at }
    }
}

// A swap counts fewer transfers, and what it leaves to study depends on its one requirement.
proof fn swap_totals(
  courses: [Candidate],
  problem: Problem,
  before: [Int?],
  after: [Int?],
  transfer: Size,
  requirement: Size,
) {
  require is_swap(courses, before, after, transfer), courses[transfer].is_transfer
  require is_in(before, transfer, requirement), requirement < problem.needs.size
  claim transfer_count(courses, after) < transfer_count(courses, before)
  claim (problem.remaining(courses, after) <= problem.remaining(courses, before))
    == (credits_in(courses, after, requirement)
      >= min(credits_in(courses, before, requirement), problem.needs[requirement]))

  spec without = before.with_item_at(transfer, none)
  sum_differs_at(
    range_list(0, courses.size),
    transfer,
    at => if is_used(before, at) and courses[at].is_transfer { 1 } else { 0 },
    at => if is_used(without, at) and courses[at].is_transfer { 1 } else { 0 },
  )

  // The other requirements keep their credits.
  prove every other in 0..problem.needs.size {
    other == requirement or credits_in(courses, after, other) == credits_in(courses, before, other)
  }

  sum_differs_at(
    range_list(0, problem.needs.size),
    requirement,
    at => max(problem.needs[at] - credits_in(courses, after, at), 0),
    at => max(problem.needs[at] - credits_in(courses, before, at), 0),
  )
}

// If each course that `less` puts in the requirement is matched there by one of its group in `more`
// that's as large, then `more` has as many credits there. This takes away one such pair at a time.
proof fn outweighs(
  courses: [Candidate],
  less: [Int?],
  more: [Int?],
  requirement: Size,
  counted: [Size?],
  end: Int,
) {
  require less.size == courses.size, more.size == courses.size, 0 <= end <= courses.size
  require has_one_per_group(courses, less)
  require every at, course in courses {
    if is_in(less, at, requirement) and course.credits > 0 {
      at < end
        and course.group < counted.size
        and counted[course.group] is some(kept)
        and is_in(more, kept, requirement)
        and courses[kept].group == course.group
        and courses[kept].credits >= course.credits
    }
  }

  claim credits_in(courses, less, requirement) <= credits_in(courses, more, requirement)
  decreases end

  if end > 0 {
    spec last = end - 1
    if is_in(less, last, requirement)
        and courses[last].credits > 0
        and counted[courses[last].group] is some(kept) {
      spec less_rest = less.with_item_at(last, none)
      spec more_rest = more.with_item_at(kept, none)
      one_more(courses, less_rest, less, last, requirement, requirement + 1)
      one_more(courses, more_rest, more, kept, requirement, requirement + 1)
      outweighs(courses, less_rest, more_rest, requirement, counted, last)
    } else {
      outweighs(courses, less, more, requirement, counted, last)
    }
  }
}

// An unused home course that's as large as a transfer would replace it, unless its group is taken.
pub proof fn no_even_swap(courses: [Candidate], problem: Problem, allocation: Allocation) {
  require problem.allows(courses, allocation), every is_open in problem.is_open { is_open }
  require every at in 0..courses.size { has_no_replacement(courses, problem, allocation, at) }
  claim every theirs, transfer in courses {
    every ours, course in courses {
      every place, fits in course.fits {
        if is_in(allocation, theirs, place)
            and transfer.is_transfer
            and not is_used(allocation, ours)
            and not course.is_transfer
            and fits
            and course.credits >= transfer.credits {
          any at, other in courses {
            at != theirs and is_used(allocation, at) and other.group == course.group
          }
        }
      }
    }
  } by {
    spec without = allocation.with_item_at(theirs, none)
    spec swapped = without.with_item_at(ours, place)
    one_more(courses, without, allocation, theirs, place, problem.needs.size)
    one_more(courses, without, swapped, ours, place, problem.needs.size)
    swap_totals(courses, problem, allocation, swapped, theirs, place)

    // The swap would leave no more to study, so it must break a rule.
    prove not problem.allows(courses, swapped)
  }
}

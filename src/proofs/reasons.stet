part of reasons

// If a course would help and the cap had room for it, adding it would beat the best plan.
proof fn only_the_cap_is_left(case: Case, plan: Plan, unused: Size) {
  require case.is_best(plan), unused < case.courses.size, not is_used(plan.allocation, unused)
  require would_help(case, plan, case.courses[unused])
  claim Reason.over_cap.is_true(case, plan, case.courses[unused])

  prove plan.lacking.sum() == case.remaining(plan.allocation)
  prove every place, requirement in case.certificate.requirements {
    if case.may_count(requirement, case.courses[unused]) and plan.lacking[place] > 0 {
      Reason.over_cap.is_true(case, plan, case.courses[unused])
    }
  } by {
    adding_helps(case, plan.allocation, plan.allocation.with_item_at(unused, place), unused, place)
  }
}

proof fn adding_helps(case: Case, less: [Int?], more: [Int?], added: Size, place: Size) {
  require case.is_lawful(less), added < case.courses.size, not is_used(less, added)
  require place < case.certificate.requirements.size, more == less.with_item_at(added, place)

  spec course = case.courses[added]

  require case.may_count(case.certificate.requirements[place], course)
  require course.credits > 0, case.unmet(less, place) > 0
  require every at, other in case.courses {
    if is_used(less, at) { not case.are_alike(other, course) }
  }

  claim case.remaining(more) < case.remaining(less)
  claim case.is_lawful(more)
    or (course.school.key != case.certificate.school.key
      and case.transfer_total(less) + course.credits.units > case.certificate.transfer_cap.units)

  totals_after_adding(case, less, more, added, place)
  sum_differs_at(
    range_list(0, case.certificate.requirements.size),
    place,
    at => case.unmet(more, at),
    at => case.unmet(less, at),
  )
}

proof fn totals_after_adding(case: Case, less: [Int?], more: [Int?], added: Size, place: Size) {
  require less.size == case.courses.size, added < case.courses.size, not is_used(less, added)
  require more == less.with_item_at(added, place)

  spec course = case.courses[added]
  claim case.transfer_total(more)
    == case.transfer_total(less)
      + (if course.school.key != case.certificate.school.key { course.credits.units } else { 0 })
  claim every at in 0..case.certificate.requirements.size {
    case.earned(more, at)
      == case.earned(less, at) + (if at == place { course.credits.units } else { 0 })
  }
}

part of reasons

// If a course would help and the cap had room for it, adding it would beat the best plan.
proof fn only_the_cap_is_left(case: Case, plan: Plan, unused: Size) {
  require specs.is_best(case, plan),
    unused < case.courses.size,
    not is_used(plan.allocation, unused)
  require would_help(case, plan, case.courses[unused])
  claim Reason.over_cap.is_true(case, plan, case.courses[unused])

  prove plan.lacking.sum() == specs.remaining(case, plan.allocation)
  prove every place, requirement in case.certificate.requirements {
    if specs.can_fill(case, requirement, case.courses[unused]) and plan.lacking[place] > 0 {
      Reason.over_cap.is_true(case, plan, case.courses[unused])
    }
  } by {
    adding_helps(case, plan.allocation, plan.allocation.with_item_at(unused, place), unused, place)
  }
}

proof fn adding_helps(case: Case, less: [Int?], more: [Int?], added: Size, place: Size) {
  require specs.is_lawful(case, less), added < case.courses.size, not is_used(less, added)
  require place < case.certificate.requirements.size, more == less.with_item_at(added, place)

  spec course = case.courses[added]

  require specs.can_fill(case, case.certificate.requirements[place], course)
  require course.credits > 0, specs.unmet(case, less, place) > 0
  require every at, other in case.courses {
    if is_used(less, at) { not specs.are_alike(case, other, course) }
  }

  claim specs.remaining(case, more) < specs.remaining(case, less)
  claim specs.is_lawful(case, more)
    or (specs.is_transfer(case, course)
      and specs.transfer_total(case, less) + course.credits.units
        > case.certificate.transfer_cap.units)

  totals_after_adding(case, less, more, added, place)
  sum_differs_at(
    range_list(0, case.certificate.requirements.size),
    place,
    at => specs.unmet(case, more, at),
    at => specs.unmet(case, less, at),
  )
}

proof fn totals_after_adding(case: Case, less: [Int?], more: [Int?], added: Size, place: Size) {
  require less.size == case.courses.size, added < case.courses.size, not is_used(less, added)
  require more == less.with_item_at(added, place)

  spec course = case.courses[added]
  claim specs.transfer_total(case, more)
    == specs.transfer_total(case, less)
      + (if specs.is_transfer(case, course) { course.credits.units } else { 0 })
  claim every at in 0..case.certificate.requirements.size {
    specs.earned(case, more, at)
      == specs.earned(case, less, at) + (if at == place { course.credits.units } else { 0 })
  }
}

// Random problems, and a slow model that solves them from the spec's words. It calls none of the
// program's functions.
import random
import ./allocation { Candidate }

pub data Sample { courses: List<Candidate>, needs: List<Size>, cap: Size }

pub fn home(group: Size, credits: Size, fits: [Bool]) -> Candidate {
  Candidate { credits, is_transfer: false, group, fits: copy fits }
}

pub fn transfer(group: Size, credits: Size, fits: [Bool]) -> Candidate {
  Candidate { ..home(group, credits, fits), is_transfer: true }
}

// Courses of 3 credits that fit the same requirements, and of which none is equivalent to another.
pub fn alike(count: Size, is_transfer: Bool, fits: [Bool]) -> List<Candidate> {
  List.filled_by(count, group => Candidate { credits: 300, is_transfer, group, fits: copy fits })
}

const credit_mixes: List<List<Size>> = [
  [300],
  [300, 400],
  [0, 100, 200, 300, 500],
  [150, 250, 300, 450],
  [200, 267, 300, 333],
]

// The requirements need about as much as the courses offer, which is when choices matter most.
pub fn random_sample(seed: u64, course_count: Size, requirement_count: Size) -> Sample {
  var rng = random.new(seed), courses = List<Candidate>()
  mix = credit_mixes[rng.below(credit_mixes.size)]
  percent_fitting = 25 + 25 * rng.below(4)
  for at in 0..course_count {
    group = if at > 0 and rng.below(5) == 0 { courses[rng.below(at)].group } else { at }
    fits = List.filled_by(requirement_count, _ => rng.below(100) < percent_fitting)
    credits = mix[rng.below(mix.size)]
    courses.push(Candidate { credits, is_transfer: rng.below(5) < 2, group, fits })
  }

  largest_need = 2 + 5 * course_count / max(requirement_count, 1)
  needs = List<Size>.filled_by(requirement_count, _ => 100 * rng.below(largest_need))
  Sample { courses, needs, cap: 100 * rng.below(2 * course_count + 1) }
}

// The credits that an allocation leaves, or none if it breaks a rule.
pub fn Sample.score(self, allocation: [Int?]) -> Int? {
  var lacking = @needs.map(need => Int(need)), transferred = 0, groups = Set<Int>()
  for at, place in allocation {
    requirement = place else continue
    course = @courses[at]
    if not course.fits[requirement] or groups.has(course.group) { return none }
    groups.add(course.group)
    if course.is_transfer { transferred += course.credits }
    lacking[requirement] -= course.credits
  }

  if transferred > @cap { none } else { lacking.sum(credits => max(credits, 0)) }
}

// Tries every allocation that begins with `start`.
pub fn Sample.fewest(self, start: [Int?] = []) -> Int {
  var fewest = @score(start) else return Int.max_value()
  if start.size == @courses.size { return fewest }
  for choice in 0..=@needs.size {
    var longer = copy start
    longer.push(if choice < @needs.size { choice } else { none })
    fewest = min(fewest, @fewest(longer))
  }

  fewest
}

// Gives the same answer for larger samples, by keeping every outcome that the groups so far allow.
pub fn Sample.fewest_by_outcomes(self) -> Int {
  var outcomes = Set.of([(@needs.map(need => Int(need)), 0)])
  for _, equivalents in @courses.group_by(course => course.group) {
    for (lacking, transferred) in outcomes.keys() {
      for course in equivalents {
        total = transferred + if course.is_transfer { course.credits } else { 0 }
        for requirement, fits in course.fits {
          if not fits or total > @cap { continue }
          var less = copy lacking
          less[requirement] = max(less[requirement] - course.credits, 0)
          outcomes.add((less, total))
        }
      }
    }
  }

  outcomes.map(((lacking, _)) => lacking.sum()).min() else panic("placing nothing is an outcome")
}

// Whether some requirement could lose a transfer, gain only unused home courses, and leave no more
// to study. Tries every way of doing that.
pub fn Sample.has_replaceable_transfer(self, allocation: [Int?]) -> Bool {
  remaining = @score(allocation) else panic("the allocation breaks a rule")
  for requirement in 0..@needs.size {
    var rivals: List<List<Int?>> = [copy allocation]
    for at, course in @courses {
      may_come_in = allocation[at] is none and not course.is_transfer and course.fits[requirement]
      if allocation[at] != requirement and not may_come_in { continue }
      var changed = copy rivals
      for edit rival in changed {
        rival[at] = if may_come_in { requirement } else { none }
      }

      rivals.append(changed)
    }

    for rival in rivals {
      if not (@score(rival) is some(left) and left <= remaining) { continue }
      for at, course in @courses {
        if course.is_transfer and rival[at] != allocation[at] { return true }
      }
    }
  }

  false
}

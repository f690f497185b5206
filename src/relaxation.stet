// Advises the search, by solving an easier problem in which a requirement may blend several sets
// of courses. It works in floats, but poor advice can only make the search slower, and never wrong.
import ./allocation { Candidate, Problem }
import ./bound { Prices, lack_price }
import ./simplex { Column, Simplex, Term }

pub data Advice {
  prices: Prices,
  // This is how much of each course goes to each requirement, from 0 to 1.
  shares: List<List<F64>>,
}

// The linear program's rows. Each requirement has one, at its own position, since its sets of
// courses blend to at most one whole. The cap's row does the same for the sets that may transfer.
type Rows {
  limits: List<F64>,
  cap: Size,
  groups: List<Size?>,     // A group is used at most once.
  transfers: List<Size?>,  // A course is used no more than it's transferred.
}

// A column that gives a requirement these courses.
type Filling { requirement: Size, courses: List<Size> }

// The method normally needs only a few steps for each row. This stops it if rounding traps it.
const max_turns_per_row = 200

pub fn advise(courses: [Candidate], problem: Problem) -> Advice {
  rows = Rows.new(courses, problem)
  var program = Simplex.new(rows.limits), quiet_turns = 0, player = 0
  var fillings = List<Filling?>.filled(rows.limits.size, none)

  // The requirements and the cap take turns to offer their best set at the current prices.
  players = problem.needs.size + 1
  for _ in 0..max_turns_per_row * rows.limits.size {
    if quiet_turns == players { break }
    if program.best_slack() is some(slack) and program.offer(slack) is some(slot) {
      fillings[slot] = none
      quiet_turns = 0
      continue
    }

    prices = rows.prices(program)
    quiet_turns += 1
    player = (player + 1) % players
    if player == rows.cap {
      slot = program.offer(rows.transfer_column(courses, problem, prices)) else continue
      fillings[slot] = none
    } else {
      filling = best_filling(courses, problem, prices, player)
      slot = program.offer(rows.filling_column(courses, problem, filling)) else continue
      fillings[slot] = filling
    }

    quiet_turns = 0
  }

  var shares = List.filled(courses.size, List.filled(problem.needs.size, 0.0))
  for slot, held in fillings {
    filling = held else continue
    for course in filling.courses { shares[course][filling.requirement] += program.levels[slot] }
  }

  Advice { prices: rows.prices(program), shares }
}

fn Rows.new(courses: [Candidate], problem: Problem) -> Rows {
  var rows = Rows {
    limits: List.filled(problem.needs.size + 1, 1.0),
    cap: problem.needs.size,
    groups: List.filled(courses.size, none),
    transfers: List.filled(courses.size, none),
  }

  open = problem.open_courses()
  can_exceed_cap = open.sum(at => courses[at].transfer_credits()) > problem.cap
  for at in open {
    group = courses[at].group
    if rows.groups[group] is none { rows.groups[group] = rows.add(1.0) }
    if can_exceed_cap and courses[at].is_transfer { rows.transfers[at] = rows.add(0.0) }
  }

  rows
}

fn Rows.add(edit self, limit: F64) -> Size {
  @limits.push(limit)
  @limits.size - 1
}

fn Rows.prices(self, program: Simplex) -> Prices {
  Prices {
    groups: @groups.map(row => whole_price(program, row)),
    transfers: @transfers.map(row => whole_price(program, row)),
  }
}

// Prices swing widely before they settle. No course is worth more than this, which is 167,772
// credits.
const max_price = lack_price << 24

fn whole_price(program: Simplex, row: Size?) -> Size {
  price = program.prices[row else return 0]
  (price * F64(lack_price)).round().to_int_clamped(0, max_price)
}

fn best_filling(
  courses: [Candidate],
  problem: Problem,
  prices: Prices,
  requirement: Size,
) -> Filling {
  covers = bound.requirement_covers(courses, problem, prices, requirement)
  Filling { requirement, courses: covers.offers_in(bound.cheapest(covers)) }
}

fn Rows.filling_column(self, courses: [Candidate], problem: Problem, filling: Filling) -> Column {
  var terms: List<Term> = [Term { row: filling.requirement, weight: 1.0 }]
  for at in filling.courses {
    if @groups[courses[at].group] is some(row) { terms.push(Term { row, weight: 1.0 }) }
    if @transfers[at] is some(row) { terms.push(Term { row, weight: 1.0 }) }
  }

  credits = filling.courses.sum(at => courses[at].credits)
  Column { gain: F64(min(credits, problem.needs[filling.requirement])), terms }
}

// The dearest set of courses that fits under the cap.
fn Rows.transfer_column(self, courses: [Candidate], problem: Problem, prices: Prices) -> Column {
  covers = bound.excess_covers(courses, problem, prices)
  left_out = covers.offers_in(bound.cheapest_complete(covers))
  var terms: List<Term> = [Term { row: @cap, weight: 1.0 }]
  for at, transfer in @transfers {
    if transfer is some(row) and not left_out.has(at) { terms.push(Term { row, weight: -1.0 }) }
  }

  Column { gain: 0.0, terms }
}

// How plans are joined, and carried from a problem to a larger one.
part of planner

spec fn are_among(some_moves: [Move], moves: [Move]) -> Bool {
  every move in some_moves { moves.has(move) }
}

proof fn fewer_moves(moves: [Move], fewer: [Move]) {
  require are_valid(moves), are_among(fewer, moves)
  claim are_valid(fewer)
  claim every place: Place {
    find(fewer, place) is none or find(fewer, place) == find(moves, place)
  }
}

// A last outcome is some command's.
pub proof fn outcome_has_cause(moves: [Move], places: [Place], setting: Size) {
  claim if last_outcome(moves, places, setting) == :untouched {
    every place in places { outcome(moves, place, setting) == :untouched }
  } else {
    any place in places {
      outcome(moves, place, setting) == last_outcome(moves, places, setting)
    }
  }

  if places.size > 0 { outcome_has_cause(moves, places[..places.size - 1], setting) }
}

proof fn joined_outcome(moves: [Move], first: [Size], second: [Size], setting: Size) {
  claim last_outcome(moves, first + second, setting)
    == if last_outcome(moves, second, setting) == :untouched {
      last_outcome(moves, first, setting)
    } else {
      last_outcome(moves, second, setting)
    }

  if second.size > 0 {
    joined_outcome(moves, first, second[..second.size - 1], setting)
  }
}

proof fn joined_total(moves: [Move], first: [Size], second: [Size]) {
  claim total_of(moves, first + second) == total_of(moves, first).plus(total_of(moves, second))

  if second.size > 0 { joined_total(moves, first, second[..second.size - 1]) }
}

proof fn same_outcome(moves: [Move], others: [Move], places: [Place], setting: Size) {
  require every place in places {
    outcome(moves, place, setting) == outcome(others, place, setting)
  }

  claim last_outcome(moves, places, setting) == last_outcome(others, places, setting)

  if places.size > 0 {
    same_outcome(moves, others, places[..places.size - 1], setting)
  }
}

// Once the plan is sent, solving `left` solves `problem`.
spec fn Plan.leads(self, problem: Problem, left: Problem) -> Bool {
  opaque
  are_among(left.moves, problem.moves) and @is_made_of(problem.moves) and every setting: Size {
    if problem.is_stale_after(@places, setting) { left.stale.has(setting) }
  }
}

spec fn Plan.joins(self, first: Plan, second: Plan) -> Bool {
  @places == first.places + second.places
    and @price.exact() == first.price.exact().plus(second.price.exact())
}

spec fn Move.alone(self) -> Plan { Plan { price: @price, places: [@place] } }

proof fn move_leads(problem: Problem, move: Move, left: Problem) {
  require are_valid(problem.moves), problem.moves.has(move), are_among(left.moves, problem.moves)
  require every setting in move.spoils { left.stale.has(setting) }
  require every setting in problem.stale { move.fixes.has(setting) or left.stale.has(setting) }
  claim move.alone().leads(problem, left)
}

proof fn leads_on(problem: Problem, first: Plan, middle: Problem, second: Plan, left: Problem) {
  require are_valid(problem.moves), first.leads(problem, middle), second.leads(middle, left)
  claim every plan: Plan {
    if plan.joins(first, second) { plan.leads(problem, left) }
  }

  both = first.places + second.places
  fewer_moves(problem.moves, middle.moves)

  joined_total(problem.moves, first.places, second.places)
  prove every setting: Size {
    if problem.is_stale_after(both, setting) { left.stale.has(setting) }
  } by {
    joined_outcome(problem.moves, first.places, second.places, setting)
  }
}

proof fn solves_rest(problem: Problem, first: Plan, left: Problem, second: Plan) {
  require are_valid(problem.moves), first.leads(problem, left), second.solves(left)
  claim every plan: Plan {
    if plan.joins(first, second) { plan.solves(problem) }
  }

  end = Problem { stale: [], moves: [] }
  leads_on(problem, first, left, second, end)
}

proof fn solves_with_fewer(problem: Problem, fewer: Problem, plan: Plan) {
  require are_valid(problem.moves), are_among(fewer.moves, problem.moves)
  require fewer.stale == problem.stale, plan.solves(fewer)
  claim plan.solves(problem)

  solves_rest(problem, Plan {}, fewer, plan)
}

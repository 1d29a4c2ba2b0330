// Why no other sequence of commands, called a rival, is cheaper than the search's plan. Each step
// of the search shows that a rival for its problem is also one for a smaller problem.
part of planner

proof fn total_is_not_negative(moves: [Move], rival: [Place]) {
  require are_valid(moves)
  claim ExactPrice {}.is_at_most(total_of(moves, rival))

  if rival.last() is some(last) { total_is_not_negative(moves, rival[..rival.size - 1]) }
}

proof fn price_is_not_negative(moves: [Move]) {
  require are_valid(moves)
  claim every place: Place { ExactPrice {}.is_at_most(price_of(moves, place)) }
}

proof fn totals_split(moves: [Move], first: [Move], second: [Move], rival: [Place]) {
  require every place in rival {
    price_of(first, place).plus(price_of(second, place)).is_at_most(price_of(moves, place))
  }

  claim total_of(first, rival).plus(total_of(second, rival)).is_at_most(total_of(moves, rival))

  if rival.size > 0 { totals_split(moves, first, second, rival[..rival.size - 1]) }
}

// A rival costs no more with fewer moves, and saves the price of any that it can no longer use.
proof fn fewer_cost_less(moves: [Move], fewer: [Move], rival: [Place]) {
  require are_valid(moves), are_among(fewer, moves)
  claim total_of(fewer, rival).is_at_most(total_of(moves, rival))
  claim every move in moves {
    if rival.has(move.place) and not fewer.has(move) {
      move.price.exact().plus(total_of(fewer, rival)).is_at_most(total_of(moves, rival))
    }
  }

  if rival.last() is some(last) {
    fewer_cost_less(moves, fewer, rival[..rival.size - 1])
    fewer_moves(moves, fewer)
    price_is_not_negative(moves)
  }
}

// If a setting ends right, it makes no difference to leave out commands that spoil it.
proof fn spoilers_dropped(moves: [Move], others: [Move], rival: [Place], setting: Size) {
  require last_outcome(moves, rival, setting) != :spoiled
  require every place in rival {
    outcome(others, place, setting) == outcome(moves, place, setting)
      or outcome(others, place, setting) == :untouched
        and outcome(moves, place, setting) == :spoiled
  }

  claim last_outcome(others, rival, setting) == last_outcome(moves, rival, setting)

  if rival.last() is some(last) and outcome(moves, last, setting) == :untouched {
    spoilers_dropped(moves, others, rival[..rival.size - 1], setting)
  }
}

// The setting is right, and no move can change that.
spec fn Problem.is_safe(self, setting: Size) -> Bool {
  not @stale.has(setting) and every move in @moves { not move.spoils.has(setting) }
}

proof fn still_solves(problem: Problem, left: Problem, rival: [Place]) {
  require are_valid(problem.moves),
    are_among(left.moves, problem.moves),
    problem.is_solved_by(rival)
  require every setting in left.stale {
    problem.stale.has(setting) or last_outcome(problem.moves, rival, setting) != :untouched
  }

  require every move in problem.moves {
    if rival.has(move.place) and not left.moves.has(move) {
      every setting in move.fixes { left.is_safe(setting) }
    }
  }

  claim left.is_solved_by(rival)

  prove every setting: Size { not left.is_stale_after(rival, setting) } by {
    if left.is_safe(setting) {
      outcome_has_cause(left.moves, rival, setting)
    } else {
      spoilers_dropped(problem.moves, left.moves, rival, setting)
    }
  }
}

// Whatever solves the problem also solves `left`, for this much less.
spec fn Problem.eases_to(self, left: Problem, saving: ExactPrice) -> Bool {
  opaque
  every rival: List<Place> {
    if @is_solved_by(rival) {
      left.is_solved_by(rival)
        and saving.plus(total_of(left.moves, rival)).is_at_most(total_of(@moves, rival))
    }
  }
}

// A cheapest plan for `left` makes this into a cheapest plan for `problem`.
spec fn Plan.reduces(self, problem: Problem, left: Problem) -> Bool {
  @leads(problem, left) and problem.eases_to(left, @price.exact())
}

// The order of the stale settings doesn't matter.
proof fn same_problem(problem: Problem, other: Problem) {
  require other.moves == problem.moves
  require every setting: Size { other.stale.has(setting) == problem.stale.has(setting) }
  claim Plan {}.reduces(problem, other)
}

proof fn reduces_on(problem: Problem, first: Plan, middle: Problem, second: Plan, left: Problem) {
  require are_valid(problem.moves), first.reduces(problem, middle), second.reduces(middle, left)
  claim every plan: Plan {
    if plan.joins(first, second) { plan.reduces(problem, left) }
  }

  leads_on(problem, first, middle, second, left)
}

proof fn still_reduces(problem: Problem, plan: Plan, middle: Problem, left: Problem) {
  require are_valid(problem.moves), plan.reduces(problem, middle), Plan {}.reduces(middle, left)
  claim plan.reduces(problem, left)
}

proof fn reduces_to_end(problem: Problem, plan: Plan, left: Problem) {
  require are_valid(left.moves), plan.reduces(problem, left), left.stale.size == 0
  claim is_best(plan, problem)

  prove every rival: List<Place> {
    if problem.is_solved_by(rival) { beats(plan, total_of(problem.moves, rival)) }
  } by {
    total_is_not_negative(left.moves, rival)
  }
}

proof fn best_of_rest(problem: Problem, first: Plan, left: Problem, rest: Plan?) {
  require are_valid(problem.moves), first.reduces(problem, left), is_best(rest, left)
  claim if rest is some(second) {
    every plan: Plan {
      if plan.joins(first, second) { is_best(plan, problem) }
    }
  } else {
    is_best(none, problem)
  }

  if rest is some(second) { solves_rest(problem, first, left, second) }
}

// A move is of no use if all that it fixes is safe.
proof fn useless_move(problem: Problem, move: Move, left: Problem) {
  require are_valid(problem.moves),
    left.stale == problem.stale,
    are_among(left.moves, problem.moves)
  require every other in problem.moves { other == move or left.moves.has(other) }
  require every setting in move.fixes { problem.is_safe(setting) }
  claim Plan {}.reduces(problem, left)

  prove every rival: List<Place> {
    if problem.is_solved_by(rival) {
      left.is_solved_by(rival)
        and total_of(left.moves, rival).is_at_most(total_of(problem.moves, rival))
    }
  } by {
    still_solves(problem, left, rival)
    fewer_cost_less(problem.moves, left.moves, rival)
  }
}

// A move can go first if it's the only fix for a stale setting, and nothing spoils what it fixes.
proof fn unavoidable_move(problem: Problem, move: Move, left: Problem) {
  require are_valid(problem.moves), problem.moves.has(move), are_among(left.moves, problem.moves)
  require every other in problem.moves { other == move or left.moves.has(other) }
  require every setting in move.fixes {
    every other in problem.moves { not other.spoils.has(setting) }
  }

  require any setting in move.fixes {
    problem.stale.has(setting) and every other in left.moves { not other.fixes.has(setting) }
  }

  require every setting: Size {
    left.stale.has(setting)
      == (move.spoils.has(setting) or problem.stale.has(setting) and not move.fixes.has(setting))
  }

  claim move.alone().reduces(problem, left)

  prove not left.moves.has(move) and find(problem.moves, move.place) == move
  prove every rival: List<Place> {
    if problem.is_solved_by(rival) {
      left.is_solved_by(rival)
        and move.price.exact()
          .plus(total_of(left.moves, rival))
          .is_at_most(total_of(problem.moves, rival))
    }
  } by {
    stale_are_fixed(problem, rival)
    prove every setting in move.spoils {
      last_outcome(problem.moves, rival, setting) != :untouched
    } by {
      outcome_has_cause(problem.moves, rival, setting)
    }

    still_solves(problem, left, rival)
    fewer_cost_less(problem.moves, left.moves, rival)
  }
}

proof fn stale_are_fixed(problem: Problem, rival: [Place]) {
  require problem.is_solved_by(rival)
  claim every setting in problem.stale {
    any move in problem.moves { rival.has(move.place) and move.fixes.has(setting) }
  }
}

// The first setting takes the cheapest simple move that fixes it.
proof fn cheapest_fix(moves: [Move], settings: [Size], simple: Map<Size, Move>) {
  require moves.size <= Size.max_items(), are_valid(moves), are_cheapest_simple(simple, moves)
  require 0 < settings.size <= Size.max_items(), is_distinct(settings)
  claim if simple.get(settings[0]) is some(move) {
    move.alone().reduces(mending(moves, settings), mending(moves, settings[1..]))
  } else {
    is_best(none, mending(moves, settings))
  }

  problem = mending(moves, settings)
  left = mending(moves, settings[1..])
  fewer_moves(moves, problem.moves)
  prove not settings[1..].has(settings[0]) and are_among(left.moves, problem.moves)
  if simple.get(settings[0]) is some(move) { move_leads(problem, move, left) }
  prove every rival: List<Place> {
    if problem.is_solved_by(rival) {
      left.is_solved_by(rival)
        and simple.get(settings[0]) is some(move)
        and move.price.exact()
          .plus(total_of(left.moves, rival))
          .is_at_most(total_of(problem.moves, rival))
    }
  } by {
    stale_are_fixed(problem, rival)
    prove any other in problem.moves {
      rival.has(other.place)
        and other.is_simple()
        and other.fixes[0] == settings[0]
        and not left.moves.has(other)
    }

    still_solves(problem, left, rival)
    fewer_cost_less(problem.moves, left.moves, rival)
  }
}

proof fn group_eases(problem: Problem, group: Problem, rival: [Place]) {
  require problem.is_valid(), problem.has_group(group), problem.is_solved_by(rival)
  claim group.is_solved_by(rival) and problem.without(group).is_solved_by(rival)
  claim total_of(group.moves, rival)
    .plus(total_of(problem.without(group).moves, rival))
    .is_at_most(total_of(problem.moves, rival))

  unfold problem.has_group(group)
  left = problem.without(group)
  prove every move in group.moves {
    every other in left.moves {
      every setting: Size { not (move.touches(setting) and other.touches(setting)) }
    }
  }

  still_solves(problem, group, rival)
  still_solves(problem, left, rival)

  totals_split(problem.moves, group.moves, left.moves, rival)
}

proof fn group_reduces(problem: Problem, group: Problem, answer: Plan?) {
  require problem.is_valid(), problem.has_group(group), is_best(answer, group)
  claim if answer is some(plan) {
    plan.reduces(problem, problem.without(group))
  } else {
    is_best(none, problem)
  }

  if answer is some(plan) { group_leads(problem, group, plan) }
  left = problem.without(group)
  prove every rival: List<Place> {
    if problem.is_solved_by(rival) {
      left.is_solved_by(rival)
        and answer is some(plan)
        and plan.price.exact()
          .plus(total_of(left.moves, rival))
          .is_at_most(total_of(problem.moves, rival))
    }
  } by {
    group_eases(problem, group, rival)
  }
}

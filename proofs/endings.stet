// Why a cheapest plan either has only simple moves, or ends with another move and its mending.
part of planner

spec fn has_simple_fix(moves: [Move], rival: [Place], setting: Size) -> Bool {
  any move in moves {
    rival.has(move.place) and move.is_simple() and move.fixes.has(setting)
  }
}

// The last of a rival's moves that isn't simple.
spec fn ending(moves: [Move], rival: [Place]) -> Move? {
  last = try rival.last()
  if find(moves, last) is some(move) and not move.is_simple() { return move }
  ending(moves, rival[..rival.size - 1])
}

proof fn ending_is_mended(moves: [Move], rival: [Place]) {
  require are_valid(moves)
  claim if ending(moves, rival) is some(move) {
    moves.has(move)
      and rival.has(move.place)
      and not move.is_simple()
      and every setting in move.spoils {
        last_outcome(moves, rival, setting) == :spoiled or has_simple_fix(moves, rival, setting)
      }
  } else {
    every move in moves { move.is_simple() or not rival.has(move.place) }
  }

  if rival.last() is some(last) {
    earlier = rival[..rival.size - 1]
    ending_is_mended(moves, earlier)
  }
}

proof fn simple_fixes_mend(moves: [Move], settings: [Size], rival: [Place]) {
  require moves.size <= Size.max_items(), settings.size <= Size.max_items(), are_valid(moves)
  require every setting in settings { has_simple_fix(moves, rival, setting) }
  claim mending(moves, settings).is_solved_by(rival)

  left = mending(moves, settings)
  prove every move in left.moves { find(left.moves, move.place) == move }
  prove every setting: Size { not left.is_stale_after(rival, setting) } by {
    outcome_has_cause(left.moves, rival, setting)
  }
}

spec fn beats_endings(answer: Plan?, problem: Problem, last: Move?) -> Bool {
  every rival: List<Place> {
    if problem.is_solved_by(rival) and ending(problem.moves, rival) == last {
      beats(answer, total_of(problem.moves, rival))
    }
  }
}

proof fn best_of_simple(problem: Problem, answer: Plan?) {
  require problem.is_valid(), is_best(answer, mending(problem.moves, problem.stale))
  claim works(answer, problem) and beats_endings(answer, problem, none)

  left = mending(problem.moves, problem.stale)
  if answer is some(plan) { solves_with_fewer(problem, left, plan) }
  prove every rival: List<Place> {
    if problem.is_solved_by(rival) and ending(problem.moves, rival) is none {
      beats(answer, total_of(problem.moves, rival))
    }
  } by {
    ending_is_mended(problem.moves, rival)
    stale_are_fixed(problem, rival)
    simple_fixes_mend(problem.moves, problem.stale, rival)
    fewer_cost_less(problem.moves, left.moves, rival)
  }
}

proof fn ending_mends(problem: Problem, move: Move, rival: [Place]) {
  require problem.is_valid(), problem.is_solved_by(rival), ending(problem.moves, rival) == move
  claim rival.has(move.place) and mending(problem.moves, move.spoils).is_solved_by(rival)

  ending_is_mended(problem.moves, rival)
  simple_fixes_mend(problem.moves, move.spoils, rival)
}

proof fn cannot_be_mended(problem: Problem, move: Move) {
  require problem.is_valid(), is_best(none, mending(problem.moves, move.spoils))
  claim beats_endings(none, problem, move)

  prove every rival: List<Place> {
    if problem.is_solved_by(rival) { ending(problem.moves, rival) != move }
  } by {
    if ending(problem.moves, rival) == move { ending_mends(problem, move, rival) }
  }
}

proof fn ignoring_eases(problem: Problem, left: Problem, ignored: Set<Size>, rival: [Place]) {
  require left.ignores(problem, ignored), problem.is_solved_by(rival)
  claim left.is_solved_by(rival)

  prove every setting: Size { not left.is_stale_after(rival, setting) } by {
    if ignored.has(setting) {
      outcome_has_cause(left.moves, rival, setting)
    } else {
      spoilers_dropped(problem.moves, left.moves, rival, setting)
    }
  }
}

// The three parts of a plan that ends with this move have no command in common.
proof fn ending_costs(
  problem: Problem,
  move: Move,
  left: Problem,
  touched: Set<Size>,
  rival: [Place],
) {
  require problem.is_valid(), problem.moves.has(move), not move.is_simple(), rival.has(move.place)
  require move.has_touched(touched), left.ignores(problem, touched)
  claim total_of(left.moves, rival)
    .plus(move.price.exact())
    .plus(total_of(mending(problem.moves, move.spoils).moves, rival))
    .is_at_most(total_of(problem.moves, rival))

  others = problem.moves.filter(other => other != move)
  menders = mending(problem.moves, move.spoils).moves
  fewer_moves(problem.moves, others)
  prove every place: Place {
    price_of(left.moves, place).plus(price_of(menders, place)).is_at_most(price_of(others, place))
  }

  totals_split(others, left.moves, menders, rival)
  fewer_cost_less(problem.moves, others, rival)
}

proof fn best_before_ending(
  problem: Problem,
  move: Move,
  left: Problem,
  touched: Set<Size>,
  answer: Plan?,
  mended: Plan,
) {
  require problem.is_valid(), problem.moves.has(move), not move.is_simple()
  require move.has_touched(touched), left.ignores(problem, touched), is_best(answer, left)
  require is_best(mended, mending(problem.moves, move.spoils))
  claim if answer is some(first) {
    every plan: Plan {
      if plan.price.exact()
          == first.price.exact().plus(move.price.exact()).plus(mended.price.exact()) {
        beats_endings(plan, problem, move)
      }
    }
  } else {
    is_best(none, problem)
  }

  prove every rival: List<Place> {
    if problem.is_solved_by(rival) {
      answer is some(first)
        and if ending(problem.moves, rival) == move {
          first.price.exact()
            .plus(move.price.exact())
            .plus(mended.price.exact())
            .is_at_most(total_of(problem.moves, rival))
        }
    }
  } by {
    ignoring_eases(problem, left, touched, rival)
    if ending(problem.moves, rival) == move {
      ending_mends(problem, move, rival)
      ending_costs(problem, move, left, touched, rival)
    }
  }
}

proof fn endings_suffice(problem: Problem, answer: Plan?) {
  require problem.is_valid(), beats_endings(answer, problem, none)
  require every move in problem.moves { move.is_simple() or beats_endings(answer, problem, move) }
  claim is_unbeaten(answer, problem)

  prove every rival: List<Place> {
    if problem.is_solved_by(rival) { beats(answer, total_of(problem.moves, rival)) }
  } by {
    ending_is_mended(problem.moves, rival)
  }
}

proof fn best_of_only_simple(problem: Problem, answer: Plan?) {
  require problem.is_valid(), every move in problem.moves { move.is_simple() }
  require is_best(answer, mending(problem.moves, problem.stale))
  claim is_best(answer, problem)

  best_of_simple(problem, answer)
  endings_suffice(problem, answer)
}

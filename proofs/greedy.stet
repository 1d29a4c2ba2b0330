// Why a quick plan is found whenever any plan exists, and which rivals it beats.
part of planner

// Whether a setting is stale after these moves, given whether it was before them.
spec fn ends_stale(is_stale: Bool, moves: [Move], setting: Size) -> Bool {
  first = moves.first() else return is_stale
  ends_stale(first.leaves_stale(is_stale, setting), moves[1..], setting)
}

spec fn Move.leaves_stale(self, is_stale: Bool, setting: Size) -> Bool {
  @spoils.has(setting) or is_stale and not @fixes.has(setting)
}

proof fn right_is_no_worse(moves: [Move], setting: Size) {
  claim if ends_stale(false, moves, setting) { ends_stale(true, moves, setting) }

  if moves.size > 0 { right_is_no_worse(moves[1..], setting) }
}

// Simple moves can fix all that's stale after these.
spec fn Problem.is_mendable_after(self, first: [Move], simple: Map<Size, Move>) -> Bool {
  every setting: Size {
    if ends_stale(@stale.has(setting), first, setting) { simple.has(setting) }
  }
}

spec fn Ending.describes(self, problem: Problem, chosen: [Move], simple: Map<Size, Move>) -> Bool {
  every setting: Size {
    @open.has(setting) == (problem.stale.has(setting) and not @touched.has(setting))
      and @free.has(setting) == (simple.has(setting) or @touched.has(setting))
      and if not simple.has(setting) {
        not ends_stale(false, chosen, setting)
          and if @touched.has(setting) { not ends_stale(true, chosen, setting) }
      }
  }
}

// Each move that fixes a setting that isn't free also spoils one.
spec fn Ending.is_dead_end(self, moves: [Move]) -> Bool {
  every move in moves {
    (every setting in move.fixes { @free.has(setting) })
      or any setting in move.spoils { not @free.has(setting) }
  }
}

// Then one of those settings is always stale.
proof fn dead_end_stays_stale(ending: Ending, problem: Problem, start: Size, rival: [Place]) {
  require are_valid(problem.moves), ending.is_dead_end(problem.moves)
  require problem.stale.has(start), not ending.free.has(start)
  claim any setting: Size {
    not ending.free.has(setting) and problem.is_stale_after(rival, setting)
  }

  if rival.last() is some(last) {
    earlier = rival[..rival.size - 1]
    dead_end_stays_stale(ending, problem, start, earlier)
    if find(problem.moves, last) is some(move)
        and move.spoils.first_where(setting => not ending.free.has(setting)) is some(spoiled) {
      prove problem.is_stale_after(rival, spoiled)
    }
  }
}

proof fn dead_end_has_no_plan(ending: Ending, problem: Problem, start: Size) {
  require are_valid(problem.moves), ending.is_dead_end(problem.moves)
  require problem.stale.has(start), not ending.free.has(start)
  claim problem.has_no_plan()

  prove every rival: List<Place> { not problem.is_solved_by(rival) } by {
    dead_end_stays_stale(ending, problem, start, rival)
  }
}

// The rival has this one move with side effects, or none, and simple fixes for all that it leaves.
spec fn Problem.is_mended_by(self, first: [Move], rival: [Place]) -> Bool {
  opaque
  first.size <= 1
    and (every move in first { rival.has(move.place) and not move.is_simple() })
    and every setting: Size {
      if ends_stale(@stale.has(setting), first, setting) { has_simple_fix(@moves, rival, setting) }
    }
}

spec fn beats_mendings(answer: Plan?, problem: Problem, first: [Move]) -> Bool {
  every rival: List<Place> {
    if problem.is_mended_by(first, rival) { beats(answer, total_of(problem.moves, rival)) }
  }
}

// `start` has sent some of the first moves, and left no more stale than all of them would.
proof fn best_mending(problem: Problem, first: [Move], start: Plan, stale: [Size], rest: Plan?) {
  require problem.is_valid(), are_among(first, problem.moves), stale.size <= Size.max_items()
  require every setting in stale { ends_stale(problem.stale.has(setting), first, setting) }
  require if first.size <= 1 {
    start.price == Price {} or first.size == 1 and start.price == first[0].price
  }

  require is_best(rest, mending(problem.moves, stale))
  claim if rest is some(second) {
    every plan: Plan {
      if plan.joins(start, second) { beats_mendings(plan, problem, first) }
    }
  } else {
    beats_mendings(none, problem, first)
  }

  left = mending(problem.moves, stale)
  prove every rival: List<Place> {
    if problem.is_mended_by(first, rival) {
      rest is some(second)
        and start.price.exact()
          .plus(second.price.exact())
          .is_at_most(total_of(problem.moves, rival))
    }
  } by {
    simple_fixes_mend(problem.moves, stale, rival)
    fewer_cost_less(problem.moves, left.moves, rival)
    prove if first.size == 1 { problem.moves.has(first[0]) and not left.moves.has(first[0]) }
  }
}

// A plain rival's later commands can only fix a setting by a simple move.
proof fn plain_is_mended(problem: Problem, rival: [Place]) {
  require problem.is_valid(), problem.is_solved_by(rival), is_plain(problem.moves, rival)
  claim if rival.size > 0 and find(problem.moves, rival[0]) is some(move) and not move.is_simple() {
    problem.is_mended_by([move], rival)
  } else {
    problem.is_mended_by([], rival)
  }

  if rival.size > 0 and find(problem.moves, rival[0]) is some(move) and not move.is_simple() {
    prove every setting: Size {
      if move.leaves_stale(problem.stale.has(setting), setting) {
        has_simple_fix(problem.moves, rival, setting)
      }
    } by {
      outcome_has_cause(problem.moves, rival[1..], setting)
    }
  } else {
    stale_are_fixed(problem, rival)
  }
}

proof fn mendings_suffice(problem: Problem, answer: Plan?) {
  require problem.is_valid(), beats_mendings(answer, problem, [])
  require every move in problem.moves {
    move.is_simple() or beats_mendings(answer, problem, [move])
  }

  claim beats_plain_rivals(answer, problem)

  prove every rival: List<Place> {
    if problem.is_solved_by(rival) and is_plain(problem.moves, rival) {
      beats(answer, total_of(problem.moves, rival))
    }
  } by {
    plain_is_mended(problem, rival)
  }
}

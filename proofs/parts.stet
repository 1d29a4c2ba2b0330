// What the smaller problems are that the search takes a problem apart into.
part of planner

spec fn Move.touches(self, setting: Size) -> Bool { @fixes.has(setting) or @spoils.has(setting) }

spec fn Move.is_apart_from(self, other: Move) -> Bool {
  opaque
  every setting: Size { not (@touches(setting) and other.touches(setting)) }
}

spec fn Move.covers(self, other: Move) -> Bool {
  opaque
  every setting: Size {
    if other.touches(setting) { @touches(setting) }
  }
}

// The map has the cheapest simple move for each setting that has one.
spec fn are_cheapest_simple(simple: Map<Size, Move>, moves: [Move]) -> Bool {
  (every setting: Size {
    if simple.get(setting) is some(move) {
      moves.has(move) and move.is_simple() and move.fixes[0] == setting
    }
  })
    and every move in moves {
      if move.is_simple() {
        simple.get(move.fixes[0]) is some(best)
          and best.price.exact().is_at_most(move.price.exact())
      }
    }
}

// The problem of fixing these settings with simple moves.
spec fn mending(moves: [Move], settings: [Size]) -> Problem {
  Problem {
    stale: settings,
    moves: moves.filter(
      move => move.is_simple() and move.fixes.any(setting => settings.has(setting))
    ),
  }
}

// A setting is counted if a move fixes it, and has a count of 1 only if no other move does.
spec fn has_fix_counts(counts: Map<Size, Int>, moves: [Move]) -> Bool {
  (every _, count in counts { count >= 1 }) and every at, move in moves {
    every setting in move.fixes {
      counts.has(setting) and every other in 0..moves.size {
        if counts[setting] == 1 and moves[other].fixes.has(setting) { other == at }
      }
    }
  }
}

proof fn one_move_fewer(counts: Map<Size, Int>, moves: [Move], at: Int) {
  require 0 <= at < moves.size, has_fix_counts(counts, moves)
  claim has_fix_counts(counts, moves.without(at)) and are_among(moves.without(at), moves)
  claim every move in moves { move == moves[at] or moves.without(at).has(move) }
  claim every setting in moves[at].fixes {
    counts.has(setting)
      and if counts[setting] == 1 {
        every other in moves.without(at) { not other.fixes.has(setting) }
      }
  }
}

// The group shares no setting with the rest of the problem.
spec fn Problem.has_group(self, group: Problem) -> Bool {
  opaque
  are_among(group.moves, @moves)
    and (every setting in group.stale { @stale.has(setting) })
    and (every move in group.moves {
      every other in @moves { group.moves.has(other) or move.is_apart_from(other) }
    })
    and every move in @moves {
      every setting in @stale {
        if move.touches(setting) { group.moves.has(move) == group.stale.has(setting) }
      }
    }
}

spec fn Problem.is_apart_from(self, other: Problem) -> Bool {
  opaque
  (every move in @moves { not other.moves.has(move) })
    and every setting in @stale { not other.stale.has(setting) }
}

spec fn Problem.splits_into(self, groups: [Problem]) -> Bool {
  (every group in groups { @has_group(group) })
    and (every i in 0..groups.size {
      every j in 0..i { groups[i].is_apart_from(groups[j]) }
    })
    and every setting in @stale {
      any group in groups { group.stale.has(setting) }
    }
}

spec fn Problem.without(self, group: Problem) -> Problem {
  Problem {
    stale: @stale.filter(setting => not group.stale.has(setting)),
    moves: @moves.filter(move => not group.moves.has(move)),
  }
}

proof fn splits_further(problem: Problem, groups: [Problem]) {
  require problem.is_valid(), groups.size > 0, problem.splits_into(groups)
  claim problem.has_group(groups[0])
  claim problem.without(groups[0]).is_valid()
    and problem.without(groups[0]).splits_into(groups[1..])

  left = problem.without(groups[0])
  prove every i in 1..groups.size { left.has_group(groups[i]) } by {
    prove groups[i].is_apart_from(groups[0]) and problem.has_group(groups[i])
  }
}

proof fn group_leads(problem: Problem, group: Problem, plan: Plan) {
  require problem.is_valid(), problem.has_group(group), plan.solves(group)
  claim plan.leads(problem, problem.without(group))

  fewer_moves(problem.moves, group.moves)
}

spec fn Links.root_of(self, setting: Size) -> Int {
  opaque
  @sets.smallest_in_set(@settings.position(setting) else 0)
}

spec fn Links.has_roots_of(self, other: Links) -> Bool {
  identical(@settings, other.settings)
    and every setting: Size { @root_of(setting) == other.root_of(setting) }
}

spec fn Links.joins(self, first: Size, second: Size) -> Bool {
  @settings.has(first) and @settings.has(second) and @root_of(first) == @root_of(second)
}

spec fn Links.keeps_links_of(self, earlier: Links) -> Bool {
  every first: Size {
    every second: Size {
      if earlier.joins(first, second) { @joins(first, second) }
    }
  }
}

spec fn Links.connects(self, move: Move) -> Bool {
  move.fixes.size > 0 and every setting: Size {
    if move.touches(setting) { @joins(move.fixes[0], setting) }
  }
}

// The group has those of these settings and moves that have this root.
spec fn Links.gathers(self, root: Int, stale: [Size], moves: [Move], group: Problem) -> Bool {
  is_distinct(group.stale)
    and group.moves.size <= moves.size
    and (every setting in group.stale { stale.has(setting) and @root_of(setting) == root })
    and (every setting in stale {
      if @root_of(setting) == root { group.stale.has(setting) }
    })
    and (every move in group.moves { moves.has(move) and @move_root(move) == root })
    and every move in moves {
      if @move_root(move) == root { group.moves.has(move) }
    }
}

spec fn Links.move_root(self, move: Move) -> Int { @root_of(move.fixes.first() else 0) }

proof fn gathered_is_group(links: Links, root: Int, problem: Problem, group: Problem) {
  require problem.is_valid(), every move in problem.moves { links.connects(move) }
  require links.gathers(root, problem.stale, problem.moves, group)
  claim problem.has_group(group) and group.is_valid()
}

// Each move that isn't a leader is apart from this one, or inside it.
spec fn Move.is_clear_of(self, leaders: [Move], moves: [Move]) -> Bool {
  every move in moves {
    leaders.has(move) or move.is_apart_from(self) or @covers(move)
  }
}

spec fn are_leaders(leaders: [Move], moves: [Move]) -> Bool {
  are_among(leaders, moves) and every leader in leaders { leader.is_clear_of(leaders, moves) }
}

spec fn Lineup.divides(self, moves: [Move]) -> Bool {
  are_leaders(@leaders, moves)
    and are_among(@followers, moves)
    and @followers.size < moves.size
    and (every move in moves { @leaders.has(move) or @followers.has(move) })
    and if @are_alternatives { cover_each_other(@leaders) }
}

spec fn cover_each_other(moves: [Move]) -> Bool {
  every move in moves {
    every other in moves { move.covers(other) }
  }
}

// A move that covers a lone leader is also inside it, so it can lead too.
proof fn alternatives_lead(moves: [Move], leaders: [Move], alternatives: [Move]) {
  require are_valid(moves), leaders.size == 1, are_leaders(leaders, moves)
  require every move in alternatives { moves.has(move) and move.covers(leaders[0]) }
  claim are_leaders(alternatives, moves) and cover_each_other(alternatives)

  widest = leaders[0]
  prove widest.fixes.size > 0 and widest.touches(widest.fixes[0])
}

spec fn Move.has_touched(self, settings: Set<Size>) -> Bool {
  every setting: Size { settings.has(setting) == @touches(setting) }
}

proof fn overlap_tells(move: Move, other: Move, touched: Set<Size>) {
  require other.has_touched(touched)
  claim if move.overlap(touched) <= 0 { move.is_apart_from(other) }
  claim if move.overlap(touched) >= move.width() { other.covers(move) }
}

proof fn full_overlap_covers(move: Move, other: Move, touched: Set<Size>) {
  require move.is_valid(), other.has_touched(touched)
  claim (move.overlap(touched) >= touched.size) == move.covers(other)

  shared = (move.fixes + move.spoils).filter(setting => touched.has(setting))
  prove shared.size == move.overlap(touched)
  prove every setting: Size {
    shared.has(setting) == (move.touches(setting) and other.touches(setting))
  }

  pigeonhole(shared, setting => setting, touched.keys())
  if move.covers(other) { pigeonhole(touched.keys(), setting => setting, shared) }
}

spec fn Problem.is_after(self, problem: Problem, sent: Move) -> Bool {
  are_among(@moves, problem.moves)
    and not @moves.has(sent)
    and (every move in problem.moves { @moves.has(move) or move.covers(sent) })
    and every setting: Size {
      @stale.has(setting)
        == if sent.touches(setting) { sent.spoils.has(setting) } else { problem.stale.has(setting) }
    }
}

// What `ignoring` leaves: the same commands at the same prices, with no effect on the settings. It
// drops those that then fix nothing.
spec fn Problem.ignores(self, problem: Problem, settings: Set<Size>) -> Bool {
  opaque
  (every setting: Size {
    @stale.has(setting) == (problem.stale.has(setting) and not settings.has(setting))
  })
    and every place: Place {
      match (find(problem.moves, place), find(@moves, place)) {
        (some(whole), some(cut)) => cut.ignores(whole, settings)
        (some(whole), none) => every setting in whole.fixes { settings.has(setting) }
        (none, cut) => cut is none
      }
    }
}

spec fn Move.ignores(self, whole: Move, settings: Set<Size>) -> Bool {
  @place == whole.place
    and @price == whole.price
    and @fixes.size > 0
    and @fixes == whole.fixes.filter(setting => not settings.has(setting))
    and @spoils == whole.spoils.filter(setting => not settings.has(setting))
}

// A plan that ignores a move's settings, then that move, and then a mending of what it spoils.
proof fn ends_with(
  problem: Problem,
  left: Problem,
  touched: Set<Size>,
  first: Plan,
  move: Move,
  mended: Plan,
) {
  require problem.is_valid(), problem.moves.has(move), move.has_touched(touched)
  require left.ignores(problem, touched), first.solves(left)
  require mended.solves(mending(problem.moves, move.spoils))
  claim every second: Plan {
    every plan: Plan {
      if second.joins(first, move.alone()) and plan.joins(second, mended) { plan.solves(problem) }
    }
  }

  middle = Problem { stale: touched.keys(), moves: problem.moves }
  last = mending(problem.moves, move.spoils)
  ignoring_leads(problem, left, touched, first)
  move_leads(middle, move, last)
  leads_on(problem, first, middle, move.alone(), last)
  prove every second: Plan {
    if second.joins(first, move.alone()) {
      every plan: Plan {
        if plan.joins(second, mended) { plan.solves(problem) }
      }
    }
  } by {
    solves_rest(problem, second, last, mended)
  }
}

proof fn ignoring_leads(problem: Problem, left: Problem, ignored: Set<Size>, plan: Plan) {
  require left.ignores(problem, ignored), plan.solves(left)
  claim plan.leads(problem, Problem { stale: ignored.keys(), moves: problem.moves })

  prove every place in plan.places {
    find(problem.moves, place) is some(whole)
      and find(left.moves, place) is some(cut)
      and cut.ignores(whole, ignored)
  }

  prove every setting: Size {
    if not ignored.has(setting) { not problem.is_stale_after(plan.places, setting) }
  } by {
    same_outcome(problem.moves, left.moves, plan.places, setting)
  }
}

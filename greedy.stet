// Makes a plan without a search, for when the search would take too long. The plan may not be the
// cheapest, but one is found whenever one exists.
part of planner

// Tries a greedy choice of moves, then simple moves alone, and then those after each other move.
fn quick_plan(problem: Problem) -> Plan? {
  proved require problem.is_valid()
  claim is_good(result, problem)

  simple = cheapest_simple_moves(problem.moves)
  greedy = try problem.choose_greedily(simple)
  var best = problem.plan_from(greedy, simple)
  if problem.plan_from([], simple) is some(plan) { best = cheaper(best, plan) }
  for at, move in problem.moves {
    // `best` beats each move that's been tried, followed by simple ones.
    invariant every done in problem.moves[..at] {
      done.is_simple() or beats_mendings(best, problem, [done])
    }

    if move.is_simple() { continue }
    if problem.plan_from([move], simple) is some(plan) { best = cheaper(best, plan) }
  }

  proof mendings_suffice(problem, best)
  best
}

// Sends those of these moves that fix something stale, and mends what's left with simple moves.
fn Problem.plan_from(self, first: [Move], simple: Map<Size, Move>) -> Plan? {
  proved require @is_valid() and are_among(first, @moves) and are_cheapest_simple(simple, @moves)
  claim works(result, self) and beats_mendings(result, self, first)
  claim if @is_mendable_after(first, simple) { result is not none }

  var stale = Set.of(@stale), plan = Plan {}
  for at, move in first {
    invariant plan.leads(self, Problem { stale: stale.keys(), moves: @moves })
    invariant every setting: Size {
      if ends_stale(stale.has(setting), first[at..], setting) {
        ends_stale(@stale.has(setting), first, setting)
      }
    }

    invariant if at <= 1 {
      plan.price == Price {} or at == 1 and plan.price == first[0].price
    }

    prove every setting: Size {
      if ends_stale(false, first[at + 1..], setting) { ends_stale(true, first[at + 1..], setting) }
    } by {
      right_is_no_worse(first[at + 1..], setting)
    }

    prove every setting: Size {
      ends_stale(stale.has(setting), first[at..], setting)
        == ends_stale(move.leaves_stale(stale.has(setting), setting), first[at + 1..], setting)
    }

    if not move.fixes.any(setting => stale.has(setting)) { continue }
    spec before = Problem { stale: stale.keys(), moves: @moves }
    move.apply_to(edit stale)
    spec left = Problem { stale: stale.keys(), moves: @moves }
    proof move_leads(before, move, left)
    proof leads_on(self, plan, before, move.alone(), left)
    plan.push(move)
  }

  rest = fix_each(stale.keys(), simple, proof_only(@moves))
  proof best_mending(self, first, plan, stale.keys(), rest)
  mended = try rest
  spec left = Problem { stale: stale.keys(), moves: @moves }
  proof solves_with_fewer(left, mending(@moves, left.stale), mended)
  proof solves_rest(self, plan, left, mended)
  plan.append(mended)
  plan
}

// Chooses moves from the last to the first, so that simple moves can mend all that they leave
// stale. No choice is ever a dead end, since it only frees the earlier moves to spoil more.
fn Problem.choose_greedily(self, simple: Map<Size, Move>) -> List<Move>? {
  proved require @is_valid() and are_cheapest_simple(simple, @moves)
  claim if result is some(found) {
    are_among(found, @moves) and @is_mendable_after(found, simple)
  } else {
    @has_no_plan()
  }

  var ending = Ending { open: BitSet.of(@stale), free: BitSet.of(simple.keys()) }
  var unchosen = copy @moves, chosen = List<Move>()
  while ending.open.first_from(0) is some(open) {
    invariant ending.describes(self, chosen, simple)
    invariant every move in @moves {
      unchosen.has(move) or every setting in move.fixes { ending.touched.has(setting) }
    }

    decreases unchosen.size

    at = ending.best_addition(unchosen, simple) else {
      prove if simple.get(open) is some(mender) { ending.is_helped_by(mender) }
      proof dead_end_has_no_plan(ending, self, open)
      return none
    }

    move = unchosen.remove(at)
    ending.add(move)
    chosen.insert(0, move)
  }

  chosen
}

// What the moves that end a plan mean for those before them.
type Ending {
  // The stale settings that they don't touch.
  open: BitSet,
  // The settings that may be spoiled, since they or a simple move will see to them.
  free: BitSet,
  touched: BitSet = BitSet.new(),
}

fn Ending.best_addition(self, moves: [Move], simple: Map<Size, Move>) -> Size? {
  claim if result is some(at) {
    at < moves.size and @is_helped_by(moves[at])
  } else {
    every move in moves { not @is_helped_by(move) }
  }

  var best: Size? = none, lowest = F64.infinity()
  for at, move in moves {
    if not @is_helped_by(move) { continue }
    rate = @cost_per_fix(move, simple)
    if best is none or rate < lowest { (best, lowest) = (at, rate) }
  }

  best
}

fn Ending.is_helped_by(self, move: Move) -> Bool {
  move.fixes.any(setting => @open.has(setting) or not @free.has(setting))
    and move.spoils.all(setting => @free.has(setting))
}

// The cost includes mending the settings that only this move would make stale. A move that fixes
// nothing open is a last resort, which may let another move be used.
fn Ending.cost_per_fix(self, move: Move, simple: Map<Size, Move>) -> F64 {
  fix_count = move.fixes.count(setting => @open.has(setting))
  if fix_count == 0 { return F64.infinity() }
  var cost = F64(move.price.cost)
  for setting in move.spoils {
    if @open.has(setting) or @touched.has(setting) { continue }
    if simple.get(setting) is some(mender) { cost += F64(mender.price.cost) }
  }

  cost / F64(fix_count)
}

fn Ending.add(edit self, move: Move) {
  claim every setting: Size {
    @open.has(setting) == ((old @open).has(setting) and not move.touches(setting))
      and @free.has(setting) == ((old @free).has(setting) or move.touches(setting))
      and @touched.has(setting) == ((old @touched).has(setting) or move.touches(setting))
  }

  settings = move.fixes + move.spoils
  for at, setting in settings {
    invariant every other: Size {
      @open.has(other) == ((old @open).has(other) and not settings[..at].has(other))
        and @free.has(other) == ((old @free).has(other) or settings[..at].has(other))
        and @touched.has(other) == ((old @touched).has(other) or settings[..at].has(other))
    }

    @open.remove(setting)
    @free.add(setting)
    @touched.add(setting)
  }
}

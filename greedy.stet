// Makes a plan without a search, for when the search would take too long. The plan may not be the
// cheapest, but one is found whenever one exists.
part of planner

// Tries a greedy choice of moves, then simple moves alone, and then those after each other move.
fn quick_plan(problem: Problem) -> Plan? {
  simple = cheapest_simple_moves(problem.moves)
  greedy = try problem.choose_greedily(simple)
  var best = problem.plan_from(greedy, simple)
  if problem.plan_from([], simple) is some(plan) { best = cheaper(best, plan) }
  for move in problem.moves {
    if move.is_simple() { continue }
    if problem.plan_from([move], simple) is some(plan) { best = cheaper(best, plan) }
  }

  best
}

// Sends those of these moves that fix something stale, and mends what's left with simple moves.
fn Problem.plan_from(self, first: [Move], simple: Map<Size, Move>) -> Plan? {
  var stale = Set.of(@stale), plan = Plan {}
  for move in first {
    if not move.fixes.any(setting => stale.has(setting)) { continue }
    move.apply_to(edit stale)
    plan.push(move)
  }

  plan.append(try fix_each(stale.keys(), simple, proof_only(@moves)))
  plan
}

// Chooses moves from the last to the first, so that simple moves can mend all that they leave
// stale. No choice is ever a dead end, since it only frees the earlier moves to spoil more.
fn Problem.choose_greedily(self, simple: Map<Size, Move>) -> List<Move>? {
  var ending = Ending { open: BitSet.of(@stale), free: BitSet.of(simple.keys()) }
  var unchosen = copy @moves, chosen = List<Move>()
  while not ending.open.is_empty() {
    decreases unchosen.size

    at = try ending.best_addition(unchosen, simple)
    move = unchosen.remove(at)
    ending.add(move)
    chosen.push(move)
  }

  chosen.reversed()
}

// What the moves that end a plan mean for those before them.
type Ending {
  // The stale settings that they don't touch.
  open: BitSet,
  // The settings that may be spoiled, since they or a simple move will see to them.
  free: BitSet,
  touched: BitSet = BitSet.new(),
}

fn Ending.best_addition(self, moves: [Move], simple: Map<Size, Move>) -> Size? {
  var best: Size? = none, lowest = F64.infinity()
  for at, move in moves {
    if not @is_helped_by(move) { continue }
    rate = @cost_per_fix(move, simple)
    if best is none or rate < lowest { (best, lowest) = (at, rate) }
  }

  best
}

fn Ending.is_helped_by(self, move: Move) -> Bool {
  move.fixes.any(setting => @open.has(setting) or not @free.has(setting))
    and move.spoils.all(setting => @free.has(setting))
}

// The cost includes mending the settings that only this move would make stale. A move that fixes
// nothing open is a last resort, which may let another move be used.
fn Ending.cost_per_fix(self, move: Move, simple: Map<Size, Move>) -> F64 {
  fix_count = move.fixes.count(setting => @open.has(setting))
  if fix_count == 0 { return F64.infinity() }
  var cost = F64(move.price.cost)
  for setting in move.spoils {
    if @open.has(setting) or @touched.has(setting) { continue }
    if simple.get(setting) is some(mender) { cost += F64(mender.price.cost) }
  }

  cost / F64(fix_count)
}

fn Ending.add(edit self, move: Move) {
  for setting in move.fixes + move.spoils {
    @open.remove(setting)
    @free.add(setting)
    @touched.add(setting)
  }
}

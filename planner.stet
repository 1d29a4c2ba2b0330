// Finds the cheapest sequence of commands that leaves every setting right.
//
// Settings are numbers here, and values are gone: all that matters of a command is which settings
// it makes right and which it may make wrong.

// Prices compare field by field. So of two plans that cost the same, the one with fewer resets
// wins, since a reset also disturbs the settings that this action doesn't use.
pub data Price { cost: Int = 0, resets: Int = 0, commands: Int = 0 }

Price is Ordered

// A command, as the search sees it. No setting is listed twice, in one list or across both.
pub data Move { command: Size, price: Price, fixes: List<Size>, spoils: List<Size> }

// `stale` has the settings that aren't known to be right. Every other one is, and has to end so.
pub data Problem { stale: List<Size>, moves: List<Move> }

pub data Plan { price: Price = Price {}, commands: List<Size> = [] }

// Returns none if no sequence of the moves leaves every setting right.
pub fn cheapest_plan(problem: Problem) -> Plan? {
  var search = Search {}
  search.solve(problem)
}

// The stale settings that are to blame when a problem has no plan. A move that spoils nothing can
// go last, which frees the moves before it from caring about what it fixes. These are the settings
// that are left once no such move remains.
pub fn stuck(problem: Problem) -> List<Size> {
  var left = problem
  loop {
    harmless = left.moves.filter(move => move.spoils.is_empty())
    if harmless.is_empty() { return left.stale }
    left = left.ignoring(Set.of(harmless.flat_map(move => move.fixes)))
  }
}

type Search { solved: Map<Problem, Plan?> = Map() }

fn Search.solve(edit self, problem: Problem) -> Plan? {
  if problem.stale.is_empty() { return Plan {} }
  @solve_from_last(problem)
}

// Tries each move with side effects as the last of its kind. Whatever it spoils has to be mended by
// simple moves, and the moves before it needn't care about any setting that it touches.
fn Search.solve_from_last(edit self, problem: Problem) -> Plan? {
  if @solved.get(problem) is some(known) { return known }

  simple = cheapest_simple_moves(problem.moves)
  var best = fix_each(problem.stale, simple)
  for move in problem.moves {
    if move.is_simple() { continue }
    mending = fix_each(move.spoils, simple) else continue

    // Leaving settings out never makes a problem harder, so if this has no plan, nothing has.
    var plan = @solve(problem.ignoring(move.touched())) else return none
    plan.push(move)
    plan.append(mending)
    best = cheaper(best, plan)
  }

  @solved[problem] = best
  best
}

// For each setting, the cheapest move that fixes it and touches nothing else.
fn cheapest_simple_moves(moves: [Move]) -> Map<Size, Move> {
  var cheapest = Map<Size, Move>()
  for move in moves {
    if not move.is_simple() { continue }
    setting = move.fixes[0]
    if cheapest.get(setting) is some(other) and other.price <= move.price { continue }
    cheapest[setting] = move
  }

  cheapest
}

fn fix_each(settings: [Size], simple: Map<Size, Move>) -> Plan? {
  var plan = Plan {}
  for setting in settings { plan.push(try simple.get(setting)) }
  plan
}

// What's left of the problem if these settings may end up with any value.
fn Problem.ignoring(self, settings: Set<Size>) -> Problem {
  moves = @moves.filter_map(move => {
    fixes = all_but(move.fixes, settings)
    if fixes.is_empty() { return none }
    Move { command: move.command, price: move.price, fixes, spoils: all_but(move.spoils, settings) }
  })

  Problem { stale: all_but(@stale, settings), moves }
}

fn all_but(settings: [Size], left_out: Set<Size>) -> List<Size> {
  settings.filter(setting => not left_out.has(setting))
}

fn Move.is_simple(self) -> Bool { @fixes.size == 1 and @spoils.is_empty() }

fn Move.touched(self) -> Set<Size> { Set.of(@fixes + @spoils) }

fn Price.plus(self, other: Price) -> Price {
  Price {
    cost: @cost + other.cost,
    resets: @resets + other.resets,
    commands: @commands + other.commands,
  }
}

fn Plan.push(edit self, move: Move) {
  @price = @price.plus(move.price)
  @commands.push(move.command)
}

fn Plan.append(edit self, later: Plan) {
  @price = @price.plus(later.price)
  @commands.extend(later.commands)
}

fn cheaper(take best: Plan?, take other: Plan) -> Plan {
  plan = best else return other
  if other.price < plan.price { other } else { plan }
}

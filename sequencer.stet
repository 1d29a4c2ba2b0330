// Finds the cheapest order of commands that need other settings first.
//
// The planner can't, since it has forgotten the values, and what a command costs here depends on
// the values that the earlier ones left. So this is a search through the settings' states. A direct
// setter can always wait until just before it's needed, so those aren't steps of their own.
//
// It only ever improves on a plan that the planner found, and its answer is checked. So nothing is
// proved of it, except that it ends and doesn't panic.

part guide, grouping

import ./planner { Place, Price }
import ./work { Budget, OutOfWork, Work, small_target_commands, small_target_settings }

// A setting with one of its values, both as numbers.
pub data Fact { setting: Size, level: Size }

// The level of a setting that's unknown, or has a value that's neither a goal nor needed.
pub const no_level = 0

pub const goal_level = 1

// The price is that of the fact's cheapest direct setter.
pub data Need { fact: Fact, price: Price }

// A command, as the search sees it. Neither list has a setting twice.
pub data Step { place: Place, price: Price, needs: List<Need>, leaves: List<Fact> }

// `start` has each setting's level. The first `goal_count` settings have to end at `goal_level`.
// The steps are in the order of their places.
pub data Puzzle { start: List<Size>, goal_count: Size, steps: List<Step> }

// The places leave out the direct setters of needs. There are none if no order was found that
// beats the given price, and then there's no such order unless the search was cut short.
pub data Answer { places: List<Place>?, is_cut_short: Bool }

// A route that's kept takes about this many words of memory, besides its lists' items.
const route_weight = 32

// Sorting a step counts as this many passes over it.
const passes_to_sort = 8

// A small target's puzzle has under 55,000 states, and under 300,000 steps to try from them, so it
// can't use this up.
const small_target_budget = Budget { left: 1_000_000_000 }

// `hint` has the places of a plan that works, and `to_beat` is its price.
internal fn improve(puzzle: Puzzle, hint: [Place], to_beat: Price) -> Answer {
  proved require puzzle.is_valid()

  var search = Search { budget: puzzle.budget(), to_beat }, is_cut_short = false
  search.run(puzzle, Guide.of(puzzle), hint) catch OutOfWork(_) { is_cut_short = true }
  if is_cut_short { search.try_hint_in_runs(puzzle, hint) }
  Answer { places: search.best, is_cut_short }
}

// The steps at these places that pass a test. The direct setters of needs have no steps.
fn Puzzle.steps_for(self, places: [Place], is_kept: pure fn(Step) -> Bool) -> List<Step> {
  claim every step in result { @steps.has(step) }

  places.filter_map(place => {
    step = try @steps.get(@steps.partition_point(other => other.place < place))
    if step.place == place and is_kept(step) { copy step } else { none }
  })
}

// A unit of work keeps at most a word of memory.
fn Puzzle.budget(self) -> Budget {
  if @fits_small_target() { return small_target_budget }
  Budget { left: 4_000_000 + 100 * (i128(@start.size) + @steps.size) }
}

// Each needed value that isn't a goal stands for one more command on offer, its direct setter.
fn Puzzle.fits_small_target(self) -> Bool {
  if @start.size > small_target_settings or @steps.size > small_target_commands { return false }
  needed = Set.of(@steps.flat_map(step => step.needs.map(need => need.fact)))
  @steps.size + needed.count(fact => not @is_goal(fact)) <= small_target_commands
}

fn Puzzle.is_goal(self, fact: Fact) -> Bool {
  fact.setting < @goal_count and fact.level == goal_level
}

fn Puzzle.is_solved_by(self, route: Route) -> Bool {
  proved require @goal_count <= route.levels.size

  route.levels[..@goal_count].all(level => level == goal_level)
}

// Some steps from the start, with the levels that they leave and their price, needs included.
type Route { levels: List<Size>, price: Price = Price {}, places: List<Place> = [] }

fn Route.has(self, fact: Fact) -> Bool {
  proved require fact.setting < @levels.size

  @levels[fact.setting] == fact.level
}

fn Route.gains_from(self, step: Step) -> Bool {
  proved require step.fits(@levels.size)

  step.leaves.any(fact => fact.level != no_level and not @has(fact))
}

fn Route.add(edit self, step: Step) {
  proved require step.fits(@levels.size)
  claim @levels.size == old @levels.size

  for need in step.needs {
    if not @has(need.fact) { @price = @price.plus(need.price) }
    @levels[need.fact.setting] = need.fact.level
  }

  for fact in step.leaves { @levels[fact.setting] = fact.level }
  @price = @price.plus(step.price)
  @places.push(step.place)
}

fn Route.after(self, step: Step) -> Route {
  proved require step.fits(@levels.size)
  claim result.levels.size == @levels.size

  var next = self
  next.add(step)
  next
}

// Adds those of these steps that gain something when their turn comes.
fn Route.add_gainful(edit self, steps: [Step], order: Order) {
  proved require all_fit(steps, @levels.size) and every at in order { at < steps.size }
  claim @levels.size == old @levels.size

  for at in order {
    if @gains_from(steps[at]) { @add(steps[at]) }
  }
}

fn Step.width(self) -> Int { @needs.size + @leaves.size }

type Search {
  budget: Budget,
  // The price of `best`, or else the one that was given.
  to_beat: Price,
  best: List<Place>? = none,
  open: Heap<Prospect> = Heap(),
  // The lowest price at which each state has been reached.
  lowest: Map<List<Size>, Price> = Map(),
}

type Prospect { route: Route, estimate: Price }

// In a tie, the route that's further along goes first.
fn is_before(one: Prospect, other: Prospect) -> Bool {
  (one.estimate, other.route.price) < (other.estimate, one.route.price)
}

fn Search.run(edit self, puzzle: Puzzle, guide: Guide, hint: [Place]) fails OutOfWork {
  proved require guide.fits(puzzle) and @fits(puzzle)

  start = Route { levels: puzzle.start }
  @try_hint_first(puzzle, guide, start, hint)
  @consider(puzzle, guide, start)
  for opener in guide.openers { @consider(puzzle, guide, start.after(opener)) }

  while @open.pop(is_before) is some(Prospect { route, estimate }) {
    invariant @fits(puzzle)
    decreases (@budget.left, @open.size)

    if estimate >= @to_beat { return }
    if @lowest.get(route.levels) is some(price) and price < route.price { continue }

    // On a banked target, this meets the estimate at once.
    @try_simple_ending(puzzle, guide, route)
    if estimate >= @to_beat { return }

    for step in guide.steps {
      @budget.spend(1 + step.width())
      if route.gains_from(step) { @consider(puzzle, guide, route.after(step)) }
    }
  }
}

// Gives the search a good price to beat from the start. It tries the hint's steps that have side
// effects, both as they come and sorted, and leaves the rest to simple steps.
fn Search.try_hint_first(edit self, puzzle: Puzzle, guide: Guide, start: Route, hint: [Place])
    fails OutOfWork {
  proved require guide.fits(puzzle) and start.levels.size == puzzle.start.size
  claim identical(@open, old @open)

  steps = puzzle.steps_for(hint, step => step.leaves.size > 1)
  var route = start
  route.add_gainful(steps, List.filled_by(steps.size, at => at))
  @try_simple_ending(puzzle, guide, route)

  route = start
  route.add_gainful(steps, sorted_by_needs(steps, puzzle, start))
  @try_simple_ending(puzzle, guide, route)
}

// Keeps README's promise that a plan that's cut short selects no bank twice. It spends no work,
// since none is left, and a search that finished would have nothing to gain from it.
fn Search.try_hint_in_runs(edit self, puzzle: Puzzle, hint: [Place]) {
  proved require puzzle.is_valid()

  steps = puzzle.steps_for(hint, _ => true)
  var route = Route { levels: puzzle.start }
  route.add_gainful(steps, in_runs(steps, route))
  @keep_if_best(puzzle, route)
}

// Tries to meet the goals that a route has left by simple steps alone.
fn Search.try_simple_ending(edit self, puzzle: Puzzle, guide: Guide, first: Route) fails OutOfWork {
  proved require guide.fits(puzzle) and first.levels.size == puzzle.start.size
  claim identical(@open, old @open) and if succeeds { @budget.left < old @budget.left }

  @budget.spend(1 + passes_to_sort * guide.simple.sum(step => i128(1 + step.width())))
  var route = first
  route.add_gainful(guide.simple, sorted_by_needs(guide.simple, puzzle, first))
  @keep_if_best(puzzle, route)
}

fn Search.keep_if_best(edit self, puzzle: Puzzle, take route: Route) {
  proved require puzzle.goal_count <= route.levels.size

  if puzzle.is_solved_by(route) and route.price < @to_beat {
    (@to_beat, @best) = (route.price, route.places)
  }
}

// Keeps a route if it may lead to a better plan.
fn Search.consider(edit self, puzzle: Puzzle, guide: Guide, take first: Route) fails OutOfWork {
  proved require guide.fits(puzzle) and @fits(puzzle) and first.levels.size == puzzle.start.size
  claim @fits(puzzle) and @budget.left <= old @budget.left

  var route = first
  for step in guide.loners {
    if route.gains_from(step) and step.needs.all(need => route.has(need.fact)) { route.add(step) }
  }

  @budget.spend(route_weight + 2 * i128(route.levels.size) + 2 * i128(route.places.size))
  @budget.spend(guide.weight)
  if @lowest.get(route.levels) is some(price) and price <= route.price { return }
  estimate = guide.estimate(puzzle, route) else return
  if estimate >= @to_beat { return }
  @lowest[route.levels] = route.price
  @open.push(Prospect { route, estimate }, is_before)
}

// The claims use the definitions below, which are never compiled.

pub spec fn Step.fits(self, setting_count: Int) -> Bool {
  (every need in @needs { need.fact.setting < setting_count })
    and every fact in @leaves { fact.setting < setting_count }
}

pub spec fn all_fit(steps: [Step], setting_count: Int) -> Bool {
  every step in steps { step.fits(setting_count) }
}

pub spec fn Puzzle.is_valid(self) -> Bool {
  @goal_count <= @start.size and all_fit(@steps, @start.size)
}

spec fn Search.fits(self, puzzle: Puzzle) -> Bool {
  every prospect in @open.items() { prospect.route.levels.size == puzzle.start.size }
}

// What the sequencer works out about a puzzle beforehand, so that it tries fewer routes.
part of sequencer

type Guide {
  // The steps that make a waste of all that's sent before them, so that they only come first.
  openers: List<Step>,
  // The rest of the steps. The fields below are about these alone.
  steps: List<Step>,
  // For each goal, the cheapest that meets it and touches nothing else, if any does.
  simple: List<Step>,
  // The simple ones whose setting no other step touches or needs. Such a step may as well be sent
  // as soon as its needs hold.
  loners: List<Step>,
  // For each fact that can be set, a price that can't be avoided in setting it.
  shares: Map<Fact, Price>,
  // For each goal's setting, what's needed by every step that meets it, or part of that.
  sure_needs: Map<Size, List<Fact>>,
  // The work of sending a route's loners and making its estimate.
  weight: Work,
}

fn Guide.of(puzzle: Puzzle) -> Guide {
  proved require puzzle.is_valid()
  claim result.fits(puzzle)

  gains = Set.of(puzzle.steps.flat_map(step => step.gains()))
  var served = Set<Size>()
  for step in puzzle.steps {
    if not step.can_wait() { served.extend(step.gains().map(fact => fact.setting)) }
  }

  var openers = List<Step>(), steps = List<Step>()
  for step in puzzle.steps {
    if step.is_opener(gains, served) { openers.push(step) } else { steps.push(step) }
  }

  simple = simple_among(puzzle, steps)
  loners = loners_among(simple, steps)
  sure_needs = sure_needs_of(puzzle, steps)
  weight = sure_needs.values().sum(facts => 2 * i128(1 + facts.size))
  Guide { openers, simple, loners, shares: shares_of(steps), sure_needs, weight, steps }
}

// The goals and needed values that a step sets.
fn Step.gains(self) -> List<Fact> { @leaves.filter(fact => fact.level != no_level) }

// A step that needs nothing, and touches just one of the puzzle's settings, can wait until after an
// opener. Unlike a direct setter, it may touch settings that aren't in the puzzle.
fn Step.can_wait(self) -> Bool { @needs.is_empty() and @leaves.size == 1 }

// A step that can't wait is a waste before an opener, since the opener needs none of the steps'
// `gains`, and touches all the settings that such steps have `served`.
fn Step.is_opener(self, gains: Set<Fact>, served: Set<Size>) -> Bool {
  not @can_wait()
    and not @needs.any(need => gains.has(need.fact))
    and @leaves.count(fact => served.has(fact.setting)) == served.size
}

fn simple_among(puzzle: Puzzle, steps: [Step]) -> List<Step> {
  claim every step in result { steps.has(step) }

  var cheapest = Map<Fact, Step>()
  for step in steps {
    [fact] = step.leaves else continue
    if cheapest.get(fact) is some(other) and other.price <= step.price { continue }
    if puzzle.is_goal(fact) { cheapest[fact] = step }
  }

  cheapest.values()
}

fn loners_among(simple: [Step], steps: [Step]) -> List<Step> {
  claim every step in result { simple.has(step) }

  var mentioned = Set<Size>(), shared = Set<Size>()
  for step in steps {
    for need in step.needs { shared.add(need.fact.setting) }
    for fact in step.leaves {
      if not mentioned.add(fact.setting) { shared.add(fact.setting) }
    }
  }

  simple.filter(step => not step.leaves.any(fact => shared.has(fact.setting)))
}

// A step that sets several facts divides its cost among them.
fn shares_of(steps: [Step]) -> Map<Fact, Price> {
  var lowest = Map<Fact, Price>()
  for step in steps {
    for need in step.needs { lower(edit lowest, need.fact, need.price) }
    gains = step.gains()
    for fact in gains {
      share = if gains.size == 1 {
        step.price
      } else {
        Price { cost: step.price.cost / gains.size }
      }

      lower(edit lowest, fact, share)
    }
  }

  lowest
}

fn lower(edit prices: Map<Fact, Price>, fact: Fact, price: Price) {
  if not (prices.get(fact) is some(other) and other <= price) { prices[fact] = price }
}

// Only a goal that just one step meets is given any. If a goal is needed itself, then meeting that
// need meets it too, but it has a direct step and so is given none.
fn sure_needs_of(puzzle: Puzzle, steps: [Step]) -> Map<Size, List<Fact>> {
  proved require all_fit(steps, puzzle.start.size)
  claim needs_fit(result, puzzle.start.size)

  var needs = Map<Size, List<Fact>>()
  for step in steps {
    for fact in step.leaves {
      if not puzzle.is_goal(fact) { continue }
      is_first = not needs.has(fact.setting)
      needs[fact.setting] = if is_first { step.needs.map(need => need.fact) } else { [] }
    }
  }

  needs
}

// A price that no solution beginning with this route can beat, or none if there's no such solution.
// It counts the facts that still have to be set. A step pays for each one that it takes off that
// list, so an estimate never falls along a route, and the search goes through each state just once.
fn Guide.estimate(self, puzzle: Puzzle, route: Route) -> Price? {
  proved require @fits(puzzle) and route.levels.size == puzzle.start.size

  var missing = Set<Fact>()
  for setting in 0..puzzle.goal_count {
    if route.has(goal_on(setting)) { continue }
    missing.add(goal_on(setting))
    for fact in try @sure_needs.get(setting) {
      if route.has(fact) { continue }
      missing.add(fact)

      // Meeting a need on a setting that has a goal means setting the goal, now or afterwards.
      if fact.setting < puzzle.goal_count { missing.add(goal_on(fact.setting)) }
    }
  }

  var price = route.price
  for fact in missing { price = price.plus(try @shares.get(fact)) }
  price
}

fn goal_on(setting: Size) -> Fact { Fact { setting, level: goal_level } }

spec fn needs_fit(needs: Map<Size, List<Fact>>, setting_count: Int) -> Bool {
  every _, facts in needs {
    every fact in facts { fact.setting < setting_count }
  }
}

spec fn Guide.fits(self, puzzle: Puzzle) -> Bool {
  count = puzzle.start.size
  puzzle.is_valid()
    and all_fit(@openers, count)
    and all_fit(@steps, count)
    and all_fit(@simple, count)
    and all_fit(@loners, count)
    and needs_fit(@sure_needs, count)
}

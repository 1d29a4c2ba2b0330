import random

const no_limit = Price { cost: 1 << 40 }

// Mixes writes that need a bank or two, steps with side effects, and resets of all or most
// settings.
fn random_puzzle(seed: u64) -> Puzzle {
  var rng = random.new(seed), steps = List<Step>()
  count = 2 + rng.below(5)
  goal_count = 1 + rng.below(count)

  // Any of the last few settings' three values may be needed.
  first_needed = rng.below(count)
  var needs = List<Need>()
  for setting in first_needed..count {
    for level in 1..=3 {
      need = Need { fact: Fact { setting, level }, price: random_price(edit rng, 0) }
      needs.push(need)
      if setting < goal_count and level == goal_level {
        steps.push(Step { place: steps.size, price: need.price, needs: [], leaves: [need.fact] })
      }
    }
  }

  percent_wide = rng.below(3) * 25
  for at in 0..goal_count + rng.below(6) {
    var leaves: List<Fact> = [goal_on(at % goal_count)]
    if rng.below(100) < percent_wide or at >= goal_count and rng.below(2) == 0 {
      leaves = List.filled_by(count, setting => {
        Fact { setting, level: rng.below(if setting < first_needed { 2 } else { 4 }) }
      })

      rng.shuffle(edit leaves)
      leaves.truncate(1 + rng.below(2 * count))
    }

    rng.shuffle(edit needs)
    own = Map.of(needs[..rng.below(3)], need => (need.fact.setting, need)).values()
    resets = rng.below(2)
    steps.push(Step {
      place: steps.size,
      price: random_price(edit rng, resets),
      needs: own,
      leaves,
    })
  }

  Puzzle { start: List.filled_by(count, _ => rng.below(3)), goal_count, steps }
}

fn random_price(edit rng: random.Rng, resets: Int) -> Price {
  Price { cost: rng.below(7), resets, commands: 1 }
}

// The model makes each need's direct setter a step, and tries every step from every state in which
// its needs hold.
fn lowest_price(puzzle: Puzzle) -> Price? {
  supplies = Set.of(puzzle.steps.flat_map(step => step.needs))
  steps = puzzle.steps
    + supplies.map(need => Step { place: 0, price: need.price, needs: [], leaves: [need.fact] })

  var lowest = Map<List<Size>, Price>(), queue = Deque<(List<Size>, Price)>()
  queue.push_back((puzzle.start, Price {}))
  while queue.pop_front() is some((levels, price)) {
    if lowest.get(levels) is some(other) and other <= price { continue }
    lowest[levels] = price
    for step in steps {
      if step.needs.any(need => levels[need.fact.setting] != need.fact.level) { continue }
      var next = copy levels
      for fact in step.leaves { next[fact.setting] = fact.level }
      queue.push_back((next, price.plus(step.price)))
    }
  }

  lowest.filter((levels, _) => levels[..puzzle.goal_count].all(level => level == 1)).values().min()
}

// Returns none if the order leaves a goal unmet.
fn price_if_solved(puzzle: Puzzle, places: [Place]) -> Price? {
  var levels = copy puzzle.start, price = Price {}
  for step in places.map(place => puzzle.steps[place]) {
    for need in step.needs {
      if levels[need.fact.setting] != need.fact.level { price = price.plus(need.price) }
      levels[need.fact.setting] = need.fact.level
    }

    for fact in step.leaves { levels[fact.setting] = fact.level }
    price = price.plus(step.price)
  }

  if levels[..puzzle.goal_count].all(level => level == 1) { price } else { none }
}

test "an order is found whenever one exists, and it works, and none is cheaper" {
  set_time_limit(120s)
  for seed in 0..3_000 {
    puzzle = random_puzzle(u64(seed))
    answer = improve(puzzle, [], no_limit)
    expect not answer.is_cut_short
    places = answer.places else {
      expect lowest_price(puzzle) is none
      continue
    }

    price = price_if_solved(puzzle, places) else panic("the order for seed {seed} doesn't work")
    expect lowest_price(puzzle) == price
    expect improve(puzzle, [], price) == Answer { places: none, is_cut_short: false }
  }
}

// Each of 21 values is needed by some of 9 steps, which undo one another, so estimates say little.
fn tangled_puzzle(seed: u64) -> Puzzle {
  var rng = random.new(seed)
  steps = List.filled_by(9, place => {
    var settings = List<Size>.filled_by(6, setting => setting)
    rng.shuffle(edit settings)
    needs = settings[..3].map(setting => {
      level = 2 + rng.below(3 + setting % 2)
      Need { fact: Fact { setting, level }, price: Price { cost: level, commands: 1 } }
    })

    var leaves = settings[3..3 + rng.below(3)].map(setting => goal_on(setting))
    leaves.extend(needs[..1 + rng.below(3)].map(need => goal_on(need.fact.setting)))
    Step { place, price: random_price(edit rng, 0), needs, leaves }
  })

  Puzzle { start: List.filled(6, no_level), goal_count: 6, steps }
}

test "a puzzle with six settings and thirty commands isn't cut short" {
  set_time_limit(120s)
  for seed in 0..20 {
    puzzle = tangled_puzzle(u64(seed))
    answer = improve(puzzle, [], no_limit)
    expect puzzle.fits_small_target() and not answer.is_cut_short
    expect (if answer.places is some(found) { price_if_solved(puzzle, found) } else { none })
      == lowest_price(puzzle)
  }
}

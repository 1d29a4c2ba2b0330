import random

fn move(place: Place, cost: Int, take fixes: List<Size>, take spoils: List<Size> = []) -> Move {
  Move { place, price: Price { cost, commands: 1 }, fixes, spoils }
}

fn cheapest_plan(problem: Problem) -> Plan? {
  found = answer(problem)
  expect not found.is_cut_short
  found.plan
}

fn places_for(take stale: List<Size>, take moves: List<Move>) -> List<Place>? {
  cheapest_plan(Problem { stale, moves })?.places
}

test "a move comes before the one that mends what it spoils" {
  expect places_for([1], [move(0, 1, [0]), move(1, 1, [1], [0])]) == [1, 0]
}

test "the best bargain isn't always part of the cheapest plan" {
  moves = [move(0, 3, [1, 2, 3, 4]), move(1, 3, [0, 1, 2]), move(2, 3, [3, 4, 5])]
  expect places_for([0, 1, 2, 3, 4, 5], moves)?.sorted() == [1, 2]
}

test "two moves that undo each other have no plan" {
  expect places_for([0], [move(0, 1, [0], [1]), move(1, 1, [1], [0])]) is none
}

test "a hundred pairs under two overlapping resets aren't tried in every combination" {
  settings = List<Size>.filled_by(200, setting => setting)
  var moves: List<Move> = [move(0, 5, settings[..121]), move(1, 5, settings[81..])]
  for setting in settings {
    moves.push(move(moves.size, 1, [setting], if setting % 2 == 0 { [setting + 1] } else { [] }))
  }

  expect places_for(settings, moves)?.sorted() == [0, 1]
}

test "setters that each spoil two later settings are put in order without a search" {
  settings = List<Size>.filled_by(300, setting => setting)
  moves = settings.map(setting => {
    move(
      setting,
      1,
      [setting],
      settings.filter(other => other == setting + 7 or other == setting * 2 + 8),
    )
  })

  expect places_for(settings, moves)?.sorted() == settings
}

// The model holds the stale settings as the bits of a number, and tries every move from every
// state.

fn bits(settings: [Size]) -> Int { settings.sum(setting => 1 << setting) }

fn stale_after(stale: Int, sent: Move) -> Int { (stale & ~bits(sent.fixes)) | bits(sent.spoils) }

type Total = (Int, Int, Int)

fn total_after(total: Total, sent: Move) -> Total {
  (total.0 + sent.price.cost, total.1 + sent.price.resets, total.2 + 1)
}

fn lowest_total(problem: Problem) -> Total? {
  var lowest = Map<Int, Total>(), queue = Deque<Int>()
  lowest[bits(problem.stale)] = (0, 0, 0)
  queue.push_back(bits(problem.stale))
  while queue.pop_front() is some(stale) {
    for sent in problem.moves {
      next = stale_after(stale, sent)
      total = total_after(lowest[stale], sent)
      if lowest.get(next) is some(other) and other <= total { continue }
      lowest[next] = total
      queue.push_back(next)
    }
  }

  lowest.get(0)
}

// Mixes simple moves, moves with a side effect or two, and wide ones that nest or overlap.
fn random_problem(seed: u64) -> Problem {
  var rng = random.new(seed), moves = List<Move>()
  count = 1 + rng.below(7)
  for place in 0..rng.below(15) {
    var settings = List<Size>.filled_by(count, setting => setting)
    rng.shuffle(edit settings)
    widths = [1, 1, 2, 3, count, 1 + rng.below(count)]
    settings.truncate(widths[rng.below(widths.size)])
    spoils = settings.split_off(1 + rng.below(settings.size))
    price = Price { cost: rng.below(6), resets: rng.below(2), commands: 1 }
    moves.push(Move { place, price, fixes: settings, spoils })
  }

  stale = List<Size>.filled_by(count, setting => setting).filter(_ => rng.below(2) == 0)
  Problem { stale, moves }
}

// Returns none if the plan leaves a setting stale.
fn total_if_solved(problem: Problem, plan: Plan) -> Total? {
  var stale = bits(problem.stale), total: Total = (0, 0, 0)
  for place in plan.places {
    stale = stale_after(stale, problem.moves[place])
    total = total_after(total, problem.moves[place])
  }

  if stale == 0 { total } else { none }
}

test "a plan is found whenever one exists, and it works, and none is cheaper" {
  for seed in 0..5_000 {
    problem = random_problem(u64(seed))
    plan = cheapest_plan(problem) else {
      expect lowest_total(problem) is none and not stuck(problem).is_empty()
      continue
    }

    expect total_if_solved(problem, plan) is some(total) and lowest_total(problem) == total
  }
}

test "a quick plan is found whenever one exists, and one move and simple ones cost no less" {
  for seed in 0..5_000 {
    problem = random_problem(u64(seed))
    plan = quick_plan(problem) else {
      expect lowest_total(problem) is none
      continue
    }

    total = total_if_solved(problem, plan) else panic("the plan for seed {seed} doesn't work")
    simple = problem.moves.filter(move => move.fixes.size == 1 and move.spoils.is_empty())
    if lowest_total(Problem { stale: problem.stale, moves: simple }) is some(alone) {
      expect total <= alone
    }

    for first in problem.moves {
      stale = problem.stale.filter(setting => not first.fixes.has(setting)) + first.spoils
      rest = lowest_total(Problem { stale: Set.of(stale).keys(), moves: simple }) else continue
      expect total <= total_after(rest, first)
    }
  }
}

test "a quick plan uses several wide moves, and mends what they spoil" {
  var moves: List<Move> = [move(0, 3, [0, 1, 2], [3]), move(1, 3, [4, 5, 6], [7])]
  for setting in 0..8 { moves.push(move(moves.size, 2, [setting])) }

  expect quick_plan(Problem { stale: [0, 1, 2, 4, 5, 6, 7], moves })?.price.cost == 10
}

// This was found by changing a problem's moves at random, and keeping the changes that added work.
test "six settings and thirty moves aren't cut short, even if their leaders take too long" {
  moves: List<Move> = [
    move(0, 206, [2], [0, 3, 4, 1, 5]),
    move(1, 28, [1, 5], [3, 2, 4]),
    move(2, 5, [0, 5]),
    move(3, 0, [4, 0], [3, 5]),
    move(4, 9, [1, 2], [3, 5, 4]),
    move(5, 2, [0, 5]),
    move(6, 613, [1, 5], [3, 2, 4]),
    move(7, 469, [0, 4]),
    move(8, 701, [0, 2]),
    move(9, 3, [0, 1], [2, 5, 4, 3]),
    move(10, 531, [5, 0]),
    move(11, 921, [3, 5], [1, 0]),
    move(12, 612, [2, 0]),
    move(13, 9, [5, 0]),
    move(14, 5, [5, 0]),
    move(15, 1, [2], [3, 0]),
    move(16, 9, [5], [4, 1, 2, 0, 3]),
    move(17, 380, [0, 1, 5], [4, 2, 3]),
    move(18, 803, [0, 2]),
    move(19, 912, [0, 5]),
    move(20, 2, [0], [3, 2, 1, 5, 4]),
    move(21, 610, [1, 0]),
    move(22, 6, [1, 5], [4, 3, 2]),
    move(23, 0, [1, 5], [2, 4, 3]),
    move(24, 8, [1], [3, 5, 4, 0, 2]),
    move(25, 7, [5, 1], [2, 3, 4]),
    move(26, 6, [0, 2]),
    move(27, 351, [1, 0], [2, 4]),
    move(28, 6, [0, 2]),
    move(29, 544, [0, 4], [5]),
  ]

  problem = Problem { stale: [0, 1, 2, 3, 4, 5], moves }
  found = answer(problem)
  expect not found.is_cut_short
  expect found.plan is some(plan) and total_if_solved(problem, plan) == lowest_total(problem)
}

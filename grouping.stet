// Orders steps without a search, so that those with the same needs come together and each need is
// set seldom. There are two orders, and `Route.add_gainful` sends either:
// - `sorted_by_needs` is quick, but ignores side effects, so a later step may undo an earlier one.
//   That suits the simple steps, which `Search.try_simple_ending` ends a route with. Before the
//   search, `Search.try_hint_first` also tries it on the hint's steps that do have side effects.
// - `in_runs` is slower, but keeps each step behind those that could undo it. If the search is cut
//   short, `Search.try_hint_in_runs` tries it on the whole hint.
part of sequencer

// Positions in a list of steps, in the order that they would be sent.
type Order = List<Size>

// The fields compare in order, and false comes first. So the steps with no needs come last.
data StepRank { needs_nothing: Bool, needs: List<NeedRank> }

StepRank is Ordered

// On each needed setting, the value that holds goes first, and the goal last.
data NeedRank { setting: Size, is_unmet: Bool, is_goal: Bool, level: Size }

NeedRank is Ordered

fn rank_of(step: Step, puzzle: Puzzle, start: Route) -> StepRank {
  proved require step.fits(start.levels.size)

  var needs = step.needs.map(need => NeedRank {
    setting: need.fact.setting,
    is_unmet: not start.has(need.fact),
    is_goal: puzzle.is_goal(need.fact),
    level: need.fact.level,
  })

  needs.sort()
  StepRank { needs_nothing: needs.is_empty(), needs }
}

// Sorts these steps by their ranks, for sending after `start`.
fn sorted_by_needs(steps: [Step], puzzle: Puzzle, start: Route) -> Order {
  proved require all_fit(steps, start.levels.size)
  claim every at in result { at < steps.size }

  // With `map` and a closure that sorts, an importer couldn't prove a claim about its device.
  var ranked = List<(StepRank, Size)>()
  for at, step in steps { ranked.push((rank_of(step, puzzle, start), at)) }

  ranked.sort_with((one, other) => one.0 < other.0)
  ranked.map(((_, at)) => at)
}

// Runs that wait for each other in a cycle never settle. Otherwise each pass settles at least one,
// so this is enough for 200 settings, and keeps a larger plan's time in proportion to its size.
const max_passes = 200

// Reorders steps that work when they're sent after `start`, so that those with the same needs are
// sent in one run.
fn in_runs(steps: [Step], start: Route) -> Order {
  proved require all_fit(steps, start.levels.size)
  claim every at in result { at < steps.size }

  var schedule = Schedule {}, order = List<(Turn, Size)>()
  for pass in 1..=max_passes {
    order = schedule.revise(pass, start, steps)
    if schedule.turns.all((_, turn) => turn.pass < pass) { break }
  }

  order.sort()
  order.map(((_, at)) => at)
}

// When a run last went to the back: in which pass, and at which step. The default is for the steps
// that can be sent before any need is set.
data Turn { pass: Int = 0, at: Size = 0 }

Turn is Ordered

type Schedule { turns: Map<List<Need>, Turn> = Map() }

// Returns each step's turn and position. A step that meets a goal stays behind the earlier steps
// that touch its setting, so that none of those can undo it.
fn Schedule.revise(edit self, pass: Int, start: Route, steps: [Step]) -> List<(Turn, Size)> {
  proved require all_fit(steps, start.levels.size)
  claim every entry in result { entry.1 < steps.size }

  var order = List<(Turn, Size)>(), last_touches = List.filled(start.levels.size, Turn {})
  for at, step in steps {
    var turn = Turn {}
    for fact in step.leaves {
      if fact.level == goal_level { turn = max(turn, last_touches[fact.setting]) }
    }

    if step.needs.any(need => turn > (Turn {}) or not start.has(need.fact)) {
      // A run that's new, or that would come too early for this step, goes to the back.
      edit run_turn = @turns.get_or_insert(step.needs, Turn { pass, at })
      if run_turn < turn { run_turn = Turn { pass, at } }
      turn = run_turn
    }

    for fact in step.leaves {
      last_touches[fact.setting] = max(last_touches[fact.setting], turn)
    }

    order.push((turn, at))
  }

  order
}

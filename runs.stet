// Reorders a plan without a search, so that the steps with the same needs are sent in one run.
part of sequencer

// Runs that wait for each other in a cycle never settle. Otherwise each pass settles at least one,
// so this is enough for 200 settings, and keeps a larger plan's time in proportion to its size.
const max_passes = 200

// `hint` is the commands of a plan that works.
fn Puzzle.in_runs(self, hint: [Size]) -> Route {
  proved require @is_valid()
  claim result.levels.size == @start.size

  by_command = Map.of(@steps, step => (step.command, step))
  steps = hint.filter_map(command => copy by_command.get(command))
  var route = Route { levels: @start }
  var schedule = Schedule {}, order = List<(Turn, Size)>()
  for pass in 1..=max_passes {
    order = schedule.revise(pass, route, steps)
    if schedule.turns.all((_, turn) => turn.pass < pass) { break }
  }

  for (_, at) in order.sorted() {
    if route.gains_from(steps[at]) { route.add(steps[at]) }
  }

  route
}

// When a run last went to the back: in which pass, and at which step. The default is for the steps
// that can be sent before any need is set.
data Turn { pass: Int = 0, at: Size = 0 }

Turn is Ordered

type Schedule { turns: Map<List<Need>, Turn> = Map() }

// Returns each step's turn and position. A step that meets a goal stays behind the earlier steps
// that touch its setting, so that none of those can undo it.
fn Schedule.revise(edit self, pass: Int, start: Route, steps: [Step]) -> List<(Turn, Size)> {
  proved require all_fit(steps, start.levels.size)
  claim every entry in result { entry.1 < steps.size }

  var order = List<(Turn, Size)>(), last_touches = List.filled(start.levels.size, Turn {})
  for at, step in steps {
    var turn = Turn {}
    for fact in step.leaves {
      if fact.level == goal_level { turn = max(turn, last_touches[fact.setting]) }
    }

    if step.needs.any(need => turn > (Turn {}) or not start.has(need.fact)) {
      // A run that's new, or that would come too early for this step, goes to the back.
      edit run_turn = @turns.get_or_insert(step.needs, Turn { pass, at })
      if run_turn < turn { run_turn = Turn { pass, at } }
      turn = run_turn
    }

    for fact in step.leaves {
      last_touches[fact.setting] = max(last_touches[fact.setting], turn)
    }

    order.push((turn, at))
  }

  order
}

// The lemmas that shadow.stet's claims rest on.
part of shadow

// Commands that don't touch a setting make no difference to what's known of it.
proof fn untouched_by_rest<D: Device>(
  device: D,
  setting: D.Setting,
  before: D.Value?,
  commands: [D.Command],
  count: Int,
) {
  require 0 <= count <= commands.size
  require not commands[count..].any(command => touches(device, command, setting))
  claim identical(
    after_commands(device, setting, before, commands),
    after_commands(device, setting, before, commands[..count]),
  )

  if count < commands.size {
    earlier = commands[..commands.size - 1]
    untouched_by_rest(device, setting, before, earlier, count)
    prove not touches(device, commands[earlier.size], setting)
  }
}

spec fn Shadow.has_goals(self, used: [D.Setting], goals: Values<D>) -> Bool {
  (every setting in used { goals.has(setting) }) and every setting, goal in goals {
    used.has(setting) and identical(@wanted(setting), some(goal))
  }
}

spec fn meets<D: Device>(goals: Values<D>, at: Size, value: D.Value?) -> Bool {
  at < goals.size and value is some(known) and known == goals.value_at(at)
}

// `stale` has those of the first `count` goals that aren't known to be met.
spec fn Shadow.has_stale(self, goals: Values<D>, count: Size, stale: [Size]) -> Bool {
  every at: Size {
    stale.has(at)
      == (at < count and at < goals.size and not meets<D>(goals, at, @known(goals.key_at(at))))
  }
}

// What some effects do to the goal at a position.
spec fn goal_outcome<D: Device>(
  device: D,
  goals: Values<D>,
  at: Size,
  effects: [Effect<D.Setting, D.Value>],
) -> Outcome {
  if at >= goals.size { return :untouched }
  last = effects.last() else return :untouched
  match last {
    :sets(value) if device.setting_of(value) == goals.key_at(at) => if value == goals.value_at(at) {
      :fixed
    } else {
      :spoiled
    }
    :clobbers(setting) if setting == goals.key_at(at) => :spoiled
    else => goal_outcome(device, goals, at, effects[..effects.size - 1])
  }
}

proof fn goal_after_effects<D: Device>(
  device: D,
  goals: Values<D>,
  at: Size,
  before: D.Value?,
  effects: [Effect<D.Setting, D.Value>],
) {
  require at < goals.size
  claim meets<D>(goals, at, after_effects(device, goals.key_at(at), before, effects))
    == match goal_outcome(device, goals, at, effects) {
      :fixed => true
      :spoiled => false
      :untouched => meets<D>(goals, at, before)
    }

  if effects.size > 0 {
    goal_after_effects(device, goals, at, before, effects[..effects.size - 1])
  }
}

// Each move does to the goals what its command does, and a command that has no move meets none.
spec fn are_moves_for<D: Device>(
  device: D,
  goals: Values<D>,
  offered: [D.Command],
  moves: [Move],
) -> Bool {
  (every move in moves {
    move.command < offered.size and every at: Size {
      move.outcome(at) == goal_outcome(device, goals, at, device.effects(offered[move.command]))
    }
  })
    and every index, command in offered {
      (any move in moves { move.command == index }) or every at: Size {
        goal_outcome(device, goals, at, device.effects(command)) != :fixed
      }
    }
}

spec fn Shadow.poses(self, goals: Values<D>, offered: [D.Command], problem: Problem) -> Bool {
  @has_stale(goals, goals.size, problem.stale)
    and are_moves_for(@device, goals, offered, problem.moves)
}

// `picks` has the commands' places in `offered`.
spec fn are_picked<D: Device>(offered: [D.Command], picks: [Size], commands: [D.Command]) -> Bool {
  picks.size == commands.size and every i, pick in picks {
    pick < offered.size and identical(commands[i], offered[pick])
  }
}

// The planner is right about whether a goal is met after some commands.
proof fn replay<D: Device>(
  mirror: Shadow<D>,
  goals: Values<D>,
  offered: [D.Command],
  problem: Problem,
  picks: [Size],
  commands: [D.Command],
  at: Size,
) {
  require at < goals.size, mirror.poses(goals, offered, problem)
  require are_picked<D>(offered, picks, commands)
  claim if problem.is_stale_after(picks, at) {
    not mirror.meets_after(goals, at, commands)
  } else if every pick in picks { planner.find(problem.moves, pick) is not none } {
    mirror.meets_after(goals, at, commands)
  }

  if picks.size > 0 {
    count = picks.size - 1
    setting = goals.key_at(at)
    replay(mirror, goals, offered, problem, picks[..count], commands[..count], at)
    before = after_commands(mirror.device, setting, mirror.known(setting), commands[..count])
    effects = mirror.device.effects(commands[count])
    goal_after_effects(mirror.device, goals, at, before, effects)
    prove identical(commands[count], offered[picks[count]])
    prove if planner.find(problem.moves, picks[count]) is some(move) {
      move.outcome(at) == goal_outcome(mirror.device, goals, at, effects)
    } else {
      goal_outcome(mirror.device, goals, at, effects) != :fixed
    }
  }
}

spec fn Shadow.meets_after(self, goals: Values<D>, at: Size, commands: [D.Command]) -> Bool {
  at < goals.size
    and meets<D>(
      goals,
      at,
      after_commands(@device, goals.key_at(at), @known(goals.key_at(at)), commands),
    )
}

proof fn solution_works<D: Device>(
  mirror: Shadow<D>,
  used: [D.Setting],
  goals: Values<D>,
  offered: [D.Command],
  problem: Problem,
  picks: [Size],
  commands: [D.Command],
) {
  require mirror.has_goals(used, goals), mirror.poses(goals, offered, problem)
  require are_picked<D>(offered, picks, commands), problem.is_solved_by(picks)
  require every pick in picks { planner.find(problem.moves, pick) is not none }
  claim mirror.would_be_ready(used, commands)

  prove every at in 0..goals.size { mirror.meets_after(goals, at, commands) } by {
    replay(mirror, goals, offered, problem, picks, commands, at)
  }

  prove every setting in used {
    goals.position(setting) is some(at) and mirror.meets_after(goals, at, commands)
  }
}

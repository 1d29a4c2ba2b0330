// The lemmas that shadow.stet's claims rest on.
part of shadow

spec fn Shadow.has_goals(self, used: [D.Setting], goals: Values<D>) -> Bool {
  (every setting in used { goals.has(setting) }) and every setting, goal in goals {
    used.has(setting) and identical(@wanted(setting), some(goal))
  }
}

spec fn meets<D: Device>(goals: Values<D>, at: Size, value: D.Value?) -> Bool {
  at < goals.size and value is some(known) and known == goals.value_at(at)
}

// `stale` has those of the first `count` goals that aren't known to be met.
spec fn Shadow.has_stale(self, goals: Values<D>, count: Size, stale: [Size]) -> Bool {
  every at: Size {
    stale.has(at)
      == (at < count and at < goals.size and not meets<D>(goals, at, @known(goals.key_at(at))))
  }
}

// What some effects do to the goal at a position.
spec fn goal_outcome<D: Device>(
  device: D,
  goals: Values<D>,
  at: Size,
  effects: [Effect<D.Setting, D.Value>],
) -> Outcome {
  if at >= goals.size { return :untouched }
  last = effects.last() else return :untouched
  match last {
    :sets(value) if device.setting_of(value) == goals.key_at(at) => if value == goals.value_at(at) {
      :fixed
    } else {
      :spoiled
    }
    :clobbers(setting) if setting == goals.key_at(at) => :spoiled
    else => goal_outcome(device, goals, at, effects[..effects.size - 1])
  }
}

proof fn goal_after_effects<D: Device>(
  device: D,
  goals: Values<D>,
  at: Size,
  before: D.Value?,
  effects: [Effect<D.Setting, D.Value>],
) {
  require at < goals.size
  claim meets<D>(goals, at, after_effects(device, goals.key_at(at), before, effects))
    == match goal_outcome(device, goals, at, effects) {
      :fixed => true
      :spoiled => false
      :untouched => meets<D>(goals, at, before)
    }

  if effects.size > 0 {
    goal_after_effects(device, goals, at, before, effects[..effects.size - 1])
  }
}

// Each move does to the goals what its glued command does, and a command that has no move meets
// none.
spec fn are_moves_for<D: Device>(
  device: D,
  goals: Values<D>,
  offered: [D.Command],
  moves: [Move],
) -> Bool {
  (every move in moves {
    move.place < offered.size and every at: Size {
      move.outcome(at) == goal_outcome(device, goals, at, glued(device, offered[move.place]))
    }
  })
    and every place, command in offered {
      (any move in moves { move.place == place }) or every at: Size {
        goal_outcome(device, goals, at, glued(device, command)) != :fixed
      }
    }
}

spec fn Shadow.poses(self, goals: Values<D>, offered: [D.Command], problem: Problem) -> Bool {
  @has_stale(goals, goals.size, problem.stale)
    and are_moves_for(@device, goals, offered, problem.moves)
}

// `places` has the commands' places in `offered`.
spec fn are_placed<D: Device>(
  offered: [D.Command],
  places: [Place],
  commands: [D.Command],
) -> Bool {
  places.size == commands.size and every i, place in places {
    place < offered.size and identical(commands[i], offered[place])
  }
}

// The planner is right about whether a goal is met after some glued commands.
proof fn replay<D: Device>(
  mirror: Shadow<D>,
  goals: Values<D>,
  offered: [D.Command],
  problem: Problem,
  places: [Place],
  at: Size,
) {
  require at < goals.size, mirror.poses(goals, offered, problem), are_places(offered.size, places)
  claim if problem.is_stale_after(places, at) {
    not meets<D>(goals, at, mirror.after_glued(goals.key_at(at), offered, places))
  } else if every place in places { planner.find(problem.moves, place) is not none } {
    meets<D>(goals, at, mirror.after_glued(goals.key_at(at), offered, places))
  }

  if places.size > 0 {
    count = places.size - 1
    replay(mirror, goals, offered, problem, places[..count], at)
    before = mirror.after_glued(goals.key_at(at), offered, places[..count])
    effects = glued(mirror.device, offered[places[count]])
    goal_after_effects(mirror.device, goals, at, before, effects)
  }
}

spec fn Shadow.meets_after(self, goals: Values<D>, at: Size, commands: [D.Command]) -> Bool {
  at < goals.size
    and meets<D>(
      goals,
      at,
      after_commands(@device, goals.key_at(at), @known(goals.key_at(at)), commands),
    )
}

spec fn Shadow.meets_all(self, goals: Values<D>, commands: [D.Command]) -> Bool {
  opaque
  every at in 0..goals.size { @meets_after(goals, at, commands) }
}

spec fn Shadow.is_plan_for(self, goals: Values<D>, offer: Offer<D>, commands: [D.Command]) -> Bool {
  @meets_all(goals, commands) and offer.has_all(commands) and @meets_needs(commands)
}

// After these commands, the target would be known to have these values.
spec fn Shadow.ends_with(self, values: Values<D>, commands: [D.Command]) -> Bool {
  every setting, value in values {
    after_commands(@device, setting, @known(setting), commands) == some(value)
  }
}

proof fn goals_mean_ready<D: Device>(mirror: Shadow<D>, used: [D.Setting], goals: Values<D>) {
  require mirror.has_goals(used, goals)
  claim every commands: List<D.Command> {
    mirror.meets_all(goals, commands) == mirror.would_be_ready(used, commands)
  }
}

proof fn solution_works<D: Device>(
  mirror: Shadow<D>,
  goals: Values<D>,
  offered: [D.Command],
  problem: Problem,
  places: [Place],
) {
  require mirror.poses(goals, offered, problem), problem.is_solved_by(places)
  require every place in places { planner.find(problem.moves, place) is not none }
  claim are_places(offered.size, places) and mirror.glued_meet_all(goals, offered, places)

  prove every at in 0..goals.size {
    meets<D>(goals, at, mirror.after_glued(goals.key_at(at), offered, places))
  } by {
    replay(mirror, goals, offered, problem, places, at)
  }
}

// `commands` has the setters of the first `count` goals.
spec fn are_setters_for<D: Device>(
  device: D,
  goals: Values<D>,
  count: Size,
  commands: [D.Command],
) -> Bool {
  count <= goals.size
    and (every command in commands {
      any at in 0..count { is_among(command, device.setters(goals.value_at(at))) }
    })
    and every at in 0..count {
      every command in device.setters(goals.value_at(at)) { is_among(command, commands) }
    }
}

spec fn are_priced<D: Device>(device: D, offer: Offer<D>, moves: [Move]) -> Bool {
  every move in moves { move.price.exact() == offer.exact_glued(device, move.place) }
}

// If the commands need nothing, their glued price is no lower than the true one, and no higher if
// no setter was picked from among the resets.
proof fn places_are_priced<D: Device>(
  mirror: Shadow<D>,
  offer: Offer<D>,
  places: [Place],
  commands: [D.Command],
) {
  require offer.is_valid(mirror.device), are_placed<D>(offer.commands, places, commands)
  require need_nothing(mirror.device, commands)
  claim offer.plan_price(mirror.device, commands)
    .is_at_most(offer.glued_total(mirror.device, places))
  claim if every i, place in places {
    place < offer.setter_count or not offer.has_setter(commands[i])
  } {
    offer.glued_total(mirror.device, places).is_at_most(offer.plan_price(mirror.device, commands))
  }

  if places.size > 0 {
    count = places.size - 1
    places_are_priced(mirror, offer, places[..count], commands[..count])
    needless_has_no_glue(mirror.device, offer, places[count])
  }
}

// The first place of each command in `offered`.
spec fn first_places<Command: Exact>(offered: [Command], commands: [Command]) -> [Place] {
  require offered.size <= Size.max_items()

  commands.map(command => Size(offered.find_where(other => identical(other, command)) else 0))
}

proof fn plan_is_solution<D: Device>(
  mirror: Shadow<D>,
  goals: Values<D>,
  offer: Offer<D>,
  problem: Problem,
  rival: [D.Command],
) {
  require offer.is_valid(mirror.device), problem.is_valid()
  require mirror.poses(goals, offer.commands, problem), mirror.is_plan_for(goals, offer, rival)
  require are_priced(mirror.device, offer, problem.moves)
  claim if is_plain(mirror.device, rival) {
    planner.is_plain(problem.moves, first_places(offer.commands, rival))
  }

  claim problem.is_solved_by(first_places(offer.commands, rival))
  claim if need_nothing(mirror.device, rival) {
    planner.total_of(problem.moves, first_places(offer.commands, rival))
      .is_at_most(offer.plan_price(mirror.device, rival))
  }

  offered = offer.commands
  places = first_places(offered, rival)
  prove are_placed<D>(offered, places, rival)
  moves_are_glued(mirror.device, offer, problem.moves, places)
  if need_nothing(mirror.device, rival) { places_are_priced(mirror, offer, places, rival) }
  prove every at: Size { not problem.is_stale_after(places, at) } by {
    if at < goals.size {
      replay(mirror, goals, offered, problem, places, at)
      gluing_changes_nothing(mirror, goals.key_at(at), offered, places, rival)
    } else {
      planner.outcome_has_cause(problem.moves, places, at)
    }
  }

  prove every at, place in places {
    if mirror.device.needs(rival[at]).size == 0
        and are_on_one_setting(mirror.device, mirror.device.effects(rival[at]))
        and planner.find(problem.moves, place) is some(move) {
      move.fixes.size == 1 and move.spoils.size == 0
    }
  } by {
    if planner.find(problem.moves, place) is some(move) {
      one_setting_is_simple(mirror.device, goals, mirror.device.effects(rival[at]), move)
    }
  }
}

proof fn outcome_has_effect<D: Device>(
  device: D,
  goals: Values<D>,
  at: Size,
  effects: [Effect<D.Setting, D.Value>],
) {
  claim if goal_outcome(device, goals, at, effects) != :untouched {
    at < goals.size and any effect in effects { setting_under(device, effect) == goals.key_at(at) }
  }

  if effects.size > 0 {
    outcome_has_effect(device, goals, at, effects[..effects.size - 1])
  }
}

proof fn one_setting_is_simple<D: Device>(
  device: D,
  goals: Values<D>,
  effects: [Effect<D.Setting, D.Value>],
  move: Move,
) {
  require move.is_valid(), are_on_one_setting(device, effects)
  require every at: Size { move.outcome(at) == goal_outcome(device, goals, at, effects) }
  claim move.fixes.size == 1 and move.spoils.size == 0

  outcome_has_effect(device, goals, move.fixes[0], effects)
  if move.fixes.size > 1 { outcome_has_effect(device, goals, move.fixes[1], effects) }
}

proof fn beats_every_plan<D: Device>(
  mirror: Shadow<D>,
  goals: Values<D>,
  offer: Offer<D>,
  problem: Problem,
  answer: planner.Answer,
) {
  require offer.is_valid(mirror.device), problem.is_valid()
  require mirror.poses(goals, offer.commands, problem)
  require are_priced(mirror.device, offer, problem.moves), planner.is_good(answer.plan, problem)
  require answer.is_cut_short or planner.is_unbeaten(answer.plan, problem)
  claim every rival: List<D.Command> {
    if mirror.is_plan_for(goals, offer, rival) {
      answer.plan is not none
        and if not (answer.is_cut_short or offer.has_needs()) or is_plain(mirror.device, rival) {
          planner.beats(answer.plan, offer.plan_price(mirror.device, rival))
        }
    }
  } by {
    plan_is_solution(mirror, goals, offer, problem, rival)
    needs_show(mirror.device, offer)
  }
}

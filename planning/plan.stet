// Leads from an action to its plan. The other files in this folder each do one of these steps:
// 1. offer.stet lists the commands that the plan may use.
// 2. problem.stet poses them to the planner, which finds a plan or shows that there's none.
// 3. If any command has needs, puzzle.stet poses them to the sequencer too, which looks for a
//    cheaper order. draft.stet then puts the direct setters of the needs into that order.
// 4. sparing.stet looks for irreplaceable values that the plan would lose. If there are any, steps
//    2 and 3 are done again, with the values to spare as more goals.
part of shadow

// `is_cut_short` says that the search reached its limit, so a cheaper plan may exist.
type Plan<Command> { commands: List<Command>, is_cut_short: Bool }

fn Shadow.plan(self, used: [D.Setting]) -> Plan<D.Command> fails Refusal<D.Setting> {
  claim if @is_ready(used) {
    succeeds and result.commands.is_empty() and not result.is_cut_short
  }

  claim if succeeds { @is_plan(used, result.commands) }
  claim if succeeds and @offers_needs(used) { @repeats_nothing(result.commands) }
  claim every rival: List<D.Command> {
    if @is_plan(used, rival) {
      succeeds
        and (if @spares(used, rival) { @spares(used, result.commands) })
        and if not (result.is_cut_short or @offers_needs(used)) or is_plain(@device, rival) {
          @beats(used, result.commands, rival)
        }
    }
  }

  claim if fails :no_wanted_value(setting) { used.has(setting) and @wanted(setting) is none }
  claim if fails :unreachable(named) { @may_blame(used, named) }

  if @is_ready(used) { return Plan { commands: [], is_cut_short: false } }

  goals = @goals(used)
  stale = @stale_goals(goals)
  offer = @offer(goals)
  proof goals_mean_ready(self, used, goals)
  proof offer_stands_for_action(self, used, goals, offer)
  proof offer_judges_plans(self, used, offer)

  // Most plans spare as they are, so only what this one would disturb is looked at first.
  cheapest = @plan_for(goals, stale, offer)
  threatened = @at_stake(goals, offer, cheapest.commands)
  proof sparing_keeps(self, used, goals, cheapest.commands, threatened, cheapest.commands)
  if threatened.is_empty() { return cheapest }

  // A value to spare is one more goal, which is met already.
  kept = @at_stake(goals, offer, offer.commands)
  sparing = joined<D>(goals, kept)
  proof goals_mean_sparing(self, used, goals, offer.commands, offer.setter_count, kept, sparing)
  proof nothing_more_is_stale(self, goals, offer.commands, kept, sparing, stale)
  @plan_for(sparing, stale, offer) catch :unreachable(_) { cheapest }
}

// The wanted value of each used setting.
fn Shadow.goals(self, used: [D.Setting]) -> Values<D> fails Refusal<D.Setting> {
  claim if succeeds { @has_goals(used, result) }
  claim if fails {
    fails :no_wanted_value(setting) and used.has(setting) and @wanted(setting) is none
  }

  var goals = Values<D>()
  for setting in used {
    goals[setting] = @wants.get(setting) else fail Refusal<D.Setting>.no_wanted_value(setting)
  }

  goals
}

// The planner knows a setting by its position in `goals`, and a command by its place in the offer.
fn Shadow.plan_for(self, goals: Values<D>, stale: [Size], offer: Offer<D>) -> Plan<D.Command>
    fails Refusal<D.Setting> {
  proved require planner.is_distinct(stale) and @has_stale(goals, goals.size, stale)
  proved require offer.is_valid(@device)
  claim if succeeds { @is_plan_for(goals, offer, result.commands) }
  claim if succeeds and offer.has_needs() { @repeats_nothing(result.commands) }
  claim every rival: List<D.Command> {
    if @is_plan_for(goals, offer, rival) {
      succeeds
        and if not (result.is_cut_short or offer.has_needs()) or is_plain(@device, rival) {
          offer.plan_price(@device, result.commands).is_at_most(offer.plan_price(@device, rival))
        }
    }
  }

  claim if fails {
    fails :unreachable(named)
      and every setting in named { goals.has(setting) and @known(setting) != goals.get(setting) }
  }

  problem = Problem { stale, moves: @moves_for(goals, offer) }
  answer = planner.answer(problem)
  proof beats_every_plan(self, goals, offer, problem, answer)
  found = answer.plan else fail Refusal<D.Setting>.unreachable(
    planner.stuck(problem).map(at => copy goals.key_at(at))
  )

  proof solution_works(self, goals, offer.commands, problem, found.places)
  proof moves_are_glued(@device, offer, problem.moves, found.places)
  proof needs_show(@device, offer)
  if offer.has_needs() { return @sequenced(goals, stale, offer, found.places) }

  commands = found.places.map(place => offer.commands[place])
  proof places_are_priced(self, offer, found.places, commands)
  Plan { commands, is_cut_short: answer.is_cut_short }
}

// The planner priced the commands at these places as if none of their needs ever held, so this
// looks for better.
fn Shadow.sequenced(
  self,
  goals: Values<D>,
  stale: [Size],
  offer: Offer<D>,
  places: [Place],
) -> Plan<D.Command> {
  proved require offer.is_valid(@device) and are_places(offer.commands.size, places)
  proved require @glued_meet_all(goals, offer.commands, places)
  claim @is_plan_for(goals, offer, result.commands) and @repeats_nothing(result.commands)
  claim offer.plan_price(@device, result.commands).is_at_most(offer.glued_total(@device, places))

  var best = @draft(offer, places)
  answer = sequencer.improve(@puzzle(goals, stale, offer), places, best.price)
  var is_cut_short = answer.is_cut_short
  if answer.places is some(order) {
    if @checked_draft(goals, offer, order, best.price) is some(better) {
      best = better
    } else {
      // The planner's plan still keeps every promise of one that was cut short.
      is_cut_short = true
    }
  }

  Plan { commands: best.commands, is_cut_short }
}

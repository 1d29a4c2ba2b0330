// Poses the planner's problem: which goals are stale, and what each command on offer does to them.
part of shadow

// The positions of the goals that aren't known to be met.
fn Shadow.stale_goals(self, goals: Values<D>) -> List<Size> {
  claim planner.is_distinct(result) and @has_stale(goals, goals.size, result)

  var stale = List<Size>()
  for at in 0..goals.size {
    is_met = @knowns.get(goals.key_at(at)) is some(known) and known == goals.value_at(at)
    if not is_met { stale.push(at) }
  }

  stale
}

// The commands that meet some goal when they're glued.
fn Shadow.moves_for(self, goals: Values<D>, offer: Offer<D>) -> List<Move> {
  proved require offer.has_glue(@device)
  claim planner.are_valid(result) and are_moves_for(@device, goals, offer.commands, result)
  claim are_priced(@device, offer, result)

  var moves = List<Move>()
  for place, command in offer.commands {
    invariant are_moves_for(@device, goals, offer.commands[..place], moves)

    price = offer.glued_price(@device, place)
    (fixes, spoils) = @fixes_and_spoils(glued_effects(@device, command), goals)
    if not fixes.is_empty() { moves.push(Move { place, price, fixes, spoils }) }
  }

  moves
}

// A command is *glued* if its glue is sent just before it, which sets each of its needs. Gluing a
// plan's commands doesn't change what they leave, so a plan exists just if a glued one does.
fn Offer.glued_price(self, device: D, place: Place) -> Price {
  proved require @has_glue(device) and place < @commands.size
  claim result.exact() == @exact_glued(device, place)

  var price = @price(device, place)
  for setter_place in @glue[place] { price = price.plus(@price(device, setter_place)) }

  price
}

fn glued_effects<D: Device>(device: D, command: D.Command) -> List<Effect<D.Setting, D.Value>> {
  claim identical(result[..], glued(device, command))

  needs = device.needs(command)
  if needs.is_empty() { return device.effects(command) }
  var effects: List<Effect<D.Setting, D.Value>> = needs.map(value => :sets(value))
  effects.append(device.effects(command))
  effects
}

// The positions of the goals that some effects meet, and of those that they may undo.
fn Shadow.fixes_and_spoils(
  self,
  effects: [Effect<D.Setting, D.Value>],
  goals: Values<D>,
) -> (List<Size>, List<Size>) {
  claim planner.is_distinct(result.0) and planner.is_distinct(result.1)
  claim every at: Size {
    outcome = goal_outcome(@device, goals, at, effects)
    result.0.has(at) == (outcome == :fixed) and result.1.has(at) == (outcome == :spoiled)
  }

  var is_met = Map<Size, Bool>()
  for done, effect in effects {
    invariant every at: Size {
      outcome = goal_outcome(@device, goals, at, effects[..done])
      is_met.get(at) == if outcome == :untouched { none } else { some(outcome == :fixed) }
    }

    at = goals.position(setting_touched(@device, effect)) else continue
    is_met[at] = effect is :sets(value) and value == goals.value_at(at)
  }

  var fixes = List<Size>(), spoils = List<Size>()
  for at, met in is_met {
    invariant planner.is_distinct(fixes) and planner.is_distinct(spoils)
    invariant every other: Size {
      fixes.has(other) == (not _rest.has(other) and is_met.get(other) == true)
        and spoils.has(other) == (not _rest.has(other) and is_met.get(other) == false)
    }

    if met { fixes.push(at) } else { spoils.push(at) }
  }

  (fixes, spoils)
}

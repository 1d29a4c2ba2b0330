// Why planning with glued commands loses no plan, and why a draft does what they would for less.
part of shadow

spec fn glued<D: Device>(device: D, command: D.Command) -> [Effect<D.Setting, D.Value>] {
  as_effects<D>(device.needs(command)) + device.effects(command)
}

spec fn as_effects<D: Device>(values: [D.Value]) -> [Effect<D.Setting, D.Value>] {
  values.map(value => Effect<D.Setting, D.Value>.sets(value))
}

spec fn are_places(count: Int, places: [Place]) -> Bool {
  every place in places { place < count }
}

// What would be known of a setting after the commands at these places, if each were glued.
spec fn Shadow.after_glued(
  self,
  setting: D.Setting,
  offered: [D.Command],
  places: [Place],
) -> D.Value? {
  last = places.last() else return @known(setting)
  earlier = @after_glued(setting, offered, places[..places.size - 1])
  if last >= offered.size { return earlier }
  after_effects(@device, setting, earlier, glued(@device, offered[last]))
}

spec fn Shadow.glued_meet_all(
  self,
  goals: Values<D>,
  offered: [D.Command],
  places: [Place],
) -> Bool {
  every at in 0..goals.size {
    meets<D>(goals, at, @after_glued(goals.key_at(at), offered, places))
  }
}

proof fn values_come_first<D: Device>(
  device: D,
  setting: D.Setting,
  before: D.Value?,
  values: [D.Value],
  effects: [Effect<D.Setting, D.Value>],
) {
  decreases values.size + effects.size
  claim identical(
    after_effects(device, setting, before, as_effects<D>(values) + effects),
    after_effects(device, setting, last_value(device, setting, values) else before, effects),
  )

  if effects.size > 0 {
    values_come_first(device, setting, before, values, effects[..effects.size - 1])
  } else if values.size > 0 {
    values_come_first(device, setting, before, values[..values.size - 1], effects)
  }
}

proof fn glue_comes_first<D: Device>(device: D, command: D.Command) {
  claim every setting: D.Setting {
    every before: D.Value? {
      identical(
        after_effects(device, setting, before, glued(device, command)),
        after_effects(
          device,
          setting,
          need(device, command, setting) else before,
          device.effects(command),
        ),
      )
    }
  } by {
    values_come_first(device, setting, before, device.needs(command), device.effects(command))
  }
}

// In a plan, a command's needs hold already.
proof fn gluing_changes_nothing<D: Device>(
  mirror: Shadow<D>,
  setting: D.Setting,
  offered: [D.Command],
  places: [Place],
  commands: [D.Command],
) {
  require are_placed<D>(offered, places, commands), mirror.meets_needs(commands)
  claim identical(
    mirror.after_glued(setting, offered, places),
    after_commands(mirror.device, setting, mirror.known(setting), commands),
  )

  if places.size > 0 {
    count = places.size - 1
    gluing_changes_nothing(mirror, setting, offered, places[..count], commands[..count])
    glue_comes_first(mirror.device, commands[count])
  }
}

spec fn Offer.exact_price(self, device: D, place: Place) -> ExactPrice {
  if place >= @commands.size { return ExactPrice {} }
  resets = if place < @setter_count { 0 } else { 1 }
  ExactPrice { cost: device.cost(@commands[place]), resets, commands: 1 }
}

spec fn Offer.total(self, device: D, places: [Place]) -> ExactPrice {
  claim result.cost >= 0 and result.resets >= 0 and result.commands >= 0

  last = places.last() else return ExactPrice {}
  @total(device, places[..places.size - 1]).plus(@exact_price(device, last))
}

spec fn Offer.exact_glued(self, device: D, place: Place) -> ExactPrice {
  if place >= @glue.size { return ExactPrice {} }
  @exact_price(device, place).plus(@total(device, @glue[place]))
}

spec fn Offer.glued_total(self, device: D, places: [Place]) -> ExactPrice {
  last = places.last() else return ExactPrice {}
  @glued_total(device, places[..places.size - 1]).plus(@exact_glued(device, last))
}

// A place that has no move is free to the planner.
proof fn moves_are_glued<D: Device>(device: D, offer: Offer<D>, moves: [Move], places: [Place]) {
  require are_priced(device, offer, moves)
  claim planner.total_of(moves, places).is_at_most(offer.glued_total(device, places))
  claim if every place in places { planner.find(moves, place) is not none } {
    planner.total_of(moves, places) == offer.glued_total(device, places)
  }

  if places.size > 0 {
    moves_are_glued(device, offer, moves, places[..places.size - 1])
  }
}

proof fn direct_sets_one<D: Device>(device: D, command: D.Command, value: D.Value) {
  require is_direct(device, command, value)
  claim device.needs(command).size == 0
  claim every setting: D.Setting {
    every before: D.Value? {
      identical(
        after_effects(device, setting, before, device.effects(command)),
        if setting == device.setting_of(value) { some(value) } else { before },
      )
    }
  }
}

// Each part of a command's glue sets one of its needs, and does nothing else.
proof fn glue_meets_need<D: Device>(device: D, offer: Offer<D>, place: Place, setter_place: Place) {
  require offer.has_glue(device), place < offer.commands.size, offer.glue[place].has(setter_place)
  claim setter_place < offer.need_setter_count
    and device.needs(offer.commands[setter_place]).size == 0
  claim every setting: D.Setting {
    every before: D.Value? {
      identical(
        after_effects(device, setting, before, device.effects(offer.commands[setter_place])),
        if need(device, offer.commands[place], setting) is some(value)
            and is_direct(device, offer.need_setters()[setter_place], value) {
          some(value)
        } else {
          before
        },
      )
    }
  }
}

// All that a plan has to be, apart from meeting its goals.
spec fn Shadow.is_orderly(self, offer: Offer<D>, commands: [D.Command]) -> Bool {
  opaque
  offer.has_all(commands) and @meets_needs(commands) and @repeats_nothing(commands)
}

spec fn Shadow.is_sound(self, offer: Offer<D>, draft: Draft<D>) -> Bool {
  @is_orderly(offer, draft.commands)
    and offer.plan_price(@device, draft.commands).is_at_most(draft.price.exact())
    and every setting: D.Setting {
      identical(
        @known_after(draft.changes, setting),
        after_commands(@device, setting, @known(setting), draft.commands),
      )
    }
}

proof fn plan_grows<D: Device>(
  mirror: Shadow<D>,
  offer: Offer<D>,
  commands: [D.Command],
  next: D.Command,
) {
  require mirror.is_orderly(offer, commands)
  require is_among(next, offer.commands)
  require mirror.may_send(commands, next), not mirror.repeats(commands, next)
  claim mirror.is_orderly(offer, commands + [next])
}

// Turns an order that a search chose into commands, with direct setters to meet their needs.
part of shadow

// The start of a plan.
type Draft<D: Device> {
  commands: List<D.Command> = [],
  price: Price = Price {},
  // What it leaves in each setting that it touches. A large target has too many others to copy.
  changes: Changes<D> = Map(),
}

// A setting that's been clobbered has none.
type Changes<D: Device> = Map<D.Setting, D.Value?>

fn Shadow.known_after(self, changes: Changes<D>, setting: D.Setting) -> D.Value? {
  if changes.get(setting) is some(left) { left } else { @known(setting) }
}

fn Shadow.add_effects(self, edit changes: Changes<D>, effects: [Effect<D.Setting, D.Value>]) {
  claim every setting: D.Setting {
    identical(
      @known_after(changes, setting),
      after_effects(@device, setting, @known_after(old changes, setting), effects),
    )
  }

  for at, effect in effects {
    invariant every setting: D.Setting {
      identical(
        @known_after(changes, setting),
        after_effects(@device, setting, @known_after(old changes, setting), effects[..at]),
      )
    }

    match effect {
      :sets(value) => changes[@device.setting_of(value)] = some(value)
      :clobbers(setting) => changes[setting] = none
    }
  }
}

// The commands at these places, each after those of its needs' direct setters that it can't do
// without.
fn Shadow.draft(self, offer: Offer<D>, places: [Place]) -> Draft<D> {
  proved require offer.is_valid(@device) and are_places(offer.commands.size, places)
  claim @is_sound(offer, result)
    and result.price.exact().is_at_most(offer.glued_total(@device, places))
  claim every setting: D.Setting {
    identical(@known_after(result.changes, setting), @after_glued(setting, offer.commands, places))
  }

  var draft = Draft<D> {}
  for at, place in places {
    // The draft could begin a plan, and costs no more than the glued commands so far.
    invariant @is_sound(offer, draft)
    invariant draft.price.exact().is_at_most(offer.glued_total(@device, places[..at]))

    // It leaves just what they would.
    invariant every setting: D.Setting {
      identical(
        @known_after(draft.changes, setting),
        @after_glued(setting, offer.commands, places[..at]),
      )
    }

    @add_glue(edit draft, offer, place)
    @add_command(edit draft, offer, place)
    proof glue_comes_first(@device, offer.commands[place])
  }

  draft
}

fn Shadow.add_glue(self, edit draft: Draft<D>, offer: Offer<D>, place: Place) {
  proved require offer.is_valid(@device) and place < offer.commands.size and @is_sound(offer, draft)
  claim @is_sound(offer, draft)
  claim draft.price.exact()
    .is_at_most((old draft.price).exact().plus(offer.total(@device, offer.glue[place])))
  claim every setting: D.Setting {
    identical(
      @known_after(draft.changes, setting),
      need(@device, offer.commands[place], setting) else @known_after(old draft.changes, setting),
    )
  }

  glue = offer.glue[place]
  for at, setter_place in glue {
    invariant draft.price.exact()
      .is_at_most((old draft.price).exact().plus(offer.total(@device, glue[..at])))
    invariant every setting: D.Setting {
      if need(@device, offer.commands[place], setting) is some(value) {
        if has_direct_at(@device, offer.need_setters(), glue[..at], value) {
          identical(@known_after(draft.changes, setting), some(value))
        }
      } else {
        identical(@known_after(draft.changes, setting), @known_after(old draft.changes, setting))
      }
    }

    proof glue_meets_need(@device, offer, place, setter_place)
    @add_command(edit draft, offer, setter_place)
  }
}

// Leaves out a direct setter whose value is known to hold.
fn Shadow.add_command(self, edit draft: Draft<D>, offer: Offer<D>, place: Place) {
  proved require offer.is_valid(@device) and place < offer.commands.size and @is_sound(offer, draft)
  proved require every setting: D.Setting {
    if need(@device, offer.commands[place], setting) is some(value) {
      @known_after(draft.changes, setting) == some(value)
    }
  }

  claim @is_sound(offer, draft)
  claim draft.price.exact()
    .is_at_most((old draft.price).exact().plus(offer.exact_price(@device, place)))
  claim every setting: D.Setting {
    effects = @device.effects(offer.commands[place])
    identical(
      @known_after(draft.changes, setting),
      after_effects(@device, setting, @known_after(old draft.changes, setting), effects),
    )
  }

  command = offer.commands[place]
  if direct_value(@device, command) is some(value)
      and @known_after(draft.changes, @device.setting_of(value)) == some(value) {
    proof direct_sets_one(@device, command, value)
    return
  }

  proof plan_grows(self, offer, draft.commands, command)
  @add_effects(edit draft.changes, @device.effects(command))
  draft.commands.push(command)
  draft.price = draft.price.plus(offer.price(@device, place))
}

// The sequencer isn't proved, so its order is checked. Returns none if that doesn't meet the goals,
// or costs more than `limit`.
fn Shadow.checked_draft(
  self,
  goals: Values<D>,
  offer: Offer<D>,
  order: [Place],
  limit: Price,
) -> Draft<D>? {
  proved require offer.is_valid(@device)
  claim if result is some(draft) {
    @is_sound(offer, draft) and draft.price <= limit and @are_met_after(draft.changes, goals)
  }

  if order.any(place => place >= offer.commands.size) { return none }
  draft = @draft(offer, order)
  if draft.price <= limit and @are_met_after(draft.changes, goals) { draft } else { none }
}

// A value to spare may not equal itself, and then there's nothing to compare.
fn Shadow.are_met_after(self, changes: Changes<D>, goals: Values<D>) -> Bool {
  goals.all(
    (setting, goal) => @known_after(changes, setting) is some(known)
      and (known == goal or goal != goal)
  )
}

// Why an offer has just the commands that a plan may use, and a direct setter for each need.
part of shadow

spec fn NeedIndex.has(self, device: D, value: D.Value) -> Bool {
  @place_of(device, value) is not none
}

spec fn NeedIndex.is_settable(self, device: D) -> Bool {
  opaque
  every value: D.Value {
    if @has(device, value) { has_direct_setter(device, value) }
  }
}

// These are the direct setters of the values that have a place, and that place has one.
spec fn NeedIndex.indexes(self, device: D, need_setters: [D.Command]) -> Bool {
  opaque
  (every value: D.Value {
    if @place_of(device, value) is some(place) {
      place < need_setters.size and is_direct_setter(device, need_setters[place], value)
    }
  })
    and every command: D.Command {
      is_among(command, need_setters) == any value: D.Value {
        @has(device, value) and is_direct_setter(device, command, value)
      }
    }
}

spec fn NeedIndex.adds_needs(self, device: D, before: NeedIndex<D>, commands: [D.Command]) -> Bool {
  every value: D.Value {
    @has(device, value)
      == (before.has(device, value) or any command in commands { is_need(device, command, value) })
  }
}

spec fn NeedIndex.has_needs_of(self, device: D, command: D.Command) -> Bool {
  every setting: D.Setting {
    if need(device, command, setting) is some(value) { @has(device, value) }
  }
}

spec fn NeedIndex.has_just_needs_of(
  self,
  device: D,
  setters: [D.Command],
  resets: [D.Command],
) -> Bool {
  every value: D.Value {
    @has(device, value)
      == ((any command in setters { is_need(device, command, value) })
        or any command in resets { is_need(device, command, value) })
  }
}

// These are the places that the index has for the command's needs.
spec fn NeedIndex.finds_needs_at(self, device: D, command: D.Command, places: [Place]) -> Bool {
  opaque
  (every place in places {
    any value: D.Value {
      is_need(device, command, value) and @place_of(device, value) == place
    }
  })
    and every setting: D.Setting {
      if need(device, command, setting) is some(value) {
        @place_of(device, value) is some(place) and places.has(place)
      }
    }
}

spec fn has_direct_at<D: Device>(
  device: D,
  need_setters: [D.Command],
  places: [Place],
  value: D.Value,
) -> Bool {
  any place in places {
    place < need_setters.size and is_direct(device, need_setters[place], value)
  }
}

// Each place has a direct setter of one of the command's needs, and each need has such a place.
spec fn is_glue_for<D: Device>(
  device: D,
  need_setters: [D.Command],
  command: D.Command,
  places: [Place],
) -> Bool {
  opaque
  (every place in places {
    place < need_setters.size and any value: D.Value {
      is_need(device, command, value) and is_direct(device, need_setters[place], value)
    }
  })
    and every setting: D.Setting {
      if need(device, command, setting) is some(value) {
        has_direct_at(device, need_setters, places, value)
      }
    }
}

spec fn Offer.has_glue(self, device: D) -> Bool {
  @glue.size == @commands.size
    and @need_setter_count <= @commands.size
    and every place, glue in @glue { is_glue_for(device, @need_setters(), @commands[place], glue) }
}

spec fn Offer.has_resets_of(self, device: D) -> Bool {
  @setter_count <= @commands.size and every command: D.Command {
    is_among(command, @commands[@setter_count..]) == is_reset(device, command)
  }
}

spec fn Offer.is_valid(self, device: D) -> Bool {
  @need_setter_count <= @setter_count <= @commands.size
    and @needed.indexes(device, @need_setters())
    and @has_glue(device)
}

// It has the goals' usable setters and the usable resets, and its index has just what those need.
spec fn Offer.is_for(self, device: D, goals: Values<D>) -> Bool {
  if not (@need_setter_count <= @setter_count <= @commands.size) { return false }
  setters = @commands[@need_setter_count..@setter_count]
  @has_resets_of(device)
    and @needed.has_just_needs_of(device, setters, @commands[@setter_count..])
    and every command: D.Command {
      is_among(command, setters)
        == (is_usable(device, command)
          and any at in 0..goals.size { is_among(command, device.setters(goals.value_at(at))) })
    }
}

spec fn Offer.has_all(self, commands: [D.Command]) -> Bool {
  every command in commands { is_among(command, @commands) }
}

spec fn Offer.has_setter(self, command: D.Command) -> Bool {
  opaque
  @setter_count <= @commands.size and is_among(command, @commands[..@setter_count])
}

// A command that's on offer both as a setter and as a reset counts as a setter.
spec fn Offer.plan_price(self, device: D, commands: [D.Command]) -> ExactPrice {
  ExactPrice {
    cost: commands.sum(command => Int(device.cost(command))),
    resets: commands.count(command => not @has_setter(command)),
    commands: commands.size,
  }
}

// `offered` has the action's setters, and then the resets.
spec fn Shadow.offers(self, used: [D.Setting], offered: [D.Command], setter_count: Size) -> Bool {
  setter_count <= offered.size
    and (every at in 0..setter_count { @is_setter(used, offered[at]) })
    and (every at in setter_count..offered.size { is_reset(@device, offered[at]) })
    and every command: D.Command {
      (if @is_setter(used, command) { is_among(command, offered[..setter_count]) })
        and if is_reset(@device, command) { is_among(command, offered[setter_count..]) }
    }
}

proof fn all_needs_are_indexed<D: Device>(
  device: D,
  needed: NeedIndex<D>,
  need_setters: [D.Command],
  setters: [D.Command],
  resets: [D.Command],
  offered: [D.Command],
) {
  require needed.indexes(device, need_setters), needed.has_just_needs_of(device, setters, resets)
  require identical(offered, need_setters + setters + resets)
  claim every command in offered { needed.has_needs_of(device, command) }
}

proof fn offer_has_parts<D: Device>(
  offer: Offer<D>,
  need_setters: [D.Command],
  setters: [D.Command],
  resets: [D.Command],
) {
  require identical(offer.commands[..], need_setters + setters + resets)
  require offer.need_setter_count == need_setters.size
  require offer.setter_count == need_setters.size + setters.size
  claim identical(offer.need_setters(), need_setters)
  claim identical(offer.commands[offer.need_setter_count..offer.setter_count], setters)
  claim identical(offer.commands[offer.setter_count..], resets)
}

proof fn index_gives_glue<D: Device>(device: D, offer: Offer<D>) {
  require offer.needed.indexes(device, offer.need_setters())
  require offer.glue.size == offer.commands.size, offer.need_setter_count <= offer.commands.size
  require every place, glue in offer.glue {
    offer.needed.finds_needs_at(device, offer.commands[place], glue)
  }

  claim offer.has_glue(device)
}

// There are direct setters of needs just if the index has a value.
proof fn index_shows_needs<D: Device>(device: D, needed: NeedIndex<D>, need_setters: [D.Command]) {
  require needed.indexes(device, need_setters)
  claim (need_setters.size > 0) == any value: D.Value { needed.has(device, value) }

  if need_setters.size > 0 { prove is_among(need_setters[0], need_setters) }
}

proof fn index_fits<D: Device>(
  mirror: Shadow<D>,
  used: [D.Setting],
  needed: NeedIndex<D>,
  setters: [D.Command],
  resets: [D.Command],
) {
  require needed.has_just_needs_of(mirror.device, setters, resets)
  require every command: D.Command {
    is_among(command, setters) == mirror.is_own_setter(used, command)
      and is_among(command, resets) == is_reset(mirror.device, command)
  }

  claim every value: D.Value {
    needed.has(mirror.device, value) == mirror.is_needed(used, value)
  }
}

// The public claims speak of an action's used settings, and those in planning/ of its offer. They
// mean the same.
proof fn offer_stands_for_action<D: Device>(
  mirror: Shadow<D>,
  used: [D.Setting],
  goals: Values<D>,
  offer: Offer<D>,
) {
  require mirror.has_goals(used, goals)
  require offer.is_valid(mirror.device), offer.is_for(mirror.device, goals)
  claim mirror.offers(used, offer.commands, offer.setter_count)
  claim offer.has_needs() == mirror.offers_needs(used)

  setters = offer.commands[offer.need_setter_count..offer.setter_count]

  // The goals are the used settings' wanted values, so they have the same setters.
  prove every command: D.Command {
    is_among(command, setters) == mirror.is_own_setter(used, command)
  }

  index_fits(mirror, used, offer.needed, setters, offer.commands[offer.setter_count..])
  index_shows_needs(mirror.device, offer.needed, offer.need_setters())
  prove every command: D.Command {
    mirror.is_setter(used, command)
      == (is_among(command, offer.need_setters()) or is_among(command, setters))
  }
}

proof fn offer_judges_plans<D: Device>(mirror: Shadow<D>, used: [D.Setting], offer: Offer<D>) {
  require mirror.offers(used, offer.commands, offer.setter_count)
  claim every commands: List<D.Command> {
    offer.has_all(commands) == mirror.are_on_offer(used, commands)
  }

  claim every commands: List<D.Command> {
    price = offer.plan_price(mirror.device, commands)
    mirror.price(used, commands) == (price.cost, price.resets, price.commands)
  }

  // Both prices count the same commands as resets.
  prove every command: D.Command { offer.has_setter(command) == mirror.is_setter(used, command) }
}

// If something is needed, the offer has a direct setter for it.
proof fn needs_show<D: Device>(device: D, offer: Offer<D>) {
  require offer.has_glue(device)
  claim offer.has_needs() or need_nothing(device, offer.commands)

  if not offer.has_needs() {
    prove every place, command in offer.commands { device.needs(command).size == 0 } by {
      if device.needs(command).last() is some(value) {
        prove need(device, command, device.setting_of(value)) is not none
      }
    }
  }
}

proof fn needless_has_no_glue<D: Device>(device: D, offer: Offer<D>, place: Place) {
  require offer.has_glue(device), place < offer.commands.size
  require device.needs(offer.commands[place]).size == 0
  claim offer.glue[place].size == 0
}

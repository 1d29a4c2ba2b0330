// Why an offer has just the commands that a plan may use, and a direct setter for each need.
part of shadow

spec fn NeedIndex.has(self, device: D, value: D.Value) -> Bool {
  @place_of(device, value) is not none
}

spec fn NeedIndex.is_settable(self, device: D) -> Bool {
  every value: D.Value {
    if @has(device, value) { has_direct_setter(device, value) }
  }
}

// These are the direct setters of the values that have a place, and that place has one.
spec fn NeedIndex.indexes(self, device: D, need_setters: [D.Command]) -> Bool {
  opaque
  (every value: D.Value {
    if @place_of(device, value) is some(place) {
      place < need_setters.size and is_direct_setter(device, need_setters[place], value)
    }
  })
    and every command: D.Command {
      is_among(command, need_setters) == any value: D.Value {
        @has(device, value) and is_direct_setter(device, command, value)
      }
    }
}

spec fn NeedIndex.adds_needs(self, device: D, before: NeedIndex<D>, commands: [D.Command]) -> Bool {
  every value: D.Value {
    @has(device, value)
      == (before.has(device, value) or any command in commands { is_need(device, command, value) })
  }
}

spec fn NeedIndex.has_needs_of(self, device: D, command: D.Command) -> Bool {
  every setting: D.Setting {
    if need(device, command, setting) is some(value) { @has(device, value) }
  }
}

spec fn has_direct_at<D: Device>(
  device: D,
  need_setters: [D.Command],
  places: [Place],
  value: D.Value,
) -> Bool {
  any place in places {
    place < need_setters.size and is_direct(device, need_setters[place], value)
  }
}

// Each place has a direct setter of one of the command's needs, and each need has such a place.
spec fn is_glue_for<D: Device>(
  device: D,
  need_setters: [D.Command],
  command: D.Command,
  places: [Place],
) -> Bool {
  opaque
  (every place in places {
    place < need_setters.size and any value: D.Value {
      is_need(device, command, value) and is_direct(device, need_setters[place], value)
    }
  })
    and every setting: D.Setting {
      if need(device, command, setting) is some(value) {
        has_direct_at(device, need_setters, places, value)
      }
    }
}

spec fn Offer.has_glue(self, device: D) -> Bool {
  @glue.size == @commands.size
    and @need_setter_count <= @commands.size
    and every place, glue in @glue { is_glue_for(device, @need_setters(), @commands[place], glue) }
}

spec fn Offer.has_resets_of(self, device: D) -> Bool {
  @setter_count <= @commands.size and every command: D.Command {
    is_among(command, @commands[@setter_count..]) == is_reset(device, command)
  }
}

// `offered` has the action's setters, and then the resets.
spec fn Shadow.offers(self, used: [D.Setting], offered: [D.Command], setter_count: Size) -> Bool {
  setter_count <= offered.size
    and (every at in 0..setter_count { @is_setter(used, offered[at]) })
    and (every at in setter_count..offered.size { is_reset(@device, offered[at]) })
    and every command: D.Command {
      (if @is_setter(used, command) { is_among(command, offered[..setter_count]) })
        and if is_reset(@device, command) { is_among(command, offered[setter_count..]) }
    }
}

spec fn Shadow.has_need_setters(
  self,
  used: [D.Setting],
  needed: NeedIndex<D>,
  need_setters: [D.Command],
) -> Bool {
  needed.indexes(@device, need_setters)
    and every value: D.Value { needed.has(@device, value) == @is_needed(used, value) }
}

spec fn Shadow.is_offer(self, used: [D.Setting], offer: Offer<D>) -> Bool {
  @offers(used, offer.commands, offer.setter_count)
    and @has_need_setters(used, offer.needed, offer.need_setters())
    and offer.has_glue(@device)
}

spec fn Shadow.are_own(self, used: [D.Setting], setters: [D.Command], resets: [D.Command]) -> Bool {
  every command: D.Command {
    is_among(command, setters) == @is_own_setter(used, command)
      and is_among(command, resets) == is_reset(@device, command)
  }
}

proof fn index_fits<D: Device>(
  mirror: Shadow<D>,
  used: [D.Setting],
  needed: NeedIndex<D>,
  need_setters: [D.Command],
  setters: [D.Command],
  resets: [D.Command],
) {
  require mirror.are_own(used, setters, resets), needed.indexes(mirror.device, need_setters)
  require every value: D.Value {
    needed.has(mirror.device, value)
      == ((any command in setters { is_need(mirror.device, command, value) })
        or any command in resets { is_need(mirror.device, command, value) })
  }

  claim mirror.has_need_setters(used, needed, need_setters)
}

proof fn all_are_offered<D: Device>(
  mirror: Shadow<D>,
  used: [D.Setting],
  needed: NeedIndex<D>,
  need_setters: [D.Command],
  setters: [D.Command],
  resets: [D.Command],
  offered: [D.Command],
  setter_count: Size,
) {
  require mirror.are_own(used, setters, resets), mirror.has_need_setters(used, needed, need_setters)
  require identical(offered, need_setters + setters + resets)
  require setter_count == need_setters.size + setters.size
  claim mirror.offers(used, offered, setter_count)
  claim every command in offered { needed.has_needs_of(mirror.device, command) }
}

// There are setters of needs just if something is needed.
proof fn needs_show<D: Device>(mirror: Shadow<D>, used: [D.Setting], offer: Offer<D>) {
  require mirror.is_offer(used, offer)
  claim offer.has_needs() == mirror.offers_needs(used)
  claim offer.has_needs() or need_nothing(mirror.device, offer.commands)

  device = mirror.device
  if not offer.has_needs() {
    prove every at, command in offer.commands { device.needs(command).size == 0 } by {
      prove is_glue_for(device, offer.need_setters(), command, offer.glue[at])
    }
  }
}

proof fn needless_has_no_glue<D: Device>(device: D, offer: Offer<D>, place: Place) {
  require offer.has_glue(device), place < offer.commands.size
  require device.needs(offer.commands[place]).size == 0
  claim offer.glue[place].size == 0
}

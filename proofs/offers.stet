// Why an offer has just the commands that a plan may use, and a direct setter for each need.
part of shadow

spec fn Suppliers.has(self, device: D, value: D.Value) -> Bool {
  @place_of(device, value) is not none
}

// The commands are the direct setters of the values that have a place, and that place has one.
spec fn Suppliers.is_valid(self, device: D) -> Bool {
  opaque
  (every value: D.Value {
    if @place_of(device, value) is some(place) {
      place < @commands.size and is_direct_setter(device, @commands[place], value)
    }
  })
    and every command: D.Command {
      is_among(command, @commands) == any value: D.Value {
        @has(device, value) and is_direct_setter(device, command, value)
      }
    }
}

spec fn Suppliers.adds_needs(self, device: D, before: Suppliers<D>, commands: [D.Command]) -> Bool {
  every value: D.Value {
    @has(device, value)
      == (before.has(device, value) or any command in commands { is_need(device, command, value) })
  }
}

spec fn Suppliers.serves(self, device: D, command: D.Command) -> Bool {
  every setting: D.Setting {
    if need(device, command, setting) is some(value) { @has(device, value) }
  }
}

spec fn Suppliers.has_direct(self, device: D, places: [Place], value: D.Value) -> Bool {
  any place in places {
    place < @commands.size and is_direct(device, @commands[place], value)
  }
}

// Each place has a direct setter of one of the command's needs, and each need has such a place.
spec fn Suppliers.are_places_for(self, device: D, command: D.Command, places: [Place]) -> Bool {
  opaque
  (every place in places {
    place < @commands.size and any value: D.Value {
      is_need(device, command, value) and is_direct(device, @commands[place], value)
    }
  })
    and every setting: D.Setting {
      if need(device, command, setting) is some(value) { @has_direct(device, places, value) }
    }
}

spec fn Offer.is_supplied(self, device: D) -> Bool {
  @supplies.size == @commands.size
    and @suppliers.commands.size <= @commands.size
    and identical(@commands[..@suppliers.commands.size], @suppliers.commands[..])
    and every at, places in @supplies { @suppliers.are_places_for(device, @commands[at], places) }
}

spec fn Offer.has_resets_of(self, device: D) -> Bool {
  @setter_count <= @commands.size and every command: D.Command {
    is_among(command, @commands[@setter_count..]) == is_reset(device, command)
  }
}

// `offered` has the action's setters, and then the resets.
spec fn Shadow.offers(self, used: [D.Setting], offered: [D.Command], setter_count: Size) -> Bool {
  setter_count <= offered.size
    and (every at in 0..setter_count { @is_setter(used, offered[at]) })
    and (every at in setter_count..offered.size { is_reset(@device, offered[at]) })
    and every command: D.Command {
      (if @is_setter(used, command) { is_among(command, offered[..setter_count]) })
        and if is_reset(@device, command) { is_among(command, offered[setter_count..]) }
    }
}

spec fn Shadow.has_suppliers(self, used: [D.Setting], suppliers: Suppliers<D>) -> Bool {
  suppliers.is_valid(@device)
    and every value: D.Value { suppliers.has(@device, value) == @is_needed(used, value) }
}

spec fn Shadow.is_offer(self, used: [D.Setting], offer: Offer<D>) -> Bool {
  @offers(used, offer.commands, offer.setter_count)
    and @has_suppliers(used, offer.suppliers)
    and offer.is_supplied(@device)
}

spec fn Shadow.are_own(self, used: [D.Setting], setters: [D.Command], resets: [D.Command]) -> Bool {
  every command: D.Command {
    is_among(command, setters) == @is_own_setter(used, command)
      and is_among(command, resets) == is_reset(@device, command)
  }
}

proof fn suppliers_fit<D: Device>(
  mirror: Shadow<D>,
  used: [D.Setting],
  suppliers: Suppliers<D>,
  setters: [D.Command],
  resets: [D.Command],
) {
  require mirror.are_own(used, setters, resets), suppliers.is_valid(mirror.device)
  require every value: D.Value {
    suppliers.has(mirror.device, value)
      == ((any command in setters { is_need(mirror.device, command, value) })
        or any command in resets { is_need(mirror.device, command, value) })
  }

  claim mirror.has_suppliers(used, suppliers)
}

proof fn all_are_offered<D: Device>(
  mirror: Shadow<D>,
  used: [D.Setting],
  suppliers: Suppliers<D>,
  setters: [D.Command],
  resets: [D.Command],
  offered: [D.Command],
  setter_count: Size,
) {
  require mirror.are_own(used, setters, resets), mirror.has_suppliers(used, suppliers)
  require identical(offered, suppliers.commands + setters + resets)
  require setter_count == suppliers.commands.size + setters.size
  claim mirror.offers(used, offered, setter_count)
  claim every command in offered { suppliers.serves(mirror.device, command) }
}

// There are suppliers just if something is needed.
proof fn needs_show<D: Device>(mirror: Shadow<D>, used: [D.Setting], offer: Offer<D>) {
  require mirror.is_offer(used, offer)
  claim offer.has_needs() == mirror.offers_needs(used)
  claim offer.has_needs() or need_nothing(mirror.device, offer.commands)

  device = mirror.device
  if not offer.has_needs() {
    prove every at, command in offer.commands { device.needs(command).size == 0 } by {
      prove offer.suppliers.are_places_for(device, command, offer.supplies[at])
    }
  }
}

proof fn needless_has_no_supplies<D: Device>(device: D, offer: Offer<D>, place: Place) {
  require offer.is_supplied(device), place < offer.commands.size
  require device.needs(offer.commands[place]).size == 0
  claim offer.supplies[place].size == 0
}

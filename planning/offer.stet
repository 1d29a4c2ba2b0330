// Works out which commands a plan may use, and which direct setters meet their needs.
part of shadow

// The commands that a plan may use. First come the direct setters of the others' needs, then the
// action's usable setters, and then the usable resets.
type Offer<D: Device> {
  commands: List<D.Command>,
  // The number that come before the resets.
  setter_count: Size,
  suppliers: Suppliers<D>,
  // For each command, the places of the cheapest direct setters of its needs.
  supplies: List<List<Size>>,
}

// Only claims read `used` in this file. As a `ProofOnly`, it would fail for settings that are text.
fn Shadow.offer(self, goals: Values<D>, used: [D.Setting]) -> Offer<D> {
  proved require @has_goals(used, goals)
  claim @is_offer(used, result)

  var suppliers = Suppliers<D> { commands: [], cheapest: Map() }
  setters = suppliers.admit(@device, @setters_for(goals))
  resets = suppliers.admit(@device, @device.resets())
  prove every command: D.Command { is_among(command, setters) == @is_own_setter(used, command) }
  proof suppliers_fit(self, used, suppliers, setters, resets)
  spec own = (setters, resets)
  var commands = copy suppliers.commands
  commands.append(setters)
  setter_count = commands.size
  commands.append(resets)
  proof all_are_offered(self, used, suppliers, own.0, own.1, commands, setter_count)
  var supplies = List<List<Size>>()
  for at, command in commands {
    invariant supplies.size == at

    supplies.push(suppliers.places_for(@device, command))
  }

  Offer { commands, setter_count, suppliers, supplies }
}

fn Shadow.setters_for(self, goals: Values<D>) -> List<D.Command> {
  claim are_setters_for(@device, goals, goals.size, result)

  var setters = List<D.Command>()
  for at in 0..goals.size { setters.append(@device.setters(goals.value_at(at))) }

  setters
}

fn Offer.has_needs(self) -> Bool { not @suppliers.commands.is_empty() }

fn Offer.price(self, device: D, place: Place) -> Price {
  proved require place < @commands.size
  claim result.exact() == @exact_price(device, place)

  resets = if place < @setter_count { 0 } else { 1 }
  Price { cost: device.cost(@commands[place]), resets, commands: 1 }
}

// The direct setters of some needed values. A value's are only asked for and listed once, however
// many commands need it.
type Suppliers<D: Device> {
  commands: List<D.Command>,
  cheapest: Map<D.Setting, List<Supply<D.Value>>>,
}

// A needed value, and the place of its cheapest direct setter.
type Supply<Value> { value: Value, place: Place }

// Returns those of these commands that are usable, and adds the direct setters of their needs.
fn Suppliers.admit(edit self, device: D, take listed: List<D.Command>) -> List<D.Command> {
  proved require @is_valid(device)
  claim @is_valid(device) and @adds_needs(device, old self, result)
  claim every command: D.Command {
    is_among(command, result) == (is_among(command, old listed) and is_usable(device, command))
  }

  if listed.all(command => device.needs(command).is_empty()) { return listed }

  var usable = List<D.Command>()
  for command in take listed {
    if not @can_serve(device, command) { continue }
    @add_needs(device, command)
    usable.push(command)
  }

  usable
}

fn Suppliers.add_needs(edit self, device: D, command: D.Command) {
  proved require @is_valid(device) and is_usable(device, command)
  claim @is_valid(device)
  claim every value: D.Value {
    @has(device, value) == ((old self).has(device, value) or is_need(device, command, value))
  }

  needs = needs_of(device, command)
  for _, value in needs {
    invariant every other: D.Value {
      @has(device, other)
        == ((old self).has(device, other)
          or is_need(device, command, other) and not _rest.has(device.setting_of(other)))
    }

    @add(device, value)
  }
}

// Whether the command is usable.
fn Suppliers.can_serve(self, device: D, command: D.Command) -> Bool {
  claim if @is_valid(device) { result == is_usable(device, command) }

  needs_of(device, command).all((_, value) => {
    @place_of(device, value) is not none or not direct_setters(device, value).is_empty()
  })
}

// Whether the value has a usable setter.
fn Suppliers.can_set(self, device: D, value: D.Value) -> Bool {
  claim if @is_valid(device) {
    result == any setter in device.setters(value) { is_usable(device, setter) }
  }

  device.setters(value).any(setter => @can_serve(device, setter))
}

fn Suppliers.add(edit self, device: D, value: D.Value) {
  proved require @is_valid(device) and has_direct_setter(device, value)
  claim @is_valid(device)
  claim every other: D.Value {
    @has(device, other) == ((old self).has(device, other) or other == value)
  }

  if @place_of(device, value) is not none { return }
  setters = direct_setters(device, value)
  at = setters.find_min_by(setter => device.cost(setter))
    else panic("a usable command's need has a direct setter")

  place = @commands.size + at
  @cheapest.get_or_insert(device.setting_of(value), []).push(Supply { value, place })
  @commands.append(setters)
  prove every other: D.Value {
    @place_of(device, other)
      == if other == value { some(place) } else { (old self).place_of(device, other) }
  }
}

fn Suppliers.place_of(self, device: D, value: D.Value) -> Size? {
  supplies = try @cheapest.get(device.setting_of(value))
  supplies.first_where(supply => supply.value == value)?.place
}

fn Suppliers.places_for(self, device: D, command: D.Command) -> List<Size> {
  proved require @is_valid(device) and @serves(device, command)
  claim @are_places_for(device, command, result)

  needs_of(device, command).map((_, value) => {
    @place_of(device, value) else panic("an admitted command's needs were added")
  })
}

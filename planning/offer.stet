// Works out which commands a plan may use, and which direct setters meet their needs.
part of shadow

// The commands that a plan may use. First come the direct setters of the others' needs, then the
// action's usable setters, and then the usable resets. A position in `commands` is a *place*.
type Offer<D: Device> {
  commands: List<D.Command>,
  // The number that come before the action's own setters.
  need_setter_count: Size,
  // The number that come before the resets.
  setter_count: Size,
  needed: NeedIndex<D>,
  // For each command, the places of the cheapest direct setters of its needs.
  glue: List<List<Place>>,
}

fn Shadow.offer(self, goals: Values<D>) -> Offer<D> {
  claim result.is_valid(@device) and result.is_for(@device, goals)

  var commands = List<D.Command>(), needed = NeedIndex<D> { entries: Map() }
  setters = needed.admit(@device, @setters_for(goals), edit commands)
  resets = needed.admit(@device, @device.resets(), edit commands)
  spec parts = (commands, setters, resets)
  need_setter_count = commands.size
  commands.append(setters)
  setter_count = commands.size
  commands.append(resets)
  proof all_needs_are_indexed(@device, needed, parts.0, parts.1, parts.2, commands)
  var glue = List<List<Place>>()
  for place, command in commands {
    // Each command so far has the index's places for its needs.
    invariant glue.size == place
      and every done, places in glue { needed.finds_needs_at(@device, commands[done], places) }

    glue.push(needed.glue_for(@device, command))
  }

  offer = Offer { commands, need_setter_count, setter_count, needed, glue }
  proof offer_has_parts(offer, parts.0, parts.1, parts.2)
  proof index_gives_glue(@device, offer)
  offer
}

fn Shadow.setters_for(self, goals: Values<D>) -> List<D.Command> {
  claim are_setters_for(@device, goals, goals.size, result)

  var setters = List<D.Command>()
  for at in 0..goals.size { setters.append(@device.setters(goals.value_at(at))) }

  setters
}

fn Offer.need_setters(self) -> [D.Command] { @commands.first_items(@need_setter_count) }

fn Offer.has_needs(self) -> Bool { @need_setter_count > 0 }

fn Offer.price(self, device: D, place: Place) -> Price {
  proved require place < @commands.size
  claim result.exact() == @exact_price(device, place)

  resets = if place < @setter_count { 0 } else { 1 }
  Price { cost: device.cost(@commands[place]), resets, commands: 1 }
}

// The values that the commands on offer need. With it, a value's direct setters are only asked for
// and listed once, however many commands need it.
type NeedIndex<D: Device> { entries: Map<D.Setting, List<IndexEntry<D.Value>>> }

// A needed value, and the place of its cheapest direct setter.
type IndexEntry<Value> { value: Value, place: Place }

// Returns those of these commands that are usable. It adds their needs to the index, and the direct
// setters of those to `need_setters`.
fn NeedIndex.admit(
  edit self,
  device: D,
  take listed: List<D.Command>,
  edit need_setters: List<D.Command>,
) -> List<D.Command> {
  proved require @indexes(device, need_setters)
  claim @indexes(device, need_setters) and @adds_needs(device, old self, result)
  claim every command: D.Command {
    is_among(command, result) == (is_among(command, old listed) and is_usable(device, command))
  }

  if listed.all(command => device.needs(command).is_empty()) { return listed }

  var usable = List<D.Command>()
  for command in take listed {
    if not @can_use(device, command) { continue }
    @add_needs(device, command, edit need_setters)
    usable.push(command)
  }

  usable
}

fn NeedIndex.add_needs(
  edit self,
  device: D,
  command: D.Command,
  edit need_setters: List<D.Command>,
) {
  proved require @indexes(device, need_setters) and is_usable(device, command)
  claim @indexes(device, need_setters)
  claim every value: D.Value {
    @has(device, value) == ((old self).has(device, value) or is_need(device, command, value))
  }

  needs = needs_of(device, command)
  for _, value in needs {
    invariant every other: D.Value {
      @has(device, other)
        == ((old self).has(device, other)
          or is_need(device, command, other) and not _rest.has(device.setting_of(other)))
    }

    @add(device, value, edit need_setters)
  }
}

fn NeedIndex.add(edit self, device: D, value: D.Value, edit need_setters: List<D.Command>) {
  proved require @indexes(device, need_setters) and has_direct_setter(device, value)
  claim @indexes(device, need_setters)
  claim every other: D.Value {
    @has(device, other) == ((old self).has(device, other) or other == value)
  }

  if @place_of(device, value) is not none { return }
  setters = direct_setters(device, value)
  at = setters.find_min_by(setter => device.cost(setter))
    else panic("a usable command's need has a direct setter")

  place = need_setters.size + at
  @entries.get_or_insert(device.setting_of(value), []).push(IndexEntry { value, place })
  need_setters.append(setters)
  prove every other: D.Value {
    @place_of(device, other)
      == if other == value { some(place) } else { (old self).place_of(device, other) }
  }
}

// Whether the command is usable.
fn NeedIndex.can_use(self, device: D, command: D.Command) -> Bool {
  claim if @is_settable(device) { result == is_usable(device, command) }

  needs_of(device, command).all((_, value) => {
    @place_of(device, value) is not none or not direct_setters(device, value).is_empty()
  })
}

// Whether the value has a usable setter.
fn NeedIndex.can_set(self, device: D, value: D.Value) -> Bool {
  claim if @is_settable(device) { result == has_usable_setter(device, value) }

  device.setters(value).any(setter => @can_use(device, setter))
}

fn NeedIndex.place_of(self, device: D, value: D.Value) -> Place? {
  entries = try @entries.get(device.setting_of(value))
  entries.first_where(entry => entry.value == value)?.place
}

fn NeedIndex.glue_for(self, device: D, command: D.Command) -> List<Place> {
  proved require @has_needs_of(device, command)
  claim @finds_needs_at(device, command, result)

  needs_of(device, command).map((_, value) => {
    @place_of(device, value) else panic("an admitted command's needs were added")
  })
}

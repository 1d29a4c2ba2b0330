// Works out which commands a plan may use, and puts direct setters before those that have needs.
part of shadow

// The commands that a plan may use. First come the direct setters of the others' needs, then the
// action's usable setters, and then the usable resets.
type Offer<D: Device> {
  commands: List<D.Command>,
  // The number that come before the resets.
  setter_count: Size,
  suppliers: Suppliers<D>,
  // For each command, the places of the cheapest direct setters of its needs.
  supplies: List<List<Size>>,
}

// Only claims read `used` in this file. As a `ProofOnly`, it would fail for settings that are text.
fn Shadow.offer(self, goals: Values<D>, used: [D.Setting]) -> Offer<D> {
  proved require @has_goals(used, goals)
  claim @is_offer(used, result)

  var suppliers = Suppliers<D> { commands: [], cheapest: Map() }
  setters = suppliers.admit(@device, @setters_for(goals))
  resets = suppliers.admit(@device, @device.resets())
  prove every command: D.Command { is_among(command, setters) == @is_own_setter(used, command) }
  proof suppliers_fit(self, used, suppliers, setters, resets)
  spec own = (setters, resets)
  var commands = copy suppliers.commands
  commands.append(setters)
  setter_count = commands.size
  commands.append(resets)
  proof all_are_offered(self, used, suppliers, own.0, own.1, commands, setter_count)
  var supplies = List<List<Size>>()
  for at, command in commands {
    invariant supplies.size == at

    supplies.push(suppliers.places_for(@device, command))
  }

  Offer { commands, setter_count, suppliers, supplies }
}

fn Offer.has_needs(self) -> Bool { not @suppliers.commands.is_empty() }

fn Offer.price(self, device: D, place: Size) -> Price {
  proved require place < @commands.size
  claim result.exact() == @exact_price(device, place)

  resets = if place < @setter_count { 0 } else { 1 }
  Price { cost: device.cost(@commands[place]), resets, commands: 1 }
}

// A command is *glued* if a direct setter for each of its needs is sent just before it. Gluing a
// plan's commands doesn't change what they leave, so a plan exists just if a glued one does.
fn Offer.glued_price(self, device: D, place: Size) -> Price {
  proved require @is_supplied(device) and place < @commands.size
  claim result.exact() == @exact_glued(device, place)

  var price = @price(device, place)
  for supply in @supplies[place] { price = price.plus(@price(device, supply)) }

  price
}

fn glued_effects<D: Device>(device: D, command: D.Command) -> List<Effect<D.Setting, D.Value>> {
  claim identical(result[..], glued(device, command))

  needs = device.needs(command)
  if needs.is_empty() { return device.effects(command) }
  var effects: List<Effect<D.Setting, D.Value>> = needs.map(value => :sets(value))
  effects.append(device.effects(command))
  effects
}

// The direct setters of some needed values. A value's are only asked for and listed once, however
// many commands need it.
type Suppliers<D: Device> {
  commands: List<D.Command>,
  cheapest: Map<D.Setting, List<Supply<D.Value>>>,
}

// A needed value, and the place of its cheapest direct setter.
type Supply<Value> { value: Value, place: Size }

// Returns those of these commands that are usable, and adds the direct setters of their needs.
fn Suppliers.admit(edit self, device: D, take listed: List<D.Command>) -> List<D.Command> {
  proved require @is_valid(device)
  claim @is_valid(device) and @adds_needs(device, old self, result)
  claim every command: D.Command {
    is_among(command, result) == (is_among(command, old listed) and is_usable(device, command))
  }

  if listed.all(command => device.needs(command).is_empty()) { return listed }

  var usable = List<D.Command>()
  for command in take listed {
    if not @can_serve(device, command) { continue }
    @add_needs(device, command)
    usable.push(command)
  }

  usable
}

fn Suppliers.add_needs(edit self, device: D, command: D.Command) {
  proved require @is_valid(device) and is_usable(device, command)
  claim @is_valid(device)
  claim every value: D.Value {
    @has(device, value) == ((old self).has(device, value) or is_need(device, command, value))
  }

  needs = needs_of(device, command)
  for _, value in needs {
    invariant every other: D.Value {
      @has(device, other)
        == ((old self).has(device, other)
          or is_need(device, command, other) and not _rest.has(device.setting_of(other)))
    }

    @add(device, value)
  }
}

// Whether the command is usable.
fn Suppliers.can_serve(self, device: D, command: D.Command) -> Bool {
  claim if @is_valid(device) { result == is_usable(device, command) }

  needs_of(device, command).all((_, value) => {
    @place_of(device, value) is not none or not direct_setters(device, value).is_empty()
  })
}

// Whether the value has a usable setter.
fn Suppliers.can_set(self, device: D, value: D.Value) -> Bool {
  claim if @is_valid(device) {
    result == any setter in device.setters(value) { is_usable(device, setter) }
  }

  device.setters(value).any(setter => @can_serve(device, setter))
}

fn Suppliers.add(edit self, device: D, value: D.Value) {
  proved require @is_valid(device) and has_direct_setter(device, value)
  claim @is_valid(device)
  claim every other: D.Value {
    @has(device, other) == ((old self).has(device, other) or other == value)
  }

  if @place_of(device, value) is not none { return }
  setters = direct_setters(device, value)
  at = setters.find_min_by(setter => device.cost(setter))
    else panic("a usable command's need has a direct setter")

  place = @commands.size + at
  @cheapest.get_or_insert(device.setting_of(value), []).push(Supply { value, place })
  @commands.append(setters)
  prove every other: D.Value {
    @place_of(device, other)
      == if other == value { some(place) } else { (old self).place_of(device, other) }
  }
}

fn Suppliers.place_of(self, device: D, value: D.Value) -> Size? {
  supplies = try @cheapest.get(device.setting_of(value))
  supplies.first_where(supply => supply.value == value)?.place
}

fn Suppliers.places_for(self, device: D, command: D.Command) -> List<Size> {
  proved require @is_valid(device) and @serves(device, command)
  claim @are_places_for(device, command, result)

  needs_of(device, command).map((_, value) => {
    @place_of(device, value) else panic("an admitted command's needs were added")
  })
}

fn needs_of<D: Device>(device: D, command: D.Command) -> Values<D> {
  claim every setting: D.Setting {
    identical(result.get(setting), need(device, command, setting))
  }

  by_setting(device, device.needs(command))
}

fn direct_setters<D: Device>(device: D, value: D.Value) -> List<D.Command> {
  claim every command: D.Command {
    is_among(command, result) == is_direct_setter(device, command, value)
  }

  claim result.is_empty() != has_direct_setter(device, value)

  device.setters(value).filter(setter => direct_value(device, setter) == some(value))
}

// The value that a command leaves, if it needs nothing and touches no other setting.
fn direct_value<D: Device>(device: D, command: D.Command) -> D.Value? {
  claim every value: D.Value { (result == some(value)) == is_direct(device, command, value) }

  if not device.needs(command).is_empty() { return none }
  effects = device.effects(command)
  :sets(value) = try effects.last() else return none
  setting = device.setting_of(value)
  if effects.all(effect => setting_touched(device, effect) == setting) { value } else { none }
}

// The planner priced these picks as if none of their needs ever held, so this looks for better.
fn Shadow.sequenced(
  self,
  goals: Values<D>,
  stale: [Size],
  offer: Offer<D>,
  picks: [Size],
  used: [D.Setting],
) -> Plan<D.Command> {
  proved require @is_offer(used, offer) and are_places(offer.commands.size, picks)
  proved require @glued_meet_all(goals, offer.commands, picks)
  claim @is_plan_for(used, goals, result.commands) and @repeats_nothing(result.commands)
  claim @exact_price(used, result.commands).is_at_most(offer.glued_total(@device, picks))

  first = @draft(offer, picks, used)
  answer = sequencer.improve(@puzzle(goals, stale, offer), picks, first.price)
  order = answer.commands
    else return Plan { commands: first.commands, is_cut_short: answer.is_cut_short }

  // The sequencer isn't proved, so its order is checked. If that's wrong, the first plan still
  // keeps every promise of one that was cut short.
  if order.all(place => place < offer.commands.size) {
    second = @draft(offer, order, used)
    if second.price <= first.price and @are_met_after(second.changes, goals) {
      return Plan { commands: second.commands, is_cut_short: answer.is_cut_short }
    }
  }

  Plan { commands: first.commands, is_cut_short: true }
}

// The start of a plan.
type Draft<D: Device> {
  commands: List<D.Command> = [],
  price: Price = Price {},
  // What it leaves in each setting that it touches. A large target has too many others to copy.
  changes: Changes<D> = Map(),
}

// A setting that's been clobbered has none.
type Changes<D: Device> = Map<D.Setting, D.Value?>

fn Shadow.known_after(self, changes: Changes<D>, setting: D.Setting) -> D.Value? {
  if changes.get(setting) is some(left) { left } else { @known(setting) }
}

fn Shadow.add_effects(self, edit changes: Changes<D>, effects: [Effect<D.Setting, D.Value>]) {
  claim every setting: D.Setting {
    identical(
      @known_after(changes, setting),
      after_effects(@device, setting, @known_after(old changes, setting), effects),
    )
  }

  for at, effect in effects {
    invariant every setting: D.Setting {
      identical(
        @known_after(changes, setting),
        after_effects(@device, setting, @known_after(old changes, setting), effects[..at]),
      )
    }

    match effect {
      :sets(value) => changes[@device.setting_of(value)] = some(value)
      :clobbers(setting) => changes[setting] = none
    }
  }
}

// The picked commands, each after those of its needs' direct setters that it can't do without.
fn Shadow.draft(self, offer: Offer<D>, picks: [Size], used: [D.Setting]) -> Draft<D> {
  proved require @is_offer(used, offer) and are_places(offer.commands.size, picks)
  claim @is_sound(used, result)
    and result.price.exact().is_at_most(offer.glued_total(@device, picks))
  claim every setting: D.Setting {
    identical(@known_after(result.changes, setting), @after_glued(setting, offer.commands, picks))
  }

  var draft = Draft<D> {}
  for at, pick in picks {
    // The draft could begin a plan, and costs no more than the glued picks so far.
    invariant @is_sound(used, draft)
    invariant draft.price.exact().is_at_most(offer.glued_total(@device, picks[..at]))

    // It leaves just what they would.
    invariant every setting: D.Setting {
      identical(
        @known_after(draft.changes, setting),
        @after_glued(setting, offer.commands, picks[..at]),
      )
    }

    @add_supplies(edit draft, offer, pick, used)
    @add_command(edit draft, offer, pick, used)
    proof glue_comes_first(@device, offer.commands[pick])
  }

  draft
}

fn Shadow.add_supplies(self, edit draft: Draft<D>, offer: Offer<D>, pick: Size, used: [D.Setting]) {
  proved require @is_offer(used, offer) and pick < offer.commands.size and @is_sound(used, draft)
  claim @is_sound(used, draft)
  claim draft.price.exact()
    .is_at_most((old draft.price).exact().plus(offer.total(@device, offer.supplies[pick])))
  claim every setting: D.Setting {
    identical(
      @known_after(draft.changes, setting),
      need(@device, offer.commands[pick], setting) else @known_after(old draft.changes, setting),
    )
  }

  supplies = offer.supplies[pick]
  for at, supply in supplies {
    invariant draft.price.exact()
      .is_at_most((old draft.price).exact().plus(offer.total(@device, supplies[..at])))
    invariant every setting: D.Setting {
      if need(@device, offer.commands[pick], setting) is some(value) {
        if offer.suppliers.has_direct(@device, supplies[..at], value) {
          identical(@known_after(draft.changes, setting), some(value))
        }
      } else {
        identical(@known_after(draft.changes, setting), @known_after(old draft.changes, setting))
      }
    }

    proof supply_meets_need(@device, offer, pick, supply)
    @add_command(edit draft, offer, supply, used)
  }
}

// Leaves out a direct setter whose value is known to hold.
fn Shadow.add_command(self, edit draft: Draft<D>, offer: Offer<D>, place: Size, used: [D.Setting]) {
  proved require @is_offer(used, offer) and place < offer.commands.size and @is_sound(used, draft)
  proved require every setting: D.Setting {
    if need(@device, offer.commands[place], setting) is some(value) {
      @known_after(draft.changes, setting) == some(value)
    }
  }

  claim @is_sound(used, draft)
  claim draft.price.exact()
    .is_at_most((old draft.price).exact().plus(offer.exact_price(@device, place)))
  claim every setting: D.Setting {
    effects = @device.effects(offer.commands[place])
    identical(
      @known_after(draft.changes, setting),
      after_effects(@device, setting, @known_after(old draft.changes, setting), effects),
    )
  }

  command = offer.commands[place]
  if direct_value(@device, command) is some(value)
      and @known_after(draft.changes, @device.setting_of(value)) == some(value) {
    proof direct_sets_one(@device, command, value)
    return
  }

  proof plan_grows(self, used, draft.commands, command)
  @add_effects(edit draft.changes, @device.effects(command))
  draft.commands.push(command)
  draft.price = draft.price.plus(offer.price(@device, place))
}

// A value to spare may not equal itself, and then there's nothing to compare.
fn Shadow.are_met_after(self, changes: Changes<D>, goals: Values<D>) -> Bool {
  goals.all(
    (setting, goal) => @known_after(changes, setting) is some(known)
      and (known == goal or goal != goal)
  )
}

fn holds<D: Device>(device: D, knowns: Values<D>, value: D.Value) -> Bool {
  knowns.get(device.setting_of(value)) is some(known) and known == value
}

fn Shadow.puzzle(self, goals: Values<D>, stale: [Size], offer: Offer<D>) -> Puzzle {
  proved require offer.is_supplied(@device) and offer.suppliers.is_valid(@device)
  claim result.is_valid()

  var numbering = Numbering<D> { values: Map() }
  for setting, goal in goals { numbering.values[setting] = [goal] }
  goal_count = numbering.values.size

  var needs = List<Need>()
  for place, supplier in offer.suppliers.commands {
    invariant needs.size == place and goal_count <= numbering.values.size
    invariant every need in needs { need.fact.setting < numbering.values.size }

    value = direct_value(@device, supplier) else panic("a supplier is a direct setter")
    needs.push(Need { fact: numbering.add(@device, value), price: offer.price(@device, place) })
  }

  var steps = List<Step>()
  for place in needs.size..offer.commands.size {
    steps.push(Step {
      command: place,
      price: offer.price(@device, place),
      needs: offer.supplies[place].map(supply => needs[supply]),
      leaves: numbering.facts_after(@device, offer.commands[place]),
    })
  }

  // A value to spare is never stale, even if it doesn't equal itself.
  is_stale = Set.of(stale)
  start = List<Size>.filled_by(numbering.values.size, at => {
    if at < goal_count and not is_stale.has(at) { return sequencer.goal_level }
    known = @knowns.get(numbering.values.key_at(at)) else return sequencer.no_level
    numbering.level_of(at, known)
  })

  Puzzle { start, goal_count, steps }
}

// The sequencer knows a setting by its position here, and a value by its place in the setting's
// list, counting from 1. The goals come first.
type Numbering<D: Device> { values: Map<D.Setting, List<D.Value>> }

fn Numbering.add(edit self, device: D, value: D.Value) -> Fact {
  claim result.setting < @values.size and old @values.size <= @values.size

  setting = @values.position_or_insert(device.setting_of(value), [])
  @values.value_at(setting).push_unique(value)
  Fact { setting, level: @level_of(setting, value) }
}

fn Numbering.level_of(self, setting: Size, value: D.Value) -> Size {
  if @values.value_at(setting).find(value) is some(at) { at + 1 } else { sequencer.no_level }
}

// What a command leaves in the numbered settings that it touches.
fn Numbering.facts_after(self, device: D, command: D.Command) -> List<Fact> {
  claim every fact in result { fact.setting < @values.size }

  var levels = Map<Size, Size>()
  for effect in device.effects(command) {
    setting = @values.position(setting_touched(device, effect)) else continue
    levels[setting] = match effect {
      :sets(value) => @level_of(setting, value)
      :clobbers(_) => sequencer.no_level
    }
  }

  levels.map((setting, level) => Fact { setting, level })
}

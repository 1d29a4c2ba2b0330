// Works out which commands a plan may use, and puts direct setters before those that have needs.
part of shadow

// The commands that a plan may use. First come the direct setters of the others' needs, then the
// action's usable setters, and then the usable resets.
type Offer<D: Device> {
  commands: List<D.Command>,
  // The number that come before the resets.
  setter_count: Size,
  suppliers: Suppliers<D>,
  // For each command, the places of the cheapest direct setters of its needs.
  supplies: List<List<Size>>,
}

fn Shadow.offer(self, goals: Values<D>) -> Offer<D> {
  var suppliers = Suppliers<D> { commands: [], cheapest: Map() }
  setters = suppliers.admit(@device, @setters_for(goals))
  resets = suppliers.admit(@device, @device.resets())
  var commands = copy suppliers.commands
  commands.append(setters)
  setter_count = commands.size
  commands.append(resets)
  supplies = commands.map(command => suppliers.places_for(@device, command))
  Offer { commands, setter_count, suppliers, supplies }
}

fn Offer.has_needs(self) -> Bool { not @suppliers.commands.is_empty() }

fn Offer.price(self, device: D, place: Size) -> Price {
  resets = if place < @setter_count { 0 } else { 1 }
  Price { cost: device.cost(@commands[place]), resets, commands: 1 }
}

// A command is *glued* if a direct setter for each of its needs is sent just before it. Gluing a
// plan's commands doesn't change what they leave, so a plan exists just if a glued one does.
fn Offer.glued_price(self, device: D, place: Size) -> Price {
  var price = @price(device, place)
  for supply in @supplies[place] { price = price.plus(@price(device, supply)) }
  price
}

fn glued_effects<D: Device>(device: D, command: D.Command) -> List<Effect<D.Setting, D.Value>> {
  needs = device.needs(command)
  if needs.is_empty() { return device.effects(command) }
  var effects: List<Effect<D.Setting, D.Value>> = needs.map(value => :sets(value))
  effects.append(device.effects(command))
  effects
}

// The direct setters of some needed values. A value's are only asked for and listed once, however
// many commands need it.
type Suppliers<D: Device> {
  commands: List<D.Command>,
  cheapest: Map<D.Setting, List<Supply<D.Value>>>,
}

// A needed value, and the place of its cheapest direct setter.
type Supply<Value> { value: Value, place: Size }

// Returns those of these commands that are usable, and adds the direct setters of their needs.
fn Suppliers.admit(edit self, device: D, take listed: List<D.Command>) -> List<D.Command> {
  if listed.all(command => device.needs(command).is_empty()) { return listed }

  var usable = List<D.Command>()
  for command in take listed {
    if not @can_serve(device, command) { continue }
    for _, value in needs_of(device, command) { @add(device, value) }
    usable.push(command)
  }

  usable
}

// Whether the command is usable.
fn Suppliers.can_serve(self, device: D, command: D.Command) -> Bool {
  needs_of(device, command).all((_, value) => {
    @place_of(device, value) is not none or not direct_setters(device, value).is_empty()
  })
}

fn Suppliers.add(edit self, device: D, value: D.Value) {
  if @place_of(device, value) is not none { return }
  setters = direct_setters(device, value)
  at = setters.find_min_by(setter => device.cost(setter))
    else panic("a usable command's need has a direct setter")

  supply = Supply { value, place: @commands.size + at }
  @cheapest.get_or_insert(device.setting_of(value), []).push(supply)
  @commands.append(setters)
}

fn Suppliers.place_of(self, device: D, value: D.Value) -> Size? {
  supplies = try @cheapest.get(device.setting_of(value))
  supplies.first_where(supply => supply.value == value)?.place
}

fn Suppliers.places_for(self, device: D, command: D.Command) -> List<Size> {
  needs_of(device, command).map((_, value) => {
    @place_of(device, value) else panic("an admitted command's needs were added")
  })
}

fn needs_of<D: Device>(device: D, command: D.Command) -> Values<D> {
  by_setting(device, device.needs(command))
}

fn direct_setters<D: Device>(device: D, value: D.Value) -> List<D.Command> {
  device.setters(value).filter(setter => direct_value(device, setter) == some(value))
}

// The value that a command leaves, if it needs nothing and touches no other setting.
fn direct_value<D: Device>(device: D, command: D.Command) -> D.Value? {
  if not device.needs(command).is_empty() { return none }
  effects = device.effects(command)
  :sets(value) = try effects.last() else return none
  setting = device.setting_of(value)
  if effects.all(effect => setting_touched(device, effect) == setting) { value } else { none }
}

// The planner priced these picks as if none of their needs ever held, so this looks for better.
fn Shadow.sequenced(
  self,
  goals: Values<D>,
  stale: [Size],
  offer: Offer<D>,
  picks: [Size],
) -> Plan<D.Command> {
  first = @draft(offer, picks)
  answer = sequencer.improve(@puzzle(goals, stale, offer), picks, first.price)
  order = answer.commands
    else return Plan { commands: first.commands, is_cut_short: answer.is_cut_short }

  // The sequencer isn't proved, so its order is checked. If that's wrong, the first plan still
  // keeps every promise of one that was cut short.
  if order.all(place => place < offer.commands.size) {
    second = @draft(offer, order)
    if second.price <= first.price and second.meets(goals) {
      return Plan { commands: second.commands, is_cut_short: answer.is_cut_short }
    }
  }

  Plan { commands: first.commands, is_cut_short: true }
}

// The start of a plan, and what would be known after it.
type Draft<D: Device> { commands: List<D.Command> = [], price: Price = Price {}, knowns: Values<D> }

// The picked commands, each after those of its needs' direct setters that it can't do without.
fn Shadow.draft(self, offer: Offer<D>, picks: [Size]) -> Draft<D> {
  var draft = Draft<D> { knowns: @knowns }
  for pick in picks {
    for supply in offer.supplies[pick] { draft.add(@device, offer, supply) }
    draft.add(@device, offer, pick)
  }

  draft
}

// Leaves out a direct setter whose value is known to hold.
fn Draft.add(edit self, device: D, offer: Offer<D>, place: Size) {
  command = offer.commands[place]
  if direct_value(device, command) is some(value) and holds(device, @knowns, value) { return }
  apply(device, command, edit @knowns)
  @commands.push(command)
  @price = @price.plus(offer.price(device, place))
}

// A value to spare may not equal itself, and then there's nothing to compare.
fn Draft.meets(self, goals: Values<D>) -> Bool {
  goals.all(
    (setting, goal) => @knowns.get(setting) is some(known) and (known == goal or goal != goal)
  )
}

fn holds<D: Device>(device: D, knowns: Values<D>, value: D.Value) -> Bool {
  knowns.get(device.setting_of(value)) is some(known) and known == value
}

fn Shadow.puzzle(self, goals: Values<D>, stale: [Size], offer: Offer<D>) -> Puzzle {
  var numbering = Numbering<D> { values: Map() }
  for setting, goal in goals { numbering.values[setting] = [goal] }

  var needs = List<Need>()
  for place, supplier in offer.suppliers.commands {
    value = direct_value(@device, supplier) else panic("a supplier is a direct setter")
    needs.push(Need { fact: numbering.add(@device, value), price: offer.price(@device, place) })
  }

  var steps = List<Step>()
  for place in needs.size..offer.commands.size {
    steps.push(Step {
      command: place,
      price: offer.price(@device, place),
      needs: offer.supplies[place].map(supply => needs[supply]),
      leaves: numbering.facts_after(@device, offer.commands[place]),
    })
  }

  // A value to spare is never stale, even if it doesn't equal itself.
  is_stale = Set.of(stale)
  start = List<Size>.filled_by(numbering.values.size, at => {
    if at < goals.size and not is_stale.has(at) { return sequencer.goal_level }
    known = @knowns.get(numbering.values.key_at(at)) else return sequencer.no_level
    numbering.level_of(at, known)
  })

  Puzzle { start, goal_count: goals.size, steps }
}

// The sequencer knows a setting by its position here, and a value by its place in the setting's
// list, counting from 1. The goals come first.
type Numbering<D: Device> { values: Map<D.Setting, List<D.Value>> }

fn Numbering.add(edit self, device: D, value: D.Value) -> Fact {
  setting = @values.position_or_insert(device.setting_of(value), [])
  @values.value_at(setting).push_unique(value)
  Fact { setting, level: @level_of(setting, value) }
}

fn Numbering.level_of(self, setting: Size, value: D.Value) -> Size {
  if @values.value_at(setting).find(value) is some(at) { at + 1 } else { sequencer.no_level }
}

// What a command leaves in the numbered settings that it touches.
fn Numbering.facts_after(self, device: D, command: D.Command) -> List<Fact> {
  var levels = Map<Size, Size>()
  for effect in device.effects(command) {
    setting = @values.position(setting_touched(device, effect)) else continue
    levels[setting] = match effect {
      :sets(value) => @level_of(setting, value)
      :clobbers(_) => sequencer.no_level
    }
  }

  levels.map((setting, level) => Fact { setting, level })
}

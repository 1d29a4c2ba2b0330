// Poses the sequencer's puzzle, in which the settings and their values are numbers.
part of shadow

fn Shadow.puzzle(self, goals: Values<D>, stale: [Size], offer: Offer<D>) -> Puzzle {
  proved require offer.is_valid(@device)
  claim result.is_valid()

  var numbering = Numbering<D> { values: Map() }
  for setting, goal in goals { numbering.values[setting] = [goal] }
  goal_count = numbering.values.size

  // The direct setters of needs aren't steps. The sequencer pays for one when a step lacks its
  // need.
  var needs = List<Need>()
  for place, setter in offer.need_setters() {
    invariant every need in needs { need.fact.setting < numbering.values.size }

    value = direct_value(@device, setter) else panic("a need's setter is direct")
    needs.push(Need { fact: numbering.add(@device, value), price: offer.price(@device, place) })
  }

  var steps = List<Step>()
  for place in offer.need_setter_count..offer.commands.size {
    steps.push(Step {
      place,
      price: offer.price(@device, place),
      needs: offer.glue[place].map(setter_place => needs[setter_place]),
      leaves: numbering.facts_after(@device, offer.commands[place]),
    })
  }

  // A value to spare is never stale, even if it doesn't equal itself.
  is_stale = Set.of(stale)
  start = List<Size>.filled_by(numbering.values.size, at => {
    if at < goal_count and not is_stale.has(at) { return sequencer.goal_level }
    known = @knowns.get(numbering.values.key_at(at)) else return sequencer.no_level
    numbering.level_of(at, known)
  })

  Puzzle { start, goal_count, steps }
}

// The sequencer knows a setting by its position here, and a value by its position in the setting's
// list, counting from 1. The goals come first.
type Numbering<D: Device> { values: Map<D.Setting, List<D.Value>> }

fn Numbering.add(edit self, device: D, value: D.Value) -> Fact {
  claim result.setting < @values.size and old @values.size <= @values.size

  setting = @values.position_or_insert(device.setting_of(value), [])
  @values.value_at(setting).push_unique(value)
  Fact { setting, level: @level_of(setting, value) }
}

fn Numbering.level_of(self, setting: Size, value: D.Value) -> Size {
  if @values.value_at(setting).find(value) is some(at) { at + 1 } else { sequencer.no_level }
}

// What a command leaves in the numbered settings that it touches.
fn Numbering.facts_after(self, device: D, command: D.Command) -> List<Fact> {
  claim every fact in result { fact.setting < @values.size }

  var levels = Map<Size, Size>()
  for effect in device.effects(command) {
    setting = @values.position(setting_touched(device, effect)) else continue
    levels[setting] = match effect {
      :sets(value) => @level_of(setting, value)
      :clobbers(_) => sequencer.no_level
    }
  }

  levels.map((setting, level) => Fact { setting, level })
}

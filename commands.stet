// Reads what a device declares of a command: its needs, its effects and whether it's direct.
part of shadow

fn needs_of<D: Device>(device: D, command: D.Command) -> Values<D> {
  claim every setting: D.Setting {
    identical(result.get(setting), need(device, command, setting))
  }

  by_setting(device, device.needs(command))
}

fn by_setting<D: Device>(device: D, values: [D.Value]) -> Values<D> {
  claim every setting: D.Setting {
    identical(result.get(setting), last_value(device, setting, values))
  }

  Map.of(values, value => (device.setting_of(value), value))
}

fn setting_touched<D: Device>(device: D, effect: Effect<D.Setting, D.Value>) -> D.Setting {
  match effect {
    :sets(value) => device.setting_of(value)
    :clobbers(setting) => setting
  }
}

fn apply<D: Device>(device: D, command: D.Command, edit knowns: Values<D>) {
  claim every setting: D.Setting {
    identical(
      knowns.get(setting),
      after_effects(device, setting, (old knowns).get(setting), device.effects(command)),
    )
  }

  effects = device.effects(command)
  for at, effect in effects {
    invariant every setting: D.Setting {
      identical(
        knowns.get(setting),
        after_effects(device, setting, (old knowns).get(setting), effects[..at]),
      )
    }

    match effect {
      :sets(value) => knowns[device.setting_of(value)] = value
      :clobbers(setting) => knowns.swap_remove(setting)
    }
  }
}

// A failed try may have changed whatever its command touches. If that includes one of its needs,
// another try could change anything.
fn can_repeat<D: Device>(device: D, command: D.Command) -> Bool {
  claim result == not touches_own_need(device, command)

  needs = needs_of(device, command)
  not device.effects(command).any(effect => needs.has(setting_touched(device, effect)))
}

fn direct_setters<D: Device>(device: D, value: D.Value) -> List<D.Command> {
  claim every command: D.Command {
    is_among(command, result) == is_direct_setter(device, command, value)
  }

  claim result.is_empty() != has_direct_setter(device, value)

  device.setters(value).filter(setter => direct_value(device, setter) == some(value))
}

// The value that a command leaves, if it needs nothing and touches no other setting.
fn direct_value<D: Device>(device: D, command: D.Command) -> D.Value? {
  claim every value: D.Value { (result == some(value)) == is_direct(device, command, value) }

  if not device.needs(command).is_empty() { return none }
  effects = device.effects(command)
  :sets(value) = try effects.last() else return none
  setting = device.setting_of(value)
  if effects.all(effect => setting_touched(device, effect) == setting) { value } else { none }
}

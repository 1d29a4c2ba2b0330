// Why a plan spares just if it meets the goals that are added for the values at stake.
part of shadow

// One of the effects may change the setting's known value.
spec fn Shadow.is_changed(self, setting: D.Setting, effects: [Effect<D.Setting, D.Value>]) -> Bool {
  @known(setting) is some(known) and effects.any(effect => match effect {
    :sets(value) => @device.setting_of(value) == setting and value != known
    :clobbers(other) => other == setting
  })
}

spec fn Shadow.is_disturbed(self, setting: D.Setting, commands: [D.Command]) -> Bool {
  any command in commands { @is_changed(setting, @device.effects(command)) }
}

spec fn Shadow.are_at_stake(
  self,
  goals: Values<D>,
  commands: [D.Command],
  values: Values<D>,
) -> Bool {
  every setting: D.Setting {
    identical(
      values.get(setting),
      if not goals.has(setting)
          and @is_disturbed(setting, commands)
          and @known(setting) is some(value)
          and is_irreplaceable(@device, setting, value) {
        @known(setting)
      } else {
        none
      },
    )
  }
}

spec fn has_usable_setter<D: Device>(device: D, value: D.Value) -> Bool {
  opaque
  any setter in device.setters(value) { is_usable(device, setter) }
}

spec fn Shadow.lack_setters(
  self,
  goals: Values<D>,
  commands: [D.Command],
  values: Values<D>,
) -> Bool {
  every setting: D.Setting {
    identical(
      values.get(setting),
      if not goals.has(setting)
          and @is_disturbed(setting, commands)
          and @known(setting) is some(value)
          and not has_usable_setter(@device, value) {
        @known(setting)
      } else {
        none
      },
    )
  }
}

proof fn rest_are_at_stake<D: Device>(
  mirror: Shadow<D>,
  goals: Values<D>,
  commands: [D.Command],
  unsettable: Values<D>,
  restorable: Set<D.Setting>,
  rest: Values<D>,
) {
  require mirror.lack_setters(goals, commands, unsettable)
  require every setting, value in unsettable {
    restorable.has(setting) != is_irreplaceable(mirror.device, setting, value)
  }

  require every setting: D.Setting {
    identical(
      rest.get(setting),
      if restorable.has(setting) { none } else { unsettable.get(setting) },
    )
  }

  claim mirror.are_at_stake(goals, commands, rest)
}

proof fn undisturbed_stays<D: Device>(
  mirror: Shadow<D>,
  setting: D.Setting,
  commands: [D.Command],
) {
  require mirror.known(setting) is not none, not mirror.is_disturbed(setting, commands)
  claim after_commands(mirror.device, setting, mirror.known(setting), commands)
    == mirror.known(setting)

  if commands.last() is some(last) {
    undisturbed_stays(mirror, setting, commands[..commands.size - 1])
  }
}

// A plan that's made of these commands spares just if it keeps the values that they put at stake.
proof fn sparing_keeps<D: Device>(
  mirror: Shadow<D>,
  used: [D.Setting],
  goals: Values<D>,
  commands: [D.Command],
  kept: Values<D>,
  plan: [D.Command],
) {
  require mirror.has_goals(used, goals), mirror.are_at_stake(goals, commands, kept)
  require every command in plan { is_among(command, commands) }
  claim mirror.spares(used, plan) == mirror.ends_with(kept, plan)

  prove every setting: D.Setting {
    if mirror.known(setting) is not none and not mirror.is_disturbed(setting, commands) {
      after_commands(mirror.device, setting, mirror.known(setting), plan) == mirror.known(setting)
    }
  } by {
    undisturbed_stays(mirror, setting, plan)
  }
}

spec fn starts_with<D: Device>(all: Values<D>, first: Values<D>) -> Bool {
  first.size <= all.size and every at in 0..first.size { all.key_at(at) == first.key_at(at) }
}

spec fn are_joined<D: Device>(goals: Values<D>, more: Values<D>, all: Values<D>) -> Bool {
  starts_with<D>(all, goals) and every setting: D.Setting {
    identical(
      all.get(setting),
      if more.has(setting) { more.get(setting) } else { goals.get(setting) },
    )
  }
}

proof fn goals_mean_sparing<D: Device>(
  mirror: Shadow<D>,
  used: [D.Setting],
  goals: Values<D>,
  offered: [D.Command],
  setter_count: Size,
  kept: Values<D>,
  sparing: Values<D>,
) {
  require mirror.has_goals(used, goals), mirror.offers(used, offered, setter_count)
  require mirror.are_at_stake(goals, offered, kept), are_joined<D>(goals, kept, sparing)
  claim every plan: List<D.Command> {
    if mirror.are_on_offer(used, plan) {
      mirror.meets_all(sparing, plan)
        == (mirror.meets_all(goals, plan) and mirror.spares(used, plan))
    }
  } by {
    sparing_keeps(mirror, used, goals, offered, kept, plan)
    prove mirror.ends_with(sparing, plan)
      == (mirror.ends_with(goals, plan) and mirror.ends_with(kept, plan))
  }
}

proof fn nothing_more_is_stale<D: Device>(
  mirror: Shadow<D>,
  goals: Values<D>,
  offered: [D.Command],
  kept: Values<D>,
  sparing: Values<D>,
  stale: [Size],
) {
  require mirror.are_at_stake(goals, offered, kept), are_joined<D>(goals, kept, sparing)
  require mirror.has_stale(goals, goals.size, stale)
  claim mirror.has_stale(sparing, sparing.size, stale)
}

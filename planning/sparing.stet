// Finds the known values that a plan should spare, since no usable command could set them again.
part of shadow

// The irreplaceable values that these commands may change, on the settings that have no goal.
fn Shadow.at_stake(self, goals: Values<D>, offer: Offer<D>, commands: [D.Command]) -> Values<D> {
  proved require offer.needed.is_settable(@device) and offer.has_resets_of(@device)
  claim @are_at_stake(goals, commands, result)

  var values = @disturbed(goals, commands)
  values.retain((_, value) => not offer.needed.can_set(@device, value))

  // These are the disturbed values that have no usable setter. Without this step, the proof is too
  // slow for some importers' types.
  prove @lack_setters(goals, commands, values)
  if values.is_empty() { return values }

  resets = offer.commands[offer.setter_count..]
  restorable = @left_by(resets, values)

  // With no usable setter, a value is irreplaceable just if no usable reset leaves it.
  prove every setting, value in values {
    restorable.has(setting) != is_irreplaceable(@device, setting, value)
  }

  spec unsettable = values
  values.retain((setting, _) => not restorable.has(setting))
  proof rest_are_at_stake(self, goals, commands, unsettable, restorable, values)
  values
}

// The known values that these commands may change, on the settings that have no goal.
fn Shadow.disturbed(self, goals: Values<D>, commands: [D.Command]) -> Values<D> {
  claim every setting: D.Setting {
    identical(
      result.get(setting),
      if not goals.has(setting) and @is_disturbed(setting, commands) {
        @known(setting)
      } else {
        none
      },
    )
  }

  var values = Values<D>()
  for done, command in commands {
    invariant every setting: D.Setting {
      identical(
        values.get(setting),
        if not goals.has(setting) and @is_disturbed(setting, commands[..done]) {
          @known(setting)
        } else {
          none
        },
      )
    }

    effects = @device.effects(command)
    spec before = values
    for at, effect in effects {
      invariant every setting: D.Setting {
        identical(
          values.get(setting),
          if not goals.has(setting) and @is_changed(setting, effects[..at]) {
            @known(setting)
          } else {
            before.get(setting)
          },
        )
      }

      setting = setting_touched(@device, effect)
      if goals.has(setting) { continue }
      known = @knowns.get(setting) else continue
      if not (effect is :sets(value) and value == known) { values[setting] = known }
    }
  }

  values
}

// The settings that one of these resets leaves with these values.
fn Shadow.left_by(self, resets: [D.Command], values: Values<D>) -> Set<D.Setting> {
  claim every setting, value in values {
    result.has(setting) == any reset in resets { leaves(@device, reset, setting, value) }
  }

  var settings = Set<D.Setting>()
  for done, reset in resets {
    invariant every setting, value in values {
      settings.has(setting)
        == any earlier in resets[..done] { leaves(@device, earlier, setting, value) }
    }

    (fixes, _) = @fixes_and_spoils(@device.effects(reset), values)
    prove every at in 0..values.size {
      fixes.has(at) == leaves(@device, reset, values.key_at(at), values.value_at(at))
    } by {
      goal_after_effects(@device, values, at, none, @device.effects(reset))
    }

    settings.extend(fixes.map(at => copy values.key_at(at)))
  }

  settings
}

// The goals keep their positions.
fn joined<D: Device>(goals: Values<D>, more: Values<D>) -> Values<D> {
  proved require every setting, _ in more { not goals.has(setting) }
  claim are_joined<D>(goals, more, result)

  var all = copy goals
  for setting, value in more {
    invariant every other: D.Setting {
      identical(
        all.get(other),
        if more.has(other) and not _rest.has(other) { more.get(other) } else { goals.get(other) },
      )
    }

    all[setting] = value
  }

  all
}

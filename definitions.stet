// Defines the terms that shadow.stet's claims use. None of this is compiled. Some of it looks like
// the code that it checks, and has to stay separate, so that one slip can't change both.
part of shadow

pub spec fn Shadow.declaration(self) -> D { @device }

pub spec fn Shadow.saved(self) -> [Map<D.Setting, D.Value>] { @saves }

// The commands that an action would be given now, or none of them if it would be refused.
internal spec fn Shadow.planned(self, used: [D.Setting]) -> [D.Command] {
  plan = @plan(used) catch _ { return [] }
  plan.commands
}

// After these commands, each used setting would be known to have its wanted value.
pub spec fn Shadow.would_be_ready(self, used: [D.Setting], commands: [D.Command]) -> Bool {
  every setting in used {
    @wanted(setting) is some(wanted)
      and after_commands(@device, setting, @known(setting), commands) is some(known)
      and known == wanted
  }
}

// A plan makes the used settings right with the commands on offer, each after its needs are met.
pub spec fn Shadow.is_plan(self, used: [D.Setting], commands: [D.Command]) -> Bool {
  @would_be_ready(used, commands) and @are_on_offer(used, commands) and @meets_needs(commands)
}

pub spec fn Shadow.meets_needs(self, commands: [D.Command]) -> Bool {
  every at, command in commands { @may_send(commands[..at], command) }
}

pub spec fn Shadow.are_on_offer(self, used: [D.Setting], commands: [D.Command]) -> Bool {
  every command in commands { @is_setter(used, command) or is_reset(@device, command) }
}

// Some usable setter of a wanted value, or some usable reset, needs something.
pub spec fn Shadow.offers_needs(self, used: [D.Setting]) -> Bool {
  opaque
  any value: D.Value { @is_needed(used, value) }
}

// No command is a direct setter for a value that's known to hold when it's sent.
pub spec fn Shadow.repeats_nothing(self, commands: [D.Command]) -> Bool {
  every at, command in commands { not @repeats(commands[..at], command) }
}

pub spec fn Shadow.repeats(self, earlier: [D.Command], command: D.Command) -> Bool {
  any value: D.Value {
    setting = @device.setting_of(value)
    is_direct(@device, command, value)
      and after_commands(@device, setting, @known(setting), earlier) == some(value)
  }
}

// The command needs nothing, leaves this value set and touches no other setting.
pub spec fn is_direct<D: Device>(device: D, command: D.Command, value: D.Value) -> Bool {
  opaque
  device.needs(command).size == 0
    and leaves(device, command, device.setting_of(value), value)
    and every effect in device.effects(command) {
      setting_under(device, effect) == device.setting_of(value)
    }
}

pub spec fn is_direct_setter<D: Device>(device: D, command: D.Command, value: D.Value) -> Bool {
  is_among(command, device.setters(value)) and is_direct(device, command, value)
}

pub spec fn has_direct_setter<D: Device>(device: D, value: D.Value) -> Bool {
  any setter in device.setters(value) { is_direct(device, setter, value) }
}

pub spec fn is_usable<D: Device>(device: D, command: D.Command) -> Bool {
  opaque
  every setting: D.Setting {
    if need(device, command, setting) is some(value) { has_direct_setter(device, value) }
  }
}

pub spec fn is_reset<D: Device>(device: D, command: D.Command) -> Bool {
  is_among(command, device.resets()) and is_usable(device, command)
}

pub spec fn is_need<D: Device>(device: D, command: D.Command, value: D.Value) -> Bool {
  need(device, command, device.setting_of(value)) == some(value)
}

// The value that a command needs a setting to have, if any.
pub spec fn need<D: Device>(device: D, command: D.Command, setting: D.Setting) -> D.Value? {
  last_value(device, setting, device.needs(command))
}

// After the earlier commands, all that this one needs would be known to hold.
pub spec fn Shadow.may_send(self, earlier: [D.Command], command: D.Command) -> Bool {
  every setting: D.Setting {
    if need(@device, command, setting) is some(value) {
      after_commands(@device, setting, @known(setting), earlier) == some(value)
    }
  }
}

// One of these commands has a need that isn't known to hold, or that one of them touches.
pub spec fn Shadow.may_have_strayed(self, commands: [D.Command]) -> Bool {
  any command in commands {
    any setting: D.Setting {
      need(@device, command, setting) is some(value)
        and (@known(setting) != some(value)
          or commands.any(other => touches(@device, other, setting)))
    }
  }
}

// No command needs anything, and none but the first touches more than one setting, as in a reset
// and then direct setters.
pub spec fn is_plain<D: Device>(device: D, commands: [D.Command]) -> Bool {
  need_nothing(device, commands)
    and every at in 1..commands.size { are_on_one_setting(device, device.effects(commands[at])) }
}

pub spec fn need_nothing<D: Device>(device: D, commands: [D.Command]) -> Bool {
  every command in commands { device.needs(command).size == 0 }
}

pub spec fn are_on_one_setting<D: Device>(
  device: D,
  effects: [Effect<D.Setting, D.Value>],
) -> Bool {
  every effect in effects {
    setting_under(device, effect) == setting_under(device, effects[0])
  }
}

pub spec fn setting_under<D: Device>(device: D, effect: Effect<D.Setting, D.Value>) -> D.Setting {
  match effect {
    :sets(value) => device.setting_of(value)
    :clobbers(setting) => setting
  }
}

pub spec fn Shadow.is_setter(self, used: [D.Setting], command: D.Command) -> Bool {
  opaque
  @is_own_setter(used, command) or any value: D.Value {
    @is_needed(used, value) and is_direct_setter(@device, command, value)
  }
}

// The command is a usable setter of a used setting's wanted value.
pub spec fn Shadow.is_own_setter(self, used: [D.Setting], command: D.Command) -> Bool {
  opaque
  is_usable(@device, command) and any setting in used {
    @wanted(setting) is some(wanted) and is_among(command, @device.setters(wanted))
  }
}

pub spec fn Shadow.is_needed(self, used: [D.Setting], value: D.Value) -> Bool {
  opaque
  any command: D.Command {
    (@is_own_setter(used, command) or is_reset(@device, command))
      and is_need(@device, command, value)
  }
}

pub spec fn is_among<Command: Exact>(command: Command, commands: [Command]) -> Bool {
  any other in commands { identical(other, command) }
}

// A plan's cost, its number of resets and its length, which compare in that order.
pub spec fn Shadow.price(self, used: [D.Setting], commands: [D.Command]) -> (Int, Int, Int) {
  (
    commands.sum(command => Int(@device.cost(command))),
    commands.count(command => not @is_setter(used, command)),
    commands.size,
  )
}

// The value has no usable setter, and no usable reset leaves its setting with it.
pub spec fn is_irreplaceable<D: Device>(device: D, setting: D.Setting, value: D.Value) -> Bool {
  (every setter in device.setters(value) { not is_usable(device, setter) })
    and not any reset in device.resets() {
      is_usable(device, reset) and leaves(device, reset, setting, value)
    }
}

pub spec fn leaves<D: Device>(
  device: D,
  command: D.Command,
  setting: D.Setting,
  value: D.Value,
) -> Bool {
  after_effects(device, setting, none, device.effects(command)) == some(value)
}

// After these commands, each unused setting that has an irreplaceable value is still known to.
pub spec fn Shadow.spares(self, used: [D.Setting], commands: [D.Command]) -> Bool {
  every setting: D.Setting {
    if not used.has(setting)
        and @known(setting) is some(value)
        and is_irreplaceable(@device, setting, value) {
      after_commands(@device, setting, value, commands) == some(value)
    }
  }
}

// A plan that spares beats one that doesn't. Otherwise the lower price wins, and so does a tie.
pub spec fn Shadow.beats(self, used: [D.Setting], plan: [D.Command], rival: [D.Command]) -> Bool {
  if @spares(used, plan) != @spares(used, rival) { return @spares(used, plan) }
  @price(used, plan) <= @price(used, rival)
}

// Each used setting has a wanted value, and each named one is used and isn't known to be right.
pub spec fn Shadow.may_blame(self, used: [D.Setting], named: [D.Setting]) -> Bool {
  (every setting in used { @wanted(setting) is not none })
    and every setting in named { used.has(setting) and @known(setting) != @wanted(setting) }
}

// The last of these values that's for this setting.
pub spec fn last_value<D: Device>(device: D, setting: D.Setting, values: [D.Value]) -> D.Value? {
  claim if result is some(value) { device.setting_of(value) == setting }

  last = try values.last()
  if device.setting_of(last) == setting { return last }
  last_value(device, setting, values[..values.size - 1])
}

// What can be known of a setting after some effects, given what was known before them.
pub spec fn after_effects<D: Device>(
  device: D,
  setting: D.Setting,
  before: D.Value?,
  effects: [Effect<D.Setting, D.Value>],
) -> D.Value? {
  last = effects.last() else return before
  match last {
    :sets(value) if device.setting_of(value) == setting => value
    :clobbers(other) if other == setting => none
    else => after_effects(device, setting, before, effects[..effects.size - 1])
  }
}

pub spec fn after_commands<D: Device>(
  device: D,
  setting: D.Setting,
  before: D.Value?,
  commands: [D.Command],
) -> D.Value? {
  last = commands.last() else return before
  earlier = after_commands(device, setting, before, commands[..commands.size - 1])
  after_effects(device, setting, earlier, device.effects(last))
}

pub spec fn touches<D: Device>(device: D, command: D.Command, setting: D.Setting) -> Bool {
  device.effects(command).any(effect => match effect {
    :sets(value) => device.setting_of(value) == setting
    :clobbers(other) => other == setting
  })
}

pub spec fn touches_own_need<D: Device>(device: D, command: D.Command) -> Bool {
  any setting: D.Setting {
    need(device, command, setting) is not none and touches(device, command, setting)
  }
}

// A generic claim is only proved for the types and closures that it's given. This file makes every
// call with a device that stands for any with integer settings and levels, and states the laws
// about several calls. Users can't import it.
import ./planner
import ./shadow { Device, Effect, Retries, Shadow, after_commands, after_effects, touches }

pub data Level { setting: Int, level: Int }

// A command carries its own effects and needs, so the proofs cover every declaration with these
// types.
pub data Command { effects: List<Effect<Int, Level>>, cost: u32, needs: List<Level> = [] }

pub data AnyDevice {
  defaults: List<Level>,
  setters: Map<Level, List<Command>>,
  resets: List<Command>,
}

pub AnyDevice is Device {
  Setting = Int
  Value = Level
  Command = Command

  fn setting_of(self, value: Level) -> Int { value.setting }
  fn defaults(self) -> List<Level> { @defaults }
  fn setters(self, value: Level) -> List<Command> { @setters.get(value) else [] }
  fn resets(self) -> List<Command> { @resets }
  fn effects(self, command: Command) -> List<Effect<Int, Level>> { command.effects }
  fn cost(self, command: Command) -> u32 { command.cost }
  fn needs(self, command: Command) -> List<Level> { command.needs }
}

pub data Jammed {}

pub type Step =
  | want(Level)
  | save
  | restore
  | prepare(List<Int>)
  | send(List<Int>, Command, Retries)  // Delivery fails at this command, if the plan has it.
  | record(Command)
  | assume(Level)
  | failed(List<Command>)
  | forget(Int)
  | forget_all

pub fn start(take device: AnyDevice) -> Shadow<AnyDevice> { Shadow.new(device) }

// Whatever happens after a save, and however many saves nest inside it, its restore brings back
// what was wanted.
pub fn save_then_restore(edit mirror: Shadow<AnyDevice>, steps: [Step]) {
  claim succeeds and mirror.depth() == old mirror.depth()
  claim every setting: Int { mirror.wanted(setting) == (old mirror).wanted(setting) }

  outer_depth = mirror.depth()
  mirror.save()
  spec saved = mirror.saved()
  for step in steps {
    invariant mirror.depth() > outer_depth
      and identical(mirror.saved()[outer_depth], saved[outer_depth])

    if step is not :restore or mirror.depth() > outer_depth + 1 { take_step(edit mirror, step) }
  }

  while mirror.depth() > outer_depth + 1 {
    invariant mirror.depth() > outer_depth
      and identical(mirror.saved()[outer_depth], saved[outer_depth])

    mirror.restore()
  }

  mirror.restore()
}

// The end of a scope brings back what was wanted before it, even if its body fails or doesn't
// balance its saves.
pub fn take_steps_in_scope(edit mirror: Shadow<AnyDevice>, steps: [Step]) {
  claim mirror.depth() == old mirror.depth()
  claim every setting: Int { mirror.wanted(setting) == (old mirror).wanted(setting) }

  mirror.scoped((edit inner) => {
    for step in steps { take_step(edit inner, step) }
  })
}

// A setting that's changed and restored between two actions sends nothing.
pub fn change_and_restore(
  edit mirror: Shadow<AnyDevice>,
  used: [Int],
  value: Level,
) -> List<Command> {
  claim if (old mirror).is_ready(used) { succeeds and result.is_empty() }

  mirror.save()
  mirror.want(value)
  mirror.restore()
  mirror.prepare(used)
}

// A caller is never worse off than by sending a setter that needs nothing, whatever else the device
// offers. It only pays more to keep a value that the setter would have lost for good.
pub fn set_one(edit mirror: Shadow<AnyDevice>, value: Level, setter: Command) -> List<Command> {
  claim if (old mirror).declaration().setters(value).has(setter)
      and setter.needs.is_empty()
      and setter.effects.last() == :sets(value) {
    succeeds
      and mirror.known(value.setting) == value
      and (result.sum(command => Int(command.cost)) <= setter.cost
        or (old mirror).spares([value.setting], result)
          and not (old mirror).spares([value.setting], [setter]))
  }

  mirror.want(value)
  prove if mirror.declaration().setters(value).has(setter)
      and setter.needs.is_empty()
      and setter.effects.last() == :sets(value) {
    mirror.is_plan([value.setting], [setter])
  }

  mirror.prepare([value.setting])
}

// If a direct setter would do, its action never loses a value that no setter or
// reset so much as mentions, such as a pen that was fitted by hand.
pub fn set_beside(edit mirror: Shadow<AnyDevice>, value: Level, setter: Command, fitted: Level) {
  spec device = (old mirror).declaration()

  claim if device.setters(value).has(setter)
      and setter.needs.is_empty()
      and setter.effects == [:sets(value)]
      and fitted.setting != value.setting
      and device.setters(fitted).is_empty()
      and device.resets.all(reset => not reset.effects.has(:sets(fitted))) {
    succeeds and mirror.known(fitted.setting) == fitted
  }

  mirror.assume(fitted)
  mirror.want(value)
  prove if device.setters(value).has(setter)
      and setter.needs.is_empty()
      and setter.effects == [:sets(value)] {
    mirror.is_plan([value.setting], [setter]) and mirror.spares([value.setting], [setter])
  }

  prove every reset in device.resets {
    if shadow.leaves(device, reset, fitted.setting, fitted) { reset.effects.has(:sets(fitted)) }
  }

  _ = mirror.prepare([value.setting])
}

// `prepare` ends, and its check of the plan never fails. It can only panic if the stack runs out,
// or a plan's cost is too large for an Int, which takes over two billion commands.
pub fn prepare_ends(edit mirror: Shadow<AnyDevice>, used: [Int]) -> List<Command> {
  claim terminates
  claim never panics except [planner.Price.plus, "deep recursion"]

  mirror.prepare(used)
}

// One setting of a real target. A clobbered setting gets `junk`, which may be any level.
pub data RealSetting { setting: Int, level: Int, junk: Int }

fn RealSetting.run(edit self, command: Command) {
  claim @setting == old @setting
  claim every device: AnyDevice {
    every belief: Level? {
      if (old self).fits(belief) {
        @fits(after_effects(device, @setting, belief, command.effects))
      }
    }
  }

  for effect in command.effects {
    match effect {
      :sets(value) => if value.setting == @setting { @level = value.level }
      :clobbers(setting) => if setting == @setting { @level = @junk }
    }
  }
}

// A command that fails may leave junk in any setting that it touches.
fn RealSetting.garble(edit self, command: Command) {
  if command.effects.any(effect => is_on(effect, @setting)) { @level = @junk }
}

fn is_on(effect: Effect<Int, Level>, setting: Int) -> Bool {
  match effect {
    :sets(value) => value.setting == setting
    :clobbers(other) => other == setting
  }
}

spec fn RealSetting.fits(self, belief: Level?) -> Bool {
  if belief is some(value) { value.level == @level }
}

// Whether this setting really has the level that the command needs of it, if it needs one.
fn RealSetting.suits(self, command: Command) -> Bool {
  claim every device: AnyDevice {
    result == if shadow.need(device, command, @setting) is some(value) { value.level == @level }
  }

  var is_suited = true
  for value in command.needs {
    if value.setting == @setting { is_suited = value.level == @level }
  }

  is_suited
}

// What becomes of a command on a noisy line.
pub type Fate = works | is_lost | leaves_junk

// Running a plan makes the target ready for its action, if the shadow wasn't wrong about it.
// Returns whether a command lacked a need.
pub fn prepare_then_run(
  edit mirror: Shadow<AnyDevice>,
  edit real: RealSetting,
  used: [Int],
) -> Bool {
  proved require real.fits(mirror.known(real.setting))

  // The shadow still isn't wrong, and a setting that the action uses has its wanted value.
  claim real.fits(mirror.known(real.setting))
  claim if succeeds and used.has(real.setting) {
    (old mirror).wanted(real.setting)?.level == real.level
  }

  // No command reaches the target while a setting that it needs is really wrong.
  claim if succeeds { not result }

  commands = mirror.prepare(used)
  spec before = (old mirror).known(real.setting)
  for at, command in commands {
    invariant real.fits(after_commands(mirror.declaration(), real.setting, before, commands[..at]))

    if not real.suits(command) { return true }
    real.run(command)
  }

  false
}

// A plan may break off after any number of commands, so long as the rest are reported to `failed`.
// Each of those meets the fate at its position, if there's one. Returns whether one lacked a need.
pub fn prepare_then_break_off(
  edit mirror: Shadow<AnyDevice>,
  edit real: RealSetting,
  used: [Int],
  run_count: Size,
  fates: [Fate],
) -> Bool {
  proved require real.fits(mirror.known(real.setting))

  // A shadow that wasn't wrong about the target still isn't.
  claim real.fits(mirror.known(real.setting))

  // If a command really lacked a need, nothing is trusted afterwards.
  claim if succeeds and result {
    every setting: Int { mirror.known(setting) is none }
  }

  commands = mirror.prepare(used)
  spec device = mirror.declaration()
  spec before = (old mirror).known(real.setting)
  broken = commands[min(run_count, commands.size)..]
  var has_strayed = false
  for at, command in commands {
    invariant at > run_count and broken.any(each => touches(device, each, real.setting))
      or real.fits(after_commands(device, real.setting, before, commands[..at]))
    invariant if has_strayed { mirror.may_have_strayed(broken) }

    // A command that isn't run either touches the setting, which `failed` forgets, or leaves it be.
    prove at < run_count or broken.has(command)
    prove every belief: Level? {
      touches(device, command, real.setting)
        or after_effects(device, real.setting, belief, command.effects) == belief
    }

    if not real.suits(command) { has_strayed = true }

    fate: Fate = if at < run_count { :works } else { fates.get(at) else :works }
    match fate {
      :works => real.run(command)
      :is_lost => {}
      :leaves_junk => real.garble(command)
    }
  }

  mirror.failed(broken)
  has_strayed
}

// If a command that's recorded really lacked a need, nothing is trusted afterwards.
pub fn record_stray(edit mirror: Shadow<AnyDevice>, real: RealSetting, command: Command) {
  proved require real.fits(mirror.known(real.setting))

  claim if not real.suits(command) {
    every setting: Int { mirror.known(setting) is none }
  }

  mirror.record(command)
}

// A shadow that wasn't wrong about the target still isn't after `send`, whichever command fails. If
// none does, a setting that the action uses has its wanted value.
pub fn send_to(
  edit mirror: Shadow<AnyDevice>,
  edit real: RealSetting,
  used: [Int],
  run_count: Size,
  leaves_junk: Bool,
) {
  spec was_right = (old real).fits((old mirror).known(old real.setting))

  claim real.setting == old real.setting
  claim if was_right { real.fits(mirror.known(real.setting)) }
  claim if was_right and succeeds and used.has(real.setting) {
    (old mirror).wanted(real.setting)?.level == real.level
  }

  claim if succeeds and used.has(real.setting) {
    mirror.known(real.setting) == (old mirror).wanted(real.setting)
  }

  claim terminates
  claim never panics except [planner.Price.plus, "deep recursion"]

  spec device = mirror.declaration()
  spec before = mirror.known(real.setting)
  spec var delivered = List<Command>()
  var count = 0
  mirror.send(used, command => {
    // The target has whatever the commands so far are declared to leave.
    invariant real.setting == old real.setting
      and if was_right {
        real.fits(after_commands(device, real.setting, before, delivered))
      }

    spec delivered = delivered + [command]
    if count == run_count {
      if leaves_junk { real.garble(command) }
      fail Jammed {}
    }

    count += 1
    real.run(command)
  })
}

// A shadow that wasn't wrong about the target still isn't after a `send` with retries, whichever
// tries fail. If it succeeds, a setting that the action uses has its wanted value. Each try takes
// its fate from the end of `fates`.
pub fn send_with_retries(
  edit mirror: Shadow<AnyDevice>,
  edit real: RealSetting,
  used: [Int],
  retries: Retries,
  edit fates: List<Fate>,
  edit has_strayed: Bool,
) {
  proved require real.fits(mirror.known(real.setting))

  claim real.fits(mirror.known(real.setting))
  claim if succeeds and used.has(real.setting) {
    (old mirror).wanted(real.setting)?.level == real.level
  }

  // No try reaches the target while a setting that it needs is really wrong.
  claim has_strayed == old has_strayed
  claim terminates
  claim never panics except [planner.Price.plus, "deep recursion"]

  spec device = mirror.declaration()
  spec before = mirror.known(real.setting)
  spec plan = mirror.planned(used)
  spec var done = 0
  mirror.send(used, command => {
    invariant real.setting == old real.setting and has_strayed == old has_strayed
    invariant real.is_partway(device, before, plan, done)

    // Every try is of the first command that hasn't worked yet.
    prove done < plan.size and command == plan[done]

    if not real.suits(command) { has_strayed = true }

    fate = fates.pop() else :works
    if fate != :works {
      if fate == :leaves_junk { real.garble(command) }
      fail Jammed {}
    }

    proof overwrites(device, real.setting, command.effects)
    spec done += 1
    real.run(command)
  }, retries)
}

// The setting has whatever the commands that worked are declared to leave, unless a failed try of
// the next one may have left junk in it.
spec fn RealSetting.is_partway(
  self,
  device: AnyDevice,
  before: Level?,
  plan: [Command],
  done: Int,
) -> Bool {
  0 <= done <= plan.size
    and (may_spoil(device, plan, done, @setting)
      or @fits(after_commands(device, @setting, before, plan[..done])))
}

// The command at this position touches the setting, and may be retried.
spec fn may_spoil(device: AnyDevice, plan: [Command], at: Int, setting: Int) -> Bool {
  plan.get(at) is some(command)
    and touches(device, command, setting)
    and not shadow.touches_own_need(device, command)
}

// Effects leave a setting that they touch the same, whatever junk it had.
proof fn overwrites(device: AnyDevice, setting: Int, effects: [Effect<Int, Level>]) {
  claim if any effect in effects { is_on(effect, setting) } {
    every belief: Level? {
      after_effects(device, setting, belief, effects)
        == after_effects(device, setting, none, effects)
    }
  }

  if effects.size > 0 { overwrites(device, setting, effects[..effects.size - 1]) }
}

// A shadow that wasn't wrong about the target still isn't after scopes that nest, whether or not
// the action inside them fails. What became known there stays known.
pub fn send_in_scopes(
  edit mirror: Shadow<AnyDevice>,
  edit real: RealSetting,
  value: Level,
  used: [Int],
  run_count: Size,
  leaves_junk: Bool,
) {
  proved require real.fits(mirror.known(real.setting))

  claim real.fits(mirror.known(real.setting))
  claim if succeeds and used.has(real.setting) and value.setting == real.setting {
    real.level == value.level and mirror.known(real.setting) == value
  }

  mirror.scoped((edit outer) => {
    outer.want(value)
    outer.scoped((edit inner) => send_to(edit inner, edit real, used, run_count, leaves_junk))
  })
}

fn take_step(edit mirror: Shadow<AnyDevice>, step: Step) {
  match step {
    :want(value) => mirror.want(value)
    :save => mirror.save()
    :restore => mirror.restore()
    :prepare(used) => _ = mirror.prepare(used) catch _ { return }
    :send(used, jamming, retries) => mirror.send(
      used,
      command => if command == jamming { fail Jammed {} },
      retries,
    ) catch _ {
      return
    }
    :record(command) => mirror.record(command)
    :assume(value) => mirror.assume(value)
    :failed(commands) => mirror.failed(commands)
    :forget(setting) => mirror.forget(setting)
    :forget_all => mirror.forget_all()
  }
}

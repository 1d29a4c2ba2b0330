// Mirrors the settings of a stateful target, such as a terminal or a plotter, through nested saves
// and restores, and works out the commands to send just before an action relies on them.
//
// This file has the public calls. To see how a plan is made, start at planning/plan.stet.

pub module

part commands, definitions
part planning/plan, planning/offer, planning/problem
part planning/puzzle, planning/draft, planning/sparing
part proofs/shadow, proofs/sparing, proofs/offers, proofs/glue

import ./planner { ExactPrice, Move, Outcome, Place, Price, Problem }
import ./sequencer { Fact, Need, Puzzle, Step }

// Declares a kind of target. Each function has to give the same answer every time it's asked.
pub trait Device: Owned {
  // Names a setting, such as `:color`.
  type Setting: Key + Copy + Owned

  // A setting together with one of its values, such as `:color(:red)`.
  type Value: Equal + Copy + Owned

  type Command: Copy + Owned

  setting_of(self, value: Self.Value) -> Self.Setting uses nothing

  // What's wanted at first. This says nothing about what the target has.
  defaults(self) -> List<Self.Value> uses nothing

  // The commands that set this value. There's usually one, and none if only a reset can do it.
  setters(self, value: Self.Value) -> List<Self.Command> uses nothing

  // The other commands that a plan may use, such as resets and presets.
  resets(self) -> List<Self.Command> uses nothing

  // All that a command does, including the value that it's a setter for. If two effects are on the
  // same setting, the later one counts.
  effects(self, command: Self.Command) -> List<Effect<Self.Setting, Self.Value>> uses nothing

  // The price of sending a command, in any unit, such as bytes or milliseconds.
  cost(self, command: Self.Command) -> u32 uses nothing

  // The values that have to hold when a command is sent, such as the bank that a write goes to. If
  // two are for the same setting, the later one counts.
  needs(self, _command: Self.Command) -> List<Self.Value> uses nothing { [] }
}

// A command either gives a setting a value, or leaves it with one that can't be predicted.
pub type Effect<Setting, Value> = sets(Value) | clobbers(Setting)

// Why an action can't be prepared.
pub type Refusal<Setting> =
  | no_wanted_value(Setting)
  | unreachable(List<Setting>)  // No plan sets these and leaves the action's other settings right.

Refusal<T: Shown> is Shown {
  fn text(self) -> Text {
    match self {
      :no_wanted_value(setting) => "the setting {setting} has no wanted value"
      :unreachable(settings) =>
        "no plan sets {settings.map(setting => "{setting}").join(", ")} as wanted"
    }
  }
}

pub data NothingSaved {}

NothingSaved is Shown {
  fn text(self) -> Text { "there's no save to restore" }
}

// How many more times a command may be tried after its first try fails.
pub type Retries = Int where it >= 0

type Values<D: Device> = Map<D.Setting, D.Value>

// Tracks what's wanted of one target, and separately what it's known to have. It's unique because a
// copy wouldn't hear of the commands that the original sent.
pub unique type Shadow<D: Device> {
  device: D,
  wants: Values<D>,
  saves: List<Values<D>>,
  knowns: Values<D>,
  is_cut_short: Bool = false,
}

// Nothing is known at first, so the first action sets all that it uses.
pub fn Shadow.new(take device: D) -> Shadow<D> {
  claim not result.was_cut_short()
  claim result.depth() == 0 and every setting: D.Setting { result.known(setting) is none }
  claim every setting: D.Setting {
    identical(result.wanted(setting), last_value(device, setting, device.defaults()))
  }

  wants = by_setting(device, device.defaults())
  Shadow { device, wants, saves: [], knowns: Map() }
}

// Asks for a value, in place of the one that was wanted for its setting. Nothing is sent yet.
pub fn Shadow.want(edit self, take value: D.Value) {
  claim identical(self, Shadow { ..old self, wants: @wants })
  claim every setting: D.Setting {
    identical(
      @wanted(setting),
      if setting == @device.setting_of(old value) {
        some(old value)
      } else {
        (old self).wanted(setting)
      },
    )
  }

  @wants[@device.setting_of(value)] = value
}

// Returns none if the setting has no default, and no value has been asked for.
pub fn Shadow.wanted(self, setting: D.Setting) -> D.Value? { @wants.get(setting) }

// Remembers every wanted value, for the matching `restore`.
pub fn Shadow.save(edit self) {
  claim identical(self, Shadow { ..old self, saves: @saves })
  claim identical(@saves, old @saves + [@wants])

  @saves.push(@wants)
}

// Goes back to what was wanted at the latest save that hasn't been restored.
pub fn Shadow.restore(edit self) fails NothingSaved {
  claim fails == (old @depth() == 0)
  claim identical(self, Shadow { ..old self, wants: @wants, saves: @saves })
  claim if succeeds { identical(old @saves, @saves + [@wants]) } else { identical(self, old self) }

  @wants = @saves.pop() else fail NothingSaved {}
}

// The number of saves that haven't been restored.
pub fn Shadow.depth(self) -> Size { @saves.size }

// Runs `body`, and then goes back to the wanted values and the depth from before, even if it fails
// or leaves saves of its own open.
pub fn Shadow.scoped<D: Device, E>(edit self, body: fn(edit Shadow<D>) fails E) fails E {
  claim identical(@wants, old @wants) and identical(@saves, old @saves)

  // The outer saves are set aside, so that a stray `restore` in the body can't use one up.
  wants = copy @wants
  saves = replace(edit @saves, [])
  body(edit self) catch e {
    (@wants, @saves) = (wants, saves)
    fail e
  }

  (@wants, @saves) = (wants, saves)
}

// Returns what the target is known to have, or none if that's unknown.
pub fn Shadow.known(self, setting: D.Setting) -> D.Value? { @knowns.get(setting) }

// Whether the target is known to have the wanted value of each of these settings.
pub fn Shadow.is_ready(self, used: [D.Setting]) -> Bool {
  claim result == every setting in used {
    @wanted(setting) is not none and @known(setting) == @wanted(setting)
  }

  used.all(setting => @is_right(setting))
}

// Whether the latest plan from `prepare` or `send` was cut short by the limit on the search. Such a
// plan works and spares like any other, but a cheaper one may exist. A refusal isn't a plan.
pub fn Shadow.was_cut_short(self) -> Bool { @is_cut_short }

fn Shadow.is_right(self, setting: D.Setting) -> Bool {
  @wants.get(setting) is some(wanted) and @knowns.get(setting) is some(known) and known == wanted
}

// Returns commands that give each setting in `used` its wanted value, and if possible spare the
// other settings' values that nothing could set again. They're the cheapest that do, unless
// `was_cut_short` then says otherwise, and each comes when its needs are known to hold. They count
// as sent from now on, so send them all, in order, or else tell `failed`.
pub fn Shadow.prepare(edit self, used: [D.Setting]) -> List<D.Command> fails Refusal<D.Setting> {
  claim identical(self, Shadow { ..old self, knowns: @knowns, is_cut_short: @is_cut_short })
  claim if (old self).is_ready(used) { succeeds and result.is_empty() and not @was_cut_short() }
  claim if fails { identical(self, old self) } else { @is_ready(used) }
  claim if succeeds {
    every setting: D.Setting {
      identical(
        @known(setting),
        after_commands(@device, setting, (old self).known(setting), result),
      )
    }
  }

  // The result is a plan, which spares if any does. No plain one is better, and nor is any other if
  // nothing on offer has needs, unless it was cut short. There's a refusal only if no plan exists.
  claim if succeeds { (old self).is_plan(used, result) }
  claim if succeeds and (old self).offers_needs(used) { (old self).repeats_nothing(result) }
  claim every rival: List<D.Command> {
    if (old self).is_plan(used, rival) {
      succeeds
        and (if (old self).spares(used, rival) { (old self).spares(used, result) })
        and if not (@was_cut_short() or (old self).offers_needs(used)) or is_plain(@device, rival) {
          (old self).beats(used, result, rival)
        }
    }
  }

  claim if fails :no_wanted_value(setting) { used.has(setting) and @wanted(setting) is none }
  claim if fails :unreachable(named) { @may_blame(used, named) }

  Plan { commands, is_cut_short } = @plan(used)
  @is_cut_short = is_cut_short
  for at, command in commands {
    invariant every setting: D.Setting {
      identical(
        @known(setting),
        after_commands(@device, setting, (old self).known(setting), commands[..at]),
      )
    }

    @check_needs(command)
    apply(@device, command, edit @knowns)
  }

  @check_ready(used)
  commands
}

// Plans an action as `prepare` does, and passes each command to `deliver`. One that fails is tried
// again at once, up to `retries` times, unless it touches a setting that it needs. If its last try
// fails, `send` stops, forgets what that one command touches and passes that failure on.
// A command counts as run once `deliver` returns. If you buffer them and one is lost later, give
// `failed` that one and every command since, including those of later actions.
pub fn Shadow.send<D: Device, E>(
  edit self,
  used: [D.Setting],
  deliver: fn(D.Command) fails E,
  retries: Retries = 0,
) fails Refusal<D.Setting> | E {
  claim identical(self, Shadow { ..old self, knowns: @knowns, is_cut_short: @is_cut_short })
  claim if succeeds { @is_ready(used) }
  claim if (old self).is_ready(used) { succeeds and hand_over never called }

  // It gets one plan from `plan`, whose claims therefore hold of it too.
  claim Shadow.plan.calls.size == 1
  claim before Shadow<D>.plan(asked, settings) { identical(asked, old self) and settings == used }
  claim every Shadow<D>.plan returned plan { @was_cut_short() == plan.is_cut_short }
  claim if Shadow.plan failed {
    fails and identical(self, old self) and hand_over never called
  }

  // Only the plan's commands are delivered, in order, and none after one whose last try failed.
  // Each has all of the retries, unless it touches a setting that it needs.
  claim never uses hand_over except [keep_trying]
  claim before keep_trying<D.Command>(command, _, allowed) {
    keep_trying never failed
      and last Shadow<D>.plan returned plan
      and keep_trying.calls.size < plan.commands.size
      and identical(command, plan.commands[keep_trying.calls.size])
      and allowed == if touches_own_need(old @device, command) { 0 } else { retries }
  }

  // What's known is just what the commands that worked have left, and a failed one doesn't touch.
  claim every Shadow<D>.plan returned plan {
    fails == (keep_trying failed)
      and if succeeds {
        keep_trying.calls.size == plan.commands.size
      } else {
        0 < keep_trying.calls.size <= plan.commands.size
      }
      and every setting: D.Setting {
        run_count = keep_trying.calls.size - if fails { 1 } else { 0 }
        if fails and touches(@device, plan.commands[run_count], setting) {
          @known(setting) is none
        } else {
          identical(
            @known(setting),
            after_commands(@device, setting, (old self).known(setting), plan.commands[..run_count]),
          )
        }
      }
  }

  Plan { commands, is_cut_short } = @plan(used)
  @is_cut_short = is_cut_short
  for at, command in commands {
    invariant keep_trying.calls.size == at
    invariant every setting: D.Setting {
      identical(
        @known(setting),
        after_commands(@device, setting, (old self).known(setting), commands[..at]),
      )
    }

    @check_needs(command)
    allowed = if retries > 0 and can_repeat(@device, command) { retries } else { 0 }
    keep_trying(command, deliver, allowed) catch e {
      @forget_touched([command])
      fail e
    }

    apply(@device, command, edit @knowns)
  }

  @check_ready(used)
}

fn keep_trying<Command, E>(command: Command, deliver: fn(Command) fails E, retries: Retries)
    fails E {
  // Only this command is tried, never after it has worked, and at most once more than `retries`.
  claim before hand_over<Command>(given) {
    identical(given, command) and hand_over never returned _ and hand_over.calls.size <= retries
  }

  // It's given up just when all of those tries have failed.
  claim succeeds == (hand_over returned _)
  claim if fails { hand_over.calls.size == 1 + retries }

  for failed_count in 0..retries {
    invariant hand_over.calls.size == failed_count and hand_over never returned _

    hand_over(command, deliver) catch _ { continue }
    return
  }

  hand_over(command, deliver)
}

// A claim can't name the calls of a closure, but it can name this function's.
fn hand_over<Command, E>(command: Command, deliver: fn(Command) fails E) fails E {
  deliver(command)
}

// Reports commands that may have run fully, in part or not at all. Whatever they touch becomes
// unknown, and so does everything else if one of their needs then isn't known to hold. Pass the one
// that failed and all that came after it, or the whole plan if in doubt. If a buffered command was
// lost, pass that one and every command since, including those of later actions.
pub fn Shadow.failed(edit self, commands: [D.Command]) {
  claim identical(self, Shadow { ..old self, knowns: @knowns })
  claim every setting: D.Setting {
    if (old self).may_have_strayed(commands)
        or commands.any(command => touches(@device, command, setting)) {
      @known(setting) is none
    } else {
      identical(@known(setting), (old self).known(setting))
    }
  }

  @forget_touched(commands)
  if not commands.all(command => @has_needs_of(command)) { @forget_all() }
}

fn Shadow.forget_touched(edit self, commands: [D.Command]) {
  claim identical(self, Shadow { ..old self, knowns: @knowns })
  claim every setting: D.Setting {
    if commands.any(command => touches(@device, command, setting)) {
      @known(setting) is none
    } else {
      identical(@known(setting), (old self).known(setting))
    }
  }

  for command in commands {
    for effect in @device.effects(command) { @forget(setting_touched(@device, effect)) }
  }
}

// Reports that something else may have changed a setting.
pub fn Shadow.forget(edit self, setting: D.Setting) {
  claim identical(self, Shadow { ..old self, knowns: @knowns })
  claim @known(setting) is none
  claim every other: D.Setting {
    other == setting or identical(@known(other), (old self).known(other))
  }

  @knowns.swap_remove(setting)
}

// Reports that something else may have changed any setting.
pub fn Shadow.forget_all(edit self) {
  claim identical(self, Shadow { ..old self, knowns: @knowns })
  claim every setting: D.Setting { @known(setting) is none }

  @knowns.clear()
}

// Reports that the target has this value, because you read it back or your action left it so.
pub fn Shadow.assume(edit self, take value: D.Value) {
  claim identical(self, Shadow { ..old self, knowns: @knowns })
  claim every setting: D.Setting {
    identical(
      @known(setting),
      if setting == @device.setting_of(old value) {
        some(old value)
      } else {
        (old self).known(setting)
      },
    )
  }

  @knowns[@device.setting_of(value)] = value
}

// Takes note of a command that you sent by yourself, and that worked. If its needs weren't known to
// hold, it could have changed anything, so everything becomes unknown.
pub fn Shadow.record(edit self, command: D.Command) {
  claim identical(self, Shadow { ..old self, knowns: @knowns })
  claim every setting: D.Setting {
    if (old self).may_send([], command) {
      identical(
        @known(setting),
        after_effects(@device, setting, (old self).known(setting), @device.effects(command)),
      )
    } else {
      @known(setting) is none
    }
  }

  if @has_needs_of(command) { apply(@device, command, edit @knowns) } else { @forget_all() }
}

fn Shadow.has_needs_of(self, command: D.Command) -> Bool {
  claim result == @may_send([], command)

  needs_of(@device, command).all((_, value) => holds(@device, @knowns, value))
}

fn holds<D: Device>(device: D, knowns: Values<D>, value: D.Value) -> Bool {
  knowns.get(device.setting_of(value)) is some(known) and known == value
}

// `plan` is proved to pass these two checks, but only for the types that this package gives it.
fn Shadow.check_needs(self, command: D.Command) {
  if not @has_needs_of(command) { panic("a plan had a command without its needs") }
}

fn Shadow.check_ready(self, used: [D.Setting]) {
  if not @is_ready(used) { panic("a plan left a setting without its wanted value") }
}

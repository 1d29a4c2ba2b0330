// Mirrors the settings of a stateful target, such as a terminal or a plotter, through nested saves
// and restores, and works out the commands to send just before an action relies on them.

pub module

part needs
part proofs/shadow, proofs/sparing, proofs/offers, proofs/glue

import ./planner { ExactPrice, Move, Outcome, Price, Problem }
import ./sequencer { Fact, Need, Puzzle, Step }

// Declares a kind of target. Each function has to give the same answer every time it's asked.
pub trait Device: Owned {
  // Names a setting, such as `:color`.
  type Setting: Key + Copy + Owned

  // A setting together with one of its values, such as `:color(:red)`.
  type Value: Equal + Copy + Owned

  type Command: Copy + Owned

  setting_of(self, value: Self.Value) -> Self.Setting uses nothing

  // What's wanted at first. This says nothing about what the target has.
  defaults(self) -> List<Self.Value> uses nothing

  // The commands that set this value. There's usually one, and none if only a reset can do it.
  setters(self, value: Self.Value) -> List<Self.Command> uses nothing

  // The other commands that a plan may use, such as resets and presets.
  resets(self) -> List<Self.Command> uses nothing

  // All that a command does, including the value that it's a setter for. If two effects are on the
  // same setting, the later one counts.
  effects(self, command: Self.Command) -> List<Effect<Self.Setting, Self.Value>> uses nothing

  // The price of sending a command, in any unit, such as bytes or milliseconds.
  cost(self, command: Self.Command) -> u32 uses nothing

  // The values that have to hold when a command is sent, such as the bank that a write goes to. If
  // two are for the same setting, the later one counts.
  needs(self, _command: Self.Command) -> List<Self.Value> uses nothing { [] }
}

// A command either gives a setting a value, or leaves it with one that can't be predicted.
pub type Effect<Setting, Value> = sets(Value) | clobbers(Setting)

// Why an action can't be prepared.
pub type Refusal<Setting> =
  | no_wanted_value(Setting)
  | unreachable(List<Setting>)  // No plan sets these and leaves the action's other settings right.

Refusal<T: Shown> is Shown {
  fn text(self) -> Text {
    match self {
      :no_wanted_value(setting) => "the setting {setting} has no wanted value"
      :unreachable(settings) =>
        "no plan sets {settings.map(setting => "{setting}").join(", ")} as wanted"
    }
  }
}

pub data NothingSaved {}

NothingSaved is Shown {
  fn text(self) -> Text { "there's no save to restore" }
}

// How many more times a command may be tried after its first try fails.
pub type Retries = Int where it >= 0

type Values<D: Device> = Map<D.Setting, D.Value>

// Tracks what's wanted of one target, and separately what it's known to have. It's unique because a
// copy wouldn't hear of the commands that the original sent.
pub unique type Shadow<D: Device> {
  device: D,
  wants: Values<D>,
  saves: List<Values<D>>,
  knowns: Values<D>,
  is_cut_short: Bool = false,
}

// `is_cut_short` says that the search reached its limit, so a cheaper plan may exist.
type Plan<Command> { commands: List<Command>, is_cut_short: Bool }

// Nothing is known at first, so the first action sets all that it uses.
pub fn Shadow.new(take device: D) -> Shadow<D> {
  claim not result.was_cut_short()
  claim result.depth() == 0 and every setting: D.Setting { result.known(setting) is none }
  claim every setting: D.Setting {
    identical(result.wanted(setting), last_value(device, setting, device.defaults()))
  }

  wants = by_setting(device, device.defaults())
  Shadow { device, wants, saves: [], knowns: Map() }
}

fn by_setting<D: Device>(device: D, values: [D.Value]) -> Values<D> {
  claim every setting: D.Setting {
    identical(result.get(setting), last_value(device, setting, values))
  }

  Map.of(values, value => (device.setting_of(value), value))
}

// Asks for a value, in place of the one that was wanted for its setting. Nothing is sent yet.
pub fn Shadow.want(edit self, take value: D.Value) {
  claim identical(self, Shadow { ..old self, wants: @wants })
  claim every setting: D.Setting {
    identical(
      @wanted(setting),
      if setting == @device.setting_of(old value) {
        some(old value)
      } else {
        (old self).wanted(setting)
      },
    )
  }

  @wants[@device.setting_of(value)] = value
}

// Returns none if the setting has no default, and no value has been asked for.
pub fn Shadow.wanted(self, setting: D.Setting) -> D.Value? { @wants.get(setting) }

// Remembers every wanted value, for the matching `restore`.
pub fn Shadow.save(edit self) {
  claim identical(self, Shadow { ..old self, saves: @saves })
  claim identical(@saves, old @saves + [@wants])

  @saves.push(@wants)
}

// Goes back to what was wanted at the latest save that hasn't been restored.
pub fn Shadow.restore(edit self) fails NothingSaved {
  claim fails == (old @depth() == 0)
  claim identical(self, Shadow { ..old self, wants: @wants, saves: @saves })
  claim if succeeds { identical(old @saves, @saves + [@wants]) } else { identical(self, old self) }

  @wants = @saves.pop() else fail NothingSaved {}
}

// The number of saves that haven't been restored.
pub fn Shadow.depth(self) -> Size { @saves.size }

// Runs `body`, and then goes back to the wanted values and the depth from before, even if it fails
// or leaves saves of its own open.
pub fn Shadow.scoped<D: Device, E>(edit self, body: fn(edit Shadow<D>) fails E) fails E {
  claim identical(@wants, old @wants) and identical(@saves, old @saves)

  // The outer saves are set aside, so that a stray `restore` in the body can't use one up.
  wants = copy @wants
  saves = replace(edit @saves, [])
  body(edit self) catch e {
    (@wants, @saves) = (wants, saves)
    fail e
  }

  (@wants, @saves) = (wants, saves)
}

// Returns what the target is known to have, or none if that's unknown.
pub fn Shadow.known(self, setting: D.Setting) -> D.Value? { @knowns.get(setting) }

// Whether the target is known to have the wanted value of each of these settings.
pub fn Shadow.is_ready(self, used: [D.Setting]) -> Bool {
  claim result == every setting in used {
    @wanted(setting) is not none and @known(setting) == @wanted(setting)
  }

  used.all(setting => @is_right(setting))
}

// Whether the latest plan from `prepare` or `send` was cut short by the limit on the search. Such a
// plan works and spares like any other, but a cheaper one may exist. A refusal isn't a plan.
pub fn Shadow.was_cut_short(self) -> Bool { @is_cut_short }

fn Shadow.is_right(self, setting: D.Setting) -> Bool {
  @wants.get(setting) is some(wanted) and @knowns.get(setting) is some(known) and known == wanted
}

// Returns commands that give each setting in `used` its wanted value, and if possible spare the
// other settings' values that nothing could set again. They're the cheapest that do, unless
// `was_cut_short` then says otherwise, and each comes when its needs are known to hold. They count
// as sent from now on, so send them all, in order, or else tell `failed`.
pub fn Shadow.prepare(edit self, used: [D.Setting]) -> List<D.Command> fails Refusal<D.Setting> {
  claim identical(self, Shadow { ..old self, knowns: @knowns, is_cut_short: @is_cut_short })
  claim if (old self).is_ready(used) { succeeds and result.is_empty() and not @was_cut_short() }
  claim if fails { identical(self, old self) } else { @is_ready(used) }
  claim if succeeds {
    every setting: D.Setting {
      identical(
        @known(setting),
        after_commands(@device, setting, (old self).known(setting), result),
      )
    }
  }

  // The result is a plan, which spares if any does. No plain one is better, and nor is any other if
  // nothing on offer has needs, unless it was cut short. There's a refusal only if no plan exists.
  claim if succeeds { (old self).is_plan(used, result) }
  claim if succeeds and (old self).offers_needs(used) { (old self).repeats_nothing(result) }
  claim every rival: List<D.Command> {
    if (old self).is_plan(used, rival) {
      succeeds
        and (if (old self).spares(used, rival) { (old self).spares(used, result) })
        and if not (@was_cut_short() or (old self).offers_needs(used)) or is_plain(@device, rival) {
          (old self).beats(used, result, rival)
        }
    }
  }

  claim if fails :no_wanted_value(setting) { used.has(setting) and @wanted(setting) is none }
  claim if fails :unreachable(named) { @may_blame(used, named) }

  Plan { commands, is_cut_short } = @plan(used)
  @is_cut_short = is_cut_short
  for at, command in commands {
    invariant every setting: D.Setting {
      identical(
        @known(setting),
        after_commands(@device, setting, (old self).known(setting), commands[..at]),
      )
    }

    @check_needs(command)
    apply(@device, command, edit @knowns)
  }

  @check_ready(used)
  commands
}

// Plans an action as `prepare` does, and passes each command to `deliver`. One that fails is tried
// again at once, up to `retries` times, unless it touches a setting that it needs. If its last try
// fails, `send` stops, forgets what that one command touches and passes that failure on.
// A command counts as run once `deliver` returns. If you buffer them and one is lost later, give
// `failed` that one and every command since, including those of later actions.
pub fn Shadow.send<D: Device, E>(
  edit self,
  used: [D.Setting],
  deliver: fn(D.Command) fails E,
  retries: Retries = 0,
) fails Refusal<D.Setting> | E {
  claim identical(self, Shadow { ..old self, knowns: @knowns, is_cut_short: @is_cut_short })
  claim if succeeds { @is_ready(used) }
  claim if (old self).is_ready(used) { succeeds and hand_over never called }

  // It gets one plan from `plan`, whose claims therefore hold of it too.
  claim Shadow.plan.calls.size == 1
  claim before Shadow<D>.plan(asked, settings) { identical(asked, old self) and settings == used }
  claim every Shadow<D>.plan returned plan { @was_cut_short() == plan.is_cut_short }
  claim if Shadow.plan failed {
    fails and identical(self, old self) and hand_over never called
  }

  // Only the plan's commands are delivered, in order, and none after one whose last try failed.
  // Each has all of the retries, unless it touches a setting that it needs.
  claim never uses hand_over except [keep_trying]
  claim before keep_trying<D.Command>(command, _, allowed) {
    keep_trying never failed
      and last Shadow<D>.plan returned plan
      and keep_trying.calls.size < plan.commands.size
      and identical(command, plan.commands[keep_trying.calls.size])
      and allowed == if touches_own_need(old @device, command) { 0 } else { retries }
  }

  // What's known is just what the commands that worked have left, and a failed one doesn't touch.
  claim every Shadow<D>.plan returned plan {
    fails == (keep_trying failed)
      and if succeeds {
        keep_trying.calls.size == plan.commands.size
      } else {
        0 < keep_trying.calls.size <= plan.commands.size
      }
      and every setting: D.Setting {
        run_count = keep_trying.calls.size - if fails { 1 } else { 0 }
        if fails and touches(@device, plan.commands[run_count], setting) {
          @known(setting) is none
        } else {
          identical(
            @known(setting),
            after_commands(@device, setting, (old self).known(setting), plan.commands[..run_count]),
          )
        }
      }
  }

  Plan { commands, is_cut_short } = @plan(used)
  @is_cut_short = is_cut_short
  for at, command in commands {
    invariant keep_trying.calls.size == at
    invariant every setting: D.Setting {
      identical(
        @known(setting),
        after_commands(@device, setting, (old self).known(setting), commands[..at]),
      )
    }

    @check_needs(command)
    allowed = if retries > 0 and can_repeat(@device, command) { retries } else { 0 }
    keep_trying(command, deliver, allowed) catch e {
      @forget_touched([command])
      fail e
    }

    apply(@device, command, edit @knowns)
  }

  @check_ready(used)
}

// A failed try may have changed whatever its command touches. If that includes one of its needs,
// another try could change anything.
fn can_repeat<D: Device>(device: D, command: D.Command) -> Bool {
  claim result == not touches_own_need(device, command)

  needs = needs_of(device, command)
  not device.effects(command).any(effect => needs.has(setting_touched(device, effect)))
}

fn keep_trying<Command, E>(command: Command, deliver: fn(Command) fails E, retries: Retries)
    fails E {
  // Only this command is tried, never after it has worked, and at most once more than `retries`.
  claim before hand_over<Command>(given) {
    identical(given, command) and hand_over never returned _ and hand_over.calls.size <= retries
  }

  // It's given up just when all of those tries have failed.
  claim succeeds == (hand_over returned _)
  claim if fails { hand_over.calls.size == 1 + retries }

  for failed_count in 0..retries {
    invariant hand_over.calls.size == failed_count and hand_over never returned _

    hand_over(command, deliver) catch _ { continue }
    return
  }

  hand_over(command, deliver)
}

// A claim can't name the calls of a closure, but it can name this function's.
fn hand_over<Command, E>(command: Command, deliver: fn(Command) fails E) fails E {
  deliver(command)
}

// Reports commands that may have run fully, in part or not at all. Whatever they touch becomes
// unknown, and so does everything else if one of their needs then isn't known to hold. Pass the one
// that failed and all that came after it, or the whole plan if in doubt. If a buffered command was
// lost, pass that one and every command since, including those of later actions.
pub fn Shadow.failed(edit self, commands: [D.Command]) {
  claim identical(self, Shadow { ..old self, knowns: @knowns })
  claim every setting: D.Setting {
    if (old self).may_have_strayed(commands)
        or commands.any(command => touches(@device, command, setting)) {
      @known(setting) is none
    } else {
      identical(@known(setting), (old self).known(setting))
    }
  }

  @forget_touched(commands)
  if not commands.all(command => @has_needs_of(command)) { @forget_all() }
}

fn Shadow.forget_touched(edit self, commands: [D.Command]) {
  claim identical(self, Shadow { ..old self, knowns: @knowns })
  claim every setting: D.Setting {
    if commands.any(command => touches(@device, command, setting)) {
      @known(setting) is none
    } else {
      identical(@known(setting), (old self).known(setting))
    }
  }

  for command in commands {
    for effect in @device.effects(command) { @forget(setting_touched(@device, effect)) }
  }
}

// Reports that something else may have changed a setting.
pub fn Shadow.forget(edit self, setting: D.Setting) {
  claim identical(self, Shadow { ..old self, knowns: @knowns })
  claim @known(setting) is none
  claim every other: D.Setting {
    other == setting or identical(@known(other), (old self).known(other))
  }

  @knowns.swap_remove(setting)
}

// Reports that something else may have changed any setting.
pub fn Shadow.forget_all(edit self) {
  claim identical(self, Shadow { ..old self, knowns: @knowns })
  claim every setting: D.Setting { @known(setting) is none }

  @knowns.clear()
}

// Reports that the target has this value, because you read it back or your action left it so.
pub fn Shadow.assume(edit self, take value: D.Value) {
  claim identical(self, Shadow { ..old self, knowns: @knowns })
  claim every setting: D.Setting {
    identical(
      @known(setting),
      if setting == @device.setting_of(old value) {
        some(old value)
      } else {
        (old self).known(setting)
      },
    )
  }

  @knowns[@device.setting_of(value)] = value
}

// Takes note of a command that you sent by yourself, and that worked. If its needs weren't known to
// hold, it could have changed anything, so everything becomes unknown.
pub fn Shadow.record(edit self, command: D.Command) {
  claim identical(self, Shadow { ..old self, knowns: @knowns })
  claim every setting: D.Setting {
    if (old self).may_send([], command) {
      identical(
        @known(setting),
        after_effects(@device, setting, (old self).known(setting), @device.effects(command)),
      )
    } else {
      @known(setting) is none
    }
  }

  if @has_needs_of(command) { apply(@device, command, edit @knowns) } else { @forget_all() }
}

fn Shadow.has_needs_of(self, command: D.Command) -> Bool {
  claim result == @may_send([], command)

  needs_of(@device, command).all((_, value) => holds(@device, @knowns, value))
}

fn apply<D: Device>(device: D, command: D.Command, edit knowns: Values<D>) {
  claim every setting: D.Setting {
    identical(
      knowns.get(setting),
      after_effects(device, setting, (old knowns).get(setting), device.effects(command)),
    )
  }

  effects = device.effects(command)
  for at, effect in effects {
    invariant every setting: D.Setting {
      identical(
        knowns.get(setting),
        after_effects(device, setting, (old knowns).get(setting), effects[..at]),
      )
    }

    match effect {
      :sets(value) => knowns[device.setting_of(value)] = value
      :clobbers(setting) => knowns.swap_remove(setting)
    }
  }
}

// `plan` is proved to pass these two checks, but only for the types that this package gives it.
fn Shadow.check_needs(self, command: D.Command) {
  if not @has_needs_of(command) { panic("a plan had a command without its needs") }
}

fn Shadow.check_ready(self, used: [D.Setting]) {
  if not @is_ready(used) { panic("a plan left a setting without its wanted value") }
}

fn Shadow.plan(self, used: [D.Setting]) -> Plan<D.Command> fails Refusal<D.Setting> {
  claim if @is_ready(used) {
    succeeds and result.commands.is_empty() and not result.is_cut_short
  }

  claim if succeeds { @is_plan(used, result.commands) }
  claim if succeeds and @offers_needs(used) { @repeats_nothing(result.commands) }
  claim every rival: List<D.Command> {
    if @is_plan(used, rival) {
      succeeds
        and (if @spares(used, rival) { @spares(used, result.commands) })
        and if not (result.is_cut_short or @offers_needs(used)) or is_plain(@device, rival) {
          @beats(used, result.commands, rival)
        }
    }
  }

  claim if fails :no_wanted_value(setting) { used.has(setting) and @wanted(setting) is none }
  claim if fails :unreachable(named) { @may_blame(used, named) }

  if @is_ready(used) { return Plan { commands: [], is_cut_short: false } }

  goals = @goals(used)
  stale = @stale_goals(goals)
  offer = @offer(goals, used)
  proof goals_mean_ready(self, used, goals)

  // Most plans spare as they are, so only what this one would disturb is looked at first.
  cheapest = @plan_for(goals, stale, offer, used)
  threatened = @at_stake(goals, offer, cheapest.commands)
  proof sparing_keeps(self, used, goals, cheapest.commands, threatened, cheapest.commands)
  if threatened.is_empty() { return cheapest }

  // A value to spare is one more goal, which is met already.
  kept = @at_stake(goals, offer, offer.commands)
  sparing = joined<D>(goals, kept)
  proof goals_mean_sparing(self, used, goals, offer.commands, offer.setter_count, kept, sparing)
  proof nothing_more_is_stale(self, goals, offer.commands, kept, sparing, stale)
  @plan_for(sparing, stale, offer, used) catch :unreachable(_) { cheapest }
}

// The planner knows a setting by its position in `goals`, and a command by its place in the offer.
fn Shadow.plan_for(
  self,
  goals: Values<D>,
  stale: [Size],
  offer: Offer<D>,
  used: [D.Setting],
) -> Plan<D.Command> fails Refusal<D.Setting> {
  proved require planner.is_distinct(stale) and @has_stale(goals, goals.size, stale)
  proved require @is_offer(used, offer)
  claim if succeeds { @is_plan_for(used, goals, result.commands) }
  claim if succeeds and @offers_needs(used) { @repeats_nothing(result.commands) }
  claim every rival: List<D.Command> {
    if @is_plan_for(used, goals, rival) {
      succeeds
        and if not (result.is_cut_short or @offers_needs(used)) or is_plain(@device, rival) {
          @price(used, result.commands) <= @price(used, rival)
        }
    }
  }

  claim if fails {
    fails :unreachable(named)
      and every setting in named { goals.has(setting) and @known(setting) != goals.get(setting) }
  }

  problem = Problem { stale, moves: @moves_for(goals, offer) }
  answer = planner.answer(problem)
  proof beats_every_plan(self, used, goals, offer, problem, answer)
  found = answer.plan else fail Refusal<D.Setting>.unreachable(
    planner.stuck(problem).map(at => copy goals.key_at(at))
  )

  proof solution_works(self, goals, offer.commands, problem, found.commands)
  proof moves_are_glued(@device, offer, problem.moves, found.commands)
  proof needs_show(self, used, offer)
  if offer.has_needs() { return @sequenced(goals, stale, offer, found.commands, used) }

  commands = found.commands.map(index => offer.commands[index])
  proof picks_are_priced(self, used, offer, found.commands, commands)
  Plan { commands, is_cut_short: answer.is_cut_short }
}

// The goals keep their positions.
fn joined<D: Device>(goals: Values<D>, more: Values<D>) -> Values<D> {
  proved require every setting, _ in more { not goals.has(setting) }
  claim are_joined<D>(goals, more, result)

  var all = copy goals
  for setting, value in more {
    invariant every other: D.Setting {
      identical(
        all.get(other),
        if more.has(other) and not _rest.has(other) { more.get(other) } else { goals.get(other) },
      )
    }

    all[setting] = value
  }

  all
}

// The irreplaceable values that these commands may change, on the settings that have no goal.
fn Shadow.at_stake(self, goals: Values<D>, offer: Offer<D>, commands: [D.Command]) -> Values<D> {
  proved require offer.suppliers.is_valid(@device) and offer.has_resets_of(@device)
  claim @are_at_stake(goals, commands, result)

  var values = @disturbed(goals, commands)
  values.retain((_, value) => not offer.suppliers.can_set(@device, value))
  if values.is_empty() { return values }

  resets = offer.commands[offer.setter_count..]
  restorable = @left_by(resets, values)
  prove every setting, value in values {
    restorable.has(setting) != is_irreplaceable(@device, setting, value)
  }

  values.retain((setting, _) => not restorable.has(setting))
  values
}

// The settings that one of these resets leaves with these values.
fn Shadow.left_by(self, resets: [D.Command], values: Values<D>) -> Set<D.Setting> {
  claim every setting, value in values {
    result.has(setting) == any reset in resets { leaves(@device, reset, setting, value) }
  }

  var settings = Set<D.Setting>()
  for done, reset in resets {
    invariant every setting, value in values {
      settings.has(setting)
        == any earlier in resets[..done] { leaves(@device, earlier, setting, value) }
    }

    (fixes, _) = @fixes_and_spoils(@device.effects(reset), values)
    prove every at in 0..values.size {
      fixes.has(at) == leaves(@device, reset, values.key_at(at), values.value_at(at))
    } by {
      goal_after_effects(@device, values, at, none, @device.effects(reset))
    }

    settings.extend(fixes.map(at => copy values.key_at(at)))
  }

  settings
}

// The known values that these commands may change, on the settings that have no goal.
fn Shadow.disturbed(self, goals: Values<D>, commands: [D.Command]) -> Values<D> {
  claim every setting: D.Setting {
    identical(
      result.get(setting),
      if not goals.has(setting) and @is_disturbed(setting, commands) {
        @known(setting)
      } else {
        none
      },
    )
  }

  var values = Values<D>()
  for done, command in commands {
    invariant every setting: D.Setting {
      identical(
        values.get(setting),
        if not goals.has(setting) and @is_disturbed(setting, commands[..done]) {
          @known(setting)
        } else {
          none
        },
      )
    }

    effects = @device.effects(command)
    spec before = values
    for at, effect in effects {
      invariant every setting: D.Setting {
        identical(
          values.get(setting),
          if not goals.has(setting) and @is_changed(setting, effects[..at]) {
            @known(setting)
          } else {
            before.get(setting)
          },
        )
      }

      setting = setting_touched(@device, effect)
      if goals.has(setting) { continue }
      known = @knowns.get(setting) else continue
      if not (effect is :sets(value) and value == known) { values[setting] = known }
    }
  }

  values
}

// The wanted value of each used setting.
fn Shadow.goals(self, used: [D.Setting]) -> Values<D> fails Refusal<D.Setting> {
  claim if succeeds { @has_goals(used, result) }
  claim if fails {
    fails :no_wanted_value(setting) and used.has(setting) and @wanted(setting) is none
  }

  var goals = Values<D>()
  for setting in used {
    goals[setting] = @wants.get(setting) else fail Refusal<D.Setting>.no_wanted_value(setting)
  }

  goals
}

fn Shadow.setters_for(self, goals: Values<D>) -> List<D.Command> {
  claim are_setters_for(@device, goals, goals.size, result)

  var setters = List<D.Command>()
  for at in 0..goals.size { setters.append(@device.setters(goals.value_at(at))) }

  setters
}

// The positions of the goals that aren't known to be met.
fn Shadow.stale_goals(self, goals: Values<D>) -> List<Size> {
  claim planner.is_distinct(result) and @has_stale(goals, goals.size, result)

  var stale = List<Size>()
  for at in 0..goals.size {
    is_met = @knowns.get(goals.key_at(at)) is some(known) and known == goals.value_at(at)
    if not is_met { stale.push(at) }
  }

  stale
}

// The commands that meet some goal when they're glued.
fn Shadow.moves_for(self, goals: Values<D>, offer: Offer<D>) -> List<Move> {
  proved require offer.is_supplied(@device)
  claim planner.are_valid(result) and are_moves_for(@device, goals, offer.commands, result)
  claim are_priced(@device, offer, result)

  var moves = List<Move>()
  for index, command in offer.commands {
    invariant are_moves_for(@device, goals, offer.commands[..index], moves)

    price = offer.glued_price(@device, index)
    (fixes, spoils) = @fixes_and_spoils(glued_effects(@device, command), goals)
    if not fixes.is_empty() { moves.push(Move { command: index, price, fixes, spoils }) }
  }

  moves
}

// The positions of the goals that some effects meet, and of those that they may undo.
fn Shadow.fixes_and_spoils(
  self,
  effects: [Effect<D.Setting, D.Value>],
  goals: Values<D>,
) -> (List<Size>, List<Size>) {
  claim planner.is_distinct(result.0) and planner.is_distinct(result.1)
  claim every at: Size {
    outcome = goal_outcome(@device, goals, at, effects)
    result.0.has(at) == (outcome == :fixed) and result.1.has(at) == (outcome == :spoiled)
  }

  var is_met = Map<Size, Bool>()
  for done, effect in effects {
    invariant every at: Size {
      outcome = goal_outcome(@device, goals, at, effects[..done])
      is_met.get(at) == if outcome == :untouched { none } else { some(outcome == :fixed) }
    }

    at = goals.position(setting_touched(@device, effect)) else continue
    is_met[at] = effect is :sets(value) and value == goals.value_at(at)
  }

  var fixes = List<Size>(), spoils = List<Size>()
  for at, met in is_met {
    invariant planner.is_distinct(fixes) and planner.is_distinct(spoils)
    invariant every other: Size {
      fixes.has(other) == (not _rest.has(other) and is_met.get(other) == true)
        and spoils.has(other) == (not _rest.has(other) and is_met.get(other) == false)
    }

    if met { fixes.push(at) } else { spoils.push(at) }
  }

  (fixes, spoils)
}

fn setting_touched<D: Device>(device: D, effect: Effect<D.Setting, D.Value>) -> D.Setting {
  match effect {
    :sets(value) => device.setting_of(value)
    :clobbers(setting) => setting
  }
}

// The claims use the definitions below, which are never compiled.

pub spec fn Shadow.declaration(self) -> D { @device }

pub spec fn Shadow.saved(self) -> [Map<D.Setting, D.Value>] { @saves }

// The commands that an action would be given now, or none of them if it would be refused.
internal spec fn Shadow.planned(self, used: [D.Setting]) -> [D.Command] {
  plan = @plan(used) catch _ { return [] }
  plan.commands
}

// After these commands, each used setting would be known to have its wanted value.
pub spec fn Shadow.would_be_ready(self, used: [D.Setting], commands: [D.Command]) -> Bool {
  every setting in used {
    @wanted(setting) is some(wanted)
      and after_commands(@device, setting, @known(setting), commands) is some(known)
      and known == wanted
  }
}

// A plan makes the used settings right with the commands on offer, each after its needs are met.
pub spec fn Shadow.is_plan(self, used: [D.Setting], commands: [D.Command]) -> Bool {
  @would_be_ready(used, commands) and @are_on_offer(used, commands) and @meets_needs(commands)
}

pub spec fn Shadow.meets_needs(self, commands: [D.Command]) -> Bool {
  every at, command in commands { @may_send(commands[..at], command) }
}

pub spec fn Shadow.are_on_offer(self, used: [D.Setting], commands: [D.Command]) -> Bool {
  every command in commands { @is_setter(used, command) or is_reset(@device, command) }
}

// Some usable setter of a wanted value, or some usable reset, needs something.
pub spec fn Shadow.offers_needs(self, used: [D.Setting]) -> Bool {
  opaque
  any value: D.Value { @is_needed(used, value) }
}

// No command is a direct setter for a value that's known to hold when it's sent.
pub spec fn Shadow.repeats_nothing(self, commands: [D.Command]) -> Bool {
  every at, command in commands { not @repeats(commands[..at], command) }
}

pub spec fn Shadow.repeats(self, earlier: [D.Command], command: D.Command) -> Bool {
  any value: D.Value {
    setting = @device.setting_of(value)
    is_direct(@device, command, value)
      and after_commands(@device, setting, @known(setting), earlier) == some(value)
  }
}

// The command needs nothing, leaves this value set and touches no other setting.
pub spec fn is_direct<D: Device>(device: D, command: D.Command, value: D.Value) -> Bool {
  opaque
  device.needs(command).size == 0
    and leaves(device, command, device.setting_of(value), value)
    and every effect in device.effects(command) {
      setting_under(device, effect) == device.setting_of(value)
    }
}

pub spec fn is_direct_setter<D: Device>(device: D, command: D.Command, value: D.Value) -> Bool {
  is_among(command, device.setters(value)) and is_direct(device, command, value)
}

pub spec fn has_direct_setter<D: Device>(device: D, value: D.Value) -> Bool {
  any setter in device.setters(value) { is_direct(device, setter, value) }
}

pub spec fn is_usable<D: Device>(device: D, command: D.Command) -> Bool {
  opaque
  every setting: D.Setting {
    if need(device, command, setting) is some(value) { has_direct_setter(device, value) }
  }
}

pub spec fn is_reset<D: Device>(device: D, command: D.Command) -> Bool {
  is_among(command, device.resets()) and is_usable(device, command)
}

pub spec fn is_need<D: Device>(device: D, command: D.Command, value: D.Value) -> Bool {
  need(device, command, device.setting_of(value)) == some(value)
}

// The value that a command needs a setting to have, if any.
pub spec fn need<D: Device>(device: D, command: D.Command, setting: D.Setting) -> D.Value? {
  last_value(device, setting, device.needs(command))
}

// After the earlier commands, all that this one needs would be known to hold.
pub spec fn Shadow.may_send(self, earlier: [D.Command], command: D.Command) -> Bool {
  every setting: D.Setting {
    if need(@device, command, setting) is some(value) {
      after_commands(@device, setting, @known(setting), earlier) == some(value)
    }
  }
}

// One of these commands has a need that isn't known to hold, or that one of them touches.
pub spec fn Shadow.may_have_strayed(self, commands: [D.Command]) -> Bool {
  any command in commands {
    any setting: D.Setting {
      need(@device, command, setting) is some(value)
        and (@known(setting) != some(value)
          or commands.any(other => touches(@device, other, setting)))
    }
  }
}

// No command needs anything, and none but the first touches more than one setting, as in a reset
// and then direct setters.
pub spec fn is_plain<D: Device>(device: D, commands: [D.Command]) -> Bool {
  need_nothing(device, commands)
    and every at in 1..commands.size { are_on_one_setting(device, device.effects(commands[at])) }
}

pub spec fn need_nothing<D: Device>(device: D, commands: [D.Command]) -> Bool {
  every command in commands { device.needs(command).size == 0 }
}

pub spec fn are_on_one_setting<D: Device>(
  device: D,
  effects: [Effect<D.Setting, D.Value>],
) -> Bool {
  every effect in effects {
    setting_under(device, effect) == setting_under(device, effects[0])
  }
}

pub spec fn setting_under<D: Device>(device: D, effect: Effect<D.Setting, D.Value>) -> D.Setting {
  match effect {
    :sets(value) => device.setting_of(value)
    :clobbers(setting) => setting
  }
}

pub spec fn Shadow.is_setter(self, used: [D.Setting], command: D.Command) -> Bool {
  opaque
  @is_own_setter(used, command) or any value: D.Value {
    @is_needed(used, value) and is_direct_setter(@device, command, value)
  }
}

// The command is a usable setter of a used setting's wanted value.
pub spec fn Shadow.is_own_setter(self, used: [D.Setting], command: D.Command) -> Bool {
  opaque
  is_usable(@device, command) and any setting in used {
    @wanted(setting) is some(wanted) and is_among(command, @device.setters(wanted))
  }
}

pub spec fn Shadow.is_needed(self, used: [D.Setting], value: D.Value) -> Bool {
  opaque
  any command: D.Command {
    (@is_own_setter(used, command) or is_reset(@device, command))
      and is_need(@device, command, value)
  }
}

pub spec fn is_among<Command: Exact>(command: Command, commands: [Command]) -> Bool {
  any other in commands { identical(other, command) }
}

// A plan's cost, its number of resets and its length, which compare in that order.
pub spec fn Shadow.price(self, used: [D.Setting], commands: [D.Command]) -> (Int, Int, Int) {
  (
    commands.sum(command => Int(@device.cost(command))),
    commands.count(command => not @is_setter(used, command)),
    commands.size,
  )
}

// The value has no usable setter, and no usable reset leaves its setting with it.
pub spec fn is_irreplaceable<D: Device>(device: D, setting: D.Setting, value: D.Value) -> Bool {
  (every setter in device.setters(value) { not is_usable(device, setter) })
    and not any reset in device.resets() {
      is_usable(device, reset) and leaves(device, reset, setting, value)
    }
}

pub spec fn leaves<D: Device>(
  device: D,
  command: D.Command,
  setting: D.Setting,
  value: D.Value,
) -> Bool {
  after_effects(device, setting, none, device.effects(command)) == some(value)
}

// After these commands, each unused setting that has an irreplaceable value is still known to.
pub spec fn Shadow.spares(self, used: [D.Setting], commands: [D.Command]) -> Bool {
  every setting: D.Setting {
    if not used.has(setting)
        and @known(setting) is some(value)
        and is_irreplaceable(@device, setting, value) {
      after_commands(@device, setting, value, commands) == some(value)
    }
  }
}

// A plan that spares beats one that doesn't. Otherwise the lower price wins, and so does a tie.
pub spec fn Shadow.beats(self, used: [D.Setting], plan: [D.Command], rival: [D.Command]) -> Bool {
  if @spares(used, plan) != @spares(used, rival) { return @spares(used, plan) }
  @price(used, plan) <= @price(used, rival)
}

// Each used setting has a wanted value, and each named one is used and isn't known to be right.
pub spec fn Shadow.may_blame(self, used: [D.Setting], named: [D.Setting]) -> Bool {
  (every setting in used { @wanted(setting) is not none })
    and every setting in named { used.has(setting) and @known(setting) != @wanted(setting) }
}

// The last of these values that's for this setting.
pub spec fn last_value<D: Device>(device: D, setting: D.Setting, values: [D.Value]) -> D.Value? {
  claim if result is some(value) { device.setting_of(value) == setting }

  last = try values.last()
  if device.setting_of(last) == setting { return last }
  last_value(device, setting, values[..values.size - 1])
}

// What can be known of a setting after some effects, given what was known before them.
pub spec fn after_effects<D: Device>(
  device: D,
  setting: D.Setting,
  before: D.Value?,
  effects: [Effect<D.Setting, D.Value>],
) -> D.Value? {
  last = effects.last() else return before
  match last {
    :sets(value) if device.setting_of(value) == setting => value
    :clobbers(other) if other == setting => none
    else => after_effects(device, setting, before, effects[..effects.size - 1])
  }
}

pub spec fn after_commands<D: Device>(
  device: D,
  setting: D.Setting,
  before: D.Value?,
  commands: [D.Command],
) -> D.Value? {
  last = commands.last() else return before
  earlier = after_commands(device, setting, before, commands[..commands.size - 1])
  after_effects(device, setting, earlier, device.effects(last))
}

pub spec fn touches<D: Device>(device: D, command: D.Command, setting: D.Setting) -> Bool {
  device.effects(command).any(effect => match effect {
    :sets(value) => device.setting_of(value) == setting
    :clobbers(other) => other == setting
  })
}

pub spec fn touches_own_need<D: Device>(device: D, command: D.Command) -> Bool {
  any setting: D.Setting {
    need(device, command, setting) is not none and touches(device, command, setting)
  }
}

// Draws targets with 200 settings and 1,000 commands that overlap in many ways, and holds each
// action to a second and 100 MB. Each target is built around a plan, so the right answer is known.
// Takes the number of targets to draw, both without needs and with them.
import random
import shadow { Effect, Shadow }
import tasks
import /tests/fixtures/rig { Command, Level, Rig }

const limits = tasks.Limits { cpu: :total(1s), memory: 100 << 20 }
const command_count = 1_000

// The action uses all but the last setting, and wants level 0 of each.
const used_count = 199

// The last setting has a value that no command sets.
const lens = Level { setting: used_count, level: 7 }

// What stands in the way of the plan that a target is built around.
type Obstacle =
  | nothing
  | lens      // Whatever sets one of the settings clobbers the lens, so no plan spares.
  | dead_end  // Nothing sets one of the settings, so there's no plan.

data Shape {
  obstacle: Obstacle = :nothing,
  // Otherwise each setter clobbers some of the later settings, and so they have to go in order.
  has_careful_setters: Bool = true,
  // How many settings each preset touches.
  width: Int = used_count,
  // How many in a hundred of those it gives the wrong level.
  percent_wrong: Int = 0,
  // How many in a hundred of the used settings are known to be right at first.
  percent_known: Int = 0,
  max_preset_cost: Int = 0,
}

fn pick<T: Copy>(edit rng: random.Rng, choices: [T]) -> T { choices[rng.below(choices.size)] }

fn random_shape(edit rng: random.Rng) -> Shape {
  Shape {
    obstacle: pick(edit rng, Obstacle.all),
    has_careful_setters: rng.below(2) == 0,
    width: pick(edit rng, [2, 3, 5, 10, 30, 100, 150, 190, used_count]),
    percent_wrong: pick(edit rng, [0, 2, 50, 95]),
    percent_known: pick(edit rng, [0, 0, 50, 95]),
    max_preset_cost: pick(edit rng, [0, 5, 100, 10_000]),
  }
}

fn right(setting: Int) -> Level { Level { setting, level: 0 } }

fn used_settings() -> List<Int> { List.filled_by(used_count, setting => setting) }

fn random_device(edit rng: random.Rng, shape: Shape) -> Rig {
  var device = Rig { defaults: used_settings().map(right) }
  for setting in 0..used_count {
    var effects: List<Effect<Int, Level>> = [:sets(right(setting))]
    for later in setting + 1..used_count {
      if not shape.has_careful_setters and (later == setting + 1 or rng.below(200) < shape.width) {
        effects.push(:clobbers(later))
      }
    }

    device.setters[right(setting)] = [Command { effects, cost: u32(1 + rng.below(4)) }]
  }

  for _ in used_count..command_count {
    var settings = used_settings()
    rng.shuffle(edit settings)
    var effects: List<Effect<Int, Level>> = settings[..shape.width].map(setting => {
      :sets(Level { setting, level: if rng.below(100) < shape.percent_wrong { 1 } else { 0 } })
    })

    if rng.below(2) == 0 { effects.push(:clobbers(lens.setting)) }
    device.resets.push(Command { effects, cost: u32(rng.below(shape.max_preset_cost + 1)) })
  }

  for edit command in device.setters[right(0)] { obstruct(edit command, shape.obstacle) }
  for edit command in device.resets { obstruct(edit command, shape.obstacle) }
  device
}

// An obstacle is always at setting 0.
fn obstruct(edit command: Command, obstacle: Obstacle) {
  if not command.effects.has(:sets(right(0))) { return }
  match obstacle {
    :nothing => {}
    :lens => command.effects.push(:clobbers(lens.setting))
    :dead_end => command.effects.push(:clobbers(0))
  }
}

// Turns the settings from 1 up into gates, whose levels have direct setters, and has other commands
// need those. Presets are dropped to make room, and some are listed as setters.
fn add_needs(edit device: Rig, edit rng: random.Rng, shape: Shape) {
  gate_count = pick(edit rng, [1, 2, 10, 100, used_count - 1])
  level_count = min(pick(edit rng, [1, 2, 8, 500]), 1 + 600 / gate_count)
  need_count = min(pick(edit rng, [1, 2, 10, used_count]), gate_count)
  gates = List.filled_by(gate_count, at => at + 1)
  device.resets.truncate(device.resets.size - gate_count * (level_count - 1))
  for edit reset in device.resets {
    if rng.below(10) > 0 {
      reset.needs = random_needs(edit rng, gates, need_count, level_count)
    }
  }

  if not shape.has_careful_setters or rng.below(2) == 0 {
    for _, edit setters in device.setters {
      setters[0].needs = random_needs(edit rng, gates, need_count, level_count)
    }
  }

  for setting in gates {
    for level in 0..level_count {
      value = Level { setting, level }
      device.setters[value] = [Command { effects: [:sets(value)], cost: u32(1 + rng.below(4)) }]
    }
  }

  for preset in device.resets.split_off(pick(edit rng, [
    0,
    device.resets.size / 2,
    device.resets.size,
  ])) {
    device.setters[right(rng.below(used_count))].push(preset)
  }
}

fn random_needs(edit rng: random.Rng, gates: [Int], count: Size, level_count: Size) -> List<Level> {
  var settings = copy gates
  rng.shuffle(edit settings)
  settings[..count].map(setting => Level { setting, level: rng.below(level_count) })
}

// Each setting's level after these commands, or none if that's unknown.
fn levels_after(start: [Int?], commands: [Command]) -> List<Int?> {
  var levels = copy start
  for effect in commands.flat_map(command => command.effects) {
    match effect {
      :sets(value) => levels[value.setting] = value.level
      :clobbers(setting) => levels[setting] = none
    }
  }

  levels
}

// What careful setters cost after these commands, or none if those lose the lens.
fn cost_after(device: Rig, start: [Int?], first: [Command]) -> Int? {
  levels = levels_after(start, first)
  if levels[lens.setting] != lens.level { return none }
  wrong = used_settings().filter(setting => levels[setting] != 0)
  total_cost(first) + wrong.sum(setting => Int(device.setters[right(setting)][0].cost))
}

fn total_cost(commands: [Command]) -> Int { commands.sum(command => Int(command.cost)) }

type Answer = planned(List<Command>) | refused(List<Int>)

fn act(device: Rig, start: [Int?]) -> Answer {
  var mirror = Shadow.new(device)
  for setting, known in start {
    if known is some(level) { mirror.assume(Level { setting, level }) }
  }

  :planned(mirror.prepare(used_settings()) catch :unreachable(named) { return :refused(named) })
}

// Says what's wrong with the answer, if anything is.
fn fault(device: Rig, shape: Shape, start: [Int?], answer: Answer) -> Str? {
  if shape.obstacle == :dead_end {
    return if answer == :refused([0]) { none } else { "it didn't refuse just setting 0" }
  }

  :planned(plan) = answer else return "it was refused"
  offered = device.setters.values().flat_map(setters => setters) + device.resets
  if not plan.all(command => offered.has(command)) { return "a command wasn't on offer" }
  var levels = copy start
  for command in plan {
    if command.needs.any(need => levels[need.setting] != need.level) { return "a need wasn't met" }
    after = levels_after(levels, [command])
    if after == levels and command.needs.is_empty() {
      return "a command with no needs changed nothing"
    }

    levels = after
  }

  if levels[..used_count].any(level => level != 0) { return "a setting was left wrong" }
  if shape.obstacle == :lens { return none }
  if levels[lens.setting] != lens.level { return "the lens was lost" }
  if not shape.has_careful_setters { return none }
  if device.setters.any((_, setters) => not setters[0].needs.is_empty()) { return none }

  var openings: List<List<Command>> =
    device.resets.filter(reset => reset.needs.is_empty()).map(reset => [reset])
  openings.push([])
  if openings.any(
    first => cost_after(device, start, first) is some(cost) and cost < total_cost(plan)
  ) {
    return "the setters would be cheaper, alone or after one reset"
  }

  none
}

// Three banks, one inside another. Each of the middle bank's presets is a whole plan, and is
// cheaper than the one before, so the search tries them all after each of the outer bank's.
fn nested_banks() -> Rig {
  var device = Rig { defaults: used_settings().map(right) }
  for setting in 0..used_count {
    device.setters[right(setting)] = [Command { effects: [:sets(right(setting))], cost: 9_000 }]
  }

  for at in 0..(command_count - used_count) / 3 {
    var outer = preset(used_count, 0)
    outer.effects.push(:clobbers(0))
    device.resets.extend([
      outer,
      preset(used_count - 1, u32(1_000 - at)),
      preset(used_count - 2, 2_000),
    ])
  }

  device
}

fn preset(width: Size, cost: u32) -> Command {
  Command { effects: List.filled_by(width, setting => :sets(right(setting))), cost }
}

type Faulty { shape: Shape, words: Text }

Faulty is Shown {
  fn text(self) -> Text { "{@words}, for {@shape}" }
}

// Returns how long the action took.
fn try_action(edit rng: random.Rng, device: Rig, shape: Shape) -> Duration {
  var start = List<Int?>.filled_by(used_count, setting => {
    if setting > 0 and rng.below(100) < shape.percent_known { 0 } else { none }
  })

  start.push(lens.level)
  began = Clock.monotonic()
  answer = tasks.isolated(limits, () => act(device, start)) catch tasks.StopReport(report) {
    fail Faulty { shape, words: "{report}" }
  }

  taken = Clock.monotonic() - began
  if fault(device, shape, start, answer) is some(words) { fail Faulty { shape, words } }
  taken
}

fn main() {
  count = Env.args().first()?.to_int() else 60
  var rng = random.new(0)
  var slowest = try_action(edit rng, nested_banks(), Shape {})
  for _ in 0..count {
    shape = random_shape(edit rng)
    device = random_device(edit rng, shape)
    slowest = max(slowest, try_action(edit rng, device, shape))
  }

  Console.print("The slowest action took {slowest}.")

  slowest = 0s
  for _ in 0..count {
    shape = random_shape(edit rng)
    var device = random_device(edit rng, shape)
    add_needs(edit device, edit rng, shape)
    slowest = max(slowest, try_action(edit rng, device, shape))
  }

  Console.print("With needs, the slowest took {slowest}.")
}

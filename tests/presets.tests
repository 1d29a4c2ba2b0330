// A synthesizer, with many commands that set the same knobs.
import random
import shadow { Device, Effect, Shadow }
import tasks

const turn_cost = 2

// This is room for ten copies of the largest declaration here, but not for one copy per command.
const limits = tasks.Limits { memory: 64 << 20 }

data Knob { number: Int, is_on: Bool }

// Sets the knobs from `first` on.
data Preset { first: Int, positions: List<Bool>, cost: u32 }

type Command = turn(Knob) | recall(Size)

// If `names_presets`, the presets that give a knob a position are listed among its setters.
data Synth { knob_count: Size, presets: List<Preset>, names_presets: Bool = false }

Synth is Device {
  Setting = Int
  Value = Knob
  Command = Command

  fn setting_of(self, knob: Knob) -> Int { knob.number }

  fn defaults(self) -> List<Knob> {
    List.filled_by(@knob_count, number => Knob { number, is_on: number == 0 })
  }

  fn setters(self, knob: Knob) -> List<Command> {
    var setters: List<Command> = [:turn(knob)]
    if @names_presets {
      setters.append(@resets().filter(command => @effects(command).has(:sets(knob))))
    }

    setters
  }

  fn resets(self) -> List<Command> { List.filled_by(@presets.size, at => :recall(at)) }

  fn effects(self, command: Command) -> List<Effect<Int, Knob>> {
    match command {
      :turn(knob) => [:sets(knob)]
      :recall(at) => @presets[at].knobs().map(knob => :sets(knob))
    }
  }

  fn cost(self, command: Command) -> u32 {
    if command is :recall(at) { @presets[at].cost } else { turn_cost }
  }
}

fn Preset.knobs(self) -> List<Knob> {
  List.filled_by(@positions.size, at => Knob { number: @first + at, is_on: @positions[at] })
}

// The plan for a first action that uses every knob, and wants only knob 0 on.
fn first_plan(synth: Synth) -> List<Command> {
  tasks.isolated(limits, () => {
    var mirror = Shadow.new(synth)
    plan = mirror.prepare(List.filled_by(synth.knob_count, number => number))
    expect not mirror.was_cut_short()
    plan
  })
}

test "the right one of 16,384 presets is found in little memory" {
  presets = List.filled_by(1 << 14, bits => {
    Preset { first: 0, positions: List.filled_by(14, at => ((bits >> at) & 1) == 1), cost: 3 }
  })

  expect first_plan(Synth { knob_count: 14, presets }) == [:recall(1)]
}

test "a reset that's a setter of each of 300 knobs takes little memory" {
  all_off = Preset { first: 0, positions: List.filled(300, false), cost: 3 }
  expect first_plan(Synth { knob_count: 300, presets: [all_off], names_presets: true })
    == [:recall(0), :turn(Knob { number: 0, is_on: true })]
}

// Presets for a range of knobs, with random positions and costs.
fn random_bank(edit rng: random.Rng, first: Int, width: Size, count: Size) -> List<Preset> {
  List.filled_by(count, _ => {
    positions = List.filled_by(width, _ => rng.below(2) == 0)
    Preset { first, positions, cost: u32(rng.below(12)) }
  })
}

fn Synth.positions_after(self, commands: [Command]) -> List<Bool?> {
  var positions = List<Bool?>.filled(@knob_count, none)
  for command in commands {
    for effect in @effects(command) {
      if effect is :sets(knob) { positions[knob.number] = knob.is_on }
    }
  }

  positions
}

fn Synth.count_wrong_after(self, commands: [Command]) -> Int {
  positions = @positions_after(commands)
  @defaults().count(knob => positions[knob.number] != knob.is_on)
}

fn Synth.total_cost(self, commands: [Command]) -> Int {
  commands.sum(command => Int(@cost(command)))
}

// No preset, or any one of those in a range.
fn recalls(start: Size, count: Size) -> List<List<Command>> {
  List.filled_by(count + 1, at => if at == count { [] } else { [:recall(start + at)] })
}

test "a large bank inside or around a small one gets its cheapest plan in little memory" {
  var rng = random.new(u64(each(0..6)))
  (outer_count, inner_count) = each((1_500, 3), (3, 1_500))
  inner_width = 6 + rng.below(4)
  knob_count = inner_width + 1 + rng.below(4)
  inner_first = rng.below(knob_count - inner_width + 1)
  outer = random_bank(edit rng, 0, knob_count, outer_count)
  inner = random_bank(edit rng, inner_first, inner_width, inner_count)
  synth = Synth { knob_count, presets: outer + inner }

  // A cheapest plan has at most one outer preset, then at most one inner one, and then turns.
  var lowest = Int.max_value()
  for first in recalls(0, outer_count) {
    for second in recalls(outer_count, inner_count) {
      both = first + second
      lowest = min(lowest, synth.total_cost(both) + turn_cost * synth.count_wrong_after(both))
    }
  }

  plan = first_plan(synth)
  expect synth.count_wrong_after(plan) == 0 and synth.total_cost(plan) == lowest
}

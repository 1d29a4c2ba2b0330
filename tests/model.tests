// Drives made-up targets through random steps, and compares the shadow with what the target really
// has. Nothing here uses the package's idea of what a command does.
import random
import shadow { Device, Effect, Shadow }

const register_count = 4
const level_count = 3

data Level { register: Int, level: Int }
data Opcode { effects: List<Effect<Int, Level>>, cost: u32, setter_for: Level? }

// A command is an index into `opcodes`.
data Machine { opcodes: List<Opcode> }

Machine is Device {
  Setting = Int
  Value = Level
  Command = Int

  fn setting_of(self, value: Level) -> Int { value.register }

  fn defaults(self) -> List<Level> {
    List.filled_by(register_count, register => Level { register, level: 0 })
  }

  fn setters(self, value: Level) -> List<Int> { @commands_for(value) }
  fn resets(self) -> List<Int> { @commands_for(none) }
  fn effects(self, command: Int) -> List<Effect<Int, Level>> { @opcodes[command].effects }
  fn cost(self, command: Int) -> u32 { @opcodes[command].cost }
}

fn Machine.commands_for(self, value: Level?) -> List<Int> {
  List.filled_by(@opcodes.size, at => at).filter(at => @opcodes[at].setter_for == value)
}

fn random_level(edit rng: random.Rng) -> Level {
  Level { register: rng.below(register_count), level: rng.below(level_count) }
}

// These may name a register twice.
fn random_effects(edit rng: random.Rng, count: Size) -> List<Effect<Int, Level>> {
  List.filled_by(count, _ => {
    value = random_level(edit rng)
    if rng.below(3) == 0 { :clobbers(value.register) } else { :sets(value) }
  })
}

fn random_machine(edit rng: random.Rng) -> Machine {
  var opcodes = List<Opcode>()
  for _ in 0..30 {
    value = random_level(edit rng)
    side_effect_count = rng.below(3)
    var effects = random_effects(edit rng, side_effect_count)
    effects.push(:sets(value))
    opcodes.push(Opcode { effects, cost: u32(rng.below(5)), setter_for: value })
  }

  for _ in 0..rng.below(4) {
    opcodes.push(Opcode {
      effects: random_effects(edit rng, 6),
      cost: u32(rng.below(8)),
      setter_for: none,
    })
  }

  Machine { opcodes }
}

// `trusted` says which of the real levels a careful caller could be sure of.
data Target { real: List<Int>, trusted: List<Bool> }

// A command that fails has each of its effects or doesn't, or leaves junk.
fn Target.run(edit self, opcode: Opcode, works: Bool, edit rng: random.Rng) {
  for effect in opcode.effects {
    match effect {
      :sets(value) if works =>
        (@real[value.register], @trusted[value.register]) = (value.level, true)
      :sets(value) => @disturb(value.register, edit rng)
      :clobbers(register) => @disturb(register, edit rng)
    }
  }
}

fn Target.disturb(edit self, register: Int, edit rng: random.Rng) {
  (@real[register], @trusted[register]) = (rng.below(level_count), false)
}

fn Target.is_sure_of(self, used: [Int], wanted: [Int]) -> Bool {
  used.all(register => @trusted[register] and @real[register] == wanted[register])
}

// Tries every offered command from every set of registers that are sure to be right.
fn lowest_cost(machine: Machine, start: Target, used: [Int], wanted: [Int]) -> Int? {
  offered = machine.opcodes.filter(opcode => {
    value = opcode.setter_for else return true
    used.has(value.register) and wanted[value.register] == value.level
  })

  var lowest = Map<List<Bool>, Int>(), open: List<(Target, Int)> = [(start, 0)], rng = random.new(0)
  while open.pop() is some((target, cost)) {
    right = used.map(register => target.is_sure_of([register], wanted))
    if lowest.get(right) is some(other) and other <= cost { continue }
    lowest[right] = cost
    for opcode in offered {
      var next = copy target
      next.run(opcode, true, edit rng)
      open.push((next, cost + opcode.cost))
    }
  }

  lowest.get(List.filled(used.size, true))
}

type Register = Int where 0 <= it < register_count

type Step =
  | want(Register, u8)
  | save
  | restore
  | interfere(Register)
  | act(List<Register>)
  | act_and_fail(List<Register>, u8)

test "the shadow agrees with a real target, whatever happens" (seed: u64, steps: List<Step>) {
  var rng = random.new(seed)
  machine = random_machine(edit rng)
  var mirror = Shadow.new(machine)
  var wanted = List.filled(register_count, 0)
  var saves = List<List<Int>>()
  var target = Target {
    real: List.filled_by(register_count, _ => rng.below(level_count)),
    trusted: List.filled(register_count, false),
  }

  for step in steps {
    match step {
      :want(register, level) => {
        wanted[register] = level % level_count
        mirror.want(Level { register, level: wanted[register] })
      }
      :save => {
        saves.push(wanted)
        mirror.save()
      }
      :restore => {
        if saves.pop() is some(saved) {
          wanted = saved
          mirror.restore()
        } else {
          expect mirror.restore() fails shadow.NothingSaved {}
        }
      }
      :interfere(register) => {
        target.disturb(register, edit rng)
        mirror.forget(register)
      }
      :act(registers) => {
        used = registers.map(register => Int(register))
        if lowest_cost(machine, target, used, wanted) is some(lowest) {
          commands = mirror.prepare(used)
          expect commands.is_empty() == target.is_sure_of(used, wanted)
          expect commands.sum(command => Int(machine.opcodes[command].cost)) == lowest
          for command in commands { target.run(machine.opcodes[command], true, edit rng) }
          expect target.is_sure_of(used, wanted)
        } else {
          expect mirror.prepare(used) fails :unreachable([_, ..])
        }
      }
      :act_and_fail(registers, working) => {
        commands = mirror.prepare(registers.map(register => Int(register))) catch :unreachable(_) {
          continue
        }

        broken = working % (commands.size + 1)
        for at, command in commands { target.run(machine.opcodes[command], at < broken, edit rng) }
        mirror.failed(commands[broken..])
      }
    }

    for register in 0..register_count {
      expect mirror.wanted(register)?.level == wanted[register]
      expect mirror.known(register)?.level
        == if target.trusted[register] { some(target.real[register]) } else { none }
    }
  }
}

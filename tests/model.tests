// Drives made-up targets through random steps, and compares the shadow with what the target really
// has. Nothing here uses the package's idea of what a command does.
import random
import shadow { Device, Effect, Shadow }
import ./fixtures/failures { Jammed, Lost }

const register_count = 4
const level_count = 3

data Level { register: Int, level: Int }

data Opcode {
  effects: List<Effect<Int, Level>>,
  cost: u32,
  setter_for: Level?,
  needs: List<Level> = [],
}

// A command is an index into `opcodes`.
data Machine { opcodes: List<Opcode> }

Machine is Device {
  Setting = Int
  Value = Level
  Command = Int

  fn setting_of(self, value: Level) -> Int { value.register }

  fn defaults(self) -> List<Level> {
    List.filled_by(register_count, register => Level { register, level: 0 })
  }

  fn setters(self, value: Level) -> List<Int> { @commands_for(value) }
  fn resets(self) -> List<Int> { @commands_for(none) }
  fn effects(self, command: Int) -> List<Effect<Int, Level>> { @opcodes[command].effects }
  fn cost(self, command: Int) -> u32 { @opcodes[command].cost }
  fn needs(self, command: Int) -> List<Level> { @opcodes[command].needs }
}

// The needs that no later one overrides.
fn Opcode.true_needs(self) -> List<Level> {
  List
    .filled_by(register_count, register => register)
    .filter_map(register => @needs.last_where(need => need.register == register))
}

fn Opcode.is_direct_for(self, value: Level) -> Bool {
  @setter_for == value
    and @needs.is_empty()
    and @effects.last() == :sets(value)
    and @effects.all(effect => register_of(effect) == value.register)
}

fn register_of(effect: Effect<Int, Level>) -> Int {
  match effect {
    :sets(value) => value.register
    :clobbers(register) => register
  }
}

fn Machine.usable(self) -> List<Opcode> {
  @opcodes.filter(opcode => {
    opcode.true_needs().all(need => @opcodes.any(other => other.is_direct_for(need)))
  })
}

fn Machine.offered(self, used: [Int], wanted: [Int]) -> List<Opcode> {
  own = @usable().filter(opcode => {
    value = opcode.setter_for else return true
    used.has(value.register) and wanted[value.register] == value.level
  })

  needed = own.flat_map(opcode => opcode.true_needs())
  own + @opcodes.filter(opcode => needed.any(need => opcode.is_direct_for(need)))
}

fn Machine.commands_for(self, value: Level?) -> List<Int> {
  List.filled_by(@opcodes.size, at => at).filter(at => @opcodes[at].setter_for == value)
}

fn random_level(edit rng: random.Rng) -> Level {
  Level { register: rng.below(register_count), level: rng.below(level_count) }
}

// These may name a register twice.
fn random_effects(edit rng: random.Rng, count: Size) -> List<Effect<Int, Level>> {
  List.filled_by(count, _ => {
    value = random_level(edit rng)
    if rng.below(3) == 0 { :clobbers(value.register) } else { :sets(value) }
  })
}

fn random_machine(edit rng: random.Rng) -> Machine {
  // With the smaller number, about a third of the values have no setter.
  setter_count = if rng.below(2) == 0 { 30 } else { 12 }
  var opcodes = List<Opcode>()
  for _ in 0..setter_count {
    value = random_level(edit rng)
    side_effect_count = rng.below(3)
    var effects = random_effects(edit rng, side_effect_count)
    effects.push(:sets(value))
    opcodes.push(Opcode { effects, cost: u32(rng.below(5)), setter_for: value })
  }

  for _ in 0..rng.below(4) {
    opcodes.push(Opcode {
      effects: random_effects(edit rng, 6),
      cost: u32(rng.below(8)),
      setter_for: none,
    })
  }

  Machine { opcodes }
}

// Gives about half of the commands needs, which may name a register twice. Some values get one more
// setter, which is direct, and dear enough that a side effect is often the better way to set them.
fn Machine.add_needs(edit self, edit rng: random.Rng) {
  for edit opcode in @opcodes {
    if rng.below(2) == 0 { continue }
    opcode.needs = List.filled_by(1 + rng.below(3), _ => random_level(edit rng))
  }

  for _ in 0..rng.below(16) {
    value = random_level(edit rng)
    @opcodes.push(Opcode { effects: [:sets(value)], cost: u32(rng.below(12)), setter_for: value })
  }
}

// `trusted` says which of the real levels a careful caller could be sure of.
data Target { real: List<Int>, trusted: List<Bool> }

// A command that may not have its needs can do anything.
fn Target.run(edit self, opcode: Opcode, works: Bool, edit rng: random.Rng) {
  if @has_needs_of(opcode) { @feel(opcode, works, edit rng) } else { @disturb_all(edit rng) }
}

fn Target.has_needs_of(self, opcode: Opcode) -> Bool { opcode.true_needs().all(need => @has(need)) }

fn Target.disturb_all(edit self, edit rng: random.Rng) {
  for register in 0..register_count { @disturb(register, edit rng) }
}

// A command that fails has each of its effects or doesn't, or leaves junk.
fn Target.feel(edit self, opcode: Opcode, works: Bool, edit rng: random.Rng) {
  for effect in opcode.effects {
    match effect {
      :sets(value) if works =>
        (@real[value.register], @trusted[value.register]) = (value.level, true)
      :sets(value) => @disturb(value.register, edit rng)
      :clobbers(register) => @disturb(register, edit rng)
    }
  }
}

fn Target.disturb(edit self, register: Int, edit rng: random.Rng) {
  (@real[register], @trusted[register]) = (rng.below(level_count), false)
}

fn Target.is_sure_of(self, used: [Int], wanted: [Int]) -> Bool {
  used.all(register => @trusted[register] and @real[register] == wanted[register])
}

// What the target is sure to have in the unused registers, and no usable command would bring back.
fn Target.irreplaceable(self, machine: Machine, used: [Int]) -> List<Level> {
  var rng = random.new(0)
  levels = List.filled_by(register_count, register => Level { register, level: @real[register] })
  levels.filter(value => {
    @has(value) and not used.has(value.register) and not machine.usable().any(opcode => {
      if opcode.setter_for is some(own) { return own == value }
      var blank = Target { real: @real, trusted: List.filled(register_count, false) }
      blank.feel(opcode, true, edit rng)
      blank.has(value)
    })
  })
}

fn Target.has(self, value: Level) -> Bool {
  @trusted[value.register] and @real[value.register] == value.level
}

// A plan's cost, its number of resets and its length, which compare in that order.
type Price = (Int, Int, Int)

fn price_after(price: Price, opcode: Opcode) -> Price {
  (price.0 + opcode.cost, price.1 + if opcode.setter_for is none { 1 } else { 0 }, price.2 + 1)
}

// Tries every offered command from every state in which its needs are sure to hold. A plan has to
// end with the values in `kept` too.
fn lowest_price(
  machine: Machine,
  start: Target,
  used: [Int],
  wanted: [Int],
  kept: [Level] = [],
) -> Price? {
  offered = machine.offered(used, wanted)
  goals = used.map(register => Level { register, level: wanted[register] }) + kept
  that_matter = goals + Set.of(offered.flat_map(opcode => opcode.needs)).keys()
  var lowest = Map<List<Bool>, Price>(), open = Deque<(Target, Price)>(), rng = random.new(0)
  open.push_back((start, (0, 0, 0)))
  while open.pop_front() is some((target, price)) {
    holding = that_matter.map(value => target.has(value))
    if lowest.get(holding) is some(other) and other <= price { continue }
    lowest[holding] = price
    for opcode in offered {
      if not target.has_needs_of(opcode) { continue }
      var next = copy target
      next.feel(opcode, true, edit rng)
      open.push_back((next, price_after(price, opcode)))
    }
  }

  lowest.filter((holding, _) => not holding[..goals.size].has(false)).values().min()
}

// The used registers that no plan could set, even if all of the others were right already.
fn hopeless(machine: Machine, start: Target, used: [Int], wanted: [Int]) -> Set<Int> {
  Set.of(used.filter(register => {
    var target = Target { real: wanted, trusted: List.filled(register_count, true) }
    target.trusted[register] = start.is_sure_of([register], wanted)
    lowest_price(machine, target, used, wanted) is none
  }))
}

type Register = Int where 0 <= it < register_count

// Whether an action calls `send`, or calls `prepare` and `failed` by itself.
type Caller = sending | preparing

type Step =
  | want(Register, u8)
  | save
  | restore
  | scope(List<Step>)
  | scope_and_fail(List<Step>)
  | interfere(Register)
  | interfere_with_all
  | read_back(Register)
  | send_directly(u8)
  | act(Caller, List<Register>)
  | act_and_fail(Caller, List<Register>, u8)
  | act_with_retries(List<Register>, u8)

// The real target, and all that its caller has asked for.
type World {
  machine: Machine,
  target: Target,
  wanted: List<Int>,
  saves: List<List<Int>> = [],
  rng: random.Rng,
}

fn World.new(seed: u64, has_needs: Bool) -> World {
  var rng = random.new(seed)
  var machine = random_machine(edit rng)
  if has_needs { machine.add_needs(edit rng) }
  target = Target {
    real: List.filled_by(register_count, _ => rng.below(level_count)),
    trusted: List.filled(register_count, false),
  }

  World { machine, target, wanted: List.filled(register_count, 0), rng }
}

fn World.take_steps(edit self, edit mirror: Shadow<Machine>, steps: [Step]) {
  for step in steps {
    @take_step(edit mirror, step)
    expect mirror.depth() == @saves.size
    for register in 0..register_count {
      expect mirror.wanted(register)?.level == @wanted[register]
      expect mirror.is_ready([register]) == @target.is_sure_of([register], @wanted)
      expect mirror.known(register)?.level
        == if @target.trusted[register] { some(@target.real[register]) } else { none }
    }
  }
}

fn World.take_step(edit self, edit mirror: Shadow<Machine>, step: Step) {
  match step {
    :want(register, level) => {
      @wanted[register] = level % level_count
      mirror.want(Level { register, level: @wanted[register] })
    }
    :save => {
      @saves.push(@wanted)
      mirror.save()
    }
    :restore => {
      if @saves.pop() is some(saved) {
        @wanted = saved
        mirror.restore()
      } else {
        expect mirror.restore() fails shadow.NothingSaved {}
      }
    }
    :scope(steps) | :scope_and_fail(steps) => {
      outer = (copy @wanted, replace(edit @saves, []))
      var has_failed = false
      mirror.scoped((edit inner) => {
        @take_steps(edit inner, steps)
        if step is :scope_and_fail(_) { fail Jammed {} }
      }) catch Jammed(_) {
        has_failed = true
      }

      expect has_failed == (step is :scope_and_fail(_))
      (@wanted, @saves) = outer
    }
    :interfere(register) => {
      @target.disturb(register, edit @rng)
      mirror.forget(register)
    }
    :interfere_with_all => {
      @target.disturb_all(edit @rng)
      mirror.forget_all()
    }
    :read_back(register) => {
      @target.trusted[register] = true
      mirror.assume(Level { register, level: @target.real[register] })
    }
    :send_directly(choice) => {
      command = choice % @machine.opcodes.size
      @run(command, true)
      mirror.record(command)
    }
    :act(caller, registers) => @act(edit mirror, caller, registers.map(each => Int(each)))
    :act_and_fail(caller, registers, working) =>
      @act_and_fail(edit mirror, caller, registers.map(each => Int(each)), working)
    :act_with_retries(registers, retries) =>
      @act_with_retries(edit mirror, registers.map(each => Int(each)), retries % 4)
  }
}

fn World.run(edit self, command: Int, works: Bool) {
  @target.run(@machine.opcodes[command], works, edit @rng)
}

fn World.act(edit self, edit mirror: Shadow<Machine>, caller: Caller, used: [Int]) {
  irreplaceable = @target.irreplaceable(@machine, used)
  lowest_sparing = lowest_price(@machine, @target, used, @wanted, irreplaceable)
  lowest = lowest_sparing else lowest_price(@machine, @target, used, @wanted)
  var commands = List<Int>()
  match caller {
    :sending => mirror.send(used, command => commands.push(command))
    :preparing => commands = mirror.prepare(used)
  } catch :unreachable(named) {
    expect lowest is none and commands.is_empty()
    expect Set.of(named) == hopeless(@machine, @target, used, @wanted)
    expect named.size == Set.of(named).size and not named.is_empty()
    return
  }

  expect commands.is_empty() == @target.is_sure_of(used, @wanted) and not mirror.was_cut_short()
  var price: Price = (0, 0, 0)
  offered = @machine.offered(used, @wanted)
  for command in commands {
    opcode = @machine.opcodes[command]
    expect offered.has(opcode) and @target.has_needs_of(opcode)
    price = price_after(price, opcode)
    @run(command, true)
  }

  if lowest_sparing is not none { expect irreplaceable.all(value => @target.has(value)) }
  expect lowest == price and @target.is_sure_of(used, @wanted)
}

// A failed `send` doesn't show the rest of its plan, so a second shadow is asked for it.
fn World.plan_for(self, used: [Int]) -> List<Int> {
  var twin = Shadow.new(@machine)
  for register in 0..register_count {
    twin.want(Level { register, level: @wanted[register] })
    if @target.trusted[register] {
      twin.assume(Level { register, level: @target.real[register] })
    }
  }

  twin.prepare(used)
}

// One of the plan's commands fails, if it has any, and leaves junk.
fn World.act_and_fail(
  edit self,
  edit mirror: Shadow<Machine>,
  caller: Caller,
  used: [Int],
  working: u8,
) {
  commands = @plan_for(used) catch :unreachable(_) { return }
  broken = working % max(commands.size, 1)
  match caller {
    // This caller sends the whole plan at once, so the later commands leave junk too.
    :preparing => {
      expect mirror.prepare(used) == commands
      for command in commands[..broken] { @run(command, true) }

      // They may have run in any order, so a need is only sure if none of them touches it.
      rest = commands[broken..].map(command => @machine.opcodes[command])
      for opcode in rest { @target.feel(opcode, false, edit @rng) }
      if not rest.all(opcode => @target.has_needs_of(opcode)) { @target.disturb_all(edit @rng) }
      mirror.failed(commands[broken..])
    }
    :sending => {
      var tried = List<Int>(), has_failed = false
      mirror.send(used, command => {
        tried.push(command)
        works = tried.size <= broken
        @run(command, works)
        if not works { fail Jammed {} }
      }) catch Jammed(_) {
        has_failed = true
      }

      expect tried == commands.first_items(broken + 1) and has_failed == not commands.is_empty()
    }
  }
}

fn Opcode.touches_own_need(self) -> Bool {
  @needs.any(need => @effects.any(effect => register_of(effect) == need.register))
}

// Each of the plan's commands fails up to three times before it works, and leaves junk each time.
fn World.act_with_retries(edit self, edit mirror: Shadow<Machine>, used: [Int], retries: Size) {
  commands = @plan_for(used) catch :unreachable(named) {
    expect mirror.send(used, _ => panic("a refusal was delivered"), retries) fails :unreachable(
      named
    )
    return
  }

  // Each try's command, and whether it works.
  var expected = List<(Int, Bool)>(), last_failure: Lost? = none
  for command in commands {
    failure_count = @rng.below(4)
    allowed = if @machine.opcodes[command].touches_own_need() { 1 } else { 1 + retries }
    expected.grow_by(min(failure_count, allowed), (command, false))
    if failure_count >= allowed {
      last_failure = Lost { try_number: expected.size }
      break
    }

    expected.push((command, true))
  }

  var try_number = 0, failure: Lost? = none
  mirror.send(used, command => {
    (due, works) = expected[try_number]
    expect command == due and @target.has_needs_of(@machine.opcodes[command])
    try_number += 1
    @run(command, works)
    if not works { fail Lost { try_number } }
  }, retries) catch Lost(lost) {
    failure = lost
  }

  expect try_number == expected.size and failure == last_failure and not mirror.was_cut_short()
  if failure is none { expect @target.is_sure_of(used, @wanted) }
}

test "the shadow agrees with a real target, whatever happens" (seed: u64, steps: List<Step>) {
  var world = World.new(seed, has_needs: false)
  var mirror = Shadow.new(world.machine)
  world.take_steps(edit mirror, steps)
}

test "the shadow agrees with a real target whose commands have needs" (
  seed: u64,
  steps: List<Step>,
) {
  var world = World.new(seed, has_needs: true)
  var mirror = Shadow.new(world.machine)
  world.take_steps(edit mirror, steps)
}

// Random steps seldom leave several irreplaceable values known at once.
test "an action on a target whose every register is known spares what it can" {
  set_time_limit(120s)
  has_needs = each(false, true)
  for seed in 0..2_000 {
    var world = World.new(u64(seed), has_needs)
    var mirror = Shadow.new(world.machine)
    var steps = List<Step>.filled_by(register_count, at => :read_back(Register(at)))
    caller: Caller = if seed % 2 == 0 { :sending } else { :preparing }
    steps.extend([:act(caller, [0]), :act(caller, [1, 2])])
    world.take_steps(edit mirror, steps)
  }
}

// Random steps seldom ask for much at once.
test "an action on every register gets the cheapest plan that meets its needs" {
  set_time_limit(120s)
  for seed in 0..1_000 {
    var world = World.new(u64(seed), has_needs: true)
    var mirror = Shadow.new(world.machine)
    changes =
      List<Step>.filled_by(register_count, at => :want(Register(at), u8(world.rng.below(3))))
    act: Step = :act(:preparing, [0, 1, 2, 3])
    world.take_steps(edit mirror, [act].list() + changes + [act])
  }
}

// Random steps seldom retry the commands of a long plan.
test "an action on every register is delivered over a noisy line, or stops where it should" {
  set_time_limit(120s)
  has_needs = each(false, true)
  for seed in 0..500 {
    var world = World.new(u64(seed), has_needs)
    var mirror = Shadow.new(world.machine)
    changes =
      List<Step>.filled_by(register_count, at => :want(Register(at), u8(world.rng.below(3))))
    acts = List<Step>.filled_by(4, retries => :act_with_retries([0, 1, 2, 3], u8(retries)))
    world.take_steps(edit mirror, changes + acts)
  }
}

test "nothing wrong is trusted once a lost command is reported with every command since" {
  set_time_limit(120s)
  has_needs = each(false, true)
  for seed in 0..1_000 {
    var world = World.new(u64(seed), has_needs)
    var mirror = Shadow.new(world.machine), buffer = List<Int>()
    for at in 0..register_count { world.take_step(edit mirror, :read_back(Register(at))) }
    for _ in 0..3 {
      value = random_level(edit world.rng)
      mirror.want(value)
      mirror.send([value.register], command => buffer.push(command)) catch :unreachable(_) {}
    }

    if buffer.is_empty() { continue }
    lost = world.rng.below(buffer.size)
    for command in buffer[..lost] + buffer[lost + 1..] { world.run(command, true) }
    mirror.failed(buffer[lost..])
    for register in 0..register_count {
      if mirror.known(register) is some(value) { expect world.target.has(value) }
    }
  }
}

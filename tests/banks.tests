// Large targets with banks.
import random
import shadow { Device, Effect, Shadow }
import ./fixtures/chip { Chip, Setting, in_banks, zeroed }

test "192 writes in 8 banks select each bank once" {
  set_time_limit(1s)
  chip = Chip { registers: in_banks(bank_count: 8, bank_size: 24) }
  var mirror = Shadow.new(chip)
  commands = mirror.prepare(List<Setting>.filled_by(192, number => :register(number)))
  expect commands.size == 200 and commands.sum(command => Int(chip.cost(command))) == 392
  expect not mirror.was_cut_short()
}

test "a plan that's cut short still selects each bank once" {
  // Only a search could rule out a reset in the middle, since this one leaves what it needs.
  var mirror =
    zeroed(Chip { registers: in_banks(bank_count: 8, bank_size: 24), reset_needs: [:bank(0)] })
  for number in 0..192 by 2 { mirror.want(:register(number, 5)) }
  for number in 1..192 by 2 { mirror.forget(:register(number)) }
  commands = mirror.prepare(List<Setting>.filled_by(192, number => :register(number)))
  expect commands[0] == :reset and commands.size == 1 + 7 + 96
  expect commands.count(command => command is :select(_)) == 7 and mirror.was_cut_short()
}

const setting_count = 200

data Level { setting: Int, level: Int }
type Command = set(Level) | reset

// The first few settings are selectors. Each of the others' values may need a level of one of
// those.
data Rack { selector_count: Size, level_count: Size, reset_cost: u32?, seed: Int }

Rack is Device {
  Setting = Int
  Value = Level
  Command = Command

  fn setting_of(self, value: Level) -> Int { value.setting }

  fn defaults(self) -> List<Level> {
    List.filled_by(setting_count, setting => Level { setting, level: 0 })
  }

  fn setters(self, value: Level) -> List<Command> { [:set(value)] }

  fn resets(self) -> List<Command> {
    if @reset_cost is none { [] } else { [:reset] }
  }

  fn effects(self, command: Command) -> List<Effect<Int, Level>> {
    if command is :set(value) { [:sets(value)] } else { @defaults().map(value => :sets(value)) }
  }

  fn cost(self, command: Command) -> u32 {
    :set(value) = command else return @reset_cost else 0
    var rng = @rng_for(value)
    u32(rng.below(6))
  }

  fn needs(self, command: Command) -> List<Level> {
    :set(value) = command else return []
    var rng = @rng_for(value)
    if value.setting < @selector_count or rng.below(100) < 10 { return [] }
    [Level { setting: rng.below(@selector_count), level: rng.below(@level_count) }]
  }
}

fn Rack.rng_for(self, value: Level) -> random.Rng {
  random.new(u64((@seed * 1_000 + value.setting) * 1_000 + value.level))
}

// Without a reset, each wrong value is set once. So is each needed one that doesn't hold at first,
// and a used selector's own value if any of those would displace it.
fn Rack.lowest_cost(self, knowns: Set<Level>, wanted: [Level]) -> Int {
  var to_set = Set.of(wanted.filter(value => not knowns.has(value)))
  needed = to_set.keys().flat_map(value => @needs(:set(value))).filter(need => not knowns.has(need))
  to_set.extend(needed)
  to_set.extend(wanted.filter(value => needed.any(need => need.setting == value.setting)))
  to_set.keys().sum(value => Int(@cost(:set(value))))
}

test "a banked target with 200 settings gets the cheapest plan, whatever its banks" {
  set_time_limit(120s)
  for seed in 0..150 {
    var rng = random.new(u64(seed))
    rack = Rack {
      selector_count: [1, 1, 2, 10, 100][rng.below(5)],
      level_count: [2, 8, 500][rng.below(3)],
      reset_cost: if seed % 3 == 0 { none } else { u32(rng.below(300)) },
      seed,
    }

    var mirror = Shadow.new(rack)
    for _ in 0..3 {
      percent_used = [50, 100][rng.below(2)]
      used =
        List.filled_by(setting_count, setting => setting).filter(_ => rng.below(100) < percent_used)
      for setting in used { mirror.want(Level { setting, level: rng.below(2) }) }
      wanted = used.filter_map(setting => mirror.wanted(setting))
      knowns = Set.of(rack.defaults().filter_map(value => mirror.known(value.setting)))
      var lowest = rack.lowest_cost(knowns, wanted)
      if rack.reset_cost is some(cost) {
        lowest = min(lowest, cost + rack.lowest_cost(Set.of(rack.defaults()), wanted))
      }

      commands = mirror.prepare(used)
      expect commands.sum(command => Int(rack.cost(command))) == lowest
      expect not mirror.was_cut_short()
    }
  }
}

// A chip whose writes go to whichever bank is selected, which the tests of needs share.
import shadow { Device, Effect, Shadow }

pub type Setting = bank | register(Int)
pub type Value = bank(Int) | register(Int, Int)
pub type Command = select(Int) | write(Int, Int) | poke(Int, Int) | reset

// The registers of the smallest chip.
pub const a = 0
pub const b = 1
pub const c = 2
pub const d = 3

// No command selects this bank.
pub const test_bank = -1

pub data Chip {
  bank_count: Size = 2,
  bank_size: Size = 2,
  // What the reset needs, if there's a reset.
  reset_needs: List<Value>? = none,
  can_poke: Bool = false,
  // What the writes to D need, in place of their own bank.
  d_needs: List<Value>? = none,
}

pub Chip is Device {
  Setting = Setting
  Value = Value
  Command = Command

  fn setting_of(self, value: Value) -> Setting {
    match value {
      :bank(_) => :bank
      :register(number, _) => :register(number)
    }
  }

  fn defaults(self) -> List<Value> {
    var values = List<Value>.filled_by(@bank_count * @bank_size, number => :register(number, 0))
    values.push(:bank(0))
    values
  }

  fn setters(self, value: Value) -> List<Command> {
    match value {
      :bank(bank) => if bank == test_bank { [] } else { [:select(bank)] }
      :register(number, level) if @can_poke => [:write(number, level), :poke(number, level)]
      :register(number, level) => [:write(number, level)]
    }
  }

  fn resets(self) -> List<Command> {
    if @reset_needs is none { [] } else { [:reset] }
  }

  fn effects(self, command: Command) -> List<Effect<Setting, Value>> {
    match command {
      :select(bank) => [:sets(:bank(bank))]
      :write(number, level) | :poke(number, level) => [:sets(:register(number, level))]
      :reset => @defaults().map(value => :sets(value))
    }
  }

  fn cost(self, command: Command) -> u32 {
    match command {
      :select(_) => 1
      :write(_, _) => 2
      :reset => 3
      :poke(_, _) => 9
    }
  }

  fn needs(self, command: Command) -> List<Value> {
    match command {
      :select(_) | :poke(_, _) => []
      :write(number, _) if number == d and @d_needs is some(values) => values
      :write(number, _) => [:bank(number / @bank_size)]
      :reset => @reset_needs else []
    }
  }
}

// A shadow that has assumed every setting to be 0.
pub fn zeroed(chip: Chip = Chip {}) -> Shadow<Chip> {
  var mirror = Shadow.new(chip)
  for value in chip.defaults() { mirror.assume(value) }
  mirror
}

// The smallest chip's settings that aren't known.
pub fn unknown(mirror: Shadow<Chip>) -> List<Setting> {
  all_five.filter(setting => mirror.known(setting) is none)
}

pub const all_five: List<Setting> = [:bank, :register(a), :register(b), :register(c), :register(d)]

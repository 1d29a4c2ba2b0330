// Measures the targets with needs that README.md says are cut short.
import shadow { Device, Effect, Shadow }

// What the write to register i needs.
type Shape =
  | bank_or_poke   // Bank i % 4. A poke costs more, and needs nothing.
  | page_and_bank  // Page i / 3 and bank i % 3.
  | address        // Address i, and it leaves address i + 1.

type Setting = bank | page | address | register(Int)
type Value = bank(Int) | page(Int) | address(Int) | zero_in(Int)
type Command = set(Value) | poke(Int)
data Unit { shape: Shape, size: Size }

Unit is Device {
  Setting = Setting
  Value = Value
  Command = Command

  fn setting_of(self, value: Value) -> Setting {
    match value {
      :bank(_) => :bank
      :page(_) => :page
      :address(_) => :address
      :zero_in(number) => :register(number)
    }
  }

  fn defaults(self) -> List<Value> { List.filled_by(@size, number => :zero_in(number)) }
  fn resets(self) -> List<Command> { [] }

  fn setters(self, value: Value) -> List<Command> {
    match value {
      :zero_in(number) if @shape == :bank_or_poke => [:set(value), :poke(number)]
      else => [:set(value)]
    }
  }

  fn effects(self, command: Command) -> List<Effect<Setting, Value>> {
    match command {
      :set(:zero_in(number)) if @shape == :address => [
        :sets(:zero_in(number)),
        :sets(:address(number + 1)),
      ]
      :set(value) => [:sets(value)]
      :poke(number) => [:sets(:zero_in(number))]
    }
  }

  fn cost(self, command: Command) -> u32 {
    match command {
      :poke(_) | :set(:address(_)) => 3
      :set(:zero_in(_)) if @shape == :bank_or_poke => 2
      else => 1
    }
  }

  fn needs(self, command: Command) -> List<Value> {
    :set(:zero_in(number)) = command else return []
    match @shape {
      :bank_or_poke => [:bank(number % 4)]
      :page_and_bank => [:page(number / 3), :bank(number % 3)]
      :address => [:address(number)]
    }
  }
}

data Outcome { cost: Int, is_cut_short: Bool }

// Plans for every register of a new shadow.
fn plan(shape: Shape, size: Size, is_downward: Bool = false) -> Outcome {
  unit = Unit { shape, size }
  var mirror = Shadow.new(unit), used = List<Setting>.filled_by(size, number => :register(number))
  if is_downward { used.reverse() }
  cost = mirror.prepare(used).sum(command => Int(unit.cost(command)))
  Outcome { cost, is_cut_short: mirror.was_cut_short() }
}

const readme: [u8] = embed "../README.md"

test "plans for ten or twelve registers with needs are cut short, at little cost" {
  expect plan(:bank_or_poke, 10) == Outcome { cost: 24, is_cut_short: true }
  expect plan(:page_and_bank, 12) == Outcome { cost: 26, is_cut_short: true }
}

test "README warns that the order of the settings can make a plan four times as dear" {
  expect plan(:address, 196) == Outcome { cost: 199, is_cut_short: true }
  expect plan(:address, 196, is_downward: true) == Outcome { cost: 784, is_cut_short: true }
  expect readme.contains("196 registers cost 199 if they're listed upward, and 784 if downward")
}

test "README gives the size at which each target is first cut short" {
  shape = each(Shape.all)
  is_downward = each(false, true)
  var size = 1
  while not plan(shape, size, is_downward).is_cut_short { size += 1 }
  expect readme.contains("| `{shape.name}` | {size - 1} registers | {size} |")
}

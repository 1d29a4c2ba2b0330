// What counts when two plans cost the same, or two defaults are for one setting.
import shadow { Device, Effect, Shadow }

type Setting = width | height
type Value = width(Int) | height(Int)
type Command = set(Value) | square(Int) | initialize

// Setting one side costs 1.
data Frame { defaults: List<Value> = [:width(1), :height(1)], square_cost: u32, reset_cost: u32 }

Frame is Device {
  Setting = Setting
  Value = Value
  Command = Command

  fn setting_of(self, value: Value) -> Setting {
    match value {
      :width(_) => :width
      :height(_) => :height
    }
  }

  fn defaults(self) -> List<Value> { @defaults }
  fn resets(self) -> List<Command> { [:initialize] }

  fn setters(self, value: Value) -> List<Command> {
    if value is :width(size) { [:set(value), :square(size)] } else { [:set(value)] }
  }

  fn effects(self, command: Command) -> List<Effect<Setting, Value>> {
    match command {
      :set(value) => [:sets(value)]
      :square(size) => [:sets(:width(size)), :sets(:height(size))]
      :initialize => [:sets(:width(1)), :sets(:height(1))]
    }
  }

  fn cost(self, command: Command) -> u32 {
    match command {
      :set(_) => 1
      :square(_) => @square_cost
      :initialize => @reset_cost
    }
  }
}

fn first_plan(take frame: Frame) -> List<Command> {
  var mirror = Shadow.new(frame)
  mirror.prepare([:width, :height])
}

test "of two plans that cost the same, the shorter one wins" {
  expect first_plan(Frame { square_cost: 2, reset_cost: 9 }) == [:square(1)]
}

test "a shorter plan loses if it has more resets, or costs more" {
  expect first_plan(Frame { square_cost: 3, reset_cost: 2 }) == [:set(:width(1)), :set(:height(1))]
}

test "the later of two defaults counts" {
  defaults: List<Value> = [:width(1), :height(2), :width(3)]
  mirror = Shadow.new(Frame { defaults, square_cost: 2, reset_cost: 2 })
  expect mirror.wanted(:width) == :width(3) and mirror.wanted(:height) == :height(2)
}

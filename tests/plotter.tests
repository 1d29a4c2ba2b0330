// A small pen plotter, which the other tests share.
import shadow { Device, Effect }

pub type Setting = pen | speed | dashed | label
pub type Value = pen(Int) | speed(Int) | dashed(Bool) | label(Text)

pub type Command = select(Int) | set_speed(Int) | dash | write_label(Text) | initialize

pub data Plotter { reset_cost: u32 = 5 }

pub Plotter is Device {
  Setting = Setting
  Value = Value

  Command = Command

  fn setting_of(self, value: Value) -> Setting {
    match value {
      :pen(_) => :pen
      :speed(_) => :speed
      :dashed(_) => :dashed
      :label(_) => :label
    }
  }

  // The label has no default.
  fn defaults(self) -> List<Value> { [:pen(1), :speed(10), :dashed(false)] }

  // Only a reset turns dashes off, and there are only eight pens.
  fn setters(self, value: Value) -> List<Command> {
    match value {
      :pen(number) => if 1 <= number <= 8 { [:select(number)] } else { [] }
      :speed(speed) => [:set_speed(speed)]
      :dashed(is_on) => if is_on { [:dash] } else { [] }
      :label(text) => [:write_label(text)]
    }
  }

  fn resets(self) -> List<Command> { [:initialize] }

  // Changing the pen loses the speed.
  fn effects(self, command: Command) -> List<Effect<Setting, Value>> {
    match command {
      :select(number) => [:sets(:pen(number)), :clobbers(:speed)]
      :set_speed(speed) => [:sets(:speed(speed))]
      :dash => [:sets(:dashed(true))]
      :write_label(text) => [:sets(:label(text))]
      :initialize => [:sets(:pen(1)), :sets(:speed(10)), :sets(:dashed(false)), :clobbers(:label)]
    }
  }

  fn cost(self, command: Command) -> u32 {
    if command is :initialize { @reset_cost } else { 3 }
  }
}

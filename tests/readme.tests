// The plotter that README.md begins with.
import shadow { Device, Effect, Shadow }

type Setting = pen | speed
type Value = pen(Int) | speed(Int)
type Command = set(Value) | initialize
data Plotter {}

Plotter is Device {
  Setting = Setting
  Value = Value
  Command = Command

  fn setting_of(self, value: Value) -> Setting {
    match value {
      :pen(_) => :pen
      :speed(_) => :speed
    }
  }

  fn defaults(self) -> List<Value> { [:pen(1), :speed(10)] }
  fn setters(self, value: Value) -> List<Command> { [:set(value)] }
  fn resets(self) -> List<Command> { [:initialize] }
  fn cost(self, _command: Command) -> u32 { 1 }

  fn effects(self, command: Command) -> List<Effect<Setting, Value>> {
    match command {
      :set(:pen(n)) => [:sets(:pen(n)), :clobbers(:speed)]  // A new pen loses the speed.
      :set(value) => [:sets(value)]
      :initialize => [:sets(:pen(1)), :sets(:speed(10))]
    }
  }
}

type Lost {}

test "what a retried command clobbers is still set after it" {
  var plotter = Shadow.new(Plotter {}), tried = List<Command>()
  plotter.assume(:pen(1))
  plotter.assume(:speed(10))
  plotter.want(:pen(3))
  plotter.send([:pen, :speed], command => {
    tried.push(command)
    if tried.size == 1 { fail Lost {} }
  }, retries: 1)

  expect tried == [:set(:pen(3)), :set(:pen(3)), :set(:speed(10))]
}

// A plotter whose pen 9 is fitted by hand, and whose reset is cheaper than any setter.
import shadow { Device, Effect, Shadow }
import ./fixtures/rig { a, b, c, sets, shadow_of, value }

type Setting = pen | speed
type Value = pen(Int) | speed(Int)
type Command = set(Value) | initialize

data Plotter { can_set_speed_10: Bool = true }

Plotter is Device {
  Setting = Setting
  Value = Value
  Command = Command

  fn setting_of(self, value: Value) -> Setting {
    match value {
      :pen(_) => :pen
      :speed(_) => :speed
    }
  }

  fn defaults(self) -> List<Value> { [:pen(1), :speed(10)] }
  fn resets(self) -> List<Command> { [:initialize] }

  fn cost(self, command: Command) -> u32 {
    if command is :initialize { 1 } else { 2 }
  }

  fn setters(self, value: Value) -> List<Command> {
    has_setter = match value {
      :pen(number) => number is 1 | 2
      :speed(speed) => speed != 10 or @can_set_speed_10
    }

    if has_setter { [:set(value)] } else { [] }
  }

  fn effects(self, command: Command) -> List<Effect<Setting, Value>> {
    match command {
      :set(value) => [:sets(value)]
      :initialize => [:sets(:pen(1)), :sets(:speed(10))]
    }
  }
}

// A test that calls this runs with both `prepare` and `send`.
fn act(edit plotter: Shadow<Plotter>, used: [Setting]) -> List<Command> {
  if each(true, false) { return plotter.prepare(used) }
  var sent = List<Command>()
  plotter.send(used, command => sent.push(command))
  sent
}

fn with_pen_9(take device: Plotter = Plotter {}) -> Shadow<Plotter> {
  var plotter = Shadow.new(device)
  plotter.assume(:pen(9))
  plotter.want(:pen(9))
  plotter
}

test "a cheap reset is passed over if it would lose a pen that no command selects" {
  var plotter = with_pen_9()
  expect act(edit plotter, [:speed]) == [:set(:speed(10))]
  expect act(edit plotter, [:pen]) == []
}

test "the pen is spared even while another one is wanted" {
  var plotter = with_pen_9()
  plotter.save()
  plotter.want(:pen(2))
  expect act(edit plotter, [:speed]) == [:set(:speed(10))]
  plotter.restore()
  expect act(edit plotter, [:pen]) == []
}

test "a pen that can be selected again isn't spared" {
  var plotter = Shadow.new(Plotter {})
  plotter.assume(:pen(2))
  expect act(edit plotter, [:speed]) == [:initialize]
}

test "a pen that's no longer known isn't spared" {
  var plotter = Shadow.new(Plotter {})
  plotter.assume(:pen(9))
  plotter.forget(:pen)
  expect act(edit plotter, [:speed]) == [:initialize]
}

test "a pen isn't spared by an action that needs another one" {
  var plotter = Shadow.new(Plotter {})
  plotter.assume(:pen(9))
  expect act(edit plotter, [:pen, :speed]) == [:initialize]
}

test "an action goes ahead if no plan spares the pen" {
  var plotter = with_pen_9(Plotter { can_set_speed_10: false })
  expect act(edit plotter, [:speed]) == [:initialize]
  expect plotter.known(:pen) == :pen(1)
}

test "sparing is all or nothing" {
  setter = rig.Command { effects: [sets(a, 0), :clobbers(b)], cost: 2 }
  reset = rig.Command { effects: [sets(a, 0), :clobbers(b), :clobbers(c)] }
  var mirror = shadow_of([value(a, 0)], [(value(a, 0), setter)], resets: [reset])
  mirror.assume(value(c, 7))
  if each(true, false) {
    mirror.assume(value(b, 7))
    expect mirror.prepare([a]) == [reset]
    expect mirror.known(b) is none and mirror.known(c) is none
  } else {
    expect mirror.prepare([a]) == [setter] and mirror.known(c) == value(c, 7)
  }
}

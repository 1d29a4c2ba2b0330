// Plans that keep the values that no command could set again.
import shadow { Shadow }
import ./fixtures/plotter { Command, Plotter, Setting }
import ./fixtures/rig { a, b, c, sets, shadow_of, value }

// Its reset is cheaper than any setter. No command selects pen 9, which is fitted by hand.
const cheap_reset = Plotter { reset_cost: 1 }

// A test that calls this runs with both `prepare` and `send`.
fn act(edit plotter: Shadow<Plotter>, used: [Setting]) -> List<Command> {
  if each(true, false) { return plotter.prepare(used) }
  var sent = List<Command>()
  plotter.send(used, command => sent.push(command))
  sent
}

fn with_pen_9() -> Shadow<Plotter> {
  var plotter = Shadow.new(cheap_reset)
  plotter.assume(:pen(9))
  plotter.want(:pen(9))
  plotter
}

test "a cheap reset is passed over if it would lose a pen that no command selects" {
  var plotter = with_pen_9()
  expect act(edit plotter, [:speed]) == [:set_speed(10)]
  expect act(edit plotter, [:pen]) == []
}

test "a pen that no command selects is spared even while another one is wanted" {
  var plotter = with_pen_9()
  plotter.save()
  plotter.want(:pen(2))
  expect act(edit plotter, [:speed]) == [:set_speed(10)]
  plotter.restore()
  expect act(edit plotter, [:pen]) == []
}

test "a pen that can be selected again isn't spared" {
  var plotter = Shadow.new(cheap_reset)
  plotter.assume(:pen(2))
  expect act(edit plotter, [:speed]) == [:initialize]
}

test "a pen that's no longer known isn't spared" {
  var plotter = Shadow.new(cheap_reset)
  plotter.assume(:pen(9))
  plotter.forget(:pen)
  expect act(edit plotter, [:speed]) == [:initialize]
}

test "a pen isn't spared by an action that needs another one" {
  var plotter = Shadow.new(cheap_reset)
  plotter.assume(:pen(9))
  expect act(edit plotter, [:pen, :speed]) == [:initialize]
}

test "an action goes ahead if no plan spares the pen" {
  var plotter = with_pen_9()
  expect act(edit plotter, [:dashed]) == [:initialize]
  expect plotter.known(:pen) == :pen(1)
}

test "the cheapest plan may lose every irreplaceable value if no plan keeps them all" {
  setter = rig.Command { effects: [sets(a, 0), :clobbers(b)], cost: 2 }
  reset = rig.Command { effects: [sets(a, 0), :clobbers(b), :clobbers(c)] }
  var mirror = shadow_of([value(a, 0)], [(value(a, 0), setter)], resets: [reset])
  mirror.assume(value(c, 7))
  if each(true, false) {
    mirror.assume(value(b, 7))
    expect mirror.prepare([a]) == [reset]
    expect mirror.known(b) is none and mirror.known(c) is none
  } else {
    expect mirror.prepare([a]) == [setter] and mirror.known(c) == value(c, 7)
  }
}

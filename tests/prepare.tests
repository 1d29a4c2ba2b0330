import shadow { Refusal, Shadow }
import ./fixtures/rig { Command, a, b, c, d, direct, sets, shadow_of, value }
import ./fixtures/plotter { Plotter, Setting }

// A plotter that's known to have pen 2 and speed 20.
fn busy_plotter(reset_cost: u32 = 5) -> Shadow<Plotter> {
  var plotter = Shadow.new(Plotter { reset_cost })
  plotter.want(:pen(2))
  plotter.want(:speed(20))
  plotter.record(:select(2))
  plotter.record(:set_speed(20))
  plotter
}

test "a default is sent once, since nothing is known at first" {
  var plotter = Shadow.new(Plotter {})
  expect plotter.prepare([]).is_empty() and not plotter.is_ready([:speed])
  expect plotter.prepare([:speed, :speed]) == [:set_speed(10)]
  expect plotter.known(:speed) == :speed(10) and plotter.known(:pen) is none
  expect plotter.prepare([:speed]).is_empty()
}

test "a setting that's changed and restored between actions sends nothing" {
  var plotter = busy_plotter()
  plotter.save()
  plotter.want(:pen(3))
  plotter.restore()
  plotter.want(:speed(30))
  plotter.want(:speed(20))
  expect plotter.prepare([:pen, :speed]).is_empty()
}

test "a restore leaves what's known alone" {
  var plotter = busy_plotter()
  plotter.scoped((edit inner) => {
    inner.want(:speed(30))
    expect inner.prepare([:speed]) == [:set_speed(30)]
  })

  expect plotter.prepare([:speed]) == [:set_speed(20)]
}

test "a setting isn't sent until an action uses it" {
  var plotter = busy_plotter()
  plotter.want(:label("north"))
  expect plotter.prepare([:pen]).is_empty()
  expect plotter.prepare([:label]) == [:write_label("north")]
}

test "a side effect is mended afterward, if the action uses that setting" {
  var plotter = busy_plotter()
  plotter.want(:pen(3))
  expect plotter.prepare([:speed, :pen]) == [:select(3), :set_speed(20)]

  plotter.want(:pen(4))
  expect plotter.prepare([:pen]) == [:select(4)]
  expect plotter.known(:speed) is none
}

test "a reset is chosen only if it's cheaper" {
  reset_cost: u32 = each(5, 6, 7)
  var plotter = busy_plotter(reset_cost)
  plotter.want(:pen(1))
  plotter.want(:speed(10))
  commands = plotter.prepare([:pen, :speed])
  if reset_cost < 6 {
    expect commands == [:initialize]
  } else {
    expect commands == [:select(1), :set_speed(10)]
  }
}

test "a value that only a reset sets brings back what the reset clears" {
  var plotter = busy_plotter()
  expect plotter.prepare([:pen, :speed, :dashed]) == [:initialize, :select(2), :set_speed(20)]
}

test "an action that can't be prepared is refused, and changes nothing" {
  var plotter = busy_plotter()
  plotter.want(:speed(30))
  expect plotter.prepare([:speed, :label]) fails :no_wanted_value(:label)
  plotter.want(:pen(9))
  expect plotter.prepare([:speed, :pen]) fails :unreachable([:pen])
  expect plotter.known(:speed) == :speed(20) and plotter.known(:pen) == :pen(2)
}

test "a refusal names the settings" {
  expect "{Refusal<Setting>.no_wanted_value(:label)}" == "the setting label has no wanted value"
  expect "{Refusal<Setting>.unreachable([:pen, :speed])}" == "no plan sets pen, speed as wanted"
}

test "a refusal names just the settings that are to blame, and leaves what's known alone" {
  var mirror = shadow_of(
    [value(a, 0), value(b, 0), value(c, 0)],
    [
      (value(a, 0), Command { effects: [sets(a, 0), :clobbers(b)] }),
      (value(b, 0), Command { effects: [sets(b, 0), :clobbers(a)] }),
      (value(c, 0), direct(c, 0)),
    ],
  )

  expect mirror.prepare([a, b, c]) fails :unreachable([a, b])
  mirror.assume(value(b, 0))
  expect mirror.prepare([a, b, c]) fails :unreachable([a])
  expect mirror.prepare([a, d]) fails :no_wanted_value(d)
  expect mirror.known(b) == value(b, 0) and mirror.known(a) is none and mirror.known(c) is none
}

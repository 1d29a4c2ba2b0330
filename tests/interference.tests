// What's trusted after a change is reported to `forget`, `forget_all`, `assume` or `record`.
import shadow { Shadow }
import ./fixtures/chip { Chip, a, all_five, c, d, test_bank, unknown, zeroed }
import ./fixtures/plotter { Plotter, drawing, reset_plotter }

test "a setting that something else changed is sent again, and only that one" {
  var plotter = reset_plotter()
  plotter.forget(:speed)
  expect plotter.prepare(drawing) == [:set_speed(10)]
  plotter.forget_all()
  expect plotter.prepare(drawing) == [:initialize]
}

test "neither a restore nor another action makes a forgotten setting known" {
  var plotter = reset_plotter()
  plotter.save()
  plotter.forget(:speed)
  plotter.restore()
  expect plotter.prepare([:pen]).is_empty() and plotter.known(:speed) is none
}

test "a value that was read back is believed, and isn't wanted" {
  var plotter = Shadow.new(Plotter {})
  plotter.assume(:pen(1))
  plotter.assume(:speed(99))
  expect plotter.prepare([:pen, :speed]) == [:set_speed(10)]
}

test "recording a write to a bank that isn't selected leaves nothing known" {
  var mirror = zeroed()
  mirror.record(:write(c, 5))
  expect unknown(mirror) == all_five
}

test "recording a write when the bank is unknown leaves nothing known" {
  var mirror = zeroed()
  mirror.forget(:bank)
  mirror.record(:write(a, 5))
  expect unknown(mirror) == all_five
}

test "a recorded command whose needs hold changes just what it touches" {
  var mirror = zeroed()
  mirror.record(:write(a, 5))
  expect unknown(mirror).is_empty() and mirror.known(:register(a)) == :register(a, 5)
}

test "of two needs for one setting, the later counts" {
  var mirror = zeroed(Chip { d_needs: [:bank(test_bank), :bank(0)] })
  mirror.record(:write(d, 5))
  expect unknown(mirror).is_empty()
}

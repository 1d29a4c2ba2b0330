import shadow { Shadow }
import ./fixtures/failures { Jammed }
import ./fixtures/plotter { Command, Plotter, drawing, reset_plotter }

test "a setting that something else changed is sent again, and only that one" {
  var plotter = reset_plotter()
  plotter.forget(:speed)
  expect plotter.prepare(drawing) == [:set_speed(10)]
  plotter.forget_all()
  expect plotter.prepare(drawing) == [:initialize]
}

test "neither a restore nor another action makes a forgotten setting known" {
  var plotter = reset_plotter()
  plotter.save()
  plotter.forget(:speed)
  plotter.restore()
  expect plotter.prepare([:pen]).is_empty() and plotter.known(:speed) is none
}

test "a value that was read back is believed, and isn't wanted" {
  var plotter = Shadow.new(Plotter {})
  plotter.assume(:pen(1))
  plotter.assume(:speed(99))
  expect plotter.prepare([:pen, :speed]) == [:set_speed(10)]
}

test "a failed command leaves neither its old nor its new values trusted" {
  var plotter = reset_plotter()
  plotter.want(:pen(2))
  commands = plotter.prepare([:pen])
  plotter.failed(commands)
  expect plotter.known(:pen) is none and plotter.known(:speed) is none
  expect plotter.known(:dashed) == :dashed(false)
}

test "a failure that's reported after later actions still counts" {
  var plotter = reset_plotter()
  plotter.want(:speed(20))
  buffered = plotter.prepare(drawing)
  expect plotter.prepare(drawing).is_empty()
  plotter.failed(buffered)
  expect plotter.prepare(drawing) == [:set_speed(20)]
}

test "send stops at a failure, and a second try sends only what's left" {
  var plotter = Shadow.new(Plotter {}), sent = List<Command>()
  plotter.want(:pen(2))
  expect plotter.send(drawing, command => {
    if command is :select(_) { fail Jammed {} }
    sent.push(command)
  }) fails Jammed {}

  expect sent == [:initialize]
  plotter.send(drawing, command => sent.push(command))
  expect sent == [:initialize, :select(2), :set_speed(10)]
}

test "a failed send doesn't count the commands that it never got to as sent" {
  var plotter = reset_plotter()
  plotter.want(:speed(20))
  plotter.want(:label("north"))
  expect plotter.send([:speed, :label], _ => fail Jammed {}) fails Jammed {}
  expect plotter.known(:speed) is none and plotter.known(:label) is none
  expect plotter.known(:pen) == :pen(1)
  expect plotter.prepare([:speed, :label]) == [:set_speed(20), :write_label("north")]
}

test "a setting that a failed send never got to needs nothing once it's restored" {
  var plotter = reset_plotter(), tried = List<Command>()
  plotter.save()
  plotter.want(:speed(20))
  plotter.want(:dashed(true))
  expect plotter.send(drawing, command => {
    tried.push(command)
    fail Jammed {}
  }) fails Jammed {}

  expect tried == [:set_speed(20)]
  plotter.restore()
  expect plotter.prepare([:dashed]) == []
}

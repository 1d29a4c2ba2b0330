// What's trusted after `send` stops at a failure. Its retries are in retries.tests.
import shadow { Shadow }
import ./fixtures/chip { Chip, c, d, unknown, wanting_5_in, zeroed }
import ./fixtures/failures { Jammed }
import ./fixtures/plotter { Command, Plotter, drawing, reset_plotter }

test "send stops at a failure, and a second try sends only what's left" {
  var plotter = Shadow.new(Plotter {}), sent = List<Command>()
  plotter.want(:pen(2))
  expect plotter.send(drawing, command => {
    if command is :select(_) { fail Jammed {} }
    sent.push(command)
  }) fails Jammed {}

  expect sent == [:initialize]
  plotter.send(drawing, command => sent.push(command))
  expect sent == [:initialize, :select(2), :set_speed(10)]
}

test "a failed send doesn't count the commands that it never got to as sent" {
  var plotter = reset_plotter()
  plotter.want(:speed(20))
  plotter.want(:label("north"))
  expect plotter.send([:speed, :label], _ => fail Jammed {}) fails Jammed {}
  expect plotter.known(:speed) is none and plotter.known(:label) is none
  expect plotter.known(:pen) == :pen(1)
  expect plotter.prepare([:speed, :label]) == [:set_speed(20), :write_label("north")]
}

test "a setting that a failed send never got to needs nothing once it's restored" {
  var plotter = reset_plotter(), tried = List<Command>()
  plotter.save()
  plotter.want(:speed(20))
  plotter.want(:dashed(true))
  expect plotter.send(drawing, command => {
    tried.push(command)
    fail Jammed {}
  }) fails Jammed {}

  expect tried == [:set_speed(20)]
  plotter.restore()
  expect plotter.prepare([:dashed]) == []
}

fn fail_at(edit mirror: Shadow<Chip>, used: [chip.Setting], jamming: chip.Command) {
  expect mirror.send(used, command => if command == jamming { fail Jammed {} }) fails Jammed {}
}

test "a send that fails at a select loses only the bank" {
  var mirror = wanting_5_in([c])
  fail_at(edit mirror, [:register(c)], :select(1))
  expect unknown(mirror) == [:bank]
}

test "a send that fails at a write loses only its register" {
  var mirror = wanting_5_in([c])
  fail_at(edit mirror, [:register(c)], :write(c, 5))
  expect unknown(mirror) == [:register(c)] and mirror.known(:bank) == :bank(1)
}

test "a send that fails at a command that touches what it needs loses only what it touches" {
  var mirror = zeroed(Chip { can_poke: true, d_needs: [:register(d, 0)] })
  mirror.want(:register(d, 5))
  fail_at(edit mirror, [:register(d)], :write(d, 5))
  expect unknown(mirror) == [:register(d)]
}

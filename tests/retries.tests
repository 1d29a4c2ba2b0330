// Delivers plans over a line that loses some commands.
import shadow { Retries, Shadow }
import tasks
import ./fixtures/chip { Chip, Command, Setting, a, all_five, c, d, unknown, wanting_5_in, zeroed }
import ./fixtures/failures { Jammed, Lost }
import ./fixtures/plotter { reset_plotter }
import ./fixtures/rig { Rig, direct, sets, shadow_of, value }

// Each fault fails one try of its command.
type Line { faults: List<Command> = [], tried: List<Command> = [] }

fn Line.deliver(edit self, command: Command) {
  @tried.push(command)
  at = @faults.find(command) else return
  @faults.remove(at)
  fail Lost { try_number: @tried.size }
}

fn Line.send(edit self, edit mirror: Shadow<Chip>, used: [Setting], retries: Retries) {
  @tried.clear()
  mirror.send(used, command => @deliver(command), retries)
}

const a_and_c: List<Setting> = [:register(a), :register(c)]
const plan: List<Command> = [:write(a, 5), :select(1), :write(c, 5)]

test "each command is delivered once if nothing fails" {
  var mirror = wanting_5_in([a, c]), line = Line {}
  line.send(edit mirror, a_and_c, retries: 2)
  expect line.tried == plan
}

test "a command that works the second time is known to have run" {
  var mirror = wanting_5_in([a, c]), line = Line { faults: [:write(c, 5)] }
  line.send(edit mirror, a_and_c, retries: each(1, Int.max_value()))
  expect line.tried == [:write(a, 5), :select(1), :write(c, 5), :write(c, 5)]
  expect mirror.known(:register(a)) == :register(a, 5)
  expect mirror.known(:register(c)) == :register(c, 5)
  expect mirror.known(:bank) == :bank(1) and unknown(mirror).is_empty()

  line.send(edit mirror, a_and_c, retries: 1)
  expect line.tried.is_empty()
}

test "each command has retries of its own" {
  var mirror = wanting_5_in([a, c]), line = Line { faults: plan }
  line.send(edit mirror, a_and_c, retries: 1)
  expect line.tried
    == [:write(a, 5), :write(a, 5), :select(1), :select(1), :write(c, 5), :write(c, 5)]
}

test "what a retried command clobbers is still set after it" {
  var mirror = reset_plotter(), tried = List<plotter.Command>()
  mirror.want(:pen(3))
  mirror.send([:pen, :speed], command => {
    tried.push(command)
    if tried.size == 1 { fail Jammed {} }
  }, retries: 1)

  expect tried == [:select(3), :select(3), :set_speed(10)]
}

test "the last try's failure is passed on, and only what its command touches is lost" {
  var mirror = wanting_5_in([a, c])
  var line = Line { faults: [:select(1), :select(1), :select(1)] }
  expect line.send(edit mirror, a_and_c, retries: 2) fails Lost { try_number: 4 }
  expect line.tried == [:write(a, 5), :select(1), :select(1), :select(1)]
  expect unknown(mirror) == [:bank]
  expect mirror.known(:register(a)) == :register(a, 5)
  expect mirror.known(:register(c)) == :register(c, 0)

  line.send(edit mirror, a_and_c, retries: 2)
  expect line.tried == [:select(1), :write(c, 5)]
}

test "the first failure stops a send that has no retries, or gives no number" {
  var mirror = wanting_5_in([a, c]), line = Line { faults: [:write(c, 5)] }
  if each(true, false) {
    expect line.send(edit mirror, a_and_c, retries: 0) fails Lost { try_number: 3 }
  } else {
    expect mirror.send(a_and_c, command => line.deliver(command)) fails Lost { try_number: 3 }
  }

  expect line.tried == plan
  expect unknown(mirror) == [:register(c)] and mirror.known(:bank) == :bank(1)
}

test "a refusal delivers nothing and changes nothing, whatever the retries" {
  var mirror = wanting_5_in([a, c]), line = Line {}
  expect line.send(edit mirror, a_and_c + [:register(9)], retries: 3) fails :no_wanted_value(
    :register(9)
  )

  expect line.tried.is_empty()
  expect all_five.all(setting => mirror.known(setting) == zeroed().known(setting))
}

test "a command that touches what it needs isn't retried, though the others in its plan are" {
  var mirror = zeroed(Chip { can_poke: true, d_needs: [:register(d, 0), :bank(1)] })
  var line = Line { faults: [:select(1), :write(d, 5)] }
  mirror.want(:register(d, 5))
  expect line.send(edit mirror, [:register(d)], retries: 3) fails Lost { try_number: 3 }
  expect line.tried == [:select(1), :select(1), :write(d, 5)]
  expect unknown(mirror) == [:register(d)]
}

// This is the only setter of A, and B = 0 has a direct one.
fn needing_b(setter: rig.Command) -> Shadow<Rig> {
  shadow_of([value(rig.a, 0)], [(value(rig.a, 0), setter), (value(rig.b, 0), direct(rig.b, 0))])
}

test "a command isn't retried even if it would leave what it needs as it was" {
  setter = rig.Command { effects: [sets(rig.a, 0), sets(rig.b, 0)], needs: [value(rig.b, 0)] }
  var mirror = needing_b(setter), tried = List<rig.Command>()
  expect mirror.send([rig.a], command => {
    tried.push(command)
    if command == setter { fail Jammed {} }
  }, retries: 5) fails Jammed {}

  expect tried == [direct(rig.b, 0), setter]
}

test "a command that changes what it needs isn't retried, and the next send meets the need again" {
  setter = rig.Command { effects: [sets(rig.a, 0), sets(rig.b, 1)], needs: [value(rig.b, 0)] }
  var mirror = needing_b(setter), tried = List<rig.Command>()
  expect mirror.send([rig.a], command => {
    tried.push(command)
    if tried.size == 2 { fail Jammed {} }
  }, retries: 3) fails Jammed {}

  expect tried == [direct(rig.b, 0), setter]
  expect mirror.known(rig.a) is none and mirror.known(rig.b) is none

  tried.clear()
  mirror.send([rig.a], command => tried.push(command), retries: 3)
  expect tried == [direct(rig.b, 0), setter]
  expect mirror.known(rig.a) == value(rig.a, 0) and mirror.known(rig.b) == value(rig.b, 1)
}

test "a command that comes twice in a plan has its retries each time" {
  var mirror = zeroed(Chip { reset_needs: [:bank(1)] }), tried = List<Command>()
  mirror.forget_all()
  mirror.want(:register(c, 5))
  mirror.send(all_five[1..], command => {
    tried.push(command)
    if command == :select(1) and tried.count(each => each == command) % 2 == 1 { fail Jammed {} }
  }, retries: 1)

  expect tried == [:select(1), :select(1), :reset, :select(1), :select(1), :write(c, 5)]
}

test "reaching a task's deadline doesn't stop the retries" {
  var mirror = wanting_5_in([a]), late_count = 0
  _ = tasks.within(1s, () => {
    expect mirror.send([:register(a)], _ => {
      _ = tasks.sleep(2s)
      if tasks.is_canceled() { late_count += 1 }
      fail Jammed {}
    }, retries: 3) fails Jammed {}
  })

  expect late_count == 4
}

expect Retries.of(-1) is none and Retries.of(0) == 0

// A command that touches a setting that it needs is never retried.
import ./fixtures/rig { Command, a, b, direct, sets, shadow_of, value }

type Jammed {}

test "a command that changes what it needs isn't retried, and the next send meets the need again" {
  setter = Command { effects: [sets(a, 0), sets(b, 1)], needs: [value(b, 0)] }
  var mirror = shadow_of([value(a, 0)], [(value(a, 0), setter), (value(b, 0), direct(b, 0))])
  var tried = List<Command>()
  expect mirror.send([a], command => {
    tried.push(command)
    if tried.size == 2 { fail Jammed {} }
  }, retries: 3) fails Jammed {}

  expect tried == [direct(b, 0), setter]
  expect mirror.known(a) is none and mirror.known(b) is none

  tried.clear()
  mirror.send([a], command => tried.push(command), retries: 3)
  expect tried == [direct(b, 0), setter]
  expect mirror.known(a) == value(a, 0) and mirror.known(b) == value(b, 1)
}

// What counts when two plans cost the same, or two defaults or effects are for one setting.
import ./fixtures/rig { Command, a, b, direct, sets, shadow_of, value }

// Plans A and B, which both want 0 and each have a direct setter of cost 1, besides these commands.
fn first_plan(more_for_a: [Command], take reset: Command) -> List<Command> {
  var setters = ([direct(a, 0)].list() + more_for_a).map(setter => (value(a, 0), setter))
  setters.push((value(b, 0), direct(b, 0)))
  var mirror = shadow_of([value(a, 0), value(b, 0)], setters, resets: [reset])
  mirror.prepare([a, b])
}

fn zero_both(cost: u32) -> Command { Command { effects: [sets(a, 0), sets(b, 0)], cost } }

test "of two plans that cost the same, the shorter one wins" {
  expect first_plan([zero_both(cost: 2)], reset: zero_both(cost: 9)) == [zero_both(cost: 2)]
}

test "a shorter plan loses if it has more resets, or costs more" {
  expect first_plan([zero_both(cost: 3)], reset: zero_both(cost: 2)) == [direct(a, 0), direct(b, 0)]
}

test "a reset that's also listed as a setter counts as a setter in a tie" {
  reset = zero_both(cost: 2)
  expect first_plan([], reset) == [direct(a, 0), direct(b, 0)]
  expect first_plan([reset], reset) == [reset]
}

test "the later of two defaults counts" {
  mirror = shadow_of([value(a, 1), value(b, 2), value(a, 3)], setters: [])
  expect mirror.wanted(a) == value(a, 3) and mirror.wanted(b) == value(b, 2)
}

test "the later of two effects on one setting counts" {
  setter = Command { effects: [:clobbers(a), sets(a, 0)] }
  var mirror = shadow_of([value(a, 0)], [(value(a, 0), setter)])
  expect mirror.prepare([a]) == [setter]

  mirror =
    shadow_of([value(a, 0)], [(value(a, 0), Command { effects: [sets(a, 0), :clobbers(a)] })])
  expect mirror.prepare([a]) fails :unreachable([a])
}

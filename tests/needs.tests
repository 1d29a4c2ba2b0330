// Plans for a chip whose commands need a bank.
import shadow { Shadow }
import ./fixtures/chip { Chip, Command, Setting, a, b, c, d, test_bank, wanting_5_in, zeroed }

const registers: List<Setting> = [:register(a), :register(b), :register(c), :register(d)]

test "each bank is selected once, and followed by its writes" {
  var mirror = Shadow.new(Chip {})
  commands = mirror.prepare(registers)
  low: List<Command> = [:select(0), :write(a, 0), :write(b, 0)]
  high: List<Command> = [:select(1), :write(c, 0), :write(d, 0)]
  expect commands == low + high or commands == high + low
  expect not mirror.was_cut_short() and mirror.prepare(registers).is_empty()
}

test "the bank that's selected already is written first" {
  var mirror = zeroed()
  mirror.assume(:bank(1))
  mirror.want(:register(a, 5))
  mirror.want(:register(c, 5))
  expect mirror.prepare([:register(a), :register(c)]) == [:write(c, 5), :select(0), :write(a, 5)]
}

test "a reset gets its own need, and meets a write's" {
  var mirror = Shadow.new(Chip { reset_needs: [:bank(1)] })
  mirror.want(:register(a, 5))
  expect mirror.prepare(registers) == [:select(1), :reset, :write(a, 5)]
}

test "a bank that the action doesn't use stays as the plan left it, and isn't wanted" {
  var mirror = wanting_5_in([c])
  expect mirror.prepare([:register(c)]) == [:select(1), :write(c, 5)]
  expect mirror.known(:bank) == :bank(1) and mirror.wanted(:bank) == :bank(0)
}

test "a bank that the action uses ends with its wanted value" {
  var mirror = wanting_5_in([c])
  expect mirror.prepare([:register(c), :bank]) == [:select(1), :write(c, 5), :select(0)]
}

fn in_test_bank(chip: Chip) -> Shadow<Chip> {
  var mirror = Shadow.new(chip)
  mirror.assume(:bank(test_bank))
  mirror
}

test "a bank that nothing selects is lost only if every plan loses it" {
  var mirror = in_test_bank(Chip {})
  mirror.want(:register(a, 5))
  expect mirror.prepare([:register(a)]) == [:select(0), :write(a, 5)]

  mirror = in_test_bank(Chip { can_poke: true })
  mirror.want(:register(a, 5))
  expect mirror.prepare([:register(a)]) == [:poke(a, 5)]
  expect mirror.known(:bank) == :bank(test_bank)
}

test "a command that isn't usable is never planned, though it can be recorded" {
  var mirror = in_test_bank(Chip { d_needs: [:bank(test_bank)] })
  mirror.want(:register(d, 5))
  expect mirror.prepare([:register(d)]) fails :unreachable([:register(d)])
  mirror.record(:write(d, 5))
  expect mirror.known(:bank) == :bank(test_bank) and mirror.prepare([:register(d)]).is_empty()
}

test "a setter that has needs of its own doesn't make a command usable" {
  var mirror = zeroed(Chip { d_needs: [:register(a, 0)] })
  mirror.want(:register(d, 5))
  expect mirror.prepare([:register(d)]) fails :unreachable([:register(d)])
}

test "a need that a later one overrides is neither met nor asked for" {
  var mirror = zeroed(Chip { d_needs: [:bank(test_bank), :bank(1)] })
  mirror.want(:register(d, 5))
  expect mirror.prepare([:register(d)]) == [:select(1), :write(d, 5)]
}

test "a value that only an unusable setter sets is spared" {
  var mirror = Shadow.new(Chip { reset_needs: [], d_needs: [:bank(test_bank)] })
  mirror.assume(:register(d, 5))
  expect mirror.prepare([:register(a), :register(b)]) == [:select(0), :write(a, 0), :write(b, 0)]
}

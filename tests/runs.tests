// Each bank's writes come in one run where clobbers allow it, even in a plan that's cut short.
import random
import shadow { Shadow }
import ./board { Register, Setting, Value, even_and_odd }

type Listing = upward | downward | shuffled

test "a write that clobbers one in the other bank goes first, with the rest of its own bank" {
  count = each(32, 192)
  first = each(1, 0)
  status = count
  var chip = even_and_odd(count)
  for edit register in chip.registers { register.clobbers.push(status) }
  chip.registers[first].clobbers.push(1 - first)
  chip.registers.push(Register { bank: none })

  var used = List<Setting>.filled_by(count + 1, number => :register(number)), rng = random.new(0)
  match each(Listing.all) {
    :upward => {}
    :downward => used.reverse()
    :shuffled => rng.shuffle(edit used)
  }

  var mirror = Shadow.new(chip)
  commands = mirror.prepare(used)
  expect commands.size == count + 3 and commands.last() == Value.register(status, 0)
  expect commands[0] == :bank(first) and commands[1 + count / 2] == :bank(1 - first)
}

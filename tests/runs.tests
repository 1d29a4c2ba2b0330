// Each bank's writes come in one run where clobbers allow it, even in a plan that's cut short.
import random
import shadow { Shadow }
import ./fixtures/chip { Chip, Command, Register, Setting, even_and_odd }

type Listing = upward | downward | shuffled

test "a write that clobbers one in the other bank goes first, with the rest of its own bank" {
  count = each(32, 192)
  first = each(1, 0)
  status = count
  var chip = even_and_odd(count)
  for edit register in chip.registers { register.clobbers.push(status) }
  chip.registers[first].clobbers.push(1 - first)
  chip.registers.push(Register { bank: none, write_cost: 1 })

  var used = List<Setting>.filled_by(count + 1, number => :register(number)), rng = random.new(0)
  match each(Listing.all) {
    :upward => {}
    :downward => used.reverse()
    :shuffled => rng.shuffle(edit used)
  }

  var mirror = Shadow.new(chip)
  commands = mirror.prepare(used)
  expect commands.size == count + 3 and commands.last() == Command.write(status, 0)
  expect commands[0] == :select(first) and commands[1 + count / 2] == :select(1 - first)
}

fn pick(edit rng: random.Rng, choices: [Int]) -> Int { choices[rng.below(choices.size)] }

// Writing the first `busy_count` registers in order works, and has each bank's writes in one run,
// among some that need no bank. The rest may clobber anything, but those don't clobber them.
fn random_chip(edit rng: random.Rng, count: Size, busy_count: Size) -> Chip {
  var banks = List.filled_by(pick(edit rng, [2, 3, 8, 40, count]), bank => bank)
  rng.shuffle(edit banks)
  percent_unbanked = pick(edit rng, [0, 10, 50])
  percent_clobbered = pick(edit rng, [1, 3, 20, 100])
  var chip = Chip { registers: [] }
  for number in 0..count {
    is_busy = number < busy_count
    bank = banks[if is_busy { number * banks.size / busy_count } else { rng.below(banks.size) }]
    clobbers = List.filled_by(count, other => other).filter(other => {
      is_allowed = if is_busy { number < other < busy_count } else { other != number }
      is_allowed and rng.below(100) < percent_clobbered
    })

    is_unbanked = rng.below(100) < percent_unbanked
    write_cost = u32(rng.below(4))
    chip.registers.push(Register {
      bank: if is_unbanked { none } else { bank },
      clobbers,
      write_cost,
    })
  }

  for bank in banks { chip.select_costs[bank] = u32(pick(edit rng, [0, 1, 50])) }
  chip
}

test "no bank is selected twice if some plan has each bank's writes in one run" {
  set_time_limit(120s)
  var rng = random.new(u64(each(0..100)))
  count = pick(edit rng, [12, 40, 100, 199])
  busy_count = count - pick(edit rng, [0, count / 4])
  chip = random_chip(edit rng, count, busy_count)
  var mirror = Shadow.new(chip)
  if rng.below(3) > 0 { mirror.assume(:bank(rng.below(3))) }
  percent_known = pick(edit rng, [0, 50])
  for number in 0..count {
    if number >= busy_count or rng.below(100) < percent_known {
      mirror.assume(:register(number, 0))
    }
  }

  percent_used = pick(edit rng, [80, 100])
  var used = List<Setting>.filled_by(count, number => :register(number))
  used.retain(_ => rng.below(100) < percent_used)
  rng.shuffle(edit used)
  selects = mirror.prepare(used).filter(command => command is :select(_))
  expect selects.size == Set.of(selects).size
}

// Commands that may have been sent without their needs.
import ./fixtures/chip { Chip, a, all_five, c, d, test_bank, unknown, zeroed }

test "recording a write to a bank that isn't selected leaves nothing known" {
  var mirror = zeroed()
  mirror.record(:write(c, 5))
  expect unknown(mirror) == all_five
}

test "so does recording one when the bank is unknown" {
  var mirror = zeroed()
  mirror.forget(:bank)
  mirror.record(:write(a, 5))
  expect unknown(mirror) == all_five
}

test "a recorded command whose needs hold changes just what it touches" {
  var mirror = zeroed()
  mirror.record(:write(a, 5))
  expect unknown(mirror).is_empty() and mirror.known(:register(a)) == :register(a, 5)
}

test "of two needs for one setting, the later counts" {
  var mirror = zeroed(Chip { d_needs: [:bank(test_bank), :bank(0)] })
  mirror.record(:write(d, 5))
  expect unknown(mirror).is_empty()
}

test "a failed write only loses its register, unless its bank is in doubt" {
  var mirror = zeroed()
  mirror.failed([:write(a, 5)])
  expect unknown(mirror) == [:register(a)]
  mirror.failed([:write(a, 5), :select(0)])
  expect unknown(mirror) == all_five
}

test "a failed command that touches what it needs leaves nothing known" {
  var mirror = zeroed(Chip { d_needs: [:register(d, 0)] })
  mirror.failed([:write(d, 5)])
  expect unknown(mirror) == all_five
}

// The changes are drawn as `time_action` draws them.
fn is_ever_cut_short(rack: Rack, action_count: Size) -> Bool {
  var mirror = Shadow.new(rack), rng = random.new(1)
  used = List.filled_by(rack.size, setting => setting)
  for action in 0..action_count {
    _ = mirror.prepare(used)
    if mirror.was_cut_short() { return true }
    for _ in 0..if action % 2 == 0 { rack.size } else { 2 } {
      mirror.want(Level { setting: rng.below(rack.size), level: rng.below(2) })
    }
  }

  false
}

test "the limit cuts short no search on an ordinary target" {
  shape: Shape = each(:plain, :pairs, :star, :chain, :banks, :overlap, :tangle)
  expect not is_ever_cut_short(Rack { shape, size: each(10, 100) }, 20)
}

test "the limit cuts short no search on the harder targets that README says are searched in full" {
  expect not is_ever_cut_short(Rack { shape: :chain, size: 1_000 }, 6)
  expect not is_ever_cut_short(Rack { shape: :ladder, size: 20 }, 20)
  expect not is_ever_cut_short(Rack { shape: :knot, size: 10 }, 20)
  expect not is_ever_cut_short(Rack { shape: :presets, size: 20 }, 20)
  expect not is_ever_cut_short(Rack { shape: :grid, size: 25 }, 20)
}

test "the search is cut short on the targets that README says it can be" {
  expect is_ever_cut_short(Rack { shape: :chain, size: 2_000 }, 2)
  expect is_ever_cut_short(Rack { shape: :ladder, size: 100 }, 2)
  expect is_ever_cut_short(Rack { shape: :knot, size: 20 }, 2)
  expect is_ever_cut_short(Rack { shape: :presets, size: 40 }, 2)
  expect is_ever_cut_short(Rack { shape: :grid, size: 36 }, 2)
}

test "a large target isn't cut short for its size alone" {
  expect not is_ever_cut_short(Rack { shape: :overlap, size: 30_000 }, 2)
}

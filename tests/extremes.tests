// A target with any number of knobs, which have names and hold floats.
import shadow { Device, Effect, Shadow }

data Knob { name: Text, level: F64 }
type Command = turn(Knob) | zero_all

// The knobs in `by_hand` have no setters. Turning any knob but the lock needs what's in `unlocked`.
data Mixer { names: List<Text>, cost: u32 = 1, by_hand: List<Text> = [], unlocked: List<Knob> = [] }

Mixer is Device {
  Setting = Text
  Value = Knob
  Command = Command

  fn setting_of(self, knob: Knob) -> Text { knob.name }
  fn defaults(self) -> List<Knob> { @names.map(name => Knob { name, level: 0.0 }) }

  fn setters(self, knob: Knob) -> List<Command> {
    if @by_hand.has(knob.name) { [] } else { [:turn(knob)] }
  }

  fn resets(self) -> List<Command> { [:zero_all] }
  fn cost(self, _command: Command) -> u32 { @cost }

  fn needs(self, command: Command) -> List<Knob> {
    if command is :turn(knob) and knob.name != "lock" { @unlocked } else { [] }
  }

  fn effects(self, command: Command) -> List<Effect<Text, Knob>> {
    match command {
      :turn(knob) => [:sets(knob)]
      :zero_all => @defaults().map(knob => :sets(knob))
    }
  }
}

test "ten thousand settings get a short plan, at the lowest and highest costs" {
  names = List.filled_by(10_000, number => "knob {number}")
  var mixer = Shadow.new(Mixer { names, cost: each(0, u32.max_value()) })
  mixer.record(:zero_all)
  loud = Knob { name: "knob 77", level: 1.0 }
  mixer.want(loud)
  expect mixer.prepare(names) == [:turn(loud)] and not mixer.was_cut_short()
}

test "the highest costs add up without overflow" {
  var mixer = Shadow.new(Mixer { names: ["bass", "treble"], cost: u32.max_value() })
  expect mixer.prepare(["bass", "treble"]) == [:zero_all]
}

test "a hundred thousand saves unwind in order" {
  var mixer = Shadow.new(Mixer { names: ["bass"] })
  for depth in 0..100_000 {
    mixer.want(Knob { name: "bass", level: F64(depth) })
    mixer.save()
  }

  for depth in reverse 0..100_000 {
    mixer.restore()
    expect mixer.wanted("bass")?.level == F64(depth)
  }
}

test "a value that doesn't equal itself is refused" {
  var mixer = Shadow.new(Mixer { names: ["bass"] })
  mixer.want(Knob { name: "bass", level: 0.0 / 0.0 })
  expect mixer.prepare(["bass"]) fails :unreachable(["bass"])
}

test "values that are equal count as the same, even if they can be told apart" {
  var mixer = Shadow.new(Mixer { names: ["bass"] })
  mixer.record(:zero_all)
  mixer.want(Knob { name: "bass", level: -0.0 })
  expect mixer.prepare(["bass"]) == []
}

test "a known value that doesn't equal itself is spared, and so are those beside it" {
  var mixer =
    Shadow.new(Mixer { names: ["bass", "treble", "gain", "pan"], by_hand: ["gain", "pan"] })
  mixer.assume(Knob { name: "gain", level: 0.0 / 0.0 })
  mixer.assume(Knob { name: "pan", level: 0.5 })
  expect mixer.prepare(["bass", "treble"]).size == 2
  expect mixer.known("gain") is some(gain) and gain.level.is_nan()
  expect mixer.known("pan")?.level == 0.5
}

test "a known value that doesn't equal itself is spared by the cheapest plan with needs" {
  unlocked: List<Knob> = [Knob { name: "lock", level: 1.0 }]
  var mixer = Shadow.new(Mixer { names: ["bass", "lock", "gain"], by_hand: ["gain"], unlocked })
  mixer.assume(Knob { name: "gain", level: 0.0 / 0.0 })
  expect mixer.prepare(["bass", "lock"]).size == 3 and not mixer.was_cut_short()
  expect mixer.known("gain") is some(gain) and gain.level.is_nan()
}

test "a need that doesn't equal itself never holds" {
  lock = Knob { name: "lock", level: 0.0 / 0.0 }
  var mixer = Shadow.new(Mixer { names: ["bass"], unlocked: [lock] })
  loud = Knob { name: "bass", level: 1.0 }
  mixer.assume(lock)
  mixer.want(loud)
  expect mixer.prepare(["bass"]) fails :unreachable(["bass"])
  mixer.record(:turn(loud))
  expect mixer.known("bass") is none and mixer.known("lock") is none
}

test "a need that ten thousand settings share is met once" {
  names = List.filled_by(10_000, number => "knob {number}")
  var mixer = Shadow.new(Mixer { names, unlocked: [Knob { name: "lock", level: 1.0 }] })
  for name in names { mixer.want(Knob { name, level: 1.0 }) }
  expect mixer.prepare(names).size == 10_001 and not mixer.was_cut_short()
}

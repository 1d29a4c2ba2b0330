// Times one action on targets of several shapes and sizes.
import random
import shadow { Device, Effect, Shadow }

// How the settings affect each other. Every shape also has a reset of all of them.
type Shape =
  | plain  // No setter has a side effect.
  | pairs  // Setting 0 clobbers 1, 2 clobbers 3, and so on.
  | star  // Every setter clobbers setting 0.
  | chain  // Every setter clobbers the next setting.
  | banks  // Like pairs, with a reset for each eight settings.
  | overlap  // Like pairs, with resets for the first two thirds and for the last two.
  | tangle  // Every setter clobbers two of the later settings, at random.
  // The rest are the hard cases.
  | knot  // A cheap setter clobbers any two settings, and a dear one none.
  | ladder  // A cheap setter clobbers the next setting, and a dear one none.
  | presets  // Like plain, with two presets for every five settings. Each sets a random quarter.
  | more_presets  // The same, with three for every five.
  | grid  // Like plain, with the settings in a square, and a reset for each row and each column.

data Level { setting: Int, level: Int }
type Command = set(Level) | set_carefully(Level) | clear(Int, Int) | clear_column(Int) | preset(Int)
data Rack { shape: Shape, size: Size }

Rack is Device {
  Setting = Int
  Value = Level
  Command = Command

  fn setting_of(self, value: Level) -> Int { value.setting }

  fn defaults(self) -> List<Level> {
    List.filled_by(@size, setting => Level { setting, level: 0 })
  }

  fn setters(self, value: Level) -> List<Command> {
    if @shape is :knot | :ladder { [:set(value), :set_carefully(value)] } else { [:set(value)] }
  }

  fn cost(self, command: Command) -> u32 {
    match command {
      :set(_) => 2
      :preset(_) => 3
      :set_carefully(_) | :clear(_, _) | :clear_column(_) => 5
    }
  }

  fn resets(self) -> List<Command> {
    var resets: List<Command> = [:clear(0, @size)]
    if @shape == :overlap {
      resets.extend([:clear(0, @size * 2 / 3), :clear(@size / 3, @size)])
    }

    if @shape == :banks {
      for start in 0..@size by 8 { resets.push(:clear(start, min(start + 8, @size))) }
    }

    if @shape is :presets | :more_presets {
      count = @size * (if @shape == :presets { 2 } else { 3 }) / 5
      for number in 0..count { resets.push(:preset(number)) }
    }

    if @shape == :grid {
      side = @size.isqrt()
      for at in 0..side {
        resets.extend([:clear(at * side, (at + 1) * side), :clear_column(at)])
      }
    }

    resets
  }

  fn effects(self, command: Command) -> List<Effect<Int, Level>> {
    match command {
      :clear(start, end) =>
        List.filled_by(end - start, at => :sets(Level { setting: start + at, level: 0 }))
      :clear_column(column) => {
        side = @size.isqrt()
        List.filled_by(side, row => :sets(Level { setting: row * side + column, level: 0 }))
      }
      :preset(number) => {
        var rng = random.new(u64(number)), settings = List.filled_by(@size, setting => setting)
        rng.shuffle(edit settings)
        settings[..@size / 4].map(setting => :sets(Level { setting, level: rng.below(2) }))
      }
      :set_carefully(value) => [:sets(value)]
      :set(value) => {
        var effects: List<Effect<Int, Level>> =
          @clobbered_by(value.setting).map(other => :clobbers(other))
        effects.push(:sets(value))
        effects
      }
    }
  }
}

fn Rack.clobbered_by(self, setting: Int) -> List<Int> {
  later_count = @size - setting - 1
  match @shape {
    :plain | :presets | :more_presets | :grid => []
    :pairs | :banks | :overlap => if setting % 2 == 0 { [setting + 1] } else { [] }
    :star => [0]
    :chain | :ladder => [setting + 1]
    :tangle => {
      var rng = random.new(u64(setting))
      List.filled_by(min(2, later_count), _ => setting + 1 + rng.below(later_count))
    }
    :knot => {
      var rng = random.new(u64(setting))
      List.filled_by(2, _ => rng.below(@size))
    }
  }
}

// Returns the mean time of an action that uses every setting, and follows this many changes.
fn time_action(rack: Rack, change_count: Size) -> Duration {
  var mirror = Shadow.new(rack), rng = random.new(1), count = 0
  mirror.record(:clear(0, rack.size))
  used = List.filled_by(rack.size, setting => setting)
  start = Clock.monotonic()
  while Clock.monotonic() - start < 200ms {
    for _ in 0..change_count {
      mirror.want(Level { setting: rng.below(rack.size), level: rng.below(2) })
    }

    _ = mirror.prepare(used)
    count += 1
  }

  (Clock.monotonic() - start) / count
}

// Returns the time of an action that uses every setting when none is known.
fn time_first_action(rack: Rack) -> Duration {
  var mirror = Shadow.new(rack)
  start = Clock.monotonic()
  _ = mirror.prepare(List.filled_by(rack.size, setting => setting))
  Clock.monotonic() - start
}

// Takes the numbers of settings to try, and optionally the names of the shapes.
fn main() {
  named = Env.args().filter_map(arg => Shape.from_name(arg))
  for size in Env.args().filter_map(arg => arg.to_int()) {
    for shape in Shape.all {
      if not named.is_empty() and not named.has(shape) { continue }
      rack = Rack { shape, size }
      times = [0, 2, size].map(change_count => "{time_action(rack, change_count)}")
      Console.print("{size} {shape.name}, at first: {time_first_action(rack)}")
      Console.print("{size} {shape.name}, after 0, 2 and {size} changes: {times.join(", ")}")
      _ = Stdout.flush()
    }
  }
}

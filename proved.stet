// The package's claims are proved for the types that this file gives it. Users can't import it.
import ./shadow { Device, Effect, Shadow }

pub data Level { setting: Int, level: Int }

// A command carries its own effects, so the proofs cover every declaration with these types.
pub data Command { effects: List<Effect<Int, Level>>, cost: u32 }

pub data AnyDevice {
  defaults: List<Level>,
  setters: Map<Level, List<Command>>,
  resets: List<Command>,
}

pub AnyDevice is Device {
  Setting = Int
  Value = Level
  Command = Command

  fn setting_of(self, value: Level) -> Int { value.setting }
  fn defaults(self) -> List<Level> { @defaults }
  fn setters(self, value: Level) -> List<Command> { @setters.get(value) else [] }
  fn resets(self) -> List<Command> { @resets }
  fn effects(self, command: Command) -> List<Effect<Int, Level>> { command.effects }
  fn cost(self, command: Command) -> u32 { command.cost }
}

pub type Step =
  | want(Level)
  | save
  | restore
  | prepare(List<Int>)
  | record(Command)
  | assume(Level)
  | failed(List<Command>)
  | forget(Int)
  | forget_all

pub fn start(take device: AnyDevice) -> Shadow<AnyDevice> { Shadow.new(device) }

// Whatever happens after a save, and however many saves nest inside it, its restore brings back
// what was wanted.
pub fn save_then_restore(edit mirror: Shadow<AnyDevice>, steps: [Step]) {
  claim succeeds and mirror.depth() == old mirror.depth()
  claim every setting: Int { mirror.wanted(setting) == (old mirror).wanted(setting) }

  outer_depth = mirror.depth()
  mirror.save()
  spec saved = mirror.saved()
  for step in steps {
    invariant mirror.depth() > outer_depth
      and identical(mirror.saved()[outer_depth], saved[outer_depth])

    if step is not :restore or mirror.depth() > outer_depth + 1 { take_step(edit mirror, step) }
  }

  while mirror.depth() > outer_depth + 1 {
    invariant mirror.depth() > outer_depth
      and identical(mirror.saved()[outer_depth], saved[outer_depth])

    mirror.restore()
  }

  mirror.restore()
}

// The same holds of a scope, even if its body fails or doesn't balance its saves.
pub fn take_steps_in_scope(edit mirror: Shadow<AnyDevice>, steps: [Step]) {
  claim mirror.depth() == old mirror.depth()
  claim every setting: Int { mirror.wanted(setting) == (old mirror).wanted(setting) }

  mirror.scoped((edit inner) => {
    for step in steps { take_step(edit inner, step) }
  })
}

fn take_step(edit mirror: Shadow<AnyDevice>, step: Step) {
  match step {
    :want(value) => mirror.want(value)
    :save => mirror.save()
    :restore => mirror.restore()
    :prepare(used) => _ = mirror.prepare(used) catch _ { return }
    :record(command) => mirror.record(command)
    :assume(value) => mirror.assume(value)
    :failed(commands) => mirror.failed(commands)
    :forget(setting) => mirror.forget(setting)
    :forget_all => mirror.forget_all()
  }
}

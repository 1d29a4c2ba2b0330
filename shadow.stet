// Mirrors the settings of a stateful target, such as a terminal or a plotter, through nested saves
// and restores.

pub module

// Declares a kind of target. Each function has to give the same answer every time it's asked.
pub trait Device: Owned {
  // Names a setting, such as `:color`.
  type Setting: Key + Copy + Owned

  // A setting together with one of its values, such as `:color(:red)`.
  type Value: Equal + Copy + Owned

  setting_of(self, value: Self.Value) -> Self.Setting uses nothing

  // What's wanted at first. This says nothing about what the target has.
  defaults(self) -> List<Self.Value> uses nothing
}

pub data NothingSaved {}

NothingSaved is Shown {
  fn text(self) -> Text { "there's no save to restore" }
}

type Values<D: Device> = Map<D.Setting, D.Value>

// Tracks what's wanted of one target.
pub type Shadow<D: Device> { device: D, wants: Values<D>, saves: List<Values<D>> }

pub fn Shadow.new(take device: D) -> Shadow<D> {
  wants = Map.of(device.defaults(), value => (device.setting_of(value), value))
  Shadow { device, wants, saves: [] }
}

// Asks for a value, in place of the one that was wanted for its setting. Nothing is sent yet.
pub fn Shadow.want(edit self, take value: D.Value) {
  setting = @device.setting_of(value)
  @wants[setting] = value
}

// Returns none if the setting has no default, and no value has been asked for.
pub fn Shadow.wanted(self, setting: D.Setting) -> D.Value? { @wants.get(setting) }

// Remembers every wanted value, for the matching `restore`.
pub fn Shadow.save(edit self) { @saves.push(@wants) }

// Goes back to what was wanted at the latest save that hasn't been restored.
pub fn Shadow.restore(edit self) fails NothingSaved {
  @wants = @saves.pop() else fail NothingSaved {}
}

// The number of saves that haven't been restored.
pub fn Shadow.depth(self) -> Size { @saves.size }

// Runs `body`, and then goes back to the wanted values and the depth from before, even if it fails
// or leaves saves of its own open.
pub fn Shadow.scoped<D: Device, E>(edit self, body: fn(edit Shadow<D>) fails E) fails E {
  // The outer saves are set aside, so that a stray `restore` in the body can't use one up.
  wants = copy @wants
  saves = replace(edit @saves, [])
  body(edit self) catch e {
    (@wants, @saves) = (wants, saves)
    fail e
  }

  (@wants, @saves) = (wants, saves)
}

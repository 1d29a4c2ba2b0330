// A small pen plotter, which the other tests share.
import shadow { Device }

pub type Setting = pen | speed | dashed | label
pub type Value = pen(Int) | speed(Int) | dashed(Bool) | label(Text)

pub data Plotter {}

pub Plotter is Device {
  Setting = Setting
  Value = Value

  fn setting_of(self, value: Value) -> Setting {
    match value {
      :pen(_) => :pen
      :speed(_) => :speed
      :dashed(_) => :dashed
      :label(_) => :label
    }
  }

  // The label has no default.
  fn defaults(self) -> List<Value> { [:pen(1), :speed(10), :dashed(false)] }
}

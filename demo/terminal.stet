// Declares the text styles of an ANSI terminal.
import shadow { Device, Effect }

pub table Color | code: Int {
  red           | 31
  green         | 32
  yellow        | 33
  blue          | 34
  default       | 39
}

pub type Setting = bold | dim | underline | color
pub type Style = bold(Bool) | dim(Bool) | underline(Bool) | color(Color)
pub type Command = reset | bold | dim | normal_weight | underline(Bool) | color(Color)

pub data Terminal {}

pub Terminal is Device {
  Setting = Setting
  Value = Style
  Command = Command

  fn setting_of(self, style: Style) -> Setting {
    match style {
      :bold(_) => :bold
      :dim(_) => :dim
      :underline(_) => :underline
      :color(_) => :color
    }
  }

  fn defaults(self) -> List<Style> { plain_styles() }

  fn setters(self, style: Style) -> List<Command> {
    match style {
      :bold(true) => [:bold]
      :dim(true) => [:dim]
      :bold(false) | :dim(false) => [:normal_weight]
      :underline(is_on) => [:underline(is_on)]
      :color(color) => [:color(color)]
    }
  }

  fn resets(self) -> List<Command> { [:reset] }

  fn effects(self, command: Command) -> List<Effect<Setting, Style>> {
    match command {
      :reset => plain_styles().map(style => :sets(style))
      :bold => [:sets(:bold(true))]
      :dim => [:sets(:dim(true))]
      // A terminal can't turn off just one of these two.
      :normal_weight => [:sets(:bold(false)), :sets(:dim(false))]
      :underline(is_on) => [:sets(:underline(is_on))]
      :color(color) => [:sets(:color(color))]
    }
  }

  fn cost(self, command: Command) -> u32 { u32(command.escape().size) }
}

fn plain_styles() -> List<Style> {
  [:bold(false), :dim(false), :underline(false), :color(:default)]
}

pub fn Command.escape(self) -> Text {
  code = match self {
    :reset => 0
    :bold => 1
    :dim => 2
    :normal_weight => 22
    :underline(is_on) => if is_on { 4 } else { 24 }
    :color(color) => color.code
  }

  "\u{1b}[{code}m"
}

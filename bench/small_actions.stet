// Checks that known settings don't slow down an action that has nothing to do with them.
import shadow { Device, Effect, Shadow }

const many = 65_536

data Entry { name: Text, text: Text }
type Command = set(Entry) | force(Entry)

// A label can only be set in `config` mode. Nothing sets any other mode.
data Desk { can_force: Bool = false }

const config = Entry { name: "mode", text: "config" }
const manual = Entry { name: "mode", text: "manual" }

Desk is Device {
  Setting = Text
  Value = Entry
  Command = Command

  fn setting_of(self, entry: Entry) -> Text { entry.name }
  fn defaults(self) -> List<Entry> { [] }
  fn resets(self) -> List<Command> { [] }

  fn setters(self, entry: Entry) -> List<Command> {
    if entry.name == "mode" {
      return if entry == config { [:set(entry)] } else { [] }
    }

    if @can_force { [:set(entry), :force(entry)] } else { [:set(entry)] }
  }

  fn effects(self, command: Command) -> List<Effect<Text, Entry>> {
    match command {
      :set(entry) | :force(entry) => [:sets(entry)]
    }
  }

  fn cost(self, command: Command) -> u32 {
    if command is :force(_) { 5 } else { 1 }
  }

  fn needs(self, command: Command) -> List<Entry> {
    if command is :set(entry) and entry.name != "mode" { [config] } else { [] }
  }
}

fn label(channel: Int) -> Entry { Entry { name: "channel/{channel}/label", text: "spare" } }

// Sets each label by an action of its own, and returns the number of commands.
fn set_labels(edit desk: Shadow<Desk>, count: Size) -> Int {
  var command_count = 0
  for channel in 0..count {
    entry = label(channel)
    desk.want(entry)
    command_count += desk.prepare([entry.name]).size
  }

  command_count
}

type Faulty { words: Text }

Faulty is Shown {
  fn text(self) -> Text { @words }
}

fn main() {
  var desk = Shadow.new(Desk {})
  began = Clock.monotonic()
  command_count = set_labels(edit desk, many)
  taken = Clock.monotonic() - began
  words = "{many} labels took {command_count} commands and {taken}"
  if command_count != many + 1 or taken >= 2s { fail Faulty { words } }
  Console.print(words)
}

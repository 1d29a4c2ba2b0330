// Checks that known settings don't slow down an action that has nothing to do with them.
import shadow { Device, Effect, Shadow }
import /tests/fixtures/chip { Chip, even_and_odd }
import /tests/fixtures/failures { Jammed }

const few = 16
const many = 65_536

data Entry { name: Text, text: Text }
type Command = set(Entry) | force(Entry)

// A label can only be set in `config` mode. Nothing sets any other mode.
data Desk { can_force: Bool = false }

const config = Entry { name: "mode", text: "config" }
const manual = Entry { name: "mode", text: "manual" }

Desk is Device {
  Setting = Text
  Value = Entry
  Command = Command

  fn setting_of(self, entry: Entry) -> Text { entry.name }
  fn defaults(self) -> List<Entry> { [] }
  fn resets(self) -> List<Command> { [] }

  fn setters(self, entry: Entry) -> List<Command> {
    if entry.name == "mode" {
      return if entry == config { [:set(entry)] } else { [] }
    }

    if @can_force { [:set(entry), :force(entry)] } else { [:set(entry)] }
  }

  fn effects(self, command: Command) -> List<Effect<Text, Entry>> {
    match command {
      :set(entry) | :force(entry) => [:sets(entry)]
    }
  }

  fn cost(self, command: Command) -> u32 {
    if command is :force(_) { 5 } else { 1 }
  }

  fn needs(self, command: Command) -> List<Entry> {
    if command is :set(entry) and entry.name != "mode" { [config] } else { [] }
  }
}

fn label(channel: Int) -> Entry { Entry { name: "channel/{channel}/label", text: "spare" } }

// Sets each label by an action of its own, and returns the number of commands.
fn set_labels(edit desk: Shadow<Desk>, count: Size) -> Int {
  var command_count = 0
  for channel in 0..count {
    entry = label(channel)
    desk.want(entry)
    command_count += desk.prepare([entry.name]).size
  }

  command_count
}

type Action = nothing_to_send | prepare | meet_need | spare | retry | fail_to_send | refuse

fn act(edit desk: Shadow<Desk>, action: Action) {
  entry = label(0)
  desk.want(entry)
  if action != :nothing_to_send { desk.forget(entry.name) }
  if action == :meet_need { desk.forget("mode") }
  if action == :spare { desk.assume(manual) }

  var try_count = 0
  match action {
    :nothing_to_send | :prepare | :meet_need | :spare => _ = desk.prepare([entry.name])
    :retry | :fail_to_send => desk.send([entry.name], _ => {
      try_count += 1
      if try_count == 1 or action == :fail_to_send { fail Jammed {} }
    }, retries: 1) catch Jammed(_) {}
    :refuse => {
      desk.want(manual)
      _ = desk.prepare([entry.name, "mode"]) catch :unreachable(_) { return }
    }
  }
}

fn time_desk(label_count: Size, action: Action) -> Duration {
  var desk = Shadow.new(Desk { can_force: true })
  for channel in 0..label_count {
    desk.want(label(channel))
    desk.assume(label(channel))
  }

  best_time(_ => act(edit desk, action))
}

// Returns the number of commands.
fn write(edit chip: Shadow<Chip>, number: Int, level: Int) -> Size {
  chip.want(:register(number, level))
  chip.prepare([:register(number)]).size catch _ { panic("every value has a usable setter") }
}

fn time_chip(register_count: Size) -> Duration {
  var chip = Shadow.new(even_and_odd(register_count)), command_count = 0
  for number in 0..register_count { command_count += write(edit chip, number, 0) }
  if command_count != 2 * register_count {
    fail Faulty { words: "{register_count} registers took {command_count} commands" }
  }

  best_time(round => { _ = write(edit chip, 0, round + 1) })
}

// How long 100 calls take. It's the best of many batches, so that a busy machine doesn't matter.
fn best_time<E>(call: fn(Int) fails E) -> Duration fails E {
  var best = 1h
  for _ in 0..20 {
    began = Clock.monotonic()
    for round in 0..100 { call(round) }
    best = min(best, Clock.monotonic() - began)
  }

  best
}

fn compare(name: Str, among_few: Duration, among_many: Duration) {
  words = "{name}: 100 took {among_few} with {few} settings known, and {among_many} with {many}"
  if among_many > among_few * 4 { fail Faulty { words } }
  Console.print(words)
}

type Faulty { words: Text }

Faulty is Shown {
  fn text(self) -> Text { @words }
}

fn main() {
  for action in Action.all {
    compare(action.name, time_desk(few, action), time_desk(many, action))
  }

  compare("chip", time_chip(few), time_chip(many))

  var desk = Shadow.new(Desk {})
  began = Clock.monotonic()
  command_count = set_labels(edit desk, many)
  taken = Clock.monotonic() - began
  words = "{many} labels took {command_count} commands and {taken}"
  if command_count != many + 1 or taken >= 2s { fail Faulty { words } }
  Console.print(words)
}

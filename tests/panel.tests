// A 10 by 10 panel with a reset for each row and each column, which is too hard to search in full.
import shadow { Device, Effect, Shadow }
import tasks
import ./fixtures/failures { Jammed }

const side = 10

// Tests aren't optimized, so they get longer than the second that test/hard_targets.sh allows.
const limits = tasks.Limits { cpu: :total(10s), memory: 100 << 20 }

type Setting = cell(Int) | lens
type Light = off | on | blinking
type Value = cell(Int, Light) | macro_lens
type Command = set(Value) | clear_row(Int) | clear_column(Int) | master_reset

data Panel { has_master_reset: Bool = false }

Panel is Device {
  Setting = Setting
  Value = Value
  Command = Command

  fn setting_of(self, value: Value) -> Setting {
    if value is :cell(at, _) { :cell(at) } else { :lens }
  }

  fn defaults(self) -> List<Value> { List.filled_by(side * side, at => :cell(at, :off)) }

  fn setters(self, value: Value) -> List<Command> {
    if value is :cell(_, :off | :on) { [:set(value)] } else { [] }
  }

  fn resets(self) -> List<Command> {
    var resets = List<Command>()
    for at in 0..side { resets.extend([:clear_row(at), :clear_column(at)]) }
    if @has_master_reset { resets.push(:master_reset) }
    resets
  }

  fn effects(self, command: Command) -> List<Effect<Setting, Value>> {
    match command {
      :set(value) => [:sets(value)]
      :clear_row(row) => List.filled_by(side, column => :sets(:cell(row * side + column, :off)))
      :clear_column(column) => List.filled_by(side, row => :sets(:cell(row * side + column, :off)))
      :master_reset => {
        var effects: List<Effect<Setting, Value>> = @defaults().map(value => :sets(value))
        effects.push(:clobbers(:lens))
        effects
      }
    }
  }

  fn cost(self, command: Command) -> u32 {
    match command {
      :master_reset => 1
      :set(_) => 2
      :clear_row(_) | :clear_column(_) => 3
    }
  }
}

fn all_cells() -> List<Setting> { List.filled_by(side * side, at => :cell(at)) }

fn total_cost(commands: [Command]) -> Int { commands.sum(command => Int(Panel {}.cost(command))) }

test "a panel's first action clears ten lines, and its second needs nothing" {
  tasks.isolated(limits, () => {
    var panel = Shadow.new(Panel {})
    expect total_cost(panel.prepare(all_cells())) == 30
    expect panel.prepare(all_cells()) == []
  })
}

test "the master reset is only used once there's no lens to lose" {
  tasks.isolated(limits, () => {
    var panel = Shadow.new(Panel { has_master_reset: true })
    panel.assume(:macro_lens)
    expect total_cost(panel.prepare(all_cells())) == 30
    expect panel.known(:lens) == :macro_lens
    panel.forget_all()
    expect panel.prepare(all_cells()) == [:master_reset]
  })
}

test "a cell that can't blink is refused by name" {
  tasks.isolated(limits, () => {
    var panel = Shadow.new(Panel {})
    panel.want(:cell(37, :blinking))
    expect panel.prepare(all_cells()) fails :unreachable([:cell(37)])
    expect all_cells().all(cell => panel.known(cell) is none)
  })
}

type Caller = preparing | sending | failing

test "a caller can tell whether its latest plan was cut short" {
  var panel = Shadow.new(Panel {})
  expect not panel.was_cut_short()
  match each(Caller.all) {
    :preparing => _ = panel.prepare(all_cells())
    :sending => panel.send(all_cells(), _ => {})
    :failing => expect panel.send(all_cells(), _ => fail Jammed {}) fails Jammed {}
  }

  expect panel.was_cut_short()
  expect panel.prepare([:lens]) fails :no_wanted_value(:lens)
  expect panel.was_cut_short()

  // The next plan is either empty or easy.
  panel.want(:cell(0, :on))
  _ = panel.prepare(all_cells()[..each(0, 1)])
  expect not panel.was_cut_short()
}

test "retries change neither the plan nor whether it's cut short" {
  var first = Shadow.new(Panel {}), second = Shadow.new(Panel {})
  var tried = List<Command>()
  second.send(all_cells(), command => {
    tried.push(command)
    if tried.size % 2 == 1 { fail Jammed {} }
  }, retries: 1)

  expect tried == first.prepare(all_cells()).flat_map(command => [command, command])
  expect second.was_cut_short()
}

test "the same calls give the same plan, even if it's cut short" {
  var first = Shadow.new(Panel {}), second = Shadow.new(Panel {})
  expect first.prepare(all_cells()) == second.prepare(all_cells()) and first.was_cut_short()
}

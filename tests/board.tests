// README's chip, with any number of registers in any banks, and writes that may clobber others.
import shadow { Device, Effect }

pub type Setting = bank | register(Int)
pub type Value = bank(Int) | register(Int, Int)

pub data Register { bank: Int?, clobbers: List<Int> = [] }

// A command costs 1 unless it's in `costs`.
pub data Board { registers: List<Register>, costs: Map<Value, u32> = Map() }

pub Board is Device {
  Setting = Setting
  Value = Value
  Command = Value

  fn setting_of(self, value: Value) -> Setting {
    match value {
      :bank(_) => :bank
      :register(number, _) => :register(number)
    }
  }

  fn defaults(self) -> List<Value> {
    List.filled_by(@registers.size, number => :register(number, 0))
  }

  fn setters(self, value: Value) -> List<Value> { [value] }
  fn resets(self) -> List<Value> { [] }
  fn cost(self, command: Value) -> u32 { @costs.get(command) else 1 }

  fn effects(self, command: Value) -> List<Effect<Setting, Value>> {
    var effects: List<Effect<Setting, Value>> = [:sets(command)]
    if command is :register(number, _) {
      for other in @registers[number].clobbers { effects.push(:clobbers(:register(other))) }
    }

    effects
  }

  fn needs(self, command: Value) -> List<Value> {
    :register(number, _) = command else return []
    if @registers[number].bank is some(bank) { [:bank(bank)] } else { [] }
  }
}

// The even registers are in bank 0, and the odd ones in bank 1.
pub fn even_and_odd(count: Size) -> Board {
  Board { registers: List.filled_by(count, number => Register { bank: number % 2 }) }
}

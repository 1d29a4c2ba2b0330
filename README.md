# shadow
Mirrors the settings of a target that's slow to reconfigure, such as a terminal, a plotter or a drawing context. You say what you want as often as you like, with nested saves and restores. Just before an action, you get the cheapest commands that make the settings it uses right, with a reset if that's cheaper.

Add it to your project with `stet add PATH_TO_THIS_FOLDER local/shadow`. Then declare your target as a `Device`:

```stet
import local/shadow { Device, Effect, Shadow }

type Setting = pen | speed
type Value = pen(Int) | speed(Int)
type Command = set(Value) | initialize
data Plotter {}

Plotter is Device {
  Setting = Setting
  Value = Value
  Command = Command

  fn setting_of(self, value: Value) -> Setting {
    match value { :pen(_) => :pen; :speed(_) => :speed }
  }

  fn defaults(self) -> List<Value> { [:pen(1), :speed(10)] }
  fn setters(self, value: Value) -> List<Command> { [:set(value)] }
  fn resets(self) -> List<Command> { [:initialize] }
  fn cost(self, _command: Command) -> u32 { 1 }

  fn effects(self, command: Command) -> List<Effect<Setting, Value>> {
    match command {
      :set(:pen(n)) => [:sets(:pen(n)), :clobbers(:speed)]  // A new pen loses the speed.
      :set(value) => [:sets(value)]
      :initialize => [:sets(:pen(1)), :sets(:speed(10))]
    }
  }
}

fn draw(edit plotter: Shadow<Plotter>, shape: Str) {
  // If the closure fails, the settings that were at stake become unknown.
  plotter.send([:pen, :speed], command => Console.print("  {command}"))
  Console.print(shape)
}

fn main() {
  var plotter = Shadow.new(Plotter {})
  draw(edit plotter, "line")  // initialize

  plotter.save()
  plotter.want(:pen(2))
  plotter.restore()
  draw(edit plotter, "arc")  // Nothing is sent.

  plotter.want(:pen(3))
  draw(edit plotter, "circle")  // set(pen(3)), set(speed(10))

  plotter.forget(:speed)  // Someone pressed a button on the plotter.
  draw(edit plotter, "square")  // set(speed(10))
}
```

demo/ has a longer example, for an ANSI terminal: `stet run demo/main.stet`.

## Calls
| Call | What it does |
|-|-|
| `Shadow.new(device)` | Starts with the defaults wanted, and nothing known. |
| `want(value)` | Changes what's wanted, and sends nothing. |
| `save()`, `restore()` | Remember and bring back all that's wanted. A restore with no save fails with `NothingSaved`. |
| `scoped(body)` | Runs `body` and then undoes its wants, even if it fails. The body starts at depth 0, so it can't restore an outer save. |
| `prepare(used)` | Returns the commands to send before an action that uses these settings, and counts them as sent. |
| `failed(commands)` | Makes all that these commands touch unknown. Pass the command that failed **and all that came after it**, or the whole plan. |
| `send(used, deliver)` | Calls `prepare`, passes each command to `deliver`, and calls `failed` for you. |
| `forget(setting)`, `forget_all()` | Report outside interference. |
| `assume(value)`, `record(command)` | Report a value that you read back or that your action left behind, or a command that you sent yourself. |
| `wanted(setting)`, `known(setting)`, `is_ready(used)`, `depth()` | Read the state. |

A plan is made from the `setters` of the used settings' wanted values, and the `resets`. List any other command that may help among the `resets`. If two plans cost the same, the one with fewer resets wins, and then the shorter one. A plan may disturb settings that the action doesn't use, and those are set again when an action does use them.

`prepare` and `send` fail with `:no_wanted_value(setting)` for a setting that has no default and was never wanted, and with `:unreachable(settings)` if no plan exists.

## Speed
An action that needs nothing takes about 15 ns for each setting that it uses. One that needs a plan takes 2 to 25 µs with 10 settings, and under 0.4 ms with 100. A save copies the wanted values. bench/main.stet measures the actions.

The search is exact, so two kinds of target are slow. If each setter clobbers the next in one long chain, the time is quadratic: 30 ms for 1,000 settings. If many settings have rival setters that clobber each other in cycles, it's exponential: 0.6 ms for 10 such settings in one action, 0.1 s for 20 and 30 s for 35.

## What's proved
All of this supposes that the target does what its `Device` declares. The laws about several calls are in proved.stet, and are proved for any declaration whose settings and levels are integers.
- If the shadow wasn't wrong about the target before `prepare`, it isn't wrong once the commands have run. Nor is it if they break off and the rest are passed to `failed`.
- If the settings that an action uses are known to be right, `prepare` returns nothing, even after one was changed and restored.
- A restore brings back what was wanted at its save, however many saves nest inside it, and so does the end of `scoped`. `want`, `save` and `restore` don't change what's known.
- `forget`, `forget_all` and `failed` make just the affected settings unknown.
- A refused `prepare` changes nothing.

**Checked on every call:** after a plan's commands, each setting that the action uses has its wanted value. `prepare` plays the plan's declared effects, and would panic sooner than return a wrong plan.

**Only tested:** that the plan is the cheapest, that one is found whenever one exists, and that the search ends. Plans are compared with a full search on thousands of random targets. `send`, the defaults, and which settings a refusal names are only tested too.

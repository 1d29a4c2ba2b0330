# shadow
This package is for a program that drives something slow to reconfigure, such as a terminal, a plotter or a drawing context. That thing is called the *target*. A *shadow* keeps track of the values that you want the target's settings to have, and of the values that they're known to have.

You can change what you want as often as you like, with nested saves and restores, and nothing is sent. Just before an *action*, such as drawing a line, you say which settings it uses. The shadow then gives you a *plan*, which is a list of commands that make those settings right. It's the cheapest such list, unless that would take too long to find, and then it's another that works.

## Getting started
Make a program, and add the package to it:

```sh
stet new app tool empty
cd app
stet add PATH_TO_THIS_FOLDER local/shadow
```

Then describe your target as a `Device`. That says which values are wanted at first (the *defaults*), which commands set each value (its *setters*), which other commands may help (the *resets*), and what each command costs and does. A command may set a value, or *clobber* a setting, which leaves it with a value that can't be predicted. Either way, it *touches* that setting.

Put this in src/main.stet, in place of what's there:

```stet
import local/shadow { Device, Effect, Shadow }

type Setting = pen | speed
type Value = pen(Int) | speed(Int)
type Command = set(Value) | initialize
data Plotter {}

Plotter is Device {
  Setting = Setting
  Value = Value
  Command = Command

  fn setting_of(self, value: Value) -> Setting {
    match value { :pen(_) => :pen; :speed(_) => :speed }
  }

  fn defaults(self) -> List<Value> { [:pen(1), :speed(10)] }
  fn setters(self, value: Value) -> List<Command> { [:set(value)] }
  fn resets(self) -> List<Command> { [:initialize] }
  fn cost(self, _command: Command) -> u32 { 1 }

  fn effects(self, command: Command) -> List<Effect<Setting, Value>> {
    match command {
      :set(:pen(n)) => [:sets(:pen(n)), :clobbers(:speed)]  // A new pen loses the speed.
      :set(value) => [:sets(value)]
      :initialize => [:sets(:pen(1)), :sets(:speed(10))]
    }
  }
}

fn draw(edit plotter: Shadow<Plotter>, shape: Str) {
  // If the closure fails, the settings that its command touches become unknown.
  plotter.send([:pen, :speed], command => Console.print("  {command}"))
  Console.print(shape)
}

fn main() {
  var plotter = Shadow.new(Plotter {})
  draw(edit plotter, "line")  // initialize

  plotter.save()
  plotter.want(:pen(2))
  plotter.restore()
  draw(edit plotter, "arc")  // Nothing is sent.

  plotter.want(:pen(3))
  draw(edit plotter, "circle")  // set(pen(3)), set(speed(10))

  plotter.forget(:speed)  // Someone pressed a button on the plotter.
  draw(edit plotter, "square")  // set(speed(10))
}
```

`stet run` prints each shape, after the commands that were sent for it:

```text
  initialize
line
arc
  set(pen(3))
  set(speed(10))
circle
  set(speed(10))
square
```

There's a longer example, for an ANSI terminal. Run `stet run demo/main.stet` in the package's folder to see it.

## What you can rely on
These things are proved:
- After a plan's commands have run, each setting that the action uses has its wanted value.
- Nothing is sent if those settings are known to be right already.
- You're refused only if no plan exists, and a refusal changes nothing.
- A restore brings back what was wanted at its save.
- After a failed command or outside interference that you report, the affected settings are unknown.
- The plan is the cheapest, if the search for it finished and no command needs another setting to be set first. You only pay more to keep [a value that no command could set again](#values-that-cant-be-set-again).

These things are only tested:
- The promise of the cheapest plan also holds when commands do need other settings first.
- The search finishes on small targets, and keeps to its limits on time and memory on large ones.

The proofs are for devices whose settings and values are made of integers, and other types are only tested. They suppose that the target does what you declared. [The last section](#whats-proved-in-full) has the full lists, and says where the proofs stop.

That's enough to begin with. The rest of this page has the calls, the finer rules and the measurements.

## Calls
| Call | What it does |
|-|-|
| `Shadow.new(device)` | Starts with the defaults wanted, and nothing known. |
| `want(value)` | Changes what's wanted, and sends nothing. |
| `save()`, `restore()` | Remember and bring back all that's wanted. A restore with no save fails with `NothingSaved`. |
| `depth()` | Counts the saves that haven't been restored. |
| `scoped(body)` | Runs `body` and then undoes its wants, even if it fails. The body starts at depth 0, so it can't restore an outer save. |
| `prepare(used)` | Returns the plan for an action that uses these settings, and counts its commands as sent. |
| `send(used, deliver, retries: 0)` | Plans as `prepare` does, and passes each command to `deliver`. It stops if [a command fails](#when-a-command-fails) and has no retries left. |
| `failed(commands)` | Reports commands that [may not have worked](#when-a-command-fails). Pass the one that failed **and all that came after it.** |
| `forget(setting)`, `forget_all()` | Report outside interference. |
| `assume(value)` | Reports a value that you read back, or that your action left behind. |
| `record(command)` | Reports a command that you sent yourself. |
| `wanted(setting)`, `known(setting)` | Return the setting's wanted or known value, if it has one. |
| `is_ready(used)` | Says whether these settings are all known to have their wanted values. |
| `was_cut_short()` | Says whether the latest plan was *cut short*, which means that its search reached [the limit](#the-limit-on-the-search), so a cheaper one may exist. A refusal leaves this as it was. |

## The finer rules
### How a plan is chosen
A plan is made from the setters of the used settings' wanted values, the resets, and whatever [those need first](#commands-that-need-other-settings-first). So list any other command that may help among the `resets`. If two plans cost the same, the one with fewer resets wins, and then the shorter one. A plan may disturb settings that the action doesn't use, and those are set again when an action does use them.

A command has to do the same thing whenever it's sent, so **toggles and relative moves can't be declared.** Send those yourself, and report what they left with `assume` or `forget`.

### Refusals
When `prepare` or `send` can't make a plan, it fails with a *refusal*:
- `:no_wanted_value(setting)` means that a used setting has no default, and was never wanted.
- `:unreachable(settings)` means that no plan exists. It names the used settings that no plan could set, even if the others were right already.

A function that uses two shadows with different `Setting` types has to catch one's refusal.

### Commands that need other settings first
A chip's write goes to whichever bank is selected, and a plotter must lift its pen before changing it. A value that has to hold when a command is sent is one of its *needs*. Declare those with `needs`, which a `Device` may leave out:

```stet
import local/shadow { Device, Effect, Shadow }

type Setting = bank | register(Int)
type Value = bank(Int) | register(Int, Int)
data Chip {}

Chip is Device {
  Setting = Setting
  Value = Value
  Command = Value  // Each command sets one value.

  fn setting_of(self, value: Value) -> Setting {
    match value { :bank(_) => :bank; :register(number, _) => :register(number) }
  }

  fn defaults(self) -> List<Value> { List.filled_by(4, number => :register(number, 0)) }
  fn setters(self, value: Value) -> List<Value> { [value] }
  fn resets(self) -> List<Value> { [] }
  fn effects(self, command: Value) -> List<Effect<Setting, Value>> { [:sets(command)] }
  fn cost(self, _command: Value) -> u32 { 1 }

  // The even registers are in bank 0, and the odd ones in bank 1.
  fn needs(self, command: Value) -> List<Value> {
    if command is :register(number, _) { [:bank(number % 2)] } else { [] }
  }
}

fn main() {
  var chip = Shadow.new(Chip {})

  // bank(0), register(0, 0), register(2, 0), bank(1), register(1, 0), register(3, 0)
  chip.send(List.filled_by(4, number => :register(number)), command => Console.print("{command}"))
}
```

Each command comes when all its needs are known to hold, from before or through any earlier command. Of two needs for one setting, the later counts. The cheapest plan counts the cost of meeting them, so it groups the writes by bank where that pays. One that's cut short may not. Needs never change what's wanted: a used setting still ends with its wanted value, and an unused one stays as the plan left it.

**Needs go only one level deep.** Three terms say what that means:
- A setter is *direct* if it needs nothing, leaves its value set and touches no other setting.
- A command is *usable* if every value that it needs has a direct setter.
- The commands *on offer* are the action's usable setters, the usable resets, and the direct setters of what those need. Those direct setters count as setters in a tie.

**A plan only has commands that are on offer, even if another's needs happen to be met.** So if selecting a bank has needs or side effects of its own, the writes that need it are never planned. You can still send one yourself, and `record` it.

### When a command fails
If `deliver` fails and the command has no retries left, `send` stops. What that command touches becomes unknown, and nothing else does, since its needs held.

If you send the plan from `prepare` yourself and a command fails, call `failed` with that command **and all that came after it,** or with the whole plan. All that those touch becomes unknown.

`send` counts a command as run once `deliver` returns. So if you buffer commands and one is lost later, call `failed` yourself, with that command **and every command since, including those of later actions.**

A write to the wrong bank could change anything. So **everything becomes unknown** if a command may have run without its needs, which is in two cases:
- You `record` a command whose needs aren't all known to hold.
- You call `failed`, and once what those commands touch is forgotten, one of them has a need that isn't known to hold.

### Trying a failed command again
On a noisy line, tell `send` how many retries to allow:

```stet fragment
// Each command is tried up to three times.
plotter.send([:pen, :speed], command => serial.write(command), retries: 2)
```

A command whose delivery fails is tried again with no pause, whatever the failure was, and each command of the plan has that many retries of its own. **Canceling a task, or reaching its deadline, doesn't stop the retries.**

Once a command works, the plan goes on, and the shadow knows just what it would have if nothing had failed. If its last try fails, `send` stops and passes that last failure on. A refusal isn't retried, and retries don't affect the plan or `was_cut_short()`.

The number is a `Retries`, which is any Int from 0 up, and is 0 if you leave it out. A negative constant doesn't compile, and one that's worked out at run time panics before anything is sent. To check one from outside, use `Retries.of(number)`.

**A command that touches a setting that it needs is never retried,** such as a write that moves the address that it's sent to. That holds even if it leaves the setting as it was. Its failed try may have changed that setting, so a second could land anywhere. `send` stops at its first failure. If you call `send` again, the new plan meets the need first.

### Values that can't be set again
A known value is *irreplaceable* if it has no usable setter and no usable reset leaves it set, like a pen that you fitted by hand and reported with `assume`. It needn't be wanted just now, and meeting a need can lose it.

A plan *spares* if every setting that the action doesn't use, and that has such a value, is still known to have it afterwards. If any plan spares, you get the cheapest of those that do.

**Sparing is all or nothing.** If no plan keeps every irreplaceable value, you get the cheapest plan, which may lose them all, even those that another plan would have kept. Sparing never causes a refusal, and apart from it, a plan doesn't look ahead to later actions.

### Where to keep a shadow
A shadow can't be copied, because a stale copy would silently skip commands. So it can't be stored where state has to be copyable, and nor can a record that holds one.
- **In a full-screen terminal program,** it can't be in the state that you give term_ui's `run`, which copies that to undo a panic. Keep it in a local `var` and call `run_without_undo`, whose view can edit what it captures. A panic then ends the program.
- **In a web page,** it can't be in one of the page's vars. Keep what you want drawn there, and keep the shadow in a local `var` of the task that draws, such as a canvas's `on.mount` loop. Or make a new one for each drawing, which only costs sending each used setting once more.

## Speed
### The limit on the search
The search for a plan has a limit, which counts work and not time, so the same calls always give the same plans.

**With up to 200 settings and 1,000 commands on offer, an action or a refusal takes under a second and 100 MB,** however the commands overlap and whatever they need. That's for native builds, and JavaScript can take more. It leaves out the time in your `Device`'s functions and in delivering and retrying, and a command counts once for each time that it's listed. The slowest that's been measured natively took 0.25 s. A larger target gets a limit in proportion to its size, and its time grows with the square of that size at worst.

Two kinds of target are never cut short:
- A *small* one has up to 6 settings and 30 commands on offer.
- A *banked* one has up to 200 settings. Each value has one setter, which touches nothing else and needs at most one value. The setters of needed settings are direct. There's at most one reset, which needs nothing and sets every setting.

### A plan that's cut short
If the search reaches its limit, the plan is chosen greedily, so a cheaper one may exist. The limit never causes a refusal, and these still hold:
- The plan works, is made of the commands on offer, and spares if any plan does.
- It never sends a direct setter for a value that's known to hold at that point.
- If each wanted value has a direct setter, it costs no more than the cheapest of those alone, or after any one reset that needs nothing and that sparing allows.

**A plan that's cut short selects no bank twice,** in whatever order you list the settings, if some plan has each bank's writes in one run and the target is like this:
- It has up to 200 settings, and no resets.
- Each value has one setter, which needs at most a bank, and whose only side effects are clobbers.
- The bank's selects are direct, nothing else touches the bank, and the action doesn't use it.

No other grouping is promised. Elsewhere, such a plan may set a need again for every write.

### Measured times
An action with nothing to send takes about 15 ns for each setting that it uses. On an ordinary target, one that needs a plan takes 2 to 25 µs with 10 settings, and under 0.4 ms with 100. With needs, a plan for 192 registers in 8 banks takes about 0.2 ms. bench/main.stet measures the actions.

An action's time doesn't grow with the settings that it doesn't use, unless a command on offer touches or needs them. A save copies the wanted values.

A *preset* is a command that sets several settings at once. Presets that all set the same settings are quick to choose among: 2,000 of them for 9 settings take about 2 ms. A command is weighed once for each value that it's a setter of, so list one that sets hundreds of values among the `resets` instead.

### Measured sizes at which a search is cut short
**A target with needs that's neither small nor banked can be cut short at about ten registers.** These kinds have been measured, for an action that uses every register when nothing is known. Others may be cut short sooner. A command costs 1 unless the table says otherwise.

| The write to register i | Shape in tests/cut_short.tests | Searched in full | Cut short |
|-|-|-|-|
| Costs 2 and needs bank i % 4, or costs 3 and needs nothing | `bank_or_poke` | 9 registers | 10 |
| Needs page i / 3 and bank i % 3 | `page_and_bank` | 10 registers | 11 |
| Needs address i and leaves address i + 1. Setting the address costs 3 | `address` | 12 registers | 13 |

Such a plan may still be the cheapest, as the first kind's is with 10 registers, and the second's costs 26 in place of 25 with 12. But **the order in which you list the settings can make it cost four times the least,** or more if needs are dearer to set. On the third kind, 196 registers cost 199 if they're listed upward, and 784 if downward. So if you know a good order to set them in, list them in that order.

Without needs, a search can be cut short when many commands each touch several of an action's settings and partly overlap, even if nothing is clobbered. These kinds have been measured, for an action that uses every setting. One that's cut short takes 30 to 50 ms at these sizes.

| Target | Shape in bench/ | Searched in full | Can be cut short |
|-|-|-|-|
| Each setter clobbers the next setting, in one long chain | `chain` | 1,000 settings, in 30 ms | 2,000 |
| The same, but each setting also has a dearer setter that clobbers nothing | `ladder` | 20 settings, in 12 ms | 100 |
| Rival setters clobber each other in cycles | `knot` | 10 settings, in 0.6 ms | 20 |
| On/off settings, and presets that each set a random quarter of them | `presets`, `more_presets` | 20 settings and 8 presets, in 5 ms | 40 settings and 16 presets |
| A square of settings, with a reset for each row and each column | `grid` | 5 by 5, in 15 ms | 6 by 6 |

## What's proved, in full
Where a plan is compared with others here, those are all the sequences of the commands on offer that meet their needs and make the action's settings right. You only ever get one of those.

### Plans
- **The plan works,** even if it was cut short. After the commands that `prepare` returns, each setting that the action uses has its wanted value.
- **Each command's needs are known to hold** at its point in the plan. If the shadow was right about the target, they really do.
- **It [spares](#values-that-cant-be-set-again) if any plan does.** It's then only compared with other plans that spare.
- **It's the cheapest, if nothing on offer has needs and it wasn't cut short.** Ties go to fewer resets, and then to the shorter plan. **Where there are needs, that's only tested.**
- It never costs more than a plan of direct setters, alone or after one reset that needs nothing. That holds even with needs, or if it was cut short.
- If the settings that an action uses are known to be right, nothing is sent, even after one was changed and restored.
- Where there are needs, a plan never has a direct setter for a value that's known to hold at that point.
- **A refusal means that no plan exists,** however hard the search. It changes nothing and delivers nothing. It's `:no_wanted_value` just when a used setting has none, and it never names a setting that's unused or known to be right.
- **`prepare` and `send` end, and don't panic,** unless the search runs out of stack or memory, or a plan of over two billion commands overflows its cost. Nothing is proved about how long they take.

### Delivery
- `send` delivers such a plan in order, and stops when a command's last try fails. Whatever that command touches is then unknown, and the unsent ones change nothing.
- **No command is retried more often than you allow,** nor once it has worked. `send` only gives up on one after all of its retries, or after its first try if it touches a setting that it needs. Part of this is only tested: see "Tries" below.
- **If `send` succeeds, each used setting has its wanted value, however many tries that took,** even if the failed ones left junk in whatever their commands touch. The shadow then knows just what it would have if nothing had failed. If it was right before, no try reaches the target without its needs.
- Retries don't affect the plan, or whether it's cut short.

### What's wanted and known
- At first nothing is known and the defaults are wanted. The later of two defaults counts.
- A restore brings back what was wanted at its save, however many saves nest inside it, and so does the end of `scoped`. `want`, `save` and `restore` don't change what's known.
- **A shadow that's right about the target stays right** once a plan has run, and after a `send` that retries or fails. It also does if a plan from `prepare` breaks off, and you pass the failed command and all that came after it to `failed`.
- **Nothing is known after you report a command that may have lacked a need** to `record` or `failed`. If the shadow was right before, that catches every recorded command that really lacked one, and every one that did in the rest of a broken plan.
- Otherwise `forget`, `forget_all` and `failed` make just the affected settings unknown, and `assume` and `record` change just what they report.

### Where the proofs stop
- **Types.** Every line above is proved for the device in proved.stet, which stands for any declaration whose settings and values are made of integers. None is proved here for your own types, though the search in planner.stet and greedy.stet doesn't depend on them. To prove one for your device, claim it on a function of yours, such as `claim if succeeds { plotter.is_ready([:pen, :speed]) }` on the first example's `draw`. `stet prove` then proves the package's claims for your types too.
- **Floats, Maps and Sets.** You can't prove those claims if your `Value` holds a float, a Map or a Set. The proofs about plans suppose that equal values are identical, so they fail for those. You can still release such a program, if no claim of yours relies on `prepare` or `send`.
- **Closures.** `send` and `scoped` are proved for the closures in proved.stet. Those deliver commands or make the shadow's other calls, and may fail partway. They don't panic, and their scopes nest two deep at most. Inside a scope, the shadow is only proved to stay right with no retries.
- **Tries.** The proofs count the tries that `send` makes through one helper. That your closure is called just once for each of those, and at no other time, is only tested.
- **Late reports.** The shadow is only proved to stay right if you call `failed` straight after the `prepare` whose plan broke off. If you buffer commands and learn of a loss later, pass the lost one **and every command since, including those of later actions.** After a lost bank select, any of them may have gone to the wrong bank.
- **Your side.** The proofs suppose that your `Device`'s functions return, even for a command that it never offers, that the target does what they declare, and that you report each failure and interference.

### Checked on every call
With any types, `prepare` and `send` play the plan's declared effects. They would panic sooner than give you a command without its needs, or return with a used setting wrong.

Where there are needs, a proved plan comes first, and sequencer.stet searches for a cheaper order. That search is only proved to end without a panic, so its order is checked. If it didn't work or cost more, you'd get the first plan, marked as cut short.

### Only tested
- That a plan with needs is the cheapest, and that one without needs has no direct setter for a value that holds.
- The limits on time and memory, in native builds, and that other settings don't slow an action down.
- That a plan that's cut short selects no bank twice, on the targets given [above](#a-plan-thats-cut-short).
- Which searches finish within the limit, small and banked targets included. It's only proved that an action whose settings are known to be right isn't cut short.
- Which of the wrong or unknown settings `:unreachable` names, and the failures' messages.
- That the shadow stays right after a late report of a lost command and all those since.
- That the failure that `send` passes on is the last try's.
- That `scoped` runs its body at depth 0, and works more than two deep.
- Settings and values of other types, such as text, floats and NaN.

These are the main tests:
- tests/model.tests makes every call in random orders on random targets, with and without needs, that fail, are retried and are interfered with. It compares each plan and refusal with a full search, as sequencer.tests does for orders on up to 6 settings.
- tests/banks.tests checks the cost on banked targets with 200 settings, and tests/runs.tests draws chips that can be written one bank at a time.
- test/hard_targets.sh draws targets with 200 settings and 1,000 commands, with and without needs, and holds each action to a second and 100 MB.
- test/small_actions.sh compares actions among 16 known settings and among 65,536.
- test/importers.sh releases programs that import the package, with several kinds of types.

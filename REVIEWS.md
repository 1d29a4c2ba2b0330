# Reviews

## 2027-01-08, of 3afd0a8
All of this was tried from a program that imports the package by `stet add`.

- 468,000 actions on random targets with up to 9 settings, with needs, ties, free commands and values to spare, against a separate full search. Every plan and refusal was right, and none was cut short.
- 100,000 targets with 6 settings and 30 commands: none was cut short. 6,000 with up to 200 settings and 1,000 commands: the slowest took about 0.25 s, and none passed 100 MB.
- Chips of ordinary kinds with known best plans (banks, pages, a write latch, an address that counts up), from 6 to 2,000 registers, with the settings in several orders. A banked one with 65,536 registers took 12 s.
- Retries in a canceled task, one shadow delivering through another, buffered commands, README's examples, and builds for JavaScript and Wasm.

### Bugs
**1. A program that imports the package can't be released.**
- Input: `stet new app tool`, add the package as README.md says, make README's first example src/main.stet in place of the starter's sources, and run `stet release`.
- Right answer: a release. SPEC.md asks for a package that other programs import, and this example has no claims of its own.
- What it did: exit 1, with `release: FAILED: the claim at deps/local.shadow/greedy.stet:7 isn't proved`. It says that the search got stuck at slices.stet:1015, and that this may be a gap in Stet.
- README's chip example and a copy of demo/ fail in the same way. So does README's way to prove a rule for your own device: add `claim if succeeds { plotter.is_ready([:pen, :speed]) }` to the first example's `draw`, and run `stet prove`.
- `stet run`, `stet build` and `stet prove deps` pass in such a program. So do `stet prove`, `stet release` and `stet release demo/main.stet` inside this project.

**2. A plan that's cut short can select the bank again for every write.**
- Input: README's chip with 192 registers, the even ones in bank 0 and the odd ones in bank 1, and one more setting, `status`, with a direct setter. Every write clobbers `status`, and the write to register 1 also clobbers register 0. Each command costs 1. On a new shadow, prepare registers 0 to 191 and `status`.
- Right answer: writes grouped by bank, since README.md says of a target with needs that's cut short, "The writes are then still grouped by what they need". Bank 1, the odd registers, bank 0, the even ones and then `status` is 195 commands.
- What it did: 385 commands, with 192 selects: `bank(1), register(1, 0), bank(0), register(2, 0), bank(1), register(3, 0), …`. The plan works, and `was_cut_short()` is true.
- With 32 registers it's 65 commands in place of 35. With 16, or if register 1 leaves register 0 alone, there are 2 selects.

**3. Targets with needs are cut short well before README's "a few dozen settings".**
- Input: README's own case, where each write needs a page and a bank. There are 12 registers, and register i needs page i / 3 and bank i % 3. Writes and selects cost 1, and touch nothing else. On a new shadow, prepare all 12.
- Right answer: a full search at this size, which gives cost 25 (two selects for the first write, and one for each of the others).
- What it did: it was cut short, at cost 26.
- Ten registers are enough if register i has a write of cost 2 that needs bank i % 4, and one of cost 3 that needs nothing. That plan was the cheapest, but was reported as cut short.

### Gaps for the owner to decide
- **Reporting only the buffered command that was lost leaves the shadow wrong.** README's row for `send` says to pass "any that are lost later" to `failed`, but its row for `failed` asks for all that came after too. On the ticket's chip with everything 0, want C 5, and buffer "select 1", "write C 5". If the select is lost, the write goes to bank 0. After `failed` of just the select, A is still known to be 0 and C to be 5, and the next action sends nothing.
- **A command that touches a setting that it needs gets no retries** (the open question in NOTES.md), though the ticket makes no exception. That includes one that only leaves its need as it was, such as a pen change that needs the pen up and leaves it up. With `retries: 5`, its first failure ended the action.
- **Canceling a task doesn't stop the retries.** Under a 50 ms limit, with `retries: 20_000_000` and a closure that waits and then fails, all 20,000,001 tries were made, in 1.1 s. So a huge number, meant as "until the time is up", wouldn't return.
- **A plan that's cut short can cost four times the best, depending on the order of `used`.** Let write i cost 1, need address i and leave address i + 1, and let setting the address cost 3. Then 196 registers cost 199 if they're listed in order, and 784 if they're reversed. With 16, it's 19 and 64.
- **Sparing is all or nothing.** With two irreplaceable values, of which every plan loses the first, a reset of cost 1 that loses both was chosen over a setter of cost 2 that keeps the second. Nothing warns of it.
- **The limit of a second has no margin in JavaScript,** though README.md tells how to use a shadow in a web page. Two targets with 200 settings and 1,000 commands that take 0.15 and 0.24 s natively took 0.7 to 1.2 s under node.

## 2027-01-08, a second review, of 1ce24a2
The code is the same as above, so that review's bugs stand. Its bug 1 also stops the release of a web page. This one looked elsewhere, again from a program that imports the package, and found no wrong plan and no wrongly trusted value.

- One run through the calls with 41 choices of type for settings, values and commands, such as optionals, bytes, maps and records that hold a function. All gave the same answers.
- 118,000 losses among buffered commands, reported late as README's "Late reports" says, against a simulated target. The shadow stayed right.
- 540,000 targets with 6 settings and 30 commands, evolved to be slow, some with commands listed under several values. None was cut short, and the slowest took 11 ms.
- README's table of shapes that are searched in full, with the settings reversed and shuffled, and with random wants and knowns. None was cut short.
- 38 targets built to make the search deep or slow, with up to 1,000 settings. Native, JavaScript and Wasm builds gave the same plans, and none ran out of stack. Within README's limits the slowest took 0.26 s natively, and 1.8 s in JavaScript, which is the last gap above.
- Scopes 500 deep that fail, negative and huge retries, a closure that returns its error in place of failing (which doesn't compile), and a shadow in a web page's `on.mount` task. README's advice for term_ui was only compiled.

### Bugs
**4. An action with a need is slowed by every known setting, even those that it doesn't use or touch.** So setting up a large target one action at a time takes minutes.
- Input: settings named by text, and no resets. Each value has one setter, which costs 1, touches nothing else and needs `mode` to be `config`. The setter of `mode` is direct. For each n below 65,536, want a value for `channel/{n}/label`, and prepare just that setting. Build it with `stet build`.
- Right answer: 65,537 commands in about a second at most. Each action has one setting and two commands on offer, and README.md gives 2 to 25 µs for an ordinary plan with 10 settings. Without the need, the same loop takes 0.09 s.
- What it did: the right number of commands, in 205 s. With 16,000 settings it took 8 s, and with 4,000, 0.2 s.
- README's own chip does it too. With 65,536 registers, `prepare([:register(n)])` for each in turn took 10 s, and 0.04 s without `needs`. Changing just register 0 and preparing it takes 1.5 µs if 16 registers are known, and 300 µs if 65,536 are.
- No single action broke the limit of a second, and it hardly shows below a few thousand settings.

### Gaps for the owner to decide
- **One function can't pass on the refusals of two shadows whose `Setting` types differ.** Calling `prepare` on both, or one's `send` inside the other's closure, is the compile error `type-shape` until one refusal is caught. The error says what to do, but README.md doesn't mention it.

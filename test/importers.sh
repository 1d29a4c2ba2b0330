#!/bin/sh
# A project that adds this package checks it afresh, for its own types. Nothing inside this project
# shows whether that passes, so this makes one.
set -e
package=$PWD
scratch=$(mktemp -d)
trap 'rm -rf "$scratch"' EXIT
cd "$scratch"
stet new app tool empty
cd app
stet add "$package" local/shadow

# Prints README's first or second example.
example() {
  awk -v wanted="$1" '/^```/ { is_in = $0 == "```stet" && ++count == wanted; next } is_in' \
    "$package/README.md"
}

# Prints a program that makes every call, given a type of settings, one of those, a type of levels
# and one of those.
every_call() {
  cat <<END
import local/shadow { Device, Effect, Shadow }

data Value { setting: $1, level: $3 }
data Command { effects: List<Effect<$1, Value>>, cost: u32 = 1, needs: List<Value> = [] }
data Rig { defaults: List<Value>, setters: List<Command>, resets: List<Command> = [] }

Rig is Device {
  Setting = $1
  Value = Value
  Command = Command

  fn setting_of(self, value: Value) -> $1 { value.setting }
  fn defaults(self) -> List<Value> { @defaults }
  fn resets(self) -> List<Command> { @resets }
  fn effects(self, command: Command) -> List<Effect<$1, Value>> { command.effects }
  fn cost(self, command: Command) -> u32 { command.cost }
  fn needs(self, command: Command) -> List<Value> { command.needs }

  fn setters(self, value: Value) -> List<Command> {
    @setters.filter(setter => setter.effects.any(effect => effect is :sets(set) and set == value))
  }
}

fn act(edit mirror: Shadow<Rig>, used: [$1]) {
  // claim if succeeds { mirror.is_ready(used) }

  mirror.failed(mirror.prepare(used))
  mirror.send(used, _ => Console.print("sent"), retries: 1)
}

fn main() {
  value = Value { setting: $2, level: $4 }
  setter = Command { effects: [:sets(value)] }
  var mirror = Shadow.new(Rig { defaults: [value], setters: [setter] })
  mirror.save()
  mirror.want(value)
  mirror.restore()
  mirror.assume(value)
  mirror.forget(value.setting)
  mirror.record(setter)
  mirror.forget_all()
  mirror.scoped((edit inner) => act(edit inner, [value.setting]))
  is_right = mirror.known(value.setting) == mirror.wanted(value.setting)
  Console.print("{is_right} {mirror.was_cut_short()} {mirror.depth()}")
}
END
}

# Releases the program, and expects it to print these lines.
release_prints() {
  stet release
  out/main > "$scratch/printed"
  printf '%s\n' "$@" | diff - "$scratch/printed"
}

# README's first example runs as shown.
example 1 > src/main.stet
stet run > "$scratch/printed"
awk '/^```/ { is_in = $0 == "```text"; next } is_in' "$package/README.md" | diff - "$scratch/printed"

rm -rf src/* test
example 1 > src/main.stet
release_prints '  initialize' line arc '  set(pen(3))' '  set(speed(10))' circle \
  '  set(speed(10))' square

example 2 > src/main.stet
release_prints 'bank(0)' 'register(0, 0)' 'register(2, 0)' \
  'bank(1)' 'register(1, 0)' 'register(3, 0)'

example 1 | awk '1; /^fn draw/ { print "  claim if succeeds { plotter.is_ready([:pen, :speed]) }\n" }' \
  > src/main.stet
grep -q claim src/main.stet
stet prove

# Retries that turn out to be negative panic before anything is delivered.
example 1 | sed 's|\(plotter.send(.*\))$|\1, retries: Env.args()[0].to_int() else 0)|' > src/main.stet
stet build
tmp/main 1 | grep initialize
code=0
tmp/main -1 > "$scratch/printed" 2> "$scratch/logged" || code=$?
test "$code" = 101
grep "doesn't meet its type's .where. clause" "$scratch/logged"
test ! -s "$scratch/printed"

# The package's claims don't hold of values that can be equal and yet differ, so a release mustn't
# depend on them.
every_call Text '"gain"' F64 0.5 > src/main.stet
release_prints sent 'true false 0'

every_call '(Int, Int)' '(1, 2)' 'Set<Int>' 'Set.of([3])' > src/main.stet
release_prints sent 'true false 0'

every_call Text '"label"' 'List<u8>?' none | sed 's|// claim|claim|' > src/main.stet
release_prints sent 'true false 0'

for file in "$package"/demo/*; do
  sed 's|^import shadow|import local/shadow|' "$file" > "src/${file##*/}"
done
stet release

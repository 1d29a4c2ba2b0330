// What's trusted after commands are reported to `failed`.
import shadow { Shadow }
import ./fixtures/chip {
  Chip, Command, a, all_five, c, d, even_and_odd, unknown, wanting_5_in, zeroed,
}
import ./fixtures/plotter { drawing, reset_plotter }

test "a failed command leaves neither its old nor its new values trusted" {
  var plotter = reset_plotter()
  plotter.want(:pen(2))
  commands = plotter.prepare([:pen])
  plotter.failed(commands)
  expect plotter.known(:pen) is none and plotter.known(:speed) is none
  expect plotter.known(:dashed) == :dashed(false)
}

test "a failure that's reported after later actions still counts" {
  var plotter = reset_plotter()
  plotter.want(:speed(20))
  buffered = plotter.prepare(drawing)
  expect plotter.prepare(drawing).is_empty()
  plotter.failed(buffered)
  expect plotter.prepare(drawing) == [:set_speed(20)]
}

test "nothing is known once a whole plan is reported as failed" {
  var mirror = wanting_5_in([c])
  commands = mirror.prepare([:register(c)])
  mirror.failed(commands)
  expect unknown(mirror) == all_five
}

test "a plan's write loses only its register if it's reported as failed without its select" {
  var mirror = wanting_5_in([c])
  _ = mirror.prepare([:register(c)])
  mirror.failed([:write(c, 5)])
  expect unknown(mirror) == [:register(c)]
}

test "a failed write only loses its register, unless its bank is in doubt" {
  var mirror = zeroed()
  mirror.failed([:write(a, 5)])
  expect unknown(mirror) == [:register(a)]
  mirror.failed([:write(a, 5), :select(0)])
  expect unknown(mirror) == all_five
}

test "a failed command that touches what it needs leaves nothing known" {
  var mirror = zeroed(Chip { d_needs: [:register(d, 0)] })
  mirror.failed([:write(d, 5)])
  expect unknown(mirror) == all_five
}

test "nothing is trusted once a lost select is reported with the write after it" {
  chip = even_and_odd(4)
  var mirror = Shadow.new(chip), buffer = List<Command>()
  mirror.assume(:bank(0))
  for value in chip.defaults() { mirror.assume(value) }
  mirror.want(:register(1, 5))
  mirror.send([:register(1)], command => buffer.push(command))
  expect buffer == [:select(1), :write(1, 5)]

  mirror.failed(buffer)
  expect mirror.known(:bank) is none
  for number in 0..4 { expect mirror.known(:register(number)) is none }
  expect mirror.prepare([:register(0), :register(1)])
    == [:select(0), :write(0, 0), :select(1), :write(1, 5)]
}

const readme: [u8] = embed "../README.md"
const source: [u8] = embed "../shadow.stet"

test "all advice on buffering is to report the lost command and every command since" {
  text = each(readme, source).utf8_lossy().replace("\n// ", " ")
  advice = text.lines().filter(passage => passage.contains("buffer"))
  expect not advice.is_empty()
  for passage in advice {
    expect passage.contains("and every command since, including those of later actions")
  }
}

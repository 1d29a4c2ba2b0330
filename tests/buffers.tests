// Commands that are delivered into a buffer, and lost later.
import shadow { Shadow }
import ./fixtures/chip { Command, even_and_odd }

const readme: [u8] = embed "../README.md"
const source: [u8] = embed "../shadow.stet"

test "all advice on buffering is to report the lost command and every command since" {
  text = each(readme, source).utf8_lossy().replace("\n// ", " ")
  advice = text.lines().filter(passage => passage.contains("buffer"))
  expect not advice.is_empty()
  for passage in advice {
    expect passage.contains("and every command since, including those of later actions")
  }
}

test "nothing is trusted once a lost select is reported with the write after it" {
  chip = even_and_odd(4)
  var mirror = Shadow.new(chip), buffer = List<Command>()
  mirror.assume(:bank(0))
  for value in chip.defaults() { mirror.assume(value) }
  mirror.want(:register(1, 5))
  mirror.send([:register(1)], command => buffer.push(command))
  expect buffer == [:select(1), :write(1, 5)]

  mirror.failed(buffer)
  expect mirror.known(:bank) is none
  for number in 0..4 { expect mirror.known(:register(number)) is none }
  expect mirror.prepare([:register(0), :register(1)])
    == [:select(0), :write(0, 0), :select(1), :write(1, 5)]
}

// Prints styled text, and beside each line the commands that it took.
import shadow { Shadow }
import ./terminal { Setting, Style, Terminal }

type Screen { styles: Shadow<Terminal>, line: Text = "", sent: List<Text> = [] }

// Writing is the action. Blank text shows no weight, so it uses fewer settings.
fn Screen.write(edit self, text: Str) {
  used: List<Setting> = if text.is_blank() { [:underline, :color] } else { Setting.all.list() }
  for command in @styles.prepare(used) {
    @line.add(command.escape())
    @sent.push("{command}")
  }

  @line.add(text)
}

fn Screen.write_in(edit self, styles: [Style], text: Str) {
  @styles.save()
  for style in styles { @styles.want(style) }
  @write(text)
  @styles.restore()
}

// The note is written in the default style, so it also leaves the terminal as it should be.
fn Screen.end_line(edit self, note: Str) {
  @write(" - {note}: ")
  Console.print(@line + if @sent.is_empty() { "nothing" } else { @sent.join(", ") })
  @line.clear()
  @sent.clear()
}

fn main() {
  var screen = Screen { styles: Shadow.new(Terminal {}) }
  screen.write("Building")
  screen.end_line("nothing is known at first")

  for word in ["one ", "two ", "three"] { screen.write_in([:color(:green)], word) }
  screen.end_line("three words ask for green")

  screen.write_in([:bold(true), :dim(true)], "slow ")
  screen.write_in([:dim(true), :color(:yellow)], "and ")
  screen.write_in([:color(:yellow)], "steady")
  screen.end_line("bold can't go off without dim")

  screen.write_in([:color(:default)], "Done")
  screen.end_line("it's already plain")

  screen.styles.forget_all()
  screen.write("Done")
  screen.end_line("another program has used the terminal")
}

import system { FakeLog, FakeStdout }

test "the demo sends only the escapes that it needs" {
  var stdout = FakeStdout.new()
  code = with Console = edit stdout, Log = FakeLog.new() { main() }
  expect code == 0
  expect stdout.out.utf8_lossy().replace("\u{1b}", "^").lines().map(line => line.cut_text(" - ").0)
    == [
      "^[0mBuilding",
      "^[32mone two three^[0m",
      "^[1m^[2mslow ^[0m^[33m^[2mand ^[22msteady^[0m",
      "Done",
      "^[0mDone",
    ]
}

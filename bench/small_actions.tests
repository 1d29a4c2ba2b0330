test "a mode that nothing sets is spared among 65,536 known labels" {
  var desk = Shadow.new(Desk { can_force: true })
  for channel in 0..many { desk.assume(label(channel)) }
  desk.assume(manual)
  entry = label(many)
  desk.want(entry)
  expect desk.prepare([entry.name]) == [:force(entry)]
  expect desk.known("mode") == manual
}

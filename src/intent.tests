test "commands are understood however they're dressed" {
  expect command_of(each("splash", " SPLASH! ")) == :act(:splash, [])
  expect command_of("I splash Wren") == :act(:splash, ["wren"])
  expect command_of(each("", "  ", "...", "you pick")) == :wait
  expect command_of(each("?", "what?")) == :forget(none)
  expect command_of(each("123", "🛁", "!")) == :look
}

test "commands are understood however they're dressed" {
  expect parse(each("splash", " SPLASH! ")) == :act(:splash, [])
  expect parse("I splash Wren") == :act(:splash, ["wren"])
  expect parse(each("", "  ", "...", "you pick")) == :wait
  expect parse(each("?", "I forget", "I don’t know", "what?")) == :forget([])
  expect parse("sorry, no idea") == :forget(["sorry"])
  expect parse("Glug? I'm not sure. Is it?") == :forget(["glug", "is", "it"])
  expect parse("I remember glug!") == :recall(splitting.spaced_out(["glug"]))
  expect parse(each("123", "🛁", "!")) == :look
  expect parse("ask glug") == :ask(["glug"])
  expect parse("What's glug?") == :ask(["glug"])
  expect parse("look at the spider") == :point(["at", "the", "spider"])
}

test "a sentence that only begins with a command is speech" {
  expect parse("quit it") == :say(splitting.spaced_out(["quit", "it"]))
  expect parse("Glug-glug?") == :say(splitting.split("Glug-glug?"))
}

test "whatever may be a private word can be said" (line: Text) {
  for token in splitting.tokens(line) {
    if not vocabulary.is_english(token) {
      expect parse(token) == :say(splitting.spaced_out([token]))
    }
  }
}

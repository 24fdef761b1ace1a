import ./page

// Types a line, and returns what's shown for it, with each paragraph on one line.
fn Game.type_line(edit self, line: Str) -> Text {
  shown = @stage.transcript.size
  @respond(intent.parse(line))
  page.render(@stage.transcript[shown..], 10_000).join("\n")
}

test "a word is born in the mood that the player made" {
  var game = Game(1)
  expect game.type_line("splash").contains("The mood is giddy. Make up a word for the soap.")
  expect game.type_line("Blib!").contains("\"blib\" means the soap. It was born giddy.")
}

test "English is no name, and Wren has one ready" {
  var game = Game(1)
  expect game.type_line("soap").contains("a noise of your own")
  expect game.stage.lexicon.words().is_empty()
  expect game.type_line("").contains("means the soap")
}

test "Wren's own words steer round the player's, and round English" {
  var game = Game(1)
  _ = game.type_line("glug")
  expect game.unused("glug") == "glugo" and game.unused("duck") == "ducko"
}

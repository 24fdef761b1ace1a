// Free play.

test "Wren chats back without repeating herself, until the towel is asked for" {
  var game = at_first_play()
  expect game.type_line("glug") != game.type_line("glug")
  expect game.type_line("blib glug").contains("Not the blib down the glug!")
  expect game.type_line("towel").contains("woof (tender): the towel")
  expect game.type_line("woof?").contains("you are back there")
  expect game.type_line("woof").contains("Four years old")
}

test "a word by itself brings its mood back" {
  var game = at_first_play()
  expect game.stage.mood == :tender
  _ = game.type_line("blib")
  expect game.stage.mood == :cheeky
}

test "a word by itself brings back even an upset mood, but a near miss brings back none" {
  var game = played(["tease", "tease", "blib", "comfort", "zing", "blib", "glug", "blib", "woof"])
  _ = game.type_line("blub")
  expect game.stage.mood == :calm
  _ = game.type_line("blib")
  expect game.stage.mood == :cross
}

test "the player can point at something, and name it from old words" {
  var game = at_first_play()
  expect game.type_line(each("point at the spider", "spider"))
    .contains("Make up a word for the spider.")
  expect game.type_line("zing").contains("That one is the pink sign already.")
  expect game.type_line("zing glug").contains("\"zingglug\" (zing + glug) means the spider")
  expect game.waiting is :play and not game.type_line("look").contains("spider")
}

test "from the age of eight, Wren has no English even in free play" {
  for game in prompts(now => now.waiting is :play and now.stage.age >= 8) {
    var chatting = copy game
    for word in game.stage.lexicon.words().filter(word => game.form(word) != "woof") {
      for _ in 0..3 { _ = chatting.type_line(game.form(word)) }
    }

    for line in chatting.stage.transcript[game.stage.transcript.size..] {
      if line is :speech(:wren, text) {
        expect splitting.tokens(text).all(token => game.stage.lexicon.find(token) is not none)
      }
    }
  }
}

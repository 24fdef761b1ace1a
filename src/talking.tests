// Conversations.

// Wren is asking the player to come home.
fn at_last_talk() -> Game {
  var game = at_the_rummage()
  game.respond(:wait)
  game
}

// ---- Replies ----

test "Wren answers what was meant, in either language" {
  var game = at_first_talk()
  expect game.type_line(each("zing", "Dad zing!", "he's coming back")).contains("the timetable")
}

test "a no in front turns an answer round" {
  var game = at_first_talk()
  expect game.type_line("blib zing").contains("the one who needs telling")
}

test "an answer that can't be made out gets the words, and never holds things up" {
  var game = at_first_talk()
  expect game.type_line("wibble").contains("zing (tender): the pink sign; coming back")
  expect game.type_line("wibble").contains("she answers it herself")
}

test "a word with a question mark is an answer, unless she has just used it" {
  var game = at_first_talk()
  game.expect_alike("{game.said_for(:no)}?", game.said_for(:no))
}

// ---- Contractions ----

test "\"I can't come\" is a no" {
  var game = at_last_talk()
  game.expect_alike("I can't come", "no")
  expect game.type_line("I can't come").contains("Then I'll ring tomorrow")
}

test "\"he isn't coming back\" is no promise that he will" {
  at_first_talk().expect_alike(each("he isn't coming back", "he won't come back"), "no")
}

test "\"can't\" is no refusal before anything else" {
  game = at_last_talk()
  game.expect_alike("I can't wait", "")
  game.expect_alike("I can't wait to come", "come")
  game.expect_alike("I can't remember", "I forget")
}

test "in every conversation, each contraction is \"not\" before just the English that she answers" {
  contractions = ["can't", "cannot", "won't", "isn't", "aren't", "don't", "doesn't"]
  for game in prompts(now => now.waiting is :talk(_), seed: each(0..3)) {
    :talk(talk) = game.waiting else panic("it's a conversation")
    for (topic, _) in talk.replies {
      for english in topic.english.words() {
        for word in contractions { game.expect_alike("we {word} {english}", "we not {english}") }
      }

      game.expect_alike("we can't wait to {topic.name}", "we wait to {topic.name}")
      game.expect_alike("we can't {game.said_for(topic)}", "we {game.said_for(topic)}")
    }

    game.expect_alike("it isn't the mirror", "it is the mirror")
    game.expect_alike("it isn't raining", "it is raining")
  }
}

test "a private word that looks like a contraction is still that word" {
  var game = after_the_opening(towel: "cannot").when_she_rings()
  expect game.type_line("cannot, no").contains("since the power cut")
}

test "a contraction is \"not\" even as a piece of one of our words" {
  var game = after_the_opening(towel: "nothome").when_asked_for_others()
  game.respond(:wait)
  game.expect_alike("it isn't home", "nothome")
}

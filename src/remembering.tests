// Asking about words, being asked for them, and forgetting them.

// ---- Asking ----

test "asking about a word, in either language, brings back its moment" {
  var game = at_first_quiz()
  shown = game.type_line(each("ask blib", "what does blib mean?", "what's our word for soap"))
  expect shown.contains("You are 3, and the mood is cheeky, because you teased her.")
  expect shown.contains("Wren squeezes the soap") and shown.contains("You say \"blib\".")
  expect game.waiting is :quiz(_)
}

test "a meaning can be asked about in the words that the list gives for it" {
  var game = at_the_call()
  expect game.type_line("ask don't go").contains("means 'don't go'")
  expect game.type_line("ask you-and-me").contains("to 'you-and-me'")
}

test "wherever we are, asking by a meaning as it's shown is asking for its word" {
  for game in every_prompt() {
    for meant in Meaning.all {
      word = game.stage.lexicon.word_for(meant) else continue
      for question in ["ask {meant.gloss}", "What's our word for {meant.quoted()}?"] {
        game.expect_alike(question, "ask {game.form(word)}")
      }
    }
  }
}

test "wherever we are, asking about something that I could point at holds my place" {
  for game in every_prompt() {
    for naming in game.nameless() { game.expect_alike("ask {naming.meaning.gloss}", "ask xyzzy") }
  }
}

test "asking about something that we never named isn't my answer to her" {
  var game = at_the_call()
  expect game.type_line("ask spider").contains("No moment comes back")
}

test "a mood that the story made isn't put down to what I did earlier" {
  var game = played(["splash"] + first_words[..] + ["blib", "woof", "woof", "zing", "quack"])
  expect game.type_line("ask quack").contains("You are 4, and the mood is cheeky. ")
}

test "asking goes through a word's changes in order, in the mood that it was born in" {
  var game = played(["tease", "blib", "comfort", "zing", "bwib"])
  shown = game.type_line("ask blib")
  expect shown.contains("Wren says \"bwib\" as if it were rude, and you are back there.")
  (_, some(later)) = shown.cut_text("\"blib\" means the soap.") else panic("no birth")
  expect later.contains("Her mouth is not quite big enough yet. You say it her way")
  expect later.contains("\"blib\" has turned into \"bwib\".")
}

test "`words` lists each word with its mood" {
  var game = at_first_quiz()
  expect game.type_line("words").contains("blib (cheeky): the soap\n    zing (tender): the pink")
}

test "wherever a line is taken as a question about a word, it counts for what `ask` does" {
  var echoes = 0
  for game in every_prompt(seed: each(0..3)) {
    for word in game.stage.lexicon.words() {
      form = game.form(word)
      var asking = copy game
      asking.respond(asking.understand("ask {form}"))
      for line in ["{form}?", "{form}x?", "I remember {form}?", "who is {form}?"] {
        var echoing = copy game
        echoing.respond(echoing.understand(line))
        shown = echoing.stage.transcript[game.stage.transcript.size..]
        if echoing.waiting == game.waiting and shown.any(told => told is :recalled(_)) {
          expect echoing.tally == asking.tally
          echoes += 1
        }
      }
    }
  }

  expect echoes > 0
}

// ---- Being asked ----

test "a forgotten word gets a nudge, then a reminder, and then is said together" {
  var game = at_first_quiz()
  expect game.type_line("zing").contains("Wren: Bli...?")
  expect game.type_line("blancmange").contains("blib (cheeky): the soap")
  expect game.type_line("blancmange").contains("The words work.")
  expect game.stage.mood == :tender
}

test "a near miss is good enough" {
  var game = at_first_quiz()
  shown = game.type_line("blub")
  expect shown.contains("Near enough.") and shown.contains("The words work.")
}

test "wherever a word is wanted, the help starts afresh, and comes with a kind word" {
  var game = Game(each(0..3))
  while not game.is_over() {
    if copy game.waiting is :quiz(quiz) {
      kindnesses = if game.is_on_the_phone() {
        kindnesses_on_the_phone[..]
      } else {
        kindnesses_in_the_tub[..]
      }

      expect game.type_line("xyzzy").contains("...?")
      shown = game.type_line("xyzzy")
      expect kindnesses.any(kindness => shown.contains(kindness))
      expect game.type_line("xyzzy").contains("together: \"{game.said_for(quiz.meaning)}\"")
    } else {
      game.respond(:wait)
    }
  }
}

// ---- Forgetting ----

test "wherever a word is wanted, forgetting it gets it back and leaves the mood alone" {
  var game = Game(each(0..3))
  lines = each(["I forget", "look"], ["xyzzy", "xyzzy"])
  while not game.is_over() {
    if game.waiting is :quiz(quiz) {
      var forgetful = copy game
      shown = forgetful.type_line(lines[0]) + forgetful.type_line(lines[1])
      expect shown.contains("{game.said_for(quiz.meaning)} (")
      expect forgetful.stage.mood == game.stage.mood
      expect forgetful.stage.lexicon.history == game.stage.lexicon.history
    }

    game.respond(:wait)
  }
}

test "in a conversation in the bath, forgetting gets each word that she used or is listening for" {
  for game in prompts(
    now => now.waiting is :talk(_) and not now.is_on_the_phone(),
    seed: each(0..3),
  ) {
    :talk(talk) = game.waiting else panic("it's a conversation")
    var forgetful = copy game
    shown = forgetful.type_line("I forget")
    for meant in passage.slots(talk.cue) + talk.replies.map(reply => reply.0) {
      expect shown.contains(" {game.said_for(meant)} (")
    }
  }
}

test "when she asks for any others, forgetting finds them one at a time, but never the towel" {
  var game = at_the_rummage()
  for word in game.stage.lexicon.words() {
    if game.tally.has_come_up(word) or game.form(word) == "woof" { continue }
    expect game.type_line("I forget").contains(" {game.form(word)} (")
  }

  expect game.type_line("I forget").contains("nothing that you need to remember")
}

test "forgetting what she said doesn't cost me a word that she never said" {
  var game = at_the_news()
  shown = game.type_line("I forget")
  expect shown.contains("humma (cheeky): Mum") and shown.contains("blibthing (sad): gone for good")
  expect game.ending_for("pidder", "pidder") == "You kept these for her:"
}

test "a word that I ask about as I forget is shown, though she never said it" {
  var game = at_the_news()
  expect game.type_line("what does woof mean? I forget").contains("\"woof\" means the towel")
  expect game.tally.keeper(game.word_for(:towel)) == :together
}

test "and no other is, even one that's \"what\" and then that word" {
  var game = after_the_opening(towel: "whatglug").when_she_breaks_the_news()
  expect game.type_line("sorry, what does glug mean? I forget").contains("heel catches the chain")
  expect game.tally.keeper(game.word_for(:towel)) == :the_bath
}

test "in a conversation on the telephone, any way to get help lists just the words that she used" {
  for game in call_prompts(seed: each(0..6)) {
    :talk(talk) = game.waiting else continue
    var lines =
      ["?", "what?", "hint", "ask", "xyzzy", "I'm not sure, is it woof?"] + plain_doubts[..]
    if talk.topics().has(:yes) { lines.push("we aren't sure") }
    for line in lines {
      var forgetful = copy game
      shown = forgetful.type_line(line)
      listed = game.stage.lexicon.words().filter(word => shown.contains(" {game.form(word)} ("))
      expect listed == game.just_used().sorted()
      expect forgetful.tally.shown == game.tally.shown.union(Set.of(listed))
    }
  }
}

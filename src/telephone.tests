// The call, and who kept each word.

// Each prompt at which Wren asks what a word meant.
fn translations() -> List<Game> {
  prompts(now => now.waiting is :translation(_), is_talkative: true)
}

// ---- The call ----

test "there are three reasons to ring, and each begins with one old word" {
  var tried = Set<List<Meaning>>()
  for seed in 0..12 {
    :talk(talk) = at_the_call(seed).waiting else panic("the call opens with talk")
    tried.add(passage.slots(talk.cue))
  }

  expect tried.size == 3 and tried.has([:leaving]) and tried.has([:scared]) and tried.has([:sorry])
}

test "Wren asks for the towel, unless the player has already said it" {
  var silent = at_the_call(seed: each(0..6))
  var comforting = copy silent
  expect not silent.type_line("I forget").contains("woof")
  expect silent.wait_to_the_end().contains("What was our word for towel?")
  expect comforting.type_line("woof").contains("since the power cut")
  expect comforting.wait_to_the_end().contains("Say it once more?")
}

test "not knowing her word is met kindly" {
  var game = at_the_call(seed: each(0..6))
  shown = game.type_line(each("", "what's wrong?", "Wren, talk to me"))
  expect shown.contains("It's all right. It's been forty years.")
}

test "on the telephone there's no list to look at, but asking still works" {
  var game = at_the_call(seed: 1)
  expect not game.type_line("words").contains("the soap")
  expect game.type_line("ask soap").contains("Wren squeezes the soap")
  expect game.type_line("words").contains("blib (calm): the soap; no")
}

// ---- Translating ----

test "Wren keeps a word that was said to her often, and asks what it meant" {
  var game = at_the_call(seed: 1)
  game.skip_until(now => now.waiting is :translation(_))
  var forgetful = copy game
  soap = game.word_for(:soap)

  expect game.type_line("was it the soap?").contains("saying it in meetings")
  expect game.tally.keeper(soap) == :both
  expect forgetful.type_line("a kind of fish").contains("Wren squeezes the soap")
  expect forgetful.tally.keeper(soap) == :wren
}

test "a plain no isn't a translation, even of the word that came to mean 'no'" {
  game = at_first_translation()
  expect game.ending_for("no", "blib") == "She kept these for you:"
  game.expect_alike("no", "")
}

test "of all the English there is, only what a word was made for translates it" {
  for game in translations() {
    :translation(reminiscence) = game.waiting else panic("she wants a translation")
    word = game.word_for(reminiscence.meaning)
    credited = Meaning.all.flat_map(meant => meant.english.words().list()).filter(english => {
      var answered = copy game
      answered.respond(answered.understand("it was {english}"))
      answered.tally.keeper(word) != :wren
    })

    expect credited == reminiscence.meaning.english.words().list()
  }
}

test "\"it was the cat's name\" is the right translation of the cat's name" {
  found =
    translations().filter(now => now.waiting is :translation(wanted) and wanted.meaning == :cat)
  found[0].expect_alike("It was the cat's name", "cat")
}

test "whatever she asks about, its name is a translation with an s on too" {
  for game in translations() {
    english = game.plain_answer() else panic("she is asking")
    if english.ends_with("s") { continue }
    for line in ["{english}'s name", "it was the {english}’s", "it was for {english}s"] {
      game.expect_alike(line, english)
    }
  }
}

// ---- Her hints ----

test "a hint that's the whole word has shown it to me" {
  var game = after_the_opening(towel: "z").when_asked_for(:towel)
  expect game.type_line("xyzzy").contains("Wren: Z...?")
  expect game.ending_for("z", "z") == "You found these together:"
}

test "saying her hint back doesn't mean that I kept the word" {
  var game = at_the_call().when_asked_for(:towel)
  expect game.type_line("wiff").contains("Wren: Woo...?")
  expect game.ending_for("woof", "woof") == "You kept these for her:"
  expect game.ending_for("woo", "woof") == "You found these together:"
  shown = game.type_line("woo")
  expect shown.contains("Near enough.") and shown.contains("Woof. That's it.")
}

test "before any hint, a near try earns the word" {
  var game = at_the_call().when_asked_for(:duck)
  expect game.ending_for("bobo", "bobbo") == "You kept these for her:"
}

test "whatever she has hinted at, a near try moves on and shows it, and only all of it is mine" {
  (before, after) =
    each(("", ""), ("I'm not sure, is it ", "?"), ("I remember ", ""), ("look, ", ""))
  for asked in call_prompts() {
    :quiz(quiz) = asked.waiting else continue
    var game = copy asked
    expect game.type_line("xyzzy").contains("...?")

    // Nothing in between makes her forget that she has hinted.
    for line in ["hug", "look", "help", "ask glug"] { _ = game.type_line(line) }

    word = game.word_for(quiz.meaning)
    for step in game.stage.lexicon.history.filter(step => step.word == word) {
      (form, most) = (step.form, step.form[..step.form.size - 1])
      for near in [most, "{most}x", "{form}x"] {
        var trying = copy game
        expect trying.type_line("{before}{near}{after}").contains("Near enough.")
        expect trying.waiting != game.waiting and trying.tally.keeper(word) == :together
      }

      for whole in [form, "{form[..2]}-{form[2..]}", "{most}, no, {form}", "{form} or {most}"] {
        var trying = copy game
        _ = trying.type_line("{before}{whole}{after}")
        expect trying.waiting != game.waiting and trying.tally.keeper(word) == :you
      }
    }
  }
}

test "her hint changes nothing for a near try at another word, or in the bath" {
  var game = at_the_call().when_asked_for(:duck)
  _ = game.type_line("xyzzy")
  expect game.ending_for("bobbo and nimni", "nimnim") == "You kept these for her:"

  var near = at_first_quiz()
  _ = near.type_line("xyzzy")
  var whole = copy near
  expect near.type_line("bli").ends_with(whole.type_line("blib")) and near.tally == whole.tally
}

// ---- When she asks for any others ----

test "telling her whether I've got any more gives no word away" {
  game = at_the_rummage()
  game.expect_alike(each("No, I haven't got any more", "no, sorry", "no, no"), "no")
  game.expect_alike(each("Yes, I've got one", "yes"), "look")
}

test "but naming a thing or a person gets its word, and no other" {
  (line, meant) = each(("No, I haven't got the pink one", Meaning.sign), ("yes, Mum", Meaning.mum))
  var game = at_the_rummage()
  shown = game.type_line(line)
  expect game.stage.lexicon.words().filter(word => shown.contains(" {game.form(word)} ("))
    == [game.word_for(meant)]
}

test "two words in a list are both mine, even if they also make a compound" {
  game = at_the_rummage()
  expect game.said_for(:stay) == "blibglug"
  expect game.ending_for("woof, blib, glug", "glug") == game.ending_for("glug", "glug")
}

test "I can say yes, be given a word, offer one unsurely, and then say that there are no more" {
  var game = at_the_rummage()
  expect game.type_line("Yes, I've got one") == game.type_line("look")
  expect game.type_line("the pink one").contains("the pink sign; coming back; remembering")
  expect game.type_line("what about woof? I forget").contains("She had lost that one.")
  expect game.type_line("No, I haven't got any more").contains("There's a train")
}

// ---- The ending ----

test "the ending says who kept each word" {
  var game = at_the_rummage(seed: 1)
  expect game.type_line("woof").contains("She had lost that one.")
  expect game.type_line("no, that's all").contains("There's a train")
  (_, some(reckoning)) = game.wait_to_the_end().cut_text("What was kept") else panic("no ending")
  expect reckoning.contains("You kept these for her:\n\n    woof (calm): the towel; I've got you")
  for word in game.stage.lexicon.words() { expect reckoning.count(" {game.form(word)} (") == 1 }
}

test "Wren has lost the towel's word, however many baths I ended with it" {
  var game = at_first_play()
  while not game.is_on_the_phone() {
    _ = game.type_line(if game.waiting is :play { "woof" } else { "" })
  }

  expect game.when_asked_for(:towel).ending_for("woof", "woof") == "You kept these for her:"
}

test "a word that I had to ask about, by echoing it, isn't one that I remembered" {
  expect at_the_call().ending_for("Glug?", "glug") == "She kept these for you:"
}

test "a word that's read off the ending doesn't become mine" {
  var game = at_the_call(seed: 1)
  game.skip_until(now => now.waiting is :afterward)
  expect game.type_line("glug").contains("you are back there")
  expect game.tally.keeper(game.word_for(:plughole)) is not :you | :both
}

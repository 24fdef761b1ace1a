// Which kind of line is which.

// Each prompt at which Wren asks for a word or a translation.
fn requests(is_talkative: Bool) -> List<Game> {
  prompts(now => now.plain_answer() is not none, is_talkative: is_talkative)
}

// Each prompt in the baths, and the one under the ending.
fn other_prompts() -> List<Game> {
  prompts(now => not now.is_on_the_phone() or now.waiting is :afterward)
}

// Everything that has a word, by a key word and as it's listed.
fn Game.english(self) -> List<Text> {
  named = Meaning.all.filter(meant => @stage.lexicon.word_for(meant) is not none)
  named.flat_map(meant => ["{meant.name}", "{meant.gloss}"])
}

// The doubt in each of its wordings: with "recall" for "remember", and with a word inside it.
fn wordings_of(doubt: Str) -> List<Text> {
  var wordings: List<Text> = [doubt]
  wordings.push_unique(doubt.replace("remember", "recall"))
  for wording in copy wordings {
    (most, some(last)) = wording.cut_last(' ') else continue
    for hedge in ["really", "even", "quite"] { wordings.push("{most} {hedge} {last}") }
  }

  wordings
}

const preambles = ["sorry,", "no, love,", "blib?", "xyzzy... um,", "I remember woof, but"]

// The towel has this name. Wren is asking for any others, and then for the towel's word.
fn asked_for_the_towel(towel: Str) -> List<Game> {
  var game = after_the_opening(towel: towel)
  expect game.said_for(:towel) == towel
  for_others = game.when_asked_for_others()
  [for_others, for_others.when_asked_for(:towel)]
}

fn Game.earns(self, line: Str, meant: Meaning) -> Bool {
  @tally_after(line).yours.has(@word_for(meant))
}

const curt_doubts = ["not sure", "no idea", "do not know", "can't remember", "forgotten"]

// The answer with each doubt before it, and then after it.
fn with_doubts(answer: Str, pause: Str) -> List<Text> {
  (plain_doubts[..] + curt_doubts + ["I'm not really sure", "oh, I just can't recall"]).flat_map(
    doubt => ["{doubt}{pause} {answer}", "{answer}{pause} {doubt}"]
  )
}

// ---- Each kind of line ----

test "each kind of line is sorted as that" {
  game = at_first_quiz()
  expect game.understand(each("I forget", "I don’t know", "sorry, no idea")) == :forget(none)
  expect game.said_in("Blib? I'm not sure. Is it?") == ["blib", "is", "it"]
  expect game.understand("look at the spider") == :point(["at", "the", "spider"])
  expect game.understand(each("ask glug", "What's glug?")) == :ask(game.word_for(:plughole))
  expect game.said_in("I remember glug!") == ["glug"]
}

test "a sentence that only begins with a command is speech" {
  expect at_first_quiz().said_in("quit it") == ["quit", "it"]
  expect at_first_quiz().said_in("Glug-glug?") == ["glug", "glug"]
}

test "whatever may be a private word can be said" (line: Text) {
  game = at_first_slip()
  for token in splitting.tokens(line) {
    if not vocabulary.is_english(token) { expect game.said_in(token) == [token] }
  }
}

// ---- Doubts ----

test "wherever we are, every wording of forgetting gets the same help" {
  for game in every_prompt() {
    for wording in plain_doubts.flat_map(wordings_of) { game.expect_alike(wording, "hint") }
  }
}

test "\"I'll never forget her\" is said to Wren, and doesn't cost me Mum's word" {
  game = Game(usual_seed).when_she_breaks_the_news()
  expect game.tally_after("I'll never forget her") == game.tally
  game.expect_alike("I'll never forget her", "I'll miss her")
}

test "wherever we are, \"never forget\" is plain speech, and hides no real doubt beside it" {
  lines = ["*", "I'll * her", "I will * glug", "* woof", "I'd * it, but I forget", "dunno, I *"]
  for game in every_prompt() {
    for line in lines {
      game.expect_alike(line.replace("*", "never forget"), line.replace("*", "never miss"))
    }
  }
}

test "a hug is a hug, even if I don't know what to say" {
  expect Game(1).type_line("hug, I don't know what to say").contains("The mood is tender.")
}

test "a question about a word is answered, even if I add that I've forgotten" {
  var game = played(["blib"])
  expect game.type_line("What does blib mean? I forget").contains("Wren squeezes the soap")
}

test "wherever we are, a doubt after an act or a question doesn't undo it" {
  for game in prompts(now => now.stage.age > 3) {
    for doubt in plain_doubts {
      for act in Act.all { game.expect_alike("{act.name}, {doubt}", act.name) }

      // When she asks for any others, every word is a right answer.
      if game.waiting is :rummage { continue }
      var asking = copy game
      expect asking.type_line("what does glug mean? {doubt}").contains("heel catches the chain")
      expect asking.waiting == game.waiting and asking.tally.yours == game.tally.yours
    }
  }
}

test "a doubt with English round it shows no more than the doubt does" {
  at_the_call().expect_alike(each("What? Sorry, I forget", "What, love? No idea"), "I forget")
}

test "not really remembering her word, or asking what it means, doesn't make it mine" {
  game = Game(usual_seed).when_she_rings()
  (line, plain) = each(
    ("I don't really remember gurra", "I forget"),
    ("I can't quite recall gurra", "I forget"),
    ("gurra? what does gurra mean?", "ask gurra"),
  )
  expect game.ending_for(line, "gurra") == "She kept these for you:"
  game.expect_alike(line, plain)
}

test "whatever she says on the telephone, owning up to not knowing it shows it and earns nothing" {
  for game in call_prompts(seed: each(0..3)).filter(now => now.waiting is :talk(_)) {
    for word in game.just_used() {
      form = game.form(word)
      lines = plain_doubts.flat_map(wordings_of).map(wording => "{wording} {form}")
        + (preambles[..] + ["look,"]).map(preamble => "{preamble} what does {form} mean, Wren?")
      for line in lines {
        var lost = copy game
        lost.respond(lost.understand(line))
        expect (line, lost.tally.yours) == (line, game.tally.yours)
        expect lost.tally.shown.has(word) and lost.waiting == game.waiting
      }
    }
  }
}

test "\"never forgot\" and \"never forgotten\" get help" {
  line = each("I've never forgotten her", "I never forgot her")
  Game(usual_seed).when_she_breaks_the_news().expect_alike(line, "I forget")
}

test "\"we aren't sure\" gets help, and a question after \"sorry\" gets its answer too" {
  var game = at_first_talk()
  game.expect_alike("we aren't sure", "I forget")
  shown = game.type_line("sorry, what does glug mean? I forget")
  expect shown.contains("heel catches the chain") and shown.contains("blib (cheeky): the soap; no")
}

// ---- A doubt with an answer in it ----

test "an unsure player who has the towel's word has kept it" {
  var game = at_the_call().when_asked_for(:towel)
  expect game.ending_for("I'm not sure, is it woof?", "woof") == "You kept these for her:"
  game.expect_alike("I'm not sure, is it woof?", "woof")
}

test "an unsure translation is a translation" {
  at_first_translation().expect_alike("I'm not sure, was it the soap?", "soap")
}

test "in the bath, an unsure wrong answer gets help, and an unsure right one is right" {
  var game = at_first_quiz()
  expect game.type_line("I'm not sure, is it zing?").contains("blib (cheeky): the soap")
  game.expect_alike("I'm not sure, is it blib?", "blib")
}

test "whatever she asks for, the right answer counts however it's put" {
  for game in requests(is_talkative: each(false, true)) {
    answer = game.plain_answer() else panic("she is asking")
    for doubt in plain_doubts {
      game.expect_alike("{doubt}, is it {answer}?", answer)
      game.expect_alike("{answer}, but {doubt}", answer)
    }

    for lead_in in ["I remember", "I remember! It was the", "look, it's"] {
      game.expect_alike("{lead_in} {answer}", answer)
    }
  }
}

test "whatever she asks for, doubt without the right answer gets help, and a question asks" {
  for game in requests(is_talkative: each(false, true)) {
    for doubt in plain_doubts { game.expect_alike("{doubt}, is it the flannel?", "hint") }
    if game.waiting is not :rummage { game.expect_alike("I'm not sure, is it glug?", "hint") }

    answer = game.plain_answer() else panic("she is asking")
    what = if game.waiting is :translation(_) {
      "what's our word for {answer}?"
    } else {
      "what does {answer} mean?"
    }

    for question in ["ask {answer}", what, "remember {answer}?"] {
      var asking = copy game
      expect asking.type_line(question).contains("you are back there")
      expect asking.waiting == game.waiting
    }
  }
}

test "not knowing never makes a word mine, even one that sounds like not knowing" {
  towel = each("idea", "noidea", "understand", "forgit", "dunna", "cannon", "ido", "ihave")
  var game = after_the_opening(towel: towel)
  expect game.said_for(:towel) == towel
  while not game.is_over() {
    if game.is_on_the_phone() and game.plain_answer() is not none {
      for doubt in plain_doubts {
        var lost = copy game
        lost.respond(lost.understand(doubt))
        expect lost.stage.lexicon.words().all(word => lost.tally.keeper(word) is not :you | :both)
      }
    }

    game.respond(:wait)
  }
}

test "\"snuggle up? I'm not sure\" earns \"snuggleup\"" {
  game = played(["", "", "", "", "", "snuggle up"]).when_asked_for(:towel)
  expect game.ending_for("snuggle up? I'm not sure", "snuggleup") == "You kept these for her:"
}

test "a right answer is mine, whatever English its pieces are, with any doubt before or after it" {
  name = each("snuggle up", "wrap me", "a choo", "zip it up", "so so", "forget me not", "point y")
  for game in asked_for_the_towel(name.replace(" ", "")) {
    for answer in ["", " ", "-"].map(gap => name.replace(" ", gap)) {
      lines = ["?", ",", ""].flat_map(pause => with_doubts(answer, pause)) + [answer]
      expect lines.filter(line => not game.earns(line, :towel)) == []
    }
  }
}

test "even pieces that could begin the doubt are my answer, if a pause or a hyphen shows it" {
  name = each("i do", "fizz im", "kiw i", "we have")
  for game in asked_for_the_towel(name.replace(" ", "")) {
    lines = with_doubts(name, "?") + with_doubts(name.replace(" ", "-"), "")
    expect lines.filter(line => not game.earns(line, :towel)) == []
  }
}

test "no part of a doubt is ever heard as my word, or as the end of half of it" {
  doubt = each(plain_doubts[..] + curt_doubts + ["I don't really know", "I can't quite recall"])

  // "Zo" is too short to be a near try by itself.
  tokens = splitting.tokens("zo {doubt}")
  for start in 0..tokens.size {
    for end in max(start + 1, 2)..=tokens.size {
      towel = tokens[start..end].join("")
      if vocabulary.is_english(towel) { continue }
      for game in asked_for_the_towel(towel) {
        expect not game.earns(doubt, :towel) and not game.earns("zo? {doubt}", :towel)
      }
    }
  }
}

test "the \"I'm\" of \"I'm not sure\" is no piece of my answer, unless a comma sets it apart" {
  for game in asked_for_the_towel("fizzim") {
    game.expect_alike("fizz I'm not sure", "I forget")
    game.expect_alike("fizz im, not sure", "fizzim")
  }
}

test "asking what the word that she wants means earns it, if I add that I forget" {
  for game in asked_for_the_towel("forgetmenot") {
    game.expect_alike("what does forget-me-not mean? I forget", "forgetmenot")
  }
}

// ---- "I remember" ----

test "\"I remember\" offers a word when she asks for any others" {
  var game = at_the_rummage()
  game.expect_alike("I remember woof!", "woof")
}

test "\"I remember\" and one of our words says it, wherever we are" {
  for game in prompts(now => now.stage.age > 3) {
    game.expect_alike("I remember glug", "glug")
    game.expect_alike("I remember glug?", "glug?")
  }
}

test "\"I remember\" is part of a name if a hyphen joins them" {
  var game = with_a_long_compound()
  for line in ["point tap", "blibberty zingaling", "I remember-glug-zog"] {
    _ = game.type_line(line)
  }

  expect game.said_for(:tap) == "rememberglugzog"
}

// ---- "What does it mean?" ----

test "a question about two of her words asks, even after a \"sorry\"" {
  Game(usual_seed)
    .when_she_breaks_the_news()
    .expect_alike("sorry, what does lala giddlethith mean?", "ask lala")
}

test "in any conversation, \"what does it mean\" asks, whatever speech comes before it" {
  for game in prompts(now => now.waiting is :talk(_)) {
    for words in ["glug", "gl-ug", "glugx", "glug zing"] {
      for question in ["what does {words} mean?", "what does {words} mean? I forget"] {
        for preamble in preambles { game.expect_alike("{preamble} {question}", question) }
      }
    }
  }
}

// ---- "What about", and other guesses ----

test "\"what about bundo?\" answers her, and earns the word" {
  game = Game(1).when_asked_for(:towel)
  line = each("what about bundo?", "what was it... bundo?", "why, bundo of course")
  expect game.ending_for(line, "bundo") == "You kept these for her:"
}

test "\"what about\" offers another word, or a name" {
  game = Game(1).when_asked_for_others()
  expect game.ending_for("what about hoosh?", "hoosh") == "You kept these for her:"
  expect played(["what about blib"]).said_for(:soap) == "blib"
}

test "whichever word she asks for, a line that wonders about it answers, unless it asks what it means" {
  opening = each("what", "what about", "What was it...", "what's", "why,", "what did we call it,")
  for game in prompts(now => now.waiting is :quiz(_)) {
    answer = game.plain_answer() else panic("she is asking")
    for said in [answer, "{answer[..2]} {answer[2..]}", "{answer}x"] {
      game.expect_alike("{opening} {said}?", said)
      for verb in ["mean", "means"] {
        game.expect_alike("{opening} {said} {verb}?", "ask {answer}")
      }
    }

    other = if answer == "blib" { "glug" } else { "blib" }
    game.expect_alike("{opening} {other}?", "ask {other}")
  }
}

test "the first piece of my answer may be a \"what\" or a \"why\"" {
  (towel, answer) = each(("whatsit", "what's it"), ("whyzee", "why-zee"))
  asked_for_the_towel(towel)[1].expect_alike(answer, towel)
}

test "when she wants a name or any others, \"what about\" is \"how about\", whatever is round it" {
  for game in prompts(now => now.waiting is :name(_) | :rummage) {
    for rest in ["", "kwirp", "glug?", "zing glug", "the duck", "the flannel", "glug? I forget"] {
      for before in ["", "well,"] {
        game.expect_alike("{before} what about {rest}", "{before} how about {rest}")
      }
    }
  }
}

test "so it's \"how\" even as a piece of a name, or of one of our words" {
  expect played(["zig zag zog what about"]).said_for(:soap) == "zigzagzoghowabout"
  asked_for_the_towel("anyhow")[0].expect_alike("any what about", "anyhow")
}

test "a hyphen stops that, but not in what's left of a line with a doubt" {
  game = played(["blib"])
  game.expect_alike("what-about blib?", "ask blib")
  game.expect_alike("what-about blib? I forget", "I forget")
}

test "anywhere else, \"what about\" asks about a word that she doesn't want" {
  for game in prompts(now => now.waiting is not :name(_) | :rummage) {
    game.expect_alike("what about glug?", "ask glug")
  }
}

// ---- "What" and "why" on the telephone ----

test "\"What's wrong, love?\" is said to her, and doesn't show the towel's word" {
  var game = at_the_call()
  expect game.type_line("What's wrong, love?").contains("Wren: Yes. Please.")
  expect not game.type_line("words").contains("woof")
  expect game.type_line("What was our word for love?").contains("Wren says \"woof\"")
}

test "\"what, the soap?\" is a right translation" {
  expect at_first_translation().ending_for("what, the soap?", "blib") == "You both still had:"
}

test "all through the call, English after \"what\" or \"why\" is plain speech" {
  opening = each("What,", "What's that,", "why")
  for game in call_prompts() {
    for english in game.english() {
      game.expect_alike("{opening} {english}?", "well, {english}?")
    }
  }
}

test "but it asks if it says that it's after a word, and so does a question with a word in it" {
  question = each("what's our word for", "what did we call", "remind me of", "why blib and")
  for game in call_prompts() {
    for english in game.english() {
      game.expect_alike("{question} {english}?", "ask {question} {english}")
    }
  }
}

test "and a question about nothing that has a word still holds my place" {
  for game in call_prompts() { game.expect_alike("what, the flannel?", "ask xyzzy") }
}

test "before the call and after it, \"what\" asks by any English" {
  for game in other_prompts() {
    for english in game.english() { game.expect_alike("what, {english}?", "ask {english}") }
  }
}

// ---- "Look" on the telephone ----

test "\"Look, I'm sorry\" is said to her, and isn't pointing" {
  var game = at_the_news()
  expect game.type_line("Look, I'm sorry").contains("You weren't to know it would be a Tuesday.")
  expect game.type_line("point tap").contains("You catch yourself pointing")
}

test "all through the call, whatever follows \"look\" is plain speech" {
  opening = each("Look,", "look at", "I look")
  for game in call_prompts() {
    ours = game.stage.lexicon.words().map(word => game.form(word))
    for rest in game.english() + ours + ours.map(form => "{form}?") {
      game.expect_alike("{opening} {rest}", "well, {rest}")
    }
  }
}

test "but \"look\" by itself still repeats the prompt, and \"point\" still points" {
  for game in call_prompts() {
    game.expect_alike("Look!", "again")
    var pointing = copy game
    expect pointing.type_line("point at the tap").contains("You catch yourself pointing")
  }
}

test "before the call and after it, \"look at\" points" {
  for game in other_prompts() { game.expect_alike("look at the tap", "point at the tap") }
}

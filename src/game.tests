import ./page

// Types a line, and returns what's shown for it, with each paragraph on one line.
fn Game.type_line(edit self, line: Str) -> Text {
  shown = @stage.transcript.size
  @respond(@understand(line))
  page.render(@stage.transcript[shown..], 10_000).join("\n")
}

test "a word is born in the mood that the player made" {
  var game = Game(1)
  expect game.type_line("splash").contains("The mood is giddy. Make up a word for the soap.")
  expect game.type_line("Blib!").contains("\"blib\" means the soap. It was born giddy.")
}

test "English is no name, and Wren has one ready" {
  var game = Game(1)
  expect game.type_line("soap").contains("a noise of your own")
  expect game.stage.lexicon.words().is_empty()
  expect game.type_line("").contains("means the soap")
}

test "Wren's own words steer round the player's, and round English" {
  var game = Game(1)
  _ = game.type_line("glug")
  expect game.unused("glug") == "glugo" and game.unused("duck") == "ducko"
}

fn played(lines: [Str], seed: Int = 1) -> Game {
  var game = Game(seed)
  for line in lines { _ = game.type_line(line) }
  game
}

// Wren is asking for "blib", the soap.
fn at_first_quiz() -> Game { played(["tease", "blib", "comfort", "zing", "blib", "glug"]) }

test "asking about a word, in either language, brings back its moment" {
  var game = at_first_quiz()
  shown = game.type_line(each("ask blib", "what does blib mean?", "what's our word for soap"))
  expect shown.contains("You are 3, and the mood is cheeky, because you teased her.")
  expect shown.contains("Wren squeezes the soap") and shown.contains("You say \"blib\".")
  expect game.waiting is :quiz(_)
}

test "a meaning can be asked about in the words that the list gives for it" {
  var game = at_the_call()
  expect game.type_line("ask don't go").contains("means 'don't go'")
  expect game.type_line("ask you-and-me").contains("to 'you-and-me'")
}

test "wherever we are, asking by a meaning as it's shown is asking for its word" {
  for game in every_prompt() {
    for meant in Meaning.all {
      word = game.stage.lexicon.word_for(meant) else continue
      for question in ["ask {meant.gloss}", "What's our word for {meant.quoted()}?"] {
        game.expect_alike(question, "ask {game.form(word)}")
      }
    }
  }
}

test "wherever we are, asking about something that I could point at holds my place" {
  for game in every_prompt() {
    for naming in game.nameless() { game.expect_alike("ask {naming.meaning.gloss}", "ask xyzzy") }
  }
}

test "asking about something that we never named isn't my answer to her" {
  var game = at_the_call()
  expect game.type_line("ask spider").contains("No moment comes back")
}

test "a mood that the story made isn't put down to what I did earlier" {
  var game = played(["splash"] + first_words[..] + ["blib", "woof", "woof", "zing", "quack"])
  expect game.type_line("ask quack").contains("You are 4, and the mood is cheeky. ")
}

test "asking goes through a word's changes in order, in the mood that it was born in" {
  var game = played(["tease", "blib", "comfort", "zing", "bwib"])
  shown = game.type_line("ask blib")
  expect shown.contains("Wren says \"bwib\" as if it were rude, and you are back there.")
  (_, some(later)) = shown.cut_text("\"blib\" means the soap.") else panic("no birth")
  expect later.contains("Her mouth is not quite big enough yet. You say it her way")
  expect later.contains("\"blib\" has turned into \"bwib\".")
}

test "`words` lists each word with its mood" {
  var game = at_first_quiz()
  expect game.type_line("words").contains("blib (cheeky): the soap\n    zing (tender): the pink")
}

test "a forgotten word gets a nudge, then a reminder, and then is said together" {
  var game = at_first_quiz()
  expect game.type_line("zing").contains("Wren: Bli...?")
  expect game.type_line("blancmange").contains("blib (cheeky): the soap")
  expect game.type_line("blancmange").contains("The words work.")
  expect game.stage.mood == :tender
}

test "a near miss is good enough" {
  var game = at_first_quiz()
  shown = game.type_line("blub")
  expect shown.contains("Near enough.") and shown.contains("The words work.")
}

fn Game.said_for(self, meaning: Meaning) -> Text { @form(@word_for(meaning)) }

test "a mispronunciation sticks unless Wren is helped" {
  taken_up = played(["blib", "zing", each("bwib", "tease", "splash", "")])
  expect taken_up.said_for(:soap) == "bwib"
  helped = played(["blib", "zing", each("no, blib", "comfort")])
  expect helped.said_for(:soap) == "blib" and helped.waiting is :name(_)
}

test "the old way of saying a word is still understood" {
  var game = played(["slippy", "zing", "wippy", "glug"])
  expect game.type_line("slippy").contains("The words work.")
}

test "Wren stretches a word that was born in the mood she's in" {
  var calm = played(first_words)
  calm.skip_until(now => now.is_stretching_to(:no))
  expect calm.type_line("ok").contains("\"blib\" has stretched from the soap to 'no'")

  var cross = played(["blib", "zing", "blib", "tease", "tease", "glug"])
  cross.skip_until(now => now.is_stretching_to(:no))
  expect cross.type_line("").contains("\"glug\" has stretched from the draining water to 'no'")
}

test "the player can offer another word, but not one that has a feeling already" {
  var game = played(first_words)
  game.skip_until(now => now.is_stretching_to(:no))
  _ = game.type_line("zing")
  game.skip_until(now => now.is_stretching_to(:yes))
  expect game.type_line("zing").contains("some room left in it")
  expect game.type_line("zing, glug").contains("Nobody else would see")
  expect game.said_for(:no) == "zing" and game.said_for(:yes) == "glug"
}

// The soap is "blib", the sign "zing", the plughole "glug" and the towel "woof".
fn at_first_play() -> Game {
  played(["tease", "blib", "comfort", "zing", "blib", "glug", "blib", "woof"])
}

test "Wren chats back without repeating herself, until the towel is asked for" {
  var game = at_first_play()
  expect game.type_line("glug") != game.type_line("glug")
  expect game.type_line("blib glug").contains("Not the blib down the glug!")
  expect game.type_line("towel").contains("woof (tender): the towel")
  expect game.type_line("woof?").contains("you are back there")
  expect game.type_line("woof").contains("Four years old")
}

test "a word by itself brings its mood back" {
  var game = at_first_play()
  expect game.stage.mood == :tender
  _ = game.type_line("blib")
  expect game.stage.mood == :cheeky
}

test "the player can point at something, and name it from old words" {
  var game = at_first_play()
  expect game.type_line(each("point at the spider", "spider"))
    .contains("Make up a word for the spider.")
  expect game.type_line("zing").contains("That one is the pink sign already.")
  expect game.type_line("zing glug").contains("\"zingglug\" (zing + glug) means the spider")
  expect game.waiting is :play and not game.type_line("look").contains("spider")
}

test "a compound is made of the words as I said them, even if one has changed since" {
  var game = played(["blib", "zing", "bwib", "glug", "blib", "woof", "spider"])
  name = each("blib zing", "bwib zing", "zing blib")
  _ = game.type_line(name)
  expect game.type_line("ask {name}").contains("You point at the spider")
}

// The spider is "blibberty zingaling", worn down to "blizingaling".
fn with_a_long_compound() -> Game {
  played([
    "blibberty",
    "zingaling",
    "blibberty",
    "glug",
    "blibberty",
    "woof",
    "spider",
    "blibberty zingaling",
  ])
}

test "a worn-down compound, said in full, can't be given to something else" {
  var game = with_a_long_compound()
  in_full = each("blibbertyzingaling", "blibberty zingaling")
  _ = game.type_line("tap")
  expect game.type_line(in_full).contains("That one is the spider already.")
  expect game.type_line("ask {in_full}").contains("You point at the spider")
  expect game.unused("blibbertyzingaling") == "blibbertyzingalingo"
}

// Wren is asking whether Dad will really come back.
fn at_first_talk() -> Game { at_first_play().when(now => now.waiting is :talk(_)) }

test "the word for the draining water comes to mean anyone leaving" {
  var game = at_first_talk()
  shown = game.type_line("glug?")
  expect shown.contains("Wren's heel catches the chain.") and shown.contains("the suitcase")
  expect shown.contains("\"glug\" has stretched from the draining water to 'anyone leaving'.")
  expect game.waiting is :talk(_)
}

test "Wren answers what was meant, in either language" {
  var game = at_first_talk()
  expect game.type_line(each("zing", "Dad zing!", "he's coming back")).contains("the timetable")
}

test "a no in front turns an answer round" {
  var game = at_first_talk()
  expect game.type_line("blib zing").contains("the one who needs telling")
}

test "an answer that can't be made out gets the words, and never holds things up" {
  var game = at_first_talk()
  expect game.type_line("wibble").contains("zing (tender): the pink sign; coming back")
  expect game.type_line("wibble").contains("she answers it herself")
}

test "in the power cut, two words are glued and the towel comes to mean more" {
  var game = at_first_talk()
  game.skip_until(now => now.stage.age >= 7)
  expect game.said_for(:safe) == "woof"
  shown = game.type_line("ask blib glug")
  expect shown.contains("\"blibglug\" (blib + glug) means 'don't go'. It was born scared.")
}

// Wren has just tried an old word. The words are those of `after_the_opening`, and her own.
fn at_the_call(seed: Int = usual_seed) -> Game { after_the_opening(seed: seed).when_she_rings() }

fn Game.wait_to_the_end(edit self) -> Text {
  var shown = ""
  while not @is_over() { shown.add(@type_line("")) }
  shown
}

test "there are three reasons to ring, and each begins with one old word" {
  var tried = Set<List<Meaning>>()
  for seed in 0..12 {
    :talk(talk) = at_the_call(seed).waiting else panic("the call opens with talk")
    tried.add(passage.slots(talk.cue))
  }

  expect tried.size == 3 and tried.has([:leaving]) and tried.has([:scared]) and tried.has([:sorry])
}

test "Wren asks for the towel, unless the player has already said it" {
  var silent = at_the_call(seed: each(0..6))
  var comforting = copy silent
  expect not silent.type_line("I forget").contains("woof")
  expect silent.wait_to_the_end().contains("What was our word for towel?")
  expect comforting.type_line("woof").contains("since the power cut")
  expect comforting.wait_to_the_end().contains("Say it once more?")
}

test "not knowing her word is met kindly" {
  var game = at_the_call(seed: each(0..6))
  shown = game.type_line(each("", "what's wrong?", "Wren, talk to me"))
  expect shown.contains("It's all right. It's been forty years.")
}

test "on the telephone there's no list to look at, but asking still works" {
  var game = at_the_call(seed: 1)
  expect not game.type_line("words").contains("the soap")
  expect game.type_line("ask soap").contains("Wren squeezes the soap")
  expect game.type_line("words").contains("blib (calm): the soap; no")
}

test "Wren keeps a word that was said to her often, and asks what it meant" {
  var game = at_the_call(seed: 1)
  game.skip_until(now => now.waiting is :translation(_))
  var forgetful = copy game
  soap = game.word_for(:soap)

  expect game.type_line("was it the soap?").contains("saying it in meetings")
  expect game.tally.keeper(soap) == :both
  expect forgetful.type_line("a kind of fish").contains("Wren squeezes the soap")
  expect forgetful.tally.keeper(soap) == :wren
}

test "the ending says who kept each word" {
  var game = at_the_rummage(seed: 1)
  expect game.type_line("woof").contains("She had lost that one.")
  expect game.type_line("no, that's all").contains("There's a train")
  (_, some(reckoning)) = game.wait_to_the_end().cut_text("What was kept") else panic("no ending")
  expect reckoning.contains("You kept these for her:\n\n    woof (calm): the towel; I've got you")
  for word in game.stage.lexicon.words() { expect reckoning.count(" {game.form(word)} (") == 1 }
}

test "Wren has lost the towel's word, however many baths I ended with it" {
  var game = at_first_play()
  while not game.is_on_the_phone() {
    _ = game.type_line(if game.waiting is :play { "woof" } else { "" })
  }

  expect game.when_asked_for(:towel).ending_for("woof", "woof") == "You kept these for her:"
}

test "a hint that's the whole word has shown it to me" {
  var game = after_the_opening(towel: "z").when_asked_for(:towel)
  expect game.type_line("xyzzy").contains("Wren: Z...?")
  expect game.ending_for("z", "z") == "You found these together:"
}

test "a word that I had to ask about, by echoing it, isn't one that I remembered" {
  expect at_the_call().ending_for("Glug?", "glug") == "She kept these for you:"
}

test "wherever a line is taken as a question about a word, it counts for what `ask` does" {
  var echoes = 0
  for game in every_prompt(seed: each(0..3)) {
    for word in game.stage.lexicon.words() {
      form = game.form(word)
      var asking = copy game
      asking.respond(asking.understand("ask {form}"))
      for line in ["{form}?", "{form}x?", "I remember {form}?", "who is {form}?"] {
        var echoing = copy game
        echoing.respond(echoing.understand(line))
        shown = echoing.stage.transcript[game.stage.transcript.size..]
        if echoing.waiting == game.waiting and shown.any(told => told is :recalled(_)) {
          expect echoing.tally == asking.tally
          echoes += 1
        }
      }
    }
  }

  expect echoes > 0
}

test "a word that's read off the ending doesn't become mine" {
  var game = at_the_call(seed: 1)
  game.skip_until(now => now.waiting is :afterward)
  expect game.type_line("glug").contains("you are back there")
  expect game.tally.keeper(game.word_for(:plughole)) is not :you | :both
}

fn Game.skip_until(edit self, is_there: fn(Game) -> Bool) {
  while not is_there(self) {
    expect not @is_over()
    @respond(:wait)
  }
}

// Both lines print the same, and leave the rest of the story to go the same way.
fn Game.expect_alike(self, line: Str, plain: Str) {
  var one = copy self, other = copy self
  expect "{line}: {one.type_line(line)}" == "{line}: {other.type_line(plain)}"
  expect one.tally == other.tally
  expect one.waiting == other.waiting and one.help_given == other.help_given
}

// Returns the heading that the ending puts a word under, if the player says only this line.
fn Game.ending_for(self, line: Str, form: Str) -> Text {
  var game = copy self
  shown = game.type_line(line) + game.wait_to_the_end()
  (_, some(ending)) = shown.cut_text("What was kept") else panic("no ending")
  (above, some(_)) = ending.cut_text(" {form} (") else panic("the ending has every word")
  above.lines().last_where(row => row.ends_with(":")) else panic("no heading")
}

// Wren is asking what "blib" was to begin with. It has also come to mean 'no'.
fn at_first_translation() -> Game { at_the_call().when(now => now.waiting is :translation(_)) }

test "a plain no isn't a translation, even of the word that came to mean 'no'" {
  game = at_first_translation()
  expect game.ending_for("no", "blib") == "She kept these for you:"
  game.expect_alike("no", "")
}

// The game as it is at each prompt that's wanted, for a player who names the spider and the
// wrinkles and leaves the rest to Wren. With a talkative one, she keeps every word for life.
fn prompts(
  is_wanted: fn(Game) -> Bool,
  seed: Int = usual_seed,
  is_talkative: Bool = false,
) -> List<Game> {
  var game = Game(seed), found = List<Game>()
  lines = first_words[..] + ["blib", "woof", "spider", "", "fingers", ""]
  var typed = 0
  while not game.is_over() {
    if is_wanted(game) { found.push(game) }
    if is_talkative and not game.is_on_the_phone() { game.note_spoken(game.stage.lexicon.words()) }
    game.respond(game.understand(lines.get(typed) else ""))
    typed += 1
  }

  expect not found.is_empty()
  found
}

test "of all the English there is, only what a word was made for translates it" {
  for game in translations() {
    :translation(reminiscence) = game.waiting else panic("she wants a translation")
    word = game.word_for(reminiscence.meaning)
    credited = Meaning.all.flat_map(meant => meant.english.words().list()).filter(english => {
      var answered = copy game
      answered.respond(answered.understand("it was {english}"))
      answered.tally.keeper(word) != :wren
    })

    expect credited == reminiscence.meaning.english.words().list()
  }
}

test "\"it was the cat's name\" is the right translation of the cat's name" {
  found =
    translations().filter(now => now.waiting is :translation(wanted) and wanted.meaning == :cat)
  found[0].expect_alike("It was the cat's name", "cat")
}

test "whatever she asks about, its name is a translation with an s on too" {
  for game in translations() {
    english = game.plain_answer() else panic("she is asking")
    if english.ends_with("s") { continue }
    for line in ["{english}'s name", "it was the {english}’s", "it was for {english}s"] {
      game.expect_alike(line, english)
    }
  }
}

test "an unsure player who has the towel's word has kept it" {
  var game = at_the_call().when_asked_for(:towel)
  expect game.ending_for("I'm not sure, is it woof?", "woof") == "You kept these for her:"
  game.expect_alike("I'm not sure, is it woof?", "woof")
}

test "an unsure translation is a translation" {
  at_first_translation().expect_alike("I'm not sure, was it the soap?", "soap")
}

test "\"I remember\" offers a word when she asks for any others" {
  var game = at_the_rummage()
  game.expect_alike("I remember woof!", "woof")
}

test "in the bath, an unsure wrong answer gets help, and an unsure right one is right" {
  var game = at_first_quiz()
  expect game.type_line("I'm not sure, is it zing?").contains("blib (cheeky): the soap")
  game.expect_alike("I'm not sure, is it blib?", "blib")
}

const doubts = [
  "I forget", "I forgot", "I've forgotten", "dunno", "I have no idea", "I'm not sure",
  "I don't know", "I do not know", "I don't remember", "I can't remember", "I cannot remember",
  "I do not remember", "I don't understand",
]

// The plain answer to what Wren is asking for, if she's asking for a word or a translation.
fn Game.plain_answer(self) -> Text? {
  match @waiting {
    :quiz(quiz) => @said_for(quiz.meaning)
    :translation(reminiscence) => reminiscence.meaning.english.words().first()
    :rummage => @said_for(:towel)
    else => none
  }
}

// Each prompt at which Wren asks for a word or a translation.
fn requests(is_talkative: Bool) -> List<Game> {
  prompts(now => now.plain_answer() is not none, is_talkative: is_talkative)
}

test "whatever she asks for, the right answer counts however it's put" {
  for game in requests(is_talkative: each(false, true)) {
    answer = game.plain_answer() else panic("she is asking")
    for doubt in doubts {
      game.expect_alike("{doubt}, is it {answer}?", answer)
      game.expect_alike("{answer}, but {doubt}", answer)
    }

    for lead_in in ["I remember", "I remember! It was the", "look, it's"] {
      game.expect_alike("{lead_in} {answer}", answer)
    }
  }
}

test "whatever she asks for, doubt without the right answer gets help, and a question asks" {
  for game in requests(is_talkative: each(false, true)) {
    for doubt in doubts { game.expect_alike("{doubt}, is it the flannel?", "hint") }
    if game.waiting is not :rummage { game.expect_alike("I'm not sure, is it glug?", "hint") }

    answer = game.plain_answer() else panic("she is asking")
    what = if game.waiting is :translation(_) {
      "what's our word for {answer}?"
    } else {
      "what does {answer} mean?"
    }

    for question in ["ask {answer}", what, "remember {answer}?"] {
      var asking = copy game
      expect asking.type_line(question).contains("you are back there")
      expect asking.waiting == game.waiting
    }
  }
}

test "not knowing never makes a word mine, even one that sounds like not knowing" {
  towel = each("idea", "noidea", "understand", "forgit", "dunna", "cannon", "ido", "ihave")
  var game = after_the_opening(towel: towel)
  expect game.said_for(:towel) == towel
  while not game.is_over() {
    if game.is_on_the_phone() and game.plain_answer() is not none {
      for doubt in doubts {
        var lost = copy game
        lost.respond(lost.understand(doubt))
        expect lost.stage.lexicon.words().all(word => lost.tally.keeper(word) is not :you | :both)
      }
    }

    game.respond(:wait)
  }
}

test "\"I remember\" and one of our words says it, wherever we are" {
  for game in prompts(now => now.stage.age > 3) {
    game.expect_alike("I remember glug", "glug")
    game.expect_alike("I remember glug?", "glug?")
  }
}

// Wren has just said "Bwib!".
fn at_first_slip() -> Game { played(["blib", "zing"]) }

// Wren is offering "blib" for 'no'.
fn at_first_stretch() -> Game { after_the_opening().when(now => now.is_stretching_to(:no)) }

test "a mispronunciation that's refused by name doesn't stick" {
  game = at_first_slip()
  game.expect_alike(each("not bwib, blib", "blib, not bwib"), "blib")
  game.expect_alike("not blib, bwib", "bwib")
  game.expect_alike("not bwib", "no")
}

test "a word that's refused by name isn't stretched" {
  at_first_stretch().expect_alike("not blib", "no")
}

// How Wren has said the word that she wants to change, and some other word that could be chosen.
fn Game.hers_and_other(self) -> (Text, Text)? {
  match @waiting {
    :slip(attempt) => (attempt.form, @form(attempt.word))
    :stretch(proposal) => {
      other = @spare_words().last_where(word => word != proposal.word) else panic("no other")
      (@form(proposal.word), @form(other))
    }
    else => none
  }
}

fn choices() -> List<Game> { prompts(now => now.hers_and_other() is not none) }

test "wherever there's a choice, the rest of the line decides it" {
  for game in choices() {
    (hers, other) = game.hers_and_other() else panic("there's a choice")
    for (refused, chosen) in [(hers, other), (other, hers)] {
      game.expect_alike("not {refused}, {chosen}", chosen)
      game.expect_alike("{chosen}, not {refused}", chosen)
      game.expect_alike("not {refused}", "no")
      game.expect_alike("not {refused} and not {chosen}", "no")
    }

    game.expect_alike("not {other}, ok", "ok")
    game.expect_alike("not ok", "no")
  }
}

test "whatever else is in the line, a word never changes in a way that it refuses" {
  is_in_pieces = each(false, true)
  wording = each("not", "isn't", "wasn't", "don't say")
  for game in choices() {
    (hers, other) = game.hers_and_other() else panic("there's a choice")
    yes = if game.stage.lexicon.word_for(:yes) is some(word) { game.form(word) } else { "yes" }
    asides: List<Text> = ["", hers, "{hers}x", other, yes, "ok", "not", "tease", "I remember"]
    refusal = if is_in_pieces { "{wording} {hers[..2]}-{hers[2..]}" } else { "{wording} {hers}" }
    lines = asides.flat_map(before => asides.map(after => "{before}, {refusal}, {after}"))
    expect lines.filter(line => game.would_change(line, hers)) == []
  }
}

// Whether the line leads to a step that leaves a word sounding like this.
fn Game.would_change(self, line: Str, form: Str) -> Bool {
  var game = copy self
  game.respond(game.understand(line))
  game.stage.lexicon.history[@stage.lexicon.history.size..].any(step => step.form == form)
}

// Wren is asking the player to come home.
fn at_last_talk() -> Game {
  var game = at_the_rummage()
  game.respond(:wait)
  game
}

test "\"I can't come\" is a no" {
  var game = at_last_talk()
  game.expect_alike("I can't come", "no")
  expect game.type_line("I can't come").contains("Then I'll ring tomorrow")
}

test "\"he isn't coming back\" is no promise that he will" {
  at_first_talk().expect_alike(each("he isn't coming back", "he won't come back"), "no")
}

test "\"can't\" is no refusal before anything else" {
  game = at_last_talk()
  game.expect_alike("I can't wait", "")
  game.expect_alike("I can't wait to come", "come")
  game.expect_alike("I can't remember", "I forget")
}

test "in every conversation, each contraction is \"not\" before just the English that she answers" {
  contractions = ["can't", "cannot", "won't", "isn't", "aren't", "don't", "doesn't"]
  for game in prompts(now => now.waiting is :talk(_), seed: each(0..3)) {
    :talk(talk) = game.waiting else panic("it's a conversation")
    for (topic, _) in talk.replies {
      for english in topic.english.words() {
        for word in contractions { game.expect_alike("we {word} {english}", "we not {english}") }
      }

      game.expect_alike("we can't wait to {topic.name}", "we wait to {topic.name}")
      game.expect_alike("we can't {game.said_for(topic)}", "we {game.said_for(topic)}")
    }

    game.expect_alike("it isn't the mirror", "it is the mirror")
    game.expect_alike("it isn't raining", "it is raining")
  }
}

test "a private word that looks like a contraction is still that word" {
  var game = after_the_opening(towel: "cannot").when_she_rings()
  expect game.type_line("cannot, no").contains("since the power cut")
}

test "a word can be asked about after its accented letter is mispronounced" {
  var game = played(["b\u{301}", "zing", ""])
  expect game.type_line("ask m\u{301}").contains("Wren squeezes the soap")
}

test "wherever an accent ends up, every word is read back as it's written" {
  letter = Char(u8(each(97..=122)))
  accent = each("\u{301}", "\u{323}")
  soap = each("{letter}{accent}", "{letter} {accent}", "{letter}{letter}a")
  var game = played([soap, "{accent}{letter}", "", "{accent}o"]).when_she_rings()
  for step in game.stage.lexicon.history { expect intent.tokens(step.form) == [step.form] }
}

// Names that collide with each other, with Wren's own, and with what she makes of them.
table Noise | text: Str {
  a         | "b"
  b         | "bb"
  c         | "bo"
  d         | "glug"
  e         | "gwug"
  f         | "glug glug"
  g         | "n"
  h         | "o"
  i         | "буль"
}

type Move =
  | wait(u8)
  | act(Act)
  | make_up(Noise)
  | correct(Noise)
  | correct_to_old(u8)
  | say(u8)
  | say_two(u8, u8)
  | english(Meaning)
  | ask(u8)
  | point(Meaning)
  | forget
  | list
  | anything(Text)

fn Game.some_word(self, choice: u8) -> Text {
  history = @stage.lexicon.history
  if history.is_empty() { "first" } else { history[Int(choice) % history.size].form }
}

fn Game.lines_for(self, move: Move) -> List<Text> {
  match move {
    :wait(times) => List.filled(1 + Int(times) % 12, "")
    :act(act) => [act.name]
    :make_up(noise) => [noise.text]
    :correct(noise) => ["I meant {noise.text}"]
    :correct_to_old(choice) => ["I meant {@some_word(choice)}"]
    :say(choice) => [@some_word(choice)]
    :say_two(one, other) => ["{@some_word(one)} {@some_word(other)}"]
    :english(meant) => [meant.gloss]
    :ask(choice) => ["ask {@some_word(choice)}"]
    :point(thing) => ["point at {thing.gloss}"]
    :forget => ["I forget"]
    :list => ["words"]
    :anything(line) => [line]
  }
}

fn expect_every_word_has_its_moments(edit game: Game) {
  for step in copy game.stage.lexicon.history {
    // The claims on hearing start from here: the word, typed by itself, is speech and not a
    // command.
    expect intent.parse(step.form) == :say(Speech { tokens: [step.form] })

    shown = game.stage.transcript.size
    game.respond(game.understand("ask {step.form}"))
    expect game.stage.transcript[shown..].has(:recalled(step))
  }
}

test "however it's played, the story ends, and asking brings every step back" (
  seed: u8,
  moves: List<Move>,
) {
  var game = Game(seed)
  for move in moves {
    for line in game.lines_for(move) { game.respond(game.understand(line)) }
  }

  for _ in 0..100 { game.respond(:wait) }
  expect game.is_over()
  expect_every_word_has_its_moments(edit game)
}

test "a restless player gets through the whole story" {
  seed = each(0..30)
  var game = Game(seed), rng = random.new(seed)
  while not game.is_over() {
    (one, other) = (u8(rng.below(256)), u8(rng.below(256)))
    meant = Meaning.all[rng.below(Meaning.all.size)]
    moves: List<Move> = [
      :wait(0),
      :act(Act.all[rng.below(3)]),
      :make_up(Noise.all[rng.below(Noise.all.size)]),
      :correct(Noise.all[rng.below(Noise.all.size)]),
      :correct_to_old(one),
      :say(one),
      :say_two(one, other),
      :english(meant),
      :ask(one),
      :point(meant),
      :forget,
      :list,
    ]
    for line in game.lines_for(moves[rng.below(moves.size)]) { game.respond(game.understand(line)) }
  }

  expect game.stage.transcript.has(:heading("What was kept"))
  expect_every_word_has_its_moments(edit game)
  expect_no_english_in_the_last_bath(game)
  expect_each_step_remembers_its_own_moment(game)
}

// Its scene was told since the step before, its outcome just now, and its age is the chapter's.
// A correction has the scene of the word's birth.
fn expect_each_step_remembers_its_own_moment(game: Game) {
  ages = ["Three", "Four", "Five", "Six", "Seven", "Eight", "Nine"]
  var chapter = "", told = List<Text>()
  for line in game.stage.transcript {
    if line is :heading(title) { chapter = title }
    if line is :narration(text) { told.push(text) }
    if line is :step(step) {
      expect told.last() == step.memory.outcome
      expect chapter == "{ages[step.memory.age - 3]} years old"
      if step.change is :corrected(_) {
        expect step.memory.scene == game.stage.lexicon.birth(step.word).memory.scene
      } else {
        expect told.has(step.memory.scene)
        told.clear()
      }
    }
  }
}

// All that Wren says there is private words, or the beginning of one as a hint.
fn expect_no_english_in_the_last_bath(game: Game) {
  var is_last_bath = false
  for line in game.stage.transcript {
    if line is :heading(title) { is_last_bath = title == "Nine years old" }
    if is_last_bath and line is :speech(:wren, text) {
      for token in intent.tokens(text) {
        expect game.stage.lexicon.history.any(step => step.form.starts_with(token))
      }
    }
  }
}

test "wherever a word is wanted, forgetting it gets it back and leaves the mood alone" {
  var game = Game(each(0..3))
  lines = each(["I forget", "look"], ["xyzzy", "xyzzy"])
  while not game.is_over() {
    if game.waiting is :quiz(quiz) {
      var forgetful = copy game
      shown = forgetful.type_line(lines[0]) + forgetful.type_line(lines[1])
      expect shown.contains("{game.said_for(quiz.meaning)} (")
      expect forgetful.stage.mood == game.stage.mood
      expect forgetful.stage.lexicon.history == game.stage.lexicon.history
    }

    game.respond(:wait)
  }
}

test "in a conversation in the bath, forgetting gets each word that she used or is listening for" {
  for game in prompts(
    now => now.waiting is :talk(_) and not now.is_on_the_phone(),
    seed: each(0..3),
  ) {
    :talk(talk) = game.waiting else panic("it's a conversation")
    var forgetful = copy game
    shown = forgetful.type_line("I forget")
    for meant in passage.slots(talk.cue) + talk.replies.map(reply => reply.0) {
      expect shown.contains(" {game.said_for(meant)} (")
    }
  }
}

test "when she asks for any others, forgetting finds them one at a time, but never the towel" {
  var game = at_the_rummage()
  for word in game.stage.lexicon.words() {
    if game.tally.has_come_up(word) or game.form(word) == "woof" { continue }
    expect game.type_line("I forget").contains(" {game.form(word)} (")
  }

  expect game.type_line("I forget").contains("nothing that you need to remember")
}

test "telling her whether I've got any more gives no word away" {
  game = at_the_rummage()
  game.expect_alike(each("No, I haven't got any more", "no, sorry", "no, no"), "no")
  game.expect_alike(each("Yes, I've got one", "yes"), "look")
}

test "but naming a thing or a person gets its word, and no other" {
  (line, meant) = each(("No, I haven't got the pink one", Meaning.sign), ("yes, Mum", Meaning.mum))
  var game = at_the_rummage()
  shown = game.type_line(line)
  expect game.stage.lexicon.words().filter(word => shown.contains(" {game.form(word)} ("))
    == [game.word_for(meant)]
}

test "two words in a list are both mine, even if they also make a compound" {
  game = at_the_rummage()
  expect game.said_for(:stay) == "blibglug"
  expect game.ending_for("woof, blib, glug", "glug") == game.ending_for("glug", "glug")
}

test "wherever a word is wanted, the help starts afresh, and comes with a kind word" {
  var game = Game(each(0..3))
  while not game.is_over() {
    if copy game.waiting is :quiz(quiz) {
      kindnesses = if game.is_on_the_phone() {
        kindnesses_on_the_phone[..]
      } else {
        kindnesses_in_the_tub[..]
      }

      expect game.type_line("xyzzy").contains("...?")
      shown = game.type_line("xyzzy")
      expect kindnesses.any(kindness => shown.contains(kindness))
      expect game.type_line("xyzzy").contains("together: \"{game.said_for(quiz.meaning)}\"")
    } else {
      game.respond(:wait)
    }
  }
}

test "each way of typing an act is that act, and Wren's reaction is shown" {
  (verb, act) = each(
    ("splash", Act.splash),
    ("soak", Act.splash),
    ("tease", Act.tease),
    ("tickle", Act.tease),
    ("poke", Act.tease),
    ("comfort", Act.comfort),
    ("hug", Act.comfort),
    ("cuddle", Act.comfort),
  )
  var in_the_bath = Game(1), grown_up = at_the_call(seed: 1)
  expect in_the_bath.type_line("{verb} her").contains(mood.in_the_tub(:calm, act))
  shown = grown_up.type_line("I {verb} her")
  expect shown.contains(mood.on_the_phone(grown_up.stage.mood, act))
}

test "a hug is a hug, even if I don't know what to say" {
  expect Game(1).type_line("hug, I don't know what to say").contains("The mood is tender.")
}

test "a question about a word is answered, even if I add that I've forgotten" {
  var game = played(["blib"])
  expect game.type_line("What does blib mean? I forget").contains("Wren squeezes the soap")
}

test "wherever we are, a doubt after an act or a question doesn't undo it" {
  for game in prompts(now => now.stage.age > 3) {
    for doubt in doubts {
      for act in Act.all { game.expect_alike("{act.name}, {doubt}", act.name) }

      // When she asks for any others, every word is a right answer.
      if game.waiting is :rummage { continue }
      var asking = copy game
      expect asking.type_line("what does glug mean? {doubt}").contains("heel catches the chain")
      expect asking.waiting == game.waiting and asking.tally.yours == game.tally.yours
    }
  }
}

test "a doubt with English round it shows no more than the doubt does" {
  at_the_call().expect_alike(each("What? Sorry, I forget", "What, love? No idea"), "I forget")
}

test "a word by itself brings back even an upset mood, but a near miss brings back none" {
  var game = played(["tease", "tease", "blib", "comfort", "zing", "blib", "glug", "blib", "woof"])
  _ = game.type_line("blub")
  expect game.stage.mood == :calm
  _ = game.type_line("blib")
  expect game.stage.mood == :cross
}

test "only a thing's word can be stretched, and never the towel's" {
  var game = at_first_stretch()
  expect game.type_line(each("woof", game.said_for(:mum))).contains("some room left in it")
}

test "our own word for yes agrees to a stretch" {
  var game = at_first_stretch()
  game.skip_until(now => now.is_stretching_to(:leaving))
  var in_english = copy game
  expect game.type_line(game.said_for(:yes)) == in_english.type_line("yes")
}

test "a word with a question mark is an answer, unless she has just used it" {
  var game = at_first_talk()
  game.expect_alike("{game.said_for(:no)}?", game.said_for(:no))
}

test "from the age of eight, Wren has no English even in free play" {
  for game in prompts(now => now.waiting is :play and now.stage.age >= 8) {
    var chatting = copy game
    for word in game.stage.lexicon.words().filter(word => game.form(word) != "woof") {
      for _ in 0..3 { _ = chatting.type_line(game.form(word)) }
    }

    for line in chatting.stage.transcript[game.stage.transcript.size..] {
      if line is :speech(:wren, text) {
        expect intent.tokens(text).all(token => game.stage.lexicon.find(token) is not none)
      }
    }
  }
}

test "the noise that's suggested isn't one that I've used already" {
  var game = played(["zizz"])
  expect not game.type_line("I forget").contains("such as \"zizz\"")
}

test "at every naming, the noise that's suggested will do, even if I've used Wren's first choice" {
  for later in prompts(now => now.waiting is :name(_))[1..] {
    :name(naming) = later.waiting else panic("it's a naming")
    var game = played([naming.noises[0]])
    while game.waiting != later.waiting {
      expect not game.is_over()
      is_pointed_at = game.waiting is :play and game.nameless().has(naming)
      _ = game.type_line(if is_pointed_at { naming.meaning.name } else { "" })
    }

    suggested = game.type_line("I forget").split('"').get(1) else panic("no noise")
    _ = game.type_line(suggested)
    expect game.stage.lexicon.word_for(naming.meaning) is some(word)
      and game.form(word) == suggested
  }
}

test "`help` lists what can be typed" {
  var game = at_first_quiz()
  expect game.type_line("help").contains("splash, tease or comfort, to change the mood")
}

test "\"What's wrong, love?\" is said to her, and doesn't show the towel's word" {
  var game = at_the_call()
  expect game.type_line("What's wrong, love?").contains("Wren: Yes. Please.")
  expect not game.type_line("words").contains("woof")
  expect game.type_line("What was our word for love?").contains("Wren says \"woof\"")
}

test "\"what, the soap?\" is a right translation" {
  expect at_first_translation().ending_for("what, the soap?", "blib") == "You both still had:"
}

// Each prompt from when the telephone rings until the ending is up.
fn call_prompts(seed: Int = usual_seed) -> List<Game> {
  prompts(now => now.is_on_the_phone() and now.waiting is not :afterward, seed)
}

// Each prompt in the baths, and the one under the ending.
fn other_prompts() -> List<Game> {
  prompts(now => not now.is_on_the_phone() or now.waiting is :afterward)
}

// Everything that has a word, by a key word and as it's listed.
fn Game.english(self) -> List<Text> {
  named = Meaning.all.filter(meant => @stage.lexicon.word_for(meant) is not none)
  named.flat_map(meant => ["{meant.name}", "{meant.gloss}"])
}

test "all through the call, English after \"what\" or \"why\" is plain speech" {
  opening = each("What,", "What's that,", "why")
  for game in call_prompts() {
    for english in game.english() {
      game.expect_alike("{opening} {english}?", "well, {english}?")
    }
  }
}

test "but it asks if it says that it's after a word, and so does a question with a word in it" {
  question = each("what's our word for", "what did we call", "remind me of", "why blib and")
  for game in call_prompts() {
    for english in game.english() {
      game.expect_alike("{question} {english}?", "ask {question} {english}")
    }
  }
}

test "and a question about nothing that has a word still holds my place" {
  for game in call_prompts() { game.expect_alike("what, the flannel?", "ask xyzzy") }
}

test "before the call and after it, \"what\" asks by any English" {
  for game in other_prompts() {
    for english in game.english() { game.expect_alike("what, {english}?", "ask {english}") }
  }
}

// Wren has just said "Humma blibthing", which is that Mum is gone for good.
fn at_the_news() -> Game { at_the_call().when_she_breaks_the_news() }

test "forgetting what she said doesn't cost me a word that she never said" {
  var game = at_the_news()
  shown = game.type_line("I forget")
  expect shown.contains("humma (cheeky): Mum") and shown.contains("blibthing (sad): gone for good")
  expect game.ending_for("pidder", "pidder") == "You kept these for her:"
}

test "a word that I ask about as I forget is shown, though she never said it" {
  var game = at_the_news()
  expect game.type_line("what does woof mean? I forget").contains("\"woof\" means the towel")
  expect game.tally.keeper(game.word_for(:towel)) == :together
}

// Our words in the last thing that Wren said, as they were printed.
fn Game.just_used(self) -> List<WordId> {
  some(:speech(_, text)) =
    @stage.transcript.last_where(line => line is :speech(:wren, _)) else panic("she has spoken")
  Set.of(intent.tokens(text).filter_map(token => @stage.lexicon.find(token))).keys()
}

test "in a conversation on the telephone, any way to get help lists just the words that she used" {
  for game in call_prompts(seed: each(0..6)) {
    :talk(talk) = game.waiting else continue
    var lines = ["?", "what?", "hint", "ask", "xyzzy", "I'm not sure, is it woof?"] + doubts[..]
    if talk.topics().has(:yes) { lines.push("we aren't sure") }
    for line in lines {
      var forgetful = copy game
      shown = forgetful.type_line(line)
      listed = game.stage.lexicon.words().filter(word => shown.contains(" {game.form(word)} ("))
      expect listed == game.just_used().sorted()
      expect forgetful.tally.helped == game.tally.helped.union(Set.of(listed))
    }
  }
}

test "\"it isn't pidder, it's pitter\" keeps the word as it was" {
  var game = copy prompts(now => now.waiting is :slip(tried) and tried.form == "pidder")[0]
  expect game.type_line("it isn't pidder, it's pitter").contains("gets it on the third go")
  expect game.said_for(:rain) == "pitter"
}

test "\"of course not\" doesn't agree to a stretch" {
  at_first_stretch().expect_alike("of course not", "no")
}

test "\"isn't\" and \"don't say\" refuse a stretch" {
  var game = at_first_stretch()
  expect game.type_line("it isn't blib").contains("some room left in it")
  expect game.type_line("don't say blib, say zing").contains("\"zing\" has stretched")
}

test "wherever there's a choice, each way of refusing a word does just what \"not\" does" {
  refusal = each("isn't", "wasn’t", "don't say")
  for game in choices() {
    (hers, other) = game.hers_and_other() else panic("there's a choice")
    in_pieces = "{hers[..2]}-{hers[2..]}"
    asides: List<Text> = ["", hers, other, in_pieces, "ok", "tease", "I remember {other},"]
    for refused in [hers, other, in_pieces, "{hers}x", "ok"] {
      for aside in asides {
        game.expect_alike("{aside} {refusal} {refused}", "{aside} not {refused}")
        game.expect_alike("{refusal} {refused}, {aside}", "not {refused}, {aside}")
      }
    }
  }
}

test "at every stretch, \"course not\" is a no, and still refuses a word straight after it" {
  for game in prompts(now => now.waiting is :stretch(_)) {
    (hers, other) = game.hers_and_other() else panic("there's a choice")
    for before in ["", "of", "no, of", "{other}, of", "{hers}? Of"] {
      game.expect_alike("{before} course not", "{before} no")
      game.expect_alike("{before} course not, use {other}", "{before} no, use {other}")
    }

    for word in [hers, other] { game.expect_alike("of course not {word}", "no") }
    game.expect_alike("of course", "yes")
  }
}

test "after \"course not\" and a pause, another word is my offer, but hers is still refused" {
  pause = each(",", "!", "...", " —")
  for game in prompts(now => now.waiting is :stretch(_)) {
    (hers, other) = game.hers_and_other() else panic("there's a choice")
    game.expect_alike("of course not{pause} {other}", "no, {other}")
    game.expect_alike("of course not{pause} not {other}", "no")
    for refused in [hers, "{hers}x", "{hers[..2]}-{hers[2..]}"] {
      game.expect_alike("of course not{pause} {refused} is taken", "no")
    }
  }
}

test "a private word that looks like a refusal is still that word" {
  (name, typed) = each(("wasnt", "wasn't"), ("dontsay", "don't say"), ("coursenot", "course not"))
  var game = played(["blib", name, "blib", "glug", "blib", "woof"])
  game.skip_until(now => now.is_stretching_to(:no))
  _ = game.type_line("{typed}, please")
  expect game.said_for(:no) == name
}

test "\"Look, I'm sorry\" is said to her, and isn't pointing" {
  var game = at_the_news()
  expect game.type_line("Look, I'm sorry").contains("You weren't to know it would be a Tuesday.")
  expect game.type_line("point tap").contains("You catch yourself pointing")
}

test "all through the call, whatever follows \"look\" is plain speech" {
  opening = each("Look,", "look at", "I look")
  for game in call_prompts() {
    ours = game.stage.lexicon.words().map(word => game.form(word))
    for rest in game.english() + ours + ours.map(form => "{form}?") {
      game.expect_alike("{opening} {rest}", "well, {rest}")
    }
  }
}

test "but \"look\" by itself still repeats the prompt, and \"point\" still points" {
  for game in call_prompts() {
    game.expect_alike("Look!", "again")
    var pointing = copy game
    expect pointing.type_line("point at the tap").contains("You catch yourself pointing")
  }
}

test "before the call and after it, \"look at\" points" {
  for game in other_prompts() { game.expect_alike("look at the tap", "point at the tap") }
}

test "saying her hint back doesn't mean that I kept the word" {
  var game = at_the_call().when_asked_for(:towel)
  expect game.type_line("wiff").contains("Wren: Woo...?")
  expect game.ending_for("woof", "woof") == "You kept these for her:"
  expect game.ending_for("woo", "woof") == "You found these together:"
  shown = game.type_line("woo")
  expect shown.contains("Near enough.") and shown.contains("Woof. That's it.")
}

test "before any hint, a near try earns the word" {
  var game = at_the_call().when_asked_for(:duck)
  expect game.ending_for("bobo", "bobbo") == "You kept these for her:"
}

test "whatever she has hinted at, a near try moves on and shows it, and only all of it is mine" {
  (before, after) =
    each(("", ""), ("I'm not sure, is it ", "?"), ("I remember ", ""), ("look, ", ""))
  for asked in call_prompts() {
    :quiz(quiz) = asked.waiting else continue
    var game = copy asked
    expect game.type_line("xyzzy").contains("...?")

    // Nothing in between makes her forget that she has hinted.
    for line in ["hug", "look", "help", "ask glug"] { _ = game.type_line(line) }

    word = game.word_for(quiz.meaning)
    for step in game.stage.lexicon.history.filter(step => step.word == word) {
      (form, most) = (step.form, step.form[..step.form.size - 1])
      for near in [most, "{most}x", "{form}x"] {
        var trying = copy game
        expect trying.type_line("{before}{near}{after}").contains("Near enough.")
        expect trying.waiting != game.waiting and trying.tally.keeper(word) == :together
      }

      for whole in [form, "{form[..2]}-{form[2..]}", "{most}, no, {form}", "{form} or {most}"] {
        var trying = copy game
        _ = trying.type_line("{before}{whole}{after}")
        expect trying.waiting != game.waiting and trying.tally.keeper(word) == :you
      }
    }
  }
}

test "her hint changes nothing for a near try at another word, or in the bath" {
  var game = at_the_call().when_asked_for(:duck)
  _ = game.type_line("xyzzy")
  expect game.ending_for("bobbo and nimni", "nimnim") == "You kept these for her:"

  var near = at_first_quiz()
  _ = near.type_line("xyzzy")
  var whole = copy near
  expect near.type_line("bli").ends_with(whole.type_line("blib")) and near.tally == whole.tally
}

test "wherever we are, the beats left change just when Wren waits for something new" {
  line = each("", "blib", "bwib", "woof", "eek", "tease", "yes", "no", "point tap", "I forget")
  for game in prompts(now => now.waiting is not :afterward) {
    var after_line = copy game
    _ = after_line.type_line(line)
    is_new = after_line.waiting != game.waiting
    expect (after_line.beats_left() != game.beats_left()) == is_new
    expect not is_new
      or after_line.stage.transcript.last() is some(:aside(text))
        and text.starts_with("The mood is")
  }
}

// The line prints the change and the prompt, and nothing but the word's sound is any different.
fn Game.expect_correction(edit self, line: Str, was: Str, form: Str) {
  before = copy self
  shown = @type_line(line)
  change = "  * \"{was}\" has turned into \"{form}\"."
  expect shown == "\nYou try it again, and Wren lets you.\n\n{change}\n{@type_line("look")}"
  expect @standing() == before.standing() and @agenda == before.agenda

  (known, knew) = (@stage.lexicon, before.stage.lexicon)
  expect known.words() == knew.words() and known.find(was) == known.find(form)
  for word in knew.words() {
    expect known.form(word) == if knew.form(word) == was { form } else { knew.form(word) }
    expect known.meanings(word) == knew.meanings(word) and known.mood(word) == knew.mood(word)
  }
}

// The line does just what it would if there were no word to correct.
fn Game.expect_no_correction(self, line: Str) {
  var one = copy self, other = Game { ..self, correctable: none }
  expect "{line}: {one.type_line(line)}" == "{line}: {other.type_line(line)}"
  expect one.standing() == other.standing()
}

test "a typo is corrected, and it's the new sound that Wren mispronounces" {
  var game = played(["bilb"])
  game.expect_correction("no I meant blib", "bilb", "blib")
  shown = game.type_line("zing")
  expect shown.contains("Wren holds the blib up") and shown.contains("Wren: Bwib!")
  expect game.type_line("bwib").contains("\"blib\" has turned into \"bwib\".")
  expect game.type_line("words").contains("bwib (calm): the soap\n    zing (calm): the pink sign")
}

test "a correction is a later moment, in its own mood and the scene of the word's birth" {
  var game = played(["splash", "bilb", "comfort"])
  game.expect_correction("Oops, I meant BLIB!", "bilb", "blib")
  (_, some(later)) = game.type_line(each("ask blib", "ask bilb")).cut_text("It was born giddy.\n\n")
    else panic("no birth")
  expect later.starts_with(
    "  | You are 3, and the mood is calm, because you comforted her. Wren squeezes"
  )
  expect later.contains(
    "your head. You try it again, and Wren lets you.\n  | \"bilb\" has turned into"
  )
  expect game.type_line("words").contains("blib (giddy): the soap")

  _ = game.type_line("zing")
  expect game.type_line("ask zing").contains("The whole bath turns pink.")
}

test "a word can be corrected again, or back, and Wren is still waiting for her answer" {
  var game = played(["blib", "zing", "blib", "gulg"])
  game.expect_correction("I meant glug", "gulg", "glug")
  game.expect_correction("I meant glug-glug", "glug", "glugglug")
  game.expect_correction("I meant glug", "glugglug", "glug")
  game.expect_correction("I meant blub", "glug", "blub")
  expect game.type_line("blib").contains("The words work.")
}

test "the towel's word can be corrected after a chat, and then ends the bath" {
  var game = after_the_opening(towel: "eppg")
  _ = game.type_line("blib")
  game.expect_correction("sorry, I meant woof", "eppg", "woof")
  expect game.type_line("woof").contains("Four years old")
}

// The player has just given this name. The other words are those of `at_first_play`, and Wren's.
fn after_naming(meant: Meaning, name: Str) -> Game {
  var game = at_first_play().when_asked_to_name(meant)
  _ = game.type_line(name)
  game
}

test "a mispronunciation that she has already tried keeps its sound" {
  var game = after_naming(:rain, "pittre")
  game.expect_correction("I meant pitter", "pittre", "pitter")
  game.expect_alike("I meant pitter", "pitter")
  expect game.type_line("").contains("\"pitter\" has turned into \"piddre\".")
}

test "a word that's corrected to her way of saying it doesn't then turn into itself" {
  var game = after_naming(:rain, "pittre")
  game.expect_correction("I meant piddre", "pittre", "piddre")
  var undecided = copy game
  expect not game.type_line(each("piddre", "", "tease", "comfort")).contains("turned into")
  expect game.said_for(:rain) == "piddre" and game.waiting is :name(_)

  undecided.expect_correction("I meant pitter", "piddre", "pitter")
  undecided.expect_alike("not piddre", "no")
  expect undecided.type_line("piddre").contains("\"pitter\" has turned into \"piddre\".")
}

test "a correction can't take another word's sound, or one that she's trying out for it" {
  at_first_slip().expect_no_correction(each("I meant blib", "I meant bwib", "I meant b-wib"))
  at_first_quiz().expect_alike("I meant blib", "blib")

  var game = with_a_long_compound()
  for line in ["tap", "plink"] { _ = game.type_line(line) }
  game.expect_no_correction("I meant blibberty zingaling")
}

test "my own compound can be corrected, even to how it's said in full" {
  var game = with_a_long_compound()
  game.expect_correction("I meant blibberty zingaling", "blizingaling", "blibbertyzingaling")
}

test "it's my word that's corrected, though Wren has made a compound since" {
  var game = after_naming(:sorry, "mubm")
  expect game.stage.lexicon.history.last()?.meaning == :secret
  game.expect_correction("I meant mumb", "mubm", "mumb")
}

test "it's too late once she has turned down a name or moved on, and her own word is never mine to correct" {
  Game(1).expect_no_correction("I meant blib")
  played([""]).expect_no_correction("I meant blib")
  played(["bilb", each("pink", "bilb", "I meant", "")]).expect_no_correction("I meant blib")
  played(["blib", "zign", each("comfort", "bwib", "")]).expect_no_correction("no I meant zing")
  expect played(["blib", "pink", "I meant pinko"]).said_for(:sign) == "pinko"

  var game = at_first_play()
  for line in ["point spider", ""] {
    _ = game.type_line(line)
    game.expect_no_correction("I meant wuff")
  }
}

test "with no word, English, the same word or a doubt, the line is heard as any other" {
  game = each(played(["glug"]), played(["blib", "glug"]), at_first_quiz())
  game.expect_no_correction("I meant {each("", "the sign", "help", "glug", "gl-ug", "no idea")}")
}

test "whatever I name, I can correct it until she turns down a name or waits for something new" {
  between =
    each("look", "help", "words", "ask kwirp", "I forget", "tease", "no", "zing", "point tap", "")
  for naming in prompts(now => now.waiting is :name(_)) {
    var named = copy naming
    _ = named.type_line("kwirp")
    var game = copy named
    shown = game.type_line(between)
    is_turned_down = shown.contains("wrinkles her nose") or shown.contains("shakes her head")
    if game.waiting == named.waiting and not is_turned_down {
      game.expect_correction("I meant kwip", "kwirp", "kwip")
    } else {
      expect not game.type_line("I meant kwip").contains("\"kwirp\" has turned")
    }
  }
}

// What's shown after these lines if the rest is left to Wren, apart from moments brought back.
fn story_after(lines: [Str]) -> List<Text> {
  var game = played(lines)
  shown = game.stage.transcript.size
  game.skip_until(now => now.is_over())
  page.render(game.stage.transcript[shown..].filter(line => line is not :recalled(_)), 10_000)
}

test "after a correction, the story is the one that I'd have had without the typo" {
  expect story_after(["bilb", "I meant blib"]) == story_after(["blib"])
}

test "not really remembering her word, or asking what it means, doesn't make it mine" {
  game = Game(usual_seed).when_she_rings()
  (line, plain) = each(
    ("I don't really remember gurra", "I forget"),
    ("I can't quite recall gurra", "I forget"),
    ("gurra? what does gurra mean?", "ask gurra"),
  )
  expect game.ending_for(line, "gurra") == "She kept these for you:"
  game.expect_alike(line, plain)
}

test "a question about two of her words asks, even after a \"sorry\"" {
  Game(usual_seed)
    .when_she_breaks_the_news()
    .expect_alike("sorry, what does lala giddlethith mean?", "ask lala")
}

// The doubt in each of its wordings: with "recall" for "remember", and with a word inside it.
fn wordings_of(doubt: Str) -> List<Text> {
  var wordings: List<Text> = [doubt]
  wordings.push_unique(doubt.replace("remember", "recall"))
  for wording in copy wordings {
    (most, some(last)) = wording.cut_last(' ') else continue
    for hedge in ["really", "even", "quite"] { wordings.push("{most} {hedge} {last}") }
  }

  wordings
}

test "wherever we are, every wording of forgetting gets the same help" {
  for game in every_prompt() {
    for wording in doubts.flat_map(wordings_of) { game.expect_alike(wording, "hint") }
  }
}

const preambles = ["sorry,", "no, love,", "blib?", "xyzzy... um,", "I remember woof, but"]

test "in any conversation, \"what does it mean\" asks, whatever speech comes before it" {
  for game in prompts(now => now.waiting is :talk(_)) {
    for words in ["glug", "gl-ug", "glugx", "glug zing"] {
      for question in ["what does {words} mean?", "what does {words} mean? I forget"] {
        for preamble in preambles { game.expect_alike("{preamble} {question}", question) }
      }
    }
  }
}

test "whatever she says on the telephone, owning up to not knowing it shows it and earns nothing" {
  for game in call_prompts(seed: each(0..3)).filter(now => now.waiting is :talk(_)) {
    for word in game.just_used() {
      form = game.form(word)
      lines = doubts.flat_map(wordings_of).map(wording => "{wording} {form}")
        + (preambles[..] + ["look,"]).map(preamble => "{preamble} what does {form} mean, Wren?")
      for line in lines {
        var lost = copy game
        lost.respond(lost.understand(line))
        expect (line, lost.tally.yours) == (line, game.tally.yours)
        expect lost.tally.helped.has(word) and lost.waiting == game.waiting
      }
    }
  }
}

test "\"what about bundo?\" answers her, and earns the word" {
  game = Game(1).when_asked_for(:towel)
  line = each("what about bundo?", "what was it... bundo?", "why, bundo of course")
  expect game.ending_for(line, "bundo") == "You kept these for her:"
}

test "\"what about\" offers another word, or a name" {
  game = Game(1).when_asked_for_others()
  expect game.ending_for("what about hoosh?", "hoosh") == "You kept these for her:"
  expect played(["what about blib"]).said_for(:soap) == "blib"
}

test "whichever word she asks for, a line that wonders about it answers, unless it asks what it means" {
  opening = each("what", "what about", "What was it...", "what's", "why,", "what did we call it,")
  for game in prompts(now => now.waiting is :quiz(_)) {
    answer = game.plain_answer() else panic("she is asking")
    for said in [answer, "{answer[..2]} {answer[2..]}", "{answer}x"] {
      game.expect_alike("{opening} {said}?", said)
      for verb in ["mean", "means"] {
        game.expect_alike("{opening} {said} {verb}?", "ask {answer}")
      }
    }

    other = if answer == "blib" { "glug" } else { "blib" }
    game.expect_alike("{opening} {other}?", "ask {other}")
  }
}

// The towel has this name. Wren is asking for any others, and then for the towel's word.
fn asked_for_the_towel(towel: Str) -> List<Game> {
  var game = after_the_opening(towel: towel)
  expect game.said_for(:towel) == towel
  for_others = game.when_asked_for_others()
  [for_others, for_others.when_asked_for(:towel)]
}

test "the first piece of my answer may be a \"what\" or a \"why\"" {
  (towel, answer) = each(("whatsit", "what's it"), ("whyzee", "why-zee"))
  asked_for_the_towel(towel)[1].expect_alike(answer, towel)
}

test "when she wants a name or any others, \"what about\" is \"how about\", whatever is round it" {
  for game in prompts(now => now.waiting is :name(_) | :rummage) {
    for rest in ["", "kwirp", "glug?", "zing glug", "the duck", "the flannel", "glug? I forget"] {
      for before in ["", "well,"] {
        game.expect_alike("{before} what about {rest}", "{before} how about {rest}")
      }
    }
  }
}

test "anywhere else, \"what about\" asks about a word that she doesn't want" {
  for game in prompts(now => now.waiting is not :name(_) | :rummage) {
    game.expect_alike("what about glug?", "ask glug")
  }
}

test "\"snuggle up? I'm not sure\" earns \"snuggleup\"" {
  game = played(["", "", "", "", "", "snuggle up"]).when_asked_for(:towel)
  expect game.ending_for("snuggle up? I'm not sure", "snuggleup") == "You kept these for her:"
}

fn Game.tally_after(self, line: Str) -> Tally {
  var game = copy self
  game.respond(game.understand(line))
  game.tally
}

fn Game.earns(self, line: Str, meant: Meaning) -> Bool {
  @tally_after(line).yours.has(@word_for(meant))
}

const curt_doubts = ["not sure", "no idea", "do not know", "can't remember", "forgotten"]

// The answer with each doubt before it, and then after it.
fn with_doubts(answer: Str, pause: Str) -> List<Text> {
  (doubts[..] + curt_doubts + ["I'm not really sure", "oh, I just can't recall"]).flat_map(
    doubt => ["{doubt}{pause} {answer}", "{answer}{pause} {doubt}"]
  )
}

test "a right answer is mine, whatever English its pieces are, with any doubt before or after it" {
  name = each("snuggle up", "wrap me", "a choo", "zip it up", "so so", "forget me not", "point y")
  for game in asked_for_the_towel(name.replace(" ", "")) {
    for answer in ["", " ", "-"].map(gap => name.replace(" ", gap)) {
      lines = ["?", ",", ""].flat_map(pause => with_doubts(answer, pause)) + [answer]
      expect lines.filter(line => not game.earns(line, :towel)) == []
    }
  }
}

test "even pieces that could begin the doubt are my answer, if a pause or a hyphen shows it" {
  name = each("i do", "fizz im", "kiw i", "we have")
  for game in asked_for_the_towel(name.replace(" ", "")) {
    lines = with_doubts(name, "?") + with_doubts(name.replace(" ", "-"), "")
    expect lines.filter(line => not game.earns(line, :towel)) == []
  }
}

test "no part of a doubt is ever heard as my word, or as the end of half of it" {
  doubt = each(doubts[..] + curt_doubts + ["I don't really know", "I can't quite recall"])

  // "Zo" is too short to be a near try by itself.
  tokens = intent.tokens("zo {doubt}")
  for start in 0..tokens.size {
    for end in max(start + 1, 2)..=tokens.size {
      towel = tokens[start..end].join("")
      if intent.is_english(towel) { continue }
      for game in asked_for_the_towel(towel) {
        expect not game.earns(doubt, :towel) and not game.earns("zo? {doubt}", :towel)
      }
    }
  }
}

test "\"me-ow\" calls the cat \"meow\"" {
  (line, name) = each(("me-ow", "meow"), ("a-choo", "achoo"), ("let's call it a-choo", "achoo"))
  var game = Game(1).when_asked_to_name(:cat)
  _ = game.type_line(line)
  expect game.said_for(:cat) == name
}

const name_pieces = ["a", "me", "I", "remember", "what", "about", "call", "blib", "kwirp"]

test "a hyphenated name that Wren accepts has all of its pieces, whatever leads in to it" {
  lead_in = each("", "let's call it", "what about", "oh-oh, it's a", "I remember blib, so")
  (first, second) = (each(name_pieces), each(name_pieces))

  // The soap is "blib", and she wants a word for the sign.
  for ending in ["", "-zog", "-blib-zog"] {
    name = "{first}-{second}{ending}"
    known = played(["blib", "{lead_in} {name}"]).stage.lexicon
    if known.word_for(:sign) is some(word) {
      expect known.form(word).ends_with(name.replace("-", "").lower_ascii())
    }
  }
}

test "and she accepts one that isn't mostly English, without its lead-in" {
  lead_in = each("well,", "let's call it", "what about", "oh-oh, it's a", "it's -")
  for first in name_pieces {
    expect played(["{lead_in} {first}-zog"]).said_for(:soap) == "{first.lower_ascii()}zog"
  }

  expect Game(1).type_line("{lead_in} up-a-daisy").contains("wrinkles her nose")
  expect played(["meow"]).type_line("{lead_in} me-ow").contains("That one is the soap already.")
}

test "Wren keeps a word that I said her way twice, though it's nothing like the old sound" {
  var game = played(["slib", "zing", "wib", "glug", "wib"], usual_seed)
  game.skip_until(now => now.waiting is :translation(_))
  expect game.ending_for("the soap", "wib") == "You both still had:"
}

test "whatever she makes of a word, saying it her way is just the practice that my way would be" {
  // Her way may be near mine, far from it, a stammer, or one slip from the sign's "wub".
  name = each("blib", "slib", "skiddle", "shush", "nanny", "oo", "буль")
  for meant in [Meaning.soap, :sign, :rain] {
    var game = Game(1)
    while not (game.waiting is :slip(attempt) and game.first_meaning(attempt.word) == meant) {
      _ = game.type_line(match game.waiting {
        :name(naming) if naming.meaning == meant => name
        :name(Naming { meaning: :sign, .. }) => "wub"
        else => ""
      })
    }

    (hers, mine) = game.hers_and_other() else panic("there's a choice")
    other = game.said_for(if meant == :soap { :sign } else { :soap })
    for line in ["*", "*?", "*, yes, *", "{mine} or *", "{other} and *", "*, not {other}"] {
      expect game.tally_after(line.replace("*", hers)) == game.tally_after(line.replace("*", mine))
    }

    var once = copy game.tally
    once.practise(game.word_for(meant))
    for line in [hers, "{hers[..2]}-{hers[2..]}"] { expect game.tally_after(line) == once }
    for line in ["not {hers}", "tease", ""] { expect game.tally_after(line) == game.tally }
  }
}

test "\"I'll never forget her\" is said to Wren, and doesn't cost me Mum's word" {
  game = Game(usual_seed).when_she_breaks_the_news()
  expect game.tally_after("I'll never forget her") == game.tally
  game.expect_alike("I'll never forget her", "I'll miss her")
}

test "wherever we are, \"never forget\" is plain speech, and hides no real doubt beside it" {
  lines = ["*", "I'll * her", "I will * glug", "* woof", "I'd * it, but I forget", "dunno, I *"]
  for game in every_prompt() {
    for line in lines {
      game.expect_alike(line.replace("*", "never forget"), line.replace("*", "never miss"))
    }
  }
}

test "the talk round a correction isn't part of its word" {
  var game = played(["bilb"])
  line = each("I meant to say blib", "I meant blib not bilb", "I meant blib, sorry")
  game.expect_correction(line, "bilb", "blib")
}

test "putting her right about one word doesn't rename another" {
  at_first_slip().expect_alike("no, I meant blib, not bwib", "blib")
}

test "\"oops I meant blib\" doesn't call the sign \"oopsimeantblib\"" {
  var game = played(["blib"])
  expect game.type_line("oops I meant blib").contains("That one is the soap already.")
}

test "at every naming, an \"oops\" before \"I meant\" makes no difference, correction or not" {
  for game in prompts(now => now.waiting is :name(_)) {
    for rest in ["", "blib", "kwirp", "to say kwirp", "a-choo", "blib zing", "the duck"] {
      game.expect_alike("Oops, I meant {rest}", "I meant {rest}")
    }
  }
}

test "any other \"oops\" is a noise like the rest" {
  name = each("oops", "oops a daisy kins", "oops-i-meant-zig-zog")
  expect played([name]).said_for(:soap) == name.replace(" ", "").replace("-", "")
}

// With this seed, Wren rings because Mum has died.
const usual_seed = 2

// These name the soap and the sign, put Wren's "bwib" right, and name the plughole.
const first_words = ["blib", "zing", "blib", "glug"]

// It's the first free play, and the player has done nothing to change the mood.
fn after_the_opening(towel: Str = "woof", seed: Int = 1) -> Game {
  played(first_words[..] + ["blib", towel], seed)
}

fn every_prompt(seed: Int = usual_seed) -> List<Game> { prompts(_ => true, seed) }

// Each prompt at which Wren asks what a word meant.
fn translations() -> List<Game> {
  prompts(now => now.waiting is :translation(_), is_talkative: true)
}

fn Game.is_stretching_to(self, feeling: Meaning) -> Bool {
  @waiting is :stretch(proposal) and proposal.stretching.feeling == feeling
}

// The game as it will be at that point, if everything until then is left to Wren.
fn Game.when(self, is_there: fn(Game) -> Bool) -> Game {
  var game = copy self
  game.skip_until(is_there)
  game
}

fn Game.when_asked_to_name(self, meant: Meaning) -> Game {
  @when(now => now.waiting is :name(naming) and naming.meaning == meant)
}

fn Game.when_she_rings(self) -> Game { @when(now => now.is_on_the_phone()) }

fn Game.when_she_breaks_the_news(self) -> Game {
  var game = @when_she_rings()
  game.respond(:wait)
  game
}

// On the telephone, Wren is asking for this one's word.
fn Game.when_asked_for(self, meant: Meaning) -> Game {
  @when(now => now.is_on_the_phone() and now.waiting is :quiz(quiz) and quiz.meaning == meant)
}

// Wren is asking "Have you got any more?"
fn Game.when_asked_for_others(self) -> Game { @when(now => now.waiting is :rummage) }

fn at_the_rummage(seed: Int = usual_seed) -> Game { at_the_call(seed).when_asked_for_others() }

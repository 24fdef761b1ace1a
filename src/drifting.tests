// Wren's mispronunciations and stretches, and refusing them.

// Wren is offering "blib" for 'no'.
fn at_first_stretch() -> Game { after_the_opening().when(now => now.is_stretching_to(:no)) }

fn choices() -> List<Game> { prompts(now => now.hers_and_other() is not none) }

// Whether the line leads to a step that leaves a word sounding like this.
fn Game.would_change(self, line: Str, form: Str) -> Bool {
  var game = copy self
  game.respond(game.understand(line))
  game.stage.lexicon.history[@stage.lexicon.history.size..].any(step => step.form == form)
}

// ---- Mispronouncing ----

test "a mispronunciation sticks unless Wren is helped" {
  taken_up = played(["blib", "zing", each("bwib", "tease", "splash", "")])
  expect taken_up.said_for(:soap) == "bwib"
  helped = played(["blib", "zing", each("no, blib", "comfort")])
  expect helped.said_for(:soap) == "blib" and helped.waiting is :name(_)
}

test "the old way of saying a word is still understood" {
  var game = played(["slippy", "zing", "wippy", "glug"])
  expect game.type_line("slippy").contains("The words work.")
}

// ---- Stretching ----

test "Wren stretches a word that was born in the mood she's in" {
  var calm = played(first_words)
  calm.skip_until(now => now.is_stretching_to(:no))
  expect calm.type_line("ok").contains("\"blib\" has stretched from the soap to 'no'")

  var cross = played(["blib", "zing", "blib", "tease", "tease", "glug"])
  cross.skip_until(now => now.is_stretching_to(:no))
  expect cross.type_line("").contains("\"glug\" has stretched from the draining water to 'no'")
}

test "the player can offer another word, but not one that has a feeling already" {
  var game = played(first_words)
  game.skip_until(now => now.is_stretching_to(:no))
  _ = game.type_line("zing")
  game.skip_until(now => now.is_stretching_to(:yes))
  expect game.type_line("zing").contains("some room left in it")
  expect game.type_line("zing, glug").contains("Nobody else would see")
  expect game.said_for(:no) == "zing" and game.said_for(:yes) == "glug"
}

test "only a thing's word can be stretched, and never the towel's" {
  var game = at_first_stretch()
  expect game.type_line(each("woof", game.said_for(:mum))).contains("some room left in it")
}

test "our own word for yes agrees to a stretch" {
  var game = at_first_stretch()
  game.skip_until(now => now.is_stretching_to(:leaving))
  var in_english = copy game
  expect game.type_line(game.said_for(:yes)) == in_english.type_line("yes")
}

test "the word for the draining water comes to mean anyone leaving" {
  var game = at_first_talk()
  shown = game.type_line("glug?")
  expect shown.contains("Wren's heel catches the chain.") and shown.contains("the suitcase")
  expect shown.contains("\"glug\" has stretched from the draining water to 'anyone leaving'.")
  expect game.waiting is :talk(_)
}

// ---- Refusing a word by name ----

test "a mispronunciation that's refused by name doesn't stick" {
  game = at_first_slip()
  game.expect_alike(each("not bwib, blib", "blib, not bwib"), "blib")
  game.expect_alike("not blib, bwib", "bwib")
  game.expect_alike("not bwib", "no")
}

test "after a tease that refuses her way, she's still waiting, and I can change my mind" {
  var game = played(["well, what about blib?", "zing"])
  expect game.type_line("tease, not bwib").contains("The mood is cheeky. Say it her way")
  expect game.type_line("I meant bwib").contains("\"blib\" has turned into \"bwib\".")
  expect game.type_line("words").contains("bwib (calm): the soap\n    zing (calm): the pink sign")
}

test "a word that's refused by name isn't stretched" {
  at_first_stretch().expect_alike("not blib", "no")
}

test "\"it isn't pidder, it's pitter\" keeps the word as it was" {
  var game = copy prompts(now => now.waiting is :slip(tried) and tried.form == "pidder")[0]
  expect game.type_line("it isn't pidder, it's pitter").contains("gets it on the third go")
  expect game.said_for(:rain) == "pitter"
}

test "\"isn't\" and \"don't say\" refuse a stretch" {
  var game = at_first_stretch()
  expect game.type_line("it isn't blib").contains("some room left in it")
  expect game.type_line("don't say blib, say zing").contains("\"zing\" has stretched")
}

test "wherever there's a choice, the rest of the line decides it" {
  for game in choices() {
    (hers, other) = game.hers_and_other() else panic("there's a choice")
    for (refused, chosen) in [(hers, other), (other, hers)] {
      game.expect_alike("not {refused}, {chosen}", chosen)
      game.expect_alike("{chosen}, not {refused}", chosen)
      game.expect_alike("not {refused}", "no")
      game.expect_alike("not {refused} and not {chosen}", "no")
    }

    game.expect_alike("not {other}, ok", "ok")
    game.expect_alike("not ok", "no")
  }
}

test "whatever else is in the line, a word never changes in a way that it refuses" {
  is_in_pieces = each(false, true)
  wording = each("not", "isn't", "wasn't", "don't say")
  for game in choices() {
    (hers, other) = game.hers_and_other() else panic("there's a choice")
    yes = if game.stage.lexicon.word_for(:yes) is some(word) { game.form(word) } else { "yes" }
    asides: List<Text> = ["", hers, "{hers}x", other, yes, "ok", "not", "tease", "I remember"]
    refusal = if is_in_pieces { "{wording} {hers[..2]}-{hers[2..]}" } else { "{wording} {hers}" }
    lines = asides.flat_map(before => asides.map(after => "{before}, {refusal}, {after}"))
    expect lines.filter(line => game.would_change(line, hers)) == []
  }
}

test "wherever there's a choice, each way of refusing a word does just what \"not\" does" {
  refusal = each("isn't", "wasn’t", "don't say")
  for game in choices() {
    (hers, other) = game.hers_and_other() else panic("there's a choice")
    in_pieces = "{hers[..2]}-{hers[2..]}"
    asides: List<Text> = ["", hers, other, in_pieces, "ok", "tease", "I remember {other},"]
    for refused in [hers, other, in_pieces, "{hers}x", "ok"] {
      for aside in asides {
        game.expect_alike("{aside} {refusal} {refused}", "{aside} not {refused}")
        game.expect_alike("{refusal} {refused}, {aside}", "not {refused}, {aside}")
      }
    }
  }
}

test "a private word that looks like a refusal is still that word" {
  (name, typed) = each(("wasnt", "wasn't"), ("dontsay", "don't say"), ("coursenot", "course not"))
  var game = played(["blib", name, "blib", "glug", "blib", "woof"])
  game.skip_until(now => now.is_stretching_to(:no))
  _ = game.type_line("{typed}, please")
  expect game.said_for(:no) == name
}

// ---- "Of course not" ----

test "\"of course not\" doesn't agree to a stretch" {
  at_first_stretch().expect_alike("of course not", "no")
}

test "at every stretch, \"course not\" is a no, and still refuses a word straight after it" {
  for game in prompts(now => now.waiting is :stretch(_)) {
    (hers, other) = game.hers_and_other() else panic("there's a choice")
    for before in ["", "of", "no, of", "{other}, of", "{hers}? Of"] {
      game.expect_alike("{before} course not", "{before} no")
      game.expect_alike("{before} course not, use {other}", "{before} no, use {other}")
    }

    for word in [hers, other] { game.expect_alike("of course not {word}", "no") }
    game.expect_alike("of course", "yes")
  }
}

test "after \"course not\" and a pause, another word is my offer, but hers is still refused" {
  pause = each(",", "!", "...", " —")
  for game in prompts(now => now.waiting is :stretch(_)) {
    (hers, other) = game.hers_and_other() else panic("there's a choice")
    game.expect_alike("of course not{pause} {other}", "no, {other}")
    game.expect_alike("of course not{pause} not {other}", "no")
    for refused in [hers, "{hers}x", "{hers[..2]}-{hers[2..]}"] {
      game.expect_alike("of course not{pause} {refused} is taken", "no")
    }
  }
}

test "a comma after \"course not\" is a pause, and a quotation mark isn't" {
  var game = at_first_stretch()
  for line in ["of course not, blib", "of course not zing", "of course not \"zing\""] {
    expect game.type_line(line).contains("some room left in it")
  }

  expect game.type_line("of course not, zing").contains("\"zing\" has stretched from the pink sign")
}

test "a pause after \"course not\" makes no offer in what follows \"I remember\"" {
  at_first_stretch().expect_alike("I remember, of course not, zing", "no")
}

test "nor does it if \"no\" and the offer spell another of our words" {
  var game = after_the_opening(towel: "nozing").when(now => now.is_stretching_to(:no))
  game.expect_alike("of course not, zing", "no")
  game.expect_alike("of course not, zing, zing", "zing")
}

test "no word is heard across the pause before an offer" {
  game = played(["blib", "zing", "blib", "coursenotzing", "blib", "woof"])
  game.when(now => now.is_stretching_to(:no)).expect_alike("of course not, zing", "zing")
}

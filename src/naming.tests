// Making up words.

const name_pieces = ["a", "me", "I", "remember", "what", "about", "call", "blib", "kwirp"]

// ---- Names ----

test "English is no name, and Wren has one ready" {
  var game = Game(1)
  expect game.type_line("soap").contains("a noise of your own")
  expect game.stage.lexicon.words().is_empty()
  expect game.type_line("").contains("means the soap")
}

test "Wren's own words steer round the player's, and round English" {
  var game = Game(1)
  _ = game.type_line("glug")
  expect game.unused("glug") == "glugo" and game.unused("duck") == "ducko"
}

test "the noise that's suggested isn't one that I've used already" {
  var game = played(["zizz"])
  expect not game.type_line("I forget").contains("such as \"zizz\"")
}

test "at every naming, the noise that's suggested will do, even if I've used Wren's first choice" {
  for later in prompts(now => now.waiting is :name(_))[1..] {
    :name(naming) = later.waiting else panic("it's a naming")
    var game = played([naming.noises[0]])
    while game.waiting != later.waiting {
      expect not game.is_over()
      is_pointed_at = game.waiting is :play and game.nameless().has(naming)
      _ = game.type_line(if is_pointed_at { naming.meaning.name } else { "" })
    }

    suggested = game.type_line("I forget").split('"').get(1) else panic("no noise")
    _ = game.type_line(suggested)
    expect game.stage.lexicon.word_for(naming.meaning) is some(word)
      and game.form(word) == suggested
  }
}

test "\"me-ow\" calls the cat \"meow\"" {
  (line, name) = each(("me-ow", "meow"), ("a-choo", "achoo"), ("let's call it a-choo", "achoo"))
  var game = Game(1).when_asked_to_name(:cat)
  _ = game.type_line(line)
  expect game.said_for(:cat) == name
}

test "a hyphenated name that Wren accepts has all of its pieces, whatever leads in to it" {
  lead_in = each("", "let's call it", "what about", "oh-oh, it's a", "I remember blib, so")
  (first, second) = (each(name_pieces), each(name_pieces))

  // The soap is "blib", and she wants a word for the sign.
  for ending in ["", "-zog", "-blib-zog"] {
    name = "{first}-{second}{ending}"
    known = played(["blib", "{lead_in} {name}"]).stage.lexicon
    if known.word_for(:sign) is some(word) {
      expect known.form(word).ends_with(name.replace("-", "").lower_ascii())
    }
  }
}

test "and she accepts one that isn't mostly English, without its lead-in" {
  lead_in = each("well,", "let's call it", "what about", "oh-oh, it's a", "it's -")
  for first in name_pieces {
    expect played(["{lead_in} {first}-zog"]).said_for(:soap) == "{first.lower_ascii()}zog"
  }

  expect Game(1).type_line("{lead_in} up-a-daisy").contains("wrinkles her nose")
  expect played(["meow"]).type_line("{lead_in} me-ow").contains("That one is the soap already.")
}

test "\"oops I meant blib\" doesn't call the sign \"oopsimeantblib\"" {
  var game = played(["blib"])
  expect game.type_line("oops I meant blib").contains("That one is the soap already.")
}

test "at every naming, an \"oops\" before \"I meant\" makes no difference, correction or not" {
  for game in prompts(now => now.waiting is :name(_)) {
    for rest in ["", "blib", "kwirp", "to say kwirp", "a-choo", "blib zing", "the duck"] {
      game.expect_alike("Oops, I meant {rest}", "I meant {rest}")
    }
  }
}

test "any other \"oops\" is a noise like the rest" {
  name = each("oops", "oops a daisy kins", "oops-i-meant-zig-zog")
  expect played([name]).said_for(:soap) == name.replace(" ", "").replace("-", "")
}

test "a word can be asked about after its accented letter is mispronounced" {
  var game = played(["b\u{301}", "zing", ""])
  expect game.type_line("ask m\u{301}").contains("Wren squeezes the soap")
}

test "wherever an accent ends up, every word is read back as it's written" {
  letter = Char(u8(each(97..=122)))
  accent = each("\u{301}", "\u{323}")
  soap = each("{letter}{accent}", "{letter} {accent}", "{letter}{letter}a")
  var game = played([soap, "{accent}{letter}", "", "{accent}o"]).when_she_rings()
  for step in game.stage.lexicon.history { expect splitting.tokens(step.form) == [step.form] }
}

// ---- Compounds ----

test "a compound is made of the words as I said them, even if one has changed since" {
  var game = played(["blib", "zing", "bwib", "glug", "blib", "woof", "spider"])
  name = each("blib zing", "bwib zing", "zing blib")
  _ = game.type_line(name)
  expect game.type_line("ask {name}").contains("You point at the spider")
}

test "a worn-down compound, said in full, can't be given to something else" {
  var game = with_a_long_compound()
  in_full = each("blibbertyzingaling", "blibberty zingaling")
  _ = game.type_line("tap")
  expect game.type_line(in_full).contains("That one is the spider already.")
  expect game.type_line("ask {in_full}").contains("You point at the spider")
  expect game.unused("blibbertyzingaling") == "blibbertyzingalingo"
}

test "in the power cut, two words are glued and the towel comes to mean more" {
  var game = at_first_talk()
  game.skip_until(now => now.stage.age >= 7)
  expect game.said_for(:safe) == "woof"
  shown = game.type_line("ask blib glug")
  expect shown.contains("\"blibglug\" (blib + glug) means 'don't go'. It was born scared.")
}

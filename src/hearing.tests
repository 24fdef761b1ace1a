import ./lexicon { Memory }

// Word 0 is the soap, word 1 is the plughole, and word 2 is the rain.
fn three_words() -> Lexicon {
  var known = Lexicon()
  memory = Memory { age: 3, mood: :calm, act: none, scene: "A bath.", outcome: "A word." }
  _ = known.coin(:coined, "soop", :soap, memory)
  _ = known.coin(:coined, "glug", :plughole, memory)
  _ = known.coin(:coined, "glugglug", :rain, memory)
  known
}

fn heard(line: Str) -> Heard { hear(three_words(), intent.tokens(line)) }
fn offered(line: Str) -> Offer { offer(three_words(), intent.speech(line).name()) }

test "words are picked out of a sentence" {
  expect heard("the soop is in the glug") == Heard { words: [0, 1] }
  expect heard("glug glug glug") == Heard { words: [2, 1] }
  expect heard("glog") == Heard { words: [1], slips: [1] }
  expect heard("wibble") == Heard { strangers: 1 }
}

test "English is never mistaken for a near miss" {
  expect heard("soap") == Heard { english: [:soap] }
  expect heard("duck") == Heard {}
}

test "a name has to be new, and not English" {
  expect offered("let's call it Rub-a-dub") == :fresh("rubadub")
  expect offered("soop glug") == :pair("soop", "glug")
  expect offered("glug glug") == :taken(2)
  expect offered(each("duck", "it's a duck", "it is", "spl ash", "eat the soap")) == :english
}

test "a worn-down compound is understood when it's said in full" {
  var known = three_words()
  _ = known.coin(:glued("soop", "glug"), "sooglug", :stay, known.birth(0).memory)
  expect hear(known, intent.tokens(each("sooglug", "soopglug", "soop glug"))).words == [3]
}

fn chosen(known: Lexicon, line: Str) -> Choice { choice(known, "thoop", intent.tokens(line)) }

test "a refused word is taken out whole, even if it's typed in pieces" {
  expect chosen(three_words(), "not th-oop, soop").rest == ["soop"]
  expect chosen(three_words(), "soop, not glug glug").rest == ["soop"]
  expect chosen(three_words(), "glug, not") == Choice { rest: ["glug"] }
  expect chosen(three_words(), "not glog").refused_words(three_words()) == [1]
}

test "a word that has a \"not\" in it can still be said" {
  var known = three_words()
  _ = known.coin(:coined, "notwib", :duck, known.birth(0).memory)
  expect chosen(known, "not wib").rest == ["not", "wib"]
}

test "a near miss needs three letters, and may be of any way that the word has been said" {
  var known = three_words()
  _ = known.mispronounce(0, "zup", known.birth(0).memory)
  expect hear(known, [each("sop", "zub")]) == Heard { words: [0], slips: [0] }
  expect hear(known, ["zu"]) == Heard { strangers: 1 }
}

fn meant(line: Str) -> Text? { meant_sound(three_words(), intent.speech(line)) }

test "a correction's word is the rest of the line, closed up" {
  opening = each("I meant", "no I meant", "Oops, i MEANT:", "Sorry... I meant")
  expect meant("{opening} {each("blib", "\"BLIB\"?", "bl-ib", "b lib!")}") == "blib"
  expect meant("{opening} a-choo") == "achoo" and meant("{opening} soop glug") == "soopglug"
  expect meant("{opening} up-a-daisy") == "upadaisy"
  expect meant("{opening} cafe \u{301}") == "café"
}

test "no other wording is a correction" {
  opening = each("", "meant", "I mean", "no no I meant", "oops sorry I meant", "well, I meant")
  expect meant("{opening} blib") is none
}

test "a correction has to have a word, and not an English one" {
  expect meant("I meant {each("", "123", "ducks", "the sign", "eat the soap", "quit", "a gain")}")
    is none
}

test "whatever the word is, \"to say\" before it and \"not\" or \"sorry\" after it change nothing" {
  opening = each("I meant", "no, I meant", "oops I meant", "sorry, I meant")
  word = each("blib", "b lib", "a-choo", "to sing zog-zig", "blib-not", "", "ducks", "the sign")
  for before in ["", "to say", "to say:"] {
    for after in ["", " not bilb", ", sorry", "! Sorry, not bilb", " - not b-ilb, sorry", " not"] {
      expect meant("{opening} {before} {word}{after}") == meant("I meant {word}")
    }
  }
}

test "but with a hyphen, each of those is a piece of the word" {
  word = each("blib-not", "not-blib", "zog-sorry-zig", "zog not-zig", "to-say-blib", "to say-blib")
  expect meant("I meant {word}") == word.replace("-", "").replace(" ", "")
}

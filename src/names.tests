import ./hearing { three_words }
import ./splitting

fn offered(line: Str) -> Offer {
  speech = splitting.split(line)
  offer(three_words(), name_in(speech, speech.tokens))
}

test "a name has to be new, and not English" {
  expect offered("let's call it Rub-a-dub") == :fresh("rubadub")
  expect offered("soop glug") == :pair("soop", "glug")
  expect offered("glug glug") == :taken(2)
  expect offered(each("duck", "it's a duck", "it is", "spl ash", "eat the soap")) == :english
}

fn meant(line: Str) -> Text? { meant_sound(three_words(), splitting.split(line)) }

test "a correction's word is the rest of the line, closed up" {
  opening = each("I meant", "no I meant", "Oops, i MEANT:", "Sorry... I meant")
  expect meant("{opening} {each("blib", "\"BLIB\"?", "bl-ib", "b lib!")}") == "blib"
  expect meant("{opening} a-choo") == "achoo" and meant("{opening} soop glug") == "soopglug"
  expect meant("{opening} up-a-daisy") == "upadaisy"
  expect meant("{opening} cafe \u{301}") == "café"
}

test "no other wording is a correction" {
  opening = each("", "meant", "I mean", "no no I meant", "oops sorry I meant", "well, I meant")
  expect meant("{opening} blib") is none
}

test "a correction has to have a word, and not an English one" {
  expect meant("I meant {each("", "123", "ducks", "the sign", "eat the soap", "quit", "a gain")}")
    is none
}

test "whatever the word is, \"to say\" before it and \"not\" or \"sorry\" after it change nothing" {
  opening = each("I meant", "no, I meant", "oops I meant", "sorry, I meant")
  word = each("blib", "b lib", "a-choo", "to sing zog-zig", "blib-not", "", "ducks", "the sign")
  for before in ["", "to say", "to say:"] {
    for after in ["", " not bilb", ", sorry", "! Sorry, not bilb", " - not b-ilb, sorry", " not"] {
      expect meant("{opening} {before} {word}{after}") == meant("I meant {word}")
    }
  }
}

test "but with a hyphen, each of those is a piece of the word" {
  word = each("blib-not", "not-blib", "zog-sorry-zig", "zog not-zig", "to-say-blib", "to say-blib")
  expect meant("I meant {word}") == word.replace("-", "").replace(" ", "")
}

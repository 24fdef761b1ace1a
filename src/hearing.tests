import ./lexicon { Memory }
import ./splitting

// Word 0 is the soap, word 1 is the plughole, and word 2 is the rain.
pub fn three_words() -> Lexicon {
  var known = Lexicon()
  memory = Memory { age: 3, mood: :calm, act: none, scene: "A bath.", outcome: "A word." }
  _ = known.coin(:coined, "soop", :soap, memory)
  _ = known.coin(:coined, "glug", :plughole, memory)
  _ = known.coin(:coined, "glugglug", :rain, memory)
  known
}

fn heard(line: Str) -> Heard { hear(three_words(), splitting.tokens(line)) }

test "words are picked out of a sentence" {
  expect heard("the soop is in the glug") == Heard { words: [0, 1] }
  expect heard("glug glug glug") == Heard { words: [2, 1] }
  expect heard("glog") == Heard { words: [1], near_misses: [1] }
  expect heard("wibble") == Heard { strangers: 1 }
}

test "English is never mistaken for a near miss" {
  expect heard("soap") == Heard { english: [:soap] }
  expect heard("duck") == Heard {}
}

test "a worn-down compound is understood when it's said in full" {
  var known = three_words()
  _ = known.coin(:glued("soop", "glug"), "sooglug", :stay, known.birth(0).memory)
  expect hear(known, splitting.tokens(each("sooglug", "soopglug", "soop glug"))).words == [3]
}

test "a near miss needs three letters, and may be of any way that the word has been said" {
  var known = three_words()
  _ = known.change_sound(0, "zup", :mispronunciation, known.birth(0).memory)
  expect hear(known, [each("sop", "zub")]) == Heard { words: [0], near_misses: [0] }
  expect hear(known, ["zu"]) == Heard { strangers: 1 }
}

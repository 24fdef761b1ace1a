fn memory(mood: Mood) -> Memory {
  Memory { age: 3, mood, act: none, scene: "A bath.", outcome: "A word." }
}

test "a word drifts, and keeps its mood, its old sound and its old meaning" {
  var lexicon = Lexicon()
  word = lexicon.coin(:coined, "glug", :plughole, memory(:giddy)).word
  expect lexicon.change_sound(word, "gwug", :mispronunciation, memory(:cross)).change
    == :mispronounced("glug")
  expect lexicon.stretch(word, :leaving, memory(:sad)).change == :stretched(:plughole)

  expect lexicon.words() == [word]
  expect lexicon.form(word) == "gwug" and lexicon.mood(word) == :giddy
  expect lexicon.find("glug") == word and lexicon.find("gwug") == word
  expect lexicon.meanings(word) == [:plughole, :leaving]
  expect lexicon.word_for(:leaving) == word and lexicon.word_for(:soap) is none
}

test "a word is corrected, and can be corrected back" {
  var lexicon = Lexicon()
  word = lexicon.coin(:coined, "gulg", :plughole, memory(:giddy)).word
  expect lexicon.change_sound(word, "glug", :correction, memory(:cross)).change
    == :corrected("gulg")
  expect lexicon.form(word) == "glug" and lexicon.find("gulg") == word

  expect lexicon.change_sound(word, "gulg", :correction, memory(:sad)).change == :corrected("glug")
  expect lexicon.form(word) == "gulg" and lexicon.find("glug") == word
  expect lexicon.words() == [word]
  expect lexicon.meanings(word) == [:plughole] and lexicon.mood(word) == :giddy
}

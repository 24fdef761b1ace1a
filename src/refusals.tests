import ./hearing { three_words }
import ./splitting

fn chosen(known: Lexicon, line: Str) -> Choice { choice(known, "thoop", splitting.tokens(line)) }

test "a refused word is taken out whole, even if it's typed in pieces" {
  expect chosen(three_words(), "not th-oop, soop").rest == ["soop"]
  expect chosen(three_words(), "soop, not glug glug").rest == ["soop"]
  expect chosen(three_words(), "glug, not") == Choice { rest: ["glug"] }
  expect chosen(three_words(), "not glog").refused_words(three_words()) == [1]
}

test "a word that has a \"not\" in it can still be said" {
  var known = three_words()
  _ = known.coin(:coined, "notwib", :duck, known.birth(0).memory)
  expect chosen(known, "not wib").rest == ["not", "wib"]
}

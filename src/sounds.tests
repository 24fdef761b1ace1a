test "each impediment has its own slips" {
  expect mispronounce("slippy", :toddler) == "wippy"
  expect mispronounce("glug", :toddler) == "gwug"
  expect mispronounce("pitter", :cold) == "pidder"
  expect mispronounce("fizz", :gap_tooth) == "fith"
  expect mispronounce("thumb", :gap_tooth) == "thuthumb"
  expect mispronounce("мыло", :cold) == "ммыло"
}

test "a mispronounced word is never the same word" (word: Text, impediment: Impediment) {
  if not word.is_empty() { expect mispronounce(word, impediment) != word }
}

test "only a long pair is worn down" {
  expect glue("blib", "glug") == "blibglug"
  expect glue("slippery", "gurgle") == "sligurgle"
}

expect beginning("gloop") == "gloo" and beginning("moo") == "m"

test "one slip is recognized, and two aren't" {
  expect is_one_slip(each("glog", "glu", "gulg", "gluug", "aglug"), "glug")
  expect not is_one_slip(each("glug", "gl", "gloog", "gugl", ""), "glug")
}

test "each impediment has its own slips" {
  expect mispronounce("slippy", :toddler) == "wippy"
  expect mispronounce("glug", :toddler) == "gwug"
  expect mispronounce("pitter", :cold) == "pidder"
  expect mispronounce("fizz", :gap_tooth) == "fith"
  expect mispronounce("thumb", :gap_tooth) == "thuthumb"
  expect mispronounce("мыло", :cold) == "ммыло"
}

test "a mispronounced word is never the same word" (word: Text, impediment: Impediment) {
  if not word.is_empty() { expect mispronounce(word, impediment) != word }
}

test "only a long pair is worn down" {
  expect glue("blib", "glug") == "blibglug"
  expect glue("slippery", "gurgle") == "sligurgle"
}

expect beginning("gloop") == "gloo" and beginning("moo") == "m"

test "one wrong letter is a near miss, and two aren't" {
  expect is_near_miss(each("glog", "glu", "gulg", "gluug", "aglug"), "glug")
  expect not is_near_miss(each("glug", "gl", "gloog", "gugl", ""), "glug")
}

fn words_up_to(size: Int) -> List<Text> {
  if size == 0 { return [""] }
  words_up_to(size - 1).flat_map(word => ["{word}a", "{word}b", "{word}𐐨"]) + [""]
}

// Makes every near miss of the word, one by one.
fn near_misses_of(word: Str) -> List<Text> {
  letters = word.char_list().map(letter => "{letter}")
  var misses = List<Text>()
  for at in 0..=letters.size {
    (before, after) = (letters[..at].join(""), letters[at..])
    for letter in ["a", "b", "𐐨"] { misses.push(before + letter + after.join("")) }
    if after.size >= 1 {
      for letter in ["", "a", "b", "𐐨"] { misses.push(before + letter + after[1..].join("")) }
    }

    if after.size >= 2 {
      misses.push(before + after[1] + after[0] + after[2..].join(""))
    }
  }

  misses.filter(miss => miss != word)
}

test "among all short words, a near miss is a letter added, dropped, changed or swapped" {
  words = words_up_to(4)
  for word in words {
    misses = near_misses_of(word)
    expect words.filter(other => is_near_miss(word, other))
      == words.filter(other => misses.has(other))
  }
}

// Judges the sound that the player offers for a word, as its name or as a correction.
import unicode
import ./lexicon { Lexicon, WordId, word_said }
import ./splitting { Speech }
import ./vocabulary

// What the player has offered as a name.
pub type Offer = fresh(Text) | pair(head: Text, tail: Text) | taken(WordId) | english

pub fn offer(lexicon: Lexicon, name: [Text]) -> Offer {
  claim if result is :fresh(form) { word_said(lexicon.history, form) is none }

  form = unicode.nfc(name.join(""))
  if lexicon.find(form) is some(word) { return :taken(word) }
  if name is [head, tail] and lexicon.find(head) is not none and lexicon.find(tail) is not none {
    return :pair(head, tail)
  }

  is_mostly_english = 2 * name.count(token => vocabulary.is_english(token)) > name.size
  if name.is_empty() or is_mostly_english or vocabulary.is_english(form) { return :english }
  :fresh(form)
}

// The line as a name, without its lead-in. A piece that a hyphen joins to the name is part of it.
// `tokens` are those of the speech, as Wren takes them.
pub fn name_in(speech: Speech, tokens: [Text]) -> [Text] {
  // It's all of the line from some token on, and no hyphen joins that one to what was dropped.
  claim result == tokens.last_items(result.size)
  claim not speech.has_hyphen_before(tokens.size - result.size)

  var start = if tokens is ["oops", "i", "meant", ..] { 1 } else { 0 }
  start += lead_in_size(tokens[start..])
  while speech.has_hyphen_before(start) { start -= 1 }
  tokens[start..]
}

// How many tokens the likes of "let's call it" take.
fn lead_in_size(said: [Text]) -> Int {
  said.find_where(token => not vocabulary.is_small_word(token)) else said.size
}

// The WORD of "I meant WORD", unless it's missing or is English. Unlike a name, it has no lead-in.
pub fn meant_sound(lexicon: Lexicon, speech: Speech) -> Text? {
  rest = try meant_in(speech)
  form = unicode.nfc(rest.join(""))

  // The small words that it begins with aren't held against it.
  judged = rest[lead_in_size(rest)..]
  if offer(lexicon, judged) is :english or vocabulary.is_english(form) { none } else { form }
}

// The WORD of "I meant WORD", if the line is worded as a correction. It may have more round it, as
// in "I meant to say blib, not bilb".
fn meant_in(speech: Speech) -> List<Text>? {
  opening = if speech.tokens is ["no" | "oops" | "sorry", ..] { 1 } else { 0 }
  start = match speech.tokens[opening..] {
    ["i", "meant", "to", "say", ..] if not speech.has_hyphen_before(opening + 4) => opening + 4
    ["i", "meant", ..] => opening + 2
    else => return none
  }

  var word = List<Text>()
  for at in start..speech.tokens.size {
    if speech.tokens[at] is "not" | "sorry" and not speech.is_hyphenated(at) { break }
    word.push(speech.tokens[at])
  }

  word
}

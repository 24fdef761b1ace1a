// Tells what kind of question a line is, and which words it's about.
import ./hearing { hear, longest_word }
import ./lexicon { Lexicon }
import ./meaning { Meaning }
import ./splitting { Speech }
import ./vocabulary { asking, has_phrase, without_i }

pub fn opens_by_asking(said: [Text]) -> Bool { said is [verb, ..] and asking.words().has(verb) }

// Whether it may be a question for Wren, such as "what's wrong, love?", and not one about a word.
pub fn is_everyday_question(all: [Text]) -> Bool {
  opens_by_wondering(all) and not has_phrase(all, "word for") and not has_phrase(all, "we call")
}

// Whether it may offer a word, as "what was it... glug?" does, and not ask about it.
pub fn may_be_a_guess(all: [Text]) -> Bool {
  opens_by_wondering(all) and not all.has("mean") and not all.has("means")
}

fn opens_by_wondering(all: [Text]) -> Bool { without_i(all) is ["what" | "whats" | "why", ..] }

// Whether "what about" starts here, and can't be part of a hyphenated name.
pub fn is_suggestion_at(speech: Speech, at: Int) -> Bool {
  speech.tokens[at..] is ["what", "about", ..] and not speech.is_hyphenated(at)
}

// The WORDS of the line's first "what does WORDS mean" in which they're all ours, or nearly.
pub fn asked_about(lexicon: Lexicon, tokens: [Text]) -> [Text]? {
  var at = 0
  while at < tokens.size {
    if tokens[at..] is not ["what", "does", ..] {
      at += 1
      continue
    }

    start = at + 2
    at = start
    while word_size(lexicon, tokens[at..]) is some(size) { at += size }
    if at > start and tokens[at..] is ["mean", ..] { return tokens[start..at] }
  }

  none
}

// How many tokens one of our words takes, if they open with one, or with a near miss.
fn word_size(lexicon: Lexicon, tokens: [Text]) -> Int? {
  if longest_word(lexicon, tokens) is some((_, size)) { return size }
  if hear(lexicon, tokens.first_items(1)).words.is_empty() { none } else { 1 }
}

// The meaning that the tokens end with, worded as the game shows it. Its key words may not say
// which it is, as with "don't go".
pub fn closing_gloss(tokens: [Text]) -> Meaning? {
  Meaning.all.first_where(meant => {
    gloss = splitting.tokens(meant.gloss)
    tokens.last_items(gloss.size) == gloss
  })
}

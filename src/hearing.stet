// Picks the private words out of what the player says.
import ./lexicon { Lexicon, Step, WordId, is_said_as, word_said }
import ./meaning { Meaning }
import ./sounds
import ./vocabulary

pub data Heard {
  words: List<WordId> = [],
  absorbed: List<WordId> = [],     // other words, which were heard as pieces of those
  near_misses: List<WordId> = [],  // those of the words that were only nearly right
  english: List<Meaning> = [],     // what was said in English, though there's a word for it
  strangers: Size = 0,             // how many tokens were neither private nor known English
}

// Two words side by side are heard as their compound, but may have been meant apart.
pub fn Heard.spoken(self) -> List<WordId> { @words + @absorbed }

// The tokens, said without a pause.
pub spec fn run_together(tokens: [Text]) -> [u8] { tokens.join("") }

// The word that the tokens make when they're run together, if there is one.
pub spec fn spelled(lexicon: Lexicon, tokens: [Text]) -> WordId? {
  word_said(lexicon.history, run_together(tokens))
}

// Whether the token at this position isn't a piece of a longer word.
pub spec fn stands_alone(lexicon: Lexicon, tokens: [Text], at: Int) -> Bool {
  not tokens.has("") and every start in 0..tokens.size {
    every end in start + 2..=tokens.size {
      if start <= at < end { spelled(lexicon, tokens[start..end]) is none }
    }
  }
}

// Whether the line leaves no doubt that it has this word in it.
pub spec fn says_plainly(lexicon: Lexicon, tokens: [Text], word: WordId) -> Bool {
  (tokens.size > 0 and not tokens.has("") and spelled(lexicon, tokens) == word)
    or any at, token in tokens {
      stands_alone(lexicon, tokens, at) and word_said(lexicon.history, token) == word
    }
}

// Whether all of the word is in the line, whole or in pieces, in a way that it has been said.
pub spec fn spells_out(lexicon: Lexicon, tokens: [Text], word: WordId) -> Bool {
  any start in 0..tokens.size {
    any end in start + 1..=tokens.size { spelled(lexicon, tokens[start..end]) == word }
  }
}

// Whether the word is in the line at all: whole, in pieces, or as a near miss.
pub spec fn may_say(lexicon: Lexicon, tokens: [Text], word: WordId) -> Bool {
  any start in 0..tokens.size {
    near_miss(lexicon, tokens[start]) == word
      or any end in start + 1..=tokens.size { spelled(lexicon, tokens[start..end]) == word }
  }
}

// Whether the line leaves no doubt that it has the English for this, which has a word.
pub spec fn names_plainly(lexicon: Lexicon, tokens: [Text], meant: Meaning) -> Bool {
  lexicon.word_for(meant) is not none and any at, token in tokens {
    stands_alone(lexicon, tokens, at)
      and word_said(lexicon.history, token) is none
      and meaning.from_english(token) == meant
  }
}

pub spec fn may_name(tokens: [Text], meant: Meaning) -> Bool {
  any at in 0..tokens.size { meaning.from_english(tokens[at]) == meant }
}

pub fn hear(lexicon: Lexicon, tokens: [Text]) -> Heard {
  // Any way that a word has been said is heard as exactly that word, whole or in pieces.
  claim if tokens.size > 0 and not tokens.has("") and spelled(lexicon, tokens) is some(word) {
    result.words == [word] and result.near_misses.is_empty() and result.english.is_empty()
  }

  // So is a word in a longer line, and the English for anything that has a word.
  claim every word: WordId {
    if says_plainly(lexicon, tokens, word) { result.words.has(word) }
  }

  claim every meant: Meaning {
    if names_plainly(lexicon, tokens, meant) { result.english.has(meant) }
  }

  // A word that makes another with its neighbours isn't lost.
  claim every token in tokens {
    if word_said(lexicon.history, token) is some(word) {
      result.words.has(word) or result.absorbed.has(word)
    }
  }

  // Nothing is heard that wasn't said, or nearly said.
  claim every word in result.words { may_say(lexicon, tokens, word) }
  claim every word in result.absorbed { may_say(lexicon, tokens, word) }
  claim every meant in result.english { may_name(tokens, meant) }

  var heard = Heard {}, at = 0
  while at < tokens.size {
    invariant every place, token in tokens {
      if place < at
          and stands_alone(lexicon, tokens, place)
          and word_said(lexicon.history, token) is some(word) {
        heard.words.has(word)
      }
    }

    invariant if at == 0 {
      heard.words.is_empty() and heard.near_misses.is_empty() and heard.english.is_empty()
    }

    invariant if at > 0 and not tokens.has("") and spelled(lexicon, tokens) is some(word) {
      at == tokens.size
        and heard.words == [word]
        and heard.near_misses.is_empty()
        and heard.english.is_empty()
    }

    if longest_word(lexicon, tokens[at..]) is some((word, length)) {
      prove if length == 1 { word_said(lexicon.history, tokens[at]) == word }

      heard.words.push(word)
      at += length
      continue
    }

    token = tokens[at]
    prove run_together(tokens[at..][..1]) == token
    at += 1
    if meaning.from_english(token) is some(meant) {
      if lexicon.word_for(meant) is not none { heard.english.push(meant) }
    } else if vocabulary.is_english(token) {
      continue
    } else if near_miss(lexicon, token) is some(word) {
      heard.words.push(word)
      heard.near_misses.push_unique(word)
    } else {
      heard.strangers += 1
    }
  }

  heard.absorbed = other_words(lexicon, tokens, Set.of(heard.words))
  heard
}

// Each token that's a word by itself, apart from the words that were heard.
fn other_words(lexicon: Lexicon, tokens: [Text], heard: Set<WordId>) -> List<WordId> {
  claim every token in tokens {
    if word_said(lexicon.history, token) is some(word) { heard.has(word) or result.has(word) }
  }

  claim every word in result { may_say(lexicon, tokens, word) }

  var others = List<WordId>()
  for at, token in tokens {
    prove run_together(tokens[at..at + 1]) == token

    if lexicon.find(token) is some(word) and not heard.has(word) { others.push(word) }
  }

  others
}

// Whether the word is really there, whatever near misses of it the line has too.
pub fn has_all_of(lexicon: Lexicon, tokens: [Text], word: WordId) -> Bool {
  claim if result { spells_out(lexicon, tokens, word) }
  claim if says_plainly(lexicon, tokens, word) { result }
  claim every token in tokens {
    if word_said(lexicon.history, token) == word { result }
  }

  for at, token in tokens {
    prove run_together(tokens[at..at + 1]) == token

    if lexicon.find(token) == word or longest_word(lexicon, tokens[at..])?.0 == word { return true }
  }

  false
}

// A word may be typed in pieces, as in "glug glug". Returns the word and how many tokens it takes.
pub fn longest_word(lexicon: Lexicon, tokens: [Text]) -> (WordId, Int)? {
  claim if result is some((word, size)) {
    1 <= size <= tokens.size and spelled(lexicon, tokens[..size]) == word
  }

  claim every size in 1..=tokens.size {
    if not tokens.has("") and spelled(lexicon, tokens[..size]) is not none {
      result is some((_, longest)) and size <= longest
    }
  }

  var length = 0
  for at, step in lexicon.history {
    invariant length == 0 or spelled(lexicon, tokens[..length]) is not none
    invariant every size in length + 1..=tokens.size {
      tokens.has("") or every done in lexicon.history[..at] {
        not is_said_as(done, run_together(tokens[..size]))
      }
    }

    length = max(
      length,
      max(piece_count(step.form, tokens) else 0, piece_count_in_full(step, tokens) else 0),
    )
  }

  if length == 0 { return none }
  (try lexicon.find(tokens[..length].join("")), length)
}

// A compound that has been worn down can still be said in full.
fn piece_count_in_full(step: Step, tokens: [Text]) -> Int? {
  :born(:glued(head, tail)) = step.change else return none
  piece_count(head + tail, tokens)
}

// How many of the first tokens are the pieces of this form, if they spell it.
pub fn piece_count(form: Str, tokens: [Text]) -> Int? {
  claim if result is some(size) {
    1 <= size <= tokens.size and run_together(tokens[..size]) == form
  }

  claim every size in 1..=tokens.size {
    if not tokens.has("") and run_together(tokens[..size]) == form { result == size }
  }

  prove every size in 0..=tokens.size { grows_up_to(tokens, size) }

  var rest = form
  for at, token in tokens {
    invariant run_together(tokens[..at]) + rest == form

    rest = try rest.strip_prefix(token)
    if rest.is_empty() { return at + 1 }
  }

  none
}

// Each further token carries on from the sound so far, and makes it longer.
spec fn grows_up_to(tokens: [Text], size: Int) -> Bool {
  0 <= size <= tokens.size and every fewer in 0..size {
    run_together(tokens[..fewer + 1]).is_prefix_of(run_together(tokens[..size]))
      and (tokens.has("") or run_together(tokens[..fewer]).size < run_together(tokens[..size]).size)
  }
}

// Very short words are all near misses of each other, so those have to be exact.
fn near_miss(lexicon: Lexicon, token: Str) -> WordId? {
  claim if result is some(word) {
    any step in lexicon.history { step.word == word and sounds.is_near_miss(step.form, token) }
  }

  if token.char_count() < 3 { return none }
  lexicon.history.last_where(step => sounds.is_near_miss(step.form, token))?.word
}

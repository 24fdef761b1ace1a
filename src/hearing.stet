// Picks the private words out of what the player says.
import unicode
import ./intent { Speech }
import ./lexicon { Lexicon, Step, WordId, is_said_as, word_said }
import ./meaning { Meaning }
import ./sounds

pub data Heard {
  words: List<WordId> = [],
  parts: List<WordId> = [],     // other words, which were heard as pieces of those
  slips: List<WordId> = [],     // those of the words that were only nearly right
  english: List<Meaning> = [],  // what was said in English, though there's a word for it
  strangers: Size = 0,          // how many tokens were neither private nor known English
}

// Two words side by side are heard as their compound, but may have been meant apart.
pub fn Heard.spoken(self) -> List<WordId> { @words + @parts }

// The tokens, said without a pause.
pub spec fn run_together(tokens: [Text]) -> [u8] { tokens.join("") }

// The word that the tokens make when they're run together, if there is one.
pub spec fn spelled(lexicon: Lexicon, tokens: [Text]) -> WordId? {
  word_said(lexicon.history, run_together(tokens))
}

// Whether the token at this position isn't a piece of a longer word.
pub spec fn stands_alone(lexicon: Lexicon, tokens: [Text], at: Int) -> Bool {
  not tokens.has("") and every start in 0..tokens.size {
    every end in start + 2..=tokens.size {
      if start <= at < end { spelled(lexicon, tokens[start..end]) is none }
    }
  }
}

// Whether the line leaves no doubt that it has this word in it.
pub spec fn says_plainly(lexicon: Lexicon, tokens: [Text], word: WordId) -> Bool {
  (tokens.size > 0 and not tokens.has("") and spelled(lexicon, tokens) == word)
    or any at, token in tokens {
      stands_alone(lexicon, tokens, at) and word_said(lexicon.history, token) == word
    }
}

// Whether all of the word is in the line, whole or in pieces, in a way that it has been said.
pub spec fn spells_out(lexicon: Lexicon, tokens: [Text], word: WordId) -> Bool {
  any start in 0..tokens.size {
    any end in start + 1..=tokens.size { spelled(lexicon, tokens[start..end]) == word }
  }
}

// Whether the word is in the line at all: whole, in pieces, or one slip out.
pub spec fn may_say(lexicon: Lexicon, tokens: [Text], word: WordId) -> Bool {
  any start in 0..tokens.size {
    near_miss(lexicon, tokens[start]) == word
      or any end in start + 1..=tokens.size { spelled(lexicon, tokens[start..end]) == word }
  }
}

// Whether the line leaves no doubt that it has the English for this, which has a word.
pub spec fn names_plainly(lexicon: Lexicon, tokens: [Text], meant: Meaning) -> Bool {
  lexicon.word_for(meant) is not none and any at, token in tokens {
    stands_alone(lexicon, tokens, at)
      and word_said(lexicon.history, token) is none
      and meaning.from_english(token) == meant
  }
}

pub spec fn may_name(tokens: [Text], meant: Meaning) -> Bool {
  any at in 0..tokens.size { meaning.from_english(tokens[at]) == meant }
}

pub fn hear(lexicon: Lexicon, tokens: [Text]) -> Heard {
  // Any way that a word has been said is heard as exactly that word, whole or in pieces.
  claim if tokens.size > 0 and not tokens.has("") and spelled(lexicon, tokens) is some(word) {
    result.words == [word] and result.slips.is_empty() and result.english.is_empty()
  }

  // So is a word in a longer line, and the English for anything that has a word.
  claim every word: WordId {
    if says_plainly(lexicon, tokens, word) { result.words.has(word) }
  }

  claim every meant: Meaning {
    if names_plainly(lexicon, tokens, meant) { result.english.has(meant) }
  }

  // A word that makes another with its neighbours isn't lost.
  claim every token in tokens {
    if word_said(lexicon.history, token) is some(word) {
      result.words.has(word) or result.parts.has(word)
    }
  }

  // Nothing is heard that wasn't said, or nearly said.
  claim every word in result.words { may_say(lexicon, tokens, word) }
  claim every word in result.parts { may_say(lexicon, tokens, word) }
  claim every meant in result.english { may_name(tokens, meant) }

  var heard = Heard {}, at = 0
  while at < tokens.size {
    invariant every place, token in tokens {
      if place < at
          and stands_alone(lexicon, tokens, place)
          and word_said(lexicon.history, token) is some(word) {
        heard.words.has(word)
      }
    }

    invariant if at == 0 {
      heard.words.is_empty() and heard.slips.is_empty() and heard.english.is_empty()
    }

    invariant if at > 0 and not tokens.has("") and spelled(lexicon, tokens) is some(word) {
      at == tokens.size
        and heard.words == [word]
        and heard.slips.is_empty()
        and heard.english.is_empty()
    }

    if longest_word(lexicon, tokens[at..]) is some((word, length)) {
      prove if length == 1 { word_said(lexicon.history, tokens[at]) == word }

      heard.words.push(word)
      at += length
      continue
    }

    token = tokens[at]
    prove run_together(tokens[at..][..1]) == token
    at += 1
    if meaning.from_english(token) is some(meant) {
      if lexicon.word_for(meant) is not none { heard.english.push(meant) }
    } else if intent.is_english(token) {
      continue
    } else if near_miss(lexicon, token) is some(word) {
      heard.words.push(word)
      heard.slips.push_unique(word)
    } else {
      heard.strangers += 1
    }
  }

  heard.parts = other_words(lexicon, tokens, Set.of(heard.words))
  heard
}

// Each token that's a word by itself, apart from the words that were heard.
fn other_words(lexicon: Lexicon, tokens: [Text], heard: Set<WordId>) -> List<WordId> {
  claim every token in tokens {
    if word_said(lexicon.history, token) is some(word) { heard.has(word) or result.has(word) }
  }

  claim every word in result { may_say(lexicon, tokens, word) }

  var others = List<WordId>()
  for at, token in tokens {
    prove run_together(tokens[at..at + 1]) == token

    if lexicon.find(token) is some(word) and not heard.has(word) { others.push(word) }
  }

  others
}

// Whether the word is really there, whatever near misses of it the line has too.
pub fn has_all_of(lexicon: Lexicon, tokens: [Text], word: WordId) -> Bool {
  claim if result { spells_out(lexicon, tokens, word) }
  claim if says_plainly(lexicon, tokens, word) { result }
  claim every token in tokens {
    if word_said(lexicon.history, token) == word { result }
  }

  for at, token in tokens {
    prove run_together(tokens[at..at + 1]) == token

    if lexicon.find(token) == word or longest_word(lexicon, tokens[at..])?.0 == word { return true }
  }

  false
}

// A word may be typed in pieces, as in "glug glug". Returns the word and how many tokens it takes.
fn longest_word(lexicon: Lexicon, tokens: [Text]) -> (WordId, Int)? {
  claim if result is some((word, size)) {
    1 <= size <= tokens.size and spelled(lexicon, tokens[..size]) == word
  }

  claim every size in 1..=tokens.size {
    if not tokens.has("") and spelled(lexicon, tokens[..size]) is not none {
      result is some((_, longest)) and size <= longest
    }
  }

  var length = 0
  for at, step in lexicon.history {
    invariant length == 0 or spelled(lexicon, tokens[..length]) is not none
    invariant every size in length + 1..=tokens.size {
      tokens.has("") or every done in lexicon.history[..at] {
        not is_said_as(done, run_together(tokens[..size]))
      }
    }

    length = max(length, max(pieces(step.form, tokens) else 0, parts(step, tokens) else 0))
  }

  if length == 0 { return none }
  (try lexicon.find(tokens[..length].join("")), length)
}

// A compound that has been worn down can still be said as its two parts.
fn parts(step: Step, tokens: [Text]) -> Int? {
  :born(:glued(head, tail)) = step.change else return none
  pieces(head + tail, tokens)
}

fn pieces(form: Str, tokens: [Text]) -> Int? {
  claim if result is some(size) {
    1 <= size <= tokens.size and run_together(tokens[..size]) == form
  }

  claim every size in 1..=tokens.size {
    if not tokens.has("") and run_together(tokens[..size]) == form { result == size }
  }

  prove every size in 0..=tokens.size { grows_up_to(tokens, size) }

  var rest = form
  for at, token in tokens {
    invariant run_together(tokens[..at]) + rest == form

    rest = try rest.strip_prefix(token)
    if rest.is_empty() { return at + 1 }
  }

  none
}

// Each further token carries on from the sound so far, and makes it longer.
spec fn grows_up_to(tokens: [Text], size: Int) -> Bool {
  0 <= size <= tokens.size and every fewer in 0..size {
    run_together(tokens[..fewer + 1]).is_prefix_of(run_together(tokens[..size]))
      and (tokens.has("") or run_together(tokens[..fewer]).size < run_together(tokens[..size]).size)
  }
}

// Any two very short words are one slip apart, so those have to be exact.
fn near_miss(lexicon: Lexicon, token: Str) -> WordId? {
  claim if result is some(word) {
    any step in lexicon.history { step.word == word and sounds.is_one_slip(step.form, token) }
  }

  if token.char_count() < 3 { return none }
  lexicon.history.last_where(step => sounds.is_one_slip(step.form, token))?.word
}

// The meaning that the tokens end with, worded as the game shows it. Its key words may not say
// which it is, as with "don't go".
pub fn closing_gloss(tokens: [Text]) -> Meaning? {
  Meaning.all.first_where(meant => {
    gloss = intent.tokens(meant.gloss)
    tokens.last_items(gloss.size) == gloss
  })
}

// All of the line but its doubts, if it has any. One that's inside a longer word of ours, as in
// "forget-me-not", stays.
pub fn guess(lexicon: Lexicon, speech: Speech) -> List<Text>? {
  doubts = speech.doubts()
  if doubts.is_empty() { return none }

  tokens = speech.tokens
  word_ends =
    List.filled_by(tokens.size, at => at + (longest_word(lexicon, tokens[at..])?.1 else 0))
  var kept = List<Text>(), done = 0
  for (start, end) in doubts {
    begins_a_word = word_ends[start] > end and not speech.breaks.has(end)
    continues_one =
      word_ends[done..start].any(reach => reach >= end) and not speech.breaks.has(start)
    kept.extend(tokens[done..if begins_a_word or continues_one { end } else { start }])
    done = end
  }

  kept + tokens[done..]
}

// The WORDS of the line's first "what does WORDS mean" in which they're all ours, or nearly.
pub fn asked_about(lexicon: Lexicon, tokens: [Text]) -> [Text]? {
  var at = 0
  while at < tokens.size {
    if tokens[at..] is not ["what", "does", ..] {
      at += 1
      continue
    }

    start = at + 2
    at = start
    while word_size(lexicon, tokens[at..]) is some(size) { at += size }
    if at > start and tokens[at..] is ["mean", ..] { return tokens[start..at] }
  }

  none
}

// How many tokens one of our words takes, if they open with one, or with a near miss.
fn word_size(lexicon: Lexicon, tokens: [Text]) -> Int? {
  if longest_word(lexicon, tokens) is some((_, size)) { return size }
  if hear(lexicon, tokens.first_items(1)).words.is_empty() { none } else { 1 }
}

const contractions = "cant cannot wont isnt arent dont doesnt"

// Turns the likes of "can't" into "not", where it comes straight before English for a topic.
pub fn with_nots(lexicon: Lexicon, topics: [Meaning], tokens: [Text]) -> List<Text> {
  var plain = copy tokens
  for at in 0..tokens.size - 1 {
    if contractions.words().has(tokens[at])
        and meaning.from_english(tokens[at + 1]) is some(meant)
        and topics.has(meant)
        and longest_word(lexicon, tokens[at..]) is none {
      plain[at] = "not"
    }
  }

  plain
}

// A line in which the player has a say: the forms that came straight after a refusal, and the rest.
pub data Choice { rest: List<Text> = [], refused: Set<Text> = Set() }

// Whether this token comes straight after "not", "isn't", "wasn't" or "don't say".
pub spec fn is_refused(tokens: [Text], at: Int) -> Bool {
  1 <= at < tokens.size
    and (tokens[at - 1] == "not"
      or tokens[at - 1] == "isnt"
      or tokens[at - 1] == "wasnt"
      or (at >= 2 and tokens[at - 2] == "dont" and tokens[at - 1] == "say"))
}

// `hers` is what Wren has just said, which may not be in the lexicon yet.
pub fn choice(lexicon: Lexicon, hers: Str, tokens: [Text]) -> Choice {
  claim every at in 1..tokens.size {
    if is_refused(tokens, at) { result.refused.has(tokens[at]) }
  }

  var found = Choice {}, at = 0
  while at < tokens.size {
    if refusal_size(lexicon, hers, tokens[at..]) is some(size) {
      at += size
      continue
    }

    said = first_word(lexicon, hers, tokens[at..])
    if not ends_by_refusing(tokens[..at]) { found.rest.extend(said) }
    at += said.size
  }

  // Two words side by side look like their compound, so both it and the first are refused.
  for after in 1..tokens.size {
    if ends_by_refusing(tokens[..after]) {
      found.refused.extend([tokens[after], first_word(lexicon, hers, tokens[after..]).join("")])
    }
  }

  found
}

fn ends_by_refusing(tokens: [Text]) -> Bool {
  tokens is [.., "not" | "isnt" | "wasnt"] | [.., "dont", "say"]
}

// How many of the first tokens do nothing but refuse. The "course" of "of course not" is no yes.
// One of our words may sound the same as a refusal, and then it's said too.
fn refusal_size(lexicon: Lexicon, hers: Str, tokens: [Text]) -> Int? {
  size = match tokens {
    ["dont", "say", ..] | ["course", "not", ..] => 2
    ["not" | "isnt", ..] => 1
    ["wasnt", ..] if hers != "wasnt" and lexicon.find("wasnt") is none => 1
    else => return none
  }

  if first_word(lexicon, hers, tokens).size > 1 { none } else { size }
}

// The first token, or as many as are the pieces of one word.
fn first_word(lexicon: Lexicon, hers: Str, tokens: [Text]) -> [Text] {
  known = longest_word(lexicon, tokens)?.1 else 1
  tokens[..max(known, pieces(hers, tokens) else 1)]
}

pub fn Choice.refused_words(self, lexicon: Lexicon) -> List<WordId> {
  claim every form in @refused {
    if form != "" and word_said(lexicon.history, form) is some(word) { result.has(word) }
  }

  @refused.keys().flat_map(form => hear(lexicon, [form]).words)
}

// What the player has offered as a name.
pub type Offer = fresh(Text) | pair(head: Text, tail: Text) | taken(WordId) | english

pub fn offer(lexicon: Lexicon, name: [Text]) -> Offer {
  claim if result is :fresh(form) { word_said(lexicon.history, form) is none }

  form = unicode.nfc(name.join(""))
  if lexicon.find(form) is some(word) { return :taken(word) }
  if name is [head, tail] and lexicon.find(head) is not none and lexicon.find(tail) is not none {
    return :pair(head, tail)
  }

  is_mostly_english = 2 * name.count(token => intent.is_english(token)) > name.size
  if name.is_empty() or is_mostly_english or intent.is_english(form) { return :english }
  :fresh(form)
}

// The WORD of "I meant WORD", unless it's missing or is English. Unlike a name, it has no lead-in.
pub fn meant_sound(lexicon: Lexicon, speech: Speech) -> Text? {
  rest = try speech.meant()
  form = unicode.nfc(rest.join(""))

  // The small words that it begins with aren't held against it.
  judged = rest[intent.lead_in_size(rest)..]
  if offer(lexicon, judged) is :english or intent.is_english(form) { none } else { form }
}

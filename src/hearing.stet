// Picks the private words out of what the player says.
import unicode
import ./intent
import ./lexicon { Lexicon, Step, WordId }
import ./meaning { Meaning }
import ./sounds

pub data Heard {
  words: List<WordId> = [],
  slips: List<WordId> = [],     // those of the words that were only nearly right
  english: List<Meaning> = [],  // what was said in English, though there's a word for it
  strangers: Size = 0,          // how many tokens were neither private nor known English
}

pub fn hear(lexicon: Lexicon, tokens: [Text]) -> Heard {
  var heard = Heard {}, at = 0
  while at < tokens.size {
    if longest_word(lexicon, tokens[at..]) is some((word, length)) {
      heard.words.push(word)
      at += length
      continue
    }

    token = tokens[at]
    at += 1
    if meaning.from_english(token) is some(meant) {
      if lexicon.word_for(meant) is not none { heard.english.push(meant) }
    } else if intent.is_english(token) {
      continue
    } else if near_miss(lexicon, token) is some(word) {
      heard.words.push(word)
      heard.slips.push_unique(word)
    } else {
      heard.strangers += 1
    }
  }

  heard
}

// A word may be typed in pieces, as in "glug glug". Returns the word and how many tokens it takes.
fn longest_word(lexicon: Lexicon, tokens: [Text]) -> (WordId, Int)? {
  var length = 0
  for step in lexicon.history {
    length = max(length, max(pieces(step.form, tokens) else 0, parts(step, tokens) else 0))
  }

  if length == 0 { return none }
  (try lexicon.find(tokens[..length].join("")), length)
}

// A compound that has been worn down can still be said as its two parts.
fn parts(step: Step, tokens: [Text]) -> Int? {
  :born(:glued(head, tail)) = step.change else return none
  pieces(head + tail, tokens)
}

fn pieces(form: Str, tokens: [Text]) -> Int? {
  var rest = form
  for at, token in tokens {
    rest = try rest.strip_prefix(token)
    if rest.is_empty() { return at + 1 }
  }

  none
}

// Any two very short words are one slip apart, so those have to be exact.
fn near_miss(lexicon: Lexicon, token: Str) -> WordId? {
  if token.char_count() < 3 { return none }
  lexicon.history.last_where(step => sounds.is_one_slip(step.form, token))?.word
}

const contractions = "cant cannot wont isnt arent dont doesnt"

// Turns the likes of "can't" into "not", where it comes straight before English for a topic.
pub fn with_nots(lexicon: Lexicon, topics: [Meaning], tokens: [Text]) -> List<Text> {
  var plain = copy tokens
  for at in 0..tokens.size - 1 {
    if contractions.words().has(tokens[at])
        and meaning.from_english(tokens[at + 1]) is some(meant)
        and topics.has(meant)
        and longest_word(lexicon, tokens[at..]) is none {
      plain[at] = "not"
    }
  }

  plain
}

// A line in which the player has a say: the forms that came straight after a "not", and the rest.
pub data Choice { rest: List<Text> = [], refused: Set<Text> = Set() }

// `hers` is what Wren has just said, which may not be in the lexicon yet.
pub fn choice(lexicon: Lexicon, hers: Str, tokens: [Text]) -> Choice {
  var found = Choice {}, at = 0
  while at < tokens.size {
    said = first_word(lexicon, hers, tokens[at..])
    if said != ["not"] and (at == 0 or tokens[at - 1] != "not") { found.rest.extend(said) }
    at += said.size
  }

  // Two words side by side look like their compound, so both it and the first are refused.
  for after in 1..tokens.size {
    if tokens[after - 1] == "not" {
      found.refused.extend([tokens[after], first_word(lexicon, hers, tokens[after..]).join("")])
    }
  }

  found
}

// The first token, or as many as are the pieces of one word.
fn first_word(lexicon: Lexicon, hers: Str, tokens: [Text]) -> [Text] {
  known = longest_word(lexicon, tokens)?.1 else 1
  tokens[..max(known, pieces(hers, tokens) else 1)]
}

pub fn Choice.refused_words(self, lexicon: Lexicon) -> List<WordId> {
  @refused.keys().flat_map(form => hear(lexicon, [form]).words)
}

// What the player has offered as a name.
pub type Offer = fresh(Text) | pair(head: Text, tail: Text) | taken(WordId) | english

pub fn offer(lexicon: Lexicon, tokens: [Text]) -> Offer {
  name = without_lead_in(tokens)
  form = unicode.nfc(name.join(""))
  if lexicon.find(form) is some(word) { return :taken(word) }
  if name is [head, tail] and lexicon.find(head) is not none and lexicon.find(tail) is not none {
    return :pair(head, tail)
  }

  is_mostly_english = 2 * name.count(token => intent.is_english(token)) > name.size
  if name.is_empty() or is_mostly_english or intent.is_english(form) { return :english }
  :fresh(form)
}

// Drops the likes of "let's call it".
fn without_lead_in(tokens: [Text]) -> [Text] {
  tokens[tokens.find_where(token => not intent.is_small_word(token)) else tokens.size..]
}

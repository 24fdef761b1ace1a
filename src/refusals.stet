// Finds what a line refuses by name, when Wren wants to change a word.
import ./hearing { hear, longest_word, piece_count }
import ./lexicon { Lexicon, WordId, word_said }
import ./splitting { Speech }

// A line in which the player has a say: the forms that came straight after a refusal, and the rest.
pub data Choice { rest: List<Text> = [], refused: Set<Text> = Set() }

// Whether this token comes straight after "not", "isn't", "wasn't" or "don't say".
pub spec fn is_refused(tokens: [Text], at: Int) -> Bool {
  1 <= at < tokens.size
    and (tokens[at - 1] == "not"
      or tokens[at - 1] == "isnt"
      or tokens[at - 1] == "wasnt"
      or (at >= 2 and tokens[at - 2] == "dont" and tokens[at - 1] == "say"))
}

// Whether this token comes after "course not" and a pause.
pub spec fn may_offer(speech: Speech, at: Int) -> Bool {
  2 <= at < speech.tokens.size
    and speech.has_pause_before(at)
    and speech.tokens[at - 2] == "course"
    and speech.tokens[at - 1] == "not"
}

// "Of course not, zing" offers "zing" for a stretch, as "no, zing" does, though it comes after a
// "not". Returns the position of each such offer. The word that Wren has put forward is never one.
pub fn offers_in(lexicon: Lexicon, hers: WordId, speech: Speech) -> Set<Int> {
  claim every at in result { may_offer(speech, at) }

  var offers = Set<Int>()
  for at in 0..speech.tokens.size {
    if speech.has_pause_before(at)
        and speech.tokens[..at] is [.., "course", "not"]
        and hear(lexicon, speech.clause_from(at)).words.first() != hers {
      offers.add(at)
    }
  }

  offers
}

// `hers` is what Wren has just said, which may not be in the lexicon yet.
pub fn choice(lexicon: Lexicon, hers: Str, tokens: [Text], offers: Set<Int> = Set()) -> Choice {
  claim every at in 1..tokens.size {
    if is_refused(tokens, at) and not offers.has(at) { result.refused.has(tokens[at]) }
  }

  var found = Choice {}, at = 0, end = 0
  while at < tokens.size {
    if offers.has(at) and run_on(lexicon, tokens[at..]) is some((sound, size)) {
      found.refused.add(sound)
      at += size
      if size > 0 { continue }
    }

    // No word is heard across the pause before an offer.
    while end <= at or (end < tokens.size and not offers.has(end)) { end += 1 }
    if unsaid_size(lexicon, hers, tokens[at..end]) is some(size) {
      at += size
      continue
    }

    said = first_word(lexicon, hers, tokens[at..end])
    if offers.has(at) or not follows_a_refusal(tokens, at) { found.rest.extend(said) }
    at += said.size
  }

  // Two words side by side look like their compound, so both it and the first are refused.
  for after in 1..tokens.size {
    if follows_a_refusal(tokens, after) and not offers.has(after) {
      found.refused.extend([tokens[after], first_word(lexicon, hers, tokens[after..]).join("")])
    }
  }

  found
}

// If one of our words is "no" and then the start of an offer, as "nozing" is, it's refused in place
// of the offer. Returns its sound, and how many of the tokens it takes. See NOTES.md.
fn run_on(lexicon: Lexicon, tokens: [Text]) -> (Text, Int)? {
  var found = List<(Text, Int)>()
  for step in lexicon.history {
    in_full = if step.change is :born(:glued(head, tail)) { head + tail } else { "" }
    for sound in [step.form[..], in_full[..]] {
      ending = sound.strip_prefix("no") else continue
      size = if ending.is_empty() { 0 } else { piece_count(ending, tokens) else continue }
      found.push((sound, size))
    }
  }

  found.max_by(word => word.1)
}

// How many tokens a refusal takes, if they open with one.
fn refusal_size(tokens: [Text]) -> Int? {
  match tokens {
    ["not" | "isnt" | "wasnt", ..] => 1
    ["dont", "say", ..] => 2
    else => none
  }
}

fn follows_a_refusal(tokens: [Text], at: Int) -> Bool {
  (at >= 1 and refusal_size(tokens[at - 1..]) == 1)
    or (at >= 2 and refusal_size(tokens[at - 2..]) == 2)
}

// How many of the first tokens do nothing but refuse, and so aren't said to her.
fn unsaid_size(lexicon: Lexicon, hers: Str, tokens: [Text]) -> Int? {
  // The "course" of "of course not" is no yes.
  size = if tokens is ["course", "not", ..] { 2 } else { try refusal_size(tokens) }

  // One of our words may sound the same, and then it's said too. That takes more than one token,
  // except for "wasn't", which isn't English that she knows, and so can be a name.
  is_wasnt = tokens[0] == "wasnt" and (hers == "wasnt" or lexicon.find("wasnt") is not none)
  if is_wasnt or first_word(lexicon, hers, tokens).size > 1 { none } else { size }
}

// The first token, or as many as are the pieces of one word.
fn first_word(lexicon: Lexicon, hers: Str, tokens: [Text]) -> [Text] {
  known = longest_word(lexicon, tokens)?.1 else 1
  tokens[..max(known, piece_count(hers, tokens) else 1)]
}

pub fn Choice.refused_words(self, lexicon: Lexicon) -> List<WordId> {
  claim every form in @refused {
    if form != "" and word_said(lexicon.history, form) is some(word) { result.has(word) }
  }

  @refused.keys().flat_map(form => hear(lexicon, [form]).words)
}

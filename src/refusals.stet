// Finds what a line refuses by name, when Wren wants to change a word.
import ./hearing { hear, longest_word, pieces }
import ./lexicon { Lexicon, WordId, word_said }

// A line in which the player has a say: the forms that came straight after a refusal, and the rest.
pub data Choice { rest: List<Text> = [], refused: Set<Text> = Set() }

// Whether this token comes straight after "not", "isn't", "wasn't" or "don't say".
pub spec fn is_refused(tokens: [Text], at: Int) -> Bool {
  1 <= at < tokens.size
    and (tokens[at - 1] == "not"
      or tokens[at - 1] == "isnt"
      or tokens[at - 1] == "wasnt"
      or (at >= 2 and tokens[at - 2] == "dont" and tokens[at - 1] == "say"))
}

// `hers` is what Wren has just said, which may not be in the lexicon yet.
pub fn choice(lexicon: Lexicon, hers: Str, tokens: [Text]) -> Choice {
  claim every at in 1..tokens.size {
    if is_refused(tokens, at) { result.refused.has(tokens[at]) }
  }

  var found = Choice {}, at = 0
  while at < tokens.size {
    if unsaid_size(lexicon, hers, tokens[at..]) is some(size) {
      at += size
      continue
    }

    said = first_word(lexicon, hers, tokens[at..])
    if not follows_a_refusal(tokens, at) { found.rest.extend(said) }
    at += said.size
  }

  // Two words side by side look like their compound, so both it and the first are refused.
  for after in 1..tokens.size {
    if follows_a_refusal(tokens, after) {
      found.refused.extend([tokens[after], first_word(lexicon, hers, tokens[after..]).join("")])
    }
  }

  found
}

// How many tokens a refusal takes, if they open with one.
fn refusal_size(tokens: [Text]) -> Int? {
  match tokens {
    ["not" | "isnt" | "wasnt", ..] => 1
    ["dont", "say", ..] => 2
    else => none
  }
}

fn follows_a_refusal(tokens: [Text], at: Int) -> Bool {
  (at >= 1 and refusal_size(tokens[at - 1..]) == 1)
    or (at >= 2 and refusal_size(tokens[at - 2..]) == 2)
}

// How many of the first tokens do nothing but refuse, and so aren't said to her.
fn unsaid_size(lexicon: Lexicon, hers: Str, tokens: [Text]) -> Int? {
  // The "course" of "of course not" is no yes.
  size = if tokens is ["course", "not", ..] { 2 } else { try refusal_size(tokens) }

  // One of our words may sound the same, and then it's said too. That takes more than one token,
  // except for "wasn't", which isn't English that she knows, and so can be a name.
  is_wasnt = tokens[0] == "wasnt" and (hers == "wasnt" or lexicon.find("wasnt") is not none)
  if is_wasnt or first_word(lexicon, hers, tokens).size > 1 { none } else { size }
}

// The first token, or as many as are the pieces of one word.
fn first_word(lexicon: Lexicon, hers: Str, tokens: [Text]) -> [Text] {
  known = longest_word(lexicon, tokens)?.1 else 1
  tokens[..max(known, pieces(hers, tokens) else 1)]
}

pub fn Choice.refused_words(self, lexicon: Lexicon) -> List<WordId> {
  claim every form in @refused {
    if form != "" and word_said(lexicon.history, form) is some(word) { result.has(word) }
  }

  @refused.keys().flat_map(form => hear(lexicon, [form]).words)
}

// Finds where a line says that the player has forgotten or isn't sure, and what else it says.
import ./hearing { longest_word }
import ./lexicon { Lexicon }
import ./splitting { Speech }
import ./vocabulary { forgetting, hedges, is_small_word, opening_size, subjects }

// Where a doubt is. In "well I do not know", `lead_in` is at "well" and `start` is at "I".
pub data Doubt {
  lead_in: Int,  // the first of the small words that run up to it
  start: Int,    // the first of its own words
  end: Int,
}

pub fn find(speech: Speech) -> List<Doubt> {
  var found = List<Doubt>(), at = 0
  while at < speech.tokens.size {
    size = forgetting_size(speech.tokens, at) else {
      at += 1
      continue
    }

    var lead_in = at
    earliest = found.last()?.end else 0
    while lead_in > earliest and is_small_word(speech.tokens[lead_in - 1]) { lead_in -= 1 }
    found.push(Doubt { lead_in, start: own_start(speech, lead_in, at), end: at + size })
    at += size
  }

  found
}

pub fn are_in(tokens: [Text]) -> Bool {
  for at in 0..tokens.size {
    if forgetting_size(tokens, at) is not none { return true }
  }

  false
}

// A doubt goes back to its subject, but not past a break or into a hyphenated word.
fn own_start(speech: Speech, lead_in: Int, wording: Int) -> Int {
  for at in reverse lead_in..wording {
    ends_a_word = speech.has_hyphen_before(at) and not speech.has_hyphen_before(at + 1)
    if speech.has_break_before(at + 1) or ends_a_word { break }

    // There may be no subject, as in "do not know".
    is_alone = at == wording - 1 and (at == 0 or speech.has_break_before(at))
    if subjects.has(speech.tokens[at]) or is_alone { return at }
  }

  wording
}

// How many tokens a wording of forgetting takes, if one starts here.
fn forgetting_size(all: [Text], at: Int) -> Int? {
  said = all[at..]
  if all[..at] is [.., "never"] and said is ["forget", ..] { return none }
  if said is [first, hedge, last, ..] and hedges.has(hedge) and forgetting.has("{first} {last}") {
    return 3
  }

  forgetting.filter_map(phrase => opening_size(said, phrase)).first()
}

// What the line surely says besides its doubts. Their lead-ins go too, so a question that comes
// after "well, I forget" opens what's left.
pub fn rest(speech: Speech, doubts: [Doubt]) -> List<Text> {
  without(speech.tokens, doubts.map(doubt => (doubt.lead_in, doubt.end)))
}

// All of the line that could be an answer. Unlike `rest`, it keeps the lead-ins, for the sake of
// "snuggle up? I forget", and a doubt that's inside a longer word of ours, as in "forget-me-not".
pub fn guess(lexicon: Lexicon, speech: Speech, doubts: [Doubt]) -> List<Text> {
  tokens = speech.tokens
  word_ends =
    List.filled_by(tokens.size, at => at + (longest_word(lexicon, tokens[at..])?.1 else 0))
  var spans = List<(Int, Int)>(), earliest = 0
  for Doubt { start, end, .. } in doubts {
    begins_a_word = word_ends[start] > end and not speech.has_break_before(end)
    continues_one =
      word_ends[earliest..start].any(reach => reach >= end) and not speech.has_break_before(start)
    if not begins_a_word and not continues_one { spans.push((start, end)) }
    earliest = end
  }

  without(tokens, spans)
}

fn without(tokens: [Text], spans: [(Int, Int)]) -> List<Text> {
  var kept = List<Text>(), done = 0
  for (start, end) in spans {
    kept.extend(tokens[done..start])
    done = end
  }

  kept + tokens[done..]
}

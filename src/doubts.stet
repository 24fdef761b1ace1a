// Finds where a line says that the player has forgotten or isn't sure, and what else it says.
import ./hearing { longest_word }
import ./lexicon { Lexicon }
import ./splitting { Speech }
import ./vocabulary { forgetting, hedges, is_small_word, opening_size, subjects }

// If the player says that they've forgotten or aren't sure, returns whatever else they say.
pub fn besides_forgetting(said: [Text]) -> List<Text>? {
  var rest = List<Text>(), at = 0
  while at < said.size {
    if forgetting_size(said, at) is some(size) {
      // The "I do" of "I do not know" goes too, or it could be heard as a word "ido".
      while rest.last() is some(token) and is_small_word(token) { _ = rest.pop() }
      at += size
    } else {
      rest.push(said[at])
      at += 1
    }
  }

  if rest.size < said.size { rest } else { none }
}

// Where each doubt starts and ends, with its own first words, such as the "I do" of "I do not
// know".
fn doubts_in(speech: Speech) -> List<(Int, Int)> {
  var found = List<(Int, Int)>(), at = 0
  while at < speech.tokens.size {
    if forgetting_size(speech.tokens, at) is some(size) {
      found.push((doubt_start(speech, at, earliest: found.last()?.1 else 0), at + size))
      at += size
    } else {
      at += 1
    }
  }

  found
}

// A doubt goes back over small words to its subject, but not past a break or into a hyphenated
// word.
fn doubt_start(speech: Speech, wording: Int, earliest: Int) -> Int {
  for at in reverse earliest..wording {
    ends_a_word = speech.has_hyphen_before(at) and not speech.has_hyphen_before(at + 1)
    if speech.has_break_before(at + 1) or ends_a_word or not is_small_word(speech.tokens[at]) {
      break
    }

    // There may be no subject, as in "do not know".
    is_alone = at == wording - 1 and (at == 0 or speech.has_break_before(at))
    if subjects.has(speech.tokens[at]) or is_alone { return at }
  }

  wording
}

// How many tokens a wording of forgetting takes, if one starts here.
fn forgetting_size(all: [Text], at: Int) -> Int? {
  said = all[at..]
  if all[..at] is [.., "never"] and said is ["forget", ..] { return none }
  if said is [first, hedge, last, ..] and hedges.has(hedge) and forgetting.has("{first} {last}") {
    return 3
  }

  forgetting.filter_map(phrase => opening_size(said, phrase)).first()
}

// All of the line but its doubts, if it has any. One that's inside a longer word of ours, as in
// "forget-me-not", stays.
pub fn guess(lexicon: Lexicon, speech: Speech) -> List<Text>? {
  doubts = doubts_in(speech)
  if doubts.is_empty() { return none }

  tokens = speech.tokens
  word_ends =
    List.filled_by(tokens.size, at => at + (longest_word(lexicon, tokens[at..])?.1 else 0))
  var kept = List<Text>(), done = 0
  for (start, end) in doubts {
    begins_a_word = word_ends[start] > end and not speech.has_break_before(end)
    continues_one =
      word_ends[done..start].any(reach => reach >= end) and not speech.has_break_before(start)
    kept.extend(tokens[done..if begins_a_word or continues_one { end } else { start }])
    done = end
  }

  kept + tokens[done..]
}

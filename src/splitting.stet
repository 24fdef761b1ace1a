// Splits a typed line into tokens, and keeps what stood between them.
import unicode

pub data Speech {
  tokens: List<Text>,
  is_question: Bool = false,
  hyphens: Set<Int> = Set(),  // the position of each token that a hyphen joins to the one before
  breaks: Set<Int> = Set(),   // and of each that some other mark sets apart from it
}

// The whole line, taken as something that's said.
pub fn split(line: Str) -> Speech {
  plain = unicode.nfc(unicode.lower(line).replace("'", "").replace("’", ""))
  var said = Speech { tokens: [], is_question: line.contains("?") }, gap = ""
  for letter in plain.chars {
    if not is_part_of_word(letter) {
      gap.push_char(letter)
      continue
    }

    if said.tokens.is_empty() or not gap.is_empty() { said.begin_token(gap) }
    said.tokens[said.tokens.size - 1].push_char(letter)
    gap.clear()
  }

  said
}

// The line's runs of letters, in lower case and without apostrophes.
pub fn tokens(line: Str) -> List<Text> { split(line).tokens }

// The same tokens, grouped by the pauses between them.
pub fn clauses(line: Str) -> List<List<Text>> {
  unicode
    .split_where(line, mark => mark is ',' | '.' | ';' | ':' | '!' | '?' | '…' | '–' | '—')
    .map(clause => tokens(clause))
    .filter(clause => not clause.is_empty())
}

fn is_part_of_word(letter: Char) -> Bool {
  if unicode.is_default_ignorable(letter) { return false }
  unicode.is_letter(letter) or unicode.category(letter) is :nonspacing_mark | :spacing_mark
}

// `gap` is all that stands between the last token and this one.
fn Speech.begin_token(edit self, gap: Str) {
  at = @tokens.size
  @tokens.push("")
  if at == 0 or gap.is_blank() { return }
  if gap is "-" | "\u{2010}" | "\u{2011}" { @hyphens.add(at) } else { @breaks.add(at) }
}

pub fn Speech.is_hyphenated(self, at: Int) -> Bool { @hyphens.has(at) or @hyphens.has(at + 1) }

// What's said after the first few tokens.
pub fn Speech.after(self, count: Int) -> Speech {
  Speech {
    tokens: @tokens[count..],
    is_question: @is_question,
    hyphens: moved_back(@hyphens, count),
    breaks: moved_back(@breaks, count),
  }
}

fn moved_back(positions: Set<Int>, count: Int) -> Set<Int> {
  Set.of(positions.keys().filter(at => at > count).map(at => at - count))
}

// Turns each "what about" into "how about", unless it may be part of a name.
pub fn Speech.with_how_about(self) -> Speech {
  var reworded = copy self
  for at in 0..@tokens.size {
    if @tokens[at..] is ["what", "about", ..] and not @is_hyphenated(at) {
      reworded.tokens[at] = "how"
    }
  }

  reworded
}

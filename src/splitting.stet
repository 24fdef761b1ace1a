// Splits a typed line into tokens, and keeps what stood between them.
import unicode

type Gap =
  | space
  | hyphen  // with a letter straight before it and after it
  | pause   // a comma, a dash, a full stop or the like
  | mark    // anything else, such as a quotation mark

// The tokens are the line's runs of letters, in lower case and without apostrophes.
pub type Speech {
  pub readonly tokens: List<Text>,
  gaps: List<Gap>,  // what stands before each token, which for the first is always a space
  pub readonly is_question: Bool = false,
  pub readonly is_silence: Bool = false,  // the line had nothing in it but full stops
}

pub fn split(line: Str) -> Speech {
  // Composing would turn a Greek question mark, which is no pause, into a semicolon.
  bare = unicode.lower(line).replace("'", "").replace("’", "").replace("\u{37e}", "*")
  var tokens = List<Text>(), gaps = List<Gap>(), between = ""
  for letter in unicode.nfc(bare).chars {
    if not is_part_of_word(letter) {
      between.push_char(letter)
      continue
    }

    if tokens.is_empty() or not between.is_empty() {
      gaps.push(if tokens.is_empty() { :space } else { gap_of(between) })
      tokens.push("")
    }

    tokens[tokens.size - 1].push_char(letter)
    between.clear()
  }

  is_silence = tokens.is_empty() and line.replace(".", "").is_blank()
  Speech { tokens, gaps, is_question: line.contains("?"), is_silence }
}

pub fn tokens(line: Str) -> List<Text> { split(line).tokens }

// The tokens with only spaces between them, whatever hyphens or pauses they were typed with.
pub fn spaced_out(take tokens: List<Text>, is_question: Bool = false) -> Speech {
  Speech { gaps: List.filled(tokens.size, :space), tokens, is_question }
}

fn is_part_of_word(letter: Char) -> Bool {
  if unicode.is_default_ignorable(letter) { return false }
  unicode.is_letter(letter) or unicode.category(letter) is :nonspacing_mark | :spacing_mark
}

fn gap_of(between: Str) -> Gap {
  if between.is_blank() { return :space }
  if between is "-" | "\u{2010}" | "\u{2011}" { return :hyphen }
  for mark in between.chars {
    if mark is ',' | '.' | ';' | ':' | '!' | '?' | '…' | '–' | '—' { return :pause }
  }

  :mark
}

pub fn Speech.has_hyphen_before(self, at: Int) -> Bool { @gaps.get(at) is some(:hyphen) }

pub fn Speech.has_pause_before(self, at: Int) -> Bool { @gaps.get(at) is some(:pause) }

// Any mark is a break, which sets a doubt apart from an answer. It takes a pause to end a clause.
pub fn Speech.has_break_before(self, at: Int) -> Bool { @gaps.get(at) is some(:pause | :mark) }

pub fn Speech.is_hyphenated(self, at: Int) -> Bool {
  @has_hyphen_before(at) or @has_hyphen_before(at + 1)
}

// The tokens from this one to the next pause.
pub fn Speech.clause_from(self, start: Int) -> [Text] {
  var end = start + 1
  while end < @tokens.size and not @has_pause_before(end) { end += 1 }
  @tokens[start..end]
}

// What's said after the first few tokens, which have to leave some.
pub fn Speech.after(self, count: Int) -> Speech {
  gaps = [Gap.space] + @gaps[count + 1..]
  Speech { tokens: @tokens[count..], gaps, is_question: @is_question }
}

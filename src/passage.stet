// The story is written in passages, such as:
//
//     The water starts to go, and Wren
//       watches it.
//     Wren: <plughole>!
//
// Each line is a paragraph, unless it's indented, when it continues the one above. A meaning's name
// in angle brackets is a slot, which is filled with the twins' word for it.
import unicode
import ./lexicon { Lexicon }
import ./meaning { Meaning }

// The names here are in a save's fingerprint, so don't change them. See `fingerprint_after`.
pub table Speaker | label: Str {
  wren            | "Wren"
  mum             | "Mum"
  dad             | "Dad"
}

// Narration has no speaker.
pub data Paragraph { speaker: Speaker?, text: Text }

pub fn paragraphs(passage: Str) -> List<Paragraph> {
  passage.replace("\n  ", " ").lines().map(line => paragraph(line))
}

fn paragraph(line: Str) -> Paragraph {
  for speaker in Speaker.all {
    if line.strip_prefix("{speaker.label}: ") is some(text) { return Paragraph { speaker, text } }
  }

  Paragraph { speaker: none, text: line }
}

// Takes apart what follows a `<`.
fn slot(piece: Str) -> (Meaning, Str) {
  (name, some(rest)) = piece.cut('>') else panic("the story closes every slot")
  (Meaning.from_name(name) else panic("the story's slots all name meanings"), rest)
}

pub fn slots(passage: Str) -> List<Meaning> {
  passage.split('<').list()[1..].map(piece => slot(piece).0)
}

pub fn can_be_said(passage: Str, lexicon: Lexicon) -> Bool {
  slots(passage).all(meaning => lexicon.word_for(meaning) is not none)
}

// The words that Wren speaks in a passage, with each slot as one of them.
pub fn wrens_words(passage: Str) -> List<Text> {
  paragraphs(passage)
    .filter(paragraph => paragraph.speaker == :wren)
    .flat_map(paragraph => paragraph.text.words().map(word => "{word}"))
}

pub fn has_wren_speak_english(passage: Str) -> Bool {
  wrens_words(passage).any(word => not word.contains("<"))
}

pub fn fill(text: Str, lexicon: Lexicon) -> Text {
  pieces = text.split('<').list()
  var filled: Text = pieces[0]
  for piece in pieces[1..] {
    (meaning, rest) = slot(piece)
    word = lexicon.word_for(meaning) else panic("the story only uses a word after its birth")
    form = lexicon.form(word)
    filled.add(if starts_sentence(filled) { capitalized(form) } else { "{form}" })
    filled.add(rest)
  }

  filled
}

fn starts_sentence(before: Str) -> Bool {
  if before.ends_with("... ") { return false }
  before.is_empty() or [". ", "! ", "? "].any(stop => before.ends_with(stop))
}

pub fn capitalized(text: Str) -> Text {
  var out = ""
  for letter in text.chars {
    out.push_char(if out.is_empty() { unicode.title_char(letter) } else { letter })
  }

  out
}

test "a passage is cut into narration and speech" {
  expect paragraphs("It goes\n  down.\nWren: <plughole>!") == [
    Paragraph { speaker: none, text: "It goes down." },
    Paragraph { speaker: :wren, text: "<plughole>!" },
  ]
}

expect slots("<no> more <soap>.") == [:no, :soap]
expect has_wren_speak_english("Wren: <no> more <soap>.")
expect not has_wren_speak_english("She frowns.\nWren: <no> <soap>.\nMum: What?")

// Works out what kind of thing a typed line is, without knowing any private words.
import unicode
import ./meaning
import ./mood { Act }

pub data Speech {
  tokens: List<Text>,
  is_question: Bool = false,
  hyphens: Set<Int> = Set(),  // the position of each token that a hyphen joins to the one before
  breaks: Set<Int> = Set(),   // and of each that some other mark sets apart from it
}

pub type Intent =
  | say(Speech)
  | act(Act, rest: List<Text>)
  | ask(List<Text>)
  | point(List<Text>)
  | recall(Speech)            // what follows "I remember"
  | forget(rest: List<Text>)  // the rest of the line may hold a guess
  | correct(form: Text)       // only the game can tell this from speech
  | wait
  | look
  | words
  | help
  | quit

// The verbs count at the start of any line, and the rest only on a line of their own.
table command(token: Str) -> Intent? {
  "splash" or "soak"                  => :act(:splash, [])
  "tease" or "tickle" or "poke"       => :act(:tease, [])
  "comfort" or "hug" or "cuddle"      => :act(:comfort, [])
  "hint" or "huh" or "what" or "ask"  => :forget([])
  "wait" or "next" or "skip" or "out" => :wait
  "look" or "point" or "again"        => :look
  "words" or "dictionary"             => :words
  "help"                              => :help
  "quit" or "exit"                    => :quit
  else                                => none
}

const asking = "ask what whats why remind remember"

const forgetting = [
  "forget", "forgot", "forgotten", "dunno", "no idea", "not sure", "dont know", "not know",
  "dont remember", "cant remember", "cannot remember", "not remember", "dont understand",
  "dont recall", "cant recall", "cannot recall", "not recall",
]

// One of these may stand inside a wording of forgetting, as in "don't really know".
const hedges = ["really", "even", "quite"]

const yielding = ["you pick", "you choose", "you decide", "get out", "go on", "carry on"]

const small_words = """
  a about all am an and are at be but call called can cant did do does dont for from get give
  good had has have he hello her here hey hi him his how i id if ill im in is isnt it its ive just
  know lets like maybe me mean means meant miss my name now of off oh on one our please right say
  see she should so thank thanks that thats the them then there they think this to too up us very
  want was way we well were when where who will with wont word would wren you your youre
  happened matter wrong
  """

pub fn is_small_word(token: Str) -> Bool { small_words.words().has(token) }

pub fn opens_by_asking(said: [Text]) -> Bool { said is [verb, ..] and asking.words().has(verb) }

// Whether it may be a question for Wren, such as "what's wrong, love?", and not one about a word.
pub fn is_everyday_question(all: [Text]) -> Bool {
  opens_by_wondering(all) and not has_phrase(all, "word for") and not has_phrase(all, "we call")
}

// Whether it may offer a word, as "what was it... glug?" does, and not ask about it.
pub fn may_be_a_guess(all: [Text]) -> Bool {
  opens_by_wondering(all) and not all.has("mean") and not all.has("means")
}

fn opens_by_wondering(all: [Text]) -> Bool { without_i(all) is ["what" | "whats" | "why", ..] }

pub fn opens_with_look(all: [Text]) -> Bool { without_i(all) is ["look", ..] }

// Whether the game would take this for ordinary English, so that it can't be a private word.
pub fn is_english(token: Str) -> Bool {
  is_small_word(token)
    or command(token) is not none
    or asking.words().has(token)
    or forgetting.has(token)
    or meaning.from_english(token) is not none
}

// The line's runs of letters, in lower case and without apostrophes.
pub fn tokens(line: Str) -> List<Text> { speech(line).tokens }

// The same tokens, grouped by the pauses between them.
pub fn clauses(line: Str) -> List<List<Text>> {
  unicode
    .split_where(line, mark => mark is ',' | '.' | ';' | ':' | '!' | '?' | '…' | '–' | '—')
    .map(clause => tokens(clause))
    .filter(clause => not clause.is_empty())
}

fn is_part_of_word(letter: Char) -> Bool {
  if unicode.is_default_ignorable(letter) { return false }
  unicode.is_letter(letter) or unicode.category(letter) is :nonspacing_mark | :spacing_mark
}

// If the player says that they've forgotten or aren't sure, returns whatever else they say.
pub fn besides_forgetting(said: [Text]) -> List<Text>? {
  var rest = List<Text>(), at = 0
  while at < said.size {
    if forgetting_size(said, at) is some(size) {
      // The "I do" of "I do not know" goes too, or it could be heard as a word "ido".
      while rest.last() is some(token) and is_small_word(token) { _ = rest.pop() }
      at += size
    } else {
      rest.push(said[at])
      at += 1
    }
  }

  if rest.size < said.size { rest } else { none }
}

// Where each doubt starts and ends, with its own first words, such as the "I do" of "I do not
// know".
pub fn Speech.doubts(self) -> List<(Int, Int)> {
  var found = List<(Int, Int)>(), at = 0
  while at < @tokens.size {
    if forgetting_size(@tokens, at) is some(size) {
      found.push((@doubt_start(at, earliest: found.last()?.1 else 0), at + size))
      at += size
    } else {
      at += 1
    }
  }

  found
}

const subjects = ["i", "id", "ill", "im", "ive", "we", "were"]

// A doubt goes back over small words to its subject, but not past a break or into a hyphenated
// word.
fn Speech.doubt_start(self, wording: Int, earliest: Int) -> Int {
  for at in reverse earliest..wording {
    ends_a_word = @hyphens.has(at) and not @hyphens.has(at + 1)
    if @breaks.has(at + 1) or ends_a_word or not is_small_word(@tokens[at]) { break }

    // There may be no subject, as in "do not know".
    is_alone = at == wording - 1 and (at == 0 or @breaks.has(at))
    if subjects.has(@tokens[at]) or is_alone { return at }
  }

  wording
}

// How many tokens a wording of forgetting takes, if one starts here.
fn forgetting_size(all: [Text], at: Int) -> Int? {
  said = all[at..]
  if all[..at] is [.., "never"] and said is ["forget", ..] { return none }
  if said is [first, hedge, last, ..] and hedges.has(hedge) and forgetting.has("{first} {last}") {
    return 3
  }

  forgetting.filter_map(phrase => opening_size(said, phrase)).first()
}

// The WORD of "I meant WORD", if the line is worded as a correction. It may have more round it, as
// in "I meant to say blib, not bilb".
pub fn Speech.meant(self) -> List<Text>? {
  opening = if @tokens is ["no" | "oops" | "sorry", ..] { 1 } else { 0 }
  start = match @tokens[opening..] {
    ["i", "meant", "to", "say", ..] if not @hyphens.has(opening + 4) => opening + 4
    ["i", "meant", ..] => opening + 2
    else => return none
  }

  var word = List<Text>()
  for at in start..@tokens.size {
    if @tokens[at] is "not" | "sorry" and not @is_hyphenated(at) { break }
    word.push(@tokens[at])
  }

  word
}

// How many tokens the phrase takes, if they open with it.
fn opening_size(said: [Text], phrase: Str) -> Int? {
  var size = 0
  for word in phrase.words() {
    if size == said.size or said[size] != word { return none }
    size += 1
  }

  size
}

fn has_phrase(said: [Text], phrase: Str) -> Bool {
  for at in 0..said.size {
    if opening_size(said[at..], phrase) is not none { return true }
  }

  false
}

// A verb may have an "I" in front of it.
pub fn without_i(all: [Text]) -> [Text] {
  if all is ["i", _, ..] { all[1..] } else { all }
}

// The whole line, taken as something that's said.
pub fn speech(line: Str) -> Speech {
  plain = unicode.nfc(unicode.lower(line).replace("'", "").replace("’", ""))
  var said = Speech { tokens: [], is_question: line.contains("?") }, gap = ""
  for letter in plain.chars {
    if not is_part_of_word(letter) {
      gap.push_char(letter)
      continue
    }

    if said.tokens.is_empty() or not gap.is_empty() { said.begin_token(gap) }
    said.tokens[said.tokens.size - 1].push_char(letter)
    gap.clear()
  }

  said
}

// `gap` is all that stands between the last token and this one.
fn Speech.begin_token(edit self, gap: Str) {
  at = @tokens.size
  @tokens.push("")
  if at == 0 or gap.is_blank() { return }
  if gap is "-" | "\u{2010}" | "\u{2011}" { @hyphens.add(at) } else { @breaks.add(at) }
}

fn Speech.is_hyphenated(self, at: Int) -> Bool { @hyphens.has(at) or @hyphens.has(at + 1) }

// What's said after the first few tokens.
fn Speech.after(self, count: Int) -> Speech {
  Speech {
    tokens: @tokens[count..],
    is_question: @is_question,
    hyphens: moved_back(@hyphens, count),
    breaks: moved_back(@breaks, count),
  }
}

fn moved_back(positions: Set<Int>, count: Int) -> Set<Int> {
  Set.of(positions.keys().filter(at => at > count).map(at => at - count))
}

// How many tokens the likes of "let's call it" take.
pub fn lead_in_size(said: [Text]) -> Int {
  said.find_where(token => not is_small_word(token)) else said.size
}

// The line as a name, without its lead-in. A piece that a hyphen joins to the name is part of it.
pub fn Speech.name(self) -> [Text] {
  // It's all of the line from some token on, and no hyphen joins that one to what was dropped.
  claim result == @tokens.last_items(result.size)
  claim not @hyphens.has(@tokens.size - result.size)

  var start = if @tokens is ["oops", "i", "meant", ..] { 1 } else { 0 }
  start += lead_in_size(@tokens[start..])
  while @hyphens.has(start) { start -= 1 }
  @tokens[start..]
}

// Turns each "what about" into "how about", unless it may be part of a name.
pub fn Speech.with_how_about(self) -> Speech {
  var reworded = copy self
  for at in 0..@tokens.size {
    if @tokens[at..] is ["what", "about", ..] and not @is_hyphenated(at) {
      reworded.tokens[at] = "how"
    }
  }

  reworded
}

pub fn parse(line: Str) -> Intent {
  whole = speech(line)
  all = whole.tokens
  if line.replace(".", "").is_blank() { return :wait }
  if all.is_empty() {
    return if whole.is_question { :forget([]) } else { :look }
  }

  said = without_i(all)
  verb = said[0]
  rest = copy said[1..]
  if command(verb) is some(:act(act, _)) { return :act(act, rest) }
  if besides_forgetting(all) is some(guess) { return :forget(guess) }
  if yielding.has(all.join(" ")) { return :wait }
  if all is ["i", "remember", _, ..] { return :recall(whole.after(2)) }
  if command(verb) is some(intent) and rest.is_empty() { return intent }
  if verb == "point" or verb == "look" { return :point(rest) }
  if opens_by_asking(said) and not rest.is_empty() { return :ask(rest) }
  :say(whole)
}

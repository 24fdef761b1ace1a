// Plays whole games at random, and works out from NOTES.md who should have kept each word. The
// model knows only what the player typed and was shown, and shares nothing with the tally or with
// hearing.
import random
import ./game { Game }
import ./lexicon { Step, WordId }
import ./meaning { Meaning }
import ./splitting
import ./stage { Line }

// What Wren is waiting for, known by something that its prompt says.
table Prompt  | sign: Str {
  name        | "Make up a word"
  slip        | "Say it her way"
  stretch     | "to let it mean"
  reply       | "Answer her"
  play        | "Chat in your own words"
  word        | "Say your word for"
  translation | "Tell her what it meant"
  others      | "Try any others"
}

// What only a few games come to, so that a test can be sure that its game does.
type Rarity = pointed_at_the_answer | hint_was_an_old_form | nearly_said_after_a_hint

type Model {
  steps: List<Step> = [],
  prompt: Prompt = :name,
  wanted: WordId? = none,  // the word that she's asking for, or asking about
  is_on_the_phone: Bool = false,
  practice: List<WordId> = [],  // one for each time that a word was said to her in the bath
  mine: List<WordId> = [],
  hers: List<WordId> = [],
  shown: List<WordId> = [],
  lost: List<WordId> = [],    // those that she had to ask for on the telephone
  hinted: List<WordId> = [],  // those that she has hinted at on the telephone
  rarities: List<Rarity> = [],
}

fn Model.word(self, form: Str) -> WordId? { @steps.first_where(step => step.form == form)?.word }

fn Model.form(self, word: WordId) -> Text {
  @steps.last_where(step => step.word == word)?.form else panic("every word has a step")
}

fn Model.has_lasted(self, word: WordId) -> Bool {
  not @is_towel(word) and @practice.count(said => said == word) >= 2
}

fn Model.is_towel(self, word: WordId) -> Bool { @steps[word].meaning == :towel }

fn Model.has_come_up(self, word: WordId) -> Bool {
  @mine.has(word) or @hers.has(word) or @shown.has(word)
}

fn Model.heading(self, word: WordId) -> Text {
  if @mine.has(word) {
    if @hers.has(word) { "You both still had:" } else { "You kept these for her:" }
  } else if @hers.has(word) {
    "She kept these for you:"
  } else if @shown.has(word) {
    "You found these together:"
  } else {
    "And these were in the bath all along, quite safe:"
  }
}

fn Model.remember(edit self, word: WordId) {
  if not @is_on_the_phone {
    @practice.push(word)
  } else if not @shown.has(word) {
    @mine.push(word)
    if @has_lasted(word) { @hers.push(word) }
  }
}

// While she's waiting for a translation, she isn't listening for our words.
fn Model.say(edit self, word: WordId) {
  if @prompt != :translation { @remember(word) }
}

// The form with a letter added that no word has. That's a near miss of the form, and of any that
// has one more letter, and counts as the latest of those.
fn Model.say_nearly(edit self, form: Str) {
  if form.char_count() < 2 { return }
  word = @steps.last_where(
    step => step.form.strip_prefix(form) is some(more) and more.char_count() <= 1
  )?.word else panic("the form is one of ours")
  if not @hinted.has(word) { return @say(word) }
  if not @has_come_up(word) { @rarities.push(:nearly_said_after_a_hint) }
  @show(word)
}

fn Model.show(edit self, word: WordId?) {
  if @is_on_the_phone { @shown.push(word else panic("only our words are shown")) }
}

fn Model.read(edit self, line: Line) {
  match line {
    :heading(title) => if title == "Forty years later" { @is_on_the_phone = true }
    :step(step) => @steps.push(step)
    :recalled(step) => @show(step.word)
    :entry(form, _, _) => @show(@word(form))
    :narration(text) => if text.starts_with("Wren starts it off") { @show(@wanted) }
    :speech(_, text) => if @is_on_the_phone { @hear_wren(text) }
    :aside(text) => if text.starts_with("The mood is") { @read_prompt(text) }
  }
}

fn Model.hear_wren(edit self, text: Str) {
  tokens = splitting.tokens(text)
  if text.ends_with("...?") {
    word = @wanted else panic("she only hints at a word that she wants")
    @hinted.push(word)
    if @word(tokens[0]) == word {
      @show(word)
      if tokens[0] != @form(word) { @rarities.push(:hint_was_an_old_form) }
    }

    return
  }

  if text.ends_with("to begin with?") {
    word = @word(tokens[0]) else panic("she asks about one of our words")
    expect @has_lasted(word) or @hers.has(word)
    @wanted = word
  }

  for word in tokens.filter_map(token => @word(token)) {
    if @has_come_up(word) { continue }
    expect not @is_towel(word)
    @hers.push(word)
  }
}

fn Model.read_prompt(edit self, text: Str) {
  before = (@prompt, @wanted)
  @prompt = Prompt.all.first_where(prompt => text.contains(prompt.sign)) else panic("a new prompt")
  if @prompt != :word { return }
  step = @steps.first_where(step => text.ends_with(" for {step.meaning.quoted()}."))
    else panic("she asks for a word that we have")
  @wanted = step.word
  if @is_on_the_phone { @lost.push(step.word) }

  // On the telephone she only asks for a word that she has lost, and last of all for the towel.
  if @is_on_the_phone and before != (@prompt, @wanted) and not @is_towel(step.word) {
    expect not @has_lasted(step.word) and not @has_come_up(step.word)
  }
}

type Move =
  | say
  | say_two
  | say_nearly
  | look
  | recall
  | doubt
  | refuse
  | translate
  | doubt_translation
  | wonder
  | ask
  | act
  | point
  | forget
  | list
  | miss

const names: List<Text> = [
  "", "z", "blib", "bwib", "glug", "glug glug", "blibberty", "буль", "splash",
]

fn Model.choose_name(self, edit rng: random.Rng) -> Text {
  if @steps.is_empty() or rng.below(4) > 0 { return names[rng.below(names.size)] }
  "{@steps[rng.below(@steps.size)].form} {@steps[rng.below(@steps.size)].form}"
}

// Corrects the word that I've just made to a sound that's like no other, or else back again.
// Neither says anything to Wren.
fn Model.correction(self, word: WordId) -> Text {
  first = @steps[word].form
  if @form(word) == first { "I meant x{"q".repeat(2 * word)}ix" } else { "I meant {first}" }
}

// Chooses a line to type, and notes what it says to Wren.
fn Model.speak(edit self, edit rng: random.Rng) -> Text {
  // Half of the time, the line is about the word that she wants, in any way that it has been said.
  wanted = if @prompt is :word | :translation and rng.below(2) == 0 { @wanted } else { none }
  fitting = @steps.filter(step => wanted is none or step.word == wanted)
  step = fitting[rng.below(fitting.size)]
  other = @steps[rng.below(@steps.size)]
  english = step.meaning.english.words().first() else panic("every meaning has its English")
  move = Move.all[rng.below(Move.all.size)]
  match move {
    :say | :recall => {
      @say(step.word)
      if move == :say { step.form } else { "I remember {step.form}" }
    }
    :say_two => {
      @say(step.word)
      @say(other.word)
      "{step.form} and {other.form}"
    }
    :say_nearly => {
      @say_nearly(step.form)
      "{step.form}ж"
    }
    :look => {
      if @is_on_the_phone or (@prompt == :word and step.word == @wanted) { @say(step.word) }
      "look, it's {step.form}"
    }
    :doubt => {
      if @prompt == :others or (@prompt == :word and step.word == @wanted) { @say(step.word) }
      "I'm not sure, is it {step.form}?"
    }
    :refuse => {
      if @prompt is not :slip | :stretch { @say(step.word) }
      "{["not", "it isn't", "it wasn't", "don't say"][rng.below(4)]} {step.form}"
    }
    :translate | :doubt_translation | :wonder => {
      is_right = step.word == @wanted and step.meaning == @steps[step.word].meaning
      if @prompt == :translation and is_right { @remember(step.word) }

      match move {
        :translate => "it was {english}"
        :wonder => "what, the {english}?"
        else => "I forget, was it {english}?"
      }
    }
    :ask => "ask {step.form}"
    :act => "{["splash", "tease", "comfort"][rng.below(3)]} {step.form}"
    :point => {
      thing = [Meaning.spider, :wrinkles, :tap][rng.below(3)]
      if @prompt == :translation and @wanted is some(word) and @steps[word].meaning == thing {
        @remember(word)
        @rarities.push(:pointed_at_the_answer)
      }

      "point at the {thing.name}"
    }
    :forget => "I don't know"
    :list => "words"
    :miss => "xyzzy"
  }
}

// In how many turns out of ten the player says something, and doesn't leave it to Wren.
type Chatter = Int where 0 <= it <= 9

data Checked { headings: List<Text>, rarities: List<Rarity> }

// Plays a game, checks its ending against the model's, and returns what it came across.
fn check_ending(
  seed: Int,
  in_the_bath: Chatter,
  on_the_phone: Chatter,
  makes_typos: Bool = false,
) -> Checked {
  var game = Game(seed), model = Model {}, rng = random.new(seed), seen = 0
  loop {
    lines = copy game.stage.transcript[seen..]
    seen = game.stage.transcript.size
    for at, line in lines {
      if line == :heading("What was kept") { return model.check(lines[at + 1..]) }
      model.read(line)
    }

    expect not game.is_over()
    chatter = if model.is_on_the_phone { on_the_phone } else { in_the_bath }
    typed = if makes_typos and word_just_made(lines) is some(word) and rng.below(2) == 0 {
      model.correction(word)
    } else if model.prompt == :name {
      model.choose_name(edit rng)
    } else if rng.below(10) < chatter {
      model.speak(edit rng)
    } else {
      ""
    }

    game.respond(game.understand(typed))
  }
}

// The word that an answer begins by showing me make, or correct.
fn word_just_made(answer: [Line]) -> WordId? {
  [:narration(outcome), :step(step), ..] = answer else return none
  if step.change is :born(_) | :corrected(_) and outcome.starts_with("You") {
    step.word
  } else {
    none
  }
}

fn Model.check(self, ending: [Line]) -> Checked {
  var listed = List<(Text, Text)>(), heading = ""
  for line in ending {
    if line is :narration(text) { heading = text }
    if line is :entry(form, _, _) { listed.push((form, heading)) }
  }

  // Whatever the rules are, the ending mustn't say that she had a word that she had to ask for.
  for word in @lost {
    for heading_of_hers in ["You both still had:", "She kept these for you:"] {
      expect not listed.has((@form(word), heading_of_hers))
    }
  }

  births = @steps.filter(step => step.change is :born(_))
  expect listed.sorted() == births.map(step => (@form(step.word), @heading(step.word))).sorted()
  Checked { headings: listed.map(entry => entry.1), rarities: @rarities }
}

test "the ending lists each word once, under whoever kept it" (
  seed: u32,
  in_the_bath: Chatter,
  on_the_phone: Chatter,
  makes_typos: Bool,
) {
  _ = check_ending(seed, in_the_bath, on_the_phone, makes_typos)
}

test "and so it does in games that between them use every heading" {
  var headings = Set<Text>()
  for seed in 0..20 {
    headings.extend(check_ending(seed, 3 + seed % 7, 9 - seed % 4).headings)
  }

  expect headings.size == 5
}

test "and when I point at something just as she asks what its word meant" {
  expect check_ending(239, 9, 9).rarities.has(:pointed_at_the_answer)
}

test "and when her hint for a word is how I first said it" {
  expect check_ending(114, 4, 9).rarities.has(:hint_was_an_old_form)
}

test "and when I only nearly say a word that she has hinted at" {
  expect check_ending(86, 4, 9).rarities.has(:nearly_said_after_a_hint)
}

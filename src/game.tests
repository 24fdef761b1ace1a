// The helpers that the game's tests share, and the tests of the game as a whole. Each part of the
// game has its own tests beside it, which can use these helpers.
import ./page

// ---- Playing a game ----

// Types a line, and returns what's shown for it, with each paragraph on one line.
fn Game.type_line(edit self, line: Str) -> Text {
  shown = @stage.transcript.size
  @respond(@understand(line))
  page.render(@stage.transcript[shown..], 10_000).join("\n")
}

// With this seed, Wren rings because Mum has died.
const usual_seed = 2

// These name the soap and the sign, put Wren's "bwib" right, and name the plughole.
const first_words = ["blib", "zing", "blib", "glug"]

fn played(lines: [Str], seed: Int = 1) -> Game {
  var game = Game(seed)
  for line in lines { _ = game.type_line(line) }
  game
}

fn Game.skip_until(edit self, is_there: fn(Game) -> Bool) {
  while not is_there(self) {
    expect not @is_over()
    @respond(:wait)
  }
}

// The game as it will be at that point, if everything until then is left to Wren.
fn Game.when(self, is_there: fn(Game) -> Bool) -> Game {
  var game = copy self
  game.skip_until(is_there)
  game
}

fn Game.wait_to_the_end(edit self) -> Text {
  var shown = ""
  while not @is_over() { shown.add(@type_line("")) }
  shown
}

// ---- Places in the story ----

// It's the first free play, and the player has done nothing to change the mood.
fn after_the_opening(towel: Str = "woof", seed: Int = 1) -> Game {
  played(first_words[..] + ["blib", towel], seed)
}

// Wren has just said "Bwib!".
fn at_first_slip() -> Game { played(["blib", "zing"]) }

// Wren is asking for "blib", the soap.
fn at_first_quiz() -> Game { played(["tease", "blib", "comfort", "zing", "blib", "glug"]) }

// The soap is "blib", the sign "zing", the plughole "glug" and the towel "woof".
fn at_first_play() -> Game {
  played(["tease", "blib", "comfort", "zing", "blib", "glug", "blib", "woof"])
}

// The spider is "blibberty zingaling", worn down to "blizingaling".
fn with_a_long_compound() -> Game {
  played([
    "blibberty",
    "zingaling",
    "blibberty",
    "glug",
    "blibberty",
    "woof",
    "spider",
    "blibberty zingaling",
  ])
}

// Wren is asking whether Dad will really come back.
fn at_first_talk() -> Game { at_first_play().when(now => now.waiting is :talk(_)) }

fn Game.is_stretching_to(self, feeling: Meaning) -> Bool {
  @waiting is :stretch(proposal) and proposal.stretching.feeling == feeling
}

fn Game.when_asked_to_name(self, meant: Meaning) -> Game {
  @when(now => now.waiting is :name(naming) and naming.meaning == meant)
}

fn Game.when_she_rings(self) -> Game { @when(now => now.is_on_the_phone()) }

fn Game.when_she_breaks_the_news(self) -> Game {
  var game = @when_she_rings()
  game.respond(:wait)
  game
}

// Wren is asking "Have you got any more?"
fn Game.when_asked_for_others(self) -> Game { @when(now => now.waiting is :rummage) }

// On the telephone, Wren is asking for this one's word.
fn Game.when_asked_for(self, meant: Meaning) -> Game {
  @when(now => now.is_on_the_phone() and now.waiting is :quiz(quiz) and quiz.meaning == meant)
}

// Wren has just tried an old word. The words are those of `after_the_opening`, and her own.
fn at_the_call(seed: Int = usual_seed) -> Game { after_the_opening(seed: seed).when_she_rings() }

// Wren has just said "Humma blibthing", which is that Mum is gone for good.
fn at_the_news() -> Game { at_the_call().when_she_breaks_the_news() }

// Wren is asking what "blib" was to begin with. It has also come to mean 'no'.
fn at_first_translation() -> Game { at_the_call().when(now => now.waiting is :translation(_)) }

fn at_the_rummage(seed: Int = usual_seed) -> Game { at_the_call(seed).when_asked_for_others() }

// ---- Every prompt of a kind ----

// The game as it is at each prompt that's wanted, for a player who names the spider and the
// wrinkles and leaves the rest to Wren. With a talkative one, she keeps every word for life.
fn prompts(
  is_wanted: fn(Game) -> Bool,
  seed: Int = usual_seed,
  is_talkative: Bool = false,
) -> List<Game> {
  var game = Game(seed), found = List<Game>()
  lines = first_words[..] + ["blib", "woof", "spider", "", "fingers", ""]
  var typed = 0
  while not game.is_over() {
    if is_wanted(game) { found.push(game) }
    if is_talkative and not game.is_on_the_phone() { game.note_spoken(game.stage.lexicon.words()) }
    game.respond(game.understand(lines.get(typed) else ""))
    typed += 1
  }

  expect not found.is_empty()
  found
}

fn every_prompt(seed: Int = usual_seed) -> List<Game> { prompts(_ => true, seed) }

// Each prompt from when the telephone rings until the ending is up.
fn call_prompts(seed: Int = usual_seed) -> List<Game> {
  prompts(now => now.is_on_the_phone() and now.waiting is not :afterward, seed)
}

// ---- What to say ----

fn Game.said_for(self, meaning: Meaning) -> Text { @form(@word_for(meaning)) }

// The plain answer to what Wren is asking for, if she's asking for a word or a translation.
fn Game.plain_answer(self) -> Text? {
  match @waiting {
    :quiz(quiz) => @said_for(quiz.meaning)
    :translation(reminiscence) => reminiscence.meaning.english.words().first()
    :rummage => @said_for(:towel)
    else => none
  }
}

// Our words in the last thing that Wren said, as they were printed.
fn Game.just_used(self) -> List<WordId> {
  some(:speech(_, text)) =
    @stage.transcript.last_where(line => line is :speech(:wren, _)) else panic("she has spoken")
  Set.of(splitting.tokens(text).filter_map(token => @stage.lexicon.find(token))).keys()
}

// How Wren has said the word that she wants to change, and some other word that could be chosen.
fn Game.hers_and_other(self) -> (Text, Text)? {
  match @waiting {
    :slip(attempt) => (attempt.form, @form(attempt.word))
    :stretch(proposal) => {
      other = @spare_words().last_where(word => word != proposal.word) else panic("no other")
      (@form(proposal.word), @form(other))
    }
    else => none
  }
}

const plain_doubts = [
  "I forget", "I forgot", "I've forgotten", "dunno", "I have no idea", "I'm not sure",
  "I don't know", "I do not know", "I don't remember", "I can't remember", "I cannot remember",
  "I do not remember", "I don't understand",
]

// ---- What a line does ----

// The tokens that are said to Wren, if the line is speech.
fn Game.said_in(self, line: Str) -> List<Text>? {
  if @understand(line) is :say(said) { said.tokens } else { none }
}

// Both lines print the same, and leave the rest of the story to go the same way.
fn Game.expect_alike(self, line: Str, plain: Str) {
  var one = copy self, other = copy self
  expect "{line}: {one.type_line(line)}" == "{line}: {other.type_line(plain)}"
  expect one.tally == other.tally
  expect one.waiting == other.waiting and one.help_given == other.help_given
}

fn Game.tally_after(self, line: Str) -> Tally {
  var game = copy self
  game.respond(game.understand(line))
  game.tally
}

// Returns the heading that the ending puts a word under, if the player says only this line.
fn Game.ending_for(self, line: Str, form: Str) -> Text {
  var game = copy self
  shown = game.type_line(line) + game.wait_to_the_end()
  (_, some(ending)) = shown.cut_text("What was kept") else panic("no ending")
  (above, some(_)) = ending.cut_text(" {form} (") else panic("the ending has every word")
  above.lines().last_where(row => row.ends_with(":")) else panic("no heading")
}

// ---- Playing at random ----

// Names that collide with each other, with Wren's own, and with what she makes of them.
table Noise | text: Str {
  a         | "b"
  b         | "bb"
  c         | "bo"
  d         | "glug"
  e         | "gwug"
  f         | "glug glug"
  g         | "n"
  h         | "o"
  i         | "буль"
}

type Move =
  | wait(u8)
  | act(Act)
  | make_up(Noise)
  | correct(Noise)
  | correct_to_old(u8)
  | say(u8)
  | say_two(u8, u8)
  | english(Meaning)
  | ask(u8)
  | point(Meaning)
  | forget
  | list
  | anything(Text)

fn Game.some_word(self, choice: u8) -> Text {
  history = @stage.lexicon.history
  if history.is_empty() { "first" } else { history[Int(choice) % history.size].form }
}

fn Game.lines_for(self, move: Move) -> List<Text> {
  match move {
    :wait(times) => List.filled(1 + Int(times) % 12, "")
    :act(act) => [act.name]
    :make_up(noise) => [noise.text]
    :correct(noise) => ["I meant {noise.text}"]
    :correct_to_old(choice) => ["I meant {@some_word(choice)}"]
    :say(choice) => [@some_word(choice)]
    :say_two(one, other) => ["{@some_word(one)} {@some_word(other)}"]
    :english(meant) => [meant.gloss]
    :ask(choice) => ["ask {@some_word(choice)}"]
    :point(thing) => ["point at {thing.gloss}"]
    :forget => ["I forget"]
    :list => ["words"]
    :anything(line) => [line]
  }
}

fn expect_every_word_has_its_moments(edit game: Game) {
  for step in copy game.stage.lexicon.history {
    // The claims on hearing start from here: the word, typed by itself, is speech and not a
    // command.
    expect game.said_in(step.form) == [step.form]

    shown = game.stage.transcript.size
    game.respond(game.understand("ask {step.form}"))
    expect game.stage.transcript[shown..].has(:recalled(step))
  }
}

// Its scene was told since the step before, its outcome just now, and its age is the chapter's.
// A correction has the scene of the word's birth.
fn expect_each_step_remembers_its_own_moment(game: Game) {
  ages = ["Three", "Four", "Five", "Six", "Seven", "Eight", "Nine"]
  var chapter = "", told = List<Text>()
  for line in game.stage.transcript {
    if line is :heading(title) { chapter = title }
    if line is :narration(text) { told.push(text) }
    if line is :step(step) {
      expect told.last() == step.memory.outcome
      expect chapter == "{ages[step.memory.age - 3]} years old"
      if step.change is :corrected(_) {
        expect step.memory.scene == game.stage.lexicon.birth(step.word).memory.scene
      } else {
        expect told.has(step.memory.scene)
        told.clear()
      }
    }
  }
}

// All that Wren says there is private words, or the beginning of one as a hint.
fn expect_no_english_in_the_last_bath(game: Game) {
  var is_last_bath = false
  for line in game.stage.transcript {
    if line is :heading(title) { is_last_bath = title == "Nine years old" }
    if is_last_bath and line is :speech(:wren, text) {
      for token in splitting.tokens(text) {
        expect game.stage.lexicon.history.any(step => step.form.starts_with(token))
      }
    }
  }
}

// ---- Acts and commands ----

test "a word is born in the mood that the player made" {
  var game = Game(1)
  expect game.type_line("splash").contains("The mood is giddy. Make up a word for the soap.")
  expect game.type_line("Blib!").contains("\"blib\" means the soap. It was born giddy.")
}

test "each way of typing an act is that act, and Wren's reaction is shown" {
  (verb, act) = each(
    ("splash", Act.splash),
    ("soak", Act.splash),
    ("tease", Act.tease),
    ("tickle", Act.tease),
    ("poke", Act.tease),
    ("comfort", Act.comfort),
    ("hug", Act.comfort),
    ("cuddle", Act.comfort),
  )
  var in_the_bath = Game(1), grown_up = at_the_call(seed: 1)
  expect in_the_bath.type_line("{verb} her").contains(mood.in_the_tub(:calm, act))
  shown = grown_up.type_line("I {verb} her")
  expect shown.contains(mood.on_the_phone(grown_up.stage.mood, act))
}

test "`help` lists what can be typed" {
  var game = at_first_quiz()
  expect game.type_line("help").contains("splash, tease or comfort, to change the mood")
}

test "wherever we are, the beats left change just when Wren waits for something new" {
  line = each("", "blib", "bwib", "woof", "eek", "tease", "yes", "no", "point tap", "I forget")
  for game in prompts(now => now.waiting is not :afterward) {
    var after_line = copy game
    _ = after_line.type_line(line)
    is_new = after_line.waiting != game.waiting
    expect (after_line.beats_left() != game.beats_left()) == is_new
    expect not is_new
      or after_line.stage.transcript.last() is some(:aside(text))
        and text.starts_with("The mood is")
  }
}

// ---- Whole games ----

test "however it's played, the story ends, and asking brings every step back" (
  seed: u8,
  moves: List<Move>,
) {
  var game = Game(seed)
  for move in moves {
    for line in game.lines_for(move) { game.respond(game.understand(line)) }
  }

  for _ in 0..100 { game.respond(:wait) }
  expect game.is_over()
  expect_every_word_has_its_moments(edit game)
}

test "a restless player gets through the whole story" {
  seed = each(0..30)
  var game = Game(seed), rng = random.new(seed)
  while not game.is_over() {
    (one, other) = (u8(rng.below(256)), u8(rng.below(256)))
    meant = Meaning.all[rng.below(Meaning.all.size)]
    moves: List<Move> = [
      :wait(0),
      :act(Act.all[rng.below(3)]),
      :make_up(Noise.all[rng.below(Noise.all.size)]),
      :correct(Noise.all[rng.below(Noise.all.size)]),
      :correct_to_old(one),
      :say(one),
      :say_two(one, other),
      :english(meant),
      :ask(one),
      :point(meant),
      :forget,
      :list,
    ]
    for line in game.lines_for(moves[rng.below(moves.size)]) { game.respond(game.understand(line)) }
  }

  expect game.stage.transcript.has(:heading("What was kept"))
  expect_every_word_has_its_moments(edit game)
  expect_no_english_in_the_last_bath(game)
  expect_each_step_remembers_its_own_moment(game)
}

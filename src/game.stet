// Plays the story's beats in order, stopping wherever one needs the player. It uses no ports: lines
// come in through `understand` and `respond`, and go out on the stage's transcript.
part understanding, naming, correcting, drifting, practising, remembering, talking, playing
part telephone, terms

import random
import unicode
import ./doubts { Doubt }
import ./hearing { Heard, may_name, may_say, names_plainly, says_plainly }
import ./intent { Intent, Said }
import ./lexicon { Lexicon, Step, WordId, is_free_for, word_said }
import ./meaning { Meaning }
import ./mood { Act, Mood, after }
import ./names
import ./passage
import ./questions
import ./refusals { Choice }
import ./script { Beat, Naming, Quiz, Reminiscence, Slip, Stretching, Talk }
import ./sounds
import ./splitting { Speech }
import ./stage { Stage, follows }
import ./story
import ./story/call
import ./story/extras
import ./story/reasons
import ./story/remarks
import ./tally { Keeper, Tally, is_fair_after }
import ./vocabulary

// The names in Waiting and Help are in a save's fingerprint, so don't change them. See
// `fingerprint_after`.
type Waiting =
  | name(Naming)
  | slip(Attempt)
  | stretch(Proposal)
  | quiz(Quiz)
  | talk(Talk)
  | play
  | translation(Reminiscence)
  | rummage
  | afterward
  | nothing

type Help = nothing | nudge | reminder

pub type Game {
  pub readonly stage: Stage,
  agenda: List<Beat>,  // the beats still to come, with the next one last
  waiting: Waiting = :nothing,
  help_given: Help = :nothing,  // with what Wren is waiting for now
  correctable: WordId? = none,  // the word that the player has just made
  remarks_made: Map<Text, Int> = Map(),
  tally: Tally = Tally(),
  rng: random.Rng,
}
  // While a mispronunciation is undecided, no other word takes its sound.
  claim if @waiting is :slip(attempt) {
    is_free_for(@stage.lexicon.history, attempt.form, attempt.word)
  }
  claim every method { follows(@stage, old @stage) }
  claim every method { is_fair_after(@tally, old @tally) }
  // Nothing but hearing the player can make a word theirs.
  claim every method except [respond, listen, note_spoken, hear_translation] {
    identical(@tally.yours, old @tally.yours)
  }

const help = """
  Type a word, or several, to say them. Or type:
  splash, tease or comfort, to change the mood;
  ask WORD, to go back to where it came from;
  words, to list them;
  I forget, whenever you do;
  look, to see what Wren is waiting for;
  nothing at all, to leave it to her;
  help, or quit.
  """

pub fn Game.new(seed: Int) -> Game {
  var rng = random.new(seed)
  reason = rng.choice(reasons.all) else panic("there is always a reason to ring")
  var game = Game {
    stage: Stage(story.title, story.opening),
    agenda: story.whole(reason).reversed(),
    rng,
  }

  game.stage.aside(help)
  game.move_on()
  game
}

pub fn Game.is_over(self) -> Bool { @waiting is :nothing }

// This changes just when a line leaves Wren waiting for something new. It goes up when the player
// points at something in free play.
pub fn Game.beats_left(self) -> Int { @agenda.size }

// All that decides how the game goes on, apart from the transcript and the story still to come.
pub fn Game.standing(self) -> Text {
  // Each field is named, so that a new one can't be missed. Whether a word can be corrected is
  // plain from the transcript, and adding it here would have every earlier saved game refused.
  Game { stage, agenda: _, waiting, help_given, correctable: _, remarks_made, tally, rng } = self
  "{stage.standing()} {waiting} {help_given} {remarks_made} {tally.standing()} {rng.stand_in()}"
}

pub fn Game.respond(edit self, typed: Intent) {
  proved require if typed is :say(said) { is_heard_rightly(self, said) }

  // A splash, a tease or a comfort changes the mood. Only one that settles a mispronunciation lets
  // the story go on, and then a household event may change it again.
  claim if typed is :act(act, _) {
    @stage.mood == after(old @stage.mood, act)
      or (old @waiting is :slip(_) and story_set_the_mood(self, old self))
  }

  // The word that Wren is waiting for is born in the mood that the player made.
  claim if typed is not :correct(_) { is_born_in_the_mood(self, old self) }

  // And it is born, if the player offers a new noise or leaves it to her.
  claim if old @waiting is :name(_) {
    if typed is :wait { first_new_step(self, old self) is not none }
  }

  claim if typed is :say(said) { takes_a_new_noise(self, old self, said.tokens) }

  // A correction changes the sound of the word that the player has just made, and nothing else.
  claim if typed is :correct(form) { only_corrected(self, old self, form) }
  claim keeps_to_the_last_name(self, old self)

  // Asking about a word brings back its birth and every change since, wherever we are.
  claim if typed is :ask(some(word)) { brought_back(self, old self, word) }
  claim if typed is :ask(_) { stood_still(self, old self) and same_credit(self, old self) }

  // Owning up to forgetting gets help, and changes neither the mood, the language nor what Wren is
  // waiting for.
  claim if typed is :forget(_) {
    stood_still(self, old self) and gave_help(self, old self) and same_credit(self, old self)
  }

  // No wrong answer upsets her. Outside free play, only an act or the story changes the mood.
  claim if typed is not :act(_, _) { leaves_the_mood_to_the_story(self, old self) }

  // The right answer is taken, however it's put, and earns the word unless that has been shown.
  claim if typed is :say(said) { takes_a_right_answer(self, old self, said.tokens) }

  // No word becomes the player's unless the line has it in, or has its translation when that's
  // wanted.
  claim earns_only_by(self, old self, tokens_of(typed), offers_of(typed))
  claim if typed is not :say(_) { identical(@tally.yours, old @tally.yours) }

  // A word that's shown can't be earned, so an answer doesn't show one that wasn't called for.
  claim if typed is :say(said) { shows_only_by(self, old self, said.tokens) }
  claim if typed is :ask(word) { shows_no_other(self, old self, word) }
  claim if typed is :forget(asked_about) { forgetting_costs_no_other(self, old self, asked_about) }

  // A word never changes in a way that the line refuses by name, whatever else the line says.
  claim heeds_refusal(self, old self, tokens_of(typed), offers_of(typed))

  // Only these show what a word means. The first two mark it as shown, and the last is the ending.
  claim never uses Stage.define except [Game.define, Game.reckon]
  claim never uses Stage.recollect except [Game.bring_back]

  // Nobody is ever stuck: an empty line always uses up some of the story.
  claim if typed is :wait { moved_on(self, old self) }
  claim if typed is :quit { @is_over() }

  match typed {
    :say(said) => @listen(said)
    :act(act, tokens) => @act(act, tokens)
    :correct(form) => @correct(form)
    :wait => @leave_it_to_wren()
    :ask(word) => @ask(word)
    :forget(asked_about) => @hear_forgetting(asked_about)
    :words => {
      @list_words()
      @prompt()
    }
    :point(tokens) => @point(tokens)
    :look => @prompt()
    :help => @stage.aside(help)
    :quit => {
      @stage.narrate(story.farewell)
      @waiting = :nothing
    }
  }
}

// Plays on until a beat needs the player, or the story ends.
fn Game.move_on(edit self) {
  claim @agenda.is_prefix_of(old @agenda) and moved_on(self, old self)
  claim kept_their_sounds(self, old self) and identical(@tally.shown, old @tally.shown)
  claim @stage.mood == old @stage.mood or story_set_the_mood(self, old self)
  claim @correctable is none

  @waiting = :nothing
  @help_given = :nothing
  @correctable = none
  while @waiting is :nothing {
    invariant @agenda.is_prefix_of(old @agenda) and moved_on(self, old self)

    beat = @agenda.pop() else return
    @begin(beat)
  }

  @prompt()
}

fn Game.begin(edit self, beat: Beat) {
  proved require @waiting is :nothing
  claim identical(@agenda, old @agenda) and kept_their_sounds(self, old self)
  claim @stage.mood == old @stage.mood or sets_mood(beat, @stage.mood)
  claim every mood: Mood {
    if sets_mood(beat, mood) { @stage.mood == mood }
  }

  // A compound of Wren's own is born in the mood of the moment too.
  claim if beat is :glue(gluing) {
    first_new_step(self, old self) is some(step) and is_birth(step, gluing.meaning, old @stage.mood)
  }

  match beat {
    :chapter(title, age, mood) => {
      @stage.begin_chapter(title, age)
      @stage.set_mood(mood)
    }
    :mood(mood) => @stage.set_mood(mood)
    :tell(text) => @perform(text)
    :name(naming) => @begin_naming(naming)
    :slip(slip) => @begin_slip(slip)
    :stretch(stretching) => @begin_stretch(stretching)
    :deepen(deepening) => {
      @stage.set_scene(deepening.scene)
      @stage.stretch(@word_for(deepening.from), deepening.to, @told(deepening.outcome))
    }
    :glue(gluing) => {
      @stage.set_scene(gluing.scene)
      (head, tail) = (@form(@word_for(gluing.head)), @form(@word_for(gluing.tail)))
      @glue(head, tail, gluing.meaning, @told(gluing.outcome))
    }
    :quiz(quiz) => @begin_quiz(quiz)
    :talk(talk) => {
      @perform(talk.cue)
      @waiting = :talk(talk)
    }
    :play => @waiting = :play
    :reminisce(reminiscence) => @reminisce(reminiscence)
    :rummage => @waiting = :rummage
    :reckoning => @reckon()
    :last_word(found, lost) =>
      @begin_quiz(if @tally.has_come_up(@word_for(:towel)) { found } else { lost })
  }
}

fn Game.prompt(edit self) {
  request = match @waiting {
    :name(naming) => "Make up a word for {naming.meaning.quoted()}."
    :slip(attempt) => "Say it her way, or stick to \"{@form(attempt.word)}\"."
    :stretch(proposal) => {
      feeling = proposal.stretching.feeling.quoted()
      "Say \"{@form(proposal.word)}\" to let it mean {feeling}, or offer another thing's word."
    }
    :quiz(quiz) => "Say your word for {quiz.meaning.quoted()}."
    :talk(_) => "Answer her."
    :play => @invitation_to_play()
    :translation(_) => "Tell her what it meant, in English."
    :rummage => "Try any others that you still have. An empty line goes on."
    :afterward => "You can still `ask` about any of them. An empty line ends the story."
    :nothing => return
  }

  @stage.aside("The mood is {@stage.mood.name}. {request}")
}

fn Game.listen(edit self, said: Said) {
  proved require is_heard_rightly(self, said)
  claim is_born_in_the_mood(self, old self)
  claim takes_a_new_noise(self, old self, said.tokens)
  claim keeps_to_the_last_name(self, old self)
  claim takes_a_right_answer(self, old self, said.tokens)
  claim earns_only_by(self, old self, said.tokens, said.offers)
  claim heeds_refusal(self, old self, said.tokens, said.offers)
  claim leaves_the_mood_to_the_story(self, old self)
  claim shows_only_by(self, old self, said.tokens)

  Said { tokens, choice, heard, .. } = said
  prove every at in 1..tokens.size {
    if @waiting is :stretch(_) and refusals.is_refused(tokens, at) and not said.offers.has(at) {
      choice.refused.has(tokens[at])
    }
  }

  @note_near_try(tokens, heard)
  match @waiting {
    :name(_) | :translation(_) | :afterward | :nothing => {}
    :slip(attempt) => @note_practice(@spoken_at_slip(attempt, choice, heard))
    else => @note_spoken(heard.spoken())
  }

  match copy @waiting {
    :name(naming) => @hear_name(naming, tokens)
    :slip(attempt) => @hear_slip_answer(attempt, choice, heard)
    :stretch(proposal) => @hear_stretch(proposal, choice, heard)
    :quiz(quiz) => @hear_quiz_answer(quiz, heard)
    :talk(talk) => @hear_reply(talk, tokens, heard)
    :play => @hear_play(tokens, heard)
    :translation(reminiscence) => @hear_translation(reminiscence, heard)
    :rummage => @hear_rummaging(heard)
    :afterward | :nothing => {}
  }
}

// Silence always moves the story on, so nobody can be stuck for want of a word.
fn Game.leave_it_to_wren(edit self) {
  claim leaves_the_mood_to_the_story(self, old self)

  match copy @waiting {
    :name(naming) => @let_wren_name(naming)
    :slip(attempt) => @adopt(attempt, "You let it go, and by bedtime you are saying it too.")
    :stretch(proposal) => @stretch(proposal.word, proposal.stretching)
    :quiz(quiz) => @answer_together(quiz)
    :talk(talk) => @perform(talk.otherwise)
    :play => @perform("The water is getting cold, so Wren says it for you both.\nWren: <towel>!")
    :translation(reminiscence) => @translate_together(reminiscence)
    :rummage => {}
    :afterward => @stage.narrate(story.farewell)
    :nothing => return
  }

  @move_on()
}

fn Game.act(edit self, act: Act, tokens: [Text]) {
  claim heeds_refusal(self, old self, tokens, Set())
  claim @stage.mood == after(old @stage.mood, act)
    or (old @waiting is :slip(_) and story_set_the_mood(self, old self))
  claim if old @waiting is not :slip(_) { identical(@stage.lexicon, old @stage.lexicon) }

  before = @stage.mood
  @stage.act(act)
  reaction = if @is_on_the_phone() {
    mood.on_the_phone(@stage.mood, act)
  } else {
    mood.in_the_tub(before, act)
  }

  @stage.narrate(reaction)
  if @waiting is :slip(attempt) {
    @settle_slip(attempt, act, @choice_in(tokens))
  } else {
    @prompt()
  }
}

fn Game.form(self, word: WordId) -> Text { @stage.lexicon.form(word) }

// What the word was made for.
fn Game.first_meaning(self, word: WordId) -> Meaning { @stage.lexicon.birth(word).meaning }

fn Game.word_for(self, meaning: Meaning) -> WordId {
  @stage.lexicon.word_for(meaning) else panic("the story only uses a word after its birth")
}

fn Game.words_for(self, meanings: [Meaning]) -> List<WordId> {
  claim every word in result {
    any meant in meanings { @stage.lexicon.word_for(meant) == word }
  }

  Set.of(meanings.map(meant => @word_for(meant))).keys()
}

// Wren says a word in the mood that it was born in, whatever the mood is now.
fn Game.manner(self, word: WordId) -> Text { @stage.lexicon.mood(word).manner }

// Asking about words, being asked for them, and forgetting them.
part of game

// Returns the word that a question is about, which may be named in either language.
fn Game.subject(self, tokens: [Text]) -> WordId? {
  // It's a word that the question has in it, and a private one comes before any English.
  claim every word: WordId {
    if says_plainly(@stage.lexicon, tokens, word) {
      result is some(found) and may_say(@stage.lexicon, tokens, found)
    }
  }

  claim every meant: Meaning {
    if names_plainly(@stage.lexicon, tokens, meant) { result is not none }
  }

  claim if result is some(word) {
    may_say(@stage.lexicon, tokens, word) or any meant: Meaning {
      (may_name(tokens, meant) or questions.closing_gloss(tokens) == meant)
        and @stage.lexicon.word_for(meant) == word
    }
  }

  // If it's nothing but a way of saying a word, it's that word.
  claim if tokens.size > 0
      and not tokens.has("")
      and hearing.spelled(@stage.lexicon, tokens) is some(word) {
    result == word
  }

  heard = hearing.hear(@stage.lexicon, tokens)
  if heard.words.first() is some(word) { return word }
  if questions.closing_gloss(tokens) is some(meant)
      and @stage.lexicon.word_for(meant) is some(word) {
    return word
  }

  @word_for(try heard.english.last())
}

// Whether the question would bring a word back, though it has none of ours in it.
fn Game.asks_by_english(self, tokens: [Text]) -> Bool {
  hearing.hear(@stage.lexicon, tokens).words.is_empty() and @subject(tokens) is not none
}

fn Game.ask(edit self, about: WordId?) {
  claim stood_still(self, old self) and same_credit(self, old self)
  claim if about is some(word) { brought_back(self, old self, word) }
  claim shows_no_other(self, old self, about)

  if about is some(word) {
    @bring_back(word)
  } else {
    @stage.aside("No moment comes back for that. Try `ask` with one of your `words`.")
  }

  @prompt()
}

// Whether Wren is asking for a word or a translation, and this has the right one in it.
fn Game.holds_answer(self, tokens: [Text]) -> Bool {
  claim if is_plainly_right(self, tokens) { result }
  claim if result { may_be_right(self, tokens) }

  heard = hearing.hear(@stage.lexicon, tokens)
  match @waiting {
    :quiz(quiz) => heard.spoken().has(@word_for(quiz.meaning))
    :translation(reminiscence) => @translates(@word_for(reminiscence.meaning), heard)
    :rummage => not heard.spoken().is_empty()
    else => false
  }
}

fn Game.bring_back(edit self, word: WordId) {
  claim brought_back(self, old self, word) and stood_still(self, old self)
  claim if @is_on_the_phone() { @tally.shown.has(word) }

  @stage.narrate("Wren says \"{@form(word)}\" {@manner(word)}, and you are back there.")
  @stage.recollect(word)
  @note_shown(word)
}

fn Game.list_words(edit self) {
  var words = @stage.lexicon.words()
  if words.is_empty() { @stage.aside("There are no words yet.") }
  if @is_mid_call() {
    @stage.aside("Nobody ever wrote them down. These have come back so far.")
    words.retain(word => @tally.has_come_up(word))
  }

  @define(words)
}

fn Game.define(edit self, words: [WordId]) {
  claim stood_still(self, old self)
  claim if @is_on_the_phone() {
    every word in words { @tally.shown.has(word) }
  }

  claim every word in words { defined(self, old self, word) }
  claim every word: WordId {
    if is_newly_shown(self, old self, word) { @is_on_the_phone() and words.has(word) }
  }

  for word in words {
    invariant stood_still(self, old self) and follows(@stage, old @stage)

    @stage.define(word)
    @note_shown(word)
  }
}

const kindnesses_in_the_tub = [
  "Wren doesn't mind. She likes being the one who knows.",
  "Wren leans over and posts it into your ear, a bit wet.",
  "Things get dropped in a bath. Wren feels about, and hands it back.",
  "That is what there are two of you for.",
]

const kindnesses_on_the_phone = [
  "Wren says it's a wonder that either of you has any. You feel about for it together.",
  "Wren says she went upstairs for her glasses twice today. Between you, you piece it together.",
  "There's no hurry. It was only ever put down somewhere, and you both go and look.",
]

fn Game.remind(edit self, words: [WordId]) {
  claim stood_still(self, old self)
  claim every word in words { defined(self, old self, word) }
  claim every word: WordId {
    if is_newly_shown(self, old self, word) { @is_on_the_phone() and words.has(word) }
  }

  kindnesses = if @is_on_the_phone() {
    kindnesses_on_the_phone[..]
  } else {
    kindnesses_in_the_tub[..]
  }

  @stage.narrate(@rng.choice(kindnesses) else panic("there is always a kindness"))
  @define(words)
  @help_given = :reminder
}

// The line may ask about a word too, as "what does glug mean? I forget" does.
fn Game.hear_forgetting(edit self, asked_about: WordId?) {
  claim stood_still(self, old self) and gave_help(self, old self) and same_credit(self, old self)
  claim forgetting_costs_no_other(self, old self, asked_about)

  if asked_about is some(word) { @bring_back(word) }
  @help_out()
}

// The player has said that they've forgotten, or don't know.
fn Game.help_out(edit self) {
  claim stood_still(self, old self) and gave_help(self, old self) and same_credit(self, old self)
  claim forgetting_costs_no_other(self, old self, none)

  match copy @waiting {
    :name(naming) => @stage.aside("Any noise will do, such as \"{@unused(naming.noises[0])}\".")
    :slip(attempt) => @remind([attempt.word])
    :stretch(_) => @remind(@spare_words())
    :quiz(quiz) => @remind([@word_for(quiz.meaning)])
    :talk(talk) => @remind(@words_at_stake(talk))
    :play => @remind(@stage.lexicon.words())
    :translation(reminiscence) => @remind([@word_for(reminiscence.meaning)])
    :rummage | :afterward => @find_another()
    :nothing => {}
  }

  @prompt()
}

fn Game.begin_quiz(edit self, quiz: Quiz) {
  @perform(quiz.cue)
  @waiting = :quiz(quiz)
}

// Help comes a little at a time, so that the player has the pleasure of remembering.
fn Game.hear_quiz_answer(edit self, quiz: Quiz, heard: Heard) {
  proved require identical(@waiting, :quiz(quiz))
  claim if (old @stage).lexicon.word_for(quiz.meaning) is some(word) and heard.spoken().has(word) {
    moved_on(self, old self)
  }

  claim keeps_to_the_last_name(self, old self) and leaves_the_mood_to_the_story(self, old self)
  claim shows_only(self, old self, quiz.meaning)

  word = @word_for(quiz.meaning)
  if heard.spoken().has(word) {
    @forgive_near_misses(heard)
    @perform(quiz.reward)
    return @move_on()
  }

  match @help_given {
    :nothing => @nudge(word, heard)
    :nudge => @remind([word])
    :reminder => return @leave_it_to_wren()
  }

  @prompt()
}

fn Game.nudge(edit self, word: WordId, heard: Heard) {
  credit = match heard.words.first() {
    some(other) => "That's a good one too, but it's {@first_meaning(other).quoted()}."
    none => "It's in there somewhere."
  }

  offer = if @is_on_the_phone() {
    "thinks she has the front end of it"
  } else {
    "gives you a run-up"
  }

  @stage.narrate("{credit} Wren {offer}.")
  hint = sounds.beginning(@form(word))
  @stage.wren_says("{hint}...?")
  if @stage.lexicon.find(hint) == word { @note_shown(word) }
  @help_given = :nudge
}

// Her hint may be most of the word, so a near try after it counts as having been shown the word.
fn Game.note_near_try(edit self, tokens: [Text], heard: Heard) {
  claim identical(self, Game { ..old self, tally: @tally }) and same_credit(self, old self)
  claim every word: WordId {
    if is_newly_shown(self, old self, word) {
      has_hinted_at(self, word) and not is_in_line(@stage.lexicon, tokens, word)
    }
  }

  claim every word in heard.spoken() {
    if @is_on_the_phone() and has_hinted_at(self, word) {
      @tally.shown.has(word) or hearing.spells_out(@stage.lexicon, tokens, word)
    }
  }

  :quiz(quiz) = @waiting else return
  word = @word_for(quiz.meaning)
  if @help_given != :nothing
      and heard.spoken().has(word)
      and not hearing.has_all_of(@stage.lexicon, tokens, word) {
    @note_shown(word)
  }
}

fn Game.answer_together(edit self, quiz: Quiz) {
  claim if @is_on_the_phone() {
    @stage.lexicon.word_for(quiz.meaning) is some(word) and @tally.shown.has(word)
  }

  word = @word_for(quiz.meaning)
  @stage.narrate("Wren starts it off, and you get to the end of it together: \"{@form(word)}\".")
  @note_shown(word)
  @perform(quiz.reward)
}

fn Game.forgive_near_misses(edit self, heard: Heard) {
  for word in heard.near_misses {
    @stage.narrate("Near enough. Wren knows you mean \"{@form(word)}\".")
  }
}

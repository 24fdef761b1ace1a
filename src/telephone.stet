// What's different on the telephone, where either twin may have lost a word.
part of game

fn Game.is_on_the_phone(self) -> Bool { @stage.age == call.age }

// From when the telephone rings until the ending is up.
fn Game.is_mid_call(self) -> Bool { @is_on_the_phone() and @waiting is not :afterward }

// Performs a passage, and notes which words Wren turns out to have kept.
fn Game.perform(edit self, text: Str) {
  @stage.perform(text)
  if @is_on_the_phone() {
    for word in @words_in(text) { @tally.wren_says(word) }
  }
}

fn Game.note_spoken(edit self, words: [WordId]) {
  claim identical(self, Game { ..old self, tally: @tally })
  claim every word: WordId {
    @tally.yours.has(word)
      == ((old @tally).yours.has(word)
        or (@is_on_the_phone() and words.has(word) and not (old @tally).shown.has(word)))
  }

  if not @is_on_the_phone() { return @note_practice(words) }
  for word in words { @tally.you_remember(word) }
}

fn Game.note_shown(edit self, word: WordId) {
  if @is_on_the_phone() { @tally.show(word) }
}

// Wren hears an old word that she has no particular reply to.
fn Game.recognize(edit self, word: WordId) {
  kept = if @tally.keeper(word) == :you {
    "She had lost that one."
  } else {
    "She knows it at once."
  }

  @stage.narrate(
    "{kept} She says \"{@form(word)}\" {@manner(word)}, just as she did the first time."
  )
}

// If Wren has the word, she says it and asks what it meant. If not, she asks the player for it.
fn Game.reminisce(edit self, reminiscence: Reminiscence) {
  word = @stage.lexicon.word_for(reminiscence.meaning) else return
  keeper = @tally.keeper(word)
  if keeper is :both | :you | :together { return }
  if keeper == :the_bath and not @tally.has_lasted(word) {
    return @begin_quiz(Quiz {
      meaning: reminiscence.meaning,
      cue: reminiscence.question,
      reward: reminiscence.reward,
    })
  }

  @stage.narrate("Wren is turning one over. It comes out {@manner(word)}, as it always did.")
  @stage.wren_says("{@form(word)}. Do you know what that was, to begin with?")
  @tally.wren_says(word)
  @waiting = :translation(reminiscence)
}

// A meaning that the word took on later isn't what she asked for.
fn Game.translates(self, word: WordId, heard: Heard) -> Bool {
  heard.english.has(@first_meaning(word))
}

fn Game.hear_translation(edit self, reminiscence: Reminiscence, heard: Heard) {
  claim keeps_to_the_last_name(self, old self) and leaves_the_mood_to_the_story(self, old self)
  claim moved_on(self, old self)
  claim shows_only(self, old self, reminiscence.meaning)
  claim every word: WordId {
    @tally.yours.has(word)
      == ((old @tally).yours.has(word)
        or ((old @stage).lexicon.word_for(reminiscence.meaning) == word
          and heard.english.has((old @stage).lexicon.history[word].meaning)
          and not (old @tally).shown.has(word)))
  }

  word = @word_for(reminiscence.meaning)
  if @translates(word, heard) {
    @tally.you_remember(word)
    @perform(reminiscence.reward)
  } else {
    @translate_together(reminiscence)
  }

  @move_on()
}

fn Game.translate_together(edit self, reminiscence: Reminiscence) {
  @stage.wren_says("Oh, good, I get to tell it.")
  @bring_back(@word_for(reminiscence.meaning))
  @perform(reminiscence.reward)
}

fn Game.hear_rummaging(edit self, heard: Heard) {
  claim keeps_to_the_last_name(self, old self) and leaves_the_mood_to_the_story(self, old self)
  claim every word: WordId {
    if is_newly_shown(self, old self, word) {
      any meant in heard.english {
        meant.kind != :feeling and (old @stage).lexicon.word_for(meant) == word
      }
    }
  }

  // The English for a feeling, such as "yes", "got" or "sorry", is just part of answering her.
  named = heard.english.filter(meant => meant.kind != :feeling)

  @forgive_near_misses(heard)
  if not heard.words.is_empty() {
    for word in Set.of(heard.spoken()) { @recognize(word) }
  } else if not named.is_empty() {
    @remind(@words_for(named))
  } else if heard.english is [:no, ..] {
    @move_on()
  } else {
    if heard.english.is_empty() { @stage.wren_says("Was that one? It ought to have been.") }
    @prompt()
  }
}

fn Game.find_another(edit self) {
  lost = @stage.lexicon.words().filter(word => not @tally.has_come_up(word))
  match lost.first_where(word => word != @word_for(:towel)) {
    some(word) => @remind([word])
    none =>
      @stage.narrate("There is nothing that you need to remember. You have plenty between you.")
  }
}

fn Game.reckon(edit self) {
  @stage.begin_chapter("What was kept", call.age)
  for keeper in Keeper.all {
    words = @stage.lexicon.words().filter(word => @tally.keeper(word) == keeper)
    if not words.is_empty() { @stage.narrate(keeper.heading) }
    for word in words { @stage.define(word) }
  }

  @waiting = :afterward
}

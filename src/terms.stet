// The terms that the game's claims are written in. None of this is ever run.
part of game

spec fn first_new_step(now: Game, before: Game) -> Step? {
  now.stage.lexicon.history.get(before.stage.lexicon.history.size)
}

spec fn is_birth(step: Step, meaning: Meaning, mood: Mood) -> Bool {
  step.change is :born(_) and step.meaning == meaning and step.memory.mood == mood
}

// If Wren was waiting for a name and the language grew, whether it grew by that word, in that mood.
spec fn is_born_in_the_mood(now: Game, before: Game) -> Bool {
  if before.waiting is :name(naming) and first_new_step(now, before) is some(step) {
    is_birth(step, naming.meaning, before.stage.mood)
  } else {
    true
  }
}

// If Wren was waiting for a name and this is a new noise, whether it's the word, and can be
// corrected.
spec fn takes_a_new_noise(now: Game, before: Game, name: [Text]) -> Bool {
  if before.waiting is :name(_) and names.offer(before.stage.lexicon, name) is :fresh(form) {
    first_new_step(now, before) is some(step) and step.form == form and now.correctable == step.word
  } else {
    true
  }
}

// Whether all that has happened is one step, which gives the word that could be corrected this
// sound.
spec fn only_corrected(now: Game, before: Game, form: Str) -> Bool {
  known = before.stage.lexicon
  identical(now, Game { ..before, stage: now.stage })
    and now.stage.mood == before.stage.mood
    and now.stage.age == before.stage.age
    and now.stage.lexicon.history.size == known.history.size + 1
    and first_new_step(now, before) is some(step)
    and step.word == before.correctable
    and step.change is :corrected(_)
    and step.form == form
    and step.meaning == known.history.last_where(earlier => earlier.word == step.word)?.meaning
    and step.memory.age == before.stage.age
    and step.memory.mood == before.stage.mood
    and step.memory.scene == known.history[step.word].memory.scene
}

// If a word can be corrected, whether it has just been named, or else could be corrected before and
// Wren is waiting for the same thing.
spec fn keeps_to_the_last_name(now: Game, before: Game) -> Bool {
  now.correctable is none
    or (before.waiting is :name(_) and now.correctable == first_new_step(now, before)?.word)
    or (now.correctable == before.correctable
      and identical(now.agenda, before.agenda)
      and (identical(now.waiting, before.waiting) or now.is_over()))
}

spec fn sets_mood(beat: Beat, mood: Mood) -> Bool {
  beat is :mood(set) | :chapter(_, _, set) and set == mood
}

// Whether the present mood comes from one of the beats that have been played in between.
spec fn story_set_the_mood(now: Game, before: Game) -> Bool {
  any at in now.agenda.size..before.agenda.size { sets_mood(before.agenda[at], now.stage.mood) }
}

spec fn leaves_the_mood_to_the_story(now: Game, before: Game) -> Bool {
  before.waiting is :play or now.stage.mood == before.stage.mood or story_set_the_mood(now, before)
}

// Whether the mood, the language and the place in the story are all as they were.
spec fn stood_still(now: Game, before: Game) -> Bool {
  now.stage.mood == before.stage.mood
    and now.stage.age == before.stage.age
    and identical(now.stage.lexicon, before.stage.lexicon)
    and identical(now.agenda, before.agenda)
    and identical(now.waiting, before.waiting)
}

spec fn brought_back(now: Game, before: Game, word: WordId) -> Bool {
  every step in before.stage.lexicon.history {
    if step.word == word {
      any at in before.stage.transcript.size..now.stage.transcript.size {
        now.stage.transcript[at] == :recalled(step)
      }
    }
  }
}

spec fn moved_on(now: Game, before: Game) -> Bool {
  now.waiting is :nothing or now.agenda.size < before.agenda.size
}

// Whether the word has just been spelled out, with all that it means.
spec fn defined(now: Game, before: Game, word: WordId) -> Bool {
  known = before.stage.lexicon
  any at in before.stage.transcript.size..now.stage.transcript.size {
    now.stage.transcript[at] is :entry(form, meanings, _)
      and form == known.form(word)
      and meanings == known.meanings(word)
  }
}

spec fn defined_for(now: Game, before: Game, meaning: Meaning) -> Bool {
  before.stage.lexicon.word_for(meaning) is some(word) and defined(now, before, word)
}

// Whether the player has just been given the words that they need to go on with.
spec fn gave_help(now: Game, before: Game) -> Bool {
  match before.waiting {
    :quiz(quiz) => defined_for(now, before, quiz.meaning)
    :translation(reminiscence) => defined_for(now, before, reminiscence.meaning)
    :slip(attempt) => defined(now, before, attempt.word)
    :stretch(_) => every word in before.spare_words() { defined(now, before, word) }
    :talk(talk) => every word in before.words_at_stake(talk) { defined(now, before, word) }
    :play => every word in before.stage.lexicon.words() { defined(now, before, word) }

    // No one word is wanted here.
    :name(_) | :rummage | :afterward | :nothing => true
  }
}

// Whether the word is there to be read in the line, whatever stands next to it.
spec fn is_in_line(known: Lexicon, tokens: [Text], word: WordId) -> Bool {
  says_plainly(known, tokens, word)
    or any token in tokens { word_said(known.history, token) == word }
}

// Whether the line has the answer to Wren's question in it, beyond doubt.
spec fn is_plainly_right(game: Game, tokens: [Text]) -> Bool {
  known = game.stage.lexicon
  match game.waiting {
    :quiz(quiz) => known.word_for(quiz.meaning) is some(word) and is_in_line(known, tokens, word)
    :translation(reminiscence) => known.word_for(reminiscence.meaning) is some(word)
      and names_plainly(known, tokens, known.history[word].meaning)
    :rummage => any word: WordId { is_in_line(known, tokens, word) }
    else => false
  }
}

// Whether she has asked a question, and anything in the line could be its answer.
spec fn may_be_right(game: Game, tokens: [Text]) -> Bool {
  known = game.stage.lexicon
  match game.waiting {
    :quiz(quiz) => known.word_for(quiz.meaning) is some(word) and may_say(known, tokens, word)
    :translation(reminiscence) => known.word_for(reminiscence.meaning) is some(word)
      and may_name(tokens, known.history[word].meaning)
    :rummage => any word: WordId { may_say(known, tokens, word) }
    else => false
  }
}

spec fn tokens_of(typed: Intent) -> [Text] {
  // They're short enough to be passed to ordinary code.
  claim every token in result { token.size <= Size.max_items() }

  match typed {
    :say(said) => said.tokens
    :point(tokens) | :act(_, tokens) => tokens
    :ask(_) | :forget(_) | :correct(_) | :wait | :look | :words | :help | :quit => []
  }
}

spec fn offers_of(typed: Intent) -> Set<Int> {
  if typed is :say(said) { said.offers } else { Set() }
}

spec fn same_credit(now: Game, before: Game) -> Bool {
  identical(now.tally.yours, before.tally.yours) and identical(now.tally.hers, before.tally.hers)
}

// Whether the word is now the player's, if this is the call and they hadn't been shown it.
spec fn is_credited(now: Game, before: Game, word: WordId) -> Bool {
  before.stage.age != call.age or before.tally.shown.has(word) or now.tally.yours.has(word)
}

spec fn takes_a_right_answer(now: Game, before: Game, tokens: [Text]) -> Bool {
  known = before.stage.lexicon
  not is_plainly_right(before, tokens) or match before.waiting {
    :quiz(Quiz { meaning: wanted, .. }) | :translation(Reminiscence { meaning: wanted, .. }) =>
      moved_on(now, before)
        and known.word_for(wanted) is some(word)
        and is_credited(now, before, word)
    else => every word: WordId {
      if is_in_line(known, tokens, word) { is_credited(now, before, word) }
    }
  }
}

spec fn earns_only_by(now: Game, before: Game, tokens: [Text], offers: Set<Int>) -> Bool {
  every word: WordId {
    if now.tally.yours.has(word) and not before.tally.yours.has(word) {
      may_earn(before, tokens, offers, word)
    }
  }
}

// Whether she's asking for this word, and has given a hint of it, or more.
spec fn has_hinted_at(game: Game, word: WordId) -> Bool {
  game.waiting is :quiz(quiz)
    and game.stage.lexicon.word_for(quiz.meaning) == word
    and game.help_given != :nothing
}

spec fn may_earn(game: Game, tokens: [Text], offers: Set<Int>, word: WordId) -> Bool {
  known = game.stage.lexicon
  match game.waiting {
    // Once she has hinted at a word, nearly isn't enough.
    _ if has_hinted_at(game, word) => hearing.spells_out(known, tokens, word)
    :quiz(_) | :talk(_) | :rummage | :play => may_say(known, tokens, word)
    :translation(reminiscence) =>
      known.word_for(reminiscence.meaning) == word and may_be_right(game, tokens)
    :slip(_) | :stretch(_) => may_say(known, game.choice_in(tokens, offers).rest, word)

    // The ending has shown every word.
    :name(_) | :afterward | :nothing => false
  }
}

spec fn is_newly_shown(now: Game, before: Game, word: WordId) -> Bool {
  now.tally.shown.has(word) and not before.tally.shown.has(word)
}

spec fn shows_only(now: Game, before: Game, meaning: Meaning) -> Bool {
  every word: WordId {
    if is_newly_shown(now, before, word) { before.stage.lexicon.word_for(meaning) == word }
  }
}

spec fn shows_no_other(now: Game, before: Game, only: WordId?) -> Bool {
  every word: WordId {
    if is_newly_shown(now, before, word) { only == word }
  }
}

spec fn shows_only_by(now: Game, before: Game, tokens: [Text]) -> Bool {
  every word: WordId {
    if is_newly_shown(now, before, word) { may_show(before, tokens, word) }
  }
}

// Whether it's the word that she's asking for, one that she has just used in a conversation, or
// that of a thing or a person that the line names.
spec fn may_show(game: Game, tokens: [Text], word: WordId) -> Bool {
  known = game.stage.lexicon
  match game.waiting {
    :quiz(Quiz { meaning: wanted, .. }) | :translation(Reminiscence { meaning: wanted, .. }) =>
      known.word_for(wanted) == word
    :rummage => any meant: Meaning {
      meant.kind != :feeling and may_name(tokens, meant) and known.word_for(meant) == word
    }
    :talk(talk) => has_used(known, talk, word)

    // The ending has shown every word, and the rest only come in the baths.
    else => true
  }
}

spec fn has_used(known: Lexicon, talk: Talk, word: WordId) -> Bool {
  any meant in passage.slots(talk.cue) { known.word_for(meant) == word }
}

// If this is a conversation, whether each word that has been shown is one that Wren has just used,
// or else the one that the line asks about.
spec fn forgetting_costs_no_other(now: Game, before: Game, asked_about: WordId?) -> Bool {
  every word: WordId {
    if before.waiting is :talk(talk) and is_newly_shown(now, before, word) {
      has_used(before.stage.lexicon, talk, word) or asked_about == word
    }
  }
}

// Whether no word has been mispronounced or corrected in between.
spec fn kept_their_sounds(now: Game, before: Game) -> Bool {
  every at in before.stage.lexicon.history.size..now.stage.lexicon.history.size {
    now.stage.lexicon.history[at].change is not :mispronounced(_) | :corrected(_)
  }
}

// Whether the change that Wren was offering left alone whatever the line refused by name.
spec fn heeds_refusal(now: Game, before: Game, tokens: [Text], offers: Set<Int>) -> Bool {
  every at in 1..tokens.size {
    not refusals.is_refused(tokens, at) or match before.waiting {
      :slip(attempt) => tokens[at] != attempt.form or kept_their_sounds(now, before)
      :stretch(_) => tokens[at] == ""
        or offers.has(at)
        or spares(now, before, word_said(before.stage.lexicon.history, tokens[at]))
      else => true
    }
  }
}

spec fn spares(now: Game, before: Game, word: WordId?) -> Bool {
  if first_new_step(now, before) is some(step) { step.word != word } else { true }
}

// Whether what Wren makes of the tokens is what's really in them, as things stand.
fn is_heard_rightly(game: Game, said: Said) -> Bool {
  choice = game.choice_in(said.tokens, said.offers)
  said.choice == choice and said.heard == hearing.hear(game.stage.lexicon, choice.rest)
}

// Whether just these tokens are said to Wren, with no exception to any refusal among them.
spec fn gives_her(game: Game, sorted: Intent, tokens: [Text]) -> Bool {
  sorted is :say(said)
    and said.tokens == tokens
    and said.offers.is_empty()
    and is_heard_rightly(game, said)
}

// Whether a line with a doubt is taken as an answer if one is plainly there, and only if one may
// be.
spec fn is_answer_or_forgetting(game: Game, sorted: Intent, guess: [Text], rest: [Text]) -> Bool {
  match sorted {
    :say(said) => may_be_right(game, said.tokens)
      and (gives_her(game, sorted, guess)
        or (gives_her(game, sorted, rest) and not is_plainly_right(game, guess)))
    :forget(_) => not is_plainly_right(game, guess) and not is_plainly_right(game, rest)
    else => false
  }
}

// Whether a line with a doubt has a question in it that may be about this word.
spec fn may_ask_about(game: Game, tokens: [Text], rest: [Text], word: WordId) -> Bool {
  known = game.stage.lexicon
  (questions.opens_by_asking(rest) and may_say(known, rest, word))
    or (questions.asked_about(known, tokens) is some(words) and may_say(known, words, word))
}

// Whether Wren is given just these tokens, or else they're taken in one of the few other ways that
// speech can be. None of those shows a word in a conversation, unless she has just used it.
spec fn is_taken_as_speech(game: Game, sorted: Intent, tokens: [Text]) -> Bool {
  match (game.waiting, sorted) {
    (:name(_), :say(said)) => gives_her(game, sorted, tokens.last_items(said.tokens.size))
    (_, :say(_)) => gives_her(game, sorted, tokens)
    (:talk(talk), :ask(some(word))) => has_used(game.stage.lexicon, talk, word)
    (:talk(_), :forget(none)) | (:play | :afterward, :ask(_)) => true
    else => false
  }
}

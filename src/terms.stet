// The terms that the game's claims are written in. None of this is ever run.
part of game

spec fn first_new_step(now: Game, before: Game) -> Step? {
  now.stage.lexicon.history.get(before.stage.lexicon.history.size)
}

spec fn is_birth(step: Step, meaning: Meaning, mood: Mood) -> Bool {
  step.change is :born(_) and step.meaning == meaning and step.memory.mood == mood
}

spec fn sets_mood(beat: Beat, mood: Mood) -> Bool {
  beat is :mood(set) | :chapter(_, _, set) and set == mood
}

// Whether the present mood comes from one of the beats that have been played in between.
spec fn story_set_the_mood(now: Game, before: Game) -> Bool {
  any at in now.agenda.size..before.agenda.size { sets_mood(before.agenda[at], now.stage.mood) }
}

// Whether the mood, the language and the place in the story are all as they were.
spec fn stood_still(now: Game, before: Game) -> Bool {
  now.stage.mood == before.stage.mood
    and now.stage.age == before.stage.age
    and identical(now.stage.lexicon, before.stage.lexicon)
    and identical(now.agenda, before.agenda)
    and identical(now.waiting, before.waiting)
}

spec fn brought_back(now: Game, before: Game, word: WordId) -> Bool {
  every step in before.stage.lexicon.history {
    if step.word == word {
      any at in before.stage.transcript.size..now.stage.transcript.size {
        now.stage.transcript[at] == :recalled(step)
      }
    }
  }
}

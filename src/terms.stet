// The terms that the game's claims are written in. None of this is ever run.
part of game

spec fn first_new_step(now: Game, before: Game) -> Step? {
  now.stage.lexicon.history.get(before.stage.lexicon.history.size)
}

spec fn is_birth(step: Step, meaning: Meaning, mood: Mood) -> Bool {
  step.change is :born(_) and step.meaning == meaning and step.memory.mood == mood
}

spec fn sets_mood(beat: Beat, mood: Mood) -> Bool {
  beat is :mood(set) | :chapter(_, _, set) and set == mood
}

// Whether the present mood comes from one of the beats that have been played in between.
spec fn story_set_the_mood(now: Game, before: Game) -> Bool {
  any at in now.agenda.size..before.agenda.size { sets_mood(before.agenda[at], now.stage.mood) }
}

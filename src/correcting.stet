// Putting right the word that the player has just made, with "I meant blib".
part of game

// The new sound, if the line is a correction and Wren will take it now.
fn Game.correction_in(self, speech: Speech) -> Text? {
  form = try names.meant_sound(@stage.lexicon, speech)
  if @can_correct_to(form) { form } else { none }
}

// No two words may sound the same, and a mispronunciation that she's trying out may yet stick.
fn Game.can_correct_to(self, form: Str) -> Bool {
  word = @correctable else return false
  if @stage.lexicon.find(form) is some(owner) and owner != word { return false }
  if @waiting is :slip(attempt) and attempt.form == form and attempt.word != word { return false }
  form != @stage.lexicon.form(word)
}

// allow(slow-guard): a correction reads through the history anyway
fn Game.correct(edit self, form: Str) {
  require @can_correct_to(form)
  claim only_corrected(self, old self, form)

  // Every other word sounds as it did, and each keeps its mood and all that it has meant.
  claim every step in old @stage.lexicon.history {
    @stage.lexicon.mood(step.word) == (old @stage).lexicon.mood(step.word)
      and @stage.lexicon.form(step.word)
        == if step.word == @correctable { form } else { (old @stage).lexicon.form(step.word) }
  }

  claim every meant: Meaning {
    @stage.lexicon.word_for(meant) == (old @stage).lexicon.word_for(meant)
  }

  word = @correctable else panic("there is a word to correct")
  @stage.correct(word, form, "You try it again, and Wren lets you.")
  @prompt()
}

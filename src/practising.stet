// The practice that Wren gets in the bath, which decides the words that she keeps for life.
part of game

fn Game.note_practice(edit self, words: [WordId]) {
  claim identical(self, Game { ..old self, tally: @tally })

  for word in words {
    // No amount of practice saves the towel's, since it's the one that she rings to ask for.
    if @stage.lexicon.word_for(:towel) != word { @tally.practise(word) }
  }
}

// The words that a line says to her after a slip. Each repeat of the slip counts as its word,
// though it isn't ours yet.
fn Game.spoken_at_slip(self, attempt: Attempt, choice: Choice, heard: Heard) -> List<WordId> {
  match attempt.repeat_in(choice) {
    some(:whole_line) => [attempt.word]
    some(:among_others) if not @is_heard_as_its_word(attempt) =>
      @spoken_around(attempt, choice.rest)
    some(:among_others) | none => heard.spoken()
  }
}

// A slip that's close to the old sound is picked out of a line as any near miss is.
fn Game.is_heard_as_its_word(self, attempt: Attempt) -> Bool {
  hearing.hear(@stage.lexicon, [attempt.form]).words == [attempt.word]
}

// The words between the repeats of a slip, and the slip's own once for each repeat.
fn Game.spoken_around(self, attempt: Attempt, tokens: [Text]) -> List<WordId> {
  between = tokens.split_where(token => token == attempt.form)
  between.flat_map(others => hearing.hear(@stage.lexicon, others).spoken())
    + List.filled(between.size - 1, attempt.word)
}

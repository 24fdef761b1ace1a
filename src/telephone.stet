// What's different on the telephone, where either twin may have lost a word.
part of game

fn Game.is_on_the_phone(self) -> Bool { @stage.age == call.age }

// Performs a passage, and notes which words Wren turns out to have kept.
fn Game.perform(edit self, text: Str) {
  @stage.perform(text)
  if @is_on_the_phone() {
    for word in @words_in(text) { @tally.wren_says(word) }
  }
}

fn Game.note_spoken(edit self, words: [WordId]) {
  for word in words {
    if @is_on_the_phone() { @tally.you_remember(word) } else { @tally.practise(word) }
  }
}

fn Game.note_help(edit self, word: WordId) {
  if @is_on_the_phone() { @tally.help_with(word) }
}

// Wren hears an old word that she has no particular reply to.
fn Game.recognize(edit self, word: WordId) {
  kept = if @tally.keeper(word) == :you {
    "She had lost that one."
  } else {
    "She knows it at once."
  }

  @stage.narrate(
    "{kept} She says \"{@form(word)}\" {@manner(word)}, just as she did the first time."
  )
}

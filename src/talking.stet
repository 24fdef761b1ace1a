// Conversations, in which there is no wrong answer.
part of game

fn Game.hear_reply(edit self, talk: Talk, tokens: [Text], heard: Heard) {
  claim keeps_to_the_last_name(self, old self) and leaves_the_mood_to_the_story(self, old self)

  @forgive_near_misses(heard)
  meant = heard.spoken().flat_map(word => @stage.lexicon.meanings(word).reversed())
  if talk.reply_to(meant) is some((_, reply)) {
    @perform(reply)
  } else if talk.reply_to(heard.english) is some((topic, reply)) {
    if not @is_on_the_phone() { @prompt_with(@word_for(topic)) }
    @perform(reply)
  } else if heard.words is [first, ..] {
    if @is_on_the_phone() { @recognize(first) } else { @remark(heard.words) }
    @perform(talk.otherwise)
  } else if @help_given == :nothing and @is_groping(tokens, heard) {
    return @help_out()
  } else {
    @perform(talk.otherwise)
  }

  @move_on()
}

fn Game.prompt_with(edit self, word: WordId) {
  @stage.narrate("Wren knows what you mean. She mouths it for you: \"{@form(word)}\".")
}

// Whether a line with no private word in it was a try at one. Grown-ups may just speak English.
fn Game.is_groping(self, tokens: [Text], heard: Heard) -> Bool {
  not @is_on_the_phone() or heard.strangers == tokens.size
}

fn Game.words_in(self, text: Str) -> List<WordId> { @words_for(passage.slots(text)) }

// The words that Wren used, and in the bath those that she's listening for. On the telephone they'd
// be given away, since a word that has been shown can't be earned.
fn Game.words_at_stake(self, talk: Talk) -> List<WordId> {
  claim if @is_on_the_phone() {
    every word in result { has_used(@stage.lexicon, talk, word) }
  }

  if @is_on_the_phone() { return @words_in(talk.cue) }
  @words_for(passage.slots(talk.cue) + talk.topics())
}

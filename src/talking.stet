// Conversations, in which there is no wrong answer.
part of game

fn Game.hear_reply(edit self, talk: Talk, speech: Speech, heard: Heard) {
  // Echoing one of her words with a question mark is a way of asking about it.
  if speech.is_question and heard.words is [word] and @words_in(talk.cue).has(word) {
    @bring_back(word)
    return @prompt()
  }

  @forgive_slips(heard)

  // Two words side by side are heard as their compound, but may have been meant apart.
  apart = speech.tokens.filter_map(token => @stage.lexicon.find(token))
  meant = (heard.words + apart).flat_map(word => @stage.lexicon.meanings(word).reversed())
  if talk.reply_to(meant) is some((_, reply)) {
    @stage.perform(reply)
  } else if talk.reply_to(heard.english) is some((topic, reply)) {
    @stage.narrate(
      "Wren knows what you mean. She mouths it for you: \"{@form(@word_for(topic))}\"."
    )
    @stage.perform(reply)
  } else if not heard.words.is_empty() {
    @remark(heard.words)
    @stage.perform(talk.otherwise)
  } else if @help_given == :nothing {
    return @help_out()
  } else {
    @stage.perform(talk.otherwise)
  }

  @move_on()
}

fn Game.words_in(self, text: Str) -> List<WordId> { @words_for(passage.slots(text)) }

// The words that Wren used, and those that she's listening for.
fn Game.words_at_stake(self, talk: Talk) -> List<WordId> {
  @words_for(passage.slots(talk.cue) + talk.replies.map(reply => reply.0))
}

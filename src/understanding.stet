// Sorts a line into an Intent. All of the sorting is here, and `Game.respond` only acts on it.
part of game

// The first rule that fits decides.
pub fn Game.understand(self, line: Str) -> Intent {
  claim (result is :quit) == (intent.command_of(line) is some(:quit))
  claim if result is :correct(form) { @can_correct_to(form) }
  claim if result is :say(said) { is_heard_rightly(self, said) }
  claim if result is :point(thing) { not is_plainly_right(self, thing) }

  // Nothing else is an exception to a refusal.
  claim if result is :say(said) {
    every at in said.offers { refusals.may_offer(splitting.split(line), at) }
  }

  speech = splitting.split(line)

  // 1. A command, or a line that starts with an act.
  if intent.command_in(speech) is some(command) { return command }

  // 2. A line that says anywhere that the player has forgotten, or isn't sure.
  found = doubts.find(speech)
  if not found.is_empty() { return @as_doubt(speech, found) }

  // 3. "I meant blib", if Wren will take it.
  if @correction_in(speech) is some(form) { return :correct(form) }

  // 4. "Point at the tap", or "look at the tap".
  if @pointed_at(speech) is some(thing) { return @as_pointing(thing) }

  // 5. A question.
  if @topic_of(speech) is some(topic) { return @as_question(topic) }

  // 6. "I remember glug".
  if @recalled_in(speech) is some(recalled) { return @as_recalling(recalled) }

  // 7. Anything else is speech.
  if @waiting is :stretch(proposal) {
    return :say(@said(speech.tokens, refusals.offers_in(@stage.lexicon, proposal.word, speech)))
  }

  @as_speech(speech, @gist(speech))
}

// A doubt gets help, unless the line has the answer in it after all.
fn Game.as_doubt(self, speech: Speech, found: [Doubt]) -> Intent {
  claim is_answer_or_forgetting(
    self,
    result,
    doubts.guess(@stage.lexicon, speech, found),
    @besides(speech, found),
  )
  claim if result is :forget(some(word)) {
    may_ask_about(self, speech.tokens, @besides(speech, found), word)
  }

  guess = doubts.guess(@stage.lexicon, speech, found)
  if @holds_answer(guess) { return :say(@said(guess)) }
  rest = @besides(speech, found)
  if @holds_answer(rest) { return :say(@said(rest)) }

  // It may ask too, as in "what does glug mean? I forget". English doesn't count here, or "what?
  // sorry, I forget" would give away the word for being sorry.
  topic = if questions.opens_by_asking(rest) {
    rest[..]
  } else {
    @asked_in_conversation(speech) else []
  }

  :forget(hearing.hear(@stage.lexicon, topic).words.first())
}

// What's said besides the doubts. Here, "what about" suggests a word even if it was hyphenated.
fn Game.besides(self, speech: Speech, found: [Doubt]) -> List<Text> {
  rest = doubts.rest(speech, found)
  if @takes_any_word() { @gist(splitting.spaced_out(rest)) } else { rest }
}

// During the call, "look" is just talk, and so is a line that has her answer in it.
fn Game.pointed_at(self, speech: Speech) -> [Text]? {
  said = vocabulary.without_i(speech.tokens)
  [verb, _, ..] = said else return none
  if verb is not "point" | "look" { return none }
  if @is_mid_call() and (verb == "look" or @holds_answer(speech.tokens)) { return none }
  said[1..]
}

fn Game.as_pointing(self, thing: [Text]) -> Intent {
  claim gives_her(self, result, thing)
    or (result == :point(thing) and not is_plainly_right(self, thing))

  if @holds_answer(thing) { :say(@said(thing)) } else { :point(thing) }
}

// What the line asks about, if it's a question.
fn Game.topic_of(self, speech: Speech) -> [Text]? {
  said = vocabulary.without_i(speech.tokens)
  if said.size > 1
      and questions.opens_by_asking(said)
      and not opens_by_recalling(speech)
      and not @only_sounds_like_asking(speech, said) {
    return said[1..]
  }

  @asked_in_conversation(speech)
}

// `said` is the line from its "what", or whichever word it asks with.
fn Game.only_sounds_like_asking(self, speech: Speech, said: [Text]) -> Bool {
  all = speech.tokens

  // "What's wrong, love?", on the telephone.
  if @is_mid_call() and questions.is_everyday_question(all) and @asks_by_english(said[1..]) {
    return true
  }

  // "What was it... glug?", when that's the word that she wants.
  if @waiting is :quiz(_) { return questions.may_be_a_guess(all) and @holds_answer(all) }

  // "What about glug?", when any word will do.
  @takes_any_word() and questions.is_suggestion_at(speech, all.size - said.size)
}

// In a conversation, "what does glug mean?" asks, whatever is said before it.
fn Game.asked_in_conversation(self, speech: Speech) -> [Text]? {
  if @waiting is :talk(_) { questions.asked_about(@stage.lexicon, speech.tokens) } else { none }
}

// In a conversation, "what's wrong?" is a question for Wren, and not about a word.
fn Game.as_question(self, topic: [Text]) -> Intent {
  claim if @subject(topic) is some(word) { result == :ask(word) }
  claim if @waiting is not :talk(_) { result is :ask(_) }
  claim result is :ask(_)
    or is_taken_as_speech(self, result, @gist(splitting.spaced_out(topic, is_question: true)))

  if @subject(topic) is some(word) { return :ask(word) }
  if @waiting is :talk(_)
      and topic.all(token => vocabulary.is_english(token))
      and @nameless_in(topic) is none {
    question = splitting.spaced_out(topic, is_question: true)
    return @as_speech(question, @gist(question))
  }

  :ask(none)
}

const recalling: List<Text> = ["i", "remember"]

fn opens_by_recalling(speech: Speech) -> Bool {
  speech.tokens.size > recalling.size and speech.tokens[..recalling.size] == recalling
}

// What follows "I remember". Even that stays, if a hyphen joins it to a name.
fn Game.recalled_in(self, speech: Speech) -> Speech? {
  if not opens_by_recalling(speech) { return none }
  if @waiting is :name(_) and speech.has_hyphen_before(recalling.size) { return speech }
  speech.after(recalling.size)
}

// "I remember" offers one of the twins' words, or an answer. With anything else, it asks.
fn Game.as_recalling(self, recalled: Speech) -> Intent {
  claim if is_plainly_right(self, recalled.tokens) { gives_her(self, result, recalled.tokens) }
  claim result == @as_question(recalled.tokens)
    or is_taken_as_speech(self, result, @recalled_gist(recalled))

  has_word = not hearing.hear(@stage.lexicon, recalled.tokens).words.is_empty()
  if not has_word and not @holds_answer(recalled.tokens) { return @as_question(recalled.tokens) }
  @as_speech(recalled, @recalled_gist(recalled))
}

// After "I remember", "what about" suggests nothing.
fn Game.recalled_gist(self, recalled: Speech) -> List<Text> {
  if @takes_any_word() { recalled.tokens } else { @gist(recalled) }
}

// `tokens` are those of the speech, as Wren takes them.
fn Game.as_speech(self, speech: Speech, tokens: [Text]) -> Intent {
  claim is_taken_as_speech(self, result, tokens)
  claim if @waiting is :name(_) { gives_her(self, result, names.name_in(speech, tokens)) }

  match @waiting {
    :name(_) => :say(@said(names.name_in(speech, tokens)))

    // "We aren't sure" is "not sure".
    :talk(_) if doubts.are_in(tokens) => :forget(none)

    // Once the ending is up, a word only asks about itself.
    :afterward => :ask(@subject(tokens))
    else => {
      said = @said(tokens)
      if speech.is_question and said.heard.words is [word] and @can_echo(word) { return :ask(word) }
      :say(said)
    }
  }
}

// Whether the word with a question mark asks about it. Anywhere else, it's an unsure answer.
fn Game.can_echo(self, word: WordId) -> Bool {
  @waiting is :play or (@waiting is :talk(talk) and @words_in(talk.cue).has(word))
}

fn Game.said(self, tokens: [Text], offers: Set<Int> = Set()) -> Said {
  claim is_heard_rightly(self, result)
    and result.tokens == tokens
    and identical(result.offers, offers)

  choice = @choice_in(tokens, offers)
  Said { tokens, offers, heard: hearing.hear(@stage.lexicon, choice.rest), choice }
}

fn Game.takes_any_word(self) -> Bool { @waiting is :name(_) | :rummage }

// Each token as Wren takes it. These two are the only ones that she hears as something else.
fn Game.gist(self, speech: Speech) -> List<Text> {
  claim result.size == speech.tokens.size
  claim every at, token in result {
    token == speech.tokens[at]
      or (@waiting is :talk(_) and token == "not")
      or (@waiting is :name(_) | :rummage and token == "how")
  }

  List.filled_by(speech.tokens.size, at => match @waiting {
    :talk(talk) if @is_negation_at(talk, speech.tokens, at) => "not"
    _ if @takes_any_word() and questions.is_suggestion_at(speech, at) => "how"
    else => speech.tokens[at]
  })
}

// Whether it's the likes of "can't", straight before English that she has a reply to.
fn Game.is_negation_at(self, talk: Talk, tokens: [Text], at: Int) -> Bool {
  vocabulary.contractions.words().has(tokens[at])
    and tokens.get(at + 1) is some(next)
    and meaning.from_english(next) is some(meant)
    and talk.topics().has(meant)
    and hearing.longest_word(@stage.lexicon, tokens[at..]) is none
}

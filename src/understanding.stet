// Sorting a line, where that depends on what Wren is waiting for, or on which words are ours.
part of game

// Works out what kind of thing a line is.
pub fn Game.understand(self, line: Str) -> Intent {
  claim (result is :quit) == (intent.parse(line) is :quit)
  claim if result is :correct(form) { @can_correct_to(form) }

  speech = splitting.split(line)
  var typed = intent.of(speech)
  if typed is :say(_) and @correction_in(speech) is some(form) { return :correct(form) }
  if @is_mid_call() and @is_just_talk(typed, speech.tokens) { typed = :say(speech) }

  // The small words before a doubt are taken as part of it, unless they're pieces of the answer.
  if typed is :forget(_) {
    found = doubts.find(speech)
    guess = doubts.guess(@stage.lexicon, speech, found)
    if not found.is_empty() and @holds_answer(guess) { return :forget(guess) }
  }

  match @waiting {
    :stretch(proposal) if typed is :say(_) =>
      :say(splitting.spaced_out(@with_noes(proposal, speech), speech.is_question))
    :talk(_) => @in_conversation(typed, speech.tokens)
    :quiz(_) if typed is :ask(_) and @is_a_right_guess(speech.tokens) => :say(speech)

    // Even "I remember" stays, if a hyphen joins it to a name.
    :name(_) if typed is :recall(_) and speech.has_hyphen_before(2) => :recall(speech)
    :name(_) | :rummage => as_suggestion(typed, speech)
    else => typed
  }
}

// Some lines that are commands in the bath are talk on the telephone.
fn Game.is_just_talk(self, typed: Intent, all: [Text]) -> Bool {
  match typed {
    :ask(tokens) => questions.is_everyday_question(all) and @asks_by_english(tokens)
    :point(_) => intent.opens_with_look(all) or @holds_answer(all)
    else => false
  }
}

// "What does glug mean?" is that question, whatever is said before it.
fn Game.in_conversation(self, typed: Intent, all: [Text]) -> Intent {
  words = questions.asked_about(@stage.lexicon, all) else return typed
  match typed {
    :say(_) | :recall(_) => :ask(words)
    :forget(rest) if not questions.opens_by_asking(rest) => :forget(["what"] + words)
    else => typed
  }
}

fn Game.is_a_right_guess(self, all: [Text]) -> Bool {
  questions.may_be_a_guess(all) and @holds_answer(all)
}

// Where any word will do, "what about" is "how about".
fn as_suggestion(typed: Intent, speech: Speech) -> Intent {
  suggestion = speech.with_how_about()
  match typed {
    :say(_) => :say(suggestion)
    :ask(_) if vocabulary.without_i(suggestion.tokens) is ["how", ..] => :say(suggestion)
    :forget(tokens) => :forget(splitting.spaced_out(tokens).with_how_about().tokens)
    else => typed
  }
}

// Wren mispronounces a word, or stretches it to fit a feeling, and the player has a say.
part of game

// A "slip" is always a mispronunciation of Wren's. A word that the player gets nearly right is a
// "near miss".

// A change that Wren has tried out, which isn't part of the language until it's settled.
// The names here are in a save's fingerprint, so don't change them. See `fingerprint_after`.
data Attempt { word: WordId, form: Text }
data Proposal { word: WordId, stretching: Stretching }

// Only a change that Wren is waiting on can be refused. Anywhere else, the whole line is heard.
fn Game.choice_in(self, tokens: [Text], offers: Set<Int> = Set()) -> Choice {
  match @waiting {
    :slip(attempt) => refusals.choice(@stage.lexicon, attempt.form, tokens)
    :stretch(proposal) => refusals.choice(@stage.lexicon, @form(proposal.word), tokens, offers)
    else => Choice { rest: tokens }
  }
}

fn Game.begin_slip(edit self, slip: Slip) {
  word = @word_for(slip.meaning)
  form = @unused(sounds.mispronounce(@form(word), slip.impediment))
  @stage.set_scene(slip.scene)
  @stage.wren_says("{form}!")
  @waiting = :slip(Attempt { word, form })
}

// How a line says Wren's slip back to her, if it does.
type Repeat = whole_line | among_others

fn Attempt.repeat_in(self, choice: Choice) -> Repeat? {
  if choice.refused.has(@form) { return none }
  if choice.rest.join("") == @form { return :whole_line }
  if choice.rest.has(@form) { :among_others } else { none }
}

fn Game.hear_slip_answer(edit self, attempt: Attempt, choice: Choice, heard: Heard) {
  proved require identical(@waiting, :slip(attempt))
  claim keeps_to_the_last_name(self, old self) and leaves_the_mood_to_the_story(self, old self)
  claim if choice.refused.has(attempt.form) { kept_their_sounds(self, old self) }

  if attempt.repeat_in(choice) is not none {
    @adopt(attempt, "You say it her way, and she glows. It was always better like that.")
  } else if heard.words.has(attempt.word) {
    @stage.narrate("You say it slowly. Wren watches your mouth, and gets it on the third go.")
  } else {
    return @prompt()
  }

  @move_on()
}

fn Game.settle_slip(edit self, attempt: Attempt, act: Act, choice: Choice) {
  proved require identical(@waiting, :slip(attempt))

  match act {
    :splash | :tease if choice.refused.has(attempt.form) => return @prompt()
    :splash => @adopt(attempt, "By the time the water settles, you are both shouting it her way.")
    :tease => @adopt(attempt, "Because you teased her, she will now say it that way for ever.")
    :comfort =>
      @stage.narrate("With nobody hurrying her, it comes out right: \"{@form(attempt.word)}\".")
  }

  @move_on()
}

fn Game.adopt(edit self, attempt: Attempt, outcome: Str) {
  proved require identical(@waiting, :slip(attempt))

  @waiting = :nothing

  // The player may have corrected the word to her way already.
  if attempt.form == @form(attempt.word) { return @stage.narrate(outcome) }
  @stage.mispronounce(attempt.word, attempt.form, outcome)
}

// A thing's word can take on one feeling, or "yes" and "no" might be the same word. The towel is
// kept for the power cut.
fn Game.can_stretch(self, word: WordId) -> Bool {
  @stage.lexicon.meanings(word) is [only] and only.kind == :thing and only != :towel
}

fn Game.spare_words(self) -> List<WordId> {
  @stage.lexicon.words().filter(word => @can_stretch(word))
}

// Of the things that are like the feeling, Wren prefers one whose word was born in this mood.
fn Game.word_to_stretch(self, stretching: Stretching) -> WordId {
  alike = stretching.likenesses.map(like => @word_for(like.0)).filter(word => @can_stretch(word))
  in_mood = alike.filter(word => @stage.lexicon.mood(word) == @stage.mood)
  (in_mood + alike + @spare_words()).first()
    else panic("the story names more things than it stretches")
}

const searches = [
  "She goes through the words you've got, and holds one up against it.",
  "Her lips move. Then her eyebrows go up.",
  "It reminds her of something.",
]

fn Game.begin_stretch(edit self, stretching: Stretching) {
  word = @word_to_stretch(stretching)
  @stage.set_scene(stretching.scene)

  // The story is told in the same words whether or not a typo had to be corrected.
  steps = @stage.lexicon.history.count(step => step.change is not :corrected(_))
  @stage.narrate(searches[steps % searches.size])
  @stage.wren_says("{@form(word)}?")
  @waiting = :stretch(Proposal { word, stretching })
}

fn Game.hear_stretch(edit self, proposal: Proposal, choice: Choice, heard: Heard) {
  claim keeps_to_the_last_name(self, old self) and leaves_the_mood_to_the_story(self, old self)
  claim every form in choice.refused {
    form == "" or spares(self, old self, word_said((old @stage).lexicon.history, form))
  }

  refused = choice.refused_words(@stage.lexicon)

  // The last one counts, so that "no, this one" works in either language.
  if heard.words.last_where(word => @can_stretch(word) and not refused.has(word)) is some(word) {
    @stretch(word, proposal.stretching)
  } else if @agrees(choice.rest, heard) and not refused.has(proposal.word) {
    @stretch(proposal.word, proposal.stretching)
  } else {
    @stage.narrate("Wren tries it for size. It has to be an old word with some room left in it.")
    @define(@spare_words())
    return @prompt()
  }

  @move_on()
}

fn Game.agrees(self, tokens: [Text], heard: Heard) -> Bool {
  tokens.any(token => meaning.from_english(token) == :yes)
    or heard.words.any(word => @stage.lexicon.word_for(:yes) == word)
}

fn Game.stretch(edit self, word: WordId, stretching: Stretching) {
  thing = @first_meaning(word)
  outcome = match stretching.likenesses.first_where(like => like.0 == thing) {
    some((_, reason)) => @told(reason)
    none => "Nobody else would see what it has to do with {thing.gloss}. You both see it at once."
  }

  @stage.stretch(word, stretching.feeling, outcome)
}

// A passage of one paragraph, as the player will read it.
fn Game.told(self, text: Str) -> Text {
  [paragraph] = passage.paragraphs(text) else panic("an outcome is one paragraph")
  passage.fill(paragraph.text, @stage.lexicon)
}

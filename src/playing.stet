// The free play at the end of each bath, where the player leads.
part of game

const fluent_age = 8

fn Game.hear_play(edit self, tokens: [Text], heard: Heard) {
  claim keeps_to_the_last_name(self, old self)

  // A try that has none of our words in it leaves the mood alone.
  claim if heard.words.is_empty() and (old self).nameless_in(tokens) is none {
    stood_still(self, old self)
  }

  @forgive_near_misses(heard)
  if heard.words is [word] and word == @word_for(:towel) { return @move_on() }

  if not heard.words.is_empty() {
    @remark(heard.words)
    if heard.words is [word] and heard.near_misses.is_empty() { @catch_mood(word) }
  } else if @nameless_in(tokens) is not none {
    @point(tokens)
  } else if not heard.english.is_empty() {
    @remind(@words_for(heard.english))
  } else {
    @stage.narrate(
      "Wren turns that over, in case it's one she has forgotten, and offers you a swap."
    )
    word = @rng.choice(@stage.lexicon.words()) else panic("play comes after the first words")
    @define([word])
    @prompt()
  }
}

// A word that's said by itself brings back the mood that it was born in.
fn Game.catch_mood(edit self, word: WordId) {
  born = @stage.lexicon.mood(word)
  if born == @stage.mood { return }
  @stage.set_mood(born)
  @stage.aside("\"{@form(word)}\" was born {born.name}, and now the mood is {born.name} too.")
}

// Wren makes the remark that takes in the most of what was said, and of those the least worn.
fn Game.remark(edit self, words: [WordId]) {
  fitting = remarks.all.reversed().filter(((topics, text)) => @fits(topics, text, words))
  match fitting.min_by(((topics, text)) => (-topics.size, @remarks_made.get(text) else 0)) {
    some((_, text)) => {
      @remarks_made.increment(text)
      @perform(text)
    }
    none => @stage.wren_says("{@form(words[0])}?")
  }
}

fn Game.fits(self, topics: [Meaning], text: Str, words: [WordId]) -> Bool {
  topics.all(topic => @stage.lexicon.word_for(topic) is some(word) and words.has(word))
    and passage.can_be_said(text, @stage.lexicon)
    and (@stage.age < fluent_age or not passage.has_wren_speak_english(text))
}

fn Game.point(edit self, tokens: [Text]) {
  if @is_on_the_phone() {
    @stage.narrate("You catch yourself pointing, alone in your kitchen.")
    return @prompt()
  }

  if @waiting is not :play {
    @stage.narrate("Wren has hold of your arm. There will be time for pointing before you get out.")
    return @prompt()
  }

  if @nameless_in(tokens) is some(naming) {
    @agenda.extend([:play, :name(naming)])
    @move_on()
  } else if @subject(tokens) is some(word) {
    @remark([word])
  } else {
    @prompt()
  }
}

fn Game.nameless(self) -> List<Naming> {
  extras.all.filter(naming => @stage.lexicon.word_for(naming.meaning) is none)
}

fn Game.nameless_in(self, tokens: [Text]) -> Naming? {
  mentioned = tokens.filter_map(token => meaning.from_english(token))
  @nameless().first_where(naming => mentioned.has(naming.meaning))
}

fn Game.invitation_to_play(self) -> Text {
  things = @nameless().map(naming => naming.meaning.name)
  pointing = if things.is_empty() { "" } else { ", or `point` at something: {things.join(", ")}" }
  "Chat in your own words{pointing}. Say your word for the towel when you want to get out."
}

// The twins' language. It is kept as nothing but its own history, so a word can't have a sound or
// a meaning that no moment accounts for.
import ./meaning { Meaning }
import ./mood { Act, Mood }

// A word is known by the position in the history of the step in which it was born.
pub type WordId = Size

// The names in Memory, Origin, Change and Step are in a save's fingerprint, so don't change them.
// See `fingerprint_after`.
pub data Memory {
  age: Int,
  mood: Mood,
  act: Act?,      // what the player had done to bring that mood about
  scene: Text,    // what was going on
  outcome: Text,  // what the twins made of it
}

pub type Origin = coined | glued(head: Text, tail: Text)

pub type Change =
  | born(Origin)
  | corrected(was: Text)
  | mispronounced(was: Text)
  | stretched(was: Meaning)

// `form` and `meaning` are how the word was said and what it meant once the step was taken.
pub data Step { word: WordId, change: Change, form: Text, meaning: Meaning, memory: Memory }

// A compound that has been worn down can still be said as its two parts.
pub spec fn is_said_as(step: Step, sound: [u8]) -> Bool {
  step.form == sound or (step.change is :born(:glued(head, tail)) and head + tail == sound)
}

// A sound belongs to the first word that was said that way.
pub spec fn word_said(history: [Step], sound: [u8]) -> WordId? {
  history.first_where(step => is_said_as(step, sound))?.word
}

// Whether the sound is no other word's. It may be a way that this one has been said.
pub spec fn is_free_for(history: [Step], sound: [u8], word: WordId) -> Bool {
  word_said(history, sound) is none or word_said(history, sound) == word
}

pub type Lexicon { pub readonly history: List<Step> = [] }
  // Every step leads back to a birth.
  claim every at, step in @history {
    step.word <= at
      and @history[step.word].change is :born(_)
      and @history[step.word].word == step.word
  }
  // No two words have ever sounded the same.
  claim every one in @history {
    every other in @history {
      if one.form == other.form { one.word == other.word }
    }
  }
  // Nor has a word ever been given a sound that was a way of saying another.
  claim every step in @history { word_said(@history, step.form) == step.word }
  // What has happened is never rewritten, which includes the mood of each birth.
  claim every method { extends(@history, old @history) }

pub spec fn extends(now: [Step], before: [Step]) -> Bool {
  before.size <= now.size and every at, step in before { now[at] == step }
}

pub fn Lexicon.new() -> Lexicon { Lexicon {} }

// Finds a word by any way that it has ever been said.
pub fn Lexicon.find(self, form: Str) -> WordId? {
  claim result == word_said(@history, form)

  @history.first_where(step => step.form == form or is_in_full(step, form))?.word
}

fn is_in_full(step: Step, form: Str) -> Bool {
  step.change is :born(:glued(head, tail)) and form.strip_prefix(head) == tail
}

pub fn Lexicon.word_for(self, meaning: Meaning) -> WordId? {
  claim (result is not none) == any step in @history { step.meaning == meaning }
  claim if result is some(word) {
    @has(word) and any step in @history { step.word == word and step.meaning == meaning }
  }

  @history.first_where(step => step.meaning == meaning)?.word
}

pub fn Lexicon.has(self, word: WordId) -> Bool {
  word < @history.size and @history[word].word == word
}

pub fn Lexicon.words(self) -> List<WordId> {
  @history.filter(step => step.change is :born(_)).map(step => step.word)
}

pub fn Lexicon.birth(self, word: WordId) -> read Step {
  require @has(word)
  claim result.change is :born(_) and result.word == word

  @history[word]
}

pub fn Lexicon.mood(self, word: WordId) -> Mood { @birth(word).memory.mood }

pub fn Lexicon.latest(self, word: WordId) -> read Step {
  claim result.word == word and @history.has(result)
  claim any at, step in @history {
    step == result and every later in @history[at + 1..] { later.word != word }
  }

  @history.last_where(step => step.word == word) else panic("a word's id comes from its birth")
}

// How the word is said now.
pub fn Lexicon.form(self, word: WordId) -> Str { @latest(word).form }

// All that the word means, oldest first. Stretching a word doesn't take its old meanings away.
pub fn Lexicon.meanings(self, word: WordId) -> List<Meaning> {
  var meanings = @history.filter(step => step.word == word).map(step => step.meaning)
  meanings.dedup()
  meanings
}

pub fn Lexicon.coin(
  edit self,
  origin: Origin,
  form: Str,
  meaning: Meaning,
  memory: Memory,
) -> Step {
  proved require word_said(@history, form) is none
  claim @history == old @history + [result]
  claim result.form == form and result.meaning == meaning and result.memory == memory
  claim result.word == (old @history).size

  step = Step { word: @history.size, change: :born(origin), form, meaning, memory }
  @history.push(step)
  step
}

// Why a word's sound changes.
pub type Cause = correction | mispronunciation

pub fn Lexicon.change_sound(
  edit self,
  word: WordId,
  form: Str,
  cause: Cause,
  memory: Memory,
) -> Step {
  require @has(word)
  proved require is_free_for(@history, form, word)
  claim @history == old @history + [result]

  // Only the sound changes, and the step says why, and what it was.
  claim result.word == word and result.form == form and result.memory == memory
  claim if cause == :correction { result.change == :corrected((old self).latest(word).form) }
  claim if cause == :mispronunciation {
    result.change == :mispronounced((old self).latest(word).form)
  }

  claim result.meaning == (old self).latest(word).meaning

  before = @latest(word)
  change: Change = match cause {
    :correction => :corrected(before.form)
    :mispronunciation => :mispronounced(before.form)
  }

  step = Step { word, change, form, meaning: before.meaning, memory }
  @history.push(step)
  step
}

pub fn Lexicon.stretch(edit self, word: WordId, meaning: Meaning, memory: Memory) -> Step {
  require @has(word)
  claim @history == old @history + [result]

  // Only the meaning changes, and the step says what it was.
  claim result.word == word and result.meaning == meaning and result.memory == memory
  claim result.change == :stretched((old self).latest(word).meaning)
  claim result.form == (old self).latest(word).form

  before = @latest(word)
  step = Step { word, change: :stretched(before.meaning), form: before.form, meaning, memory }
  @history.push(step)
  step
}

pub proof fn a_word_keeps_its_mood(before: Lexicon, now: Lexicon, word: WordId) {
  require extends(now.history, before.history), before.has(word)
  claim now.has(word) and now.mood(word) == before.mood(word)
}

pub proof fn a_sound_keeps_its_word(before: Lexicon, now: Lexicon, sound: Str) {
  require extends(now.history, before.history), before.find(sound) is not none
  claim now.find(sound) == before.find(sound)
}

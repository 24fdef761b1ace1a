// All that the player has been shown, and the language that it made. The lexicon can only be
// changed from here, which is what keeps the two in step.
import ./lexicon { Lexicon, Memory, Origin, Step, WordId, extends, is_free_for, word_said }
import ./meaning { Meaning }
import ./mood { Act, Mood, after }
import ./passage { Speaker }

// The names here are in a save's fingerprint, so don't change them. See `fingerprint_after`.
pub type Line =
  | heading(Text)
  | narration(Text)
  | speech(Speaker, Text)
  | aside(Text)  // the game's own voice, as in a prompt
  | entry(form: Text, meanings: List<Meaning>, mood: Mood)
  | step(Step)      // the language changing, as it happens
  | recalled(Step)  // the same moment, brought back

pub type Stage {
  pub readonly transcript: List<Line>,
  pub readonly lexicon: Lexicon,
  pub readonly age: Int = 0,
  pub readonly mood: Mood = :calm,
  cause: Act? = none,  // what brought the mood about, if it was the player
  scene: Text,
}
  // Every step was shown, and the moment that it remembers was told in those very words.
  claim every step in @lexicon.history {
    @transcript.has(:step(step))
      and @transcript.has(:narration(step.memory.scene))
      and @transcript.has(:narration(step.memory.outcome))
  }
  claim @transcript.has(:narration(@scene))
  claim every method { follows(self, old self) }

// Neither the language nor what has been shown is ever rewritten.
pub spec fn follows(now: Stage, before: Stage) -> Bool {
  extends(now.lexicon.history, before.lexicon.history)
    and before.transcript.is_prefix_of(now.transcript)
}

pub fn Stage.new(title: Str, opening: Str) -> Stage {
  Stage { transcript: [:heading(title), :narration(opening)], lexicon: Lexicon(), scene: opening }
}

// All that isn't in the transcript, which has each step of the language.
pub fn Stage.standing(self) -> Text {
  Stage { transcript: _, lexicon: _, age, mood, cause, scene } = self
  "{(age, mood, cause, scene)}"
}

pub fn Stage.begin_chapter(edit self, title: Str, age: Int) {
  @age = age
  @transcript.push(:heading(title))
}

pub fn Stage.set_mood(edit self, mood: Mood) {
  @mood = mood
  @cause = none
}

pub fn Stage.act(edit self, act: Act) {
  claim @mood != old @mood
  claim if act == :comfort { not @mood.is_upset }

  @mood = after(@mood, act)
  @cause = act
}

pub fn Stage.narrate(edit self, text: Str) { @transcript.push(:narration(text)) }
pub fn Stage.aside(edit self, text: Str) { @transcript.push(:aside(text)) }

pub fn Stage.wren_says(edit self, text: Str) {
  @transcript.push(:speech(:wren, passage.capitalized(text)))
}

pub fn Stage.perform(edit self, text: Str) { @transcript.append(lines(text, @lexicon)) }

// Performs a passage whose first paragraph is what the next step will be remembered by.
pub fn Stage.set_scene(edit self, text: Str) {
  told = lines(text, @lexicon)
  [:narration(scene), ..] = told else panic("a scene opens with narration")
  @scene = scene
  @transcript.push(:narration(scene))
  @transcript.extend(told[1..])
}

fn lines(text: Str, lexicon: Lexicon) -> List<Line> {
  passage.paragraphs(text).map(paragraph => {
    filled = passage.fill(paragraph.text, lexicon)
    if paragraph.speaker is some(speaker) {
      Line.speech(speaker, filled)
    } else {
      Line.narration(filled)
    }
  })
}

// Tells the outcome, and returns the memory of it.
fn Stage.witness(edit self, outcome: Str) -> Memory {
  @narrate(outcome)
  Memory { age: @age, mood: @mood, act: @cause, scene: @scene, outcome }
}

pub fn Stage.coin(edit self, origin: Origin, form: Str, meaning: Meaning, outcome: Str) {
  proved require word_said(@lexicon.history, form) is none

  // The word is born in the mood of the moment.
  claim @lexicon.find(form) is some(word) and @lexicon.mood(word) == old @mood

  memory = @witness(outcome)
  step = @lexicon.coin(origin, form, meaning, memory)
  @transcript.push(:step(step))
}

// Another scene may have begun by now, so this is remembered by that of the word's birth.
pub fn Stage.correct(edit self, word: WordId, form: Str, outcome: Str) {
  proved require is_free_for(@lexicon.history, form, word)

  var memory = @witness(outcome)
  memory.scene = @lexicon.birth(word).memory.scene
  step = @lexicon.change_sound(word, form, :correction, memory)
  @transcript.push(:step(step))
}

pub fn Stage.mispronounce(edit self, word: WordId, form: Str, outcome: Str) {
  proved require is_free_for(@lexicon.history, form, word)

  memory = @witness(outcome)
  step = @lexicon.change_sound(word, form, :mispronunciation, memory)
  @transcript.push(:step(step))
}

pub fn Stage.stretch(edit self, word: WordId, meaning: Meaning, outcome: Str) {
  memory = @witness(outcome)
  step = @lexicon.stretch(word, meaning, memory)
  @transcript.push(:step(step))
}

pub fn Stage.define(edit self, word: WordId) {
  @transcript.push(:entry(@lexicon.form(word), @lexicon.meanings(word), @lexicon.mood(word)))
}

// Brings back the word's birth, and everything that has happened to it since.
pub fn Stage.recollect(edit self, word: WordId) {
  claim every step in @lexicon.history {
    if step.word == word { @transcript[(old @transcript).size..].has(:recalled(step)) }
  }

  // They come in the order that they happened, and no other word's are among them.
  claim @transcript
    == old @transcript
      + @lexicon.history.filter(step => step.word == word).map(step => Line.recalled(step))

  steps = @lexicon.history.filter(step => step.word == word)
  @transcript.append(steps.map(step => Line.recalled(step)))
}

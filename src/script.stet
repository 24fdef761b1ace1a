// The kinds of beat that the story is made of. Each Text that the player sees is a passage.
//
// The names in Naming, Stretching, Quiz, Talk and Reminiscence are in a save's fingerprint, so
// don't change them. See `fingerprint_after`.
import ./meaning { Meaning }
import ./mood { Mood }
import ./sounds { Impediment }

pub type Beat =
  | chapter(title: Text, age: Int, mood: Mood)
  | mood(Mood)
  | tell(Text)
  | name(Naming)
  | slip(Slip)
  | stretch(Stretching)
  | deepen(Deepening)
  | glue(Gluing)
  | quiz(Quiz)
  | talk(Talk)
  | play  // until the player asks for the towel
  | reminisce(Reminiscence)
  | rummage                                   // the player tries whatever words are left
  | reckoning                                 // who kept what
  | last_word(if_found: Quiz, if_lost: Quiz)  // by whether the towel has come up in the call

// Wren points, and the player makes up a word. Left to herself, she uses one of the `noises`.
pub data Naming { meaning: Meaning, noises: List<Text>, scene: Text }

// Wren mispronounces the word for this meaning.
pub data Slip { meaning: Meaning, impediment: Impediment, scene: Text }

// Wren has a feeling with no word, and reaches for an old one. Each likeness is a thing, and why
// its word fits.
pub data Stretching { feeling: Meaning, scene: Text, likenesses: List<(Meaning, Text)> }

// A word is stretched by what happens, without either twin choosing it.
pub data Deepening { from: Meaning, to: Meaning, scene: Text, outcome: Text }

// Wren makes a new word out of the words for `head` and `tail`.
pub data Gluing { head: Meaning, tail: Meaning, meaning: Meaning, scene: Text, outcome: Text }

// Wren wants one particular word. The `reward` follows however much help it took.
pub data Quiz { meaning: Meaning, cue: Text, reward: Text }

// Wren says something, and has a reply for each meaning that she might hear. `otherwise` follows
// anything else, including silence.
pub data Talk { cue: Text, replies: List<(Meaning, Text)>, otherwise: Text }

pub fn Talk.topics(self) -> List<Meaning> { @replies.map(reply => reply.0) }

// The first meaning with a reply decides, so a line that starts with "no" is taken as a no.
pub fn Talk.reply_to(self, meanings: [Meaning]) -> (Meaning, Text)? {
  for meant in meanings {
    if @replies.first_where(reply => reply.0 == meant) is some(reply) { return reply }
  }

  none
}

// Wren goes looking for a word on the telephone. `question` is for when she has lost it.
pub data Reminiscence { meaning: Meaning, question: Text, reward: Text }

// The kinds of beat that the story is made of. Each Text that the player sees is a passage.
import ./meaning { Meaning }
import ./mood { Mood }

pub type Beat =
  | chapter(title: Text, age: Int, mood: Mood)
  | mood(Mood)
  | tell(Text)
  | name(Naming)
  | quiz(Quiz)

// Wren points, and the player makes up a word. Left to herself, she uses one of the `noises`.
pub data Naming { meaning: Meaning, noises: List<Text>, scene: Text }

// Wren wants one particular word. The `reward` follows however much help it took.
pub data Quiz { meaning: Meaning, cue: Text, reward: Text }

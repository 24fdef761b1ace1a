// What a line comes to once `Game.understand` has sorted it, and the commands, which come to the
// same in any game.
import ./hearing { Heard }
import ./lexicon { WordId }
import ./mood { Act }
import ./refusals { Choice }
import ./splitting { Speech }
import ./vocabulary { without_i, yielding }

pub type Intent =
  | say(Said)
  | act(Act, rest: List<Text>)
  | ask(WordId?)  // none, if the question isn't about any word of ours
  | point(List<Text>)
  | forget(asked_about: WordId?)
  | correct(form: Text)
  | wait
  | look
  | words
  | help
  | quit

// What's said to Wren, and what she makes of it.
pub data Said {
  tokens: List<Text>,  // at a naming, just the name
  offers: Set<Int>,    // see `refusals.offers_in`
  choice: Choice,
  heard: Heard,  // in the part that isn't refused
}

// The verbs count at the start of any line, and the rest only on a line of their own.
pub table command(token: Str) -> Intent? {
  "splash" or "soak"                  => :act(:splash, [])
  "tease" or "tickle" or "poke"       => :act(:tease, [])
  "comfort" or "hug" or "cuddle"      => :act(:comfort, [])
  "hint" or "huh" or "what" or "ask"  => :forget(none)
  "wait" or "next" or "skip" or "out" => :wait
  "look" or "point" or "again"        => :look
  "words" or "dictionary"             => :words
  "help"                              => :help
  "quit" or "exit"                    => :quit
  else                                => none
}

pub fn command_in(speech: Speech) -> Intent? {
  claim result is not some(:say(_) | :ask(_) | :point(_) | :forget(some(_)) | :correct(_))

  if speech.is_silence or yielding.has(speech.tokens.join(" ")) { return :wait }
  said = without_i(speech.tokens)
  if said.is_empty() {
    return if speech.is_question { :forget(none) } else { :look }
  }

  match command(said[0]) {
    some(:act(act, _)) => :act(act, said[1..])
    some(found) if said.size == 1 => found
    else => none
  }
}

pub fn command_of(line: Str) -> Intent? { command_in(splitting.split(line)) }

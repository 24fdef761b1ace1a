// Works out what kind of thing a typed line is, without knowing any private words.
import ./doubts
import ./mood { Act }
import ./questions { opens_by_asking }
import ./splitting { Speech }
import ./vocabulary { without_i, yielding }

pub type Intent =
  | say(Speech)
  | act(Act, rest: List<Text>)
  | ask(List<Text>)
  | point(List<Text>)
  | recall(Speech)            // what follows "I remember"
  | forget(rest: List<Text>)  // the rest of the line may hold a guess
  | correct(form: Text)       // only the game can tell this from speech
  | wait
  | look
  | words
  | help
  | quit

// The verbs count at the start of any line, and the rest only on a line of their own.
pub table command(token: Str) -> Intent? {
  "splash" or "soak"                  => :act(:splash, [])
  "tease" or "tickle" or "poke"       => :act(:tease, [])
  "comfort" or "hug" or "cuddle"      => :act(:comfort, [])
  "hint" or "huh" or "what" or "ask"  => :forget([])
  "wait" or "next" or "skip" or "out" => :wait
  "look" or "point" or "again"        => :look
  "words" or "dictionary"             => :words
  "help"                              => :help
  "quit" or "exit"                    => :quit
  else                                => none
}

pub fn opens_with_look(all: [Text]) -> Bool { without_i(all) is ["look", ..] }

pub fn parse(line: Str) -> Intent { of(splitting.split(line)) }

pub fn of(whole: Speech) -> Intent {
  all = whole.tokens
  if whole.is_silence { return :wait }
  if all.is_empty() {
    return if whole.is_question { :forget([]) } else { :look }
  }

  said = without_i(all)
  verb = said[0]
  rest = copy said[1..]
  if command(verb) is some(:act(act, _)) { return :act(act, rest) }
  found = doubts.find(whole)
  if not found.is_empty() { return :forget(doubts.rest(whole, found)) }
  if yielding.has(all.join(" ")) { return :wait }
  if all is ["i", "remember", _, ..] { return :recall(whole.after(2)) }
  if command(verb) is some(intent) and rest.is_empty() { return intent }
  if verb == "point" or verb == "look" { return :point(rest) }
  if opens_by_asking(said) and not rest.is_empty() { return :ask(rest) }
  :say(whole)
}

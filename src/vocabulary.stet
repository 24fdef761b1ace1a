// The English that the game knows, apart from that for meanings, which is in meaning.stet.
import ./intent
import ./meaning

pub const asking = "ask what whats why remind remember"

pub const forgetting = [
  "forget", "forgot", "forgotten", "dunno", "no idea", "not sure", "dont know", "not know",
  "dont remember", "cant remember", "cannot remember", "not remember", "dont understand",
  "dont recall", "cant recall", "cannot recall", "not recall",
]

// One of these may stand inside a wording of forgetting, as in "don't really know".
pub const hedges = ["really", "even", "quite"]

pub const subjects = ["i", "id", "ill", "im", "ive", "we", "were"]

pub const yielding = ["you pick", "you choose", "you decide", "get out", "go on", "carry on"]

pub const contractions = "cant cannot wont isnt arent dont doesnt"

const small_words = """
  a about all am an and are at be but call called can cant did do does dont for from get give
  good had has have he hello her here hey hi him his how i id if ill im in is isnt it its ive just
  know lets like maybe me mean means meant miss my name now of off oh on one our please right say
  see she should so thank thanks that thats the them then there they think this to too up us very
  want was way we well were when where who will with wont word would wren you your youre
  happened matter wrong
  """

pub fn is_small_word(token: Str) -> Bool { small_words.words().has(token) }

// Whether the game would take this for ordinary English, so that it can't be a private word.
pub fn is_english(token: Str) -> Bool {
  is_small_word(token)
    or intent.command(token) is not none
    or asking.words().has(token)
    or forgetting.has(token)
    or meaning.from_english(token) is not none
}

// A verb may have an "I" in front of it.
pub fn without_i(all: [Text]) -> [Text] {
  if all is ["i", _, ..] { all[1..] } else { all }
}

// How many tokens the phrase takes, if they open with it.
pub fn opening_size(said: [Text], phrase: Str) -> Int? {
  var size = 0
  for word in phrase.words() {
    if size == said.size or said[size] != word { return none }
    size += 1
  }

  size
}

pub fn has_phrase(said: [Text], phrase: Str) -> Bool {
  for at in 0..said.size {
    if opening_size(said[at..], phrase) is not none { return true }
  }

  false
}

// Everything that a private word can come to mean.

pub type Kind = thing | someone | feeling

// `english` has the ordinary words for it that a player might type, the plainest first.
// The names here are in a save's fingerprint, so don't change them. See `fingerprint_after`.
pub table Meaning | kind: Kind | gloss: Str           | english: Str {
  soap            | :thing     | "the soap"           | "soap"
  sign            | :thing     | "the pink sign"      | "sign pink light shop neon blinking"
  plughole        | :thing     | "the draining water" | "plughole plug drain draining water"
  towel           | :thing     | "the towel"          | "towel"
  duck            | :thing     | "the duck"           | "duck"
  bubbles         | :thing     | "the bubbles"        | "bubbles bubble foam"
  rain            | :thing     | "the rain"           | "rain raining window"
  dark            | :thing     | "the dark"           | "dark darkness"
  toes            | :thing     | "the heap of toes"   | "toes toe feet foot"
  mirror          | :thing     | "the misted mirror"  | "mirror steam"
  spider          | :thing     | "the spider"         | "spider"
  tap             | :thing     | "the dripping tap"   | "tap taps drip"
  flannel         | :thing     | "the flannel"        | "flannel"
  wrinkles        | :thing     | "wrinkled fingers"   | "fingers finger wrinkles wrinkled"
  mum             | :someone   | "Mum"                | "mum mummy mom mother"
  dad             | :someone   | "Dad"                | "dad daddy father"
  cat             | :someone   | "the cat"            | "cat"
  no              | :feeling   | "no"                 | "no nope not never"
  yes             | :feeling   | "yes"                | "yes yeah yep ok okay sure course"
  leaving         | :feeling   | "anyone leaving"     | "leaving leave left going go goodbye bye away"
  returning       | :feeling   | "coming back"        | "back return returning coming come"
  sad             | :feeling   | "being sad"          | "sad cry crying tears"
  scared          | :feeling   | "being scared"       | "scared afraid frightened fear"
  us              | :feeling   | "you-and-me"         | "us together both"
  safe            | :feeling   | "I've got you"       | "safe love got"
  stay            | :feeling   | "don't go"           | "stay"
  sorry           | :feeling   | "sorry"              | "sorry"
  secret          | :feeling   | "our secret"         | "secret secrets"
  home            | :feeling   | "home"               | "home"
  gone            | :feeling   | "gone for good"      | "gone dead died"
  remembering     | :feeling   | "remembering"        | "remember remembering memory"
  growing         | :feeling   | "growing up"         | "growing grow big"
}

// A gloss for use inside a sentence, where a feeling needs quotes.
pub fn Meaning.quoted(self) -> Text {
  if @kind == :feeling { "'{@gloss}'" } else { @gloss }
}

// A thing or a person may have an s on, as in "ducks" or "Dad's", whose apostrophe has been
// dropped.
pub fn from_english(token: Str) -> Meaning? {
  bare = token.strip_suffix("s") else token
  Meaning.all.first_where(meaning => {
    meaning.english.words()
      .any(word => word == token or (word == bare and meaning.kind != :feeling))
  })
}

test "no English word stands for two meanings" {
  meaning = each(Meaning.all)
  for token in meaning.english.words() { expect from_english(token) == meaning }
}

expect from_english("glug") is none

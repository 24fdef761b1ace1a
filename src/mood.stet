// The mood in the tub, and the three things that the player can do to change it.

// The names in Mood and Act are in a save's fingerprint, so don't change them. See
// `fingerprint_after`.
pub table Mood | is_upset: Bool | manner: Str {
  calm         | false          | "slowly, like someone floating"
  giddy        | false          | "with a giggle coming up through it"
  cheeky       | false          | "as if it were rude"
  tender       | false          | "softly, and close"
  cross        | true           | "with a scowl in it"
  sad          | true           | "with a wobble in the middle"
  scared       | true           | "in a whisper"
}

pub table Act | past: Str {
  splash      | "splashed"
  tease       | "teased"
  comfort     | "comforted"
}

pub table after(mood: Mood, act: Act) -> Mood {
  :giddy or :sad              | :splash  => :cross
  _                           | :splash  => :giddy
  :cheeky or :scared          | :tease   => :cross
  :cross                      | :tease   => :sad
  _                           | :tease   => :cheeky
  :giddy or :cross or :tender | :comfort => :calm
  _                           | :comfort => :tender
}

// Nothing that the player does goes unnoticed.
claim every mood: Mood, act: Act { after(mood, act) != mood }

// However badly things have gone, one cuddle mends them.
claim every mood: Mood { not after(mood, :comfort).is_upset }

// What the player sees on doing this to a twin who is in this mood.
pub table in_the_tub(mood: Mood, act: Act) -> Str {
  :giddy  | :splash  => "One splash too many. It goes right up Wren's nose."
  :sad    | :splash  => "Wren lets it drip off her chin. This was not the time."
  :cross  | :splash  => "Wren splashes back to hurt, misses, soaks the toilet roll, and is undone."
  :scared | :splash  => "It is such an ordinary noise that Wren makes one too, and then a bigger one."
  :tender | :splash  => "You wait until she is really comfortable. The shriek is wonderful."
  :cheeky | :splash  => "She was just about to do that. Two waves meet in the middle."
  :calm   | :splash  => "You bring both hands down flat. Wren comes up spluttering and delighted."
  :cheeky | :tease   => "You do her voice again. It was only funny once. She turns to face the taps."
  :scared | :tease   => "You call her a baby. She is so furious that she forgets to be frightened."
  :cross  | :tease   => "You go on after you know you should stop. Her bottom lip goes."
  :sad    | :tease   => "You do her sad face, only worse. She tries not to, and then does yours."
  :tender | :tease   => "You murmur, lovingly, that she smells. She says it must be catching."
  :giddy  | :tease   => "You copy her laugh. She copies your copy, and starts plotting."
  :calm   | :tease   => "You pull her wet hair up into a horn. She narrows her eyes and does yours."
  :giddy  | :comfort => "You hold her by the elbows until the hiccups stop and the water lies flat."
  :cross  | :comfort => "You give her the end without the taps. She thinks it over, and unfolds."
  :tender | :comfort => "You both slide down until your ears are under, and listen to the house."
  :sad    | :comfort => "You pour warm water down her back, over and over, until she leans on you."
  :scared | :comfort => "You find her hand under the water. It holds on hard."
  :cheeky | :comfort => "She checks the hug for tricks. There aren't any. She stays in it."
  :calm   | :comfort => "You draw a slow circle on her back. She puts her wet head on your shoulder."
}

// The same, forty years later, by the mood that it leads to.
pub table on_the_phone(outcome: Mood, act: Act) -> Str {
  :cross         | :splash  => "You flick the washing-up water at the phone. \"Oh, grow up,\" she says."
  _              | :splash  => "You hold the phone over the sink and slap the water. She yelps."
  :cross or :sad | :tease   => "You still know just where to poke. The line goes stiff and quiet."
  _              | :tease   => "You do her telephone voice. There is a pause, and then she does yours."
  _              | :comfort => "You tell her there's no hurry. You hear her breath go all the way out."
}

test "teasing is funny once, and then goes too far" {
  expect after(:calm, :tease) == :cheeky
  expect after(:cheeky, :tease) == :cross
  expect after(:cross, :tease) == :sad
  expect after(:sad, :comfort) == :tender
}

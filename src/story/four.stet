// Hair-wash night, on which the first words are stretched.
import /src/script { Beat, Naming, Quiz, Stretching }

pub const beats: List<Beat> = [
  :chapter("Four years old", 4, :cheeky),
  :quiz(sign_comes_on),
  :name(duck),
  :name(mum),
  :mood(:cross),
  :stretch(no),
  :mood(:giddy),
  :name(bubbles),
  :stretch(yes),
  :name(cat),
  :play,
  :tell(closing),
]

const sign_comes_on = Quiz {
  meaning: :sign,
  cue: """
    Sunday. Wren is standing up in the bath, which is not allowed, watching the chip shop.
    Wren: It's late. I think it's waiting for you to say it.
    """,
  reward: """
    A buzz, a stutter, and the ceiling goes pink. You have always suspected that you do that.
    Wren: Good old <sign>.
    """,
}

const duck = Naming {
  meaning: :duck,
  noises: ["wack", "queep", "bobbo"],
  scene: """
    There is somebody new in the bath. He came from the jumble sale, he is yellow, and he floats a
      little to the left. Wren squeezes him, and he sighs like an uncle.
    Wren: He can't live with the <soap> if he hasn't got a name.
    """,
}

const mum = Naming {
  meaning: :mum,
  noises: ["humma", "lala", "dumdee"],
  scene: """
    Out on the landing, Mum is folding sheets and humming the only half of a song she knows. Wren
      points at the sound through the wall.
    Wren: We need one for her. So she won't know when it's her.
    """,
}

const no = Stretching {
  feeling: :no,
  scene: """
    Mum comes in with the jug. It is hair-wash night. Wren has said no eleven times and it has worn
      out, so she looks round the bath for something stronger.
    """,
  likenesses: [
    (
      :soap,
      "It stings, and nobody can make it stay in their hand. <soap> is the biggest no there is.",
    ),
    (:plughole, "It's the rudest noise in the house. You both shout <plughole> at the jug."),
    (:sign, "Half the time it's off, and nobody can argue with it. <sign>, you tell the jug."),
  ],
}

const bubbles = Naming {
  meaning: :bubbles,
  noises: ["poff", "pipple", "fuffa"],
  scene: """
    Your hair gets washed anyway. To make peace, Mum squirts washing-up liquid under the tap, and a
      white mountain rises between you. Wren comes through it wearing a beard.
    """,
}

const yes = Stretching {
  feeling: :yes,
  scene: """
    Mum holds up the bottle and asks if anybody wants more. Wren wants more so badly that an ordinary
      yes won't cover it.
    Wren: More <bubbles>! What's the other way round from <no>?
    """,
  likenesses: [
    (:duck, "There he goes on the waves, nodding and nodding. He agrees with everything. <duck>!"),
    (:sign, "It's the way the whole room lights up at once. <sign>, you both yell. <sign>!"),
  ],
}

const cat = Naming {
  meaning: :cat,
  noises: ["prrup", "mirp", "nimnim"],
  scene: """
    The old cat walks along the edge of the bath as if he owned it, sniffs the <bubbles>, and sneezes.
      He leaves with a blob on his head, and nobody tells him.
    """,
}

const closing = """
  Mum rubs two heads with one <towel>, so that your voices shake.
  Mum: Bed now.
  Wren: <no>.
  Mum: That's nice, love.
  """

// The first bath, in which the first things get their names.
import /src/script { Beat, Naming, Quiz, Slip }

pub const beats: List<Beat> = [
  :chapter("Three years old", 3, :calm),
  :tell(opening),
  :name(soap),
  :name(sign),
  :slip(small_mouth),
  :name(plughole),
  :quiz(lost_soap),
  :name(towel),
  :play,
  :tell(closing),
]

const opening = """
  The bath is the size of a boat. You have one end and Wren has the other, and there is a great deal
    of sea in between. Mum sits on the lid of the toilet with her eyes shut.
  """

const soap = Naming {
  meaning: :soap,
  noises: ["slib", "sloop", "skiddle"],
  scene: """
    Wren squeezes the soap in both fists. It shoots straight up, hangs there, and lands on your head.
    She points at it and looks at you. It obviously needs a name.
    """,
}

const sign = Naming {
  meaning: :sign,
  noises: ["zizz", "blinka", "fizzim"],
  scene: """
    The whole bath turns pink. Then it doesn't. Then it does. Through the rainy window, the sign over
      the chip shop has started blinking, and Wren's mouth falls open.
    Wren: Look! What is it? It's all over the <soap>!
    """,
}

const small_mouth = Slip {
  meaning: :soap,
  impediment: :toddler,
  scene: """
    Wren holds the <soap> up to the window so that it can see the <sign>, and tries to introduce them.
      Her mouth is not quite big enough yet.
    """,
}

const plughole = Naming {
  meaning: :plughole,
  noises: ["gollop", "glug", "gurra"],
  scene: """
    Wren's heel catches the chain. The water makes a little spinning hole and starts to go down it,
      gargling, and does not come back up.
    Mum puts the plug in again without opening her eyes. Wren is still pointing.
    Wren: Where did it go? What's it called when it does that?
    """,
}

const lost_soap = Quiz {
  meaning: :soap,
  cue: """
    Wren pats the water all round her, more and more slowly. You are sitting on something slippery.
    Wren: It went down the <plughole>! The jumpy thing! Call it, it knows its name.
    """,
  reward: """
    It bobs up from under your leg. Wren looks at you with awe. The words work.
    Wren: Bad <soap>. We were worried.
    """,
}

const towel = Naming {
  meaning: :towel,
  noises: ["wumma", "huffle", "bundo"],
  scene: """
    There is only one big towel, green, and hot from the pipe. Mum dabs your two faces with the same
      corner. Soon she will wrap you both in it, back to back, and make one animal with four feet.
    Wren: That one's the best one. Give it a good name.
    """,
}

const closing = """
  Mum: What's that? Is that this? Well, why didn't you say so.
  Up you go, and round it goes, twice. Behind you the bath says <plughole>. It has always said that,
    but tonight is the first time anyone has understood.
  """

// The power cut.
import /src/script { Beat, Deepening, Gluing, Naming, Quiz, Slip, Stretching, Talk }

pub const beats: List<Beat> = [
  :chapter("Six years old", 6, :giddy),
  :name(toes),
  :slip(gap_tooth),
  :mood(:scared),
  :name(dark),
  :stretch(scared),
  :glue(stay),
  :stretch(us),
  :quiz(something_warm),
  :mood(:tender),
  :deepen(safe),
  :talk(were_you_scared),
  :play,
  :tell(closing),
]

const toes = Naming {
  meaning: :toes,
  noises: ["tootum", "piggo", "wiggit"],
  scene: """
    Your feet meet in the middle now, in a heap. Wren pinches one of the twenty toes, and is astonished
      to find that it's hers.
    Wren: <no>! Whose is whose?
    """,
}

const gap_tooth = Slip {
  meaning: :sign,
  impediment: :gap_tooth,
  scene: """
    Wren's front tooth came out in an apple today. When the window turns pink she greets it as usual,
      and the word escapes through the gap.
    """,
}

const dark = Naming {
  meaning: :dark,
  noises: ["ohm", "noom", "hoosh"],
  scene: """
    The bulb goes out. The landing goes out. Even the <sign> goes out, and stays out. Mum says not to
      move, and bumps away to look for candles. You suppose that Wren is pointing at all of it.
    Wren: <sign> <leaving>. <mum> <leaving>. What's this?
    """,
}

const scared = Stretching {
  feeling: :scared,
  scene: """
    The water is trembling, and it isn't you. Or it isn't only you.
    Wren: <dark> in my tummy.
    """,
  likenesses: [
    (
      :dark,
      "It's the same stuff, only on the inside. From now on you can be <dark> in broad daylight.",
    ),
    (
      :plughole,
      "It goes round and round, low down, and pulls. You have both got <plughole> inside.",
    ),
  ],
}

const stay = Gluing {
  head: :no,
  tail: :leaving,
  meaning: :stay,
  scene: """
    You put one leg over the side, to go and help with the candles. A hand closes round your other ankle.
    Wren: <no>! <no> <leaving>! <no> <leaving>, <no> <leaving>!
    """,
  outcome: "She says it so fast that it sets in one piece. You put the leg back.",
}

const us = Stretching {
  feeling: :us,
  scene: """
    With nothing to see, it's hard to say where you stop. Somebody is breathing, and somebody has
      hiccups, and it seems to be all one person.
    Wren: Not you. Not me.
    """,
  likenesses: [
    (
      :toes,
      "You find the heap of feet, and nobody can tell whose is whose. That's who you are: <toes>.",
    ),
    (:rain, "Two drops that ran into each other on the way down. That's who you are: <rain>."),
  ],
}

const something_warm = Quiz {
  meaning: :towel,
  cue: """
    The water is cooling, and Wren's remaining teeth have begun to chatter. You can just reach the pipe,
      and what is hanging on it. You had better tell her what's coming.
    Wren: <scared>. <scared>, <scared>.
    """,
  reward: "Wren: <yes>. <yes>, <towel>.",
}

const safe = Deepening {
  from: :towel,
  to: :safe,
  scene: """
    You pull it over both your heads, right there in the water, and hold it shut. Inside, the <dark> is
      small and smells of wet hair, and you are in charge of it.
    """,
  outcome: """
    <towel>, you keep telling her. <towel>, <towel>. It is sopping wet and no use for drying anybody, and
      you have stopped meaning that.
    """,
}

const were_you_scared = Talk {
  cue: """
    A buzz. A stutter. The inside of the <towel> turns pink.
    Wren: <returning>! Were you <scared> too?
    """,
  replies: [
    (:yes, "She is delighted. She had thought it was only her.\nWren: <us> <scared>. <safe>."),
    (:scared, "She takes her turn at holding it shut, though there's no need now.\nWren: <safe>."),
    (
      :no,
      "She looks at the four nail marks on her arm, and lets you have it.\nWren: <no>. <no> <scared>.",
    ),
    (:safe, "She leans her whole weight on you.\nWren: <safe>."),
  ],
  otherwise: "She can feel your heart going, so she doesn't ask again.\nWren: <safe>.",
}

const closing = """
  Mum arrives with a birthday candle in a potato, and looks for a long time at the only big towel. You
    are dried on a tablecloth.
  """

// The last bath, in which Wren speaks no English at all.
import /src/script { Beat, Deepening, Talk }

pub const beats: List<Beat> = [
  :chapter("Nine years old", 9, :cheeky),
  :talk(missing_duck),
  :talk(gossip),
  :mood(:sad),
  :talk(too_big),
  :deepen(growing),
  :talk(promise),
  :tell(last_play),
  :play,
  :tell(closing),
]

const missing_duck = Talk {
  cue: """
    Knees, mostly. Some water.
    Wren: <duck> <leaving>! <bubbles>, <bubbles>, <no> <duck>. <sad>, <sad>. <plughole>? <secret>?
    """,
  replies: [
    (
      :plughole,
      "Wren: <duck> <plughole>?! <no>! <duck>, <stay>!\nHe surfaces from under her knee.",
    ),
    (
      :secret,
      "Wren: <secret>? <no> <secret>! <toes>, <toes>, <toes>!\nUnder torture, you give him up.",
    ),
    (:sorry, "You produce him from behind your back.\nWren: <duck> <returning>! <safe>, <duck>."),
    (:gone, "Wren: <gone>! <us> <remembering> <duck>.\nHe comes up in the middle of his funeral."),
    (:no, "Wren: <no>? <no>? <yes>, <yes>, <yes>.\nYou shift your weight, and he sighs."),
  ],
  otherwise: "Something sighs underneath her.\nWren: <duck>! <sorry>, <duck>. <sorry>, <sorry>.",
}

const gossip = Talk {
  cue: """
    Low voices on the landing, and the sound of a tape measure.
    Wren: <mum>, <dad>, <secret>. <no> <us> <secret>. <mum> <dad> <secret>. <scared>?
    """,
  replies: [
    (:no, "Wren: <no>. <no> <scared>. <duck> <scared>."),
    (:yes, "Wren: <yes>. <us> <scared>. <safe>."),
    (:scared, "Wren: <scared>? <us> <stay>. <safe>."),
    (:safe, "Wren: <safe>. <us>, <duck>, <home>."),
  ],
  otherwise: "Wren: <mum> <returning>! <secret>, <secret>!",
}

const too_big = Talk {
  cue: """
    Mum: Look at the pair of you. It's like two deckchairs in a sink. From next week it's one at a time,
      and Dad's clearing out the box room. You'll have a door each. Won't that be nice?
    Wren: <us>... <no> <us>? <us> <leaving>? <us> <gone>?
    """,
  replies: [
    (:no, "Wren: <no> <gone>. <no> <gone>. <leaving>... <returning>."),
    (:stay, "Wren: <stay>, <stay>. <toes>, <no> <stay>. <sorry>."),
    (:returning, "Wren: <returning>. <dad> <returning>, <duck> <returning>, <us> <returning>."),
    (:yes, "Wren: <leaving>, <yes>. <gone>, <no>. <no>, <no>."),
    (:sad, "Wren: <sad>. <us> <sad>. <duck> <sad>."),
    (:safe, "Wren: <safe>. <safe>, <safe>."),
  ],
  otherwise: "Wren: <no>. <no> <gone>.",
}

const growing = Deepening {
  from: :leaving,
  to: :growing,
  scene: """
    Wren tries to prove that you still fit. She slides down, and her knees go up like a bridge, and a
      good deal of the bath goes on the floor. She lies there looking at her own long legs.
    Wren: <home>, <home>... <leaving>.
    """,
  outcome: "So it can be done without going anywhere. You have both been <leaving> all along, a bit each night.",
}

const promise = Talk {
  cue: """
    Wren: <us> <growing>, <growing>, <growing>. <remembering>? <remembering> <soap>? <remembering> <cat>,
      <sign>, <dark>? <remembering> <us>?
    """,
  replies: [
    (:yes, "Wren: <yes>. <secret>."),
    (:remembering, "Wren: <remembering>. <secret>."),
    (:us, "Wren: <us>. <us>, <us>."),
    (
      :no,
      "She shrugs, and taps her own head.\nWren: <no> <sorry>. <remembering>, <remembering>. <safe>.",
    ),
    (:safe, "Wren: <safe>. <yes>."),
  ],
  otherwise: "She taps your head, gently, like someone posting a letter.\nWren: <remembering>.",
}

const last_play = """
  Mum: Five more minutes, then. I never understood a word of it, you know. I used to stand out here and
    listen anyway.
  """

const closing = """
  Mum is holding two towels. They are new, and blue, and there is nothing wrong with them.
  Wren pulls the plug with her toes. You both stay to hear it say the whole word.
  """

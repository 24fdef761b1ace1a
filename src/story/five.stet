// Dad goes to work on the ferries.
import /src/script { Beat, Naming, Slip, Stretching, Talk }

pub const beats: List<Beat> = [
  :chapter("Five years old", 5, :calm),
  :name(rain),
  :slip(blocked_nose),
  :name(dad),
  :mood(:sad),
  :stretch(leaving),
  :stretch(sad),
  :stretch(returning),
  :talk(which_kind),
  :play,
  :tell(closing),
]

const rain = Naming {
  meaning: :rain,
  noises: ["pitter", "tinkin", "mizzy"],
  scene: """
    You both have colds, and it has rained for nine days. Wren follows one drop down the window with
      her finger, until it meets another drop and they go on as one.
    Wren: <duck> wants to know what that is.
    """,
}

const blocked_nose = Slip {
  meaning: :rain,
  impediment: :cold,
  scene: "Wren turns to pass the new word on to <duck>, but it has to get through her nose first.",
}

const dad = Naming {
  meaning: :dad,
  noises: ["jinka", "scritch", "rumbo"],
  scene: """
    Dad comes in with his coat on, keys jingling. He has a job on the ferries now. He kneels on the wet
      mat in his good trousers and gives each of you a scratchy kiss.
    Dad: Be good for your mum, you two.
    Wren: Quick. <mum> has one. He needs one to take.
    """,
}

const leaving = Stretching {
  feeling: :leaving,
  scene: """
    You listen to the suitcase go down the stairs, one bump at a time, then the street door, then his
      shoes getting smaller. Wren stands up to see, but the window is all <rain>.
    Wren: What's <dad> doing?
    """,
  likenesses: [
    (
      :plughole,
      "Round and round, smaller and smaller, and a cold place where he was. <dad> has gone <plughole>.",
    ),
    (
      :bubbles,
      "He was right there, enormous, and now there's only the smell. <dad> has gone <bubbles>.",
    ),
    (:soap, "You held on as tight as you could, and out he shot. <dad> has gone <soap>."),
  ],
}

const sad = Stretching {
  feeling: :sad,
  scene: """
    Mum comes back up and folds a flannel that was already folded. Something is running down her face.
      Wren watches it all the way to the chin.
    Wren: <mum> has got something.
    """,
  likenesses: [
    (:rain, "One drop meets another, just like on the glass. <mum> has <rain> on the inside."),
    (:soap, "Mum says she has only got some in her eye. After that, it's always <soap>."),
  ],
}

const returning = Stretching {
  feeling: :returning,
  scene: """
    Mum says it's six weeks, which is forty-two baths, and then he'll walk in as if nothing had
      happened. Wren has never heard of anything so unlikely. She looks round for an example.
    Wren: <leaving>, and then <no> <leaving>?
    """,
  likenesses: [
    (:sign, "The window goes black. You hold your breath. Pink. It always does. <sign>."),
    (:duck, "You push him right to the bottom and let go, and up he leaps. Every time. <duck>."),
    (:soap, "You have lost it in every bath of your life, and it has always turned up. <soap>."),
  ],
}

const which_kind = Talk {
  cue: """
    Wren waits until Mum has gone to see about the tea. You are the elder, and expected to know.
    Wren: <dad> <leaving>. But <dad> <returning>? Really?
    """,
  replies: [
    (
      :returning,
      "You say it as if you'd seen the timetable. Her shoulders come down.\nWren: <dad> <returning>.",
    ),
    (
      :yes,
      "You have no idea. It's the first time you have been sure on purpose.\nWren: <yes>. Good.",
    ),
    (
      :no,
      "She thinks about it, and decides you are the one who needs telling.\nWren: <yes> <returning>. You'll see.",
    ),
    (:sad, "She nods, and passes you the <duck>, though it's her turn.\nWren: Me too. <sad>."),
  ],
  otherwise: "In the end she answers it herself, firmly, for both of you.\nWren: <dad> <returning>.",
}

const closing = """
  Mum keeps hold of the <towel> for some time after you are dry, with both of you in it. In the morning
    Wren says <leaving> to the milkman, and he says it back.
  """

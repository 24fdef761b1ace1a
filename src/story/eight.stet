// The cat dies. Wren has almost no use for English now.
import /src/script { Beat, Deepening, Gluing, Quiz, Talk }

pub const beats: List<Beat> = [
  :chapter("Eight years old", 8, :sad),
  :talk(empty_mat),
  :glue(gone),
  :quiz(the_sneeze),
  :mood(:tender),
  :deepen(remembering),
  :talk(and_us),
  :play,
  :tell(closing),
]

const empty_mat = Talk {
  cue: """
    Mum took the basket to the vet this morning, and carried it back with one finger. There is a dent in
      the bath mat, with hairs in it. You both stepped over it to get in.
    Wren: <cat> <leaving>. <dad> <leaving>, <dad> <returning>. So <cat> <returning>?
    """,
  replies: [
    (:no, "She knew. She only wanted it from you, and not from someone tall.\nWren: <no>."),
    (:yes, "She looks at you gratefully, and shakes her head.\nWren: <no>. <sorry>. <no>."),
    (:returning, "It worked last time. She gives it a moment, in case.\nWren: <no>. <sorry>."),
    (:sad, "You both do that for a while. It's a good place for it.\nWren: <sad>, <sad>, <sad>."),
    (:safe, "That tells her. You wouldn't say it if the answer were yes.\nWren: <safe>."),
  ],
  otherwise: "She watches the door. Nothing pushes it open four inches.\nWren: <no>.",
}

const gone = Gluing {
  head: :no,
  tail: :returning,
  meaning: :gone,
  scene: """
    It turns out that there are two kinds of <leaving>, and you have only had a word for one. Wren picks
      a grey hair off the edge of the bath, and doesn't know where to put it.
    Wren: <no>... <returning>.
    """,
  outcome: "She joins them carefully. Neither of you expects to need it again.",
}

const the_sneeze = Quiz {
  meaning: :bubbles,
  cue: """
    After a while she scoops something off the water, puts a blob of it on her head, and walks two
      fingers along the edge of the bath as if she owned it.
    Wren: <cat>...? <cat>...?
    """,
  reward: "Wren: <yes>! <cat> <bubbles>!",
}

const remembering = Deepening {
  from: :returning,
  to: :remembering,
  scene: """
    Wren does the sneeze. It is so exactly him that for a second he is there, offended, with his tail up,
      and you are both laughing with your faces still wet.
    Wren: <cat> <gone>... but <cat> <returning>.
    """,
  outcome: "She taps the side of her head, and then yours. So there are two kinds of <returning> as well.",
}

const and_us = Talk {
  cue: """
    You can see her following the idea along, to find out where it stops.
    Wren: <cat> <gone>. <mum> <gone>? <dad> <gone>? <us>... <us> <gone>?
    """,
  replies: [
    (
      :no,
      "It's the biggest lie you have told, and she takes it in both hands.\nWren: <no>. <us> <stay>.",
    ),
    (:stay, "She hooks her little finger through yours.\nWren: <stay>. <us> <stay>."),
    (:yes, "She nods. You have never once fobbed her off.\nWren: <yes>. <us> <remembering>."),
    (
      :remembering,
      "She taps her head again, to check that you're in there.\nWren: <remembering>. <yes>.",
    ),
    (:safe, "It isn't an answer. It's better.\nWren: <safe>, <safe>."),
  ],
  otherwise: "It is too big for the bath. She lets it go over the side.\nWren: <us> <stay>.",
}

const closing = """
  Mum holds out the <towel>, and asks what you have been talking about. You try to tell her, but it
    doesn't go into English.
  """

// The quarrel and the flood.
import /src/script { Beat, Gluing, Naming, Slip, Talk }

pub const beats: List<Beat> = [
  :chapter("Seven years old", 7, :cross),
  :talk(quarrel),
  :name(sorry),
  :mood(:giddy),
  :glue(secret),
  :talk(inquiry),
  :mood(:calm),
  :glue(home),
  :play,
  :tell(closing),
]

const quarrel = Talk {
  cue: """
    At school today Wren called <safe> to you across the playground, and Denise Platt asked what it
      meant, and you said you had no idea. Now there is a wall of <bubbles> down the middle of the bath.
    Wren: <no> <us>. You <leaving>. Me <sad>, <sad>.
    """,
  replies: [
    (:us, "A small hole is poked in the wall, at the height of an eye.\nWren: <us>? <yes>?"),
    (:stay, "There is a sniff from behind the wall.\nWren: You <stay>."),
    (:safe, "So you do know what it means. She lets that hang there.\nWren: <safe>."),
    (:sad, "She hadn't thought that it might have hurt at both ends.\nWren: <us> <sad>."),
    (:no, "But you did, and you both know it.\nWren: <yes> <leaving>."),
  ],
  otherwise: "The wall ticks and settles. It won't last much longer, and nor will she.\nWren: <sad>.",
}

const sorry = Naming {
  meaning: :sorry,
  noises: ["mumbo", "oolie", "pleep"],
  scene: """
    You sail <duck> through the wall with the <soap> on his back, as a present. There is a word for this
      in English, but that's the one you say because you're told to. Wren waits for a real one.
    """,
}

const secret = Gluing {
  head: :bubbles,
  tail: :us,
  meaning: :secret,
  scene: """
    Making up turns into sliding, both together, end to end, until a wave stands up and walks out of
      the bath. You hear it find the gap in the lino. Wren leans over and hides the place with foam.
    """,
  outcome: "Under the <bubbles>, where only <us> can find it. She presses the two words together, hard.",
}

const inquiry = Talk {
  cue: """
    Keys on the stairs. Dad is back for a fortnight, and has just met the lady from the flat below.
    Dad: Would either of you know why it's raining on Mrs Okafor's piano?
    Wren: <dad>! <scared>, <scared>. <secret>? <sorry>?
    """,
  replies: [
    (
      :secret,
      "Wren: <secret>.\nDad: Forty ports I've been to, and I can't get a word out of my own bathroom.",
    ),
    (
      :sorry,
      "Wren: <sorry>, <dad>.\nDad: I don't know what that is, but I can see it's meant. Get the mop.",
    ),
    (
      :duck,
      "Wren: <yes>! <duck>!\nDad looks where you are both looking. The duck floats a little to the left.",
    ),
    (:cat, "Wren: <yes>! <cat>!\nThe cat, who is perfectly dry, gets up and leaves."),
    (:no, "Wren: <no>, <no>, <no>.\nDad: Well, that's clear enough. Funny about my socks."),
  ],
  otherwise: "Wren: <secret>.\nDad looks from one face to the same face, and goes to get the mop.",
}

const home = Gluing {
  head: :us,
  tail: :sign,
  meaning: :home,
  scene: """
    Dad wrings out his socks. He says that when he walks up from the docks at night, he looks for the
      one window that keeps going pink, and then he knows where he is.
    """,
  outcome: "Wren has never thought of it from outside: a little box of <us>, with the <sign> on it.",
}

const closing = """
  Dad carries you out, one under each arm. He has a go at saying <towel>, and you have to be put down
    until you can breathe.
  """

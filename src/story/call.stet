// Forty years later: the parts of the call that are the same whatever its reason.
import /src/script { Beat, Quiz, Talk }
import ./reminiscences

pub const title = "Forty years later"
pub const age = 49

pub const opening: List<Beat> = [:chapter(title, age, :calm), :tell(ringing)]

pub const looking_back: List<Beat> = [Beat.mood(:calm), Beat.tell(how_many)]
  + reminiscences.all.map(each_one => Beat.reminisce(each_one))

pub const ending: List<Beat> = [
  :tell(any_more),
  :rummage,
  :mood(:tender),
  :talk(will_you_come),
  :last_word(towel_found, towel_lost),
  :tell(closing),
  :reckoning,
]

const ringing = """
  Nobody decided to stop. There were doors, and then different schools, and then different cities. You
    send each other cards, in English.
  It's ten past eleven and raining, and you have your hands in the washing-up, when the telephone rings.
  Wren: It's me. Is it late? It's late. How's the, did you get your gutters done?
  """

const how_many = """
  She blows her nose. It has a tiled sound.
  Wren: I didn't know it was in there until it came out. How many do you think we've got left?
  """

const any_more = "Wren: That's me empty. Have you got any more?"

const will_you_come = Talk {
  cue: """
    Wren: It's a phone shop now, over the road, but they kept the light. It's going on and off on my knees.
      There's a train at ten to seven, not that I've looked.
    Wren: <home>?
    """,
  replies: [
    (:yes, "You are already looking for your shoes.\nWren: You can have the end without the taps."),
    (
      :home,
      "The one window that keeps going pink. You'll know where you are.\nWren: I'll listen for the stairs.",
    ),
    (:returning, "Wren: <returning>. As if nothing had happened."),
    (:stay, "Wren: I'll be right here. I'm not sure I can get out, actually."),
    (
      :no,
      "Wren: Then I'll ring tomorrow, and the day after. This is most of it anyway, isn't it? This.",
    ),
  ],
  otherwise: "Wren: Here, I mean. The pink window. You don't have to say now. It'll keep blinking.",
}

const towel_lost = Quiz {
  meaning: :towel,
  cue: """
    Wren: Before you go. There's one I've been trying to get all night. It's the one I really rang for. It
      was green, and it was hot from the pipe, and you held it shut.
    Wren: What was our word for towel?
    """,
  reward: "There is a long breath, with forty years in it.\nWren: <towel>. That's it. <towel>, <towel>.",
}

const towel_found = Quiz {
  meaning: :towel,
  cue: """
    Wren: Before you go. The green one, hot from the pipe. I'd been trying to get it all night, you know,
      until it came up just now. It's the one I really rang for.
    Wren: Say it once more? Our word for towel.
    """,
  reward: towel_lost.reward,
}

const closing = """
  Neither of you hangs up. After a while you reach into the cold washing-up and pull out the plug, and
    hold the telephone close, so that she can hear what it says.
  """

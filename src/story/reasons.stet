// Why Wren rings. Each call has one of these, and each begins with her trying a single old word.
import /src/script { Beat, Talk }

pub const all: List<List<Beat>> = [
  [:mood(:sad), :talk(tries_leaving), :talk(mum_has_died)],
  [:mood(:scared), :talk(tries_scared), :talk(operation)],
  [:mood(:sad), :talk(tries_sorry), :talk(granddaughters)],
]

const tries_leaving = Talk {
  cue: """
    Wren: It's Mum. She's, um. This afternoon, she. Oh, this is stupid. I said it to the doctor. I said it
      to a man at the bank.
    The line hums. When she tries again it's in a smaller voice, from a long way down.
    Wren: <leaving>.
    """,
  replies: [
    (:gone, "You had hoped never to need it again, and it was right there.\nWren: Yes. That kind."),
    (:returning, "You have to ask, just as she once did.\nWren: No, love. Not that kind."),
    (
      :leaving,
      "Your mouth gets there before you do. Then the rest of you arrives.\nWren: You've still got it.",
    ),
    (:safe, "She makes a noise that you haven't heard since the power cut.\nWren: Yes. Please."),
    (:no, "Wren: I know. That's what I said."),
  ],
  otherwise: """
    Wren: It's all right. It's been forty years. Dad's suitcase, going down the stairs?
    One bump at a time. You sit down on the kitchen floor.
    """,
}

const mum_has_died = Talk {
  cue: """
    Wren: She was humming, and then she wasn't, and I thought she'd just got to the end of the half she
      knew. I came to the flat to find her a dress. I'm sitting in the bath with my coat on.
    Wren: <mum> <gone>. There. I can say it like that.
    """,
  replies: [
    (:sad, "Two hundred miles apart, one drop meets another.\nWren: <sad>. Buckets."),
    (
      :remembering,
      "She hums it, the half. It is so exactly her that you both stop breathing.\nWren: <remembering>.",
    ),
    (:mum, "Wren: She knew that one was her, you know. She signed my birthday card with it once."),
    (:sorry, "Wren: Don't. You weren't to know it would be a Tuesday."),
    (:us, "Wren: <us>. That's all of us there is, now."),
    (:safe, "You hold the phone in both hands, and hold it shut.\nWren: I know you have."),
  ],
  otherwise: "You stay on the line and breathe. It turns out to be what she rang for.",
}

const tries_scared = Talk {
  cue: """
    Wren: They found a thing, on a scan. It's coming out on Thursday. Everyone says I'm being marvellous,
      and I am, I've made a spreadsheet. Only I'm, um. I'm a bit.
    The line hums. When she tries again it's in a smaller voice, from a long way down.
    Wren: <scared>.
    """,
  replies: [
    (:scared, "It's there in your own stomach, just where you left it.\nWren: You too? Oh, good."),
    (:safe, "She makes a noise that you haven't heard since the power cut.\nWren: Yes. Please."),
    (:us, "Wren: <us>. I'd been trying to do it by myself."),
    (:stay, "Wren: I'm not planning to go anywhere. Keep hold of my ankle, though."),
    (:no, "Wren: I tried that. It worked about as well as it did on the jug."),
  ],
  otherwise: """
    Wren: It's all right. It's been forty years. The night the lights went? In my tummy?
    The water, trembling. You sit down on the kitchen floor.
    """,
}

const operation = Talk {
  cue: """
    Wren: I'm stopping at Mum's. I'm sitting in the bath with my coat on, so she won't hear. It's the
      counting backwards that I can't bear. They just switch you off.
    Wren: <dark>. <leaving>. And then what?
    """,
  replies: [
    (
      :returning,
      "You say it as if you'd seen the timetable.\nWren: <returning>. It always did, didn't it?",
    ),
    (:sign, "Wren: A buzz and a stutter. Yes. I could do that."),
    (:home, "Wren: <home>. With grapes."),
    (
      :gone,
      "Wren: Thank you. Nobody else will say it. It's only one in fifty, and it's smaller out loud.",
    ),
    (:no, "Wren: No. Quite right. I'll tell them you said so."),
    (:safe, "You hold the phone in both hands, and hold it shut.\nWren: I know you have."),
  ],
  otherwise: "You stay on the line and breathe. In the end she answers it herself.\nWren: <returning>.",
}

const tries_sorry = Talk {
  cue: """
    Wren: What I said at Dad's funeral, about you never being there. I've been writing you a letter for six
      years, and it keeps having a "but" in it. What I want to say is that I'm. That I was.
    The line hums. When she tries again it's in a smaller voice, from a long way down.
    Wren: <sorry>.
    """,
  replies: [
    (
      :sorry,
      "It's the real one. It has no room in it for a \"but\".\nWren: Oh, you didn't have to. Thank you.",
    ),
    (:yes, "Six years tick and settle, like a wall of foam.\nWren: Is that all it took?"),
    (:us, "Wren: <us>. Still? Oh, thank God."),
    (
      :safe,
      "She makes a noise that you haven't heard since the power cut.\nWren: I don't deserve that one.",
    ),
    (:no, "Wren: That's fair. I'll leave it on the side, and you can have it when you want it."),
  ],
  otherwise: """
    Wren: It's all right. It's been forty years. Think of a duck, with a bar of soap on his back.
    Here he comes, listing to the left. You sit down on the kitchen floor.
    """,
}

const granddaughters = Talk {
  cue: """
    Wren: Jo's had the old flat since Mum moved. I'm minding her twins. I bathed them tonight, and one
      pointed at the tap and said something, and the other one agreed. I didn't understand a word.
    Wren: They're asleep now, and I'm sitting in the bath with my coat on. <us> <gone>?
    """,
  replies: [
    (:no, "Wren: <no> <gone>. Just a very long six weeks."),
    (:returning, "You say it as if you'd seen the timetable.\nWren: <returning>. That kind."),
    (:us, "For a moment it's hard to say which of you is breathing.\nWren: <us>."),
    (:growing, "Wren: Is that all it was? We did overdo it."),
    (:yes, "Wren: Then who am I talking to, and what in?"),
    (:safe, "You hold the phone in both hands, and hold it shut.\nWren: I know you have."),
  ],
  otherwise: "You haven't hung up. She listens to you not hanging up.\nWren: <no>. <no> <gone>.",
}

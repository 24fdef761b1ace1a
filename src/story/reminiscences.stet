// The words that Wren goes looking for on the telephone, unless the player has had them already.
import /src/script { Reminiscence }

pub const all: List<Reminiscence> = [
  Reminiscence {
    meaning: :soap,
    question: "Wren: What was the very first one? The soap. It landed on your head.",
    reward: "Wren: <soap>. I've been saying it in meetings for years. They think it's a cough.",
  },
  Reminiscence {
    meaning: :duck,
    question: "Wren: And the duck? Floated to the left. I've lost his name, and I feel terrible.",
    reward: "Wren: <duck>. He was behind the cistern, you know. Hang on.\nFar away, something sighs like an uncle.",
  },
  Reminiscence {
    meaning: :cat,
    question: "Wren: What did we call the cat? Not what the vet called him. His real name.",
    reward: "She does the sneeze. It's lower now, but up goes the tail.\nWren: Hello, <cat>.",
  },
  Reminiscence {
    meaning: :dad,
    question: "Wren: We gave Dad one to take on the ferry. What was it?",
    reward: "Wren: <dad>. He used it for his password, did you know? He must have been listening.",
  },
  Reminiscence {
    meaning: :spider,
    question: "Wren: There's a spider up here. You pointed at one once, and we called it something.",
    reward: "Wren: <spider>. It can't be the same one. It's waving, though.",
  },
  Reminiscence {
    meaning: :wrinkles,
    question: "Wren: What was it when our fingers went like Gran's?",
    reward: "Wren: <wrinkles>. I don't even need the water now.",
  },
  Reminiscence {
    meaning: :rain,
    question: "Wren: Is it raining at your end? We had one for that. I had a cold.",
    reward: "You both watch a drop go down a window.\nWren: <rain>. Mine's winning.",
  },
  Reminiscence {
    meaning: :secret,
    question: "Wren: Mrs Okafor's piano! There was one for things we'd never tell. Two stuck together.",
    reward: "Wren: <secret>. And I never have, by the way.",
  },
]

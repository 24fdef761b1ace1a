// Things that only get a name if the player points at them.
import /src/script { Naming }

pub const all: List<Naming> = [
  Naming {
    meaning: :mirror,
    noises: ["haah", "foosh"],
    scene: "You point at the mirror. The steam has rubbed you both out, except for two pink smears.",
  },
  Naming {
    meaning: :spider,
    noises: ["tiktik", "eggly"],
    scene: "You point at the spider over the cistern. Wren waves. It lifts one leg, probably back.",
  },
  Naming {
    meaning: :tap,
    noises: ["plink", "doink"],
    scene: "You point at the cold tap. A drip fattens, thinks about it, and goes down Wren's neck.",
  },
  Naming {
    meaning: :flannel,
    noises: ["shlup", "flob"],
    scene: "You point at the flannel. Wren throws it at the tiles, where it sticks, and slowly walks down.",
  },
  Naming {
    meaning: :wrinkles,
    noises: ["crinkum", "nannypaw"],
    scene: "You point at Wren's fingers. They have gone like Gran's. So has the one you're pointing with.",
  },
]

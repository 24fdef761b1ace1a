// Players for the tests of saving.
import random
import ./game { Game }

const chatter: List<Text> = [
  "blib",
  "zing",
  "glug",
  "woof",
  "bwib",
  "not bwib",
  "I meant blib",
  "oops, I meant kwip",
  "буль",
  "woo",
  "blib zing",
  "blib?",
  "splash",
  "tease",
  "comfort",
  "ask blib",
  "ask soap",
  "words",
  "look",
  "help",
  "I forget",
  "point spider",
  "tap",
  "yes",
  "no",
  "the soap",
  "What's wrong, love?",
  "xyzzy",
  "go on",
]

// The lines of a whole game, about a third of which are empty.
pub fn random_lines(seed: Int) -> List<Text> {
  var game = Game(seed), rng = random.new(seed), lines = List<Text>()
  while not game.is_over() {
    line: Text = if rng.below(3) == 0 { "" } else { chatter[rng.below(chatter.size)] }
    game.respond(game.understand(line))
    lines.push(line)
  }

  lines
}

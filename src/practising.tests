// What counts as practice for Wren.

test "Wren keeps a word that I said her way twice, though it's nothing like the old sound" {
  var game = played(["slib", "zing", "wib", "glug", "wib"], usual_seed)
  game.skip_until(now => now.waiting is :translation(_))
  expect game.ending_for("the soap", "wib") == "You both still had:"
}

test "whatever she makes of a word, saying it her way is just the practice that my way would be" {
  // Her way may be near mine, far from it, a stammer, or a near miss of the sign's "wub".
  name = each("blib", "slib", "skiddle", "shush", "nanny", "oo", "буль")
  for meant in [Meaning.soap, :sign, :rain] {
    var game = Game(1)
    while not (game.waiting is :slip(attempt) and game.first_meaning(attempt.word) == meant) {
      _ = game.type_line(match game.waiting {
        :name(naming) if naming.meaning == meant => name
        :name(Naming { meaning: :sign, .. }) => "wub"
        else => ""
      })
    }

    (hers, mine) = game.hers_and_other() else panic("there's a choice")
    other = game.said_for(if meant == :soap { :sign } else { :soap })
    for line in ["*", "*?", "*, yes, *", "{mine} or *", "{other} and *", "*, not {other}"] {
      expect game.tally_after(line.replace("*", hers)) == game.tally_after(line.replace("*", mine))
    }

    var once = copy game.tally
    once.practise(game.word_for(meant))
    for line in [hers, "{hers[..2]}-{hers[2..]}"] { expect game.tally_after(line) == once }
    for line in ["not {hers}", "tease", ""] { expect game.tally_after(line) == game.tally }
  }
}

// Putting a word right with "I meant".

import ./page

// The line prints the change and the prompt, and nothing but the word's sound is any different.
fn Game.expect_correction(edit self, line: Str, was: Str, form: Str) {
  before = copy self
  shown = @type_line(line)
  change = "  * \"{was}\" has turned into \"{form}\"."
  expect shown == "\nYou try it again, and Wren lets you.\n\n{change}\n{@type_line("look")}"
  expect @standing() == before.standing() and @agenda == before.agenda

  (known, knew) = (@stage.lexicon, before.stage.lexicon)
  expect known.words() == knew.words() and known.find(was) == known.find(form)
  for word in knew.words() {
    expect known.form(word) == if knew.form(word) == was { form } else { knew.form(word) }
    expect known.meanings(word) == knew.meanings(word) and known.mood(word) == knew.mood(word)
  }
}

// The line does just what it would if there were no word to correct.
fn Game.expect_no_correction(self, line: Str) {
  var one = copy self, other = Game { ..self, correctable: none }
  expect "{line}: {one.type_line(line)}" == "{line}: {other.type_line(line)}"
  expect one.standing() == other.standing()
}

// The player has just given this name. The other words are those of `at_first_play`, and Wren's.
fn after_naming(meant: Meaning, name: Str) -> Game {
  var game = at_first_play().when_asked_to_name(meant)
  _ = game.type_line(name)
  game
}

// What's shown after these lines if the rest is left to Wren, apart from moments brought back.
fn story_after(lines: [Str]) -> List<Text> {
  var game = played(lines)
  shown = game.stage.transcript.size
  game.skip_until(now => now.is_over())
  page.render(game.stage.transcript[shown..].filter(line => line is not :recalled(_)), 10_000)
}

// ---- What a correction does ----

test "a typo is corrected, and it's the new sound that Wren mispronounces" {
  var game = played(["bilb"])
  game.expect_correction("no I meant blib", "bilb", "blib")
  shown = game.type_line("zing")
  expect shown.contains("Wren holds the blib up") and shown.contains("Wren: Bwib!")
  expect game.type_line("bwib").contains("\"blib\" has turned into \"bwib\".")
  expect game.type_line("words").contains("bwib (calm): the soap\n    zing (calm): the pink sign")
}

test "a correction is a later moment, in its own mood and the scene of the word's birth" {
  var game = played(["splash", "bilb", "comfort"])
  game.expect_correction("Oops, I meant BLIB!", "bilb", "blib")
  (_, some(later)) = game.type_line(each("ask blib", "ask bilb")).cut_text("It was born giddy.\n\n")
    else panic("no birth")
  expect later.starts_with(
    "  | You are 3, and the mood is calm, because you comforted her. Wren squeezes"
  )
  expect later.contains(
    "your head. You try it again, and Wren lets you.\n  | \"bilb\" has turned into"
  )
  expect game.type_line("words").contains("blib (giddy): the soap")

  _ = game.type_line("zing")
  expect game.type_line("ask zing").contains("The whole bath turns pink.")
}

test "a word can be corrected again, or back, and Wren is still waiting for her answer" {
  var game = played(["blib", "zing", "blib", "gulg"])
  game.expect_correction("I meant glug", "gulg", "glug")
  game.expect_correction("I meant glug-glug", "glug", "glugglug")
  game.expect_correction("I meant glug", "glugglug", "glug")
  game.expect_correction("I meant blub", "glug", "blub")
  expect game.type_line("blib").contains("The words work.")
}

test "the towel's word can be corrected after a chat, and then ends the bath" {
  var game = after_the_opening(towel: "eppg")
  _ = game.type_line("blib")
  game.expect_correction("sorry, I meant woof", "eppg", "woof")
  expect game.type_line("woof").contains("Four years old")
}

test "my own compound can be corrected, even to how it's said in full" {
  var game = with_a_long_compound()
  game.expect_correction("I meant blibberty zingaling", "blizingaling", "blibbertyzingaling")
}

test "it's my word that's corrected, though Wren has made a compound since" {
  var game = after_naming(:sorry, "mubm")
  expect game.stage.lexicon.history.last()?.meaning == :secret
  game.expect_correction("I meant mumb", "mubm", "mumb")
}

test "after a correction, the story is the one that I'd have had without the typo" {
  expect story_after(["bilb", "I meant blib"]) == story_after(["blib"])
}

test "the talk round a correction isn't part of its word" {
  var game = played(["bilb"])
  line = each("I meant to say blib", "I meant blib not bilb", "I meant blib, sorry")
  game.expect_correction(line, "bilb", "blib")
}

// ---- Correcting a word that Wren has mispronounced ----

test "a mispronunciation that she has already tried keeps its sound" {
  var game = after_naming(:rain, "pittre")
  game.expect_correction("I meant pitter", "pittre", "pitter")
  game.expect_alike("I meant pitter", "pitter")
  expect game.type_line("").contains("\"pitter\" has turned into \"piddre\".")
}

test "a word that's corrected to her way of saying it doesn't then turn into itself" {
  var game = after_naming(:rain, "pittre")
  game.expect_correction("I meant piddre", "pittre", "piddre")
  var undecided = copy game
  expect not game.type_line(each("piddre", "", "tease", "comfort")).contains("turned into")
  expect game.said_for(:rain) == "piddre" and game.waiting is :name(_)

  undecided.expect_correction("I meant pitter", "piddre", "pitter")
  undecided.expect_alike("not piddre", "no")
  expect undecided.type_line("piddre").contains("\"pitter\" has turned into \"piddre\".")
}

test "putting her right about one word doesn't rename another" {
  at_first_slip().expect_alike("no, I meant blib, not bwib", "blib")
}

// ---- When a line is no correction ----

test "a correction can't take another word's sound, or one that she's trying out for it" {
  at_first_slip().expect_no_correction(each("I meant blib", "I meant bwib", "I meant b-wib"))
  at_first_quiz().expect_alike("I meant blib", "blib")

  var game = with_a_long_compound()
  for line in ["tap", "plink"] { _ = game.type_line(line) }
  game.expect_no_correction("I meant blibberty zingaling")
}

test "it's too late once she has turned down a name or moved on, and her own word is never mine to correct" {
  Game(1).expect_no_correction("I meant blib")
  played([""]).expect_no_correction("I meant blib")
  played(["bilb", each("pink", "bilb", "I meant", "")]).expect_no_correction("I meant blib")
  played(["blib", "zign", each("comfort", "bwib", "")]).expect_no_correction("no I meant zing")
  expect played(["blib", "pink", "I meant pinko"]).said_for(:sign) == "pinko"

  var game = at_first_play()
  for line in ["point spider", ""] {
    _ = game.type_line(line)
    game.expect_no_correction("I meant wuff")
  }
}

test "with no word, English, the same word or a doubt, the line is heard as any other" {
  game = each(played(["glug"]), played(["blib", "glug"]), at_first_quiz())
  game.expect_no_correction("I meant {each("", "the sign", "help", "glug", "gl-ug", "no idea")}")
}

test "whatever I name, I can correct it until she turns down a name or waits for something new" {
  between =
    each("look", "help", "words", "ask kwirp", "I forget", "tease", "no", "zing", "point tap", "")
  for naming in prompts(now => now.waiting is :name(_)) {
    var named = copy naming
    _ = named.type_line("kwirp")
    var game = copy named
    shown = game.type_line(between)
    is_turned_down = shown.contains("wrinkles her nose") or shown.contains("shakes her head")
    if game.waiting == named.waiting and not is_turned_down {
      game.expect_correction("I meant kwip", "kwirp", "kwip")
    } else {
      expect not game.type_line("I meant kwip").contains("\"kwirp\" has turned")
    }
  }
}
